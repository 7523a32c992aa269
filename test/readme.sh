#!/bin/sh
# Runs each program in README.md, and expects it to print the block that follows it. Only a built
# program shows what an uncaught refusal prints.
set -eu

mkdir -p tmp
folder=$(mktemp -d tmp/readme_XXXXXX)
trap 'rm -r "$folder"' EXIT

awk -v folder="$folder" '
  /^```stet$/ { count++; file = folder "/example" count ".stet"; next }
  /^```$/ { file = file ? "" : folder "/example" count ".stet.expected"; next }
  file { sub("^import local/", "import "); print > file }
' README.md

for program in "$folder"/*.stet; do
  # This finds a key that would hide a refusal, even in a program that isn't refused.
  if stet check "$program" 2>&1 | grep failure-logged-by-name; then exit 1; fi

  # The README leaves out the indented lines that say where a failure came from.
  stet run "$program" 2>&1 | sed '/^  /d' > "$program.printed"
  diff "$program.expected" "$program.printed"
done

if ! grep -q "fees.* is a list, so it's appended to and can't be set" "$folder"/*.printed; then
  echo "README.md shows no text key whose refusal names the field and says why"
  exit 1
fi

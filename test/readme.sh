#!/bin/sh
# Runs the programs in README.md. Only a built program shows what an uncaught refusal prints.
set -eu

mkdir -p tmp
folder=$(mktemp -d tmp/readme_XXXXXX)
trap 'rm -r "$folder"' EXIT

awk -v folder="$folder" '
  /^```stet$/ { count++; file = folder "/example" count ".stet"; next }
  /^```$/ { file = ""; next }
  file { sub("^import local/", "import "); print > file }
' README.md

for program in "$folder"/*.stet; do
  stet run "$program" > "$program.printed" 2>&1 || true
done

if ! grep -q "fees.* is a list, so it's appended to and can't be set" "$folder"/*.printed; then
  echo "README.md shows no text key whose refusal names the field and says why"
  exit 1
fi

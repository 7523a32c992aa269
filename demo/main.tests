import system { FakeLog, FakeStdout }

test "each setting is explained" {
  var stdout = FakeStdout.new()
  code = with Console = edit stdout, Log = FakeLog.new() { main() }
  expect code == 0
  expect stdout.out.utf8_lossy().lines() == [
    "compiler: clang, from project",
    "cache: no value (unset by flags)",
    "log_file: never mentioned",
    "include: std vendor, from defaults, project",
    "warnings: unused, from flags (unset by flags)",
    "max_jobs: 4, from defaults, project, flags",
  ]
}

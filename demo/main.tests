import system { FakeLog, FakeStdout }

test "each setting is explained" {
  var stdout = FakeStdout.new()
  code = with Console = edit stdout, Log = FakeLog.new() { main() }
  expect code == 0
  expect stdout.out.utf8_lossy().lines() == [
    "compiler: clang, from project",
    "  project gave clang",
    "cache: no value (unset by flags)",
    "log_file: build.log, from plugin",
    "  plugin gave build.log",
    "target: never mentioned",
    "include: std vendor, from defaults, project",
    "  defaults gave std",
    "  project gave vendor",
    "warnings: unused, from flags (unset by flags)",
    "  flags gave unused",
    "features: color lto, from defaults, project",
    "  defaults gave color",
    "  project gave lto",
    "  project withdrew telemetry (removed 1)",
    "  flags withdrew telemetry (stale)",
    "max_jobs: 4, from defaults, project, flags",
    "  defaults gave 8",
    "  project gave 4",
    "  flags gave 16",
  ]
}

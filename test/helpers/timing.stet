// How the speed scripts time a case.
import tasks

// Panics if the case gets the wrong answer or passes its limit. The limit is on CPU time, so a busy
// machine doesn't reach it.
pub fn expect_within<E: Copy>(limit: Duration, title: Str, is_right: fn() -> Bool fails E) {
  was_right = tasks.isolated(
    limits: tasks.Limits { cpu: :total(limit) },
    () => is_right(),
  ) catch tasks.StopReport(report) {
    panic("{title}: {report}")
  }

  if not was_right { panic("{title}: the answer is wrong") }
}

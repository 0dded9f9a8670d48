import runtime
import sim
import tasks

type Seconds = Int where 1 <= it <= 60

// Takes this long, and is then stopped as the store stops a read, unless it began late enough.
// A test counts each such stop as a panic.
fn read_among_compactions(takes: Duration, calm_from: Moment) -> Moment {
  began = Clock.now()
  _ = tasks.sleep(takes)
  if began < calm_from { runtime.abort_task(:transient("server.rows_unread")) }
  began
}

test "a long read finishes, however often the store ends it" (seconds: Seconds, endings: u8) {
  sim.allow_panics(endings)
  takes = 1s * seconds
  calm_from = Clock.now() + takes * Int(endings)
  expect calm_from
    <= until_finished(() => read_among_compactions(takes, calm_from))
    < calm_from + takes
}

test "a long read's own failure is passed on" {
  expect until_finished(() => error.found<Int>(none)) fails error.Error { status: 404, .. }
}

test "a read isn't tried for ever, once it's out of time or if the disk fails it at once" {
  (takes, ends_by, stops) = each((11s, 10m + 1s, 56), (0s, 1s, 2))
  sim.allow_panics(stops)
  began = Clock.now()
  expect tasks.isolated(() => tasks.limit_waits(10m, () => {
    until_finished(() => read_among_compactions(takes, began + 24h))
  })) fails tasks.StopReport { reason: :canceled, .. }

  expect Clock.now() - began < ends_by
}

import runtime
import tasks

type Seconds = Int where 1 <= it <= 60

// Takes this long, and is then stopped as the store stops a read, unless it began late enough.
fn read_among_compactions(takes: Duration, calm_from: Moment) -> Moment {
  began = Clock.now()
  _ = tasks.sleep(takes)
  if began < calm_from { runtime.abort_task(:transient("server.rows_unread")) }
  began
}

test "a long read finishes, however often the store ends it" (seconds: Seconds, endings: u8) {
  takes = 1s * seconds
  calm_from = Clock.now() + takes * Int(endings)
  expect calm_from
    <= until_finished(() => read_among_compactions(takes, calm_from))
    < calm_from + takes
}

test "a long read's own failure is passed on" {
  expect until_finished(() => error.found<Int>(none)) fails error.Error { status: 404, .. }
}

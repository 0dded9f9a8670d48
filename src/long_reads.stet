// Reads that judge sessions, which may go through years of events.
import error
import tasks
import server/http { Request }
import server/marks
import ./session_ids { Room, room_for_ids }
import ./state { database, State }

pub const limits = http.Options { time_limit: 10m, slow: :finish, memory: 1 << 30 }

// Only `read` makes one, so whatever takes one is read in that way. The state that comes with it is
// of the moment `began`.
pub check LongRead { pub readonly began: Moment, pub readonly room: Room }

// Other requests get their turns while `work` runs, so encode a large reply in there too.
pub fn read<T: Copy + Owned>(
  request: Request,
  work: pure fn(State, LongRead) -> T fails error.Error allowing marks.Rows,
) -> T {
  until_finished(() => {
    long_read = LongRead { began: Clock.now(), room: room_for_ids() }
    database.read(request, state => work(state, long_read))
  })
}

// When the store merges or compacts its files, it may end a read that has run for over a second.
// That stops the read's whole task, and a `catch` only sees it from outside `tasks.isolated`.
fn until_finished<T: Copy + Owned>(attempt: concurrent fn() -> T fails error.Error) -> T {
  loop {
    began = Clock.monotonic()
    return tasks.isolated(attempt) catch tasks.StopReport(stop) {
      if stop.code == "server.rows_unread" and Clock.monotonic() - began >= 1s { continue }
      break
    }
  }

  // It was stopped by something else, such as its time limit or a bad disk. Without `isolated`, the
  // server sees that too, and gives its usual reply.
  attempt()
}

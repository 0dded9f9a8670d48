// Reads that judge sessions, which may go through years of events.
import error
import server/http { Request }
import server/marks
import ./event_log { Room, room_for_ids }
import ./state { database, State }

pub const limits = http.Options { time_limit: 10m, slow: :finish, memory: 1 << 30 }

// Only `read` makes one, so whatever takes one is read in that way. The state that comes with it is
// of the moment `began`.
pub check LongRead { pub readonly began: Moment, pub readonly room: Room }

pub fn read<T: Copy + Owned>(
  request: Request,
  work: pure fn(State, LongRead) -> T fails error.Error allowing marks.Rows,
) -> T {
  until_finished(() => {
    long_read = LongRead { began: Clock.now(), room: room_for_ids() }
    database.read(request, state => work(state, long_read))
  })
}

fn until_finished<T: Copy + Owned>(attempt: concurrent fn() -> T fails error.Error) -> T {
  attempt()
}

// Events for the tests of several modules.
import ./addresses { Address }
import ./event { Action, Event }

pub fn event_at(offset: Duration, action: Action = :download, version: Str = "knots.v1") -> Event {
  address = Address { is_v6: false, high: 0, low: 1 }
  Event { id: "{offset}", session: "ada", at: Moment.epoch() + offset, action, version, address }
}

// Downloads of a different version each time, at a steady pace.
pub fn steady_downloads(count: Size, gap: Duration) -> List<Event> {
  List.filled_by(count, n => event_at(gap * n, version: "paper-{n}"))
}

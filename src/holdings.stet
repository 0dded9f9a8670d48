// Which library held an address on a date.
import time { Date }
import ./addresses { Address, Range }

// A library's hold on a range of addresses. Both dates are included, and a holding that hasn't
// ended has no `through`.
pub data Holding { library: Text, range: Range, from: Date, through: Date? }
  where through is none or (through is some(last) and from <= last)

pub spec fn holds(holding: Holding, address: Address, date: Date) -> Bool {
  holding.range.first <= address <= holding.range.last
    and holding.from <= date
    and not (holding.through is some(last) and last < date)
}

fn Holding.has_ended_before(self, date: Date) -> Bool { @through is some(last) and last < date }

pub fn Holding.is_in_force(self, date: Date) -> Bool {
  @from <= date and not @has_ended_before(date)
}

fn Holding.covers(self, address: Address, date: Date) -> Bool {
  @range.first <= address <= @range.last and @is_in_force(date)
}

pub fn Holding.overlaps(self, other: Holding) -> Bool {
  // Two holdings that pass this test can never both be credited with one event.
  claim if not result {
    every address: Address, date: Date {
      not (holds(self, address, date) and holds(other, address, date))
    }
  }

  // A holding is refused only for an address and a date that both really have.
  claim if result {
    any address: Address, date: Date { holds(self, address, date) and holds(other, address, date) }
  }

  // If they share any address and date, they share the later of their starts.
  address = if @range.first < other.range.first { other.range.first } else { @range.first }
  date = if @from < other.from { other.from } else { @from }
  @covers(address, date) and other.covers(address, date)
}

// Returns the library that's credited with use from this address on this date, if there is one.
pub fn holder(holdings: [Holding], address: Address, date: Date) -> Text? {
  claim (result is none) == every holding in holdings { not holds(holding, address, date) }
  claim if result is some(library) {
    any holding in holdings { holding.library == library and holds(holding, address, date) }
  }

  holdings.first_where(holding => holding.covers(address, date))?.library
}

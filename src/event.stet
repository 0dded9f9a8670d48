// One thing that a reader did on the website.
import time { Date, YearMonth }
import ./addresses { Address }

pub type Action = abstract_view | download | refusal

pub data Event {
  id: Text,
  session: Text,  // The website's session ID, which may cover several sessions.
  at: Moment,
  action: Action,
  version: Text,
  address: Address,
}

// Dates are in UTC.
pub fn Event.date(self) -> Date { time.date(@at) }
pub fn Event.month(self) -> YearMonth { @date().year_month() }

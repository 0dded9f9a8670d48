// The months that a report covers.
import json { Json }
import time { YearMonth }
import ./bad_fields { bad_field, ends_before_it_starts }
import ./event { Event }

// Both months are included.
pub data Period is Json { from: YearMonth, through: YearMonth }

// This doesn't call `Event.month`, so that a slip there fails a proof.
pub spec fn is_in_period(event: Event, period: Period) -> Bool {
  period.from <= time.date(event.at).year_month() <= period.through
}

pub fn Period.has(self, event: Event) -> Bool {
  claim result == is_in_period(event, self)

  @from <= event.month() <= @through
}

pub fn Period.check_order(self) {
  if @through < @from { fail ends_before_it_starts() }
}

const max_months = 36

// Refuses a period that a renewal report can't cover.
pub fn Period.check(self) {
  claim succeeds
    == (1 <= (@through.year - @from.year) * 12 + @through.month - @from.month + 1 <= 36)

  @check_order()
  if @from.months_until(@through) >= max_months {
    fail bad_field("through", "can't make the period longer than {max_months} months")
  }
}

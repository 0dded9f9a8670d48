// The months that a library's report covers.
import error
import json { Json }
import time { YearMonth }

// Both months are included.
pub data Period is Json { from: YearMonth, through: YearMonth }

const max_months = 36

// Refuses a period that a renewal report can't cover.
pub fn Period.check(self) {
  claim succeeds
    == (1 <= (@through.year - @from.year) * 12 + @through.month - @from.month + 1 <= 36)

  if @through < @from {
    fail error.with_field(error.bad_request("can't be earlier than from"), "through")
  }

  if @from.months_until(@through) >= max_months {
    refusal = error.bad_request("can't make the period longer than {max_months} months")
    fail error.with_field(refusal, "through")
  }
}

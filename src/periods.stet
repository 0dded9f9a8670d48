// The months that a library's report covers.
import time { YearMonth }

// Both months are included.
pub data Period { from: YearMonth, through: YearMonth }

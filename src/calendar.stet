// Dates, as clients send them.
import time

// The range catches a mistyped year, and leaves room to count days in both directions.
pub type Date = time.Date where 1900 <= it.year <= 2999

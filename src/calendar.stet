// Dates as clients send them, and as the rules count them.
import time

// The range catches a mistyped year, and leaves room to count days in both directions.
pub type Date = time.Date where 1900 <= it.year <= 2999

// A date as a count of days, which is how the rules work with it. A night goes by the day on which
// it begins.
pub type Day = time.DayNumber

pub fn date_of(day: Day) -> time.Date { time.Date.from_day_number(day) }

// Which days and months are accepted.
import error
import time { Date }

// No new entry or fee may be from before this year. An earlier one is a slip, such as 0026 for
// 2026. Time in that year would miss its retainer and be charged, and a fee would be billed for
// every month since. The database's constraint term_may_have_fee has this year too.
pub const earliest_year = 2000

// Returns the latest day that has begun anywhere, which is 14 hours ahead of UTC.
pub fn latest_day() -> Date { time.date(Clock.now() + 14h) }

pub fn check_has_begun(day: Date) {
  if day > latest_day() {
    fail error.bad_request("That day hasn't begun.", code: "future_day")
  }
}

// This is for new entries alone. One that was stored with an earlier day can still be billed.
pub fn check_is_not_too_early(day: Date) {
  if day.year < earliest_year {
    fail error.bad_request("That day is before {earliest_year}-01-01.", code: "day_too_early")
  }
}

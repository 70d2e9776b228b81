// How long money waits for a member who can't be found, before it counts as unclaimed.
import time { Date }

// In whole years.
pub type Wait = Int where 1 <= it <= 100

// Says that `date` is on or after that anniversary of `since`.
pub spec fn has_waited(since: Date, wait: Wait, date: Date) -> Bool {
  year = since.year + wait
  is_leap = year % 4 == 0 and (year % 100 != 0 or year % 400 == 0)
  if since.month == 2 and since.day == 29 and not is_leap {
    (year, 3, 1) <= (date.year, date.month, date.day)
  } else {
    (year, since.month, since.day) <= (date.year, date.month, date.day)
  }
}

// Returns the last day whose money has waited long enough by `date`, if the calendar has one.
pub fn cutoff(wait: Wait, date: Date) -> Date? {
  claim every since: Date {
    has_waited(since, wait, date) == (result is some(last) and since <= last)
  }

  date.plus_months(-12 * wait)
}

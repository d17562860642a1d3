// The kinds of value that several routes accept.
import error
import time { Date }
import unicode
import server/owned

pub type Name = Text
  where 1 <= it.char_count() <= 200 and unicode.trim(it) == it,
    "must have 1 to 200 characters, with no space at either end"

// Reads a list's `after` and `limit` from the query string.
pub type Paging = owned.Wanted<200>

// Fails with 400 for a day that's still to come. The clock is in UTC, and a town east of it may be
// a day ahead. Postgres has no year 0.
pub fn check_has_come(field: Str, day: Date) {
  has_come = day.year >= 1 and time.days_between(time.date(Clock.now()), day) <= 1
  _ = error.check_field(field, if has_come { day } else { none }, "must be a date that has come")
}

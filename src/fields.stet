// The kinds of value that several routes accept.
import error
import time { Date }
import unicode
import server/owned

pub type Name = Text
  where 1 <= it.char_count() <= 200 and unicode.trim(it) == it,
    "must have 1 to 200 characters, with no space at either end"

// A section's name, a grave's label or a faith, as it's entered. A stored one may still be blank.
pub type VisibleName = Name
  where it.chars.any(c => not is_ignored(c) and not c.is_space()),
    "must have a character that can be seen"

fn is_ignored(c: Char) -> Bool {
  c is '\u{ad}' | '\u{200b}'..='\u{200f}' | '\u{2060}' | '\u{feff}'
}

// Names with the same key are one name. This has to agree with the database's name_key.
pub fn name_key(name: Str) -> Text {
  var kept = ""
  for c in name.chars {
    if not is_ignored(c) { kept.push_char(c) }
  }

  // The apostrophes come last, since folding the case of ŉ makes one.
  unicode.name_key(unicode.words(kept).join(" "))
    .replace("\u{2018}", "'")
    .replace("\u{2019}", "'")
    .replace("\u{2bc}", "'")
}

// Reads a list's `after` and `limit` from the query string.
pub type Paging = owned.Wanted<200>

// Fails with 400 for a year that must be mistyped, or a day that's still to come. The clock is in
// UTC, and a town east of it may be a day ahead.
pub fn check_date(field: Str, day: Date) {
  _ = error.check_field(
    field,
    if day.year >= 1000 { day } else { none },
    "can't be before 1000-01-01",
  )
  has_come = time.days_between(time.date(Clock.now()), day) <= 1
  _ = error.check_field(field, if has_come { day } else { none }, "must be a date that has come")
}

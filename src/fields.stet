// The kinds of value that several routes accept.
import unicode
import server/owned

pub type Name = Text
  where 1 <= it.char_count() <= 200 and unicode.trim(it) == it,
    "must have 1 to 200 characters, with no space at either end"

// Reads a list's `after` and `limit` from the query string.
pub type Paging = owned.Wanted<200>

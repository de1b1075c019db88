// The types of fields that several routes read.
import unicode
import server/owned

// A name or a short description.
pub type Label = Text
  where it.char_count() <= 100 and not unicode.trim(it).is_empty(), "must be 1 to 100 characters"

// Reads a list's `after` and `limit` from the query string.
pub type Paging = owned.Wanted<100>

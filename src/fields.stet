// The types of fields that several routes read.
import error
import time { Date }
import unicode
import server/owned

// A name or a short description.
pub type Label = Text
  where it.char_count() <= 100 and not unicode.trim(it).is_empty(), "must be 1 to 100 characters"

// Postgres has no year 0.
pub type Day = Date where it.year >= 1, "must be in the year 1 or later"

// Reads a list's `after` and `limit` from the query string.
pub type Paging = owned.Wanted<100>

// A 400 about one of the request's fields.
pub fn invalid(field: Str, take reason: error.Sentence) -> error.Error {
  error.with_field(error.bad_request(reason), field)
}

// What several routes read from a request.
import json { Json }
import unicode
import server/owned

// Reads a list's `after` and `limit` from the query string.
pub type Paging = owned.Wanted<100>

pub type Name = Text
  where it.char_count() <= 100 and not unicode.trim(it).is_empty(),
    "must have 1 to 100 characters, and not be blank"

pub data Named { name: Name }
pub Named is Json

// Names that have the same words, in any case and with any spaces between, have the same key.
pub fn Named.key(self) -> Text {
  folded = unicode.name_key(@name)
  unicode.words(folded).join(" ")
}

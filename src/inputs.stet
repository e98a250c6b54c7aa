// What several routes read from a request.
import json { Json }
import unicode
import server/owned

// Reads a list's `after` and `limit` from the query string.
pub type Paging = owned.Wanted<100>

pub type Name = Text
  where it.char_count() <= 100 and not it.char_list().all(c => c.is_space() or is_ignored(c)),
    "must have 1 to 100 characters, and not be blank"

pub data Named { name: Name }
pub Named is Json

// Names that NOTES.md counts as the same have the same key. Keys are saved, so a change here needs
// a migration that gives the older names theirs.
pub fn Named.key(self) -> Text {
  var plain = "", is_on_i = false
  for char in unicode.nfd(unicode.name_key(@name)).chars {
    // By now, İ is an i with a separate dot, which may come after its other accents.
    if is_ignored(char) or (is_on_i and char == '\u{307}') { continue }
    plain.push_char(plain_form(char))
    if not is_accent(char) { is_on_i = plain_form(char) == 'i' }
  }

  unicode.words(unicode.nfc(plain)).join(" ")
}

// A soft hyphen, and the spaces and joiners that have no width.
fn is_ignored(char: Char) -> Bool {
  char is '\u{ad}' | '\u{200b}'..='\u{200d}' | '\u{2060}' | '\u{feff}'
}

fn is_accent(char: Char) -> Bool { char is '\u{300}'..='\u{36f}' }

fn plain_form(char: Char) -> Char {
  match char {
    '‘' | '’' => '\''
    '“' | '”' => '"'
    'ı' => 'i'
    else => char
  }
}

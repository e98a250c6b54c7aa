// The names of paints, pots, canvases and passages. They're compared by their keys, however they're
// typed. If one tube were listed twice, the pots that had the second could never restore a color
// that had the first.
import error
import json { Json }
import sql { Row }
import unicode
import server/db { Tx }
import server/http { Created }
import ./ids { CanvasId }

pub type Name = Text
  where it.char_count() <= 100 and not it.char_list().all(c => c.is_space() or is_ignored(c)),
    "must have 1 to 100 characters, and not be blank"

pub data Named { name: Name }
pub Named is Json

// The reply to a request that adds something by name.
pub data Added is Json, Row { id: Int }

// A list in which no two names are the same.
pub type Listing = paints | pots | canvases | passages_of(CanvasId)

table why_taken(listing: Listing) -> error.Sentence {
  :paints         => "A paint has that name already."
  :pots           => "A pot has that name already."
  :canvases       => "A canvas has that name already."
  :passages_of(_) => "This canvas has a passage of that name."
}

pub fn add(edit tx: Tx, listing: Listing, new: Named) -> Created<Added> {
  (name, key) = (new.name, new.key())
  new_row: sql.Fragment<Listing> = match listing {
    :paints => "paint (name, name_key) values ({name}, {key}) on conflict (name_key)"
    :pots => "pot (name, name_key) values ({name}, {key}) on conflict (name_key)"
    :canvases => "canvas (name, name_key) values ({name}, {key}) on conflict (name_key)"
    :passages_of(canvas_id) => """
      passage (canvas_id, name, name_key) values ({canvas_id}, {name}, {key})
      on conflict (canvas_id, name_key)
      """
  }

  added = tx.execute_one<Added>("insert into {new_row} do nothing returning id")
    else fail error.conflict(why_taken(listing), code: "name_taken")
  Created(added)
}

// Names that NOTES.md counts as the same have the same key. Keys are saved, so a change here needs
// a migration that gives the older names theirs.
fn Named.key(self) -> Text {
  var plain = "", is_on_i = false
  for char in unicode.nfd(unicode.name_key(@name)).chars {
    // By now, İ is an i with a separate dot, which may come after its other accents.
    if is_ignored(char) or (is_on_i and char == '\u{307}') { continue }
    plain.push_char(plain_form(char))
    if not is_accent(char) { is_on_i = plain_form(char) == 'i' }
  }

  unicode.words(unicode.nfc(plain)).join(" ")
}

// A soft hyphen, and the spaces and joiners that have no width.
fn is_ignored(char: Char) -> Bool {
  char is '\u{ad}' | '\u{200b}'..='\u{200d}' | '\u{2060}' | '\u{feff}'
}

fn is_accent(char: Char) -> Bool { char is '\u{300}'..='\u{36f}' }

fn plain_form(char: Char) -> Char {
  match char {
    '‘' | '’' => '\''
    '“' | '”' => '"'
    'ı' => 'i'
    else => char
  }
}

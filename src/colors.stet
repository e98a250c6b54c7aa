// Saves mixtures, and shows their shares. A saved mixture never changes.
import big { Nat }
import error
import json { Json }
import sql { Row }
import server/db { Tx }
import server/row
import ./fraction { Fraction, nat, spells }
import ./grams { Held }
import ./ids { EntryId, MixtureId, PaintId }
import ./mixture { Mixture, part_of }
import ./paints

// These bound the work for one mixture. An addition lengthens the denominator by at most the 27
// bits of a full pot's weight, so it takes over 4,800 additions in one ancestry to reach the limit.
pub const max_paints = 100
const max_denominator_bits = 131_072

// `parts` is a big-endian number.
data StoredPart is Row { paint_id: PaintId, parts: List<u8> }

// Saves the mixture that an entry made, by adding to `base_grams` of the mixture `base_id`.
pub fn save(
  edit tx: Tx,
  made: Mixture,
  entry_id: EntryId,
  base_id: MixtureId?,
  base_grams: Held,
) -> MixtureId {
  if made.parts.size > max_paints {
    fail error.conflict("A mixture may have up to {max_paints} paints.", code: "too_many_paints")
  }

  if made.whole.bit_length() > max_denominator_bits {
    fail error.conflict(
      "This mixture's fractions would be too long to keep.",
      code: "fractions_too_long",
    )
  }

  id = row.required(tx.execute_one<MixtureId>("""
    insert into mixture (entry_id, base_id, base_grams) values ({entry_id}, {base_id}, {base_grams})
    returning id
    """))
  for paint_id, part in made.parts {
    tx.execute("""
      insert into mixture_part (mixture_id, paint_id, parts) values ({id}, {paint_id}, {part.bytes()})
      """)
  }

  id
}

pub fn check_exists(edit tx: Tx, id: MixtureId) {
  if tx.one<MixtureId>("select id from mixture where id = {id}") is none {
    fail error.not_found("There's no such mixture.")
  }
}

// The id has to be that of a saved mixture.
pub fn load(edit tx: Tx, id: MixtureId) -> Mixture {
  rows = tx.all<StoredPart>(
    "select paint_id, parts from mixture_part where mixture_id = {id} order by paint_id"
  )
  Mixture.of(Map.of(rows, stored => (stored.paint_id, Nat.from_bytes(stored.parts))))
    else panic("a saved mixture has paint in it")
}

// `share` is exact, and soon too long to read, so `percent` has it rounded.
pub data Share { paint_id: PaintId, paint: Text, share: Text, percent: Text }
pub Share is Json

// A mixture, with all that's needed to show it.
pub data Color { mixture: Mixture, names: Map<PaintId, Text> }

pub fn load_color(edit tx: Tx, id: MixtureId) -> Color {
  mixture = load(edit tx, id)
  found = paints.find_all(edit tx, mixture.parts.keys())
  Color { mixture, names: Map.of(found, paint => (paint.id, paint.name)) }
}

pub fn Color.name_of(self, paint: PaintId) -> Text {
  @names.get(paint) else panic("each of a mixture's paints has a name")
}

// Whether each of a mixture's paints is listed once, with exactly its share.
pub spec fn lists_shares(shares: [Share], mixture: Mixture) -> Bool {
  shares.map(item => item.paint_id) == mixture.parts.keys() and every item in shares {
    spells(item.share, part_of(mixture.parts, item.paint_id), mixture.whole.value())
  }
}

// Lowest terms take seconds to find for the largest mixtures, so call this in `request.compute`,
// after the transaction has ended.
pub fn Color.shares(self) -> List<Share> {
  claim lists_shares(result, @mixture)

  @mixture.parts.keys().map(paint_id => {
    share = @mixture.share(paint_id)
    Share {
      paint_id,
      paint: @name_of(paint_id),
      share: share.exact_text(),
      percent: share.percent_text(),
    }
  })
}

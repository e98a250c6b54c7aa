// Reads the journal back: by pot, by passage, or along a mixture's ancestry.
import format
import json { Json }
import sql { Row }
import server/db { Page, Tx }
import server/http { SignedIn }
import server/verbs { Verbs }
import ./canvases
import ./colors { Share }
import ./grams { Held }
import ./ids { MixtureId, PassageId, PotId }
import ./journal { Entry }
import ./pots
import ./queries { Paging }

pub fn add_routes(edit router: http.Router<Text>) {
  router.query("GET /pots/:id/entries", list_pot_entries)
  router.query("GET /passages/:id/coats", list_coats)
  router.read("GET /mixtures/:id", show_mixture)
  router.query("GET /mixtures/:id/ancestry", list_ancestry)
}

// An entry, and what it left in the pot that was asked about.
data PotEntry is Json, Row {
  entry: format.Flat<Entry>,
  pot_grams: Held,
  pot_mixture_id: MixtureId?,
}

fn list_pot_entries(_: SignedIn<Text>, edit tx: Tx, id: PotId, paging: Paging) -> Page<PotEntry> {
  pot = pots.find(edit tx, id)
  entries: sql.Rows<PotEntry> = """
    select entry.*, state.grams as pot_grams, state.mixture_id as pot_mixture_id
    from pot_state state join entry on entry.id = state.entry_id
    where state.pot_id = {pot.id}
    """
  tx.page<PotEntry>(entries, "at desc, id desc", paging.page())
}

fn list_coats(_: SignedIn<Text>, edit tx: Tx, id: PassageId, paging: Paging) -> Page<Entry> {
  canvases.check_passage_exists(edit tx, id)
  coats: sql.Rows<Entry> = "select * from entry where passage_id = {id}"
  tx.page<Entry>(coats, "at desc, id desc", paging.page())
}

data MixtureWithShares is Json { id: MixtureId, shares: List<Share> }

fn show_mixture(_: SignedIn<Text>, request: http.Request, id: MixtureId) -> MixtureWithShares {
  color = db.snapshot(tx => {
    colors.check_exists(edit tx, id)
    colors.load_color(edit tx, id)
  })

  MixtureWithShares { id, shares: request.compute(() => color.shares()) }
}

// An addition, which made `mixture_id` from `base_grams` of `base_mixture_id`.
data Ancestor is Json, Row {
  mixture_id: MixtureId,
  base_mixture_id: MixtureId?,
  base_grams: Held,
  entry: format.Flat<Entry>,
}

// Each ancestor is listed once, however many ways lead to it, and after those that came from it.
fn list_ancestry(_: SignedIn<Text>, edit tx: Tx, id: MixtureId, paging: Paging) -> Page<Ancestor> {
  colors.check_exists(edit tx, id)
  ancestors: sql.Rows<Ancestor> = """
    with recursive ancestor (id) as (
      select {id}::bigint
      union
      select parent.id
      from ancestor
        join mixture on mixture.id = ancestor.id
        join entry on entry.id = mixture.entry_id,
        lateral (values (mixture.base_id), (entry.taken_mixture_id)) parent (id)
      where parent.id is not null)
    select mixture.id as mixture_id, mixture.base_id as base_mixture_id, mixture.base_grams, entry.*
    from ancestor
      join mixture on mixture.id = ancestor.id
      join entry on entry.id = mixture.entry_id
    """
  tx.page<Ancestor>(ancestors, "mixture_id desc", paging.page())
}

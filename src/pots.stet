// Pots, and what each one holds. Only journal.stet changes that.
import error
import format
import json { Json }
import sql { Row }
import server/db { Page, Tx }
import server/http { Created, SignedIn }
import server/verbs { Verbs }
import ./colors { Share }
import ./grams { Held }
import ./ids { MixtureId, PotId }
import ./inputs { Named, Paging }

pub fn add_routes(edit router: http.Router<Text>) {
  router.change("POST /pots", add_pot)
  router.read("GET /pots", list_pots)
  router.query("GET /pots/:id", show_pot)
}

// An empty pot has no mixture.
pub data Pot { id: PotId, name: Text, grams: Held, mixture_id: MixtureId? }
pub Pot is Json { writes_null = true }
pub Pot is Row

// Every pot, as its last entry left it.
pub fn current() -> sql.Rows<Pot> {
  """
    select pot.id, pot.name, coalesce(state.grams, 0) as grams, state.mixture_id
    from pot left join lateral (
      select grams, mixture_id from pot_state where pot_id = pot.id
      order by at desc, entry_id desc limit 1) state on true
    """
}

pub fn find(edit tx: Tx, id: PotId) -> Pot {
  tx.find<Pot>(current(), id) else fail error.not_found("There's no such pot.")
}

data Added is Json, Row { id: PotId }

fn add_pot(_: SignedIn<Text>, edit tx: Tx, new: Named) -> Created<Added> {
  Created(
    tx.execute_one<Added>("""
      insert into pot (name, name_key) values ({new.name}, {new.key()})
      on conflict (name_key) do nothing returning id
      """)
      else fail error.conflict("A pot has that name already.", code: "name_taken")
  )
}

fn list_pots(_: SignedIn<Text>, paging: Paging) -> Page<Pot> {
  db.page<Pot>(current(), "id", paging.page())
}

data PotWithShares is Json { pot: format.Flat<Pot>, shares: List<Share> }

fn show_pot(_: SignedIn<Text>, edit tx: Tx, id: PotId) -> PotWithShares {
  pot = find(edit tx, id)
  mixture_id = pot.mixture_id else return PotWithShares { pot: format.Flat(pot), shares: [] }
  color = colors.load(edit tx, mixture_id)
  PotWithShares { pot: format.Flat(pot), shares: colors.shares(edit tx, color) }
}

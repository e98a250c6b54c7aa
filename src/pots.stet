// Pots, and what each one holds. Only journal.stet and undo.stet change that.
import error
import format
import json { Json }
import sql { Row }
import server/db { Page, Tx }
import server/http { Created, SignedIn }
import server/row
import server/verbs { Verbs }
import ./colors { Share }
import ./grams { Held }
import ./ids { MixtureId, PotId }
import ./names { Added, Named }
import ./queries { Paging }

pub fn add_routes(edit router: http.Router<Text>) {
  router.change("POST /pots", add_pot)
  router.read("GET /pots", list_pots)
  router.read("GET /pots/:id", show_pot)
}

// An empty pot has no mixture.
pub data Pot { id: PotId, name: Text, grams: Held, mixture_id: MixtureId? }
pub Pot is Json { writes_null = true }
pub Pot is Row

// Every pot as it stood at a time, counting the entries at that very time. None means now.
pub fn as_of(time: Moment?) -> sql.Rows<Pot> {
  """
    select pot.id, pot.name, coalesce(state.grams, 0) as grams, state.mixture_id
    from pot left join lateral (
      select grams, mixture_id from pot_state
      where pot_id = pot.id and at <= coalesce({time}::timestamptz, 'infinity')
      order by at desc, entry_id desc limit 1) state on true
    """
}

pub fn find(edit tx: Tx, id: PotId, at: Moment? = none) -> Pot {
  claim if succeeds { result.id == id }

  pot = tx.find<Pot>(as_of(at), id) else fail no_such_pot()
  if pot.id != id { panic("a pot is found by its id") }  // A proof can't see what a statement does.
  pot
}

fn no_such_pot() -> error.Error { error.not_found("There's no such pot.") }

// Pots that nobody else can change until this transaction ends. The database's time comes with
// them, which saves each entry a round trip.
pub type Locked { pub readonly ids: List<PotId>, pub readonly now: Moment }
Locked is Row

// Waits for its turn at each of these pots that exists. A change locks all of its pots in one call,
// which takes them in order, so two changes never wait for each other.
pub fn lock(edit tx: Tx, ids: [PotId]) -> Locked {
  row.required(tx.one<Locked>("""
    select array(select id from pot where id in ({ids}) order by id for update) as ids, now()
    """))
}

// A pot that was added too late to be locked isn't found.
pub fn Locked.find(self, edit tx: Tx, id: PotId, at: Moment? = none) -> Pot {
  claim if succeeds { result.id == id and @ids.has(id) }

  if not @ids.has(id) { fail no_such_pot() }
  find(edit tx, id, at)
}

// Every pot that has paint in it now, oldest first.
pub fn all_filled(edit tx: Tx) -> List<Pot> {
  tx.all<Pot>("select * from {as_of(none)} pot where mixture_id is not null order by id")
}

// When the last entry about any of these pots happened.
pub fn last_entry_time(edit tx: Tx, ids: [PotId]) -> Moment? {
  ids
    .filter_map(id => {
      tx.one<Moment>("select at from pot_state where pot_id = {id} order by at desc limit 1")
    })
    .max()
}

fn add_pot(_: SignedIn<Text>, edit tx: Tx, new: Named) -> Created<Added> {
  names.add(edit tx, :pots, new)
}

data When is http.Query { at: Moment? = none }

fn list_pots(_: SignedIn<Text>, when: When, paging: Paging) -> Page<Pot> {
  db.page<Pot>(as_of(when.at), "id", paging.page())
}

data PotWithShares is Json { pot: format.Flat<Pot>, shares: List<Share> }

fn show_pot(_: SignedIn<Text>, request: http.Request, id: PotId, when: When) -> PotWithShares {
  (pot, color) = db.snapshot(tx => {
    found = find(edit tx, id, when.at)
    found_color = found.mixture_id.map(mixture_id => colors.load_color(edit tx, mixture_id))
    (found, found_color)
  })

  shares = request.compute(() => color?.shares() else [])
  PotWithShares { pot: format.Flat(pot), shares }
}

// A service that traces a painter's mixtures through every scoop and top-up, and works out what to
// add to a pot to recover an earlier color. Any number of copies can share the database.
// NOTES.md has the rules that must always hold, and README.md says what checks each of them.

import cores
import keys
import settings
import system
import server/config
import server/db { Db }
import server/http
import server/slots { SlotTable, Slots }
import ./access { Role }
import ./assistants
import ./batches
import ./canvases
import ./coats
import ./colors
import ./database
import ./history
import ./journal
import ./names
import ./paints
import ./planning
import ./pots
import ./queries
import ./retouch
import ./retries
import ./returns
import ./scoops
import ./squeezes
import ./undo
import ./weighings

// These hold in every transaction, whichever route starts it. proofs/journal.stet spells them out.

// An entry's time comes from what was read once its pots and its passage were locked. The other
// rules only count a pot that was found through its lock.
claim before pots.last_entry_time(_, _) inside db.change { pots.lock returned _ }

claim before canvases.last_coat_time(_, id) inside db.change {
  canvases.lock_passage(_, id) returned _
}

// A new mixture has just the paint that was in its pot, and what its entry added.
claim before colors.save(_, made, entry_id, base_id, base_grams) inside db.change {
  journal.is_made_by_entry(made, entry_id, base_id, base_grams)
}

// A scoop or a coat names the color that its pot had then, and no entry goes in before a later one.
claim before journal.note(_, _, action) inside db.change {
  journal.names_its_color(action) and journal.is_in_order(action)
}

// A pot's weight is its last one plus or minus what moved, and only an addition changes its color.
claim before journal.save_state(_, entry, pot_id, grams, mixture_id) inside db.change {
  journal.is_left_by_entry(entry, pot_id, grams, mixture_id)
}

// No more comes back from a coat than was taken for it.
claim before journal.note(_, _, action) inside db.change {
  if action.kind == :return { returns.is_covered(action) }
}

// A passage's color is that of the last entry that names it, so only a coat may name one.
claim before journal.note(_, _, action) inside db.change {
  action.kind == :coat or action.passage_id is none
}

// No entry is noted until a check for a late retry has passed. Only the tests show that the check
// is given the right key and request.
claim before journal.note(_, _, _) inside db.change { retries.count_once returned _ }

// Only these write to the database. Those rules cover the first three, so the rest must never add
// an entry, a pot's state or a mixture.
claim never uses Db.write except [
  journal.note,
  journal.save_state,
  colors.save,
  batches.add_batch,
  undo.undo,
  retries.count_once,
  names.add,
  assistants.add_assistant,
  assistants.replace_token,
  assistants.revoke_token,
]

fn add_routes(edit router: http.Router<Text>) {
  // Every route but the health check needs a token.
  claim before http.Router.adds(_, route, _) {
    route.entry is :credential | :maybe_staff | :staff or route.text == "GET /healthz"
  }

  assistants.add_routes(edit router)
  paints.add_routes(edit router)
  canvases.add_routes(edit router)

  // These do arithmetic on mixtures, which takes seconds at the limits in colors.stet, or may have
  // to wait at a pot for a request that does.
  router.with(http.Options { cpu: 60s, time_limit: 2m }, group => {
    pots.add_routes(edit group)
    squeezes.add_routes(edit group)
    scoops.add_routes(edit group)
    weighings.add_routes(edit group)
    coats.add_routes(edit group)
    returns.add_routes(edit group)
    batches.add_routes(edit group)
    undo.add_routes(edit group)
    history.add_routes(edit group)
    retouch.add_routes(edit group)
    planning.add_routes(edit group)
  })

  router.health("/healthz", () => true)
}

// HOSTS lists the names that the server answers to, and DATABASE_URL names the database.
pub fn main() {
  system.private_file_modes()  // so that this machine's other users can't read what it saves
  host = settings.host("HOST") else "127.0.0.1"
  port = settings.port("PORT") else 8080
  painter_token =
    Keys.get("PAINTER_TOKEN") else fail config.invalid("PAINTER_TOKEN", "it isn't set")
  if not keys.has_min_size(painter_token, 16) {
    fail config.invalid("PAINTER_TOKEN", "it's under 16 bytes, so it could be guessed")
  }

  http_config = http.Config { max_body: 65_536, staff_role: Int(Role.painter) }

  // Check the settings first, since a migration can't be undone.
  http_config.validate(host)

  // A change locks its pots, across all copies of the server, so what it has checked is still true
  // when it commits. A serializable one would be started again for changes to unrelated pots, and a
  // long batch might never finish.
  var opened =
    db.open_from_settings(db.all_read_committed(), plain: db.plain_of<database.Migrations>)

  // The largest mixtures are blended between two of a transaction's statements.
  opened.idle_transaction_timeout = 15s
  opened.migrate<database.Migrations>()

  // Up to four cores serve requests. They share what's created above, and the database's
  // connections. Each has its own copy of anything that's created inside this call.
  with Slots = SlotTable.new() {
    cores.each(config.core_count(port), _ => {
      with Db = opened {
        http.serve(
          host,
          port,
          http_config,
          request => access.sign_in(request, painter_token),
          http.json_errors,
          add_routes,
          order: queries.KnownFieldsOnly {},
        )
      }
    })
  }
}

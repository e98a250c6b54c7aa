// The order of the migrations. To see what they leave, read database/tables.stet for the tables and
// database/rules.stet for the rules in force. database/past.stet has the rest.
part database/tables, database/rules, database/past

import server/db
import server/db_rules
import server/idempotency_sql
import server/tables

// These name the account that sent them, but they're the whole studio's.
type Entries {}
Entries is tables.Shared { name = "entry" }

type KeyedRequests {}
KeyedRequests is tables.Shared { name = "keyed_request" }

pub type Migrations {}

// At startup the server runs any of these that it hasn't run before. To make a change, add a step
// at the end, and never edit or reorder those that have run.
pub Migrations is db.Schema {
  steps = [
    // Another app has another id, so neither starts on the other's database.
    db.app_id("f79f66f5759dc7cd"),
    idempotency_sql.create_table,
    create_account,
    create_paint,
    create_pot,
    create_entry,
    create_mixture,
    create_pot_state,
    add_scoops,
    entry_is_final,
    mixture_is_final,
    mixture_part_is_final,
    pot_state_is_final,
    create_canvas,
    add_coats,
    index_uses_of_mixtures,
    parts_go_with_their_mixture,
    mixture_is_closed,
    state_is_added_last,
    state_is_deleted_last,
    states_go_with_their_entry,
    state_follows_from_its_entry,
    entry_is_carried_out,
    create_keyed_request,
    respace_name_keys,
    create_batch,
    batch_is_final,
    batch_is_whole,
    batch_fills_an_empty_pot,
    entries_go_with_their_batch,
    state_or_batch_is_added_last,
    db_rules.drop("state_is_added_last"),
    add_returns,
    return_fits_its_coat,
    return_leaves_a_color,
    state_follows_from_any_entry,
    db_rules.drop("state_follows_from_its_entry"),
    simplify_name_keys,
    return_keeps_its_ancestry,
  ]

  // Everyone in the studio shares these.
  plain = tables.plain([
    "paint", "pot", "entry", "mixture", "mixture_part", "pot_state", "canvas", "passage",
    "keyed_request", "batch",
  ])

  unread = [tables.line_of<Entries>(), tables.line_of<KeyedRequests>()]
}

// The steps that made today's tables, with their keys and checks. Those for one table are together
// here, and database.stet has the order that they run in.
part of database

const create_account = db.step(
  "create_account",
  """
    create table account (
      id bigserial primary key,
      name text not null,
      role text not null check (role in ('assistant', 'painter')),
      token_hash bytea unique);
    insert into account (name, role) values ('painter', 'painter')
    """,
)

const create_paint = db.step(
  "create_paint",
  """
    create table paint (
      id bigserial primary key,
      name text not null,
      name_key text not null unique)
    """,
)

const create_pot = db.step(
  "create_pot",
  """
    create table pot (
      id bigserial primary key,
      name text not null,
      name_key text not null unique)
    """,
)

const create_canvas = db.step(
  "create_canvas",
  """
    create table canvas (
      id bigserial primary key,
      name text not null,
      name_key text not null unique);
    create table passage (
      id bigserial primary key,
      canvas_id bigint not null references canvas,
      name text not null,
      name_key text not null,
      unique (canvas_id, name_key))
    """,
)

const create_entry = db.step(
  "create_entry",
  """
    create table entry (
      id bigserial primary key,
      noted_by bigint not null references account,
      kind text not null,
      at timestamptz not null,
      pot_id bigint not null references pot,
      grams numeric(9, 3) not null check (grams >= 0),
      paint_id bigint references paint)
    """,
)

// A scoop names the mixture that it took, which later top-ups of that pot leave alone.
const add_scoops = db.step(
  "add_scoops",
  """
    alter table entry
      add from_pot_id bigint references pot check (from_pot_id <> pot_id),
      add taken_mixture_id bigint references mixture
    """,
)

// A coat is a use of a pot on a passage. It's the one kind of entry that needn't be weighed.
// This `entry_fits_its_kind` is no longer in force. Today's is in `add_returns`.
const add_coats = db.step(
  "add_coats",
  """
    alter table entry
      add passage_id bigint references passage,
      alter grams drop not null,
      add constraint entry_fits_its_kind check (
        kind in ('squeeze', 'scoop', 'weighing', 'coat')
        and (grams is not null or kind = 'coat')
        and (paint_id is not null) = (kind = 'squeeze')
        and (from_pot_id is not null) = (kind = 'scoop')
        and (passage_id is not null) = (kind = 'coat')
        and (taken_mixture_id is not null) = (kind in ('scoop', 'coat')));
    create index coats_in_order on entry (passage_id, at, id) where passage_id is not null
    """,
)

// A return puts back some of a coat's paint. It has no passage, so it's never taken for a coat.
// `entry_fits_its_kind` says which columns each kind of entry has.
pub const add_returns = db.step(
  "add_returns",
  """
    alter table entry
      add coat_id bigint references entry on delete restrict,
      drop constraint entry_fits_its_kind,
      add constraint entry_fits_its_kind check (
        kind in ('squeeze', 'scoop', 'weighing', 'coat', 'return')
        and (grams is not null or kind = 'coat')
        and (paint_id is not null) = (kind = 'squeeze')
        and (from_pot_id is not null) = (kind = 'scoop')
        and (passage_id is not null) = (kind = 'coat')
        and (coat_id is not null) = (kind = 'return')
        and (taken_mixture_id is not null) = (kind in ('scoop', 'coat', 'return')));
    create index returns_of_coat on entry (coat_id) where coat_id is not null
    """,
)

// A batch is `size` entries that were noted together.
pub const create_batch = db.step(
  "create_batch",
  """
    create table batch (
      id bigserial primary key,
      size int not null);
    alter table entry
      add batch_id bigint references batch on delete restrict,
      add constraint batch_only_adds check (batch_id is null or kind in ('squeeze', 'scoop'));
    create index entries_of_batch on entry (batch_id) where batch_id is not null
    """,
)

// Each addition makes a mixture, from what the pot held (its base) and what the entry added.
// A paint's share is its parts over the sum of the mixture's, so the shares add up to one.
const create_mixture = db.step(
  "create_mixture",
  """
    create table mixture (
      id bigserial primary key,
      entry_id bigint not null unique references entry,
      base_id bigint references mixture,
      base_grams numeric(9, 3) not null,
      check ((base_id is null) = (base_grams = 0)));
    create table mixture_part (
      mixture_id bigint not null references mixture,
      paint_id bigint not null references paint,
      parts bytea not null check (length(parts) > 0),
      primary key (mixture_id, paint_id))
    """,
)

// What each entry left in each pot that it touched. A pot's are in order of (at, entry_id).
const create_pot_state = db.step(
  "create_pot_state",
  """
    create table pot_state (
      entry_id bigint not null references entry,
      pot_id bigint not null references pot,
      at timestamptz not null,
      grams numeric(9, 3) not null check (grams >= 0),
      mixture_id bigint references mixture,
      primary key (entry_id, pot_id),
      check ((mixture_id is null) = (grams = 0)));
    create index pot_state_in_order on pot_state (pot_id, at, entry_id)
    """,
)

// An undo deletes a mixture, and its foreign keys refuse that if anything has come from it.
const index_uses_of_mixtures = db.step(
  "index_uses_of_mixtures",
  """
    create index on mixture (base_id);
    create index on entry (taken_mixture_id);
    create index on pot_state (mixture_id)
    """,
)

// Each entry that was sent with an idempotency key, even if it has since been undone.
const create_keyed_request = db.step(
  "create_keyed_request",
  """
    create table keyed_request (
      sent_by bigint not null references account,
      digest bytea not null,
      primary key (sent_by, digest))
    """,
).ignorable()

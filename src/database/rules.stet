// The rules that the database keeps today, besides the keys and checks in tables.stet. All of them
// are in force. When one is replaced, move it to past.stet.
//
// Tie all of a rule's subqueries to one pot, or to one entry. Otherwise every write in the studio
// would have to wait for its turn to commit.
part of database

// What was recorded is never updated.
const entry_is_final = db_rules.on_update("entry_is_final", "entry", "false")
const mixture_is_final = db_rules.on_update("mixture_is_final", "mixture", "false")
const mixture_part_is_final = db_rules.on_update("mixture_part_is_final", "mixture_part", "false")
const pot_state_is_final = db_rules.on_update("pot_state_is_final", "pot_state", "false")
const batch_is_final = db_rules.on_update("batch_is_final", "batch", "false")

// A paint is deleted from a mixture only if the mixture is deleted too.
const parts_go_with_their_mixture = db_rules.on_delete(
  "parts_go_with_their_mixture",
  "mixture_part",
  "not exists (select 1 from mixture where id = old.mixture_id)",
)

// A mixture's paints are saved before the pot's state that names it, and never afterward. A
// db_rules rule only sees the rows at the commit, so it couldn't tell which came first.
const mixture_is_closed = db.step(
  "mixture_is_closed",
  """
    create function refuse_late_part() returns trigger language plpgsql as $$
    begin
      if exists (select 1 from pot_state where mixture_id = new.mixture_id) then
        raise check_violation using constraint = 'mixture_is_closed',
          message = 'a paint cannot be added to a mixture that a pot has held';
      end if;
      return new;
    end $$;
    create trigger mixture_is_closed before insert on mixture_part
      for each row execute function refuse_late_part()
    """,
).ignorable()

// A pot's history only grows or shrinks at its end, since each state was built on the last. The
// exception is a state that changes nothing, as a coat with no weight leaves. The rest of a new
// state's own batch may come after it too.
const state_or_batch_is_added_last = db_rules.on_insert(
  "state_or_batch_is_added_last",
  "pot_state",
  """
    not exists (
      select 1 from pot_state later
      where later.pot_id = new.pot_id and (later.at, later.entry_id) > (new.at, new.entry_id)
        and not exists (
          select 1 from entry own, entry other
          where own.id = new.entry_id and own.pot_id = new.pot_id
            and other.id = later.entry_id and other.pot_id = new.pot_id
            and other.batch_id = own.batch_id))
    or (new.grams, new.mixture_id) = (
      select grams, mixture_id from pot_state
      where pot_id = new.pot_id and (at, entry_id) < (new.at, new.entry_id)
      order by at desc, entry_id desc limit 1)
    """,
)

// A state is deleted only from the end of its pot's history, unless it changed nothing.
const state_is_deleted_last = db_rules.on_delete(
  "state_is_deleted_last",
  "pot_state",
  """
    not exists (
      select 1 from pot_state
      where pot_id = old.pot_id and (at, entry_id) > (old.at, old.entry_id))
    or (old.grams, old.mixture_id) = (
      select grams, mixture_id from pot_state
      where pot_id = old.pot_id and (at, entry_id) < (old.at, old.entry_id)
      order by at desc, entry_id desc limit 1)
    """,
).ignorable()

// A state is deleted only if its entry is too, so a scoop can't be half undone.
const states_go_with_their_entry = db_rules.on_delete(
  "states_go_with_their_entry",
  "pot_state",
  "not exists (select 1 from entry where id = old.entry_id)",
).ignorable()

// A pot's weight is its last one plus or minus what moved. What's taken out has the color that the
// pot had then, and so does what's left.
const state_follows_from_any_entry = db_rules.on_insert(
  "state_follows_from_any_entry",
  "pot_state",
  """
    exists (
      select 1
      from (
        select at, grams, taken_mixture_id, kind as role
        from entry where id = new.entry_id and pot_id = new.pot_id
        union all
        select at, grams, taken_mixture_id, 'source'
        from entry where id = new.entry_id and from_pot_id = new.pot_id) noted
      left join (
        select grams, mixture_id from pot_state
        where pot_id = new.pot_id and (at, entry_id) < (new.at, new.entry_id)
        order by at desc, entry_id desc limit 1) held on true
      where noted.at = new.at
        and case
          when noted.role in ('squeeze', 'scoop', 'return')
            then new.grams = coalesce(held.grams, 0) + noted.grams
          when noted.role = 'weighing'
            then new.grams = noted.grams and new.grams <= coalesce(held.grams, 0)
          else new.grams = held.grams - coalesce(noted.grams, 0)
            and noted.taken_mixture_id = held.mixture_id
        end
        and (noted.role in ('squeeze', 'scoop', 'return') or new.grams = 0
          or new.mixture_id = held.mixture_id))
    """,
)

// An entry leaves a state in each of its pots, and an addition leaves a mixture of its own.
const entry_is_carried_out = db_rules.on_insert(
  "entry_is_carried_out",
  "entry",
  """
    (select count(*) from pot_state where entry_id = new.id)
      = case when new.kind = 'scoop' then 2 else 1 end
    and (new.kind not in ('squeeze', 'scoop') or exists (
      select 1 from pot_state state, mixture
      where state.entry_id = new.id and mixture.entry_id = new.id
        and state.pot_id = new.pot_id and state.mixture_id = mixture.id
        and state.grams = mixture.base_grams + new.grams))
    """,
).ignorable()

// A batch's entries are one person's, about one pot, at one time. None can be left out, or join
// it later. A join here would make every write wait for its turn, so the next rule is apart.
const batch_is_whole = db_rules.always(
  "batch_is_whole",
  "batch",
  """
    (select count(*) = batch.size and count(distinct (noted_by, pot_id, at)) = 1
      from entry where batch_id = batch.id)
    """,
)

// A batch's first entry goes into an empty pot, and the rest are squeezes.
const batch_fills_an_empty_pot = db_rules.on_insert(
  "batch_fills_an_empty_pot",
  "entry",
  """
    new.batch_id is null
    or (new.kind = 'squeeze' and exists (
      select 1 from entry
      where pot_id = new.pot_id and batch_id = new.batch_id and id < new.id))
    or 0 = coalesce((
      select grams from pot_state
      where pot_id = new.pot_id and (at, entry_id) < (new.at, new.id)
      order by at desc, entry_id desc limit 1), 0)
    """,
)

// A batch's entry is deleted only if the batch is too.
const entries_go_with_their_batch = db_rules.on_delete(
  "entries_go_with_their_batch",
  "entry",
  "not exists (select 1 from batch where id = old.batch_id)",
)

// A return follows its coat, into the same pot and with the same color, and no more comes back
// than was taken. This and the next are plain triggers, since as db_rules they'd slow every
// entry. The lock makes a coat's returns take turns.
const return_fits_its_coat = db.step(
  "return_fits_its_coat",
  """
    create function check_coat_of_return() returns trigger language plpgsql as $$
    begin
      perform from entry where id = new.coat_id for no key update;
      if not exists (
        select 1 from entry coat
        where coat.id = new.coat_id and coat.kind = 'coat' and coat.pot_id = new.pot_id
          and (coat.at, coat.id) < (new.at, new.id)
          and coat.taken_mixture_id = new.taken_mixture_id
          and coat.grams >= (select sum(grams) from entry where coat_id = new.coat_id))
      then
        raise check_violation using constraint = 'return_fits_its_coat',
          message = 'that paint was not taken for that coat';
      end if;
      return null;
    end $$;
    create constraint trigger return_fits_its_coat after insert on entry initially deferred
      for each row when (new.kind = 'return') execute function check_coat_of_return()
    """,
)

// A return leaves a new mixture of its own or, in a pot that held no other, the coat's. The trigger
// `return_leaves_a_color` calls this for each return, and a refusal has that name.
const return_keeps_its_ancestry = db.step(
  "return_keeps_its_ancestry",
  """
    create or replace function check_color_of_return() returns trigger language plpgsql as $$
    begin
      if not exists (
        select 1
        from pot_state state, (
          select grams, mixture_id from pot_state
          where pot_id = new.pot_id and (at, entry_id) < (new.at, new.id)
          order by at desc, entry_id desc limit 1) held
        where state.entry_id = new.id
          and ((state.mixture_id = new.taken_mixture_id
              and (held.grams = 0 or held.mixture_id = new.taken_mixture_id))
            or exists (
              select 1 from mixture
              where id = state.mixture_id and entry_id = new.id and base_grams = held.grams)))
      then
        raise check_violation using constraint = 'return_leaves_a_color',
          message = 'a return cannot leave its pot with that mixture';
      end if;
      return null;
    end $$
    """,
)

// The tables, and the rules that the database keeps about them.
import server/db
import server/db_rules
import server/idempotency_sql
import server/tables

// These name the account that sent them, but they're the whole studio's.
type Entries {}
Entries is tables.Shared { name = "entry" }

type KeyedRequests {}
KeyedRequests is tables.Shared { name = "keyed_request" }

pub type Migrations {}

// At startup the server runs any of these that it hasn't run before. To change a table, add a step
// at the end, and never edit one that has run.
pub Migrations is db.Schema {
  steps = [
    // Another app has another id, so neither starts on the other's database.
    db.app_id("f79f66f5759dc7cd"),
    idempotency_sql.create_table,
    db.step(
      "create_account",
      """
        create table account (
          id bigserial primary key,
          name text not null,
          role text not null check (role in ('assistant', 'painter')),
          token_hash bytea unique);
        insert into account (name, role) values ('painter', 'painter')
        """,
    ),
    db.step(
      "create_paint",
      """
        create table paint (
          id bigserial primary key,
          name text not null,
          name_key text not null unique)
        """,
    ),
    db.step(
      "create_pot",
      """
        create table pot (
          id bigserial primary key,
          name text not null,
          name_key text not null unique)
        """,
    ),
    db.step(
      "create_entry",
      """
        create table entry (
          id bigserial primary key,
          noted_by bigint not null references account,
          kind text not null,
          at timestamptz not null,
          pot_id bigint not null references pot,
          grams numeric(9, 3) not null check (grams >= 0),
          paint_id bigint references paint)
        """,
    ),
    // Each addition makes a mixture, from what the pot held (its base) and what the entry added.
    // A paint's share is its parts over the sum of the mixture's, so the shares add up to one.
    db.step(
      "create_mixture",
      """
        create table mixture (
          id bigserial primary key,
          entry_id bigint not null unique references entry,
          base_id bigint references mixture,
          base_grams numeric(9, 3) not null,
          check ((base_id is null) = (base_grams = 0)));
        create table mixture_part (
          mixture_id bigint not null references mixture,
          paint_id bigint not null references paint,
          parts bytea not null check (length(parts) > 0),
          primary key (mixture_id, paint_id))
        """,
    ),
    // What each entry left in each pot that it touched. A pot's are in order of (at, entry_id).
    db.step(
      "create_pot_state",
      """
        create table pot_state (
          entry_id bigint not null references entry,
          pot_id bigint not null references pot,
          at timestamptz not null,
          grams numeric(9, 3) not null check (grams >= 0),
          mixture_id bigint references mixture,
          primary key (entry_id, pot_id),
          check ((mixture_id is null) = (grams = 0)));
        create index pot_state_in_order on pot_state (pot_id, at, entry_id)
        """,
    ),
    // A scoop names the mixture that it took, which later top-ups of that pot leave alone.
    db.step(
      "add_scoops",
      """
        alter table entry
          add from_pot_id bigint references pot check (from_pot_id <> pot_id),
          add taken_mixture_id bigint references mixture
        """,
    ),
    db_rules.on_update("entry_is_final", "entry", "false"),
    db_rules.on_update("mixture_is_final", "mixture", "false"),
    db_rules.on_update("mixture_part_is_final", "mixture_part", "false"),
    db_rules.on_update("pot_state_is_final", "pot_state", "false"),
    db.step(
      "create_canvas",
      """
        create table canvas (
          id bigserial primary key,
          name text not null,
          name_key text not null unique);
        create table passage (
          id bigserial primary key,
          canvas_id bigint not null references canvas,
          name text not null,
          name_key text not null,
          unique (canvas_id, name_key))
        """,
    ),
    // A coat is a use of a pot on a passage. It's the one kind of entry that needn't be weighed.
    db.step(
      "add_coats",
      """
        alter table entry
          add passage_id bigint references passage,
          alter grams drop not null,
          add constraint entry_fits_its_kind check (
            kind in ('squeeze', 'scoop', 'weighing', 'coat')
            and (grams is not null or kind = 'coat')
            and (paint_id is not null) = (kind = 'squeeze')
            and (from_pot_id is not null) = (kind = 'scoop')
            and (passage_id is not null) = (kind = 'coat')
            and (taken_mixture_id is not null) = (kind in ('scoop', 'coat')));
        create index coats_in_order on entry (passage_id, at, id) where passage_id is not null
        """,
    ),
    // An undo deletes a mixture, and its foreign keys refuse that if anything has come from it.
    db.step(
      "index_uses_of_mixtures",
      """
        create index on mixture (base_id);
        create index on entry (taken_mixture_id);
        create index on pot_state (mixture_id)
        """,
    ),
    db_rules.on_delete(
      "parts_go_with_their_mixture",
      "mixture_part",
      "not exists (select 1 from mixture where id = old.mixture_id)",
    ),
    // A mixture's paints are saved before the pot's state that names it, and never afterward. A
    // db_rules rule only sees the rows at the commit, so it couldn't tell which came first.
    db.step(
      "mixture_is_closed",
      """
        create function refuse_late_part() returns trigger language plpgsql as $$
        begin
          if exists (select 1 from pot_state where mixture_id = new.mixture_id) then
            raise check_violation using constraint = 'mixture_is_closed',
              message = 'a paint cannot be added to a mixture that a pot has held';
          end if;
          return new;
        end $$;
        create trigger mixture_is_closed before insert on mixture_part
          for each row execute function refuse_late_part()
        """,
    ).ignorable(),
    // A pot's history only grows or shrinks at its end, since each state was built on the last.
    // The exception is a state that changes nothing, as a coat with no weight leaves.
    //
    // Each of the rules from here on ties all of its subqueries to one pot, or to one entry.
    // Otherwise every write in the studio would have to wait for its turn to commit.
    db_rules.on_insert(
      "state_is_added_last",
      "pot_state",
      """
        not exists (
          select 1 from pot_state
          where pot_id = new.pot_id and (at, entry_id) > (new.at, new.entry_id))
        or (new.grams, new.mixture_id) = (
          select grams, mixture_id from pot_state
          where pot_id = new.pot_id and (at, entry_id) < (new.at, new.entry_id)
          order by at desc, entry_id desc limit 1)
        """,
    ).ignorable(),
    db_rules.on_delete(
      "state_is_deleted_last",
      "pot_state",
      """
        not exists (
          select 1 from pot_state
          where pot_id = old.pot_id and (at, entry_id) > (old.at, old.entry_id))
        or (old.grams, old.mixture_id) = (
          select grams, mixture_id from pot_state
          where pot_id = old.pot_id and (at, entry_id) < (old.at, old.entry_id)
          order by at desc, entry_id desc limit 1)
        """,
    ).ignorable(),
    db_rules.on_delete(
      "states_go_with_their_entry",
      "pot_state",
      "not exists (select 1 from entry where id = old.entry_id)",
    ).ignorable(),
    // A pot's weight is its last one plus or minus what moved. What's taken out has the color that
    // the pot had then, and so does what's left.
    db_rules.on_insert(
      "state_follows_from_its_entry",
      "pot_state",
      """
        exists (
          select 1
          from (
            select at, grams, taken_mixture_id, kind as role
            from entry where id = new.entry_id and pot_id = new.pot_id
            union all
            select at, grams, taken_mixture_id, 'source'
            from entry where id = new.entry_id and from_pot_id = new.pot_id) noted
          left join (
            select grams, mixture_id from pot_state
            where pot_id = new.pot_id and (at, entry_id) < (new.at, new.entry_id)
            order by at desc, entry_id desc limit 1) held on true
          where noted.at = new.at
            and case
              when noted.role in ('squeeze', 'scoop')
                then new.grams = coalesce(held.grams, 0) + noted.grams
              when noted.role = 'weighing'
                then new.grams = noted.grams and new.grams <= coalesce(held.grams, 0)
              else new.grams = held.grams - coalesce(noted.grams, 0)
                and noted.taken_mixture_id = held.mixture_id
            end
            and (noted.role in ('squeeze', 'scoop') or new.grams = 0
              or new.mixture_id = held.mixture_id))
        """,
    ).ignorable(),
    // An entry leaves a state in each of its pots, and an addition leaves a mixture of its own.
    db_rules.on_insert(
      "entry_is_carried_out",
      "entry",
      """
        (select count(*) from pot_state where entry_id = new.id)
          = case when new.kind = 'scoop' then 2 else 1 end
        and (new.kind not in ('squeeze', 'scoop') or exists (
          select 1 from pot_state state, mixture
          where state.entry_id = new.id and mixture.entry_id = new.id
            and state.pot_id = new.pot_id and state.mixture_id = mixture.id
            and state.grams = mixture.base_grams + new.grams))
        """,
    ).ignorable(),
    // Each entry that was sent with an idempotency key, even if it has since been undone.
    db.step(
      "create_keyed_request",
      """
        create table keyed_request (
          sent_by bigint not null references account,
          digest bytea not null,
          primary key (sent_by, digest))
        """,
    ).ignorable(),
    // Gives older names the keys that `Named.key` would, with one plain space for any run of
    // Unicode's. If several would then share a key, one gets it, and the rest keep their own.
    db.step(
      "respace_name_keys",
      """
        do $$
        declare
          spaces constant text :=
            '[\\t-\\r \\u0085\\u00a0\\u1680\\u2000-\\u200a\\u2028\\u2029\\u202f\\u205f\\u3000]+';
          named text;
        begin
          foreach named in array array['paint', 'pot', 'canvas', 'passage'] loop
            execute format($each$
              update %1$I set name_key = chosen.key
              from (
                select distinct on (scope, key) id, key, %2$s as scope
                from %1$I, regexp_replace(name_key, $1, ' ', 'g') key
                order by scope, key, name_key <> key, id) chosen
              where %1$I.id = chosen.id and name_key <> chosen.key
              $each$, named, case named when 'passage' then 'canvas_id' else '0' end)
            using spaces;
          end loop;
        end $$
        """,
    ).ignorable(),
    // A batch is `size` entries that were noted together. An older build can't undo one.
    db.step(
      "create_batch",
      """
        create table batch (
          id bigserial primary key,
          size int not null);
        alter table entry
          add batch_id bigint references batch on delete restrict,
          add constraint batch_only_adds check (batch_id is null or kind in ('squeeze', 'scoop'));
        create index entries_of_batch on entry (batch_id) where batch_id is not null
        """,
    ),
    db_rules.on_update("batch_is_final", "batch", "false"),
    // A batch's entries are one person's, about one pot, at one time. None can be left out, or join
    // it later. A join here would make every write wait for its turn, so the next rule is apart.
    db_rules.always(
      "batch_is_whole",
      "batch",
      """
        (select count(*) = batch.size and count(distinct (noted_by, pot_id, at)) = 1
          from entry where batch_id = batch.id)
        """,
    ),
    // A batch's first entry goes into an empty pot, and the rest are squeezes.
    db_rules.on_insert(
      "batch_fills_an_empty_pot",
      "entry",
      """
        new.batch_id is null
        or (new.kind = 'squeeze' and exists (
          select 1 from entry
          where pot_id = new.pot_id and batch_id = new.batch_id and id < new.id))
        or 0 = coalesce((
          select grams from pot_state
          where pot_id = new.pot_id and (at, entry_id) < (new.at, new.id)
          order by at desc, entry_id desc limit 1), 0)
        """,
    ),
    db_rules.on_delete(
      "entries_go_with_their_batch",
      "entry",
      "not exists (select 1 from batch where id = old.batch_id)",
    ),
    // This is `state_is_added_last`, except that the rest of a state's own batch may come after it.
    db_rules.on_insert(
      "state_or_batch_is_added_last",
      "pot_state",
      """
        not exists (
          select 1 from pot_state later
          where later.pot_id = new.pot_id and (later.at, later.entry_id) > (new.at, new.entry_id)
            and not exists (
              select 1 from entry own, entry other
              where own.id = new.entry_id and own.pot_id = new.pot_id
                and other.id = later.entry_id and other.pot_id = new.pot_id
                and other.batch_id = own.batch_id))
        or (new.grams, new.mixture_id) = (
          select grams, mixture_id from pot_state
          where pot_id = new.pot_id and (at, entry_id) < (new.at, new.entry_id)
          order by at desc, entry_id desc limit 1)
        """,
    ),
    db_rules.drop("state_is_added_last"),
    // A return puts back some of a coat's paint. It has no passage, so it's never taken for a coat.
    // An older build can't list one.
    db.step(
      "add_returns",
      """
        alter table entry
          add coat_id bigint references entry on delete restrict,
          drop constraint entry_fits_its_kind,
          add constraint entry_fits_its_kind check (
            kind in ('squeeze', 'scoop', 'weighing', 'coat', 'return')
            and (grams is not null or kind = 'coat')
            and (paint_id is not null) = (kind = 'squeeze')
            and (from_pot_id is not null) = (kind = 'scoop')
            and (passage_id is not null) = (kind = 'coat')
            and (coat_id is not null) = (kind = 'return')
            and (taken_mixture_id is not null) = (kind in ('scoop', 'coat', 'return')));
        create index returns_of_coat on entry (coat_id) where coat_id is not null
        """,
    ),
    // A return follows its coat, into the same pot and with the same color, and no more comes back
    // than was taken. This and the next are plain triggers, since as db_rules they'd slow every
    // entry. The lock makes a coat's returns take turns.
    db.step(
      "return_fits_its_coat",
      """
        create function check_coat_of_return() returns trigger language plpgsql as $$
        begin
          perform from entry where id = new.coat_id for no key update;
          if not exists (
            select 1 from entry coat
            where coat.id = new.coat_id and coat.kind = 'coat' and coat.pot_id = new.pot_id
              and (coat.at, coat.id) < (new.at, new.id)
              and coat.taken_mixture_id = new.taken_mixture_id
              and coat.grams >= (select sum(grams) from entry where coat_id = new.coat_id))
          then
            raise check_violation using constraint = 'return_fits_its_coat',
              message = 'that paint was not taken for that coat';
          end if;
          return null;
        end $$;
        create constraint trigger return_fits_its_coat after insert on entry initially deferred
          for each row when (new.kind = 'return') execute function check_coat_of_return()
        """,
    ),
    // A return leaves the pot's mixture, or the coat's if the pot was empty, or one of its own.
    db.step(
      "return_leaves_a_color",
      """
        create function check_color_of_return() returns trigger language plpgsql as $$
        begin
          if not exists (
            select 1
            from pot_state state, (
              select grams, mixture_id from pot_state
              where pot_id = new.pot_id and (at, entry_id) < (new.at, new.id)
              order by at desc, entry_id desc limit 1) held
            where state.entry_id = new.id
              and (state.mixture_id = coalesce(held.mixture_id, new.taken_mixture_id) or exists (
                select 1 from mixture
                where id = state.mixture_id and entry_id = new.id and base_grams = held.grams)))
          then
            raise check_violation using constraint = 'return_leaves_a_color',
              message = 'a return cannot leave its pot with that mixture';
          end if;
          return null;
        end $$;
        create constraint trigger return_leaves_a_color after insert on entry initially deferred
          for each row when (new.kind = 'return') execute function check_color_of_return()
        """,
    ),
    // This is `state_follows_from_its_entry`, except that a return adds to its pot too.
    db_rules.on_insert(
      "state_follows_from_any_entry",
      "pot_state",
      """
        exists (
          select 1
          from (
            select at, grams, taken_mixture_id, kind as role
            from entry where id = new.entry_id and pot_id = new.pot_id
            union all
            select at, grams, taken_mixture_id, 'source'
            from entry where id = new.entry_id and from_pot_id = new.pot_id) noted
          left join (
            select grams, mixture_id from pot_state
            where pot_id = new.pot_id and (at, entry_id) < (new.at, new.entry_id)
            order by at desc, entry_id desc limit 1) held on true
          where noted.at = new.at
            and case
              when noted.role in ('squeeze', 'scoop', 'return')
                then new.grams = coalesce(held.grams, 0) + noted.grams
              when noted.role = 'weighing'
                then new.grams = noted.grams and new.grams <= coalesce(held.grams, 0)
              else new.grams = held.grams - coalesce(noted.grams, 0)
                and noted.taken_mixture_id = held.mixture_id
            end
            and (noted.role in ('squeeze', 'scoop', 'return') or new.grams = 0
              or new.mixture_id = held.mixture_id))
        """,
    ),
    db_rules.drop("state_follows_from_its_entry"),
    // Gives older names the keys that `Named.key` would, with plain quotes, one kind of i and no
    // ignored characters. If several would then share a key, one gets it, and the rest keep their
    // own.
    db.step(
      "simplify_name_keys",
      """
        do $$
        declare
          ignored constant text := U&'\\00AD\\200B\\200C\\200D\\2060\\FEFF';
          dot_on_i constant text := '(?<=i[\\u0300-\\u036f]*)\\u0307';
          spaces constant text :=
            '[\\t-\\r \\u0085\\u00a0\\u1680\\u2000-\\u200a\\u2028\\u2029\\u202f\\u205f\\u3000]+';
          named text;
        begin
          foreach named in array array['paint', 'pot', 'canvas', 'passage'] loop
            execute format($each$
              update %1$I set name_key = chosen.key
              from (
                select distinct on (scope, key) id, key, %2$s as scope
                from %1$I,
                  translate(normalize(name_key, nfd), '‘’“”ı' || $1, $to$''""i$to$) plain,
                  regexp_replace(plain, $2, '', 'g') undotted,
                  btrim(regexp_replace(normalize(undotted, nfc), $3, ' ', 'g')) key
                order by scope, key, name_key <> key, id) chosen
              where %1$I.id = chosen.id and name_key <> chosen.key
              $each$, named, case named when 'passage' then 'canvas_id' else '0' end)
            using ignored, dot_on_i, spaces;
          end loop;
        end $$
        """,
    ).ignorable(),
    // This narrows `return_leaves_a_color`: a pot keeps its mixture only if that's the coat's. An
    // older build can't note a return into another mixture that has the same shares.
    db.step(
      "return_keeps_its_ancestry",
      """
        create or replace function check_color_of_return() returns trigger language plpgsql as $$
        begin
          if not exists (
            select 1
            from pot_state state, (
              select grams, mixture_id from pot_state
              where pot_id = new.pot_id and (at, entry_id) < (new.at, new.id)
              order by at desc, entry_id desc limit 1) held
            where state.entry_id = new.id
              and ((state.mixture_id = new.taken_mixture_id
                  and (held.grams = 0 or held.mixture_id = new.taken_mixture_id))
                or exists (
                  select 1 from mixture
                  where id = state.mixture_id and entry_id = new.id and base_grams = held.grams)))
          then
            raise check_violation using constraint = 'return_leaves_a_color',
              message = 'a return cannot leave its pot with that mixture';
          end if;
          return null;
        end $$
        """,
    ),
  ]

  // Everyone in the studio shares these.
  plain = tables.plain([
    "paint", "pot", "entry", "mixture", "mixture_part", "pot_state", "canvas", "passage",
    "keyed_request", "batch",
  ])

  unread = [tables.line_of<Entries>(), tables.line_of<KeyedRequests>()]
}

// Rules that have been replaced, and changes that were made to old rows. They stay because every
// database runs the same steps. Today's rules are in rules.stet.
part of database

// Dropped for `state_or_batch_is_added_last`, when batches came.
const state_is_added_last = db_rules.on_insert(
  "state_is_added_last",
  "pot_state",
  """
    not exists (
      select 1 from pot_state
      where pot_id = new.pot_id and (at, entry_id) > (new.at, new.entry_id))
    or (new.grams, new.mixture_id) = (
      select grams, mixture_id from pot_state
      where pot_id = new.pot_id and (at, entry_id) < (new.at, new.entry_id)
      order by at desc, entry_id desc limit 1)
    """,
).ignorable()

// Dropped for `state_follows_from_any_entry`, when returns came.
const state_follows_from_its_entry = db_rules.on_insert(
  "state_follows_from_its_entry",
  "pot_state",
  """
    exists (
      select 1
      from (
        select at, grams, taken_mixture_id, kind as role
        from entry where id = new.entry_id and pot_id = new.pot_id
        union all
        select at, grams, taken_mixture_id, 'source'
        from entry where id = new.entry_id and from_pot_id = new.pot_id) noted
      left join (
        select grams, mixture_id from pot_state
        where pot_id = new.pot_id and (at, entry_id) < (new.at, new.entry_id)
        order by at desc, entry_id desc limit 1) held on true
      where noted.at = new.at
        and case
          when noted.role in ('squeeze', 'scoop')
            then new.grams = coalesce(held.grams, 0) + noted.grams
          when noted.role = 'weighing'
            then new.grams = noted.grams and new.grams <= coalesce(held.grams, 0)
          else new.grams = held.grams - coalesce(noted.grams, 0)
            and noted.taken_mixture_id = held.mixture_id
        end
        and (noted.role in ('squeeze', 'scoop') or new.grams = 0
          or new.mixture_id = held.mixture_id))
    """,
).ignorable()

// This function let any filled pot keep its mixture after a return. `return_keeps_its_ancestry`
// replaced it, and only the trigger is still in use.
const return_leaves_a_color = db.step(
  "return_leaves_a_color",
  """
    create function check_color_of_return() returns trigger language plpgsql as $$
    begin
      if not exists (
        select 1
        from pot_state state, (
          select grams, mixture_id from pot_state
          where pot_id = new.pot_id and (at, entry_id) < (new.at, new.id)
          order by at desc, entry_id desc limit 1) held
        where state.entry_id = new.id
          and (state.mixture_id = coalesce(held.mixture_id, new.taken_mixture_id) or exists (
            select 1 from mixture
            where id = state.mixture_id and entry_id = new.id and base_grams = held.grams)))
      then
        raise check_violation using constraint = 'return_leaves_a_color',
          message = 'a return cannot leave its pot with that mixture';
      end if;
      return null;
    end $$;
    create constraint trigger return_leaves_a_color after insert on entry initially deferred
      for each row when (new.kind = 'return') execute function check_color_of_return()
    """,
)

// Put one plain space in saved keys for any run of Unicode's. That was all that a key needed then,
// and `simplify_name_keys` did the rest. If several would share a key, one got it, and the rest
// kept their own.
pub const respace_name_keys = db.step(
  "respace_name_keys",
  """
    do $$
    declare
      spaces constant text :=
        '[\\t-\\r \\u0085\\u00a0\\u1680\\u2000-\\u200a\\u2028\\u2029\\u202f\\u205f\\u3000]+';
      named text;
    begin
      foreach named in array array['paint', 'pot', 'canvas', 'passage'] loop
        execute format($each$
          update %1$I set name_key = chosen.key
          from (
            select distinct on (scope, key) id, key, %2$s as scope
            from %1$I, regexp_replace(name_key, $1, ' ', 'g') key
            order by scope, key, name_key <> key, id) chosen
          where %1$I.id = chosen.id and name_key <> chosen.key
          $each$, named, case named when 'passage' then 'canvas_id' else '0' end)
        using spaces;
      end loop;
    end $$
    """,
).ignorable()

// Gave saved names the keys that `Named.key` does, with plain quotes, one kind of i and no ignored
// characters. If several would share a key, one got it, and the rest kept their own.
pub const simplify_name_keys = db.step(
  "simplify_name_keys",
  """
    do $$
    declare
      ignored constant text := U&'\\00AD\\200B\\200C\\200D\\2060\\FEFF';
      dot_on_i constant text := '(?<=i[\\u0300-\\u036f]*)\\u0307';
      spaces constant text :=
        '[\\t-\\r \\u0085\\u00a0\\u1680\\u2000-\\u200a\\u2028\\u2029\\u202f\\u205f\\u3000]+';
      named text;
    begin
      foreach named in array array['paint', 'pot', 'canvas', 'passage'] loop
        execute format($each$
          update %1$I set name_key = chosen.key
          from (
            select distinct on (scope, key) id, key, %2$s as scope
            from %1$I,
              translate(normalize(name_key, nfd), '‘’“”ı' || $1, $to$''""i$to$) plain,
              regexp_replace(plain, $2, '', 'g') undotted,
              btrim(regexp_replace(normalize(undotted, nfc), $3, ' ', 'g')) key
            order by scope, key, name_key <> key, id) chosen
          where %1$I.id = chosen.id and name_key <> chosen.key
          $each$, named, case named when 'passage' then 'canvas_id' else '0' end)
        using ignored, dot_on_i, spaces;
      end loop;
    end $$
    """,
).ignorable()

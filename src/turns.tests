// Entries about one pot take turns, and those about other pots don't get in their way.
import tasks
import server/scenarios { set_peer }
import ./studio {
  added, batch_of, coat, contents, new_paint, new_passage, new_pot, painter, pot_of, put_back,
  scoop, shares_in, squeeze, weigh, with_server,
}

with scenarios

fn grams_in(pot: Int) -> Text { painter().get("/pots/{pot}").json_at("grams") }

// Lists that many paints, and returns a squeeze of 1 g of each.
fn one_of_each(paints: Int) -> List<(Int, Str)> {
  List.filled_by(paints, at => (new_paint("paint {at}"), "1"))
}

test "a batch is noted while someone squeezes into another pot, with the database far away" {
  set_time_limit(5m)
  (paints, delay) = each((24, 20ms), (100, 2ms))
  with_server(() => {
    (body, busy) = (batch_of(none, one_of_each(paints)), new_pot("B"))
    set_peer("sql", :slow(delay))
    for turn in 0..3 {
      cup = new_pot("cup {turn}")
      (status, _) = tasks.all(
        () => painter().post("/pots/{cup}/batches", body).status(),
        () => {
          for _ in 0..20 {
            _ = added(squeeze(busy, 1, "1"))
            _ = tasks.sleep(1s)
          }
        },
      )

      expect status == 201 and grams_in(cup) == "{paints}.000"
    }

    expect grams_in(busy) == "60.000"
  })
}

// Pots and a passage that nothing else uses. Jar holds 20 g, having given 16 g for a coat on the
// sky and then 4 g for a batch in Tin. Cup is empty.
data Bench {
  jar: Int,
  tin: Int,
  cup: Int,
  sky: Int,
  mixture_id: Int,
  coat_id: Int,
  batch_entry: Int,
}

// Paints 1 to 3 have to be listed.
fn new_bench(name: Str) -> Bench {
  jar = pot_of("jar {name}", [(1, "40")])
  (tin, cup, sky) = (new_pot("tin {name}"), new_pot("cup {name}"), new_passage(name))
  painted = coat(sky, jar, "16")
  mixture_id = painted.int_at("pot_mixture_id")
  batch = painter().post("/pots/{tin}/batches", batch_of((jar, mixture_id, "4"), [(2, "8")]))
  Bench { jar, tin, cup, sky, mixture_id, coat_id: added(painted), batch_entry: added(batch) }
}

type Work =
  | squeeze_into_jar
  | squeeze_into_cup
  | scoop_from_jar
  | scoop_into_jar
  | weigh_jar
  | coat_from_jar
  | unweighed_coat_from_tin
  | put_back
  | batch_from_jar
  | undo_batch

// Returns "done", or why it was refused.
fn Bench.carry_out(self, work: Work) -> Text {
  reply = match work {
    :squeeze_into_jar => squeeze(@jar, 3, "5")
    :squeeze_into_cup => squeeze(@cup, 3, "5")
    :scoop_from_jar => scoop(from: @jar, to: @tin, "11")
    :scoop_into_jar => scoop(from: @tin, to: @jar, "7")
    :weigh_jar => weigh(@jar, "10")
    :coat_from_jar => coat(@sky, @jar, "11")
    :unweighed_coat_from_tin => coat(@sky, @tin)
    :put_back => put_back(@coat_id, "9")
    :batch_from_jar =>
      painter().post("/pots/{@cup}/batches", batch_of((@jar, @mixture_id, "11"), [(2, "1")]))
    :undo_batch => painter().delete("/entries/{@batch_entry}")
  }

  expect reply.status() < 500
  if reply.status() < 300 { "done" } else { reply.body }
}

fn Bench.carry_out_after(self, pause: Duration, work: Work) -> Text {
  _ = tasks.sleep(pause)
  @carry_out(work)
}

fn Bench.state(self) -> List<Text> {
  sky_mixture = painter().get("/passages/{@sky}/coats").int_at("items.0.taken_mixture_id")
  [
    contents(@jar),
    contents(@tin),
    contents(@cup),
    shares_in(painter().get("/mixtures/{sky_mixture}")),
  ]
}

type Works = List<Work> where it.size == 10
type Milliseconds = Int where 50 <= it <= 500

fn time_to_note(batch: Str, pot: Int) -> Duration {
  start = Clock.monotonic()
  _ = added(painter().post("/pots/{pot}/batches", batch))
  Clock.monotonic() - start
}

// If work on other pots could make a batch start again, enough of it would have the batch refused.
test "no work on other pots sets a batch back, and that work gets the answers that it would alone" (
  works: Works,
  delay_ms: Milliseconds,
) {
  set_time_limit(5m)
  with_server(() => {
    (batch, cups) = (batch_of(none, one_of_each(10)), [new_pot("first"), new_pot("second")])
    (quiet, busy, delay) = (new_bench("quiet"), new_bench("busy"), Duration.from_ms(delay_ms))
    set_peer("sql", :slow(delay))
    time_alone = time_to_note(batch, cups[0])
    answers_alone = works.map(work => quiet.carry_out(work))

    (time, answers) =
      tasks.all(() => time_to_note(batch, cups[1]), () => works.map(work => busy.carry_out(work)))

    // It may have to open a connection of its own, and prepare each of its statements there.
    expect time < time_alone + delay * 20 and contents(cups[1]) == contents(cups[0])
    expect answers == answers_alone and busy.state() == quiet.state()
  })
}

test "any two pieces of work on the same pots at once end as if one had come first" {
  set_time_limit(5m)
  a = each(Work.all)
  with_server(() => {
    _ = one_of_each(3)
    set_peer("sql", :slow(10ms))
    for b in Work.all[Int(a)..] {
      (forward, backward) = (new_bench("{b} forward"), new_bench("{b} backward"))
      a_first = (forward.carry_out(a), forward.carry_out(b))
      b_first = (backward.carry_out(b), backward.carry_out(a))
      in_turn = [(a_first, forward.state()), ((b_first.1, b_first.0), backward.state())]

      // Each gets a head start, of about one statement.
      for (a_waits, b_waits) in [(0ms, 15ms), (15ms, 0ms)] {
        bench = new_bench("{b} {a_waits}")
        answers = tasks.all(
          () => bench.carry_out_after(a_waits, a),
          () => bench.carry_out_after(b_waits, b),
        )
        expect in_turn.has((answers, bench.state()))
      }
    }
  })
}

test "a batch gets its turn behind a crowd that's waiting at another pot" {
  set_time_limit(5m)
  with_server(() => {
    (paints, cup) = (one_of_each(10), new_pot("cup"))
    (jar, patient) = (pot_of("jar", [(1, "100")]), painter().with_timeout(3m))
    cups = List.filled_by(30, at => new_pot("cup {at}"))
    set_peer("sql", :slow(50ms))
    (crowd, status) = tasks.all(
      () => tasks.map_index(cups.size, at => {
        patient.post("/pots/{cups[at]}/batches", batch_of((jar, 1, "1"), paints)).status()
      }),
      () => {
        _ = tasks.sleep(1s)
        patient.post("/pots/{cup}/batches", batch_of(none, paints)).status()
      },
    )

    expect status == 201 and crowd.all(other => other == 201)
    expect grams_in(jar) == "70.000" and grams_in(cup) == "10.000"
  })
}

import json
import sql
import tasks
import server/scenarios { move_clock }
import ./database
import ./setups { blue, jar, old_red_jar, set_up_jar_and_sky, sky, sky_coat, white }
import ./studio {
  added, batch_of, coat, contents, items_in, new_assistant, new_paint, new_passage, new_pot,
  painter, pot_of, put_back, refusal, scoop, shares_in, squeeze, take_back, weigh, with_server,
}

with scenarios

fn jar_holds(grams: Str) -> Bool { contents(jar) == "{grams} g: 1/4 Blue, 3/4 White" }

fn sky_is_as_painted() -> Bool {
  coats = painter().get("/passages/{sky}/coats")
  coats.int_at("items.size") == 1
    and coats.json_at("items.0.grams") == "16.000"
    and shares_in(painter().get("/passages/{sky}/retouch")) == "1/4 Blue, 3/4 White"
}

test "a return goes into the coat's pot, which keeps its mixture, and the coat stays as it was" {
  with_server(() => {
    set_up_jar_and_sky()
    reply = new_assistant("ann").post("/entries/{sky_coat}/returns", `{"grams":6}`)
    at = reply.json_at("at")
    expect reply.status() == 201
    expect reply.body == `{"id":4,"at":` + at + `,"pot_grams":30.000,"pot_mixture_id":2}`
    expect painter().get("/pots/{jar}/entries").json_at("items.0")
      == `{"id":4,"noted_by":2,"kind":"return","at":`
        + at
        + `,"pot_id":1,"grams":6.000,`
        + `"coat_id":3,"taken_mixture_id":2,"pot_grams":30.000,"pot_mixture_id":2}`
    expect jar_holds("30.000") and sky_is_as_painted()
  })
}

test "returned paint counts toward a batch, and one that was planned before can still be noted" {
  with_server(() => {
    set_up_jar_and_sky()
    path = "/passages/{sky}/batch?grams=28&step=1"
    first = painter().get(path)
    expect first.int_at("scoop.pot_id") == jar and first.json_at("scoop.grams") == "24.000"
    expect first.json_at("add")
      == `[{"paint_id":1,"paint":"Blue","grams":1.000},{"paint_id":2,"paint":"White","grams":3.000}]`

    _ = added(put_back(sky_coat, "6"))
    second = painter().get(path)
    expect second.json_at("scoop.grams") == "28.000" and second.json_at("add") == "[]"

    plan = json.object().raw("scoop", first.json_at("scoop")).raw("add", first.json_at("add"))
    _ = added(painter().post("/pots/{new_pot("Cup")}/batches", plan.finish()))
    expect jar_holds("6.000")
  })
}

test "a coat's paint may come back in lots, up to its weight, and an undone one doesn't count" {
  with_server(() => {
    set_up_jar_and_sky()
    _ = added(put_back(sky_coat, "6"))
    rest = added(put_back(sky_coat, "10"))
    expect jar_holds("40.000") and sky_is_as_painted()
    expect refusal(put_back(sky_coat, "0.001")) == "409 not_enough_paint"

    expect take_back(rest).status() == 204 and jar_holds("30.000")
    expect refusal(put_back(sky_coat, "10.001")) == "409 not_enough_paint"
    expect put_back(sky_coat, "10").status() == 201
  })
}

test "the coat needn't be its pot's latest entry, and each coat has its own limit" {
  with_server(() => {
    set_up_jar_and_sky()
    sea_coat = added(coat(new_passage("Sea"), jar, "4"))
    _ = added(weigh(jar, "19.5"))
    expect put_back(sky_coat, "6").json_at("pot_grams") == "25.500"
    expect refusal(put_back(sea_coat, "5")) == "409 not_enough_paint"
    expect jar_holds("25.500")
    expect put_back(sea_coat, "4").json_at("pot_grams") == "29.500"
  })
}

test "a return counts once under its key, and has to be undone before its coat" {
  with_server(() => {
    set_up_jar_and_sky()
    (client, path) = (painter().with_header("idempotency-key", "k"), "/entries/{sky_coat}/returns")
    first = client.post(path, `{"grams":6}`)
    again = client.post(path, `{"grams":6}`)
    expect again.status() == 201 and again.body == first.body and jar_holds("30.000")

    expect refusal(take_back(sky_coat)) == "409 out_of_order"
    expect take_back(added(first)).status() == 204 and jar_holds("24.000")
    expect take_back(sky_coat).status() == 204 and jar_holds("40.000")
  })
}

// A scene begins on 2027-03-01.
const yesterday: Str = "2027-02-28T09:00:00Z"
const tomorrow: Str = "2027-03-02T09:00:00Z"

test "a return that's refused changes nothing" {
  with_server(() => {
    set_up_jar_and_sky()
    for grams in ["0", "-1", "0.0001", "100000.001", "null"] {
      expect put_back(sky_coat, grams).status() == 400
    }

    expect refusal(put_back(sky_coat, "1", at: tomorrow)) == "400 in_the_future"
    expect refusal(put_back(sky_coat, "1", at: yesterday)) == "409 out_of_order"
    expect refusal(put_back(1, "1")) == "409 not_a_coat"
    expect refusal(put_back(added(coat(sky, jar)), "1")) == "409 not_weighed"
    expect put_back(99, "1").status() == 404
    expect jar_holds("24.000") and painter().get("/pots/{jar}/entries").int_at("items.size") == 4
  })
}

test "a return with several faults is refused for the first, and a squeeze's come last" {
  with_server(() => {
    set_up_jar_and_sky()
    unweighed = added(coat(sky, jar))
    _ = added(squeeze(jar, white, "99976"))
    expect put_back(99, "0").status() == 400
    for at in [yesterday, tomorrow] {
      expect put_back(99, "17", at).status() == 404
      expect refusal(put_back(1, "17", at)) == "409 not_a_coat"
      expect refusal(put_back(unweighed, "17", at)) == "409 not_weighed"
      expect refusal(put_back(sky_coat, "17", at)) == "409 not_enough_paint"
    }

    expect refusal(put_back(sky_coat, "1", at: yesterday)) == "409 out_of_order"
    expect refusal(put_back(sky_coat, "0.001")) == "409 pot_full"
  })
}

test "a return can't overfill a pot of its own color, and isn't itself a coat" {
  with_server(() => {
    pot = pot_of("pot", [(new_paint("red"), "99999")])
    painted = added(coat(new_passage("sky"), pot, "16"))
    _ = added(squeeze(pot, 1, "10"))
    expect refusal(put_back(painted, "7.001")) == "409 pot_full"
    returned = added(put_back(painted, "7"))
    expect contents(pot) == "100000.000 g: 1 red"
    expect refusal(put_back(returned, "1")) == "409 not_a_coat"
  })
}

test "a retry that's days late is told that it's done, even if nothing is left to return" {
  with_server(() => {
    set_up_jar_and_sky()
    (client, path) = (painter().with_header("idempotency-key", "k"), "/entries/{sky_coat}/returns")
    _ = simulate(only: [:lost_reply], () => client.post(path, `{"grams":16}`))
    _ = added(client.post(path, `{"grams":16}`))
    move_clock(72h)
    expect refusal(client.post(path, `{"grams":16}`)) == "409 already_done" and jar_holds("40.000")
  })
}

test "paint that goes back into a pot of another color is stirred in, and no passage changes" {
  with_server(() => {
    set_up_jar_and_sky()
    _ = added(squeeze(jar, new_paint("Red"), "8"))
    (sea, cup) = (new_passage("Sea"), new_pot("Cup"))
    _ = (added(coat(sea, jar, "8")), added(scoop(from: jar, to: cup, "8")))
    pink = "3/16 Blue, 9/16 White, 1/4 Red"

    reply = put_back(sky_coat, "16")
    expect reply.int_at("pot_mixture_id") == 5
    expect contents(jar) == "32.000 g: 7/32 Blue, 21/32 White, 1/8 Red"
    expect sky_is_as_painted() and shares_in(painter().get("/passages/{sea}/retouch")) == pink
    expect contents(cup) == "8.000 g: {pink}"
    expect refusal(painter().post("/pots/{new_pot("Tin")}/batches", batch_of((jar, 3, "1"), [])))
      == "409 pot_changed"

    expect take_back(added(reply)).status() == 204 and contents(jar) == "16.000 g: {pink}"
    expect painter().get("/mixtures/5").status() == 404
  })
}

test "a refilled pot's ancestry goes back through a return to the coat's tubes" {
  with_server(() => {
    set_up_jar_and_sky()
    _ = (added(weigh(jar, "0")), added(squeeze(jar, new_paint("Red"), "4")))
    _ = added(put_back(sky_coat, "4"))
    expect contents(jar) == "8.000 g: 1/8 Blue, 3/8 White, 1/2 Red"

    ancestry = painter().get("/mixtures/4/ancestry")
    expect ancestry.int_at("items.size") == 4 and ancestry.text_at("items.0.kind") == "return"
    expect ancestry.int_at("items.0.base_mixture_id") == 3
    expect ancestry.int_at("items.0.taken_mixture_id") == 2
  })
}

// Returns the kind and the weight of each addition in a mixture's ancestry.
fn ancestry_of(mixture: Int) -> List<Text> {
  items_in(painter().get("/mixtures/{mixture}/ancestry"))
    .map(entry => "{entry.text_at("kind")} {entry.json_at("grams")}")
}

test "a return into the same shares, mixed afresh, is stirred in and brings its ancestry" {
  with_server(() => {
    set_up_jar_and_sky()
    _ = (added(weigh(jar, "0")), added(squeeze(jar, blue, "1")))
    afresh = squeeze(jar, white, "3").int_at("pot_mixture_id")

    reply = put_back(sky_coat, "16")
    stirred = reply.int_at("pot_mixture_id")
    expect reply.json_at("pot_grams") == "20.000" and stirred > afresh and jar_holds("20.000")
    expect ancestry_of(stirred)
      == ["return 16.000", "squeeze 3.000", "squeeze 1.000", "squeeze 30.000", "squeeze 10.000"]

    expect take_back(added(reply)).status() == 204 and jar_holds("4.000")
    expect painter().get("/pots/{jar}").int_at("mixture_id") == afresh
  })
}

// What may happen to Jar between its coat and a return. Most of these leave it with the same
// shares.
type Meanwhile = nothing | emptied | topped_up_alike | scooped_into_alike | scooped_back | reddened

fn Meanwhile.happen(self, twin: Int, red: Int) {
  match self {
    :nothing => {}
    :emptied => _ = added(weigh(jar, "0"))
    :topped_up_alike => _ = (added(squeeze(jar, blue, "1")), added(squeeze(jar, white, "3")))
    :scooped_into_alike => _ = added(scoop(from: twin, to: jar, "2"))
    :scooped_back => _ = (scoop(from: jar, to: twin, "1"), added(scoop(from: twin, to: jar, "1")))
    :reddened => _ = added(squeeze(jar, red, "1"))
  }
}

// The ids of the entries in the ancestry of what Jar holds.
fn entries_behind_jar() -> Set<Int> {
  mixture = painter().get("/pots/{jar}").json_at("mixture_id").to_int() else return Set()
  Set.of(items_in(painter().get("/mixtures/{mixture}/ancestry")).map(entry => entry.int_at("id")))
}

test "whatever has happened to its pot, a return loses no ancestor of the pot's or the coat's" {
  steps = [each(Meanwhile.all), each(Meanwhile.all)]
  with_server(() => {
    set_up_jar_and_sky()
    behind_coat = entries_behind_jar()
    (twin, red) = (pot_of("Twin", [(blue, "5"), (white, "15")]), new_paint("Red"))
    for step in steps { step.happen(twin, red) }

    behind_pot = entries_behind_jar()
    returned = added(put_back(sky_coat, "16"))
    var after_return = entries_behind_jar()
    _ = after_return.swap_remove(returned)
    expect after_return == behind_pot.union(behind_coat)
  })
}

test "a pot that has the coat's very mixture, or has been emptied since, is left with that" {
  with_server(() => {
    set_up_jar_and_sky()
    expect put_back(sky_coat, "6").int_at("pot_mixture_id") == 2 and jar_holds("30.000")
    _ = added(weigh(jar, "0"))
    expect put_back(sky_coat, "6").int_at("pot_mixture_id") == 2 and jar_holds("6.000")
  })
}

test "a pot that was topped up to the coat's very shares gets a new mixture" {
  with_server(() => {
    set_up_jar_and_sky()
    _ = added(squeeze(jar, white, "3"))
    topped_up = squeeze(jar, blue, "1").int_at("pot_mixture_id")
    reply = put_back(sky_coat, "6")
    expect reply.int_at("pot_mixture_id") == topped_up + 1 and jar_holds("34.000")
    expect take_back(added(reply)).status() == 204 and jar_holds("28.000")
  })
}

test "an empty pot gets the coat's mixture, whatever it held since" {
  with_server(() => {
    set_up_jar_and_sky()
    _ = (added(squeeze(jar, new_paint("Red"), "1")), added(weigh(jar, "0")))
    reply = put_back(sky_coat, "6")
    expect reply.int_at("pot_mixture_id") == 2 and jar_holds("6.000")
    expect take_back(added(reply)).status() == 204 and contents(jar) == "0.000 g: "
    expect sky_is_as_painted()
  })
}

test "a return can't be slipped in under a coat, or undone from under one" {
  with_server(() => {
    set_up_jar_and_sky()
    _ = added(squeeze(jar, blue, "6"))
    move_clock(48h)
    sea = new_passage("Sea")
    unweighed = coat(sea, jar)
    expect refusal(put_back(sky_coat, "10", at: tomorrow)) == "409 out_of_order"

    // At the coat's very time, it comes after the coat.
    returned = added(put_back(sky_coat, "10", at: unweighed.text_at("at")))
    expect shares_in(painter().get("/passages/{sea}/retouch")) == "2/5 Blue, 3/5 White"
    _ = added(coat(sea, jar))
    expect refusal(take_back(returned)) == "409 out_of_order"
    expect shares_in(painter().get("/passages/{sea}/retouch")) == "29/80 Blue, 51/80 White"
  })
}

test "an assistant can return from anyone's coat, and undo only their own return" {
  with_server(() => {
    set_up_jar_and_sky()
    (ann, bo) = (new_assistant("ann"), new_assistant("bo"))
    path = "/entries/{added(ann.post("/entries/{sky_coat}/returns", `{"grams":6}`))}"
    expect bo.delete(path).status() == 403 and ann.delete(path).status() == 204
  })
}

test "when two assistants return more than the coat's weight at once, only one does" {
  with_server(() => {
    set_up_jar_and_sky()
    people = [new_assistant("ann"), new_assistant("bo")]
    replies = simulate(only: [], () => {
      tasks.map_index(2, i => people[i].post("/entries/{sky_coat}/returns", `{"grams":10}`))
    })

    loser = if replies[0].status() == 201 { 1 } else { 0 }
    expect replies[1 - loser].status() == 201 and refusal(replies[loser]) == "409 not_enough_paint"
    expect jar_holds("34.000")
  })
}

test "if a coat is undone as its paint is returned, just one of them happens" {
  with_server(() => {
    set_up_jar_and_sky()
    statuses = simulate(only: [], () => {
      tasks.all(() => take_back(sky_coat).status(), () => put_back(sky_coat, "6").status())
    })

    if statuses.0 == 204 {
      expect statuses.1 == 404 and jar_holds("40.000")
    } else {
      expect statuses == (409, 201) and jar_holds("30.000")
    }
  })
}

test "a return and a top-up at once are both counted, each in its own color" {
  with_server(() => {
    set_up_jar_and_sky()
    _ = simulate(only: [], () => {
      tasks.all(() => added(put_back(sky_coat, "8")), () => added(squeeze(jar, blue, "16")))
    })

    expect contents(jar) == "48.000 g: 1/2 Blue, 1/2 White"
  })
}

// Entry 2 is a coat of 4 g from the old jar.
const old_coat: [Sql] = [
  "insert into canvas (name, name_key) values ('Harbor', 'harbor')",
  "insert into passage (canvas_id, name, name_key) values (1, 'Sky', 'sky')",
  """
    with noted as (
      insert into entry (noted_by, kind, at, pot_id, grams, passage_id, taken_mixture_id)
      values (1, 'coat', '2027-01-02', 1, 4, 1, 1) returning *)
    insert into pot_state select id, pot_id, at, 6, 1 from noted
    """,
]

test "paint can come back from a coat that was noted before there were returns" {
  studio.with_server_from_before(database.add_returns, old_red_jar + old_coat, () => {
    expect refusal(put_back(2, "4.001")) == "409 not_enough_paint"
    expect put_back(2, "4").int_at("pot_mixture_id") == 1 and contents(jar) == "10.000 g: 1 Red"
  })
}

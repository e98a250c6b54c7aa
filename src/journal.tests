import random
import tasks
import server/scenarios { move_clock }
import ./setups { cup, future, jar, set_up_morning, ten_oclock }
import ./studio {
  added, contents, new_paint, new_passage, new_pot, painter, pot_of, refusal, with_server,
}

with scenarios

test "a pot's shares follow the weights that were squeezed into it" {
  with_server(() => {
    (red, white) = (new_paint("red"), new_paint("white"))
    pot = new_pot("pink")
    expect painter().get("/pots/{pot}").body
      == `{"id":1,"name":"pink","grams":0.000,"mixture_id":null,"shares":[]}`

    expect studio.squeeze(pot, red, "0.1").status() == 201
    expect studio.squeeze(pot, white, "0.2").json_at("pot_grams") == "0.300"
    expect contents(pot) == "0.300 g: 1/3 red, 2/3 white"
    expect painter().get("/pots").json_at("items")
      == `[{"id":1,"name":"pink","grams":0.300,"mixture_id":2}]`
    expect painter().get("/paints").int_at("items.size") == 2
  })
}

test "a squeeze that's refused changes nothing" {
  with_server(() => {
    red = new_paint("red")
    pot = pot_of("red", [(red, "99999")])
    for grams in ["0", "-1", "0.0001", "100000.001", "1e30", "null"] {
      expect studio.squeeze(pot, red, grams).status() == 400
    }

    expect studio.squeeze(pot, red, "1.001").status() == 409
    expect studio.squeeze(pot, 99, "1").status() == 404
    expect studio.squeeze(99, red, "1").status() == 404
    expect contents(pot) == "99999.000 g: 1 red"
  })
}

test "topping up a pot doesn't change what was scooped from it" {
  with_server(() => {
    (red, white, blue) = (new_paint("red"), new_paint("white"), new_paint("blue"))
    pink = pot_of("pink", [(red, "10"), (white, "20")])
    (same, paler) = (new_pot("same"), pot_of("paler", [(white, "1")]))
    _ = added(studio.scoop(from: pink, to: same, "3"))
    _ = added(studio.scoop(from: pink, to: paler, "6"))

    _ = added(studio.squeeze(pink, blue, "7"))
    expect contents(pink) == "28.000 g: 1/4 red, 1/2 white, 1/4 blue"
    expect contents(same) == "3.000 g: 1/3 red, 2/3 white"
    expect contents(paler) == "7.000 g: 2/7 red, 5/7 white"

    // Paint may come back to the pot that it left.
    _ = added(studio.scoop(from: paler, to: pink, "7"))
    expect contents(pink) == "35.000 g: 9/35 red, 19/35 white, 1/5 blue"
    expect contents(paler) == "0.000 g: "
  })
}

test "a scoop that's refused changes neither pot" {
  with_server(() => {
    red = new_paint("red")
    (small, full, empty) =
      (pot_of("small", [(red, "5")]), pot_of("full", [(red, "100000")]), new_pot("empty"))
    expect studio.scoop(from: small, to: empty, "5.001").status() == 409
    expect studio.scoop(from: empty, to: small, "1").status() == 409
    expect studio.scoop(from: small, to: full, "1").status() == 409
    expect studio.scoop(from: small, to: small, "1").status() == 400
    expect studio.scoop(from: 99, to: small, "1").status() == 404
    expect contents(small) == "5.000 g: 1 red" and contents(empty) == "0.000 g: "
  })
}

test "a top-up mixes with what was left at the last weighing, and an emptied pot is clean" {
  with_server(() => {
    (red, white) = (new_paint("red"), new_paint("white"))
    pot = pot_of("pot", [(red, "30")])
    expect studio.weigh(pot, "30.001").status() == 409
    _ = added(studio.weigh(pot, "10"))
    _ = added(studio.squeeze(pot, white, "10"))
    expect contents(pot) == "20.000 g: 1/2 red, 1/2 white"

    _ = added(studio.weigh(pot, "0"))
    _ = added(studio.squeeze(pot, white, "10"))
    expect contents(pot) == "10.000 g: 1 white"
  })
}

test "when two assistants scoop the last of a pot at once, only one gets it" {
  with_server(() => {
    source = pot_of("source", [(new_paint("red"), "10")])
    targets = [new_pot("a"), new_pot("b")]
    statuses = simulate(only: [], () => {
      tasks.map_index(2, i => studio.scoop(from: source, to: targets[i], "6").status())
    })

    expect statuses.sorted() == [201, 409]
    expect contents(source) == "4.000 g: 1 red"
    expect targets.map(pot => contents(pot)).sorted() == ["0.000 g: ", "6.000 g: 1 red"]
  })
}

test "top-ups of one pot at the same time are all counted" {
  with_server(() => {
    tubes = [new_paint("red"), new_paint("white"), new_paint("blue")]
    pot = new_pot("pot")
    _ = simulate(
      only: [],
      () => tasks.map_index(3, i => added(studio.squeeze(pot, tubes[i], "{i + 1}"))),
    )
    expect contents(pot) == "6.000 g: 1/6 red, 1/3 white, 1/2 blue"
  })
}

// A scene begins on 2027-03-01.
test "a pot is shown as it stood at any time" {
  with_server(() => {
    (red, white, pot) = (new_paint("red"), new_paint("white"), new_pot("pot"))
    _ = added(studio.squeeze(pot, red, "10", at: "2027-01-05T10:00:00Z"))
    _ = added(studio.squeeze(pot, white, "10", at: "2027-02-05T11:00:00+01:00"))
    _ = added(studio.weigh(pot, "8", at: "2027-02-05T10:00:00Z"))
    last = studio.squeeze(pot, white, "4").text_at("at")

    expect contents(pot, at: "2027-01-05T09:59:59Z") == "0.000 g: "
    expect contents(pot, at: "2027-02-05T09:59:59.999999Z") == "10.000 g: 1 red"
    expect contents(pot, at: "2027-02-05T10:00:00Z") == "8.000 g: 1/2 red, 1/2 white"
    expect contents(pot, at: last) == "12.000 g: 1/3 red, 2/3 white"
    expect contents(pot, at: "9999-12-31T23:59:59Z") == contents(pot)
    expect contents(pot, at: "0000-01-01T00:00:00Z") == "0.000 g: "
    expect painter().get("/pots?at=2027-01-06T00:00:00Z").json_at("items.0.grams") == "10.000"
  })
}

test "a top-up can't be dated before a scoop from its pot, or in the future" {
  with_server(() => {
    (red, source, target) = (new_paint("red"), new_pot("source"), new_pot("target"))
    _ = added(studio.squeeze(source, red, "10", at: "2027-01-01T00:00:00Z"))
    _ = added(studio.scoop(from: source, to: target, "1", at: "2027-01-03T00:00:00Z"))

    between = "2027-01-02T00:00:00Z"
    expect studio.squeeze(source, red, "1", at: between).status() == 409
    expect studio.weigh(target, "1", at: between).status() == 409
    expect studio.scoop(from: source, to: new_pot("third"), "1", at: between).status() == 409
    expect studio.squeeze(source, red, "1", at: "2027-03-02T00:00:00Z").status() == 400
  })
}

test "entries stay in order when the clock is set back" {
  with_server(() => {
    (red, white) = (new_paint("red"), new_paint("white"))
    pot = pot_of("pot", [(red, "10")])
    move_clock(-1h)
    _ = added(studio.squeeze(pot, white, "10"))
    expect contents(pot) == "20.000 g: 1/2 red, 1/2 white"
  })
}

fn first_listed(path: Str) -> Int { painter().get(path).int_at("items.0.id") }

test "whatever the clock does, an entry with no time is the latest of its pots and its passage" (
  seed: u32,
) {
  set_time_limit(5m)
  with_server(() => {
    tubes = [new_paint("red"), new_paint("white")]
    shelf = tubes.map(tube => pot_of("pot {tube}", [(tube, "1040")]))
    sky = new_passage("sky")
    coats = shelf.map(pot => added(studio.coat(sky, pot, "40")))

    var rng = random.new(seed)
    for step in 1..=40 {
      move_clock(10m * (rng.below(5) - 2))
      side = rng.below(2)
      (pot, source) = (shelf[side], shelf[1 - side])
      kind = rng.choice(Kind.all) else panic("there are five kinds")
      reply = match kind {
        :squeeze => studio.squeeze(pot, tubes[rng.below(2)], "1")
        :scoop => studio.scoop(from: source, to: pot, "1")
        :weighing => studio.weigh(pot, "{1000 - step}")
        :coat => studio.coat(sky, pot, if rng.below(2) == 0 { "1" } else { "null" })
        :return => studio.put_back(coats[side], "1")
      }

      id = added(reply)
      expect first_listed("/pots/{pot}/entries") == id
      if kind == :scoop { expect first_listed("/pots/{source}/entries") == id }
      if kind == :coat {
        expect first_listed("/passages/{sky}/coats") == id
        expect painter().get("/passages/{sky}/retouch").int_at("mixture_id")
          == reply.int_at("pot_mixture_id")
      }
    }
  })
}

test "an entry's time is shown as it's kept, however early or precise" {
  with_server(() => {
    (red, pot) = (new_paint("red"), new_pot("pot"))
    for index, time in [
      "0000-01-01T00:00:00Z", "1890-07-27T12:00:00Z", "2027-01-01T00:00:00.123456789Z",
    ] {
      kept = studio.squeeze(pot, red, "1", at: time).text_at("at")
      expect contents(pot, at: kept) == "{index + 1}.000 g: 1 red"
    }
  })
}

test "a coat takes paint from its pot only if it was weighed" {
  with_server(() => {
    (pot, sky) = (pot_of("pot", [(new_paint("blue"), "10")]), new_passage("sky"))
    expect studio.coat(sky, pot).json_at("pot_grams") == "10.000"
    expect studio.coat(sky, pot, "4").json_at("pot_grams") == "6.000"
    expect studio.coat(sky, pot, "6.001").status() == 409
    expect studio.coat(sky, pot, "6").json_at("pot_grams") == "0.000"
    expect studio.coat(sky, pot).status() == 409
    expect studio.coat(99, pot).status() == 404 and studio.coat(sky, 99).status() == 404
  })
}

test "a coat that's noted late has the pot's color of that day" {
  with_server(() => {
    (blue, white) = (new_paint("blue"), new_paint("white"))
    (pot, sky) = (new_pot("pot"), new_passage("sky"))
    first = studio.squeeze(pot, blue, "10", at: "2027-01-01T00:00:00Z").int_at("pot_mixture_id")
    _ = added(studio.squeeze(pot, white, "10", at: "2027-02-01T00:00:00Z"))

    expect studio.coat(sky, pot, at: "2027-01-15T00:00:00Z").int_at("pot_mixture_id") == first
    expect contents(pot) == "20.000 g: 1/2 blue, 1/2 white"

    // With a weight, it would change the shares of February's top-up.
    expect studio.coat(sky, pot, "1", at: "2027-01-15T00:00:00Z").status() == 409
    expect studio.coat(sky, pot, at: "2026-12-31T00:00:00Z").status() == 409
    expect studio.coat(sky, pot, at: "2028-01-01T00:00:00Z").status() == 400

    // Nor can a top-up be slipped in under a coat.
    _ = added(studio.coat(sky, pot, at: "2027-02-10T00:00:00Z"))
    expect studio.squeeze(pot, white, "1", at: "2027-02-09T00:00:00Z").status() == 409
  })
}

test "an entry with two faults is refused for the first" {
  with_server(() => {
    set_up_morning()
    for (reply, missing) in [
      (studio.squeeze(jar, 999, "1", future), "paint"),
      (studio.coat(999, 999), "passage"),
    ] {
      expect reply.status() == 404 and reply.text_at("error") == "There's no such {missing}."
    }

    expect refusal(studio.weigh(jar, "25", ten_oclock)) == "409 unexplained_gain"
    expect refusal(studio.scoop(from: cup, to: jar, "1", ten_oclock)) == "409 not_enough_paint"
    expect refusal(studio.scoop(from: jar, to: cup, "25", ten_oclock)) == "409 out_of_order"
    expect refusal(studio.coat(setups.sky, 999, at: future)) == "400 in_the_future"
  })
}

import tasks
import server/scenarios
import ./setups { cup, future, jar, set_up_morning, ten_oclock }
import ./studio {
  added, contents, new_paint, new_passage, new_pot, painter, pot_of, refusal, with_server,
}

with scenarios

test "a pot's shares follow the weights that were squeezed into it" {
  with_server(() => {
    (red, white) = (new_paint("red"), new_paint("white"))
    pot = new_pot("pink")
    expect painter().get("/pots/{pot}").body
      == `{"id":1,"name":"pink","grams":0.000,"mixture_id":null,"shares":[]}`

    expect studio.squeeze(pot, red, "0.1").status() == 201
    expect studio.squeeze(pot, white, "0.2").json_at("pot_grams") == "0.300"
    expect contents(pot) == "0.300 g: 1/3 red, 2/3 white"
    expect painter().get("/pots").json_at("items")
      == `[{"id":1,"name":"pink","grams":0.300,"mixture_id":2}]`
    expect painter().get("/paints").int_at("items.size") == 2
  })
}

test "a squeeze that's refused changes nothing" {
  with_server(() => {
    red = new_paint("red")
    pot = pot_of("red", [(red, "99999")])
    for grams in ["0", "-1", "0.0001", "100000.001", "1e30", "null"] {
      expect studio.squeeze(pot, red, grams).status() == 400
    }

    expect studio.squeeze(pot, red, "1.001").status() == 409
    expect studio.squeeze(pot, 99, "1").status() == 404
    expect studio.squeeze(99, red, "1").status() == 404
    expect contents(pot) == "99999.000 g: 1 red"
  })
}

test "topping up a pot doesn't change what was scooped from it" {
  with_server(() => {
    (red, white, blue) = (new_paint("red"), new_paint("white"), new_paint("blue"))
    pink = pot_of("pink", [(red, "10"), (white, "20")])
    (same, paler) = (new_pot("same"), pot_of("paler", [(white, "1")]))
    _ = added(studio.scoop(from: pink, to: same, "3"))
    _ = added(studio.scoop(from: pink, to: paler, "6"))

    _ = added(studio.squeeze(pink, blue, "7"))
    expect contents(pink) == "28.000 g: 1/4 red, 1/2 white, 1/4 blue"
    expect contents(same) == "3.000 g: 1/3 red, 2/3 white"
    expect contents(paler) == "7.000 g: 2/7 red, 5/7 white"

    // Paint may come back to the pot that it left.
    _ = added(studio.scoop(from: paler, to: pink, "7"))
    expect contents(pink) == "35.000 g: 9/35 red, 19/35 white, 1/5 blue"
    expect contents(paler) == "0.000 g: "
  })
}

test "a scoop that's refused changes neither pot" {
  with_server(() => {
    red = new_paint("red")
    (small, full, empty) =
      (pot_of("small", [(red, "5")]), pot_of("full", [(red, "100000")]), new_pot("empty"))
    expect studio.scoop(from: small, to: empty, "5.001").status() == 409
    expect studio.scoop(from: empty, to: small, "1").status() == 409
    expect studio.scoop(from: small, to: full, "1").status() == 409
    expect studio.scoop(from: small, to: small, "1").status() == 400
    expect studio.scoop(from: 99, to: small, "1").status() == 404
    expect contents(small) == "5.000 g: 1 red" and contents(empty) == "0.000 g: "
  })
}

test "a top-up mixes with what was left at the last weighing, and an emptied pot is clean" {
  with_server(() => {
    (red, white) = (new_paint("red"), new_paint("white"))
    pot = pot_of("pot", [(red, "30")])
    expect studio.weigh(pot, "30.001").status() == 409
    _ = added(studio.weigh(pot, "10"))
    _ = added(studio.squeeze(pot, white, "10"))
    expect contents(pot) == "20.000 g: 1/2 red, 1/2 white"

    _ = added(studio.weigh(pot, "0"))
    _ = added(studio.squeeze(pot, white, "10"))
    expect contents(pot) == "10.000 g: 1 white"
  })
}

test "when two assistants scoop the last of a pot at once, only one gets it" {
  with_server(() => {
    source = pot_of("source", [(new_paint("red"), "10")])
    targets = [new_pot("a"), new_pot("b")]
    statuses = simulate(only: [], () => {
      tasks.map_index(2, i => studio.scoop(from: source, to: targets[i], "6").status())
    })

    expect statuses.sorted() == [201, 409]
    expect contents(source) == "4.000 g: 1 red"
    expect targets.map(pot => contents(pot)).sorted() == ["0.000 g: ", "6.000 g: 1 red"]
  })
}

test "top-ups of one pot at the same time are all counted" {
  with_server(() => {
    tubes = [new_paint("red"), new_paint("white"), new_paint("blue")]
    pot = new_pot("pot")
    _ = simulate(
      only: [],
      () => tasks.map_index(3, i => added(studio.squeeze(pot, tubes[i], "{i + 1}"))),
    )
    expect contents(pot) == "6.000 g: 1/6 red, 1/3 white, 1/2 blue"
  })
}

test "a coat takes paint from its pot only if it was weighed" {
  with_server(() => {
    (pot, sky) = (pot_of("pot", [(new_paint("blue"), "10")]), new_passage("sky"))
    expect studio.coat(sky, pot).json_at("pot_grams") == "10.000"
    expect studio.coat(sky, pot, "4").json_at("pot_grams") == "6.000"
    expect studio.coat(sky, pot, "6.001").status() == 409
    expect studio.coat(sky, pot, "6").json_at("pot_grams") == "0.000"
    expect studio.coat(sky, pot).status() == 409
    expect studio.coat(99, pot).status() == 404 and studio.coat(sky, 99).status() == 404
  })
}

test "an entry with two faults is refused for the first" {
  with_server(() => {
    set_up_morning()
    for (reply, missing) in [
      (studio.squeeze(jar, 999, "1", future), "paint"),
      (studio.coat(999, 999), "passage"),
    ] {
      expect reply.status() == 404 and reply.text_at("error") == "There's no such {missing}."
    }

    expect refusal(studio.weigh(jar, "25", ten_oclock)) == "409 unexplained_gain"
    expect refusal(studio.scoop(from: cup, to: jar, "1", ten_oclock)) == "409 not_enough_paint"
    expect refusal(studio.scoop(from: jar, to: cup, "25", ten_oclock)) == "409 out_of_order"
    expect refusal(studio.coat(setups.sky, 999, at: future)) == "400 in_the_future"
  })
}

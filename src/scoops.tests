import tasks
import server/scenarios
import ./studio { added, contents, new_paint, new_pot, pot_of, with_server }

with scenarios

test "topping up a pot doesn't change what was scooped from it" {
  with_server(() => {
    (red, white, blue) = (new_paint("red"), new_paint("white"), new_paint("blue"))
    pink = pot_of("pink", [(red, "10"), (white, "20")])
    (same, paler) = (new_pot("same"), pot_of("paler", [(white, "1")]))
    _ = added(studio.scoop(from: pink, to: same, "3"))
    _ = added(studio.scoop(from: pink, to: paler, "6"))

    _ = added(studio.squeeze(pink, blue, "7"))
    expect contents(pink) == "28.000 g: 1/4 red, 1/2 white, 1/4 blue"
    expect contents(same) == "3.000 g: 1/3 red, 2/3 white"
    expect contents(paler) == "7.000 g: 2/7 red, 5/7 white"

    // Paint may come back to the pot that it left.
    _ = added(studio.scoop(from: paler, to: pink, "7"))
    expect contents(pink) == "35.000 g: 9/35 red, 19/35 white, 1/5 blue"
    expect contents(paler) == "0.000 g: "
  })
}

test "a scoop that's refused changes neither pot" {
  with_server(() => {
    red = new_paint("red")
    (small, full, empty) =
      (pot_of("small", [(red, "5")]), pot_of("full", [(red, "100000")]), new_pot("empty"))
    expect studio.scoop(from: small, to: empty, "5.001").status() == 409
    expect studio.scoop(from: empty, to: small, "1").status() == 409
    expect studio.scoop(from: small, to: full, "1").status() == 409
    expect studio.scoop(from: small, to: small, "1").status() == 400
    expect studio.scoop(from: 99, to: small, "1").status() == 404
    expect contents(small) == "5.000 g: 1 red" and contents(empty) == "0.000 g: "
  })
}

test "when two assistants scoop the last of a pot at once, only one gets it" {
  with_server(() => {
    source = pot_of("source", [(new_paint("red"), "10")])
    targets = [new_pot("a"), new_pot("b")]
    statuses = simulate(only: [], () => {
      tasks.map_index(2, i => studio.scoop(from: source, to: targets[i], "6").status())
    })

    expect statuses.sorted() == [201, 409]
    expect contents(source) == "4.000 g: 1 red"
    expect targets.map(pot => contents(pot)).sorted() == ["0.000 g: ", "6.000 g: 1 red"]
  })
}

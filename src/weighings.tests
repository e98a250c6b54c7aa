import server/scenarios
import ./studio { added, contents, new_paint, pot_of, with_server }

with scenarios

test "a top-up mixes with what was left at the last weighing, and an emptied pot is clean" {
  with_server(() => {
    (red, white) = (new_paint("red"), new_paint("white"))
    pot = pot_of("pot", [(red, "30")])
    expect studio.weigh(pot, "30.001").status() == 409
    _ = added(studio.weigh(pot, "10"))
    _ = added(studio.squeeze(pot, white, "10"))
    expect contents(pot) == "20.000 g: 1/2 red, 1/2 white"

    _ = added(studio.weigh(pot, "0"))
    _ = added(studio.squeeze(pot, white, "10"))
    expect contents(pot) == "10.000 g: 1 white"
  })
}

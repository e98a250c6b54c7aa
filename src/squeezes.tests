import tasks
import server/scenarios
import ./studio { added, contents, new_paint, new_pot, painter, pot_of, with_server }

with scenarios

test "a pot's shares follow the weights that were squeezed into it" {
  with_server(() => {
    (red, white) = (new_paint("red"), new_paint("white"))
    pot = new_pot("pink")
    expect painter().get("/pots/{pot}").body
      == `{"id":1,"name":"pink","grams":0.000,"mixture_id":null,"shares":[]}`

    expect studio.squeeze(pot, red, "0.1").status() == 201
    expect studio.squeeze(pot, white, "0.2").json_at("pot_grams") == "0.300"
    expect contents(pot) == "0.300 g: 1/3 red, 2/3 white"
    expect painter().get("/pots").json_at("items")
      == `[{"id":1,"name":"pink","grams":0.300,"mixture_id":2}]`
    expect painter().get("/paints").int_at("items.size") == 2
  })
}

test "a squeeze that's refused changes nothing" {
  with_server(() => {
    red = new_paint("red")
    pot = pot_of("red", [(red, "99999")])
    for grams in ["0", "-1", "0.0001", "100000.001", "1e30", "null"] {
      expect studio.squeeze(pot, red, grams).status() == 400
    }

    expect studio.squeeze(pot, red, "1.001").status() == 409
    expect studio.squeeze(pot, 99, "1").status() == 404
    expect studio.squeeze(99, red, "1").status() == 404
    expect contents(pot) == "99999.000 g: 1 red"
  })
}

test "top-ups of one pot at the same time are all counted" {
  with_server(() => {
    tubes = [new_paint("red"), new_paint("white"), new_paint("blue")]
    pot = new_pot("pot")
    _ = simulate(
      only: [],
      () => tasks.map_index(3, i => added(studio.squeeze(pot, tubes[i], "{i + 1}"))),
    )
    expect contents(pot) == "6.000 g: 1/6 red, 1/3 white, 1/2 blue"
  })
}

import server/scenarios
import ./studio { new_paint, new_passage, pot_of, with_server }

with scenarios

test "a coat takes paint from its pot only if it was weighed" {
  with_server(() => {
    (pot, sky) = (pot_of("pot", [(new_paint("blue"), "10")]), new_passage("sky"))
    expect studio.coat(sky, pot).json_at("pot_grams") == "10.000"
    expect studio.coat(sky, pot, "4").json_at("pot_grams") == "6.000"
    expect studio.coat(sky, pot, "6.001").status() == 409
    expect studio.coat(sky, pot, "6").json_at("pot_grams") == "0.000"
    expect studio.coat(sky, pot).status() == 409
    expect studio.coat(99, pot).status() == 404 and studio.coat(sky, 99).status() == 404
  })
}

// Entries about one pot take turns, and those about other pots don't get in their way.
import tasks
import server/scenarios { set_peer }
import ./studio { added, batch_of, new_paint, new_pot, painter, squeeze, with_server }

with scenarios

fn grams_in(pot: Int) -> Text { painter().get("/pots/{pot}").json_at("grams") }

// Lists that many paints, and returns a squeeze of 1 g of each.
fn one_of_each(paints: Int) -> List<(Int, Str)> {
  List.filled_by(paints, at => (new_paint("paint {at}"), "1"))
}

test "a batch is noted while someone squeezes into another pot, with the database far away" {
  set_time_limit(5m)
  (paints, delay) = each((24, 20ms), (100, 2ms))
  with_server(() => {
    (body, busy) = (batch_of(none, one_of_each(paints)), new_pot("B"))
    set_peer("sql", :slow(delay))
    for turn in 0..3 {
      cup = new_pot("cup {turn}")
      (status, _) = tasks.all(
        () => painter().post("/pots/{cup}/batches", body).status(),
        () => {
          for _ in 0..20 {
            _ = added(squeeze(busy, 1, "1"))
            _ = tasks.sleep(1s)
          }
        },
      )

      expect status == 201 and grams_in(cup) == "{paints}.000"
    }

    expect grams_in(busy) == "60.000"
  })
}

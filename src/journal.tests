import server/scenarios
import ./setups { cup, future, jar, set_up_morning, ten_oclock }
import ./studio { refusal, with_server }

with scenarios

test "an entry with two faults is refused for the first" {
  with_server(() => {
    set_up_morning()
    for (reply, missing) in [
      (studio.squeeze(jar, 999, "1", future), "paint"),
      (studio.coat(999, 999), "passage"),
    ] {
      expect reply.status() == 404 and reply.text_at("error") == "There's no such {missing}."
    }

    expect refusal(studio.weigh(jar, "25", ten_oclock)) == "409 unexplained_gain"
    expect refusal(studio.scoop(from: cup, to: jar, "1", ten_oclock)) == "409 not_enough_paint"
    expect refusal(studio.scoop(from: jar, to: cup, "25", ten_oclock)) == "409 out_of_order"
    expect refusal(studio.coat(setups.sky, 999, at: future)) == "400 in_the_future"
  })
}

import random
import server/scenarios { move_clock }
import ./journal { Kind }
import ./studio { added, contents, new_paint, new_passage, new_pot, painter, pot_of, with_server }

with scenarios

// A scene begins on 2027-03-01.
test "a pot is shown as it stood at any time" {
  with_server(() => {
    (red, white, pot) = (new_paint("red"), new_paint("white"), new_pot("pot"))
    _ = added(studio.squeeze(pot, red, "10", at: "2027-01-05T10:00:00Z"))
    _ = added(studio.squeeze(pot, white, "10", at: "2027-02-05T11:00:00+01:00"))
    _ = added(studio.weigh(pot, "8", at: "2027-02-05T10:00:00Z"))
    last = studio.squeeze(pot, white, "4").text_at("at")

    expect contents(pot, at: "2027-01-05T09:59:59Z") == "0.000 g: "
    expect contents(pot, at: "2027-02-05T09:59:59.999999Z") == "10.000 g: 1 red"
    expect contents(pot, at: "2027-02-05T10:00:00Z") == "8.000 g: 1/2 red, 1/2 white"
    expect contents(pot, at: last) == "12.000 g: 1/3 red, 2/3 white"
    expect contents(pot, at: "9999-12-31T23:59:59Z") == contents(pot)
    expect contents(pot, at: "0000-01-01T00:00:00Z") == "0.000 g: "
    expect painter().get("/pots?at=2027-01-06T00:00:00Z").json_at("items.0.grams") == "10.000"
  })
}

test "a top-up can't be dated before a scoop from its pot, or in the future" {
  with_server(() => {
    (red, source, target) = (new_paint("red"), new_pot("source"), new_pot("target"))
    _ = added(studio.squeeze(source, red, "10", at: "2027-01-01T00:00:00Z"))
    _ = added(studio.scoop(from: source, to: target, "1", at: "2027-01-03T00:00:00Z"))

    between = "2027-01-02T00:00:00Z"
    expect studio.squeeze(source, red, "1", at: between).status() == 409
    expect studio.weigh(target, "1", at: between).status() == 409
    expect studio.scoop(from: source, to: new_pot("third"), "1", at: between).status() == 409
    expect studio.squeeze(source, red, "1", at: "2027-03-02T00:00:00Z").status() == 400
  })
}

test "entries stay in order when the clock is set back" {
  with_server(() => {
    (red, white) = (new_paint("red"), new_paint("white"))
    pot = pot_of("pot", [(red, "10")])
    move_clock(-1h)
    _ = added(studio.squeeze(pot, white, "10"))
    expect contents(pot) == "20.000 g: 1/2 red, 1/2 white"
  })
}

fn first_listed(path: Str) -> Int { painter().get(path).int_at("items.0.id") }

test "whatever the clock does, an entry with no time is the latest of its pots and its passage" (
  seed: u32,
) {
  set_time_limit(5m)
  with_server(() => {
    tubes = [new_paint("red"), new_paint("white")]
    shelf = tubes.map(tube => pot_of("pot {tube}", [(tube, "1040")]))
    sky = new_passage("sky")
    coats = shelf.map(pot => added(studio.coat(sky, pot, "40")))

    var rng = random.new(seed)
    for step in 1..=40 {
      move_clock(10m * (rng.below(5) - 2))
      side = rng.below(2)
      (pot, source) = (shelf[side], shelf[1 - side])
      kind = rng.choice(Kind.all) else panic("there are five kinds")
      reply = match kind {
        :squeeze => studio.squeeze(pot, tubes[rng.below(2)], "1")
        :scoop => studio.scoop(from: source, to: pot, "1")
        :weighing => studio.weigh(pot, "{1000 - step}")
        :coat => studio.coat(sky, pot, if rng.below(2) == 0 { "1" } else { "null" })
        :return => studio.put_back(coats[side], "1")
      }

      id = added(reply)
      expect first_listed("/pots/{pot}/entries") == id
      if kind == :scoop { expect first_listed("/pots/{source}/entries") == id }
      if kind == :coat {
        expect first_listed("/passages/{sky}/coats") == id
        expect painter().get("/passages/{sky}/retouch").int_at("mixture_id")
          == reply.int_at("pot_mixture_id")
      }
    }
  })
}

test "an entry's time is shown as it's kept, however early or precise" {
  with_server(() => {
    (red, pot) = (new_paint("red"), new_pot("pot"))
    for index, time in [
      "0000-01-01T00:00:00Z", "1890-07-27T12:00:00Z", "2027-01-01T00:00:00.123456789Z",
    ] {
      kept = studio.squeeze(pot, red, "1", at: time).text_at("at")
      expect contents(pot, at: kept) == "{index + 1}.000 g: 1 red"
    }
  })
}

test "a coat that's noted late has the pot's color of that day" {
  with_server(() => {
    (blue, white) = (new_paint("blue"), new_paint("white"))
    (pot, sky) = (new_pot("pot"), new_passage("sky"))
    first = studio.squeeze(pot, blue, "10", at: "2027-01-01T00:00:00Z").int_at("pot_mixture_id")
    _ = added(studio.squeeze(pot, white, "10", at: "2027-02-01T00:00:00Z"))

    expect studio.coat(sky, pot, at: "2027-01-15T00:00:00Z").int_at("pot_mixture_id") == first
    expect contents(pot) == "20.000 g: 1/2 blue, 1/2 white"

    // With a weight, it would change the shares of February's top-up.
    expect studio.coat(sky, pot, "1", at: "2027-01-15T00:00:00Z").status() == 409
    expect studio.coat(sky, pot, at: "2026-12-31T00:00:00Z").status() == 409
    expect studio.coat(sky, pot, at: "2028-01-01T00:00:00Z").status() == 400

    // Nor can a top-up be slipped in under a coat.
    _ = added(studio.coat(sky, pot, at: "2027-02-10T00:00:00Z"))
    expect studio.squeeze(pot, white, "1", at: "2027-02-09T00:00:00Z").status() == 409
  })
}

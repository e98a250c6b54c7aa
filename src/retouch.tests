import server/scenarios { move_clock }
import ./studio {
  added, coat, contents, items_in, new_paint, new_passage, new_pot, painter, pot_of, scoop, squeeze,
  weigh, with_server,
}

with scenarios

// Returns the plan that a path gives, as in "pot: 5/2 red, 1 white".
fn plan_at(path: Str) -> Text {
  reply = painter().get(path)
  if reply.json_at("plan") == "null" { return "none" }

  amounts =
    items_in(reply, "plan.add").map(item => "{item.text_at("grams.exact")} {item.text_at("paint")}")
  "{reply.text_at("plan.pot.name")}: {amounts.join(", ")}"
}

test "following a plan restores the passage's color" {
  with_server(() => {
    (blue, white, umber) = (new_paint("blue"), new_paint("white"), new_paint("umber"))
    (first, sky) = (pot_of("first", [(blue, "10"), (white, "30")]), new_passage("sky"))
    path = "/passages/{sky}/retouch"
    _ = added(coat(sky, first))
    expect plan_at(path) == "first: "

    // The first pot gets a speck of umber, and what was scooped from it gets paler.
    paler = pot_of("paler", [(white, "6")])
    _ = added(scoop(from: first, to: paler, "8"))
    _ = added(squeeze(first, umber, "0.001"))
    _ = pot_of("plain", [(blue, "1")])
    expect plan_at(path) == "paler: 2 blue"
    expect plan_at("{path}?min_grams=20") == "paler: 3 blue, 3 white"

    _ = added(squeeze(paler, blue, "2"))
    expect contents(paler) == "16.000 g: 1/4 blue, 3/4 white"
    expect plan_at(path) == "paler: "
  })
}

test "amounts are given exactly, and rounded for the scale" {
  with_server(() => {
    (blue, white) = (new_paint("blue"), new_paint("white"))
    pot = pot_of("pot", [(blue, "1"), (white, "3")])
    _ = added(squeeze(pot, white, "2"))
    expect painter().get("/mixtures/2/retouch").body
      == `{"mixture_id":2,"shares":[`
        + `{"paint_id":1,"paint":"blue","share":"1/4","percent":"25.000"},`
        + `{"paint_id":2,"paint":"white","share":"3/4","percent":"75.000"}],`
        + `"plan":{"pot":{"id":1,"name":"pot","grams":6.000,"mixture_id":3},`
        + `"add":[{"paint_id":1,"paint":"blue","grams":{"exact":"2/3","rounded":"0.667"}}],`
        + `"total_grams":{"exact":"2/3","rounded":"0.667"}}}`
  })
}

test "no pot is offered if each is empty or has a foreign paint" {
  with_server(() => {
    (blue, white) = (new_paint("blue"), new_paint("white"))
    (pot, sky) = (pot_of("pot", [(blue, "10")]), new_passage("sky"))
    _ = added(coat(sky, pot))
    _ = added(weigh(pot_of("emptied", [(blue, "1")]), "0"))
    _ = new_pot("never used")
    _ = added(squeeze(pot, white, "0.001"))
    expect plan_at("/passages/{sky}/retouch") == "none"
    expect studio.shares_in(painter().get("/passages/{sky}/retouch")) == "1 blue"
  })
}

test "the best pot is found anywhere among more pots than a list has on a page" {
  with_server(() => {
    (blue, white) = (new_paint("blue"), new_paint("white"))
    (used_up, sky) = (pot_of("used up", [(blue, "1"), (white, "1")]), new_passage("sky"))
    _ = added(coat(sky, used_up, "2"))
    var shelf = List<Int>()
    for at in 0..105 { shelf.push(pot_of("pot {at}", [(blue, "10")])) }

    path = "/passages/{sky}/retouch"
    expect plan_at(path) == "pot 0: 10 white"
    for (at, grams) in [(104, 9), (50, 8), (100, 7), (0, 6)] {
      _ = added(weigh(shelf[at], "{grams}"))
      expect plan_at(path) == "pot {at}: {grams} white"
    }
  })
}

test "a passage's color is that of its last coat, by date" {
  with_server(() => {
    (pot, sky) = (new_pot("pot"), new_passage("sky"))
    _ = added(squeeze(pot, new_paint("blue"), "10", at: "2027-01-01T00:00:00Z"))
    _ = added(squeeze(pot, new_paint("white"), "10", at: "2027-02-01T00:00:00Z"))
    _ = added(coat(sky, pot))
    _ = added(coat(sky, pot, at: "2027-01-15T00:00:00Z"))
    expect painter().get("/passages/{sky}/retouch").int_at("mixture_id") == 2
  })
}

test "a new coat covers the last one, even if the clock was set back between them" {
  with_server(() => {
    (blue, white) =
      (pot_of("blue", [(new_paint("blue"), "10")]), pot_of("white", [(new_paint("white"), "10")]))
    sky = new_passage("sky")
    move_clock(1h)
    _ = added(coat(sky, blue))
    move_clock(-5m)
    _ = added(coat(sky, white))
    expect studio.shares_in(painter().get("/passages/{sky}/retouch")) == "1 white"
  })
}

test "an amount may be far larger than an Int" {
  with_server(() => {
    (red, white) = (new_paint("red"), new_paint("white"))
    (pot, sky) = (pot_of("pot", [(red, "0.001")]), new_passage("sky"))
    for _ in 0..4 {
      _ = added(squeeze(pot, white, "99999.999"))
      _ = added(weigh(pot, "0.001"))
    }

    _ = added(coat(sky, pot, "0.001"))
    _ = pot_of("red", [(red, "1")])
    expect plan_at("/passages/{sky}/retouch") == "red: {"9".repeat(32)} white"
  })
}

test "there's nothing to retouch without a color" {
  with_server(() => {
    expect painter().get("/passages/1/retouch").status() == 404
    expect painter().get("/mixtures/1/retouch").status() == 404
    expect painter().get("/passages/{new_passage("sky")}/retouch").status() == 409
    expect painter().get("/passages/1/retouch?min_grams=-1").status() == 400
  })
}

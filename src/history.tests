import server/scenarios { Reply }
import ./setups { jar }
import ./studio {
  added, coat, items_in, new_paint, new_passage, new_pot, painter, pot_of, scoop, shares_in,
  squeeze, weigh, with_server,
}

with scenarios

// Returns one field of each item on a page, as JSON.
fn column(page: Reply, field: Str) -> Text {
  items_in(page).map(item => item.json_at(field)).join(" ")
}

test "a coat keeps its color, whatever happens to its pot afterward" {
  with_server(() => {
    (blue, white) = (new_paint("blue"), new_paint("white"))
    (pot, sky) = (pot_of("pot", [(blue, "10"), (white, "30")]), new_passage("sky"))
    _ = added(coat(sky, pot))
    _ = added(squeeze(pot, blue, "20"))
    _ = added(coat(sky, pot, "5"))
    _ = added(weigh(pot, "0"))

    coats = painter().get("/passages/{sky}/coats")
    expect column(coats, "taken_mixture_id") == "3 2"
    expect shares_in(painter().get("/mixtures/3")) == "1/2 blue, 1/2 white"
    expect shares_in(painter().get("/mixtures/2")) == "1/4 blue, 3/4 white"
  })
}

test "a pot's entries include scoops from it, and say who noted each" {
  with_server(() => {
    (ann, pot) = (studio.new_assistant("ann"), pot_of("pot", [(new_paint("blue"), "10")]))
    _ = added(scoop(from: pot, to: new_pot("other"), "4"))
    _ = added(ann.post("/pots/{pot}/weighings", `{"grams":5}`))

    entries = painter().get("/pots/{pot}/entries")
    expect column(entries, "kind") == `"weighing" "scoop" "squeeze"`
    expect column(entries, "pot_grams") == "5.000 6.000 10.000"
    expect column(entries, "noted_by") == "2 1 1"

    next = painter().get("/pots/{pot}/entries?limit=2").text_at("next")
    expect column(painter().get("/pots/{pot}/entries?after={next}"), "id") == "1"
  })
}

test "an ancestry has each addition that reached the mixture, and no other" {
  with_server(() => {
    (red, white, blue) = (new_paint("red"), new_paint("white"), new_paint("blue"))
    source = pot_of("source", [(blue, "5")])  // Mixture 1 is thrown away.
    _ = added(weigh(source, "0"))
    _ = added(squeeze(source, red, "10"))          // 2
    pink = pot_of("pink", [(white, "8")])          // 3
    _ = added(scoop(from: source, to: pink, "2"))  // 4
    _ = added(scoop(from: source, to: pink, "2"))  // 5 comes from 2 in two ways.
    _ = added(squeeze(source, blue, "1"))          // 6 is too late.

    ancestry = painter().get("/mixtures/5/ancestry")
    expect column(ancestry, "mixture_id") == "5 4 3 2"
    expect column(ancestry, "base_grams") == "10.000 8.000 0.000 0.000"
    expect ancestry.int_at("items.0.base_mixture_id") == 4
    expect ancestry.int_at("items.0.taken_mixture_id") == 2
    expect ancestry.int_at("items.3.paint_id") == red

    next = painter().get("/mixtures/5/ancestry?limit=3").text_at("next")
    expect column(painter().get("/mixtures/5/ancestry?after={next}"), "mixture_id") == "2"
  })
}

test "there's no history of what doesn't exist" {
  with_server(() => {
    for path in ["/pots/1/entries", "/passages/1/coats", "/mixtures/1", "/mixtures/1/ancestry"] {
      expect painter().get(path).status() == 404
    }
  })
}

// Returns the `batch_id` of each entry in a list, or "-" for one that has no such field.
fn batches_in(path: Str) -> List<Text> {
  items_in(painter().get(path)).map(entry => {
    if entry.body.contains("batch_id") { "{entry.int_at("batch_id")}" } else { "-" }
  })
}

test "a batch's entries show that they belong together, wherever they're listed" {
  with_server(() => {
    setups.set_up_jar_and_sky()
    (red, cup, tin) = (new_paint("Red"), new_pot("Cup"), new_pot("Tin"))
    batch = studio.batch_of((jar, 2, "10"), [(setups.blue, "2"), (red, "1")])
    _ = added(painter().post("/pots/{cup}/batches", batch))
    mixture = squeeze(cup, setups.white, "1").int_at("pot_mixture_id")
    _ = added(painter().post("/pots/{tin}/batches", studio.batch_of(none, [(setups.blue, "1")])))

    expect batches_in("/pots/{cup}/entries") == ["-", "1", "1", "1"]
    expect batches_in("/pots/{jar}/entries") == ["1", "-", "-", "-"]
    expect batches_in("/mixtures/{mixture}/ancestry") == ["-", "1", "1", "1", "-", "-"]
    expect batches_in("/pots/{tin}/entries") == ["2"]
    expect batches_in("/passages/1/coats") == ["-"]
  })
}

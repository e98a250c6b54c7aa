import tasks
import server/scenarios
import ./setups { jar, set_up_morning, ten_oclock }
import ./studio {
  added, coat, contents, new_assistant, new_paint, new_passage, new_pot, painter, pot_of, refusal,
  scoop, shares_in, squeeze, take_back, weigh, with_server,
}

with scenarios

test "entries are undone from the last one back, and the pots are then as they were" {
  with_server(() => {
    (red, white) = (new_paint("red"), new_paint("white"))
    (source, target) = (pot_of("source", [(red, "10")]), pot_of("target", [(white, "10")]))
    scooped = added(scoop(from: source, to: target, "5"))
    emptied = added(weigh(source, "0"))
    topped_up = added(squeeze(target, white, "500"))

    expect take_back(scooped).status() == 409
    expect take_back(topped_up).status() == 204
    expect contents(target) == "15.000 g: 1/3 red, 2/3 white"
    expect take_back(scooped).status() == 409
    expect take_back(emptied).status() == 204 and take_back(scooped).status() == 204
    expect contents(source) == "10.000 g: 1 red" and contents(target) == "10.000 g: 1 white"
    expect take_back(scooped).status() == 404
  })
}

test "a coat holds its color in place, and can itself be undone late only if it wasn't weighed" {
  with_server(() => {
    (pot, sky) = (new_pot("pot"), new_passage("sky"))
    squeezed = added(squeeze(pot, new_paint("blue"), "10"))
    unweighed = added(coat(sky, pot))
    expect take_back(squeezed).status() == 409

    weighed = added(coat(sky, pot, "1"))
    _ = added(squeeze(pot, new_paint("white"), "9"))
    expect take_back(weighed).status() == 409 and take_back(unweighed).status() == 204
    expect painter().get("/passages/{sky}/coats").int_at("items.size") == 1
    expect contents(pot) == "18.000 g: 1/2 blue, 1/2 white"
  })
}

test "an assistant can undo only their own entries, and the painter anyone's" {
  with_server(() => {
    (ann, bo) = (new_assistant("ann"), new_assistant("bo"))
    pot = pot_of("pot", [(new_paint("red"), "10")])
    first = added(ann.post("/pots/{pot}/weighings", `{"grams":9}`))
    second = added(ann.post("/pots/{pot}/weighings", `{"grams":8}`))
    expect bo.delete("/entries/{second}").status() == 403
    expect ann.delete("/entries/{second}").status() == 204
    expect take_back(first).status() == 204
  })
}

test "if an entry is undone as its pot is scooped, just one of them happens" {
  with_server(() => {
    (source, target) = (new_pot("source"), new_pot("target"))
    squeezed = added(squeeze(source, new_paint("red"), "10"))
    statuses = simulate(only: [], () => tasks.map_index(2, i => {
      if i == 0 {
        take_back(squeezed).status()
      } else {
        scoop(from: source, to: target, "4").status()
      }
    }))

    if statuses[0] == 204 {
      expect statuses[1] == 409
        and contents(source) == "0.000 g: "
        and contents(target) == "0.000 g: "
    } else {
      expect statuses == [409, 201]
      expect contents(source) == "6.000 g: 1 red" and contents(target) == "4.000 g: 1 red"
    }
  })
}

test "a top-up that's noted after a later coat goes in once that's undone, and colors the passage" {
  with_server(() => {
    set_up_morning()
    expect refusal(squeeze(jar, setups.red, "10", ten_oclock)) == "409 out_of_order"
    expect take_back(setups.sky_coat).status() == 204
    _ = added(squeeze(jar, setups.red, "10", ten_oclock))
    _ = added(coat(setups.sky, jar, "16", at: "2026-01-05T11:00:00Z"))

    shares = "1/5 Blue, 3/5 White, 1/5 Red"
    expect contents(jar) == "34.000 g: {shares}"
    expect shares_in(painter().get("/passages/{setups.sky}/retouch")) == shares
  })
}

test "two assistants of one name have their own tokens, and can't undo each other's entries" {
  with_server(() => {
    set_up_morning()
    ids = [0, 1].map(_ => added(painter().post("/assistants", studio.named("Ann"))))
    tokens = ids.map(id => painter().post("/assistants/{id}/token", "").text_at("token"))
    expect ids[0] != ids[1] and tokens[0] != tokens[1]

    (first, second) =
      (studio.with_token("first", tokens[0]), studio.with_token("second", tokens[1]))
    path = "/entries/{added(first.post("/pots/{jar}/weighings", `{"grams":20}`))}"
    expect second.delete(path).status() == 403 and first.delete(path).status() == 204
    expect contents(jar) == "24.000 g: 1/4 Blue, 3/4 White"
  })
}

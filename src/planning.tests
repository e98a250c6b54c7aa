import server/scenarios { Reply }
import ./setups { paint_sky }
import ./studio {
  added, contents, items_in, new_passage, painter, pot_of, shares_in, weigh, with_server,
}

with scenarios

// Returns a plan's amounts, as in "18.900 from Jar, 1.100 Blue".
fn amounts_in(reply: Reply) -> Text {
  var amounts = List<Text>()
  if reply.json_at("scoop") != "null" {
    amounts.push("{reply.json_at("scoop.grams")} from {reply.text_at("scoop.pot")}")
  }

  for item in items_in(reply, "add") {
    amounts.push("{item.json_at("grams")} {item.text_at("paint")}")
  }

  amounts.join(", ")
}

// Returns the mixture that these squeezes make, which no pot is left with.
fn old_mixture(squeezes: [(Int, Str)]) -> Int {
  pot = pot_of("old", squeezes)
  mixture = painter().get("/pots/{pot}").int_at("mixture_id")
  _ = added(weigh(pot, "0"))
  mixture
}

test "a plan has a scoop and squeezes, says what they make, and changes nothing" {
  with_server(() => {
    sky = paint_sky()
    jar = pot_of("Jar", [(1, "6"), (2, "23")])
    for path in ["/passages/{sky}", "/mixtures/2"] {
      expect painter().get("{path}/batch?grams=20&step=0.1").body
        == `{"mixture_id":2,"shares":[`
          + `{"paint_id":1,"paint":"Blue","share":"1/4","percent":"25.000"},`
          + `{"paint_id":2,"paint":"White","share":"3/4","percent":"75.000"}],`
          + `"scoop":{"pot_id":2,"pot":"Jar","mixture_id":4,"grams":18.900},`
          + `"add":[{"paint_id":1,"paint":"Blue","grams":1.100}],"makes":[`
          + `{"paint_id":1,"paint":"Blue","share":"1453/5800","percent":"25.052"},`
          + `{"paint_id":2,"paint":"White","share":"4347/5800","percent":"74.948"}],`
          + `"off_by":{"share":"3/5800","percent":"0.052"},"missing":[]}`
    }

    expect contents(jar) == "29.000 g: 6/29 Blue, 23/29 White"
  })
}

test "a color that no pot can be retouched to is mixed from tubes" {
  with_server(() => {
    _ = paint_sky()
    mixture_id = old_mixture([(3, "1"), (2, "1"), (1, "1")])
    _ = pot_of("mud", [(1, "1"), (2, "1"), (3, "1"), (4, "1")])
    expect painter().get("/mixtures/{mixture_id}/retouch").json_at("plan") == "null"

    reply = painter().get("/mixtures/{mixture_id}/batch?grams=10&step=1")
    expect amounts_in(reply) == "4.000 Blue, 3.000 White, 3.000 Red"
    expect reply.json_at("off_by") == `{"share":"1/15","percent":"6.667"}`
  })
}

test "a trace that the scale can't weigh is listed as missing" {
  with_server(() => {
    _ = paint_sky()
    mixture_id = old_mixture([(1, "1"), (2, "999")])
    coarse = painter().get("/mixtures/{mixture_id}/batch?grams=10&step=0.1")
    expect amounts_in(coarse) == "10.000 White" and shares_in(coarse, "makes") == "1 White"
    expect coarse.json_at("missing") == `[{"paint_id":1,"paint":"Blue"}]`
    expect coarse.json_at("off_by") == `{"share":"1/1000","percent":"0.100"}`

    fine = painter().get("/mixtures/{mixture_id}/batch?grams=10&step=0.01")
    expect amounts_in(fine) == "0.010 Blue, 9.990 White" and fine.json_at("missing") == "[]"
    expect fine.json_at("off_by") == `{"share":"0","percent":"0.000"}`
  })
}

test "the largest scoop wins, and then the fuller pot, and then the older" {
  with_server(() => {
    path = "/passages/{paint_sky()}/batch?step=0.5"
    _ = pot_of("A", [(1, "2.5"), (2, "7.5")])
    _ = (pot_of("B", [(2, "30")]), pot_of("C", [(2, "40")]), pot_of("D", [(2, "40")]))
    expect amounts_in(painter().get("{path}&grams=8")) == "8.000 from A"
    expect amounts_in(painter().get("{path}&grams=12")) == "10.000 from A, 0.500 Blue, 1.500 White"
    expect amounts_in(painter().get("{path}&grams=20")) == "15.000 from C, 5.000 Blue"
  })
}

test "a batch needs a weight that's a multiple of its step" {
  with_server(() => {
    for path in ["/passages/{paint_sky()}/batch", "/mixtures/2/batch"] {
      for query in [
        "grams=20&step=0.3", "grams=20&step=0", "grams=20", "step=1", "grams=&step=1",
        "grams=0&step=1", "grams=-2&step=-1", "grams=1&step=2", "grams=1&step=0.0001",
        "grams=100001&step=1",
      ] {
        expect painter().get("{path}?{query}").status() == 400
      }

      expect painter().get("{path}?grams=20&step=0.3").text_at("error")
        == "it needs grams to be a multiple of step"
      expect amounts_in(painter().get("{path}?grams=0.001&step=0.001")) == "0.001 White"
      expect amounts_in(painter().get("{path}?grams=100000&step=0.001"))
        == "25000.000 Blue, 75000.000 White"
    }
  })
}

test "there's no batch without a color" {
  with_server(() => {
    expect painter().get("/passages/1/batch?grams=1&step=1").status() == 404
    expect painter().get("/mixtures/1/batch?grams=1&step=1").status() == 404
    reply = painter().get("/passages/{new_passage("sky")}/batch?grams=1&step=1")
    expect reply.status() == 409 and reply.text_at("code") == "not_painted"
  })
}

test "a retouch and a plan each pick their own pot, by the passage or by its coat's mixture" {
  with_server(() => {
    setups.set_up_morning()
    _ = added(studio.squeeze(setups.jar, setups.white, "5"))
    _ = added(studio.squeeze(setups.cup, setups.white, "1"))
    for path in ["/passages/{setups.sky}", "/mixtures/2"] {
      for (query, pot, grams) in [("", "Cup", "1/3"), ("?min_grams=20", "Jar", "5/3")] {
        retouch = painter().get("{path}/retouch{query}")
        expect retouch.text_at("plan.pot.name") == pot and retouch.int_at("plan.add.size") == 1
        expect retouch.text_at("plan.add.0.paint") == "Blue"
        expect retouch.text_at("plan.add.0.grams.exact") == grams
      }

      plan = painter().get("{path}/batch?grams=20&step=1")
      expect amounts_in(plan) == "18.000 from Jar, 1.000 Blue, 1.000 White"
      expect plan.text_at("off_by.share") == "2/145"
    }
  })
}

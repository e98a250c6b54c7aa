// What the scenes share. They run the real server beside an empty database, on a simulated network
// and clock.
import json
import sql
import server/db
import server/scenarios { Reply, TestClient, as_user }
import server/test_db
import ./database
import ./main

const painter_token: Str = "the painter's token for tests"

pub fn with_server(inserts: [Sql] = [], scene: fn()) {
  test_db.run(
    main.main,
    database.Migrations.steps,
    settings: ["PAINTER_TOKEN={painter_token}"],
    inserts: inserts,
    scene,
  )
}

// Starts the server on a database that has these rows, and only the migrations before `step`.
pub fn with_server_from_before(step: db.Step, inserts: [Sql], scene: fn()) {
  shipped = database.Migrations.steps.find_where(other => other.statement() == step.statement())
    else panic("the step is one of the migrations")
  test_db.run(
    main.main,
    database.Migrations.steps[..shipped],
    settings: ["PAINTER_TOKEN={painter_token}"],
    inserts: inserts,
    scene,
  )
}

pub fn with_token(name: Str, token: Str) -> TestClient {
  as_user(name).with_header("authorization", "Bearer {token}")
}

pub fn painter() -> TestClient { with_token("painter", painter_token) }

pub fn named(name: Str) -> Text { json.object().put("name", name).finish() }

// Returns the id of what a request has added.
pub fn added(reply: Reply) -> Int {
  expect reply.status() == 201
  reply.int_at("id")
}

// Returns why a request was refused, as in "409 out_of_order".
pub fn refusal(reply: Reply) -> Text { "{reply.status()} {reply.text_at("code")}" }

// Returns each item of a list in a reply, to be read as a reply is.
pub fn items_in(reply: Reply, list: Str = "items") -> List<Reply> {
  List.filled_by(reply.int_at("{list}.size"), at => {
    Reply { end: reply.end, body: reply.json_at("{list}.{at}") }
  })
}

pub fn new_assistant(name: Str) -> TestClient {
  id = added(painter().post("/assistants", named(name)))
  with_token(name, painter().post("/assistants/{id}/token", "").text_at("token"))
}

pub fn new_paint(name: Str) -> Int { added(painter().post("/paints", named(name))) }

pub fn new_pot(name: Str) -> Int { added(painter().post("/pots", named(name))) }

// Grams are sent just as they're written, so that a test can send bad ones.
fn post_entry(path: Str, take body: json.Writer, grams: Str, at: Str?) -> Reply {
  painter().post(path, body.raw("grams", grams).put("at", at).finish())
}

pub fn squeeze(pot: Int, paint: Int, grams: Str, at: Str? = none) -> Reply {
  post_entry("/pots/{pot}/squeezes", json.object().put("paint_id", paint), grams, at)
}

pub fn scoop(from: Int, to: Int, grams: Str, at: Str? = none) -> Reply {
  post_entry("/pots/{to}/scoops", json.object().put("from_pot_id", from), grams, at)
}

pub fn weigh(pot: Int, grams: Str, at: Str? = none) -> Reply {
  post_entry("/pots/{pot}/weighings", json.object(), grams, at)
}

// Returns a batch's body, from its scoop's (pot, mixture, grams) and each squeeze's (paint, grams).
pub fn batch_of(scooped: (Int, Int, Str)?, squeezes: [(Int, Str)], at: Str? = none) -> Text {
  var body = json.object().put("at", at)
  if scooped is some((pot, mixture, grams)) {
    source = json.object().put("pot_id", pot).put("mixture_id", mixture).raw("grams", grams)
    body = body.object("scoop", source)
  }

  items = squeezes.map(((paint, grams)) => {
    json.object().put("paint_id", paint).raw("grams", grams).finish()
  })

  body.raw("add", "[{items.join(",")}]").finish()
}

// Adds a passage, on a canvas of its own.
pub fn new_passage(name: Str) -> Int {
  canvas = added(painter().post("/canvases", named(name)))
  added(painter().post("/canvases/{canvas}/passages", named(name)))
}

pub fn coat(passage: Int, pot: Int, grams: Str = "null", at: Str? = none) -> Reply {
  post_entry("/passages/{passage}/coats", json.object().put("pot_id", pot), grams, at)
}

pub fn put_back(coat_id: Int, grams: Str, at: Str? = none) -> Reply {
  post_entry("/entries/{coat_id}/returns", json.object(), grams, at)
}

pub fn take_back(entry: Int) -> Reply { painter().delete("/entries/{entry}") }

// Makes a pot, and squeezes each (paint, grams) into it.
pub fn pot_of(name: Str, squeezes: [(Int, Str)]) -> Int {
  pot = new_pot(name)
  for (paint, grams) in squeezes { _ = added(squeeze(pot, paint, grams)) }
  pot
}

// Returns a reply's shares, as in "1/3 red, 2/3 white".
pub fn shares_in(reply: Reply, field: Str = "shares") -> Text {
  items_in(reply, field).map(item => "{item.text_at("share")} {item.text_at("paint")}").join(", ")
}

// Returns what a pot holds, as in "30.000 g: 1/3 red, 2/3 white".
pub fn contents(pot: Int, at: Str = "") -> Text {
  reply = painter().get("/pots/{pot}?at={at}")
  "{reply.json_at("grams")} g: {shares_in(reply)}"
}

// What the scenes share. They run the real server beside an empty database, on a simulated network
// and clock.
import json
import server/db { Schema }
import server/scenarios { Reply, TestClient, as_user }
import server/test_db
import ./database
import ./main

const painter_token: Str = "the painter's token for tests"

pub fn with_server(scene: fn()) {
  test_db.run(
    main.main,
    database.Migrations.steps,
    settings: ["PAINTER_TOKEN={painter_token}"],
    scene,
  )
}

fn with_token(name: Str, token: Str) -> TestClient {
  as_user(name).with_header("authorization", "Bearer {token}")
}

pub fn painter() -> TestClient { with_token("painter", painter_token) }

pub fn named(name: Str) -> Text { json.object().put("name", name).finish() }

// Returns the id of what a request has added.
pub fn added(reply: Reply) -> Int {
  expect reply.status() == 201
  reply.int_at("id")
}

pub fn new_assistant(name: Str) -> TestClient {
  id = added(painter().post("/assistants", named(name)))
  with_token(name, painter().post("/assistants/{id}/token", "").text_at("token"))
}

pub fn new_paint(name: Str) -> Int { added(painter().post("/paints", named(name))) }

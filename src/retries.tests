import random
import sql
import tasks
import server/scenarios { move_clock }
import ./setups { jar }
import ./studio {
  added, contents, new_paint, new_passage, new_pot, painter, pot_of, refusal, take_back,
  with_server,
}

with scenarios

test "a retry doesn't scoop twice, even if a reply is lost" {
  with_server(() => {
    (source, target) = (pot_of("source", [(new_paint("red"), "10")]), new_pot("target"))
    client = painter().with_header("idempotency-key", "k")
    (path, body) = ("/pots/{target}/scoops", "\{\"from_pot_id\":{source},\"grams\":3}")
    _ = simulate(only: [:lost_reply], () => client.post(path, body))
    expect client.post(path, body).status() == 201
    expect contents(source) == "7.000 g: 1 red" and contents(target) == "3.000 g: 1 red"
  })
}

// Returns a path and a body for each kind of entry. Sent once each, they leave pot 1 with 5 g.
// The return is from entry 5, which is the coat.
fn one_entry_of_each_kind() -> List<(Text, Text)> {
  _ = (pot_of("source", [(new_paint("red"), "10")]), new_pot("target"), new_passage("sky"))
  [
    ("/pots/1/weighings", `{"grams":5}`),
    ("/pots/1/squeezes", `{"paint_id":1,"grams":4}`),
    ("/pots/2/scoops", `{"from_pot_id":1,"grams":3}`),
    ("/passages/1/coats", `{"pot_id":1,"grams":2}`),
    ("/entries/5/returns", `{"grams":1}`),
  ]
}

test "an entry of any kind counts once, even if its retry overlaps it" {
  with_server(() => {
    for (path, body) in one_entry_of_each_kind() {
      client = painter().with_header("idempotency-key", path)
      ids = tasks.map_index(2, _ => added(client.post(path, body)))
      expect ids[0] == ids[1]
    }

    expect contents(1) == "5.000 g: 1 red" and contents(2) == "3.000 g: 1 red"
    expect painter().get("/pots/1/entries").int_at("items.size") == 6
  })
}

test "an entry counts once, even if it's retried days later" {
  with_server(() => {
    requests = one_entry_of_each_kind()
    for (path, body) in requests {
      _ = added(painter().with_header("idempotency-key", path).post(path, body))
    }

    move_clock(72h)
    for (path, body) in requests {
      reply = painter().with_header("idempotency-key", path).post(path, body)
      expect reply.status() == 409 and reply.text_at("code") == "already_done"
    }

    expect contents(1) == "5.000 g: 1 red" and contents(2) == "3.000 g: 1 red"
    expect painter().get("/pots/1/entries").int_at("items.size") == 6
  })
}

test "an old key only stops the request that was saved under it" {
  with_server(() => {
    (first, second) = (pot_of("first", [(new_paint("red"), "10")]), new_pot("second"))
    (path, body) = ("/pots/{first}/squeezes", `{"paint_id":1,"grams":1}`)
    client = painter().with_header("idempotency-key", "k")
    ann = studio.new_assistant("ann").with_header("idempotency-key", "k")
    expect client.post(path, `{"paint_id":2,"grams":1}`).status() == 404
    _ = added(client.post(path, body))

    move_clock(25h)
    _ = added(ann.post(path, body))
    _ = added(client.post("/pots/{second}/squeezes", body))
    move_clock(25h)
    _ = new_paint("white")
    _ = added(client.post(path, `{"paint_id":2,"grams":1}`))
    expect contents(first) == "13.000 g: 12/13 red, 1/13 white"
  })
}

test "a key may be longer than an index's row" {
  with_server(() => {
    pot = pot_of("pot", [(new_paint("red"), "10")])
    var rng = random.new(1), key = ""
    for _ in 0..8000 { key.add_int(rng.below(10)) }
    client = painter().with_header("idempotency-key", key)
    _ = added(client.post("/pots/{pot}/weighings", `{"grams":9}`))
  })
}

test "a retry gets the first reply even if its entry has been undone, and changes nothing" {
  with_server(() => {
    setups.set_up_morning()
    (client, path) = (painter().with_header("idempotency-key", "k"), "/pots/{jar}/squeezes")
    first = client.post(path, `{"paint_id":3,"grams":6}`)
    expect first.json_at("pot_grams") == "30.000" and take_back(added(first)).status() == 204

    again = client.post(path, `{"paint_id":3,"grams":6}`)
    expect again.status() == 201 and again.body == first.body
    expect refusal(client.post(path, `{"paint_id":3,"grams":7}`)) == "409 key_reused"
    expect contents(jar) == "24.000 g: 1/4 Blue, 3/4 White"
  })
}

// A path and a body for each kind of entry, and for a batch. Each is sent with its path as its key.
const keyed_requests: [(Str, Str)] = [
  ("/pots/1/squeezes", `{"paint_id":1,"grams":10}`),
  ("/pots/2/scoops", `{"from_pot_id":1,"grams":3}`),
  ("/pots/1/weighings", `{"grams":6}`),
  ("/passages/1/coats", `{"pot_id":1,"grams":2}`),
  ("/entries/4/returns", `{"grams":1}`),
  (
    "/pots/3/batches",
    `{"scoop":{"pot_id":1,"mixture_id":1,"grams":1},"add":[{"paint_id":1,"grams":1}]}`,
  ),
]

fn send_keyed_requests() -> List<scenarios.Reply> {
  keyed_requests.map(((path, body)) => {
    painter().with_header("idempotency-key", path).post(path, body)
  })
}

fn set_up_for_keyed_requests() {
  _ = (new_paint("Red"), new_pot("Jar"), new_pot("Cup"), new_pot("Tin"), new_passage("Sky"))
}

test "after a restart, a retry gets its first reply for a day, and is then told that it's done" {
  with_server(() => {
    set_up_for_keyed_requests()
    first = send_keyed_requests()
    expect first.all(reply => reply.status() == 201)
    pots = painter().get("/pots").body

    scenarios.kill()
    scenarios.start([])
    for at, again in send_keyed_requests() {
      expect again.status() == 201 and again.body == first[at].body
    }

    move_clock(25h)
    expect send_keyed_requests().all(reply => refusal(reply) == "409 already_done")
    expect painter().get("/pots").body == pots
  })
}

// What an older build saved for those requests. A digest covers the body's fields and their order,
// so a change to a request's type could have its old retries count again.
const old_digests: Sql = """
  insert into keyed_request select 1, decode(digest, 'hex') from unnest(array[
    '4a8fe297762ea510ef5bec09020046b3609662269f2c970cf177c51e36579a2f',
    'bd413f34d0d108e06cd5e04470782b43ee5c57cebe35e1049ed30241b541008e',
    '77bfd012de5dde823f059d49baa9a04ef4827528739341cc84e3f024586679a9',
    'd48726fda2de5a665efa10252d8454573044f4894360c14cfa968bb6f1636d37',
    '956302d3ed1379318a89f00465829f627298b47be019d2930b383165a2618495',
    'faa66ee6506fd0d80c928c6f8987f8ffb0d9042a49bc8dacb17f3eb012478786']) digest
  """

test "a late retry of what an older build noted is told that it's done" {
  with_server(inserts: [old_digests], () => {
    set_up_for_keyed_requests()
    pots = painter().get("/pots").body
    expect send_keyed_requests().all(reply => refusal(reply) == "409 already_done")
    expect painter().get("/pots").body == pots
  })
}

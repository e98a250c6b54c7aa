// Searches of both kinds take turns, and leave room for other requests.
import tasks
import server/scenarios
import ./setups { make_searches_slow }
import ./studio { added, painter, squeeze, with_server }

with scenarios

test "a crowd of slow retouches doesn't hold up a squeeze" {
  set_time_limit(2m)
  with_server(() => {
    make_searches_slow()
    (statuses, took) = tasks.all(
      () => tasks.map_index(20, _ => painter().get("/mixtures/1/retouch").status()),
      () => {
        _ = tasks.sleep(1s)
        start = Clock.monotonic()
        _ = added(squeeze(1, 1, "1"))
        Clock.monotonic() - start
      },
    )

    expect statuses.all(status => status == 200)
    expect took < 2s
  })
}

test "a retouch that doesn't get its turn in a minute is refused, and can be sent again" {
  set_time_limit(2m)
  with_server(() => {
    make_searches_slow()
    replies = tasks.map_index(40, _ => painter().get("/mixtures/1/retouch"))
    refused = replies.filter(reply => reply.status() != 200)
    expect 0 < refused.size <= 20
    expect refused.all(reply => reply.status() == 503 and reply.text_at("code") == "busy")
    again = painter().get("/mixtures/1/retouch")
    expect again.text_at("plan.pot.name") == "pot 0" and again.json_at("plan.add") == "[]"
  })
}

// Each search takes over 4 s. So two at a time could answer 20 in a minute, but not 40.
test "batches and retouches wait in one line, for up to a minute" {
  set_time_limit(2m)
  with_server(() => {
    make_searches_slow()
    (_, replies) = tasks.all(
      () => tasks.map_index(20, _ => painter().get("/mixtures/1/retouch")),
      () => {
        _ = tasks.sleep(1s)
        tasks.map_index(20, _ => painter().get("/mixtures/1/batch?grams=1&step=1"))
      },
    )

    refused = replies.filter(reply => reply.status() != 200)
    expect 0 < refused.size < 20
    expect refused.all(reply => reply.status() == 503 and reply.text_at("code") == "busy")
  })
}

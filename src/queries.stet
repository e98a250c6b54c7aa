// What routes read from a query string. A field that its route doesn't take is refused, since the
// library would skip it, and so answer another question than the one that was asked.
import error
import url
import server/http
import server/owned

// Reads a list's `after` and `limit` from the query string.
pub type Paging = owned.Wanted<100>

// The fields that each GET's handler reads from the query. No other route takes any.
table fields_of(pattern: Str) -> List<Str> {
  "/assistants"            => ["after", "limit"]
  "/paints"                => ["after", "limit"]
  "/canvases"              => ["after", "limit"]
  "/canvases/:id/passages" => ["after", "limit"]
  "/pots"                  => ["after", "limit", "at"]
  "/pots/:id"              => ["at"]
  "/pots/:id/entries"      => ["after", "limit"]
  "/passages/:id/coats"    => ["after", "limit"]
  "/passages/:id/retouch"  => ["min_grams"]
  "/passages/:id/batch"    => ["grams", "step"]
  "/mixtures/:id/ancestry" => ["after", "limit"]
  "/mixtures/:id/retouch"  => ["min_grams"]
  "/mixtures/:id/batch"    => ["grams", "step"]
  else                     => []
}

// The usual order of refusals, with the query's after the caller's. Health checks bypass it.
pub data KnownFieldsOnly {}

pub KnownFieldsOnly is http.Order<Text> {
  fn answer(self, edit arrived: http.Arrived<Text>, steps: http.OrderSteps<Text>) -> http.Response {
    arrived.require_path()
    route = arrived.require_route()
    taken: List<Str> = if route.writes { [] } else { fields_of(arrived.pattern(route)) }
    if first_stray(arrived.request().target(), taken) is some(name) {
      arrived.require_caller()
      fail error.with_field(error.bad_request("isn't a known field", code: "unknown_name"), name)
    }

    arrived.run(steps, route)
  }
}

fn first_stray(target: Str, taken: [Str]) -> Text? {
  (_, query) = target.cut('?')
  url.parse_query(try query).first_where(field => not taken.has(field.name))?.name
}

// Canvases, and their named parts, which are called passages.
import error
import json { Json }
import sql { Row }
import server/db { Page, Tx }
import server/http { Created, SignedIn }
import server/verbs { Verbs }
import ./ids { CanvasId, MixtureId, PassageId }
import ./names { Added, Named }
import ./queries { Paging }

pub fn add_routes(edit router: http.Router<Text>) {
  router.change("POST /canvases", add_canvas)
  router.read("GET /canvases", list_canvases)
  router.change("POST /canvases/:id/passages", add_passage)
  router.query("GET /canvases/:id/passages", list_passages)
}

data Canvas is Json, Row { id: CanvasId, name: Text }

fn add_canvas(_: SignedIn<Text>, edit tx: Tx, new: Named) -> Created<Added> {
  names.add(edit tx, :canvases, new)
}

fn list_canvases(_: SignedIn<Text>, paging: Paging) -> Page<Canvas> {
  canvases: sql.Rows<Canvas> = "select id, name from canvas"
  db.page<Canvas>(canvases, "id", paging.page())
}

fn check_canvas_exists(edit tx: Tx, id: CanvasId) {
  if tx.one<CanvasId>("select id from canvas where id = {id}") is none {
    fail error.not_found("There's no such canvas.")
  }
}

data Passage is Json, Row { id: PassageId, name: Text }

fn add_passage(_: SignedIn<Text>, edit tx: Tx, id: CanvasId, new: Named) -> Created<Added> {
  check_canvas_exists(edit tx, id)
  names.add(edit tx, :passages_of(id), new)
}

fn list_passages(_: SignedIn<Text>, edit tx: Tx, id: CanvasId, paging: Paging) -> Page<Passage> {
  check_canvas_exists(edit tx, id)
  passages: sql.Rows<Passage> = "select id, name from passage where canvas_id = {id}"
  tx.page<Passage>(passages, "id", paging.page())
}

pub fn check_passage_exists(edit tx: Tx, id: PassageId) {
  if tx.one<PassageId>("select id from passage where id = {id}") is none {
    fail error.not_found("There's no such passage.")
  }
}

// Has a passage's coats take turns. Lock the coat's pot first.
pub fn lock_passage(edit tx: Tx, id: PassageId) {
  if tx.one<PassageId>("select id from passage where id = {id} for update") is none {
    fail error.not_found("There's no such passage.")
  }
}

pub fn last_coat_time(edit tx: Tx, id: PassageId) -> Moment? {
  tx.one<Moment>("select at from entry where passage_id = {id} order by at desc limit 1")
}

// Returns the mixture that gives a passage its color.
pub fn last_coat_mixture(edit tx: Tx, id: PassageId) -> MixtureId {
  check_passage_exists(edit tx, id)
  coat = tx.one<MixtureId?>("""
    select taken_mixture_id from entry where passage_id = {id} order by at desc, id desc limit 1
    """)
    else fail error.conflict("That passage hasn't been painted.", code: "not_painted")
  coat else panic("a coat names its mixture")
}

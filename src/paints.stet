// The tube paints that every mixture comes from.
import error
import json { Json }
import sql { Row }
import server/db { Page, Tx }
import server/http { Created, SignedIn }
import server/verbs { Verbs }
import ./ids { PaintId }
import ./names { Added, Named }
import ./queries { Paging }

pub fn add_routes(edit router: http.Router<Text>) {
  router.change("POST /paints", add_paint)
  router.read("GET /paints", list_paints)
}

fn add_paint(_: SignedIn<Text>, edit tx: Tx, new: Named) -> Created<Added> {
  names.add(edit tx, :paints, new)
}

pub data Paint { id: PaintId, name: Text }
pub Paint is Json
pub Paint is Row

fn list_paints(_: SignedIn<Text>, paging: Paging) -> Page<Paint> {
  paints: sql.Rows<Paint> = "select id, name from paint"
  db.page<Paint>(paints, "id", paging.page())
}

pub fn find_all(edit tx: Tx, ids: [PaintId]) -> List<Paint> {
  tx.all<Paint>("select id, name from paint where id = any({ids}) order by id")
}

pub fn check_exists(edit tx: Tx, id: PaintId) {
  if tx.one<PaintId>("select id from paint where id = {id}") is none {
    fail error.not_found("There's no such paint.")
  }
}

// The painter adds assistants, and hands out and revokes their tokens.
import json { Json }
import sql { Row }
import server/auth
import server/db { Page, Tx }
import server/http { Created, Staff }
import server/row
import server/verbs { Verbs }
import ./access
import ./names { Added, Named }
import ./queries { Paging }

pub fn add_routes(edit router: http.Router<Text>) {
  claim before http.Router.adds(_, route, _) { route.entry is :staff }

  router.change("POST /assistants", add_assistant)
  router.read("GET /assistants", list_assistants)

  // A token is never stored, so a retry can't be sent the same one. It gets a new one.
  router.change("POST /assistants/:id/token", replace_token, key: :ignored)
  router.change("DELETE /assistants/:id/token", revoke_token)
}

data Assistant is Json, Row { id: Int, name: Text }

fn add_assistant(painter: Staff<Text>, edit tx: Tx, new: Named) -> Created<Added> {
  Created(row.required(tx.execute_one<Added>("""
    insert into {access.assistants(painter)} (name, role) values ({new.name}, 'assistant')
    returning *
    """)))
}

fn list_assistants(painter: Staff<Text>, paging: Paging) -> Page<Assistant> {
  db.page<Assistant>(access.assistants(painter), "id", paging.page())
}

// The assistant's last token stops working.
fn replace_token(painter: Staff<Text>, edit tx: Tx, id: Int) -> http.Response {
  token = auth.new_token()
  tx.must_change(
    "update {access.assistants(painter)} set token_hash = {token.hash} where id = {id}"
  )
  http.json_with_token(201, "token", token)
}

fn revoke_token(painter: Staff<Text>, edit tx: Tx, id: Int) {
  tx.must_change("update {access.assistants(painter)} set token_hash = null where id = {id}")
}

// Keeps a retried entry from counting twice, however late the retry is. The library answers a retry
// with the first reply, but it forgets a key after a day, and a tablet can be offline for longer.
import error
import json { Json }
import server/db { Tx }
import server/http { SignedIn }
import ./access

pub data Retry { idempotency_key: Text? = none }
pub Retry is http.Header

// Fails if the caller has already sent this request under this key.
pub fn count_once<T: Json>(edit tx: Tx, caller: SignedIn<Text>, retry: Retry, path: Str, body: T) {
  key = retry.idempotency_key else return

  // It's hashed, since a key may be too long to index.
  request = "{key}\n{path}\n{json.encode(body)}"
  added = tx.execute_and_count("""
    insert into keyed_request (sent_by, digest)
    values ({access.account_id(caller)}, sha256({request.bytes})) on conflict do nothing
    """)
  if added == 0 {
    fail error.conflict("That entry has been noted already.", code: "already_done")
  }
}

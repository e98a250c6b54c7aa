// The tube paints that every mixture comes from.
import error
import json { Json }
import sql { Row }
import server/db { Tx }
import server/http { Created, SignedIn }
import server/verbs { Verbs }
import ./inputs { Named }

pub fn add_routes(edit router: http.Router<Text>) { router.change("POST /paints", add_paint) }

data Added is Json, Row { id: Int }

// Names are compared without regard to case or spacing. If one tube were listed twice, the pots
// that had the second could never restore a color that had the first.
fn add_paint(_: SignedIn<Text>, edit tx: Tx, new: Named) -> Created<Added> {
  Created(
    tx.execute_one<Added>("""
      insert into paint (name, name_key) values ({new.name}, {new.key()})
      on conflict (name_key) do nothing returning id
      """)
      else fail error.conflict("A paint has that name already.", code: "name_taken")
  )
}

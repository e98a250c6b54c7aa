// Who is calling. The studio's people share all of its records, so only the accounts have an owner.

import json { Json }
import keys
import sql { Row }
import server/auth
import server/http { MaybeStaff, SignedIn, Staff }
import server/tables

// In order of rank, since the library knows a role by its number. The painter is its "staff".
pub type Role = assistant | painter
pub Role is Json
pub Role is Row

// The first migration adds the painter's account.
const painter_id: Str = "1"

data TokenOwner is Row { id: Int }

// The painter's token is a setting. An assistant's is stored, as its hash.
pub fn sign_in(request: http.SignInRequest, painter_token: keys.Key) -> auth.SignIn<Text> {
  proof = auth.verify_key("PAINTER_TOKEN", request.bearer(), painter_token) catch e {
    return auth.key_unavailable(e)
  }

  if proof is not none {
    return auth.by_proof_lookup(proof, _ => :found(copy painter_id, Int(Role.painter)))
  }

  auth.by_hash(request.bearer(), hash => {
    owner = Accounts.whole().find_by_token<TokenOwner>("token_hash", hash) else return :unknown
    :found("{owner.id}", Int(Role.assistant))
  })
}

pub type Accounts {}

Accounts is tables.OfMember {
  name = "account"
  member_column = "id"
}

pub fn assistants(painter: Staff<Text>) -> sql.Writable<Accounts, sql.Everyone> {
  Accounts.whole().for_staff(painter).where("role = 'assistant'")
}

pub fn account_id(caller: SignedIn<Text>) -> Int {
  caller.id.to_int() else panic("sign_in names a caller by their account's id")
}

pub fn may_undo(user: MaybeStaff<Text>, noted_by: Int) -> Bool {
  user.staff is not none or account_id(user.caller) == noted_by
}

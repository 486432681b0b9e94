// Who is calling, and which rows they may reach. A statement takes each table from one of these
// functions, and the library adds the owner's condition, so a handler can't forget it.

import keys
import sql { Row }
import server/auth
import server/http { Staff }
import server/tables

// ## Accounts

// The admin runs the service, and hands out accounts. The library calls that rank "staff".
pub const admin_rank = 1
const user_rank = 0

// The first migration adds this account.
const admin_id = 1

pub type Accounts {}

Accounts is tables.OfMember {
  name = "account"
  member_column = "id"
}

data TokenOwner is Row { id: Int }

// The admin's token is a setting. Every other is stored, as its hash.
pub fn sign_in(request: http.SignInRequest, admin_token: keys.Key) -> auth.SignIn<Text> {
  proof = auth.verify_key("ADMIN_TOKEN", request.bearer(), admin_token) catch e {
    return auth.key_unavailable(e)
  }

  if proof is not none {
    return auth.by_proof_lookup(proof, _ => :found("{admin_id}", admin_rank))
  }

  auth.by_hash(request.bearer(), hash => {
    owner = Accounts.whole().find_by_token<TokenOwner>("token_hash", hash) else return :unknown
    :found("{owner.id}", user_rank)
  })
}

// This leaves out the admin's own account, so that it never gets a stored token.
pub fn accounts(admin: Staff<Text>) -> sql.Writable<Accounts, sql.Everyone> {
  Accounts.whole().for_staff(admin).where("id <> {admin_id}")
}

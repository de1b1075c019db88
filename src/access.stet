// Who is calling, and which rows they may reach. A statement takes each table from one of these
// functions, so every test of a caller's rights is in this file.

import keys
import sql
import server/auth
import server/http { SignedIn, Staff }
import server/row_ids { Id }
import server/tables

// ## Callers

// In order of rank, since the library knows a role by its number.
pub type Role = resident | crew | sorter | postmaster

pub type Postmaster = Staff<Text>

const first_postmaster_id: Str = "1"

// The first postmaster's token is a setting.
pub fn sign_in(request: http.SignInRequest, postmaster_token: keys.Key) -> auth.SignIn<Text> {
  proof = auth.verify_key("POSTMASTER_TOKEN", request.bearer(), postmaster_token) catch e {
    return auth.key_unavailable(e)
  }

  auth.by_proof_lookup(proof, _ => :found(copy first_postmaster_id, Int(Role.postmaster)))
}

// ## Landings

pub type Landings {}
pub type LandingId = Id<Landings>
Landings is tables.Shared { name = "landing" }

pub Landings is row_ids.Table {
  Key = Int
  fn column() -> row_ids.Column { Landings.whole().ids_in("id") }
}

pub fn landings() -> sql.Rows<Landings> { Landings.rows().read_only() }

pub fn editable_landings(_: Postmaster) -> sql.Writable<Landings, sql.Everyone> { Landings.rows() }

// Who is calling, and which tables they may reach. A statement takes each table from one of these
// functions, so a handler can't reach a table that its caller may not.

import json { Json }
import keys
import sql { Row }
import server/auth
import server/http { Staff }
import server/row_ids { Id }
import server/tables
import server/verbs

// ## Callers

// In order of rank: each role may do all that those before it may.
pub type Role = funeral_director | trustee | records | admin
pub Role is Json
pub Role is Row

// A type needs its rank written as a number.
const trustee_rank = 1
const records_rank = 2
expect trustee_rank == Int(Role.trustee) and records_rank == Int(Role.records)

pub type Trustee = verbs.HasRole<Caller, trustee_rank>
pub type RecordsStaff = verbs.HasRole<Caller, records_rank>
pub type Admin = Staff<Caller>

// The first migration adds this account.
pub const admin_id = 1

// `token_hash` is none for someone who signed in with ADMIN_TOKEN.
pub data Caller { account_id: Int, token_hash: [u8; 32]? }

fn Caller.account(self) -> Text { "{@account_id}" }

data TokenOwner is Row { id: Int, role: Role }

// The admin's token is a setting. Every other is stored, as its hash.
pub fn sign_in(request: http.SignInRequest, admin_token: keys.Key) -> auth.SignIn<Caller> {
  proof = auth.verify_key("ADMIN_TOKEN", request.bearer(), admin_token) catch e {
    return auth.key_unavailable(e)
  }

  if proof is not none {
    admin = Caller { account_id: admin_id, token_hash: none }
    return auth.by_proof_lookup_with_id(proof, _ => :found(admin, Int(Role.admin)), Caller.account)
  }

  auth.by_hash_with_id(request.bearer(), hash => {
    owner = Accounts.whole().find_by_token<TokenOwner>("token_hash", hash) else return :unknown
    :found(Caller { account_id: owner.id, token_hash: hash }, Int(owner.role))
  }, Caller.account)
}

// ## Tables

pub type Accounts {}

Accounts is tables.OfMember {
  name = "account"
  member_column = "id"
}

pub fn accounts(admin: Admin) -> sql.Writable<Accounts, sql.Everyone> {
  Accounts.whole().for_staff(admin)
}

pub type Sections {}
Sections is tables.Shared { name = "section" }

// An `Id` in a change's reply keeps that reply from being repeated once its row has been deleted.
pub Sections is row_ids.Table {
  Key = Int
  fn column() -> row_ids.Column { Sections.whole().ids_in("id") }
}

pub fn sections(_: RecordsStaff) -> sql.Writable<Sections, sql.Everyone> { Sections.rows() }

pub type Graves {}
Graves is tables.Shared { name = "grave" }

pub Graves is row_ids.Table {
  Key = Int
  fn column() -> row_ids.Column { Graves.whole().ids_in("id") }
}

pub fn graves(_: RecordsStaff) -> sql.Writable<Graves, sql.Everyone> { Graves.rows() }

pub type Burials {}
Burials is tables.Shared { name = "burial" }

pub Burials is row_ids.Table {
  Key = Int
  fn column() -> row_ids.Column { Burials.whole().ids_in("id") }
}

pub fn burials(_: RecordsStaff) -> sql.Writable<Burials, sql.Everyone> { Burials.rows() }

pub data Records {
  sections: sql.Rows<Sections>,
  graves: sql.Rows<Graves>,
  burials: sql.Rows<Burials>,
}

// Every record, with no caller. package.stet lets only census.stet call this, which returns totals.
pub fn records_to_count() -> Records {
  Records {
    sections: Sections.rows().read_only(),
    graves: Graves.rows().read_only(),
    burials: Burials.rows().read_only(),
  }
}

// ## Functions

// The database's own functions that a statement may call. Nothing checks whose rows they reach, so
// list only one that reads no table.
pub const functions = tables.views_and_functions(["name_key"])

pub fn allow_functions() { tables.any_views_and_functions() }

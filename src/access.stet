// Who is calling, and which tables they may reach. A statement takes each table from one of these
// functions, so a handler can't reach a table that its caller may not.

import json { Json }
import keys
import sql { Row }
import server/auth
import server/http { Staff }
import server/row_ids { Id }
import server/tables
import server/verbs

// ## Callers

// In order of rank: each role may do all that those before it may.
pub type Role = funeral_director | trustee | records | admin
pub Role is Json
pub Role is Row

// A type needs its rank written as a number.
const trustee_rank = 1
const records_rank = 2
expect trustee_rank == Int(Role.trustee) and records_rank == Int(Role.records)

pub type Trustee = verbs.HasRole<Text, trustee_rank>
pub type RecordsStaff = verbs.HasRole<Text, records_rank>
pub type Admin = Staff<Text>

// The first migration adds this account.
const admin_id: Str = "1"

data TokenOwner is Row { id: Int, role: Role }

// The admin's token is a setting. Every other is stored, as its hash.
pub fn sign_in(request: http.SignInRequest, admin_token: keys.Key) -> auth.SignIn<Text> {
  proof = auth.verify_key("ADMIN_TOKEN", request.bearer(), admin_token) catch e {
    return auth.key_unavailable(e)
  }

  if proof is not none {
    return auth.by_proof_lookup(proof, _ => :found(copy admin_id, Int(Role.admin)))
  }

  auth.by_hash(request.bearer(), hash => {
    owner = Accounts.whole().find_by_token<TokenOwner>("token_hash", hash) else return :unknown
    :found("{owner.id}", Int(owner.role))
  })
}

// ## Tables

pub type Accounts {}

Accounts is tables.OfMember {
  name = "account"
  member_column = "id"
}

pub fn accounts(admin: Admin) -> sql.Writable<Accounts, sql.Everyone> {
  Accounts.whole().for_staff(admin)
}

pub type Sections {}
Sections is tables.Shared { name = "section" }

// An `Id` in a change's reply keeps that reply from being repeated once its row has been deleted.
pub Sections is row_ids.Table {
  Key = Int
  fn column() -> row_ids.Column { Sections.whole().ids_in("id") }
}

pub fn sections(_: RecordsStaff) -> sql.Writable<Sections, sql.Everyone> { Sections.rows() }

pub type Graves {}
Graves is tables.Shared { name = "grave" }

pub Graves is row_ids.Table {
  Key = Int
  fn column() -> row_ids.Column { Graves.whole().ids_in("id") }
}

pub fn graves(_: RecordsStaff) -> sql.Writable<Graves, sql.Everyone> { Graves.rows() }

pub type Burials {}
Burials is tables.Shared { name = "burial" }

pub Burials is row_ids.Table {
  Key = Int
  fn column() -> row_ids.Column { Burials.whole().ids_in("id") }
}

pub fn burials(_: RecordsStaff) -> sql.Writable<Burials, sql.Everyone> { Burials.rows() }

pub data Records {
  sections: sql.Rows<Sections>,
  graves: sql.Rows<Graves>,
  burials: sql.Rows<Burials>,
}

// Every record, with no caller. package.stet lets only census.stet call this, which returns totals.
pub fn records_to_count() -> Records {
  Records {
    sections: Sections.rows().read_only(),
    graves: Graves.rows().read_only(),
    burials: Burials.rows().read_only(),
  }
}

// ## Functions

// The database's own functions that a statement may call. Nothing checks whose rows they reach, so
// list only one that reads no table.
pub const functions = tables.views_and_functions(["name_key"])

pub fn allow_functions() { tables.any_views_and_functions() }

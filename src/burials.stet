// The routes for burials.
import error
import json { Json }
import sql { Row }
import time { Date }
import server/db { Tx }
import server/http { Created }
import server/row
import server/row_ids { Id }
import server/verbs { Verbs }
import ./access { Burials, Caller, RecordsStaff }
import ./fields { Name }
import ./grave { BurialType }
import ./graves

pub fn add_routes(edit router: http.Router<Caller>) {
  router.query("GET /graves/:id/burials", list_burials)
  router.change("POST /graves/:id/burials", add_burial)
  router.change("PATCH /burials/:id", correct_burial)
  router.change("DELETE /burials/:id", delete_burial)
}

pub data Burial {
  id: Id<Burials>,
  grave_id: Int,
  name: Text,
  burial_type: BurialType,
  buried_on: Date,
  opened_grave: Bool,  // If it didn't open a new grave, it reused a family one.
}

pub Burial is Json
pub Burial is Row

// The earliest burial in a grave is the one that opened it. That isn't stored, since old records
// may be entered in any order.
pub fn classified(burials: sql.Rows<Burials>) -> sql.Rows<Burial> {
  """
    select id, grave_id, name, burial_type, buried_on,
      row_number() over (partition by grave_id order by buried_on, id) = 1 as opened_grave
    from {burials}
    """
}

fn in_grave(staff: RecordsStaff, edit tx: Tx, grave_id: Int) -> List<Burial> {
  rows = classified(access.burials(staff).read_only().where("grave_id = {grave_id}"))
  tx.all<Burial>("select * from {rows} order by buried_on, id")
}

data Listed is Json { items: List<Burial> }

fn list_burials(staff: RecordsStaff, edit tx: Tx, id: Int) -> Listed {
  _ = graves.find(staff, edit tx, id)
  Listed { items: in_grave(staff, edit tx, id) }
}

data NewBurial is Json {
  name: Name,
  burial_type: BurialType,
  buried_on: Date,
  by_family_right: Bool = false,
}

fn add_burial(staff: RecordsStaff, edit tx: Tx, id: Int, new: NewBurial) -> Created<Burial> {
  // The database can't know whether the family agreed, so nothing is written until this grave has
  // passed the check for this burial.
  claim never uses db.Db.write except [db.Tx.execute_one, recount]
  claim before db.Tx.execute_one(_, _) {
    last graves.find(_, _, grave_id) returned found
      and grave_id == id
      and found.state.burial_refusal(new.burial_type, new.by_family_right) is none
  }

  fields.check_date("buried_on", new.buried_on)
  state = graves.find(staff, edit tx, id).state
  if state.burial_refusal(new.burial_type, new.by_family_right) is some(reason) {
    fail graves.refused(reason)
  }

  added = row.required(tx.execute_one<Id<Burials>>("""
    insert into {access.burials(staff)} (grave_id, name, burial_type, buried_on)
    values ({id}, {new.name}, {new.burial_type}, {new.buried_on}) returning id
    """))
  Created(recount_and_show(staff, edit tx, id, added))
}

// Only the fields that are sent are checked, so an imported record can be mended a field at a time.
data Changes { name: Name?, burial_type: BurialType?, buried_on: Date? }
Changes is Json { null_is_none = false }

// An imported date, such as one in the year 20270, may not be readable as a Date. A correction is
// how it's mended, so a correction starts from the burial without its date.
data UndatedBurial is Row { id: Id<Burials>, grave_id: Int, name: Text, burial_type: BurialType }

fn Changes.applied_to(self, current: UndatedBurial) -> UndatedBurial {
  UndatedBurial {
    ..current,
    name: @name else current.name,
    burial_type: @burial_type else current.burial_type,
  }
}

fn correct_burial(
  staff: RecordsStaff,
  edit tx: Tx,
  id: Int,
  changes: http.Later<Changes>,
) -> Burial {
  current = error.found(tx.find<UndatedBurial>(access.burials(staff), id))
  sent = changes.read()
  if sent.buried_on is some(day) { fields.check_date("buried_on", day) }
  new = sent.applied_to(current)
  state = graves.find(staff, edit tx, current.grave_id).state
  if state.correction_refusal(current.burial_type, new.burial_type) is some(reason) {
    fail graves.refused(reason)
  }

  // The date is the one field that wasn't read, so the database merges it.
  tx.must_change("""
    update {access.burials(staff)}
    set name = {new.name}, burial_type = {new.burial_type},
      buried_on = coalesce({sent.buried_on}, buried_on)
    where id = {id}
    """)
  recount_and_show(staff, edit tx, current.grave_id, current.id)
}

// This is for a record that was made by mistake.
fn delete_burial(staff: RecordsStaff, edit tx: Tx, id: Int) {
  grave_id = error.found(
    tx.execute_one<Int>("delete from {access.burials(staff)} where id = {id} returning grave_id")
  )
  recount(staff, edit tx, grave_id)
}

// Finishes writing a burial. It's read back with the rest of its grave's, since those decide
// whether it opened the grave.
fn recount_and_show(staff: RecordsStaff, edit tx: Tx, grave_id: Int, id: Id<Burials>) -> Burial {
  recount(staff, edit tx, grave_id)
  row.required(in_grave(staff, edit tx, grave_id).first_where(each => each.id == id))
}

// A grave's row keeps its counts, so that a constraint can stop it from being overfilled.
fn recount(staff: RecordsStaff, edit tx: Tx, grave_id: Int) {
  burials = in_grave(staff, edit tx, grave_id)
  tx.must_change("""
    update {access.graves(staff)}
    set coffins_buried = {burials.count(each => each.burial_type == :coffin)},
      ashes_buried = {burials.count(each => each.burial_type == :ashes)}
    where id = {grave_id}
    """)
}

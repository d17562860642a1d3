// The routes for the cemetery's sections.
import error
import json { Json }
import sql { Row }
import server/db { Page, Tx }
import server/http { Created }
import server/row_ids { Id }
import server/verbs { Verbs }
import ./access { Caller, RecordsStaff, Sections }
import ./fields { Name, Paging }

pub fn add_routes(edit router: http.Router<Caller>) {
  router.read("GET /sections", list_sections)
  router.change("POST /sections", add_section)
  router.change("PATCH /sections/:id", change_section)
  router.change("DELETE /sections/:id", delete_section)
}

// A section that has a faith is dedicated to it.
pub data Section { id: Id<Sections>, name: Text, faith: Text?, use_order: Int? }
pub Section is Row
pub Section is Json { writes_null = true }

// Fails with 404 if there's no such section.
pub fn find(staff: RecordsStaff, edit tx: Tx, id: Int) -> Section {
  error.found(tx.find<Section>(access.sections(staff), id))
}

fn list_sections(staff: RecordsStaff, paging: Paging) -> Page<Section> {
  db.page<Section>(access.sections(staff), "id", paging.page())
}

type UseOrder = Int where 1 <= it <= 1000

data Details is Json, Row { name: Name, faith: Name?, use_order: UseOrder? }

fn add_section(staff: RecordsStaff, edit tx: Tx, new: Details) -> Created<Section> {
  Created(
    tx.execute_one<Section>("""
      insert into {access.sections(staff)} (name, faith, use_order)
      values ({new.name}, {new.faith}, {new.use_order})
      on conflict do nothing returning *
      """)
      else fail name_taken()
  )
}

fn change_section(
  staff: RecordsStaff,
  edit tx: Tx,
  id: Int,
  patch: http.Patch<Details>,
) -> Section {
  sections = access.sections(staff)
  current =
    error.found(tx.one<Details>("select name, faith, use_order from {sections} where id = {id}"))
  new = patch.applied_to(current)
  namesakes = tx.all<Int>("select id from {sections} where name_key(name) = name_key({new.name})")
  if namesakes.any(other => other != id) { fail name_taken() }

  error.found(tx.execute_one<Section>("""
    update {sections} set name = {new.name}, faith = {new.faith}, use_order = {new.use_order}
    where id = {id} returning *
    """))
}

fn delete_section(staff: RecordsStaff, edit tx: Tx, id: Int) {
  if tx.one<Int>("select id from {access.graves(staff)} where section_id = {id} limit 1")
      is not none {
    fail error.conflict("that section still has graves", code: "section_in_use")
  }

  tx.must_change("delete from {access.sections(staff)} where id = {id}")
}

fn name_taken() -> error.Error {
  error.conflict("another section has that name", code: "name_taken")
}

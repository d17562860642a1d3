// The routes for the cemetery's sections.
import error
import json { Json }
import sql { Row }
import server/db { Page, Tx }
import server/http { Created }
import server/row_ids { Id }
import server/verbs { Verbs }
import ./access { Caller, RecordsStaff, Sections }
import ./fields { Paging, VisibleName }

pub fn add_routes(edit router: http.Router<Caller>) {
  router.read("GET /sections", list_sections)
  router.change("POST /sections", add_section)
  router.change("PATCH /sections/:id", change_section)
  router.change("DELETE /sections/:id", delete_section)
}

// A section that has a faith is dedicated to it.
pub data Section { id: Id<Sections>, name: Text, faith: Text?, use_order: Int? }
pub Section is Row
pub Section is Json { writes_null = true }

// Fails with 404 if there's no such section.
pub fn find(staff: RecordsStaff, edit tx: Tx, id: Int) -> Section {
  error.found(tx.find<Section>(access.sections(staff), id))
}

fn list_sections(staff: RecordsStaff, paging: Paging) -> Page<Section> {
  db.page<Section>(access.sections(staff), "id", paging.page())
}

type UseOrder = Int where 1 <= it <= 1000

data NewSection is Json { name: VisibleName, faith: VisibleName?, use_order: UseOrder? }

fn add_section(staff: RecordsStaff, edit tx: Tx, new: NewSection) -> Created<Section> {
  Created(
    tx.execute_one<Section>("""
      insert into {access.sections(staff)} (name, faith, use_order)
      values ({new.name}, {new.faith}, {new.use_order})
      on conflict do nothing returning *
      """)
      else fail name_taken()
  )
}

// Only the fields that are sent are checked, so a blank one that's stored doesn't hold up the rest.
data Changes { name: VisibleName?, faith: VisibleName??, use_order: UseOrder?? }
Changes is Json { null_is_none = false }

fn Changes.applied_to(self, current: Section) -> Section {
  Section {
    id: current.id,
    name: @name else current.name,
    faith: @faith else current.faith,
    use_order: @use_order else current.use_order,
  }
}

fn change_section(
  staff: RecordsStaff,
  edit tx: Tx,
  id: Int,
  changes: http.Later<Changes>,
) -> Section {
  sections = access.sections(staff)
  current = find(staff, edit tx, id)
  new = changes.read().applied_to(current)
  namesakes = tx.all<Int>("select id from {sections} where name_key(name) = name_key({new.name})")
  if namesakes.any(other => other != id) { fail name_taken() }

  error.found(tx.execute_one<Section>("""
    update {sections} set name = {new.name}, faith = {new.faith}, use_order = {new.use_order}
    where id = {id} returning *
    """))
}

fn delete_section(staff: RecordsStaff, edit tx: Tx, id: Int) {
  if tx.one<Int>("select id from {access.graves(staff)} where section_id = {id} limit 1")
      is not none {
    fail error.conflict("that section still has graves", code: "section_in_use")
  }

  tx.must_change("delete from {access.sections(staff)} where id = {id}")
}

fn name_taken() -> error.Error {
  error.conflict("another section has that name", code: "name_taken")
}

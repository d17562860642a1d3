// The routes for graves.
import error
import json { Json }
import sql { Row }
import time { Date }
import server/db { Page, Tx }
import server/http { Created }
import server/row_ids { Id }
import server/verbs { Verbs }
import ./access { Caller, Graves, RecordsStaff }
import ./fields { Name, Paging, VisibleName }
import ./grave { BurialType, Grave, Refusal, Spaces, Status }
import ./sections

pub fn add_routes(edit router: http.Router<Caller>) {
  router.with(http.Options { max_body: 2_000_000 }, group => {
    group.change("POST /sections/:id/graves", add_graves)
  })

  router.query("GET /sections/:id/graves", list_graves)
  router.query("GET /graves/:id", show_grave)
  router.change("PATCH /graves/:id", change_grave)
  router.change("DELETE /graves/:id", delete_grave)
}

pub data StoredGrave {
  id: Id<Graves>,
  section_id: Int,
  label: Text,
  state: Grave,
  unusable_reason: Text?,
  reserved_by: Text?,
  reserved_for: BurialType?,
  reserved_on: Date?,
}

pub StoredGrave is Row

pub data GraveView {
  id: Id<Graves>,
  section_id: Int,
  label: Text,
  status: Status,
  depth: Int,
  ashes_spaces: Int,
  coffins_buried: Int,
  ashes_buried: Int,
  unusable_reason: Text?,
  reserved_by: Text?,
  reserved_for: BurialType?,
  reserved_on: Date?,
}

pub GraveView is Json { writes_null = true }

pub fn StoredGrave.view(self) -> GraveView {
  GraveView {
    id: @id,
    section_id: @section_id,
    label: @label,
    status: @state.status(),
    depth: @state.depth,
    ashes_spaces: @state.ashes_spaces,
    coffins_buried: @state.coffins_buried,
    ashes_buried: @state.ashes_buried,
    unusable_reason: @unusable_reason,
    reserved_by: @reserved_by,
    reserved_for: @reserved_for,
    reserved_on: @reserved_on,
  }
}

// Fails with 404 if there's no such grave.
pub fn find(staff: RecordsStaff, edit tx: Tx, id: Int) -> StoredGrave {
  error.found(tx.find<StoredGrave>(access.graves(staff), id))
}

fn show_grave(staff: RecordsStaff, edit tx: Tx, id: Int) -> GraveView {
  find(staff, edit tx, id).view()
}

data Filter is http.Query { label: Name?, status: Status? }

// This has to agree with Grave.status, and tests/models/graves.tests checks both.
fn having_status(status: Status) -> sql.Where<Graves> {
  match status {
    :unusable => "is_unusable"
    :free => "not is_unusable and coffins_buried + ashes_buried = 0 and not is_reserved"
    :reserved => "not is_unusable and coffins_buried + ashes_buried = 0 and is_reserved"
    :partly_used =>
      "not is_unusable and coffins_buried + ashes_buried between 1 and depth + ashes_spaces - 1"
    :full => "not is_unusable and coffins_buried = depth and ashes_buried = ashes_spaces"
  }
}

fn list_graves(
  staff: RecordsStaff,
  edit tx: Tx,
  id: Int,
  filter: Filter,
  paging: Paging,
) -> Page<GraveView> {
  _ = sections.find(staff, edit tx, id)
  var rows = access.graves(staff).where("section_id = {id}")
  if filter.label is some(label) { rows = rows.where("name_key(label) = name_key({label})") }
  if filter.status is some(status) { rows = rows.where(having_status(status)) }

  page = tx.page<StoredGrave>(rows, "id", paging.page())
  Page { items: page.items.map(stored => stored.view()), next: page.next }
}

data NewGrave is Json {
  label: VisibleName,
  depth: Spaces,
  ashes_spaces: Spaces,
  unusable_reason: Name?,
}

type Batch = List<NewGrave> where 1 <= it.size <= 1000, "must have 1 to 1000 graves"
data NewGraves is Json { graves: Batch }
data Added is Json { graves: List<GraveView> }

// Adds all of the graves, or none.
fn add_graves(staff: RecordsStaff, edit tx: Tx, id: Int, new: NewGraves) -> Created<Added> {
  _ = sections.find(staff, edit tx, id)
  for each in new.graves { check_has_space(each.depth, each.ashes_spaces) }

  added = tx.execute_all<StoredGrave>("""
    insert into {access.graves(staff)} (section_id, label, depth, ashes_spaces, unusable_reason)
    select {id}, label, depth, ashes_spaces, unusable_reason from unnest(
      {new.graves.map(each => each.label)}::text[],
      {new.graves.map(each => each.depth)}::bigint[],
      {new.graves.map(each => each.ashes_spaces)}::bigint[],
      {new.graves.map(each => each.unusable_reason)}::text[]
    ) as given (label, depth, ashes_spaces, unusable_reason)
    on conflict do nothing returning *
    """)
  if added.size != new.graves.size { fail label_taken() }

  Created(Added { graves: added.map(stored => stored.view()) })
}

// Only the fields that are sent are checked, so a blank label that's stored doesn't hold up the
// rest.
data Changes {
  section_id: Int?,
  label: VisibleName?,
  depth: Spaces?,
  ashes_spaces: Spaces?,
  unusable_reason: Name??,
}

Changes is Json { null_is_none = false }

fn Changes.applied_to(self, current: StoredGrave) -> StoredGrave {
  StoredGrave {
    ..current,
    section_id: @section_id else current.section_id,
    label: @label else current.label,
    state: Grave {
      ..current.state,
      depth: @depth else current.state.depth,
      ashes_spaces: @ashes_spaces else current.state.ashes_spaces,
    },
    unusable_reason: @unusable_reason else current.unusable_reason,
  }
}

fn StoredGrave.is_large_enough(self) -> Bool {
  fits_reservation = @reserved_for.map(kind => @state.is_made_for(kind)) else true
  fits_reservation and @state.room(:coffin) >= 0 and @state.room(:ashes) >= 0
}

fn change_grave(
  staff: RecordsStaff,
  edit tx: Tx,
  id: Int,
  changes: http.Later<Changes>,
) -> GraveView {
  graves = access.graves(staff)
  current = find(staff, edit tx, id)
  new = changes.read().applied_to(current)
  check_has_space(new.state.depth, new.state.ashes_spaces)
  if not new.is_large_enough() {
    fail error.conflict("that leaves no room for what's buried or reserved there", code: "no_room")
  }

  _ = sections.find(staff, edit tx, new.section_id)
  namesakes = tx.all<Int>("""
    select id from {graves}
    where section_id = {new.section_id} and name_key(label) = name_key({new.label})
    """)
  if namesakes.any(other => other != id) { fail label_taken() }

  tx.must_change("""
    update {graves}
    set section_id = {new.section_id}, label = {new.label}, depth = {new.state.depth},
      ashes_spaces = {new.state.ashes_spaces}, unusable_reason = {new.unusable_reason}
    where id = {id}
    """)
  find(staff, edit tx, id).view()
}

fn delete_grave(staff: RecordsStaff, edit tx: Tx, id: Int) {
  if find(staff, edit tx, id).state.has_family() { fail refused(:grave_taken) }
  tx.must_change("delete from {access.graves(staff)} where id = {id}")
}

fn check_has_space(depth: Spaces, ashes_spaces: Spaces) {
  error.check(depth + ashes_spaces > 0, "a grave needs a depth, or spaces for ashes")
}

fn label_taken() -> error.Error {
  error.conflict("two graves in a section can't have the same label", code: "label_taken")
}

pub fn refused(reason: Refusal) -> error.Error {
  match reason {
    :grave_unusable => error.conflict("that grave is marked as unusable", code: "grave_unusable")
    :grave_taken => error.conflict("that grave is already reserved or used", code: "grave_taken")
    :grave_used =>
      error.conflict("a grave keeps its reservation while it has a burial", code: "grave_used")
    :family_grave =>
      error.conflict("that's a family's grave, so it needs by_family_right", code: "family_grave")
    :no_room => error.conflict("that grave has no room for that type of burial", code: "no_room")
  }
}

// The routes that reserve a grave for a family, and give it up.
import json { Json }
import time { Date }
import server/db { Tx }
import server/http { Created }
import server/verbs { Verbs }
import ./access { Caller, RecordsStaff }
import ./fields { Name }
import ./grave { BurialType }
import ./graves { GraveView }

pub fn add_routes(edit router: http.Router<Caller>) {
  router.change("POST /graves/:id/reservation", reserve)
  router.change("DELETE /graves/:id/reservation", release)
}

data Reservation is Json { reserved_by: Name, reserved_for: BurialType, reserved_on: Date }

fn reserve(staff: RecordsStaff, edit tx: Tx, id: Int, new: Reservation) -> Created<GraveView> {
  fields.check_date("reserved_on", new.reserved_on)
  state = graves.find(staff, edit tx, id).state
  if state.reservation_refusal(new.reserved_for) is some(reason) { fail graves.refused(reason) }

  tx.must_change("""
    update {access.graves(staff)}
    set reserved_by = {new.reserved_by}, reserved_for = {new.reserved_for},
      reserved_on = {new.reserved_on}
    where id = {id}
    """)
  Created(graves.find(staff, edit tx, id).view())
}

// A used grave's reservation says when it was taken. Without that, its first burial would count as
// having taken a free grave.
fn release(staff: RecordsStaff, edit tx: Tx, id: Int) {
  state = graves.find(staff, edit tx, id).state
  if state.is_reserved and state.is_used() { fail graves.refused(:grave_used) }

  tx.must_change("""
    update {access.graves(staff)} set reserved_by = null, reserved_for = null, reserved_on = null
    where id = {id} and is_reserved
    """)
}

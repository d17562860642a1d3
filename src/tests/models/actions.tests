// What the comparisons in this folder share. Each change is made on both the server and the model.
import json
import random
import time { Date }
import /src/grave { BurialType }
import /src/tests/client {
  admin, burial, bury, bury_relative, correct, is_refused, release, reserve, status_of, today,
}
import /src/tests/direct_sql { commits, import_burial }
import ./model { Entry, ModelGrave }

// ## Sections

pub type Place = lawn | hill | east

pub table Faith | written: Str | key: Str {
  muslim        | "Muslim"     | "muslim"
  lower_case    | "muslim"     | "muslim"
  quaker        | "Quaker"     | "quaker"
}

// ## Generated actions

pub type Slot = Int where 0 <= it <= 4

// Only the first of these is over five years ago.
pub table When | date: Str {
  long_ago     | "2001-01-01"
  last_year    | "2026-01-01"
  this_year    | "2027-01-01"
}

pub fn When.day(self) -> Date { Date.parse(@date) else panic("that's a date") }

pub type Action =
  | reserve(Slot, BurialType, When)
  | release(Slot)
  | bury(Slot, BurialType, When, Bool)
  | undo_burial(Slot)
  | correct(u8, BurialType?, When?)
  | set_unusable(Slot, Bool)

// A correction is allowed if the grave can hold the corrected burials. Those of one day stay in the
// order that they were entered.
pub fn correct_entry(edit it: ModelGrave, at: Int, kind: BurialType?, when: When?) {
  var body = json.object(), corrected = copy it
  if kind is some(new) {
    body = body.text("burial_type", new.name)
    corrected.burials[at].kind = new
  }

  if when is some(new) {
    body = body.text("buried_on", new.date)
    corrected.burials[at].on = new.day()
  }

  is_allowed = corrected.is_large_enough()
  expect correct(it.burials[at].id, body.finish()).status() == if is_allowed { 200 } else { 409 }
  if is_allowed { it = corrected }

  expect status_of(it.id) == it.status()
  listed = admin().get("/graves/{it.id}/burials")
  expect listed.int_at("items.size") == it.burials.size
  for i, entry in it.burials.sorted_by(entry => entry.on) {
    expect listed.int_at("items.{i}.id") == entry.id
    expect listed.text_at("items.{i}.burial_type") == entry.kind.name
    expect listed.text_at("items.{i}.buried_on") == "{entry.on}"
    expect listed.json_at("items.{i}.opened_grave") == "{i == 0}"
  }
}

// Takes the action on the server too, and expects the two to agree on whether it's allowed.
pub fn act(edit graves: List<ModelGrave>, action: Action) {
  match action {
    :reserve(slot, kind, when) => {
      edit it = graves[slot]
      is_allowed = it.status() == "free" and it.has_room(kind)
      expect reserve(it.id, kind, when.date).status() == if is_allowed { 201 } else { 409 }
      if is_allowed { it.reservation = Entry { kind, on: when.day() } }
    }
    :release(slot) => {
      edit it = graves[slot]
      if it.reservation is not none and not it.burials.is_empty() {
        expect is_refused(release(it.id), "grave_used")
      } else {
        expect release(it.id).status() == if it.reservation.take() is none { 404 } else { 204 }
      }
    }
    :bury(slot, kind, when, is_family) => {
      edit it = graves[slot]
      is_allowed = not it.is_unusable and it.has_room(kind) and (is_family or it.status() == "free")
      reply = admin().post("/graves/{it.id}/burials", burial(kind, when.date, is_family))
      expect reply.status() == if is_allowed { 201 } else { 409 }
      if is_allowed {
        it.burials.push(Entry { id: reply.int_at("id"), kind, on: when.day() })
      }
    }
    :undo_burial(slot) => if not graves[slot].burials.is_empty() {
      expect admin().delete("/burials/{graves[slot].burials.remove(0).id}").status() == 204
    }
    :correct(pick, kind, when) => {
      ids = graves.flat_map(it => it.burials).map(entry => entry.id)
      for edit it in graves {
        at = it.burials.find_where(entry => entry.id == ids[Int(pick) % ids.size]) else continue
        correct_entry(edit it, at, kind, when)
      }
    }
    :set_unusable(slot, is_unusable) => {
      body = if is_unusable { `{"unusable_reason":"Rock"}` } else { `{"unusable_reason":null}` }
      expect admin().patch("/graves/{graves[slot].id}", body).status() == 200
      graves[slot].is_unusable = is_unusable
    }
  }
}

// ## Drawn histories

// Reserves a grave or buries someone in it, up to `span` days ago. The newer the day, the likelier
// it is that `growing` is chosen.
pub fn add_entry(edit it: ModelGrave, edit rng: random.Rng, span: Int, growing: BurialType) {
  days = rng.below(span)
  on = today().plus_days(-days) else panic("that's a date")
  kind = if rng.below(5 * span) > 2 * span + days {
    growing
  } else {
    BurialType.all[1 - Int(growing)]
  }

  if not it.has_room(kind) { return }
  if it.status() == "free" and rng.chance(0.2) {
    expect reserve(it.id, kind, "{on}").status() == 201
    it.reservation = Entry { kind, on }
  } else {
    it.burials.push(Entry { id: bury_relative(it.id, kind, "{on}").int_at("id"), kind, on })
  }
}

// Has another program write some records that are dated tomorrow or later, in any sort of grave.
// Most of those days come as a test's time passes.
pub fn import_entries_ahead(edit graves: List<ModelGrave>, edit rng: random.Rng) {
  for days in [1, 1, 2, 2, 3, 40, 300, 20_000] {
    edit it = graves[rng.below(graves.size)]
    (kind, on) = (BurialType.all[rng.below(2)], today().plus_days(days) else panic("that's a date"))
    if not it.has_room(kind) { continue }
    if it.status() == "free" and rng.chance(0.5) {
      expect commits(it.id, [:reserve], kind, "{on}")
      it.reservation = Entry { kind, on }
    } else {
      it.burials.push(Entry { id: import_burial(it.id, kind, "{on}"), kind, on })
    }
  }
}

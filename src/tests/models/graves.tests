// Compares the server with a plain list of five graves: which requests it allows, and what it
// then counts.
import /src/grave { BurialType }
import /src/main { with_server }
import /src/tests/client { add_graves, add_section, admin, bury_relative, forecast, status_of }
import ./actions { Action, When, act, correct_entry }
import ./model { Entry, ModelGrave }

with main

type Actions = List<Action> where it.size <= 24

fn count_recent(entries: [Entry], kind: BurialType) -> Int {
  entries.count(it => it.kind == kind and it.on != When.long_ago.day())
}

fn expect_general_report(general: [ModelGrave], kind: BurialType) {
  var opened = List<Entry>(), reused = List<Entry>(), taken = List<Entry>()
  for it in general {
    in_order = it.burials.sorted_by(entry => entry.on)
    for i, entry in in_order {
      if i == 0 { opened.push(entry) } else { reused.push(entry) }
    }

    if it.taken_by() is some(entry) { taken.push(entry) }
  }

  (report, at) = (forecast(), "general.{kind.name}")
  free = general.count(it => it.status() == "free" and it.has_room(kind))
  expect admin().get("/availability").int_at("general.for_{kind.name}") == free
  expect report.int_at("{at}.free_graves") == free
  expect report.int_at("{at}.demand.new_grave_burials.recent") == count_recent(opened, kind)
  expect report.int_at("{at}.demand.family_grave_burials.recent") == count_recent(reused, kind)
  expect report.int_at("{at}.demand.free_graves_taken.recent") == count_recent(taken, kind)
  expect report.int_at("{at}.demand.free_graves_taken.last_twelve_months")
    == taken.count(it => it.kind == kind and it.on == When.this_year.day())
  expect (report.json_at("{at}.closing_year") == "null")
    == (free == 0 or count_recent(taken, kind) == 0)
}

test "the server agrees with a plain list of graves" (actions: Actions) {
  set_time_limit(2m)
  with_server(() => {
    (lawn, east) = (add_section("Lawn"), add_section("East", "Muslim"))
    var graves = List<ModelGrave>()
    for (section, depth, ashes) in [
      (lawn, 2, 1),
      (lawn, 1, 1),
      (lawn, 1, 0),
      (lawn, 0, 2),
      (east, 1, 1),
    ] {
      id = add_graves(section, 1, depth, ashes)[0]
      graves.push(ModelGrave { id, section, spaces: [depth, ashes] })
    }

    for action in actions { act(edit graves, action) }

    for it in graves { expect status_of(it.id) == it.status() }

    (general, report) = (graves.filter(it => it.section == lawn), forecast())
    for kind in BurialType.all { expect_general_report(general, kind) }
    for status in ["free", "reserved", "partly_used", "full", "unusable"] {
      count = general.count(it => it.status() == status)
      expect report.int_at("sections.0.graves.{status}") == count
      expect admin().get("/sections/{lawn}/graves?status={status}").int_at("items.size") == count
    }
  })
}

// An ordinary run seldom corrects a grave that has several burials on one day.
test "a corrected burial keeps its place in the order of entry" {
  with_server(() => {
    id = add_graves(add_section("Lawn"), 1, 2, 2)[0]
    kinds: List<BurialType> = [:coffin, :ashes, :coffin]
    burials = kinds.map(kind => Entry {
      id: bury_relative(id, kind, When.last_year.date).int_at("id"),
      kind,
      on: When.last_year.day(),
    })

    var it = ModelGrave { id, section: 1, spaces: [2, 2], burials }
    at = each(0..3)
    for kind in BurialType.all {
      for when in When.all { correct_entry(edit it, at, kind, when) }
    }
  })
}

// Compares the plan with model.tests, on enough sections for an order of use.
import json
import random
import server/scenarios { day }
import /src/grave { BurialType }
import /src/main { with_server }
import /src/tests/client { add_graves, add_section, admin, forecast, set_use_order, today }
import ./actions { add_entry, import_entries_ahead }
import ./model { ModelGrave, ModelPlan, ModelReport, ModelSection }

with main

// The first four are general, and the others are one faith's. Only some have been opened.
fn draw_sections(edit rng: random.Rng) -> (List<ModelSection>, List<ModelGrave>) {
  var sections = List<ModelSection>(), graves = List<ModelGrave>()
  growing = BurialType.all[rng.below(2)]
  for i in 0..6 {
    id = add_section("Section {i}", if i < 4 { none } else { "Quaker" })
    use_order: Int? = if rng.chance(0.5) { 1 + 999 * rng.below(2) } else { none }
    expect set_use_order(id, use_order.map(it => "{it}") else "null").status() == 200
    sections.push(ModelSection { id, use_order })

    first = graves.size
    for spaces in [[2, 0], [0, 2], [2, 2]] {
      if rng.chance(0.25) { continue }
      for grave_id in add_graves(id, 1 + rng.below(20), spaces[0], spaces[1]) {
        graves.push(ModelGrave { id: grave_id, section: id, spaces })
      }
    }

    (span, taken) = (365 * [1, 3, 6, 8][rng.below(4)], [0.0, 0.2, 0.6, 0.9][rng.below(4)])
    for edit it in graves[first..] {
      if rng.chance(taken) { add_entry(edit it, edit rng, span, growing) }
    }
  }

  import_entries_ahead(edit graves, edit rng)
  (sections, graves)
}

// The shift is taken from the forecast, which has its own model.
fn expect_plans(seed: u64) {
  var rng = random.new(seed)
  (sections, graves) = draw_sections(edit rng)
  for _ in 0..4 {
    (years, lead_years) = (1 + rng.below(100), rng.below([10, 51][rng.below(2)]))
    reply = json.parse(admin().get("/plan?years={years}&lead_years={lead_years}").body)
    reports = json.parse(forecast().body)
    for (group, report, members) in [
      (reply.at("general"), reports.at("general"), sections[..4]),
      (reply.at("faiths").item(0), reports.at("faiths").item(0), sections[4..]),
    ] {
      shown = report.decode<ModelReport>()
      changes = [
        shown.coffin.shift_percent_per_year.units,
        shown.ashes.shift_percent_per_year.units,
      ]
      in_group = graves.filter(it => members.any(member => member.id == it.section))
      expect group.decode<ModelPlan>()
        == ModelPlan.of(members, in_group, changes, years, lead_years, today())
    }

    scenarios.move_clock(day * (1 + rng.below(600)))
  }
}

test "the plan agrees with a plain model as the years pass" (seed: u64) {
  set_time_limit(2m)
  with_server(() => expect_plans(seed))
}

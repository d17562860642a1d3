// Starts from a cemetery with enough burials for a shift, changes it step by step, and compares
// every report of the forecast with model.tests after each step.
import json
import random
import server/scenarios { day }
import /src/grave { BurialType }
import /src/main { with_server }
import /src/tests/client { NewGrave, add_section, admin, forecast, outlook_at, post_graves, today }
import ./actions { Action, Faith, Place, act, add_entry, import_entries_ahead }
import ./model { ModelGrave, ModelReport }

with main

const grave_count = 72
type Pick = Int where 0 <= it < grave_count
type Room = Int where 0 <= it <= 2
type Days = Int where 1 <= it <= 800

type Step =
  | act(Action)
  | move(Pick, Place)
  | resize(Pick, Room, Room)
  | dedicate(Place, Faith?)
  | pass(Days)

type Steps = List<Step> where it.size <= 12

// A section's id is one more than its place.
data Cemetery { graves: List<ModelGrave> = [], faiths: [Faith?; 3] = [none, none, :muslim] }

fn Cemetery.drawn(seed: u64) -> Cemetery {
  var rng = random.new(seed), cemetery = Cemetery {}
  sorts = [[2, 2], [2, 1], [1, 1], [2, 0], [0, 2]]
  for (section, count) in [
    (add_section("Lawn"), 42),
    (add_section("Hill"), 20),
    (add_section("East", "Muslim"), 10),
  ] {
    new_graves = List.filled_by(count, i => {
      [depth, ashes_spaces] = sorts[rng.below(sorts.size)]
      NewGrave { label: "{section}-{i}", depth, ashes_spaces }
    })

    added = json.parse(post_graves(section, new_graves).body)
    for i, new in new_graves {
      id = added.at("graves").item(i).at("id").int()
      cemetery.graves.push(ModelGrave { id, section, spaces: [new.depth, new.ashes_spaces] })
    }
  }

  // An Action reaches only the first few graves, so those should be in any section.
  rng.shuffle(edit cemetery.graves)
  (span, growing) = (365 * [1, 4, 6, 8, 12][rng.below(5)], BurialType.all[rng.below(2)])
  for _ in 0..90 {
    add_entry(edit cemetery.graves[rng.below(grave_count)], edit rng, span, growing)
  }

  import_entries_ahead(edit cemetery.graves, edit rng)
  cemetery
}

fn Cemetery.take_step(edit self, step: Step) {
  match step {
    :act(action) => act(edit @graves, action)
    :move(pick, place) => {
      edit it = @graves[pick]
      it.section = Int(place) + 1
      expect admin().patch("/graves/{it.id}", "\{\"section_id\":{it.section}}").status() == 200
    }
    :resize(pick, depth, ashes) => {
      resized = ModelGrave { ..@graves[pick], spaces: [depth, ashes] }
      expected = if depth + ashes == 0 {
        400
      } else if resized.is_large_enough() {
        200
      } else {
        409
      }

      body = json.object().put("depth", depth).put("ashes_spaces", ashes).finish()
      expect admin().patch("/graves/{resized.id}", body).status() == expected
      if expected == 200 { @graves[pick] = resized }
    }
    :dedicate(place, faith) => {
      body = "\{\"faith\":{faith.map(it => json.quote(it.written)) else "null"}}"
      expect admin().patch("/sections/{Int(place) + 1}", body).status() == 200
      @faiths[Int(place)] = faith
    }
    :pass(days) => scenarios.move_clock(day * days)
  }
}

// The graves in a faith's sections, or in the general ones.
fn Cemetery.graves_for(self, faith: Faith?) -> List<ModelGrave> {
  @graves.filter(it => @faiths[it.section - 1]?.key == faith?.key)
}

fn expect_report(reply: json.Node, graves: [ModelGrave], peers: [ModelGrave]) {
  shown = reply.decode<ModelReport>()
  changes = [shown.coffin.shift_percent_per_year.units, shown.ashes.shift_percent_per_year.units]
  expect model.is_shift_of(changes, peers, today())
  expect shown == ModelReport.of(graves, changes, today())
}

fn Cemetery.expect_forecast(self) {
  reply = json.parse(forecast().body)
  general = @graves_for(none)
  expect_report(reply.at("general"), general, general)

  var listed = List<Str>()
  for i, faith in @faiths {
    peers = @graves_for(faith)
    expect_report(reply.at("sections").item(i), @graves.filter(it => it.section == i + 1), peers)
    if faith is some(it) and not listed.has(it.key) {
      expect reply.at("faiths").item(listed.size).at("faith").text() == it.written
      expect_report(reply.at("faiths").item(listed.size), peers, peers)
      listed.push(it.key)
    }
  }

  expect reply.at("faiths").items().count() == listed.size
}

fn expect_forecasts(seed: u64, steps: [Step]) {
  var cemetery = Cemetery.drawn(seed)
  cemetery.expect_forecast()
  for step in steps {
    cemetery.take_step(step)
    cemetery.expect_forecast()
  }
}

test "the forecast agrees with a plain model as graves and sections change" (
  seed: u64,
  steps: Steps,
) {
  set_time_limit(2m)
  with_server(() => expect_forecasts(seed, steps))
}

test "a shift goes with its sections when they're dedicated, and fades as the years pass" {
  set_time_limit(2m)
  with_server(() => {
    var cemetery = Cemetery.drawn(1)
    shift = forecast().json_at("general.coffin.shift_percent_per_year")
    expect shift != "0.0"

    steps: List<Step> = [
      :dedicate(:east, :quaker),
      :dedicate(:lawn, :muslim),
      :dedicate(:hill, :lower_case),
    ]
    for step in steps {
      cemetery.take_step(step)
      cemetery.expect_forecast()
    }

    expect forecast().json_at("faiths.0.coffin.shift_percent_per_year") == shift
    expect forecast().json_at("general.coffin.shift_percent_per_year") == "0.0"

    // The first of these days is 29 February.
    for _ in 0..6 {
      cemetery.take_step(:pass(365))
      cemetery.expect_forecast()
    }

    expect outlook_at("faiths.0.coffin") == "no_recent_demand null null"
    expect forecast().json_at("faiths.0.coffin.shift_percent_per_year") == "0.0"
  })
}

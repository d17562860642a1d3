// Compares availability's order with a plain model.
import json
import /src/main { with_server }
import /src/tests/client { add_graves, add_section, admin, availability, each_in, forecast, plan }
import ./actions { Faith }

with main

table UseOrder | number: Int {
  first        | 1
  second       | 2
  tenth        | 10
  last         | 1000
}

data Setting { faith: Faith?, use_order: UseOrder? }
type Settings = List<Setting> where it.size <= 8
type Position = Int where 0 <= it < 8
type Changes = List<(Position, Setting)> where it.size <= 4

fn Setting.save(self, id: Int) {
  faith = @faith.map(it => json.quote(it.written)) else "null"
  use_order = @use_order.map(it => "{it.number}") else "null"
  body = "\{\"faith\":{faith},\"use_order\":{use_order}}"
  expect admin().patch("/sections/{id}", body).status() == 200
}

// A section's id is one more than its position, and is also its name and its number of graves. The
// order of the faiths is taken from the forecast, which has its own model.
fn expect_offered(current: [Setting]) {
  faiths = each_in(forecast(), "faiths", "faith")
  expect each_in(plan(), "faiths", "faith") == faiths

  var expected = List<Int>()
  groups: List<Text> = [""]  // The general sections have no faith.
  for group in groups + faiths.map(it => it.lower_ascii()) {
    for use_order in [some(1), some(2), some(10), some(1000), none] {
      for i, it in current {
        if (it.faith?.key else "") == group and it.use_order?.number == use_order {
          expected.push(i + 1)
        }
      }
    }
  }

  reply = availability()
  expect expected.size == current.size
  expect each_in(reply, "sections", "name") == expected.map(id => "{id}")
  for i, id in expected { expect reply.int_at("sections.{i}.free.graves") == id }
}

test "availability's order agrees with a plain model as faiths and use_orders change" (
  drawn: Settings,
  changes: Changes,
) {
  set_time_limit(2m)
  with_server(() => {
    var current: List<Setting> = copy drawn
    for i, setting in current {
      id = add_section("{i + 1}")
      _ = add_graves(id, id, 2, 0)
      setting.save(id)
    }

    expect_offered(current)
    for (position, setting) in changes {
      if current.is_empty() { break }
      at = position % current.size
      current[at] = setting
      setting.save(at + 1)
      expect_offered(current)
    }
  })
}

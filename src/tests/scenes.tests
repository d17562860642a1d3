// The tests that run the whole server.
import json
import random
import time { Date }
import server/scenarios { Reply, day }
import /src/grave { BurialType }
import /src/main { with_server }
import /src/model { Entry, ModelGrave, ModelPlan, ModelReport, ModelSection }
import ./client {
  NewGrave, add_graves, add_section, admin, availability, burial, bury, bury_relative, correct,
  each_in, forecast, is_refused, outlook_at, plan, post_graves, release, reserve, set_use_order,
  status_of, today,
}
import ./direct_sql { commits, import_burial }
import /src/forecast as report { faith_key }
import /src/forecast as report { faith_key }
import /src/forecast as report { faith_key }
import /src/forecast as report { faith_key }
import /src/forecast as report { faith_key }

with main

// ## A model
// model.tests has a plain list of graves.

type Slot = Int where 0 <= it <= 4

// Only the first of these is over five years ago.
table When  | date: Str {
  long_ago  | "2001-01-01"
  last_year | "2026-01-01"
  this_year | "2027-01-01"
}

type Action =
  | reserve(Slot, BurialType, When)
  | release(Slot)
  | bury(Slot, BurialType, When, Bool)
  | undo_burial(Slot)
  | correct(u8, BurialType?, When?)
  | set_unusable(Slot, Bool)

type Actions = List<Action> where it.size <= 24

fn When.day(self) -> Date { Date.parse(@date) else panic("that's a date") }

// A correction is allowed if the grave can hold the corrected burials. Those of one day stay in the
// order that they were entered.
fn correct_entry(edit it: ModelGrave, at: Int, kind: BurialType?, when: When?) {
  var body = json.object(), corrected = copy it
  if kind is some(new) {
    body = body.text("burial_type", new.name)
    corrected.burials[at].kind = new
  }

  if when is some(new) {
    body = body.text("buried_on", new.date)
    corrected.burials[at].on = new.day()
  }

  is_allowed = corrected.is_large_enough()
  expect correct(it.burials[at].id, body.finish()).status() == if is_allowed { 200 } else { 409 }
  if is_allowed { it = corrected }

  expect status_of(it.id) == it.status()
  listed = admin().get("/graves/{it.id}/burials")
  expect listed.int_at("items.size") == it.burials.size
  for i, entry in it.burials.sorted_by(entry => entry.on) {
    expect listed.int_at("items.{i}.id") == entry.id
    expect listed.text_at("items.{i}.burial_type") == entry.kind.name
    expect listed.text_at("items.{i}.buried_on") == "{entry.on}"
    expect listed.json_at("items.{i}.opened_grave") == "{i == 0}"
  }
}

// Takes the action on the server too, and expects the two to agree on whether it's allowed.
fn act(edit graves: List<ModelGrave>, action: Action) {
  match action {
    :reserve(slot, kind, when) => {
      edit it = graves[slot]
      is_allowed = it.status() == "free" and it.has_room(kind)
      expect reserve(it.id, kind, when.date).status() == if is_allowed { 201 } else { 409 }
      if is_allowed { it.reservation = Entry { kind, on: when.day() } }
    }
    :release(slot) => {
      edit it = graves[slot]
      if it.reservation is not none and not it.burials.is_empty() {
        expect is_refused(release(it.id), "grave_used")
      } else {
        expect release(it.id).status() == if it.reservation.take() is none { 404 } else { 204 }
      }
    }
    :bury(slot, kind, when, is_family) => {
      edit it = graves[slot]
      is_allowed = not it.is_unusable and it.has_room(kind) and (is_family or it.status() == "free")
      reply = admin().post("/graves/{it.id}/burials", burial(kind, when.date, is_family))
      expect reply.status() == if is_allowed { 201 } else { 409 }
      if is_allowed {
        it.burials.push(Entry { id: reply.int_at("id"), kind, on: when.day() })
      }
    }
    :undo_burial(slot) => if not graves[slot].burials.is_empty() {
      expect admin().delete("/burials/{graves[slot].burials.remove(0).id}").status() == 204
    }
    :correct(pick, kind, when) => {
      ids = graves.flat_map(it => it.burials).map(entry => entry.id)
      for edit it in graves {
        at = it.burials.find_where(entry => entry.id == ids[Int(pick) % ids.size]) else continue
        correct_entry(edit it, at, kind, when)
      }
    }
    :set_unusable(slot, is_unusable) => {
      body = if is_unusable { `{"unusable_reason":"Rock"}` } else { `{"unusable_reason":null}` }
      expect admin().patch("/graves/{graves[slot].id}", body).status() == 200
      graves[slot].is_unusable = is_unusable
    }
  }
}

fn count_recent(entries: [Entry], kind: BurialType) -> Int {
  entries.count(it => it.kind == kind and it.on != When.long_ago.day())
}

fn expect_general_report(general: [ModelGrave], kind: BurialType) {
  var opened = List<Entry>(), reused = List<Entry>(), taken = List<Entry>()
  for it in general {
    in_order = it.burials.sorted_by(entry => entry.on)
    for i, entry in in_order {
      if i == 0 { opened.push(entry) } else { reused.push(entry) }
    }

    if it.taken_by() is some(entry) { taken.push(entry) }
  }

  (report, at) = (forecast(), "general.{kind.name}")
  free = general.count(it => it.status() == "free" and it.has_room(kind))
  expect admin().get("/availability").int_at("general.for_{kind.name}") == free
  expect report.int_at("{at}.free_graves") == free
  expect report.int_at("{at}.demand.new_grave_burials.recent") == count_recent(opened, kind)
  expect report.int_at("{at}.demand.family_grave_burials.recent") == count_recent(reused, kind)
  expect report.int_at("{at}.demand.free_graves_taken.recent") == count_recent(taken, kind)
  expect report.int_at("{at}.demand.free_graves_taken.last_twelve_months")
    == taken.count(it => it.kind == kind and it.on == When.this_year.day())
  expect (report.json_at("{at}.closing_year") == "null")
    == (free == 0 or count_recent(taken, kind) == 0)
}

test "the server agrees with a plain list of graves" (actions: Actions) {
  set_time_limit(2m)
  with_server(() => {
    (lawn, east) = (add_section("Lawn"), add_section("East", "Muslim"))
    var graves = List<ModelGrave>()
    for (section, depth, ashes) in [
      (lawn, 2, 1),
      (lawn, 1, 1),
      (lawn, 1, 0),
      (lawn, 0, 2),
      (east, 1, 1),
    ] {
      id = add_graves(section, 1, depth, ashes)[0]
      graves.push(ModelGrave { id, section, spaces: [depth, ashes] })
    }

    for action in actions { act(edit graves, action) }

    for it in graves { expect status_of(it.id) == it.status() }

    (general, report) = (graves.filter(it => it.section == lawn), forecast())
    for kind in BurialType.all { expect_general_report(general, kind) }
    for status in ["free", "reserved", "partly_used", "full", "unusable"] {
      count = general.count(it => it.status() == status)
      expect report.int_at("sections.0.graves.{status}") == count
      expect admin().get("/sections/{lawn}/graves?status={status}").int_at("items.size") == count
    }
  })
}

// An ordinary run seldom corrects a grave that has several burials on one day.
test "a corrected burial keeps its place in the order of entry" {
  with_server(() => {
    id = add_graves(add_section("Lawn"), 1, 2, 2)[0]
    kinds: List<BurialType> = [:coffin, :ashes, :coffin]
    burials = kinds.map(kind => Entry {
      id: bury_relative(id, kind, When.last_year.date).int_at("id"),
      kind,
      on: When.last_year.day(),
    })

    var it = ModelGrave { id, section: 1, spaces: [2, 2], burials }
    at = each(0..3)
    for kind in BurialType.all {
      for when in When.all { correct_entry(edit it, at, kind, when) }
    }
  })
}

// ## A model of the rates
// The model above has too few graves for a busy year. This one enters its records in batches.

// `months` is how many are observed if the first record is on that day.
table Day         | date: Str    | is_recent: Bool | is_last_year: Bool | months: Int {
  long_ago        | "1950-06-01" | false           | false              | 60
  three_years_ago | "2024-03-15" | true            | false              | 36
  a_year_ago      | "2026-03-01" | true            | false              | 13
  a_day_later     | "2026-03-02" | true            | true               | 12
  tomorrow        | "2027-03-02" | true            | true               | 3
}

type Place = lawn | hill | east
type BatchSize = Int where 1 <= it <= 6

// Some graves that were all taken on one day. Each may then have had a burial by family right.
data Batch {
  place: Place,
  kind: BurialType,
  size: BatchSize,
  is_reserved: Bool,
  taken_on: Day,
  relative_on: Day?,
}

type Batches = List<Batch> where it.size <= 8
const graves_of_each_sort = 48

// The day on which a batch added to this kind of demand, if it did.
fn Batch.day_of(self, demand: Str) -> Day? {
  match demand {
    "free_graves_taken" => @taken_on
    "reservations" => if @is_reserved { @taken_on } else { none }
    "new_grave_burials" => if @is_reserved { @relative_day() } else { @taken_on }
    else => if @is_reserved { none } else { @relative_day() }
  }
}

fn Batch.relative_day(self) -> Day? {
  @relative_on.map(on => Day.all[max(Int(on), Int(@taken_on))])
}

fn Batch.enter(self, edit free: List<Int>) {
  for _ in 0..@size {
    id = free.remove(0)
    reply = if @is_reserved {
      reserve(id, @kind, @taken_on.date)
    } else {
      bury(id, @kind, @taken_on.date)
    }

    expect reply.status() == 201
    if @relative_day() is some(on) { expect bury_relative(id, @kind, on.date).status() == 201 }
  }
}

fn tenths(n: Int) -> Text { "{n / 10}.{n % 10}" }

fn expect_rates(report: Reply, path: Str, places: [Place], all_batches: [Batch], kind: BurialType) {
  in_places = all_batches.filter(it => places.has(it.place))
  observed = in_places.map(it => it.taken_on.months).max() else 60
  batches = in_places.filter(it => it.kind == kind)
  free = places.size * graves_of_each_sort - batches.sum(it => it.size)

  for demand in ["new_grave_burials", "family_grave_burials", "reservations", "free_graves_taken"] {
    recent =
      batches.sum(it => if it.day_of(demand) is some(on) and on.is_recent { it.size } else { 0 })
    last_year =
      batches.sum(it => if it.day_of(demand) is some(on) and on.is_last_year { it.size } else { 0 })
    is_busy = last_year >= 5 and F64(last_year) > F64(recent * 12) / F64(observed)
    (count, months) = if is_busy { (last_year, 12) } else { (recent, observed) }

    at = "{path}.{kind.name}"
    expect report.int_at("{at}.demand.{demand}.recent") == recent
    expect report.int_at("{at}.demand.{demand}.last_twelve_months") == last_year
    expect report.json_at("{at}.demand.{demand}.per_year")
      == tenths((count * 240 + months) / (2 * months))
    if demand == "free_graves_taken" {
      lasts = if count == 0 { 1200 } else { free * months / count }
      expect report.json_at("{at}.years_remaining_without_shift")
        == if free == 0 { "0.0" } else if lasts >= 1200 { "null" } else { tenths(lasts * 10 / 12) }
    }
  }
}

test "every report follows the rule for a busy year" (batches: Batches) {
  set_time_limit(2m)
  with_server(() => {
    sections = [add_section("Lawn"), add_section("Hill"), add_section("East", "Muslim")]
    for place in Place.all {
      for (kind, depth, ashes) in [(BurialType.coffin, 2, 0), (BurialType.ashes, 0, 2)] {
        var free = add_graves(sections[Int(place)], graves_of_each_sort, depth, ashes)
        for batch in batches.filter(it => it.place == place and it.kind == kind) {
          batch.enter(edit free)
        }
      }
    }

    report = forecast()
    for kind in BurialType.all {
      expect_rates(report, "general", [:lawn, :hill], batches, kind)
      expect_rates(report, "faiths.0", [:east], batches, kind)
      for place in Place.all {
        expect_rates(report, "sections.{Int(place)}", [place], batches, kind)
      }
    }
  })
}

// ## A model of the years
// This starts from a cemetery with enough burials for a shift, changes it step by step, and
// compares every report with model.tests after each step.

const grave_count = 72
type Pick = Int where 0 <= it < grave_count
type Room = Int where 0 <= it <= 2
type Days = Int where 1 <= it <= 800

table Faith  | written: Str | key: Str {
  muslim     | "Muslim"     | "muslim"
  lower_case | "muslim"     | "muslim"
  quaker     | "Quaker"     | "quaker"
}

type Step =
  | act(Action)
  | move(Pick, Place)
  | resize(Pick, Room, Room)
  | dedicate(Place, Faith?)
  | pass(Days)

type Steps = List<Step> where it.size <= 12

// A section's id is one more than its place.
data Cemetery { graves: List<ModelGrave> = [], faiths: [Faith?; 3] = [none, none, :muslim] }

// Reserves a grave or buries someone in it, up to `span` days ago. The newer the day, the likelier
// it is that `growing` is chosen.
fn add_entry(edit it: ModelGrave, edit rng: random.Rng, span: Int, growing: BurialType) {
  days = rng.below(span)
  on = today().plus_days(-days) else panic("that's a date")
  kind = if rng.below(5 * span) > 2 * span + days {
    growing
  } else {
    BurialType.all[1 - Int(growing)]
  }

  if not it.has_room(kind) { return }
  if it.status() == "free" and rng.chance(0.2) {
    expect reserve(it.id, kind, "{on}").status() == 201
    it.reservation = Entry { kind, on }
  } else {
    it.burials.push(Entry { id: bury_relative(it.id, kind, "{on}").int_at("id"), kind, on })
  }
}

// Has another program write some records that are dated tomorrow or later, in any sort of grave.
// Most of those days come as a test's time passes.
fn import_entries_ahead(edit graves: List<ModelGrave>, edit rng: random.Rng) {
  for days in [1, 1, 2, 2, 3, 40, 300, 20_000] {
    edit it = graves[rng.below(graves.size)]
    (kind, on) = (BurialType.all[rng.below(2)], today().plus_days(days) else panic("that's a date"))
    if not it.has_room(kind) { continue }
    if it.status() == "free" and rng.chance(0.5) {
      expect commits(it.id, [:reserve], kind, "{on}")
      it.reservation = Entry { kind, on }
    } else {
      it.burials.push(Entry { id: import_burial(it.id, kind, "{on}"), kind, on })
    }
  }
}

fn Cemetery.drawn(seed: u64) -> Cemetery {
  var rng = random.new(seed), cemetery = Cemetery {}
  sorts = [[2, 2], [2, 1], [1, 1], [2, 0], [0, 2]]
  for (section, count) in [
    (add_section("Lawn"), 42),
    (add_section("Hill"), 20),
    (add_section("East", "Muslim"), 10),
  ] {
    new_graves = List.filled_by(count, i => {
      [depth, ashes_spaces] = sorts[rng.below(sorts.size)]
      NewGrave { label: "{section}-{i}", depth, ashes_spaces }
    })

    added = json.parse(post_graves(section, new_graves).body)
    for i, new in new_graves {
      id = added.at("graves").item(i).at("id").int()
      cemetery.graves.push(ModelGrave { id, section, spaces: [new.depth, new.ashes_spaces] })
    }
  }

  // An Action reaches only the first few graves, so those should be in any section.
  rng.shuffle(edit cemetery.graves)
  (span, growing) = (365 * [1, 4, 6, 8, 12][rng.below(5)], BurialType.all[rng.below(2)])
  for _ in 0..90 {
    add_entry(edit cemetery.graves[rng.below(grave_count)], edit rng, span, growing)
  }

  import_entries_ahead(edit cemetery.graves, edit rng)
  cemetery
}

fn Cemetery.take_step(edit self, step: Step) {
  match step {
    :act(action) => act(edit @graves, action)
    :move(pick, place) => {
      edit it = @graves[pick]
      it.section = Int(place) + 1
      expect admin().patch("/graves/{it.id}", "\{\"section_id\":{it.section}}").status() == 200
    }
    :resize(pick, depth, ashes) => {
      resized = ModelGrave { ..@graves[pick], spaces: [depth, ashes] }
      expected = if depth + ashes == 0 {
        400
      } else if resized.is_large_enough() {
        200
      } else {
        409
      }

      body = json.object().put("depth", depth).put("ashes_spaces", ashes).finish()
      expect admin().patch("/graves/{resized.id}", body).status() == expected
      if expected == 200 { @graves[pick] = resized }
    }
    :dedicate(place, faith) => {
      body = "\{\"faith\":{faith.map(it => json.quote(it.written)) else "null"}}"
      expect admin().patch("/sections/{Int(place) + 1}", body).status() == 200
      @faiths[Int(place)] = faith
    }
    :pass(days) => scenarios.move_clock(day * days)
  }
}

// The graves in a faith's sections, or in the general ones.
fn Cemetery.graves_for(self, faith: Faith?) -> List<ModelGrave> {
  @graves.filter(it => @faiths[it.section - 1]?.key == faith?.key)
}

fn expect_report(reply: json.Node, graves: [ModelGrave], peers: [ModelGrave]) {
  shown = reply.decode<ModelReport>()
  changes = [shown.coffin.shift_percent_per_year.units, shown.ashes.shift_percent_per_year.units]
  expect model.is_shift_of(changes, peers, today())
  expect shown == ModelReport.of(graves, changes, today())
}

fn Cemetery.expect_forecast(self) {
  reply = json.parse(forecast().body)
  general = @graves_for(none)
  expect_report(reply.at("general"), general, general)

  var listed = List<Str>()
  for i, faith in @faiths {
    peers = @graves_for(faith)
    expect_report(reply.at("sections").item(i), @graves.filter(it => it.section == i + 1), peers)
    if faith is some(it) and not listed.has(it.key) {
      expect reply.at("faiths").item(listed.size).at("faith").text() == it.written
      expect_report(reply.at("faiths").item(listed.size), peers, peers)
      listed.push(it.key)
    }
  }

  expect reply.at("faiths").items().count() == listed.size
}

fn expect_forecasts(seed: u64, steps: [Step]) {
  var cemetery = Cemetery.drawn(seed)
  cemetery.expect_forecast()
  for step in steps {
    cemetery.take_step(step)
    cemetery.expect_forecast()
  }
}

test "the forecast agrees with a plain model as graves and sections change" (
  seed: u64,
  steps: Steps,
) {
  set_time_limit(2m)
  with_server(() => expect_forecasts(seed, steps))
}

test "a shift goes with its sections when they're dedicated, and fades as the years pass" {
  set_time_limit(2m)
  with_server(() => {
    var cemetery = Cemetery.drawn(1)
    shift = forecast().json_at("general.coffin.shift_percent_per_year")
    expect shift != "0.0"

    steps: List<Step> = [
      :dedicate(:east, :quaker),
      :dedicate(:lawn, :muslim),
      :dedicate(:hill, :lower_case),
    ]
    for step in steps {
      cemetery.take_step(step)
      cemetery.expect_forecast()
    }

    expect forecast().json_at("faiths.0.coffin.shift_percent_per_year") == shift
    expect forecast().json_at("general.coffin.shift_percent_per_year") == "0.0"

    // The first of these days is 29 February.
    for _ in 0..6 {
      cemetery.take_step(:pass(365))
      cemetery.expect_forecast()
    }

    expect outlook_at("faiths.0.coffin") == "no_recent_demand null null"
    expect forecast().json_at("faiths.0.coffin.shift_percent_per_year") == "0.0"
  })
}

// ## A model of the plan
// The cemetery above has too few sections for an order of use, and none that's unopened.

// The first four are general, and the others are one faith's. Only some have been opened.
fn draw_sections(edit rng: random.Rng) -> (List<ModelSection>, List<ModelGrave>) {
  var sections = List<ModelSection>(), graves = List<ModelGrave>()
  growing = BurialType.all[rng.below(2)]
  for i in 0..6 {
    id = add_section("Section {i}", if i < 4 { none } else { "Quaker" })
    use_order: Int? = if rng.chance(0.5) { 1 + 999 * rng.below(2) } else { none }
    expect set_use_order(id, use_order.map(it => "{it}") else "null").status() == 200
    sections.push(ModelSection { id, use_order })

    first = graves.size
    for spaces in [[2, 0], [0, 2], [2, 2]] {
      if rng.chance(0.25) { continue }
      for grave_id in add_graves(id, 1 + rng.below(20), spaces[0], spaces[1]) {
        graves.push(ModelGrave { id: grave_id, section: id, spaces })
      }
    }

    (span, taken) = (365 * [1, 3, 6, 8][rng.below(4)], [0.0, 0.2, 0.6, 0.9][rng.below(4)])
    for edit it in graves[first..] {
      if rng.chance(taken) { add_entry(edit it, edit rng, span, growing) }
    }
  }

  import_entries_ahead(edit graves, edit rng)
  (sections, graves)
}

// The shift is taken from the forecast, which has its own model.
fn expect_plans(seed: u64) {
  var rng = random.new(seed)
  (sections, graves) = draw_sections(edit rng)
  for _ in 0..4 {
    (years, lead_years) = (1 + rng.below(100), rng.below([10, 51][rng.below(2)]))
    reply = json.parse(admin().get("/plan?years={years}&lead_years={lead_years}").body)
    reports = json.parse(forecast().body)
    for (group, report, members) in [
      (reply.at("general"), reports.at("general"), sections[..4]),
      (reply.at("faiths").item(0), reports.at("faiths").item(0), sections[4..]),
    ] {
      shown = report.decode<ModelReport>()
      changes = [
        shown.coffin.shift_percent_per_year.units,
        shown.ashes.shift_percent_per_year.units,
      ]
      in_group = graves.filter(it => members.any(member => member.id == it.section))
      expect group.decode<ModelPlan>()
        == ModelPlan.of(members, in_group, changes, years, lead_years, today())
    }

    scenarios.move_clock(day * (1 + rng.below(600)))
  }
}

test "the plan agrees with a plain model as the years pass" (seed: u64) {
  set_time_limit(2m)
  with_server(() => expect_plans(seed))
}

// ## A model of availability's order

table UseOrder | number: Int {
  first        | 1
  second       | 2
  tenth        | 10
  last         | 1000
}

data Setting { faith: Faith?, use_order: UseOrder? }
type Settings = List<Setting> where it.size <= 8
type Position = Int where 0 <= it < 8
type Changes = List<(Position, Setting)> where it.size <= 4

fn Setting.save(self, id: Int) {
  faith = @faith.map(it => json.quote(it.written)) else "null"
  use_order = @use_order.map(it => "{it.number}") else "null"
  body = "\{\"faith\":{faith},\"use_order\":{use_order}}"
  expect admin().patch("/sections/{id}", body).status() == 200
}

// A section's id is one more than its position, and is also its name and its number of graves. The
// order of the faiths is taken from the forecast, which has its own model.
fn expect_offered(current: [Setting]) {
  faiths = each_in(forecast(), "faiths", "faith")
  expect each_in(plan(), "faiths", "faith") == faiths

  var expected = List<Int>()
  groups: List<Text> = [""]  // The general sections have no faith.
  for group in groups + faiths.map(it => it.lower_ascii()) {
    for use_order in [some(1), some(2), some(10), some(1000), none] {
      for i, it in current {
        if (it.faith?.key else "") == group and it.use_order?.number == use_order {
          expected.push(i + 1)
        }
      }
    }
  }

  reply = availability()
  expect expected.size == current.size
  expect each_in(reply, "sections", "name") == expected.map(id => "{id}")
  for i, id in expected { expect reply.int_at("sections.{i}.free.graves") == id }
}

test "availability's order agrees with a plain model as faiths and use_orders change" (
  drawn: Settings,
  changes: Changes,
) {
  set_time_limit(2m)
  with_server(() => {
    var current: List<Setting> = copy drawn
    for i, setting in current {
      id = add_section("{i + 1}")
      _ = add_graves(id, id, 2, 0)
      setting.save(id)
    }

    expect_offered(current)
    for (position, setting) in changes {
      if current.is_empty() { break }
      at = position % current.size
      current[at] = setting
      setting.save(at + 1)
      expect_offered(current)
    }
  })
}

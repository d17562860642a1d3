// A plain model of the cemetery, written from the spec's words and the README's. It calls nothing
// of the server's. The other files in this folder compare the two.
import json { Json }
import time { Date }
import /src/grave { BurialType }

pub data Entry { id: Int = 0, kind: BurialType, on: Date }

pub data ModelGrave {
  id: Int,
  section: Int,
  spaces: [Int; 2],  // For coffins, and for ashes.
  reservation: Entry? = none,
  burials: List<Entry> = [],
  is_unusable: Bool = false,
}

pub fn ModelGrave.room(self, kind: BurialType) -> Int {
  @spaces[Int(kind)] - @burials.count(it => it.kind == kind)
}

pub fn ModelGrave.has_room(self, kind: BurialType) -> Bool { @room(kind) > 0 }

pub fn ModelGrave.status(self) -> Str {
  if @is_unusable { return "unusable" }
  if @burials.is_empty() {
    return if @reservation is none { "free" } else { "reserved" }
  }

  if BurialType.all.any(kind => @has_room(kind)) { "partly_used" } else { "full" }
}

// The earliest of its reservation and its burials.
pub fn ModelGrave.taken_by(self) -> Entry? {
  var claims = List<Entry>()
  if @reservation is some(entry) { claims.push(entry) }
  (claims + @burials).sorted_by(entry => entry.on).first()
}

// The grave as demand sees it, without the records that are dated after tomorrow.
fn ModelGrave.as_of(self, today: Date) -> ModelGrave {
  tomorrow = today.plus_days(1) else panic("that's a date")
  ModelGrave {
    ..self,
    reservation: if @reservation is some(entry) and entry.on <= tomorrow { entry } else { none },
    burials: @burials.filter(entry => entry.on <= tomorrow),
  }
}

// Whether it has the spaces for its burials and its reservation.
pub fn ModelGrave.is_large_enough(self) -> Bool {
  BurialType.all.all(kind => @room(kind) >= 0)
    and (@reservation.map(entry => @spaces[Int(entry.kind)] > 0) else true)
}

// ## The forecast

type Tenths = Decimal(1)

// The parts of a report that are compared, under the reply's names.
pub data ModelReport {
  graves: Map<Text, Int>,
  months_observed: Int,
  coffin: ModelType,
  ashes: ModelType,
}

pub ModelReport is Json

pub data ModelType {
  outlook: Text,
  years_remaining: Tenths?,
  closing_year: Int?,
  years_remaining_without_shift: Tenths?,
  shift_percent_per_year: Tenths,
  free_graves: Int,
  room_in_family_graves: Int,
}

// Tomorrow is in the last twelve months too.
fn whole_months(from: Date, today: Date) -> Int {
  months = (today.year - from.year) * 12 + today.month - from.month
  max(if today.day < from.day { months - 1 } else { months }, 0)
}

fn Entry.age(self, today: Date) -> Int { whole_months(@on, today) / 12 }

// A type's own fall, to the nearest thousandth, over two or more years.
fn own_fall(graves: [ModelGrave], kind: BurialType, years: Int, today: Date) -> Int {
  taken = graves.filter_map(it => it.as_of(today).taken_by()).filter(it => it.kind == kind)
  counts = List.filled_by(years, age => taken.count(it => it.age(today) == age))

  // The least-squares line drops by `drop / run` a year. This finds that from each pair of years.
  var drop = 0, run = 0
  for older in 0..years {
    for newer in 0..older {
      drop += (older - newer) * (counts[older] - counts[newer])
      run += (older - newer).pow(2)
    }
  }

  latest = counts.first_items(5)
  if drop <= 0 or latest.sum() == 0 { return 0 }
  (2000 * drop * latest.size + run * latest.sum()) / (2 * run * latest.sum())
}

// Whether the changes are those of the least-squares line through these graves' burials, to the
// nearest thousandth, with neither steeper than its type's own fall. The server fits that line in
// floats, so an exact half may go either way.
pub fn is_shift_of(changes: [Int; 2], graves: [ModelGrave], today: Date) -> Bool {
  burials = graves.flat_map(it => it.as_of(today).burials).filter(it => it.age(today) < 10)
  coffins = burials.count(it => it.kind == :coffin and it.age(today) < 5)
  ashes = burials.count(it => it.kind == :ashes and it.age(today) < 5)
  years = Set.of(burials.map(it => it.age(today)))
  if burials.size < 30 or years.size < 3 or coffins == 0 or ashes == 0 { return changes == [0, 0] }

  // The share of ashes rises by `rise / run` a year.
  of_ashes = burials.filter(it => it.kind == :ashes)
  ages = burials.sum(it => it.age(today))
  rise = ages * of_ashes.size - burials.size * of_ashes.sum(it => it.age(today))
  run = burials.size * burials.sum(it => it.age(today).pow(2)) - ages * ages

  // Neither type falls by more than 5%, or rises by more than 20%.
  moved = (1000 * rise * (coffins + ashes)).clamp(
    -run * min(50 * ashes, 200 * coffins),
    run * min(50 * coffins, 200 * ashes),
  )
  span = (years.keys().max() else panic("there are burials")) + 1
  [(BurialType.coffin, coffins, -moved), (BurialType.ashes, ashes, moved)].all(
    ((kind, count, gain)) => {
      steepest = -own_fall(graves, kind, span, today)
      lower = gain.floor_div(count * run)
      [lower, lower + 1].any(rounded => {
        2 * (rounded * count * run - gain).abs() <= count * run
          and changes[Int(kind)] == max(rounded, steepest)
      })
    }
  )
}

// One type of burial's free graves that take nothing else, and the graves that it has been taking.
data Need { free_own: Int, taken: Int, taken_own: Int, months: Int }

fn ModelGrave.is_only_for(self, kind: BurialType) -> Bool { @spaces[1 - Int(kind)] == 0 }

fn Need.of(graves: [ModelGrave], kind: BurialType, observed: Int, today: Date) -> Need {
  of_kind = graves.map(it => it.as_of(today)).filter(it => it.taken_by()?.kind == kind)
  recent = of_kind.filter(it => it.taken_by() is some(entry) and entry.age(today) < 5)
  last_year = of_kind.filter(it => it.taken_by() is some(entry) and entry.age(today) < 1)
  is_busy = last_year.size >= 5 and last_year.size * observed > recent.size * 12
  taken = if is_busy { last_year } else { recent }
  Need {
    free_own: graves.count(it => it.status() == "free" and it.is_only_for(kind)),
    taken: taken.size,
    taken_own: taken.count(it => it.is_only_for(kind)),
    months: if is_busy { 12 } else { observed },
  }
}

// Returns none if they last 100 years. This adds up demand from the start, where the server takes
// each month's from a stock. In the month when the shared graves run out, the other type goes
// first.
fn months_left(needs: [Need], changes: [Int; 2], free_shared: Int, kind: BurialType) -> Int? {
  (mine, theirs) = (Int(kind), 1 - Int(kind))
  grave = 1000 * needs[0].months * needs[1].months
  var wanted = [0, 0], wanted_own = [0, 0], asked = [0, 0], got = 0
  for month in 0..1200 {
    for i, need in needs {
      for_each_taken = grave / 1000 / need.months * (1000 + changes[i] * min(month / 12 + 1, 10))
      wanted[i] += need.taken * for_each_taken
      wanted_own[i] += need.taken_own * for_each_taken
      asked[i] = wanted[i] - min(wanted_own[i], need.free_own * grave)
    }

    got = max(got, min(asked[mine], free_shared * grave - asked[theirs]))
    if wanted[mine] > needs[mine].free_own * grave + got { return month }
  }

  none
}

fn ModelType.of(
  graves: [ModelGrave],
  kind: BurialType,
  changes: [Int; 2],
  observed: Int,
  today: Date,
) -> ModelType {
  needs = BurialType.all.map(each => Need.of(graves, each, observed, today))
  free = graves.count(it => it.status() == "free" and it.has_room(kind))
  free_shared = free - needs[Int(kind)].free_own
  without_years = ModelType {
    outlook: "not_offered",
    years_remaining: none,
    closing_year: none,
    years_remaining_without_shift: none,
    shift_percent_per_year: Tenths.units(changes[Int(kind)]),
    free_graves: free,
    room_in_family_graves: graves
      .filter(it => not it.is_unusable and it.taken_by() is not none)
      .sum(it => it.room(kind)),
  }

  if graves.all(it => it.spaces[Int(kind)] == 0) { return without_years }
  if free == 0 {
    return ModelType {
      ..without_years,
      outlook: "none_free",
      years_remaining: 0,
      years_remaining_without_shift: 0,
    }
  }

  if needs[Int(kind)].taken == 0 {
    return ModelType { ..without_years, outlook: "no_recent_demand" }
  }

  months = months_left(needs, changes, free_shared, kind)
  ModelType {
    ..without_years,
    outlook: if months is none { "over_100_years" } else { "runs_out" },
    years_remaining: months.map(in_years),
    closing_year: months.map(n => (today.plus_months(n) else panic("that's a date")).year),
    years_remaining_without_shift: months_left(needs, [0, 0], free_shared, kind).map(in_years),
  }
}

fn in_years(months: Int) -> Tenths { Tenths.units(months * 10 / 12) }

// `changes` is the shift for coffins and for ashes, in thousandths a year.
pub fn ModelReport.of(graves: [ModelGrave], changes: [Int; 2], today: Date) -> ModelReport {
  first = graves.filter_map(it => it.as_of(today).taken_by()?.on).min()
  observed = first.map(day => (whole_months(day, today) + 1).clamp(3, 60)) else 60

  var counts = Map<Text, Int>()
  counts["total"] = graves.size
  for status in ["free", "reserved", "partly_used", "full", "unusable"] {
    counts[status] = graves.count(it => it.status() == status)
  }

  ModelReport {
    graves: counts,
    months_observed: observed,
    coffin: ModelType.of(graves, :coffin, changes, observed, today),
    ashes: ModelType.of(graves, :ashes, changes, observed, today),
  }
}

// ## The plan

pub data ModelSection { id: Int, use_order: Int? }

// These have the reply's names.
pub data ModelPlan { coffin: PlannedType, ashes: PlannedType, sections: List<PlannedSection> }
pub data PlannedSection { id: Int, use_order: Int?, coffin: PlannedType, ashes: PlannedType }

pub data PlannedType {
  outlook: Text,
  years_remaining: Tenths?,
  closing_year: Int?,
  needed_from: Int? = none,
  graves_short: Int? = none,
  act_by: Int? = none,
  act_now: Bool? = none,
}

pub ModelPlan is Json

fn taken_in(graves: [ModelGrave], kind: BurialType, years: Int, today: Date) -> List<ModelGrave> {
  graves.filter(
    it => it.as_of(today).taken_by() is some(entry)
      and entry.kind == kind
      and entry.age(today) < years
  )
}

// The sorts of grave are those just for coffins, those just for ashes, and these.
const shared_sort = 2

fn ModelGrave.sort(self) -> Int {
  if @is_only_for(:coffin) { 0 } else if @is_only_for(:ashes) { 1 } else { shared_sort }
}

// A section as the months are run. `free` and `weights` are by sort, and the rest by type of
// burial.
data Running {
  free: List<Int>,
  weights: List<List<Int>>,
  ends: [Int?; 2] = [none, none],
  needed: [Int?; 2] = [none, none],
}

fn Running.give(edit self, sort: Int, edit wanted: Int) {
  given = min(wanted, @free[sort])
  @free[sort] -= given
  wanted -= given
}

fn Running.end(edit self, kind: Int, month: Int) { @ends[kind] = @ends[kind] else month }

// Runs a month for one type of burial, and returns what's unmet.
fn run_month(edit sections: [Running], kind: Int, for_each_weight: Int, month: Int) -> Int {
  var moved = 0
  for edit it in sections {
    var of_own = for_each_weight * it.weights[kind][kind]
    var of_shared = for_each_weight * it.weights[kind][shared_sort]
    it.give(kind, edit of_own)
    it.give(shared_sort, edit of_shared)
    it.give(shared_sort, edit of_own)
    it.give(kind, edit of_shared)
    if of_own + of_shared > 0 { it.end(kind, month) }
    moved += of_own + of_shared
  }

  for edit it in sections {
    offered = moved
    it.give(kind, edit moved)
    it.give(shared_sort, edit moved)
    if moved < offered { it.needed[kind] = it.needed[kind] else month }
    if moved > 0 { it.end(kind, month) }
  }

  moved
}

fn year_of(month: Int, today: Date) -> Int {
  (today.plus_months(month) else panic("that's a date")).year
}

fn PlannedType.of(in_forecast: ModelType, months: Int?, today: Date) -> PlannedType {
  if in_forecast.outlook is "not_offered" | "none_free" | "no_recent_demand" {
    return PlannedType {
      outlook: in_forecast.outlook,
      years_remaining: in_forecast.years_remaining,
      closing_year: in_forecast.closing_year,
    }
  }

  PlannedType {
    outlook: if months is none { "over_100_years" } else { "runs_out" },
    years_remaining: months.map(in_years),
    closing_year: months.map(month => year_of(month, today)),
  }
}

fn ModelSection.graves(self, graves: [ModelGrave]) -> List<ModelGrave> {
  graves.filter(it => it.section == @id)
}

// The plan for one group's sections and their graves.
pub fn ModelPlan.of(
  sections: [ModelSection],
  graves: [ModelGrave],
  changes: [Int; 2],
  years: Int,
  lead_years: Int,
  today: Date,
) -> ModelPlan {
  ordered = sections
    .sorted_by(it => it.id)
    .sorted_by(it => -BurialType.all.sum(kind => taken_in(it.graves(graves), kind, 1, today).size))
    .sorted_by(it => it.use_order else 1001)

  combined = ModelReport.of(graves, changes, today)
  needs = BurialType.all.map(kind => Need.of(graves, kind, combined.months_observed, today))
  counted = BurialType.all.map(kind => {
    last_year = taken_in(graves, kind, 1, today)
    if last_year.size >= 5 { last_year } else { taken_in(graves, kind, 5, today) }
  })

  grave =
    1000 * needs[0].months * needs[1].months * max(counted[0].size, 1) * max(counted[1].size, 1)
  var running = ordered.map(section => Running {
    free: [0, 1, 2].map(
      sort => grave
        * section.graves(graves).count(it => it.status() == "free" and it.sort() == sort)
    ),
    weights: counted.map(
      taken => [0, 1, 2].map(sort => section.graves(taken).count(it => it.sort() == sort))
    ),
  })

  var unmet = List.filled(2, List<Int>())
  for month in 0..1200 {
    for edit it in running {
      for kind in 0..2 {
        if it.free[kind] + it.free[shared_sort] == 0 { it.end(kind, month) }
      }
    }

    for kind, need in needs {
      wanted =
        grave * need.taken * (1000 + changes[kind] * min(month / 12 + 1, 10)) / 1000 / need.months
      unmet[kind].push(run_month(edit running, kind, wanted / max(counted[kind].size, 1), month))
    }
  }

  whole = [0, 1].map(kind => {
    first = unmet[kind].find_where(amount => amount > 0)
    PlannedType {
      ..PlannedType.of([combined.coffin, combined.ashes][kind], first, today),
      graves_short: unmet[kind][..12 * years].sum().ceil_div(grave),
      act_by: first.map(month => year_of(month, today) - lead_years),
      act_now: unmet[kind][..12 * lead_years + 1].any(amount => amount > 0),
    }
  })

  ModelPlan {
    coffin: whole[0],
    ashes: whole[1],
    sections: List.filled_by(ordered.size, i => {
      report = ModelReport.of(ordered[i].graves(graves), changes, today)
      types = [0, 1].map(kind => PlannedType {
        ..PlannedType.of([report.coffin, report.ashes][kind], running[i].ends[kind], today),
        needed_from: running[i].needed[kind].map(month => year_of(month, today)),
      })

      PlannedSection {
        id: ordered[i].id,
        use_order: ordered[i].use_order,
        coffin: types[0],
        ashes: types[1],
      }
    }),
  }
}

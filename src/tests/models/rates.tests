// Compares the yearly rates with a plain model. A busy year takes many graves, so this enters its
// records in batches.
import server/scenarios { Reply }
import /src/grave { BurialType }
import /src/main { with_server }
import /src/tests/client { add_graves, add_section, bury, bury_relative, forecast, reserve }
import ./actions { Place }

with main

// `months` is how many are observed if the first record is on that day.
table Day         | date: Str    | is_recent: Bool | is_last_year: Bool | months: Int {
  long_ago        | "1950-06-01" | false           | false              | 60
  three_years_ago | "2024-03-15" | true            | false              | 36
  a_year_ago      | "2026-03-01" | true            | false              | 13
  a_day_later     | "2026-03-02" | true            | true               | 12
  tomorrow        | "2027-03-02" | true            | true               | 3
}

type BatchSize = Int where 1 <= it <= 6

// Some graves that were all taken on one day. Each may then have had a burial by family right.
data Batch {
  place: Place,
  kind: BurialType,
  size: BatchSize,
  is_reserved: Bool,
  taken_on: Day,
  relative_on: Day?,
}

type Batches = List<Batch> where it.size <= 8
const graves_of_each_sort = 48

// The day on which a batch added to this measure of demand, if it did.
fn Batch.day_of(self, measure: Str) -> Day? {
  match measure {
    "free_graves_taken" => @taken_on
    "reservations" => if @is_reserved { @taken_on } else { none }
    "new_grave_burials" => if @is_reserved { @relative_day() } else { @taken_on }
    else => if @is_reserved { none } else { @relative_day() }
  }
}

fn Batch.relative_day(self) -> Day? {
  @relative_on.map(on => Day.all[max(Int(on), Int(@taken_on))])
}

fn Batch.enter(self, edit free: List<Int>) {
  for _ in 0..@size {
    id = free.remove(0)
    reply = if @is_reserved {
      reserve(id, @kind, @taken_on.date)
    } else {
      bury(id, @kind, @taken_on.date)
    }

    expect reply.status() == 201
    if @relative_day() is some(on) { expect bury_relative(id, @kind, on.date).status() == 201 }
  }
}

fn tenths(n: Int) -> Text { "{n / 10}.{n % 10}" }

fn expect_rates(report: Reply, path: Str, places: [Place], all_batches: [Batch], kind: BurialType) {
  in_places = all_batches.filter(it => places.has(it.place))
  observed = in_places.map(it => it.taken_on.months).max() else 60
  batches = in_places.filter(it => it.kind == kind)
  free = places.size * graves_of_each_sort - batches.sum(it => it.size)

  for measure in [
    "new_grave_burials", "family_grave_burials", "reservations", "free_graves_taken",
  ] {
    recent =
      batches.sum(it => if it.day_of(measure) is some(on) and on.is_recent { it.size } else { 0 })
    last_year = batches.sum(it => if it.day_of(measure) is some(on) and on.is_last_year {
      it.size
    } else {
      0
    })

    is_busy = last_year >= 5 and F64(last_year) > F64(recent * 12) / F64(observed)
    (count, months) = if is_busy { (last_year, 12) } else { (recent, observed) }

    at = "{path}.{kind.name}"
    expect report.int_at("{at}.demand.{measure}.recent") == recent
    expect report.int_at("{at}.demand.{measure}.last_twelve_months") == last_year
    expect report.json_at("{at}.demand.{measure}.per_year")
      == tenths((count * 240 + months) / (2 * months))
    if measure == "free_graves_taken" {
      lasts = if count == 0 { 1200 } else { free * months / count }
      expect report.json_at("{at}.years_remaining_without_shift")
        == if free == 0 { "0.0" } else if lasts >= 1200 { "null" } else { tenths(lasts * 10 / 12) }
    }
  }
}

test "every report follows the rule for a busy year" (batches: Batches) {
  set_time_limit(2m)
  with_server(() => {
    sections = [add_section("Lawn"), add_section("Hill"), add_section("East", "Muslim")]
    for place in Place.all {
      for (kind, depth, ashes) in [(BurialType.coffin, 2, 0), (BurialType.ashes, 0, 2)] {
        var free = add_graves(sections[Int(place)], graves_of_each_sort, depth, ashes)
        for batch in batches.filter(it => it.place == place and it.kind == kind) {
          batch.enter(edit free)
        }
      }
    }

    report = forecast()
    for kind in BurialType.all {
      expect_rates(report, "general", [:lawn, :hill], batches, kind)
      expect_rates(report, "faiths.0", [:east], batches, kind)
      for place in Place.all {
        expect_rates(report, "sections.{Int(place)}", [place], batches, kind)
      }
    }
  })
}

// Measures the shift toward cremation, or away from it.
part proofs/shift

import ./demand { Events }
import ./grave { BurialType }
import ./projection { Change, Trend, steepest_fall, steepest_rise }

// With less than this, a trend would be chance.
const fewest_burials = 30
const fewest_years = 3

const years_measured = 10

// The free graves that a type took in each year, the latest first, back to the oldest of the last
// ten that has a burial of either type.
spec fn taken_by_year(history: [Events], kind: BurialType) -> [Int] {
  burials = history.filter(events => events.event != :reservation and events.years_ago < 10)
  oldest = burials.map(events => events.years_ago).max() else return []
  range_list(0, oldest + 1).map(age => {
    demand.taken_within(history, kind, age + 1) - demand.taken_within(history, kind, age)
  })
}

spec fn never_fell(counts: [Int]) -> Bool {
  every age in 1..counts.size { counts[age] <= counts[age - 1] }
}

// Whether the least-squares line through these yearly counts, the latest first, drops by at least
// so many thousandths of the latest five's mean, once it's rounded.
spec fn falls_by(counts: [Int], thousandths: Int) -> Bool {
  (n, ages) = (counts.size, range_list(0, counts.size))
  drop = n * ages.sum(age => age * counts[age]) - ages.sum() * counts.sum()
  run = n * ages.sum(age => age * age) - ages.sum() * ages.sum()
  latest = counts[..min(n, 5)]
  drop > 0
    and latest.sum() > 0
    and (2 * thousandths - 1) * run * latest.sum() <= 2 * 1000 * drop * latest.size
}

// A type's share of burials also falls when only the other type grows. So the shift follows the
// shares, but lowers a demand no faster than it has been falling by itself.
pub fn trend(history: [Events]) -> Trend {
  // No type is projected to fall faster than its own free graves taken have.
  claim every kind: BurialType {
    if result.of(kind) < 0 { falls_by(taken_by_year(history, kind), -result.of(kind)) }
  }

  // If those have held steady or risen, it isn't projected to fall at all.
  claim every kind: BurialType {
    if never_fell(taken_by_year(history, kind)) { result.of(kind) >= 0 }
  }

  // A real fall still counts, and a rise is left as it is.
  claim every kind: BurialType {
    (change, unlimited) = (result.of(kind), share_trend(history).of(kind))
    change == unlimited
      or (unlimited < change <= 0 and not falls_by(taken_by_year(history, kind), 1 - change))
  }

  by_share = share_trend(history)
  Trend {
    coffin: max(by_share.coffin, -own_fall(yearly_takings(history, :coffin))),
    ashes: max(by_share.ashes, -own_fall(yearly_takings(history, :ashes))),
  }
}

fn measured_burials(history: [Events]) -> List<Events> {
  history.filter(events => events.event != :reservation and events.years_ago < years_measured)
}

fn yearly_takings(history: [Events], kind: BurialType) -> List<Int> {
  claim result == taken_by_year(history, kind)
  claim result.size <= 10

  oldest = measured_burials(history).map(events => events.years_ago).max() else return []
  List.filled_by(oldest + 1, years_ago => demand.taken_in_year(history, kind, years_ago))
}

// The yearly drop of the least-squares line, in thousandths of the recent mean.
fn own_fall(counts: [Int]) -> Int {
  require counts.size <= years_measured
  claim result >= 0
  claim every fall in 1..=-steepest_fall { (fall <= result) == falls_by(counts, fall) } by {
    falls_by_tilt(counts, fall)
  }

  claim if never_fell(counts) { result == 0 }

  // The line drops by 6 * tilt / (n³ - n) a year.
  n = counts.size
  var tilt = 0
  for years_ago, count in counts {
    invariant tilt == tilt_of(counts, years_ago)

    tilt += (2 * years_ago - (n - 1)) * count
  }

  proof no_tilt_without_a_fall(counts, n)

  recent = counts.first_items(demand.recent_years)
  if tilt <= 0 or recent.sum() <= 0 { return 0 }

  (over, under) = (tilt * (6 * 1000 * recent.size), (n * n * n - n) * recent.sum())
  rounded = (2 * over + under) / (2 * under)
  prove every fall: Int { (fall <= rounded) == falls_by(counts, fall) } by {
    falls_by_tilt(counts, fall)
    rounds_to_at_least(rounded, fall, over, under)
  }

  rounded
}

// Fits a straight line to the share of burials that were of ashes, and returns what that does to
// each type's demand. One type gains the burials that the other loses.
fn share_trend(history: [Events]) -> Trend {
  burials = measured_burials(history)
  years = Set.of(burials.map(events => events.years_ago))
  if burials.sum(events => events.count) < fewest_burials or years.size < fewest_years {
    return Trend {}
  }

  (coffins, ashes) = (recent_burials(history, :coffin), recent_burials(history, :ashes))
  if coffins == 0.0 or ashes == 0.0 { return Trend {} }

  // These are in thousandths of a burial, and neither type may change by more than a Change allows.
  (fall, rise) = (F64(-steepest_fall), F64(steepest_rise))
  moved_to_ashes = (1000.0 * yearly_rise_in_ashes_share(burials) * (coffins + ashes)).clamp(
    -min(fall * ashes, rise * coffins),
    min(fall * coffins, rise * ashes),
  )
  Trend { coffin: to_change(-moved_to_ashes / coffins), ashes: to_change(moved_to_ashes / ashes) }
}

fn recent_burials(history: [Events], kind: BurialType) -> F64 {
  F64(
    demand.recent(history, kind, :new_grave_burials)
      + demand.recent(history, kind, :family_grave_burials)
  )
}

// The slope of the least-squares line. The burials have to be from more than one year.
fn yearly_rise_in_ashes_share(burials: [Events]) -> F64 {
  mean_age = F64(burials.sum(events => events.years_ago * events.count))
    / F64(burials.sum(events => events.count))

  var covariance = 0.0, variance = 0.0
  for events in burials {
    year = mean_age - F64(events.years_ago)
    variance += F64(events.count) * year * year
    if events.burial_type == :ashes { covariance += F64(events.count) * year }
  }

  covariance / variance
}

fn to_change(thousandths: F64) -> Change {
  thousandths.round().to_int(steepest_fall, steepest_rise) else panic("the shift has been limited")
}

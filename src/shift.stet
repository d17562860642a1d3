// Measures the shift toward cremation, or away from it.
import ./demand { Events }
import ./grave { BurialType }
import ./projection { Change, Trend, steepest_fall, steepest_rise }

// With less than this, a trend would be chance.
const fewest_burials = 30
const fewest_years = 3

const years_measured = 10

// Fits a straight line to the share of burials that were of ashes, and returns what that does to
// each type's demand. One type gains the burials that the other loses.
pub fn trend(history: [Events]) -> Trend {
  burials =
    history.filter(events => events.event != :reservation and events.years_ago < years_measured)
  years = Set.of(burials.map(events => events.years_ago))
  if burials.sum(events => events.count) < fewest_burials or years.size < fewest_years {
    return Trend {}
  }

  (coffins, ashes) = (recent_burials(history, :coffin), recent_burials(history, :ashes))
  if coffins == 0.0 or ashes == 0.0 { return Trend {} }

  // These are in thousandths of a burial, and neither type may change by more than a Change allows.
  (fall, rise) = (F64(-steepest_fall), F64(steepest_rise))
  moved_to_ashes = (1000.0 * yearly_rise_in_ashes_share(burials) * (coffins + ashes)).clamp(
    -min(fall * ashes, rise * coffins),
    min(fall * coffins, rise * ashes),
  )
  Trend { coffin: to_change(-moved_to_ashes / coffins), ashes: to_change(moved_to_ashes / ashes) }
}

fn recent_burials(history: [Events], kind: BurialType) -> F64 {
  F64(
    demand.recent(history, kind, :new_grave_burials)
      + demand.recent(history, kind, :family_grave_burials)
  )
}

// The slope of the least-squares line. The burials have to be from more than one year.
fn yearly_rise_in_ashes_share(burials: [Events]) -> F64 {
  mean_age = F64(burials.sum(events => events.years_ago * events.count))
    / F64(burials.sum(events => events.count))

  var covariance = 0.0, variance = 0.0
  for events in burials {
    year = mean_age - F64(events.years_ago)
    variance += F64(events.count) * year * year
    if events.burial_type == :ashes { covariance += F64(events.count) * year }
  }

  covariance / variance
}

fn to_change(thousandths: F64) -> Change {
  thousandths.round().to_int(steepest_fall, steepest_rise) else panic("the shift has been limited")
}

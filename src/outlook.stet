// What trustees are told about the time that's left for one type of burial.
import json { Json }
import time { Date }
import ./demand { Events }
import ./grave { BurialType }
import ./projection { Pace, Trend }
import ./supply { Group, Stock }

// One section, or several taken together.
pub data Ground { groups: List<Group>, free: Stock, events: List<Events> }

pub type Verdict = not_offered | none_free | no_recent_demand | runs_out | over_100_years
pub type Years = Decimal(1)

pub data Outlook { outlook: Verdict, years_remaining: Years? = none, closing_year: Int? = none }
pub Outlook is Json { writes_null = true }

pub fn Ground.pace(self, trend: Trend, today: Date) -> Pace {
  Pace {
    coffin: demand.takings(@events, :coffin, trend.coffin),
    ashes: demand.takings(@events, :ashes, trend.ashes),
    months: demand.months_observed(@events, today),
  }
}

pub fn Ground.outlook(self, kind: BurialType, trend: Trend, today: Date) -> Outlook {
  spec taken = demand.recently_taken(@events, kind)
  spec free = @free.taking(kind)

  // With no recent demand there's no closing year.
  claim if taken == 0 { result.closing_year is none }
  claim (result.closing_year is not none) == (result.outlook == :runs_out)

  // The warning is never left out: if what's free would go in under 50 years at the rate of the
  // last five, there's a closing year.
  claim if 0 < free and free * 5 < taken * 50 { result.closing_year is not none }

  // Whatever the trend, the years are at most twice what's free, divided by that rate.
  claim if result.years_remaining is some(years) { years.units * taken <= 10 * 2 * free * 5 }

  if @free.taking(kind) == 0 {
    is_offered = @groups.any(group => group.grave.is_made_for(kind))
    return if is_offered {
      Outlook { outlook: :none_free, years_remaining: 0 }
    } else {
      Outlook { outlook: :not_offered }
    }
  }

  pace = @pace(trend, today)
  if pace.of(kind).total() == 0 { return Outlook { outlook: :no_recent_demand } }

  months = projection.months_covered(@free, pace, kind)
  if months == projection.horizon_months { return Outlook { outlook: :over_100_years } }

  Outlook {
    outlook: :runs_out,
    years_remaining: Years.units(months * 10 / 12),  // This rounds down.
    closing_year: today.year + (today.month - 1 + months) / 12,
  }
}

// What trustees are told about the time that's left for one type of burial.
import json { Json }
import time { Date }
import ./demand { Events }
import ./grave { BurialType }
import ./projection { Pace, Rate, Trend }
import ./supply { Stock, Tally }

// One section, or several taken together.
pub data Ground { tallies: List<Tally>, free: Stock, events: List<Events> }

pub type Verdict = not_offered | none_free | no_recent_demand | runs_out | over_100_years
pub type Years = Decimal(1)

pub data Outlook { outlook: Verdict, years_remaining: Years? = none, closing_year: Int? = none }
pub Outlook is Json { writes_null = true }

// The most months that a trustee could take this to promise, by its years or by its closing year.
pub spec fn Outlook.months_promised(self, today: Date) -> Int {
  by_years = if @years_remaining is some(years) { (years.units * 12).ceil_div(10) } else { 0 }
  by_closing = if @closing_year is some(year) {
    (year - today.year) * 12 - (today.month - 1)
  } else {
    0
  }

  if @outlook == :over_100_years { 100 * 12 } else { max(by_years, by_closing) }
}

// Whether this gives `months` from today as tenths of a year, rounded down, and as the year in
// which they end.
spec fn Outlook.ends_after(self, months: Int, today: Date) -> Bool {
  @years_remaining is some(years)
    and years.units * 12 <= months * 10 < (years.units + 1) * 12
    and @closing_year is some(year)
    and year * 12 <= today.year * 12 + (today.month - 1) + months < (year + 1) * 12
}

pub fn Ground.pace(self, trend: Trend, today: Date) -> Pace {
  claim every kind: BurialType {
    result.of(kind).rate()
      == demand.rate_taken(@events, kind, demand.months_observed(@events, today), trend.of(kind))
  }

  observed = demand.months_observed(@events, today)
  Pace {
    coffin: demand.takings(@events, :coffin, observed, trend.coffin),
    ashes: demand.takings(@events, :ashes, observed, trend.ashes),
  }
}

pub fn Ground.outlook(self, kind: BurialType, trend: Trend, today: Date) -> Outlook {
  spec free = @free.taking(kind)
  spec taken = demand.taken_within(@events, kind, 5)
  spec change = trend.of(kind)
  spec projected = demand.rate_taken(@events, kind, demand.months_observed(@events, today), change)
  spec average = Rate { count: taken, period: 60, change }
  spec last_year = Rate { count: demand.taken_within(@events, kind, 1), period: 12, change }

  // What each verdict means, and which figures come with it.
  claim (result.outlook is :none_free | :not_offered) == (free == 0)
  claim (result.outlook == :no_recent_demand) == (free > 0 and taken == 0)
  claim (result.years_remaining is not none) == (result.outlook is :runs_out | :none_free)
  claim (result.closing_year is not none) == (result.outlook == :runs_out)

  // Rule 3: with no recent demand there's no closing year.
  claim if taken == 0 { result.closing_year is none }

  // Rule 4: the free graves cover what's promised, at the projected demand. The figures are those
  // of `months_covered`, which promises no grave to both types.
  claim projected.is_met(free, result.months_promised(today))
  claim if free > 0 and taken > 0 {
    covered = projection.months_covered(@free, @pace(trend, today), kind)
    if covered < 100 * 12 {
      result.ends_after(covered, today)
    } else {
      result.outlook == :over_100_years
    }
  }

  // Rule 4 would mean little if the demand were set too low. However the rate is chosen, it's no
  // less than the last five years' average, with the shift on top. And if what's free would go in
  // under 50 years at that average, there's a closing year.
  claim average.is_met(free, result.months_promised(today))
  claim if 0 < free and free * 5 < taken * 50 { result.closing_year is not none }

  // Rule 8: quiet years don't hide a busy one. `TypeReport.of` carries this over to the report.
  claim if last_year.count >= 5 { last_year.is_met(free, result.months_promised(today)) }

  if @free.taking(kind) == 0 {
    is_offered = @tallies.any(tally => tally.grave.is_made_for(kind))
    return if is_offered {
      Outlook { outlook: :none_free, years_remaining: 0 }
    } else {
      Outlook { outlook: :not_offered }
    }
  }

  pace = @pace(trend, today)
  if pace.of(kind).total() == 0 { return Outlook { outlook: :no_recent_demand } }

  months = projection.months_covered(@free, pace, kind)
  outlook = Outlook.after(months, today)

  // The graves meet the projected demand for those months, and so they meet the two slower ones.
  spec promised = outlook.months_promised(today)
  proof projection.in_whole_graves(pace, kind, free, months)
  proof projection.meets_less(projected, free, months, average, promised)
  proof projection.meets_less(projected, free, months, last_year, promised)

  // A shift at most doubles the time, so under 50 years can't become 100.
  proof projection.least_level(change, promised)
  outlook
}

pub fn Outlook.after(months: Size, today: Date) -> Outlook {
  claim result.months_promised(today) <= months

  if months == projection.horizon_months { return Outlook { outlook: :over_100_years } }

  Outlook {
    outlook: :runs_out,
    years_remaining: Years.units(months * 10 / 12),  // This rounds down.
    closing_year: year_after(months, today),
  }
}

// The year of the first month after so many, of which this month is the first.
pub fn year_after(months: Size, today: Date) -> Int { today.year + (today.month - 1 + months) / 12 }

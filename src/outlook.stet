// What trustees are told about the time that's left for one type of burial.
import json { Json }
import time { Date }
import ./demand { Events }
import ./grave { BurialType }
import ./projection { Pace, Rate, Takings, Trend }
import ./supply { Stock, Tally }

// One section, or several taken together.
pub data Ground { tallies: List<Tally>, free: Stock, events: List<Events> }

pub type Verdict = not_offered | none_free | no_recent_demand | runs_out | over_100_years
pub type Years = Decimal(1)

pub data Outlook { outlook: Verdict, years_remaining: Years? = none, closing_year: Int? = none }
pub Outlook is Json { writes_null = true }

// Whether this promises no longer than `free` graves would last at `per_year`.
spec fn Outlook.promises_at_most(self, free: Int, per_year: Int) -> Bool {
  match @outlook {
    :not_offered | :none_free => free == 0
    :runs_out => @years_remaining is some(years) and years.units * per_year <= 10 * free
    :over_100_years => 100 * per_year <= free
    :no_recent_demand => false
  }
}

// The most months that a trustee could take this to promise, by its years or by its closing year.
pub spec fn Outlook.months_promised(self, today: Date) -> Int {
  by_years = if @years_remaining is some(years) { (years.units * 12).ceil_div(10) } else { 0 }
  by_closing = if @closing_year is some(year) {
    (year - today.year) * 12 - (today.month - 1)
  } else {
    0
  }

  if @outlook == :over_100_years { 100 * 12 } else { max(by_years, by_closing) }
}

// Whether this gives `months` from today as tenths of a year, rounded down, and as the year in
// which they end.
spec fn Outlook.ends_after(self, months: Int, today: Date) -> Bool {
  @years_remaining is some(years)
    and years.units * 12 <= months * 10 < (years.units + 1) * 12
    and @closing_year is some(year)
    and year * 12 <= today.year * 12 + (today.month - 1) + months < (year + 1) * 12
}

pub fn Ground.pace(self, trend: Trend, today: Date) -> Pace {
  claim every kind: BurialType {
    result.of(kind).rate()
      == demand.rate_taken(@events, kind, demand.months_observed(@events, today), trend.of(kind))
  }

  observed = demand.months_observed(@events, today)
  Pace {
    coffin: demand.takings(@events, :coffin, observed, trend.coffin),
    ashes: demand.takings(@events, :ashes, observed, trend.ashes),
  }
}

pub fn Ground.outlook(self, kind: BurialType, trend: Trend, today: Date) -> Outlook {
  spec taken = demand.taken_within(@events, kind, 5)
  spec taken_last_year = demand.taken_within(@events, kind, 1)
  spec free = @free.taking(kind)
  spec change = trend.of(kind)
  spec projected = demand.rate_taken(@events, kind, demand.months_observed(@events, today), change)
  spec average = Rate { count: taken, period: 60, change }
  spec last_year = Rate { count: taken_last_year, period: 12, change }

  // The years remaining and the closing year are those of the months that the free graves cover.
  claim if free > 0 and taken > 0 {
    covered = projection.months_covered(@free, @pace(trend, today), kind)
    if covered < 100 * 12 {
      result.ends_after(covered, today)
    } else {
      result.outlook == :over_100_years
    }
  }

  claim (result.outlook == :no_recent_demand) == (free > 0 and taken == 0)
  claim (result.outlook is :none_free | :not_offered) == (free == 0)

  // The town is never promised more than its free graves cover at the projected demand, whichever
  // way the shift runs. However the rate is chosen, that's no less than the last five years'
  // average or a busy last year, with the shift on top.
  claim projected.is_met(free, result.months_promised(today))
  claim average.is_met(free, result.months_promised(today))
  claim if taken_last_year >= 5 { last_year.is_met(free, result.months_promised(today)) }

  // With no recent demand there's no closing year.
  claim if taken == 0 { result.closing_year is none }
  claim (result.closing_year is not none) == (result.outlook == :runs_out)

  // The warning is never left out: if what's free would go in under 50 years at the rate of the
  // last five, there's a closing year.
  claim if 0 < free and free * 5 < taken * 50 { result.closing_year is not none }

  // Whatever the trend, the years are at most twice what's free, divided by that rate.
  claim if result.years_remaining is some(years) { years.units * taken <= 10 * 2 * free * 5 }

  // Quiet years don't hide a busy one. Unless the shift is away from this type, the town is never
  // promised longer than what's free would last if it went as it did in the last twelve months.
  claim if taken_last_year >= 5 and trend.of(kind) >= 0 {
    result.promises_at_most(free, taken_last_year)
  }

  if @free.taking(kind) == 0 {
    is_offered = @tallies.any(tally => tally.grave.is_made_for(kind))
    return if is_offered {
      Outlook { outlook: :none_free, years_remaining: 0 }
    } else {
      Outlook { outlook: :not_offered }
    }
  }

  pace = @pace(trend, today)
  if pace.of(kind).total() == 0 { return Outlook { outlook: :no_recent_demand } }

  // The rate is no lower than the last five years', or than a busy last year's.
  spec mine = pace.of(kind)
  prove taken * mine.months <= 60 * mine.total()
  prove if taken_last_year >= 5 { taken_last_year * mine.months <= 12 * mine.total() }

  months = projection.months_covered(@free, pace, kind)
  proof lasts_no_longer(months, 2 * free, mine, taken, 60)
  proof lasts_no_longer(months, free, mine, taken_last_year, 12)
  outlook = Outlook.after(months, today)
  spec promised = outlook.months_promised(today)
  proof projection.in_whole_graves(pace, kind, free, months)
  proof projection.meets_less(projected, free, months, average, promised)

  // As for the five years' average, so for a busy last year.
  proof projection.meets_less(projected, free, months, last_year, promised)
  outlook
}

pub fn Outlook.after(months: Size, today: Date) -> Outlook {
  claim result.months_promised(today) <= months

  if months == projection.horizon_months { return Outlook { outlook: :over_100_years } }

  Outlook {
    outlook: :runs_out,
    years_remaining: Years.units(months * 10 / 12),  // This rounds down.
    closing_year: year_after(months, today),
  }
}

// The year of the first month after so many, of which this month is the first.
pub fn year_after(months: Size, today: Date) -> Int { today.year + (today.month - 1 + months) / 12 }

// Graves that cover some months at the rate of `takings` also cover them at any lower rate.
proof fn lasts_no_longer(months: Int, graves: Int, takings: Takings, count: Int, period: Int) {
  require months >= 0, period > 0
  claim if months * takings.total() <= graves * takings.months
      and count * takings.months <= period * takings.total() {
    months * count <= graves * period
  }
}

// A lemma that carries a claim about an outlook over to the report.
part of forecast

// With no shift, graves that meet a demand for the months that are promised cover the years shown.
proof fn years_are_met(shown: Outlook, per_year: Int, free: Int, today: Date) {
  spec steady = Rate { count: per_year, period: 12, change: 0 }

  claim if per_year >= 0
      and steady.is_met(free, shown.months_promised(today))
      and shown.outlook != :over_100_years
      and shown.years_remaining is some(years) {
    years.units * per_year <= 10 * free
  }

  projection.least_level(0, shown.months_promised(today))
}

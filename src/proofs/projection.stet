// Lemmas for the claims about how long free graves last.
part of projection

proof fn in_parts(pace: Pace, kind: BurialType, months: Int) {
  claim wanted_by(pace, kind, months)
    == pace.of(kind).rate().count * level_over(pace.of(kind).change, months)
      * pace.of(other(kind)).months

  if months > 0 { in_parts(pace, kind, months - 1) }
}

// This restates in whole graves what `months_covered` claims in parts of them.
pub proof fn in_whole_graves(pace: Pace, kind: BurialType, graves: Int, months: Int) {
  claim if wanted_by(pace, kind, months) <= graves * 1000 * pace.coffin.months * pace.ashes.months {
    pace.of(kind).rate().is_met(graves, months)
  }

  in_parts(pace, kind, months)
}

// A falling shift at most halves a demand, and no other shift lowers it.
pub proof fn least_level(change: Change, months: Int) {
  claim level_over(change, months) >= 500 * months
  claim if change >= 0 { level_over(change, months) >= 1000 * months }

  if months > 0 { least_level(change, months - 1) }
}

// Graves that meet a demand for some months also meet a slower one, and for fewer months.
pub proof fn meets_less(rate: Rate, graves: Int, months: Int, slower: Rate, fewer: Int) {
  require rate.period > 0, slower.period > 0, slower.count >= 0, slower.change == rate.change

  claim if rate.is_met(graves, months)
      and slower.count * rate.period <= rate.count * slower.period
      and fewer <= months {
    slower.is_met(graves, fewer)
  }
}

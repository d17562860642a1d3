// Lemmas that carry the claims about filling sections over to the plan's reply.
part of plan

// The order of use neither adds a free grave nor loses one.
proof fn same_graves(sections: [Section], ordered: [Section], members: [Member]) {
  require is_permutation(ordered, sections), are_members(members, ordered)

  claim filling.free_for(members, :coffin) == free_for(sections, :coffin)
  claim filling.free_for(members, :ashes) == free_for(sections, :ashes)
  claim filling.free_in_all(members) == free_in_all(sections)
}

// Graves that are enough for some months of each type are enough for fewer.
proof fn fewer_fit(pace: Pace, months: [Int; 2], fewer: [Int; 2], graves: Int) {
  claim if both_fit(pace, months[0], months[1], graves)
      and fewer[0] <= months[0]
      and fewer[1] <= months[1] {
    both_fit(pace, fewer[0], fewer[1], graves)
  }
}

spec fn are_members(members: [Member], sections: [Section]) -> Bool {
  members.size == sections.size and every i, section in sections {
    members[i].free.taking(:coffin) == supply.open_to_newcomers(section.tallies, :coffin)
      and members[i].free.taking(:ashes) == supply.open_to_newcomers(section.tallies, :ashes)
      and members[i].free.total() == supply.with_status(section.tallies, :free)
  }
}

spec fn GroupNeed.follows(self, found: Outcome, terms: Terms, today: Date) -> Bool {
  @outlook.value.months_promised(today) <= found.months_covered
    and @graves_short == found.graves_short
    and @act_now == (found.months_covered <= 12 * terms.lead_years)
    and (@act_by is none) == (found.months_covered >= horizon_months)
}

proof fn stays_true(
  need: GroupNeed,
  found: Outcome,
  members: [Member],
  pace: Pace,
  kind: BurialType,
  terms: Terms,
  today: Date,
) {
  require need.follows(found, terms, today), found.is_true_to(members, pace, kind, 12 * terms.years)

  claim need.is_true_to(pace, kind, filling.free_for(members, kind), terms, today)

  (rate, free) = (pace.of(kind).rate(), filling.free_for(members, kind))
  (covered, lead) = (found.months_covered, 12 * terms.lead_years + 1)

  // The months that are covered include those that are promised, and the lead if there's no
  // warning.
  projection.meets_less(rate, free, covered, rate, need.outlook.value.months_promised(today))
  projection.meets_less(rate, free, covered, rate, lead)
  fewer_fit(pace, [lead, lead], [covered + 1, covered + 1], free)
}

// The terms and lemmas for the claims that a group's demand and its graves are each counted once.
part of filling

// ## In whole graves

pub spec fn free_for(members: [Member], kind: BurialType) -> Int {
  members.sum(member => member.free.taking(kind))
}

pub spec fn free_in_all(members: [Member]) -> Int { members.sum(member => member.free.total()) }

// Whether there are enough graves for so many months of coffins and so many of ashes together.
pub spec fn both_fit(pace: Pace, for_coffins: Int, for_ashes: Int, graves: Int) -> Bool {
  (coffin, ashes) = (pace.coffin.rate(), pace.ashes.rate())
  coffin.count * level_over(coffin.change, for_coffins) * ashes.period
      + ashes.count * level_over(ashes.change, for_ashes) * coffin.period
    <= 1000 * graves * coffin.period * ashes.period
}

// Whether this neither promises what the members' graves can't meet, nor warns of a shortage that
// they could meet along with all of the other type's demand.
pub spec fn Outcome.is_true_to(
  self,
  members: [Member],
  pace: Pace,
  kind: BurialType,
  counted: Int,
) -> Bool {
  (rate, free) = (pace.of(kind).rate(), free_for(members, kind))
  @sections.size == members.size
    and @months_covered <= horizon_months
    and rate.is_met(free, @months_covered)
    and rate.is_met(free + @graves_short, counted)
    and (@months_covered == horizon_months
      or not both_fit(pace, @months_covered + 1, @months_covered + 1, free))
    and (@graves_short == 0 or not both_fit(pace, counted, counted, free + @graves_short - 1))
}

spec fn weight_of(members: [Member], kind: BurialType) -> Int {
  members.sum(member => member.of(kind).of_own + member.of(kind).of_either)
}

// ## In parts

spec fn own_left(sites: [Site], kind: BurialType) -> Int {
  claim result >= 0

  sites.sum(site => site.of(kind).own)
}

spec fn shared_left(sites: [Site]) -> Int {
  claim result >= 0

  sites.sum(site => site.either)
}

spec fn left_for(sites: [Site], kind: BurialType) -> Int {
  own_left(sites, kind) + shared_left(sites)
}

spec fn wants_of(sites: [Site], kind: BurialType) -> Int {
  claim result >= 0

  sites.sum(site => site.of(kind).wants)
}

// The projected demand in the next `months`.
spec fn asked(sites: [Site], pace: Pace, kind: BurialType, months: Int) -> Int {
  wants_of(sites, kind) * level_over(pace.of(kind).change, months)
}

// Whether just `served` has gone from the graves that take this type, and none from any other.
spec fn gave(before: [Site], after: [Site], kind: BurialType, served: Int) -> Bool {
  after.size == before.size
    and left_for(after, kind) == left_for(before, kind) - served
    and own_left(after, kind) <= own_left(before, kind)
    and shared_left(after) <= shared_left(before)
    and own_left(after, other(kind)) == own_left(before, other(kind))
    and wants_of(after, :coffin) == wants_of(before, :coffin)
    and wants_of(after, :ashes) == wants_of(before, :ashes)
}

// Whether `unmet` raises no alarm that the graves could have met, after `months`.
spec fn is_real(
  unmet: Unmet,
  start: [Site],
  pace: Pace,
  kind: BurialType,
  months: Int,
  counted: Int,
) -> Bool {
  (first, n) = (unmet.first_month, min(months, counted))
  (first == horizon_months
      or first < months
        and asked(start, pace, kind, first + 1)
            + min(asked(start, pace, other(kind), first + 1), shared_left(start))
          > left_for(start, kind))
    and (unmet.counted == 0
      or unmet.counted + left_for(start, kind)
        <= asked(start, pace, kind, n)
          + min(asked(start, pace, other(kind), n), shared_left(start)))
}

// Whether one type's demand in `months` is all either served or in `unmet`. `shared` is what it has
// had of the graves that take either.
spec fn accounts_for(
  unmet: Unmet,
  shared: Int,
  start: [Site],
  now: [Site],
  pace: Pace,
  kind: BurialType,
  months: Int,
  counted: Int,
) -> Bool {
  served = own_left(start, kind) - own_left(now, kind) + shared
  wants_of(now, kind) == wants_of(start, kind)
    and 0 <= shared <= served <= asked(start, pace, kind, months)
    and asked(start, pace, kind, min(months, unmet.first_month)) <= served
    and asked(start, pace, kind, min(months, counted)) <= served + unmet.counted
    and (months > counted or asked(start, pace, kind, months) == served + unmet.counted)
    and (unmet.first_month == horizon_months or left_for(now, kind) == 0)
    and (unmet.first_month < horizon_months or unmet.counted == 0)
    and is_real(unmet, start, pace, kind, months, counted)
}

// ## From parts to whole graves

// Whether each site has its member's graves, and all of them together want just the group's demand.
spec fn is_scaled(sites: [Site], members: [Member], pace: Pace, grave: Int) -> Bool {
  grave > 0
    and left_for(sites, :coffin) == grave * free_for(members, :coffin)
    and left_for(sites, :ashes) == grave * free_for(members, :ashes)
    and own_left(sites, :coffin) + left_for(sites, :ashes) == grave * free_in_all(members)
    and wants_of(sites, :coffin) * 1000 * pace.coffin.months == grave * pace.coffin.rate().count
    and wants_of(sites, :ashes) * 1000 * pace.ashes.months == grave * pace.ashes.rate().count
}

// Multiplying each member's numbers multiplies their totals.
proof fn totals_scale(
  sites: [Site],
  members: [Member],
  kind: BurialType,
  grave: Int,
  per_weight: Int,
) {
  require sites.size == members.size
  require every i, member in members {
    sites[i].either == grave * member.free.either
      and sites[i].coffin.own == grave * member.free.coffin_only
      and sites[i].ashes.own == grave * member.free.ashes_only
      and sites[i].of(kind).wants
        == per_weight * (member.of(kind).of_own + member.of(kind).of_either)
  }

  claim left_for(sites, kind) == grave * free_for(members, kind)
  claim own_left(sites, :coffin) + left_for(sites, :ashes) == grave * free_in_all(members)
  claim wants_of(sites, kind) == per_weight * weight_of(members, kind)

  if sites.size > 0 {
    totals_scale(sites[..sites.size - 1], members[..sites.size - 1], kind, grave, per_weight)
  }
}

proof fn scaled_order(a: Int, b: Int, by_this: Int) {
  claim if by_this > 0 { (a <= b) == (a * by_this <= b * by_this) }
}

proof fn is_met_in_parts(wants: Int, rate: Rate, grave: Int, graves: Int, months: Int) {
  require grave > 0, rate.period > 0, wants * 1000 * rate.period == grave * rate.count

  claim rate.is_met(graves, months) == (wants * level_over(rate.change, months) <= grave * graves)
}

proof fn fit_in_parts(
  sites: [Site],
  members: [Member],
  pace: Pace,
  grave: Int,
  for_coffins: Int,
  for_ashes: Int,
  graves: Int,
) {
  require is_scaled(sites, members, pace, grave)

  claim both_fit(pace, for_coffins, for_ashes, graves)
    == (asked(sites, pace, :coffin, for_coffins) + asked(sites, pace, :ashes, for_ashes)
      <= grave * graves)

  (coffin, ashes) = (pace.coffin.rate(), pace.ashes.rate())
  (coffin_level, ashes_level) =
    (level_over(coffin.change, for_coffins), level_over(ashes.change, for_ashes))
  (coffin_parts, ashes_parts) =
    (asked(sites, pace, :coffin, for_coffins), asked(sites, pace, :ashes, for_ashes))
  (coffin_whole, ashes_whole) =
    (coffin.count * coffin_level * ashes.period, ashes.count * ashes_level * coffin.period)
  unit = 1000 * coffin.period * ashes.period

  // The comparison in parts and the one in whole graves are each a multiple of the other.
  prove coffin_parts * unit == coffin_whole * grave
  prove ashes_parts * unit == ashes_whole * grave

  // Multiplying the comparison in parts doesn't change it.
  scaled_order(coffin_parts + ashes_parts, grave * graves, unit)

  // And the same from the side of whole graves.
  scaled_order(coffin_whole + ashes_whole, graves * unit, grave)
}

proof fn in_whole_graves(
  found: Outcome,
  unmet: Unmet,
  start: [Site],
  members: [Member],
  pace: Pace,
  kind: BurialType,
  grave: Int,
  counted: Int,
) {
  require is_scaled(start, members, pace, grave), counted <= horizon_months
  require found.months_covered == unmet.first_month, found.sections.size == members.size
  require grave * (found.graves_short - 1) < unmet.counted <= grave * found.graves_short
  require asked(start, pace, kind, unmet.first_month) <= left_for(start, kind)
  require asked(start, pace, kind, counted) <= left_for(start, kind) + unmet.counted
  require is_real(unmet, start, pace, kind, horizon_months, counted)

  claim found.is_true_to(members, pace, kind, counted)

  (rate, free, first) = (pace.of(kind).rate(), free_for(members, kind), unmet.first_month)

  // Each step gives one of the four bounds in `is_true_to`.
  is_met_in_parts(wants_of(start, kind), rate, grave, free, first)
  is_met_in_parts(wants_of(start, kind), rate, grave, free + found.graves_short, counted)
  fit_in_parts(start, members, pace, grave, first + 1, first + 1, free)
  fit_in_parts(start, members, pace, grave, counted, counted, free + found.graves_short - 1)
}

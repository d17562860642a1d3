// Runs a group's sections month by month, and moves demand on as each one fills.
part proofs/filling

import ./grave { BurialType }
import ./projection { Pace, Rate, Taken, horizon_months, level_in, level_over, other }
import ./supply { Stock }

// One of a group's sections. The graves that a type of burial took there are its weight in the
// group's demand for that type.
pub data Member { free: Stock, coffin: Taken = Taken {}, ashes: Taken = Taken {} }

fn Member.of(self, kind: BurialType) -> Taken {
  match kind {
    :coffin => @coffin
    :ashes => @ashes
  }
}

// What becomes of one section, for one type of burial. This month is month 0.
pub data Course { months_open: Size = horizon_months, first_needed: Size? = none }

pub data Outcome { months_covered: Size, graves_short: Int, sections: List<Course> }

pub data Outcomes { coffin: Outcome, ashes: Outcome }

pub fn Outcomes.of(self, kind: BurialType) -> read Outcome {
  match kind {
    :coffin => @coffin
    :ashes => @ashes
  }
}

// Graves are counted in parts that are small enough for each share of a month's demand to be a
// whole number. A city's cemetery has more of those than an Int holds.
type Parts = i128 where it >= 0

// What a section has for just one type of burial. `wants` is its share of a month's demand for each
// thousandth of the recent rate, and `wants_own` is as much of that as goes to `own` first.
data Side { own: Parts, wants: Parts, wants_own: Parts, course: Course = Course {} }
  where wants_own <= wants

data Site { either: Parts, coffin: Side, ashes: Side }

fn Site.of(self, kind: BurialType) -> edit Side {
  match kind {
    :coffin => @coffin
    :ashes => @ashes
  }
}

fn Site.free(self, kind: BurialType) -> Parts { @of(kind).own + @either }

fn Site.close(edit self, kind: BurialType, month: Size) {
  edit course = @of(kind).course
  course.months_open = min(course.months_open, month)
}

// Takes up to `wanted_own` from the graves that are made just for this type, and the rest from
// those that take either. When one sort runs out, the rest falls on the other. Returns what's
// turned away.
fn Site.serve(edit self, kind: BurialType, wanted: Parts, wanted_own: Parts, month: Size) -> Parts {
  require wanted_own <= wanted

  served = min(wanted, @free(kind))
  from_own = max(min(wanted_own, @of(kind).own), served - @either)
  @of(kind).own -= from_own
  @either -= served - from_own
  if served < wanted { @close(kind, month) }
  wanted - served
}

// Has each section serve its own share, and returns what's left.
fn serve_shares(edit sites: [Site], kind: BurialType, level: Size, month: Size) -> Parts {
  claim gave(old sites, sites, kind, wants_of(old sites, kind) * level - result)

  var left: Parts = 0
  for edit site in sites {
    Side { wants, wants_own, .. } = site.of(kind)
    left += site.serve(kind, wants * level, wants_own * level, month)
  }

  left
}

// Offers demand to the sections in order, and returns what's unmet.
fn serve_moved(edit sites: [Site], kind: BurialType, moved: Parts, month: Size) -> Parts {
  claim gave(old sites, sites, kind, moved - result)
  claim result == 0 or left_for(sites, kind) == 0

  var left = moved
  for edit site in sites {
    if left == 0 { break }
    if site.free(kind) > 0 and site.of(kind).course.first_needed is none {
      site.of(kind).course.first_needed = month
    }

    left = site.serve(kind, left, left, month)
  }

  left
}

fn close_empty(edit sites: [Site], month: Size) {
  claim gave(old sites, sites, :coffin, 0)

  for edit site in sites {
    if site.free(:coffin) == 0 { site.close(:coffin, month) }
    if site.free(:ashes) == 0 { site.close(:ashes, month) }
  }
}

// A group's unmet demand for one type of burial. `counted` leaves out the months that weren't asked
// for.
data Unmet { first_month: Size = horizon_months, counted: Parts = 0 }

fn Unmet.add(edit self, parts: Parts, month: Size, months_counted: Size) {
  if parts > 0 { @first_month = min(@first_month, month) }
  if month < months_counted { @counted += parts }
}

fn serve_month(edit sites: [Site], pace: Pace, kind: BurialType, month: Size) -> Parts {
  spec wanted = wants_of(old sites, kind) * level_in(pace.of(kind).change, month)

  // All of the month's demand is either served once or unmet, and none is unmet while a grave could
  // take it.
  claim gave(old sites, sites, kind, wanted - result)
  claim result == 0 or left_for(sites, kind) == 0

  level = projection.level(pace.of(kind).change, month / 12)
  moved = serve_shares(edit sites, kind, level, month)
  serve_moved(edit sites, kind, moved, month)
}

// Returns what's unmet for coffins, and for ashes.
fn serve_months(edit sites: [Site], pace: Pace, months_counted: Size) -> (Unmet, Unmet) {
  require months_counted <= horizon_months

  spec start = old sites
  spec in_all = own_left(start, :coffin) + own_left(start, :ashes) + shared_left(start)

  claim sites.size == start.size
  claim asked(start, pace, :coffin, result.0.first_month) <= left_for(start, :coffin)
  claim asked(start, pace, :ashes, result.1.first_month) <= left_for(start, :ashes)
  claim asked(start, pace, :coffin, result.0.first_month)
      + asked(start, pace, :ashes, result.1.first_month)
    <= in_all
  claim asked(start, pace, :coffin, months_counted) <= left_for(start, :coffin) + result.0.counted
  claim asked(start, pace, :ashes, months_counted) <= left_for(start, :ashes) + result.1.counted
  claim asked(start, pace, :coffin, months_counted) + asked(start, pace, :ashes, months_counted)
    <= in_all + result.0.counted + result.1.counted
  claim is_real(result.0, start, pace, :coffin, horizon_months, months_counted)
  claim is_real(result.1, start, pace, :ashes, horizon_months, months_counted)

  var coffin = Unmet {}, ashes = Unmet {}
  spec var to_coffins = 0
  for month in 0..horizon_months {
    invariant sites.size == start.size
    invariant accounts_for(coffin, to_coffins, start, sites, pace, :coffin, month, months_counted)
    invariant accounts_for(
      ashes,
      shared_left(start) - shared_left(sites) - to_coffins,
      start,
      sites,
      pace,
      :ashes,
      month,
      months_counted,
    )

    close_empty(edit sites, month)
    spec shared = shared_left(sites)
    coffin.add(serve_month(edit sites, pace, :coffin, month), month, months_counted)
    spec to_coffins += shared - shared_left(sites)
    ashes.add(serve_month(edit sites, pace, :ashes, month), month, months_counted)
  }

  (coffin, ashes)
}

// A month's demand for each unit of weight is the graves that set the rate, divided by this.
fn divisor(members: [Member], pace: Pace, kind: BurialType) -> Parts {
  claim result > 0
  claim result * pace.of(kind).total()
    == pace.of(kind).months * weight_of(members, kind) * pace.of(kind).total()

  weight = members.sum(member => member.of(kind).total())
  if weight == 0 and pace.of(kind).total() > 0 { panic("a demand has a section to go to") }
  i128(pace.of(kind).months) * max(weight, 1)
}

fn Side.new(own: Parts, taken: Taken, per_weight: Parts) -> Side {
  Side { own, wants: per_weight * taken.total(), wants_own: per_weight * taken.of_own }
}

fn Outcome.of(sites: [Site], kind: BurialType, unmet: Unmet, grave: Parts) -> Outcome {
  require grave > 0

  claim grave * (result.graves_short - 1) < unmet.counted <= grave * result.graves_short
  claim result.months_covered == unmet.first_month and result.sections.size == sites.size

  Outcome {
    months_covered: unmet.first_month,
    graves_short: Int((unmet.counted + grave - 1) / grave),  // This rounds up.
    sections: sites.map(site => site.of(kind).course),
  }
}

// Also returns the number of parts in a grave.
fn in_parts(members: [Member], pace: Pace) -> (List<Site>, Parts) {
  claim result.0.size == members.size and is_scaled(result.0, members, pace, result.1)

  (for_coffins, for_ashes) = (divisor(members, pace, :coffin), divisor(members, pace, :ashes))
  grave = 1000 * for_coffins * for_ashes
  sites = members.map(member => Site {
    either: grave * member.free.either,
    coffin: Side.new(
      grave * member.free.coffin_only,
      member.coffin,
      for_ashes * pace.coffin.total(),
    ),
    ashes: Side.new(grave * member.free.ashes_only, member.ashes, for_coffins * pace.ashes.total()),
  })

  proof totals_scale(sites, members, :coffin, grave, for_ashes * pace.coffin.total())
  proof totals_scale(sites, members, :ashes, grave, for_coffins * pace.ashes.total())
  (sites, grave)
}

// `members` are in their order of use, and `pace` is that of all of them together. The graves that
// are short are those of the first `months_counted`.
pub fn run(members: [Member], pace: Pace, months_counted: Size) -> Outcomes {
  require months_counted <= horizon_months

  claim result.coffin.is_true_to(members, pace, :coffin, months_counted)
  claim result.ashes.is_true_to(members, pace, :ashes, months_counted)

  // A grave that takes either type isn't promised to both.
  claim both_fit(
    pace,
    result.coffin.months_covered,
    result.ashes.months_covered,
    free_in_all(members),
  )
  claim both_fit(
    pace,
    months_counted,
    months_counted,
    free_in_all(members) + result.coffin.graves_short + result.ashes.graves_short,
  )

  (start, grave) = in_parts(members, pace)
  var sites = copy start
  (coffin, ashes) = serve_months(edit sites, pace, months_counted)
  found = Outcomes {
    coffin: Outcome.of(sites, :coffin, coffin, grave),
    ashes: Outcome.of(sites, :ashes, ashes, grave),
  }

  proof in_whole_graves(found.coffin, coffin, start, members, pace, :coffin, grave, months_counted)
  proof in_whole_graves(found.ashes, ashes, start, members, pace, :ashes, grave, months_counted)
  proof fit_in_parts(
    start,
    members,
    pace,
    grave,
    coffin.first_month,
    ashes.first_month,
    free_in_all(members),
  )
  proof fit_in_parts(
    start,
    members,
    pace,
    grave,
    months_counted,
    months_counted,
    free_in_all(members) + found.coffin.graves_short + found.ashes.graves_short,
  )
  found
}

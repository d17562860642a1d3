// Runs a group's sections month by month, and moves demand on as each one fills.
import ./grave { BurialType }
import ./projection { Pace, horizon_months }
import ./supply { Stock }

// A section's weight in its group's demand for one type of burial: the free graves that it took
// that were made only for that type, and those that were made for either.
pub data Share { of_own: Size = 0, of_either: Size = 0 }

pub data Member { free: Stock, coffin: Share = Share {}, ashes: Share = Share {} }

fn Member.of(self, kind: BurialType) -> Share {
  match kind {
    :coffin => @coffin
    :ashes => @ashes
  }
}

// What becomes of one section, for one type of burial. This month is month 0.
pub data Course { months_open: Size = horizon_months, first_needed: Size? = none }

pub data Outcome { months_covered: Size, graves_short: Int, sections: List<Course> }

pub data Outcomes { coffin: Outcome, ashes: Outcome }

pub fn Outcomes.of(self, kind: BurialType) -> read Outcome {
  match kind {
    :coffin => @coffin
    :ashes => @ashes
  }
}

// Graves are counted in parts that are small enough for each share of a month's demand to be a
// whole number. A city's cemetery has more of those than an Int holds.
type Parts = i128 where it >= 0

// What a section has for just one type of burial. `wants` is its share of a month's demand for each
// thousandth of the recent rate, and `wants_own` is as much of that as goes to `own` first.
data Side { own: Parts, wants: Parts, wants_own: Parts, course: Course = Course {} }

data Site { either: Parts, coffin: Side, ashes: Side }

fn Site.of(self, kind: BurialType) -> edit Side {
  match kind {
    :coffin => @coffin
    :ashes => @ashes
  }
}

fn Site.free(self, kind: BurialType) -> Parts { @of(kind).own + @either }

fn Site.close(edit self, kind: BurialType, month: Size) {
  edit course = @of(kind).course
  course.months_open = min(course.months_open, month)
}

// Takes up to `wanted_own` from the graves that are made just for this type, and the rest from
// those that take either. When one sort runs out, the rest falls on the other. Returns what's
// turned away.
fn Site.serve(edit self, kind: BurialType, wanted: Parts, wanted_own: Parts, month: Size) -> Parts {
  served = min(wanted, @free(kind))
  from_own = max(min(wanted_own, @of(kind).own), served - @either)
  @of(kind).own -= from_own
  @either -= served - from_own
  if served < wanted { @close(kind, month) }
  wanted - served
}

// Has each section serve its own share, and returns what's left.
fn serve_shares(edit sites: [Site], kind: BurialType, level: Size, month: Size) -> Parts {
  var left: Parts = 0
  for edit site in sites {
    Side { wants, wants_own, .. } = site.of(kind)
    left += site.serve(kind, wants * level, wants_own * level, month)
  }

  left
}

// Offers demand to the sections in order, and returns what's unmet.
fn serve_moved(edit sites: [Site], kind: BurialType, moved: Parts, month: Size) -> Parts {
  var left = moved
  for edit site in sites {
    if left == 0 { break }
    if site.free(kind) > 0 and site.of(kind).course.first_needed is none {
      site.of(kind).course.first_needed = month
    }

    left = site.serve(kind, left, left, month)
  }

  left
}

fn close_empty(edit sites: [Site], month: Size) {
  for edit site in sites {
    if site.free(:coffin) == 0 { site.close(:coffin, month) }
    if site.free(:ashes) == 0 { site.close(:ashes, month) }
  }
}

// A group's unmet demand for one type of burial. `counted` leaves out the months that weren't asked
// for.
data Unmet { first_month: Size = horizon_months, counted: Parts = 0 }

fn Unmet.add(edit self, parts: Parts, month: Size, months_counted: Size) {
  if parts > 0 { @first_month = min(@first_month, month) }
  if month < months_counted { @counted += parts }
}

fn serve_month(edit sites: [Site], pace: Pace, kind: BurialType, month: Size) -> Parts {
  level = projection.level(pace.of(kind).change, month / 12)
  moved = serve_shares(edit sites, kind, level, month)
  serve_moved(edit sites, kind, moved, month)
}

// A month's demand for each unit of weight is the graves that set the rate, divided by this.
fn divisor(members: [Member], pace: Pace, kind: BurialType) -> Parts {
  weight = members.sum(member => member.of(kind).of_own + member.of(kind).of_either)
  if weight == 0 and pace.of(kind).total() > 0 { panic("a demand has a section to go to") }
  i128(pace.of(kind).months) * max(weight, 1)
}

fn Side.new(own: Parts, share: Share, per_weight: Parts) -> Side {
  Side {
    own,
    wants: per_weight * (share.of_own + share.of_either),
    wants_own: per_weight * share.of_own,
  }
}

fn Outcome.of(sites: [Site], kind: BurialType, unmet: Unmet, grave: Parts) -> Outcome {
  Outcome {
    months_covered: unmet.first_month,
    graves_short: Int((unmet.counted + grave - 1) / grave),  // This rounds up.
    sections: sites.map(site => site.of(kind).course),
  }
}

// `members` are in their order of use, and `pace` is that of all of them together. The graves that
// are short are those of the first `months_counted`.
pub fn run(members: [Member], pace: Pace, months_counted: Size) -> Outcomes {
  (for_coffins, for_ashes) = (divisor(members, pace, :coffin), divisor(members, pace, :ashes))
  grave = 1000 * for_coffins * for_ashes
  var sites = members.map(member => Site {
    either: grave * member.free.either,
    coffin: Side.new(
      grave * member.free.coffin_only,
      member.coffin,
      for_ashes * pace.coffin.total(),
    ),
    ashes: Side.new(grave * member.free.ashes_only, member.ashes, for_coffins * pace.ashes.total()),
  })

  var coffin = Unmet {}, ashes = Unmet {}
  for month in 0..horizon_months {
    close_empty(edit sites, month)
    coffin.add(serve_month(edit sites, pace, :coffin, month), month, months_counted)
    ashes.add(serve_month(edit sites, pace, :ashes, month), month, months_counted)
  }

  Outcomes {
    coffin: Outcome.of(sites, :coffin, coffin, grave),
    ashes: Outcome.of(sites, :ashes, ashes, grave),
  }
}

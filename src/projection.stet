// Works out how long a stock of free graves will last.
part proofs/projection, proofs/sharing

import ./grave { BurialType }
import ./supply { Stock }

pub const horizon_months = 100 * 12

// A trend is followed for this long, and demand then stays where it has got to.
pub const trend_years = 10

// How much a demand grows in a year, in thousandths of its recent rate. At the steepest fall that's
// allowed, half of the demand is left when the trend ends.
pub const steepest_fall = -50
pub const steepest_rise = 200
pub type Change = Int where steepest_fall <= it <= steepest_rise

pub data Trend { coffin: Change = 0, ashes: Change = 0 }

pub fn Trend.of(self, kind: BurialType) -> Change {
  match kind {
    :coffin => @coffin
    :ashes => @ashes
  }
}

// Demand in a year to come, in thousandths of its recent rate. The next twelve months are year 0.
pub fn level(change: Change, year: Size) -> Int {
  claim 500 <= result <= 3000
  claim if change == 0 { result == 1000 }
  claim result == level_in(change, 12 * year)

  1000 + change * min(year + 1, trend_years)
}

// The projected demand in a month to come, in thousandths of its recent rate.
pub spec fn level_in(change: Int, month: Int) -> Int { 1000 + change * min(month / 12 + 1, 10) }

// The projected demand in all of the next `months`, in thousandths of a month's recent demand.
pub spec fn level_over(change: Change, months: Int) -> Int {
  claim result >= 0

  if months <= 0 {
    0
  } else {
    level_over(change, months - 1) + level_in(change, months - 1)
  }
}

// A demand that has been taking `count` graves every `period` months.
pub spec data Rate { count: Int, period: Int, change: Change }

// Whether there are enough graves for that demand, as it's projected, in the next `months`.
pub spec fn Rate.is_met(self, graves: Int, months: Int) -> Bool {
  @count * level_over(@change, months) <= 1000 * graves * @period
}

// Free graves that went to one type of burial, by their sort: those that were made only for that
// type, and those that were made for either.
pub data Taken { of_own: Size = 0, of_either: Size = 0 }

pub fn Taken.total(self) -> Int { @of_own + @of_either }

// A type's demand for free graves: those that it took in so many months, and how that's changing.
pub data Takings { graves: Taken = Taken {}, months: Months = 12, change: Change = 0 }
pub type Months = Int where 1 <= it <= 60

pub fn Takings.total(self) -> Int { @graves.total() }

pub spec fn Takings.rate(self) -> Rate {
  Rate { count: @graves.of_own + @graves.of_either, period: @months, change: @change }
}

pub data Pace { coffin: Takings, ashes: Takings }

pub fn Pace.of(self, kind: BurialType) -> Takings {
  match kind {
    :coffin => @coffin
    :ashes => @ashes
  }
}

pub fn other(kind: BurialType) -> BurialType {
  match kind {
    :coffin => :ashes
    :ashes => :coffin
  }
}

// Graves are counted in parts that are small enough for a month's demand of either type to be a
// whole number.
fn Pace.parts_per_grave(self) -> Int { 1000 * @coffin.months * @ashes.months }

// A month's demand for one type of burial, in those parts.
spec fn wanted_in(pace: Pace, kind: BurialType, month: Int) -> Int {
  takings = pace.of(kind)
  (takings.graves.of_own + takings.graves.of_either)
    * (1000 + takings.change * min(month / 12 + 1, 10)) * pace.of(other(kind)).months
}

spec fn wanted_by(pace: Pace, kind: BurialType, months: Int) -> Int {
  if months <= 0 {
    0
  } else {
    wanted_by(pace, kind, months - 1) + wanted_in(pace, kind, months - 1)
  }
}

// Takes a month's demand from the sorts of grave that it has been going to. When one of those runs
// out, the rest falls on the other. Returns false if there wasn't enough.
fn serve(edit own: Size, edit either: Size, pace: Pace, kind: BurialType, month: Size) -> Bool {
  claim result == (wanted_in(pace, kind, month) <= old own + old either)
  claim own + either == max(old own + old either - wanted_in(pace, kind, month), 0)
  claim own <= old own and either <= old either
  claim either == max(
    old either - (wanted_in(pace, kind, month) - min(own_wanted_in(pace, kind, month), old own)),
    0,
  )

  // Each grave that was taken asks for this many parts a month.
  takings = pace.of(kind)
  rate = level(takings.change, month / 12) * pace.of(other(kind)).months
  wanted = takings.total() * rate
  if wanted > own + either {
    own = 0
    either = 0
    return false
  }

  from_own = max(min(takings.graves.of_own * rate, own), wanted - either)
  own -= from_own
  either -= wanted - from_own
  true
}

// Returns the number of whole months for which there's a free grave for every burial of this type,
// up to the horizon. Coffins and ashes compete for the graves that take either.
pub fn months_covered(stock: Stock, pace: Pace, kind: BurialType) -> Int {
  spec parts = stock.taking(kind) * 1000 * pace.coffin.months * pace.ashes.months

  claim 0 <= result <= horizon_months

  // The free graves cover the projected demand for all of those months.
  claim wanted_by(pace, kind, result) <= parts

  // They do so with just this type's share of the graves that take either.
  claim wanted_by(pace, kind, result)
    <= own_parts(stock, pace, kind) + share(stock, pace, kind, result)

  // There's no false alarm: one more month of the two types' demand is more than they cover.
  claim result == horizon_months
    or wanted_by(pace, kind, result + 1) + wanted_by(pace, other(kind), result + 1) > parts

  unit = pace.parts_per_grave()
  (own_graves, other_graves) = match kind {
    :coffin => (stock.coffin_only, stock.ashes_only)
    :ashes => (stock.ashes_only, stock.coffin_only)
  }

  var own: Size = own_graves * unit
  var others: Size = other_graves * unit
  var either: Size = stock.either * unit
  for month in 0..horizon_months {
    invariant own + either <= parts - wanted_by(pace, kind, month)
    invariant own + either
      >= parts - wanted_by(pace, kind, month) - wanted_by(pace, other(kind), month)
    invariant shares_out(stock, pace, kind, month, own, others, either)

    // The other type goes first, so that a close call comes out early.
    _ = serve(edit others, edit either, pace, other(kind), month)
    if not serve(edit own, edit either, pace, kind, month) { return month }
  }

  horizon_months
}

// A grave that takes either type is never promised to both: all that's promised for coffins and all
// that's promised for ashes fit in the free graves together.
pub proof fn no_grave_is_promised_twice(stock: Stock, pace: Pace) {
  claim if months_covered(stock, pace, :coffin) returns for_coffins
      and months_covered(stock, pace, :ashes) returns for_ashes {
    wanted_by(pace, :coffin, for_coffins) + wanted_by(pace, :ashes, for_ashes)
      <= (stock.coffin_only + stock.either + stock.ashes_only) * 1000 * pace.coffin.months
        * pace.ashes.months
  }

  if months_covered(stock, pace, :coffin) returns for_coffins
      and months_covered(stock, pace, :ashes) returns for_ashes {
    shares_fit(stock, pace, for_coffins, for_ashes)
  }
}

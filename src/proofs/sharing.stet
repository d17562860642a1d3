// How coffins and ashes share the graves that take either. It's all in parts of a grave.
part of projection

spec fn own_parts(stock: Stock, pace: Pace, kind: BurialType) -> Int {
  claim result >= 0

  (if kind == :coffin { stock.coffin_only } else { stock.ashes_only }) * 1000 * pace.coffin.months
    * pace.ashes.months
}

spec fn shared_parts(stock: Stock, pace: Pace) -> Int {
  claim result >= 0

  stock.either * 1000 * pace.coffin.months * pace.ashes.months
}

// The part of a month's demand that goes first to graves that are made only for its type.
spec fn own_wanted_in(pace: Pace, kind: BurialType, month: Int) -> Int {
  claim if month >= 0 { 0 <= result <= wanted_in(pace, kind, month) }

  pace.of(kind).graves.of_own * level_in(pace.of(kind).change, month) * pace.of(other(kind)).months
}

spec fn own_wanted_by(pace: Pace, kind: BurialType, months: Int) -> Int {
  claim 0 <= result <= wanted_by(pace, kind, months)

  if months <= 0 {
    0
  } else {
    own_wanted_by(pace, kind, months - 1) + own_wanted_in(pace, kind, months - 1)
  }
}

// What a type has taken from its own graves after some months, if the shared ones haven't run out.
spec fn own_used(stock: Stock, pace: Pace, kind: BurialType, months: Int) -> Int {
  min(own_parts(stock, pace, kind), own_wanted_by(pace, kind, months))
}

// The rest of its demand, which it asks of the shared graves.
spec fn asked(stock: Stock, pace: Pace, kind: BurialType, months: Int) -> Int {
  wanted_by(pace, kind, months) - own_used(stock, pace, kind, months)
}

// What it gets of those, if the other type goes first in each month.
spec fn share(stock: Stock, pace: Pace, kind: BurialType, months: Int) -> Int {
  if months <= 0 { return 0 }
  left_for_it = shared_parts(stock, pace) - asked(stock, pace, other(kind), months)
  max(share(stock, pace, kind, months - 1), min(asked(stock, pace, kind, months), left_for_it))
}

// What's left of each sort of grave, after `months` in which this type was served.
spec fn shares_out(
  stock: Stock,
  pace: Pace,
  kind: BurialType,
  months: Int,
  own: Int,
  others: Int,
  either: Int,
) -> Bool {
  (mine, theirs) = (asked(stock, pace, kind, months), asked(stock, pace, other(kind), months))
  left = shared_parts(stock, pace) - mine - theirs
  own
      == own_parts(stock, pace, kind)
        + share(stock, pace, kind, months)
        - wanted_by(pace, kind, months)
    and either == max(left, 0)
    and if left >= 0 {
      share(stock, pace, kind, months) == mine
        and others
          == own_parts(stock, pace, other(kind)) - own_used(stock, pace, other(kind), months)
    } else {
      share(stock, pace, kind, months) >= shared_parts(stock, pace) - theirs
    }
}

proof fn asks_more(stock: Stock, pace: Pace, kind: BurialType, fewer: Int, months: Int) {
  claim if fewer <= months {
    asked(stock, pace, kind, fewer) <= asked(stock, pace, kind, months)
  }

  if fewer < months and months > 0 { asks_more(stock, pace, kind, fewer, months - 1) }
}

// The two types' shares, each after any number of months, are together no more than there is.
proof fn shares_fit(stock: Stock, pace: Pace, for_coffins: Int, for_ashes: Int) {
  decreases max(for_coffins, 0) + max(for_ashes, 0)
  claim share(stock, pace, :coffin, for_coffins) + share(stock, pace, :ashes, for_ashes)
    <= shared_parts(stock, pace)

  if for_coffins > 0 { shares_fit(stock, pace, for_coffins - 1, for_ashes) }
  if for_ashes > 0 { shares_fit(stock, pace, for_coffins, for_ashes - 1) }
  asks_more(stock, pace, :coffin, for_coffins, for_ashes)
  asks_more(stock, pace, :ashes, for_ashes, for_coffins)
}

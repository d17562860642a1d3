fn yearly(coffin: Takings, ashes: Takings = Takings {}) -> Pace {
  Pace { coffin: Takings { ..coffin, months: 12 }, ashes: Takings { ..ashes, months: 12 } }
}

test "at a steady rate, the time left is the graves divided by the rate" {
  pace = yearly(Takings { graves: Taken { of_own: 10 } })
  expect months_covered(Stock { coffin_only: 100 }, pace, :coffin) == 120
  expect months_covered(Stock { coffin_only: 99 }, pace, :coffin) == 118
  expect months_covered(Stock { ashes_only: 100 }, pace, :coffin) == 0
  expect months_covered(Stock { coffin_only: 5000 }, pace, :coffin) == horizon_months
}

test "ashes that go into full graves leave fewer for coffins" {
  pace =
    yearly(Takings { graves: Taken { of_either: 6 } }, Takings { graves: Taken { of_either: 6 } })
  stock = Stock { either: 60, ashes_only: 30 }
  expect months_covered(stock, pace, :coffin) == 5 * 12
  expect months_covered(stock, pace, :ashes) == 10 * 12
}

test "ashes only take full graves once their own plots have run out" {
  pace =
    yearly(Takings { graves: Taken { of_either: 12 } }, Takings { graves: Taken { of_own: 12 } })
  expect months_covered(Stock { either: 60, ashes_only: 600 }, pace, :coffin) == 5 * 12
  expect months_covered(Stock { either: 60, ashes_only: 12 }, pace, :coffin) == 3 * 12
  expect months_covered(Stock { coffin_only: 60, ashes_only: 12 }, pace, :coffin) == 5 * 12
}

test "coffins and ashes may have their rates measured over different times" {
  // That's 6 coffins and 12 sets of ashes a year.
  pace = Pace {
    coffin: Takings { graves: Taken { of_either: 30 }, months: 60 },
    ashes: Takings { graves: Taken { of_own: 6, of_either: 6 }, months: 12 },
  }

  stock = Stock { either: 60, ashes_only: 54 }
  expect months_covered(stock, pace, :coffin) == 5 * 12
  expect months_covered(stock, pace, :ashes) == 7 * 12
}

test "a trend is followed for ten years, and then held" {
  // Ten years take 95 + 90 + ... + 50 = 725 graves, and each later year takes 50.
  falling = yearly(Takings { graves: Taken { of_own: 100 }, change: -50 })
  expect months_covered(Stock { coffin_only: 725 + 250 }, falling, :coffin) == 15 * 12

  rising = yearly(Takings {}, Takings { graves: Taken { of_own: 100 }, change: 100 })
  expect months_covered(Stock { ashes_only: 110 + 120 + 130 }, rising, :ashes) == 3 * 12
}

type Few = Int where 0 <= it <= 40

test "one more free grave never brings the end nearer" (
  free: [Few; 3],
  taken: [Few; 4],
  changes: [Change; 2],
  periods: [Months; 2],
  kind: BurialType,
) {
  stock = Stock { coffin_only: free[0], either: free[1], ashes_only: free[2] }
  pace = Pace {
    coffin: Takings {
      graves: Taken { of_own: taken[0], of_either: taken[1] },
      months: periods[0],
      change: changes[0],
    },
    ashes: Takings {
      graves: Taken { of_own: taken[2], of_either: taken[3] },
      months: periods[1],
      change: changes[1],
    },
  }

  months = months_covered(stock, pace, kind)
  expect months_covered(Stock { ..stock, coffin_only: free[0] + 1 }, pace, kind) >= months
  expect months_covered(Stock { ..stock, either: free[1] + 1 }, pace, kind) >= months
  expect months_covered(Stock { ..stock, ashes_only: free[2] + 1 }, pace, kind) >= months
}

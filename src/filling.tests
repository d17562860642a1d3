import ./projection { Change, Months, Takings }

// The shares are also the graves that the group takes in a year.
fn run_yearly(members: [Member], months_counted: Size = 120) -> Outcomes {
  yearly = BurialType.all.map(kind => Takings {
    graves: Taken {
      of_own: members.sum(member => member.of(kind).of_own),
      of_either: members.sum(member => member.of(kind).of_either),
    },
  })

  run(members, Pace { coffin: yearly[0], ashes: yearly[1] }, months_counted)
}

fn lawn(free: Size, per_year: Size) -> Member {
  Member { free: Stock { coffin_only: free }, coffin: Taken { of_own: per_year } }
}

test "a full section's demand moves to the others in order, and what's left is unmet" {
  expect run_yearly([lawn(12, 12), lawn(12, 0), lawn(36, 12)]).coffin == Outcome {
    months_covered: 30,
    graves_short: 180,
    sections: [
      Course { months_open: 12 },
      Course { months_open: 24, first_needed: 12 },
      Course { months_open: 30, first_needed: 24 },
    ],
  }
}

test "a fraction of a grave is kept, and what's short is rounded up" {
  expect run_yearly([lawn(1, 7)], 1).coffin.graves_short == 0
  expect run_yearly([lawn(1, 7)], 2).coffin.graves_short == 1
  expect run_yearly([lawn(1, 7)], 12).coffin.graves_short == 6
  expect run_yearly([lawn(1, 1), lawn(1, 1), lawn(1, 1)]).coffin.months_covered == 12
}

test "a section closes in the month when it turns moved demand away, though it began with some room" {
  expect run_yearly([lawn(0, 24), lawn(3, 0), lawn(100, 0)]).coffin.sections[1].months_open == 1
}

test "coffins go first, and a section that they fill is open for ashes until the next month" {
  last_grave = Member { free: Stock { either: 1 }, coffin: Taken { of_either: 12 } }
  expect run_yearly([last_grave]).ashes.sections[0].months_open == 1

  both = run_yearly([Member { ..last_grave, ashes: Taken { of_either: 12 } }])
  expect both.coffin.months_covered == 1 and both.ashes.months_covered == 0
}

test "moved ashes take a section's plots before its graves, and before a later section's plots" {
  full = Member { free: Stock {}, ashes: Taken { of_either: 12 } }
  mixed = Member { free: Stock { ashes_only: 6, either: 3 } }
  found = run_yearly([full, mixed, Member { free: Stock { ashes_only: 6 } }])
  expect found.coffin.sections[1].months_open == 9
  expect found.ashes.sections[2].first_needed == 9

  beside_coffins = run_yearly([full, Member { ..mixed, coffin: Taken { of_either: 6 } }])
  expect beside_coffins.coffin.months_covered == 6
}

test "a city's demand is shared exactly" {
  each_section = Member {
    free: Stock { either: 2 * 10_007 + 2 * 9_973 },
    coffin: Taken { of_either: 10_007 },
    ashes: Taken { of_either: 9_973 },
  }

  found = run_yearly(List.filled(499, each_section), 1200)
  expect found.coffin.months_covered == 24 and found.ashes.months_covered == 24
  expect found.coffin.graves_short == 98 * 499 * 10_007
}

type Few = Int where 0 <= it <= 40

// The forecast lets the other type go first, and the plan lets coffins.
test "a section by itself lasts as the forecast says for ashes, and no less for coffins" (
  free: [Few; 3],
  taken: [Few; 4],
  changes: [Change; 2],
  periods: [Months; 2],
) {
  stock = Stock { coffin_only: free[0], either: free[1], ashes_only: free[2] }
  shares = [0, 2].map(at => Taken { of_own: taken[at], of_either: taken[at + 1] })
  takings = [0, 1].map(i => Takings { graves: shares[i], months: periods[i], change: changes[i] })

  pace = Pace { coffin: takings[0], ashes: takings[1] }
  found = run([Member { free: stock, coffin: shares[0], ashes: shares[1] }], pace, 12)
  expect found.ashes.months_covered == projection.months_covered(stock, pace, :ashes)
  expect found.coffin.months_covered >= projection.months_covered(stock, pace, :coffin)
}

import time { Date }
import ./demand { Event }

fn events(event: Event, burial_type: BurialType, years_ago: Size, count: Size) -> Events {
  earliest = Date.of(2000, 1, 1) else panic("that's a date")
  Events { event, burial_type, grave_takes_either: true, years_ago, earliest, count }
}

// Takes each year's coffins and ashes, the oldest first.
fn history_of(years: [(Size, Size)], event: Event = :burial_in_free_grave) -> List<Events> {
  var history = List<Events>()
  for i, (coffins, ashes) in years {
    if coffins > 0 {
      history.push(events(event, :coffin, years.size - 1 - i, coffins))
    }

    if ashes > 0 {
      history.push(events(event, :ashes, years.size - 1 - i, ashes))
    }
  }

  history
}

test "a point a year toward ashes takes as many burials from coffins as it gives to ashes" {
  // One burial in a hundred is 2.5% of the 40 coffins, and 1.7% of the 60 sets of ashes.
  years: List<(Size, Size)> = [(42, 58), (41, 59), (40, 60), (39, 61), (38, 62)]
  expect trend(history_of(years)) == Trend { coffin: -25, ashes: 17 }
  expect share_trend(history_of(years, :burial_in_family_grave)) == Trend { coffin: -25, ashes: 17 }
  expect trend(history_of(years.reversed())) == Trend { coffin: 25, ashes: -17 }
  expect trend(history_of(years, :reservation)) == Trend {}
}

test "a busier cemetery with the same mix has no shift" {
  expect trend(history_of([(10, 20), (20, 40), (40, 80)])) == Trend {}
  expect trend(history_of([(10, 0), (20, 0), (40, 0)])) == Trend {}
}

test "too few burials or years show no shift" {
  expect trend(history_of([(9, 1), (5, 5), (1, 8)])) == Trend {}
  expect trend(history_of([(900, 100), (100, 900)])) == Trend {}
}

test "a steep shift is limited" {
  expect trend(history_of([(9, 1), (5, 5), (1, 9)])) == Trend { coffin: -50, ashes: 50 }
  expect trend(history_of([(100, 0), (100, 0), (97, 3)])) == Trend { coffin: -2, ashes: 200 }
}

test "burials from over ten years ago don't count" {
  steady = history_of([(10, 10), (10, 10), (10, 10)])
  expect trend(steady + [events(:burial_in_free_grave, :coffin, 10, 1000)]) == Trend {}
  expect trend(steady + [events(:burial_in_free_grave, :coffin, 9, 1000)]).coffin < 0
}

// The latest year is first.
test own_fall {
  []                       => 0
  [7]                      => 0
  [30, 30, 30]             => 0
  [24, 22, 20]             => 0
  [38, 39, 40, 41, 42]     => 25
  [19, 20, 0, 21, 20]      => 19
  [79, 80, 81]             => 13  // 12.5 is rounded up.
  [40, 40, 40, 40, 40, 47] => 25  // The mean leaves out the sixth year.
  [0, 0, 0, 0, 0, 9]       => 0
}

test "a type that takes no free graves has no fall of its own" {
  years: List<(Size, Size)> = [(42, 58), (41, 59), (40, 60), (39, 61), (38, 62)]
  expect trend(history_of(years, :burial_in_family_grave)) == Trend { coffin: 0, ashes: 17 }
}

test "a type's own fall goes back to the oldest burial of either type, and not to a reservation" {
  falling = history_of([(42, 20), (41, 30), (40, 40), (39, 50), (38, 60)])
  expect trend(falling).coffin == -25
  expect trend(falling + [events(:burial_in_family_grave, :ashes, 9, 1)]).coffin == 0
  expect trend(falling + [events(:burial_in_family_grave, :ashes, 10, 1)]).coffin == -25
  expect trend(falling + [events(:reservation, :coffin, 5, 1000)]).coffin == -25
}

type Count = Int where 0 <= it <= 10_000_000

test "a shift in the shares moves burials, and doesn't make or lose any" (years: [(Count, Count)]) {
  found = share_trend(history_of(years.map(((coffins, ashes)) => (Size(coffins), Size(ashes)))))
  (coffins, ashes) =
    (years.last_items(5).sum(year => year.0), years.last_items(5).sum(year => year.1))

  // Each change is rounded to the nearest thousandth.
  expect 2 * (found.coffin * coffins + found.ashes * ashes).abs() <= coffins + ashes
}

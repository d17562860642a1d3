import time { Date }
import ./demand { Event }

fn events(event: Event, burial_type: BurialType, years_ago: Size, count: Size) -> Events {
  earliest = Date.of(2000, 1, 1) else panic("that's a date")
  Events { event, burial_type, grave_takes_either: true, years_ago, earliest, count }
}

// Takes each year's coffins and ashes, the oldest first.
fn history_of(years: [(Size, Size)], event: Event = :burial_in_free_grave) -> List<Events> {
  var history = List<Events>()
  for i, (coffins, ashes) in years {
    if coffins > 0 {
      history.push(events(event, :coffin, years.size - 1 - i, coffins))
    }

    if ashes > 0 {
      history.push(events(event, :ashes, years.size - 1 - i, ashes))
    }
  }

  history
}

test "a point a year toward ashes takes as many burials from coffins as it gives to ashes" {
  // One burial in a hundred is 2.5% of the 40 coffins, and 1.7% of the 60 sets of ashes.
  years: List<(Size, Size)> = [(42, 58), (41, 59), (40, 60), (39, 61), (38, 62)]
  expect trend(history_of(years)) == Trend { coffin: -25, ashes: 17 }
  expect trend(history_of(years, :burial_in_family_grave)) == Trend { coffin: -25, ashes: 17 }
  expect trend(history_of(years.reversed())) == Trend { coffin: 25, ashes: -17 }
  expect trend(history_of(years, :reservation)) == Trend {}
}

test "a busier cemetery with the same mix has no shift" {
  expect trend(history_of([(10, 20), (20, 40), (40, 80)])) == Trend {}
  expect trend(history_of([(10, 0), (20, 0), (40, 0)])) == Trend {}
}

test "too few burials or years show no shift" {
  expect trend(history_of([(9, 1), (5, 5), (1, 8)])) == Trend {}
  expect trend(history_of([(900, 100), (100, 900)])) == Trend {}
}

test "a steep shift is limited" {
  expect trend(history_of([(9, 1), (5, 5), (1, 9)])) == Trend { coffin: -50, ashes: 50 }
  expect trend(history_of([(100, 0), (100, 0), (97, 3)])) == Trend { coffin: -2, ashes: 200 }
}

test "burials from over ten years ago don't count" {
  steady = history_of([(10, 10), (10, 10), (10, 10)])
  expect trend(steady + [events(:burial_in_free_grave, :coffin, 10, 1000)]) == Trend {}
  expect trend(steady + [events(:burial_in_free_grave, :coffin, 9, 1000)]).coffin < 0
}

type Count = Int where 0 <= it <= 10_000_000

test "a shift moves burials, and doesn't make or lose any" (years: [(Count, Count)]) {
  found = trend(history_of(years.map(((coffins, ashes)) => (Size(coffins), Size(ashes)))))
  (coffins, ashes) =
    (years.last_items(5).sum(year => year.0), years.last_items(5).sum(year => year.1))

  // Each change is rounded to the nearest thousandth.
  expect 2 * (found.coffin * coffins + found.ashes * ashes).abs() <= coffins + ashes
}

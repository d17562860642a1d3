fn day(text: Str) -> Date { Date.parse(text) else panic("that's a date") }

fn coffins(event: Event, count: Size, years_ago: Size = 0, earliest: Str = "2026-06-01") -> Events {
  Events {
    event,
    burial_type: :coffin,
    grave_takes_either: true,
    years_ago,
    earliest: day(earliest),
    count,
  }
}

test "each event goes to its own measures of demand, for five years" {
  history = [
    coffins(:reservation, 1),
    coffins(:burial_in_free_grave, 10, years_ago: 4),
    coffins(:burial_in_reserved_grave, 100),
    coffins(:burial_in_family_grave, 1000),
    coffins(:burial_in_free_grave, 10_000, years_ago: 5),
  ]
  expect Measure.all.map(measure => recent(history, :coffin, measure)) == [110, 1000, 1, 11]
  expect Measure.all.all(measure => recent(history, :ashes, measure) == 0)
  expect takings(history, :coffin, 60, 0) == Takings { graves: Taken { of_either: 11 }, months: 60 }
}

// Returns the months of the period that sets the rate.
fn rate_months(last_year: Size, earlier: Size, observed: Months) -> Int {
  history = [coffins(:reservation, last_year), coffins(:reservation, earlier, years_ago: 1)]
  period(history, :coffin, :reservations, observed).months
}

test "the last twelve months set the rate if they had five or more, and were above the average" {
  expect rate_months(5, 0, 60) == 12
  expect rate_months(4, 0, 60) == 60
  expect rate_months(10, 39, 60) == 12
  expect rate_months(10, 40, 60) == 60

  // An average of 9.97 would be shown as 10.0, but 10 is above it.
  expect rate_months(10, 39, 59) == 12

  // Ten in six months are already 20 a year.
  expect rate_months(10, 0, 6) == 6
}

fn months_since(first: Str) -> Int {
  history = [
    coffins(:reservation, 1, earliest: "2027-03-02"),
    coffins(:reservation, 1, earliest: first),
  ]
  months_observed(history, day("2027-03-01"))
}

test "demand is spread over the time since the first record, from three months to five years" {
  expect months_since("2027-03-02") == 3
  expect months_since("2026-03-02") == 12
  expect months_since("2026-03-01") == 13
  expect months_since("1850-01-01") == 60
}

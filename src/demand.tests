fn day(text: Str) -> Date { Date.parse(text) else panic("that's a date") }

fn coffins(event: Event, count: Size, years_ago: Size = 0, earliest: Str = "2026-06-01") -> Events {
  Events {
    event,
    burial_type: :coffin,
    grave_takes_either: true,
    years_ago,
    earliest: day(earliest),
    count,
  }
}

test "each event goes to its own kinds of demand, for five years" {
  history = [
    coffins(:reservation, 1),
    coffins(:burial_in_free_grave, 10, years_ago: 4),
    coffins(:burial_in_reserved_grave, 100),
    coffins(:burial_in_family_grave, 1000),
    coffins(:burial_in_free_grave, 10_000, years_ago: 5),
  ]
  expect Kind.all.map(kind => recent(history, :coffin, kind)) == [110, 1000, 1, 11]
  expect Kind.all.all(kind => recent(history, :ashes, kind) == 0)
  expect takings(history, :coffin, 0) == Takings { of_either: 11 }
}

fn months_since(first: Str) -> Int {
  history = [
    coffins(:reservation, 1, earliest: "2027-03-02"),
    coffins(:reservation, 1, earliest: first),
  ]
  months_observed(history, day("2027-03-01"))
}

test "demand is spread over the time since the first record, from three months to five years" {
  expect months_since("2027-03-02") == 3
  expect months_since("2026-03-02") == 12
  expect months_since("2026-03-01") == 13
  expect months_since("1850-01-01") == 60
}

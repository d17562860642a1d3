// Lemmas for the claims about a type's own fall.
part of shift

// The first `done` counts, each weighed by twice its distance from the middle year.
spec fn tilt_of(counts: [Int], done: Int) -> Int {
  require 0 <= done <= counts.size

  if done == 0 { return 0 }
  tilt_of(counts, done - 1) + (2 * (done - 1) - (counts.size - 1)) * counts[done - 1]
}

// The textbook's sums, for years that are evenly spaced.
proof fn in_closed_form(counts: [Int], done: Int) {
  require 0 <= done <= counts.size

  spec ages = range_list(0, done)

  claim 2 * ages.sum() == done * (done - 1)
  claim 6 * ages.sum(age => age * age) == done * (done - 1) * (2 * done - 1)
  claim tilt_of(counts, done)
    == 2 * ages.sum(age => age * counts[age]) - (counts.size - 1) * counts[..done].sum()

  if done > 0 { in_closed_form(counts, done - 1) }
}

proof fn no_tilt_without_a_fall(counts: [Int], done: Int) {
  require 0 <= done <= counts.size

  claim if never_fell(counts) and done > 0 {
    tilt_of(counts, done) <= -done * (counts.size - done) * counts[done - 1]
  }

  if done > 0 { no_tilt_without_a_fall(counts, done - 1) }
}

proof fn falls_by_tilt(counts: [Int], fall: Int) {
  require counts.size <= 10

  spec (n, tilt, latest) =
    (counts.size, tilt_of(counts, counts.size), counts[..min(counts.size, 5)])

  claim falls_by(counts, fall)
      == (tilt > 0
        and latest.sum() > 0
        and (2 * fall - 1) * ((n * n * n - n) * latest.sum())
          <= 2 * tilt * (6000 * latest.size)) by {
    cases n
  }

  in_closed_form(counts, n)
}

proof fn rounds_to_at_least(rounded: Int, least: Int, over: Int, under: Int) {
  claim if under > 0 and (2 * rounded - 1) * under <= 2 * over < (2 * rounded + 1) * under {
    (least <= rounded) == ((2 * least - 1) * under <= 2 * over)
  }
}

// Counts recent burials and reservations as demand.
import sql { Row }
import time { Date }
import ./grave { BurialType }
import ./projection { Change, Months, Rate, Taken, Takings }

pub const recent_years = 5

// Records that began only days ago would otherwise give a wild yearly rate.
const fewest_months = 3

// With fewer than this, a busy year would be chance.
const fewest_in_busy_year = 5

// Each grave that's in use was taken once, by its first reservation or burial. Those are the events
// that use up a free grave.
pub table Event            | takes_free_grave: Bool | opens_grave: Bool {
  reservation              | true                   | false
  burial_in_free_grave     | true                   | true
  burial_in_reserved_grave | false                  | true
  burial_in_family_grave   | false                  | false
}

pub Event is Row

// Some events that are all alike.
pub data Events {
  event: Event,
  burial_type: BurialType,
  grave_takes_either: Bool,
  years_ago: Size,  // The last twelve months are 0.
  earliest: Date,
  count: Size,
}

pub Events is Row

// What a demand counts. A report gives each of these for each type of burial.
pub type Measure = new_grave_burials | family_grave_burials | reservations | free_graves_taken

fn Measure.includes(self, event: Event) -> Bool {
  match self {
    :new_grave_burials => event.opens_grave
    :family_grave_burials => event == :burial_in_family_grave
    :reservations => event == :reservation
    :free_graves_taken => event.takes_free_grave
  }
}

fn Events.is_within(self, kind: BurialType, measure: Measure, years: Int) -> Bool {
  @years_ago < years and @burial_type == kind and measure.includes(@event)
}

pub fn count_within(history: [Events], kind: BurialType, measure: Measure, years: Int) -> Int {
  history.sum(events => if events.is_within(kind, measure, years) { events.count } else { 0 })
}

pub fn recent(history: [Events], kind: BurialType, measure: Measure) -> Int {
  count_within(history, kind, measure, recent_years)
}

pub fn last_twelve_months(history: [Events], kind: BurialType, measure: Measure) -> Int {
  count_within(history, kind, measure, 1)
}

// What sets a demand's rate: its events in the last `years`, spread over `months`.
pub data Period { years: Int, months: Months }

// The records can't say whether a busy year will last, so it's assumed to. The two rates are
// compared before any rounding.
pub fn period(history: [Events], kind: BurialType, measure: Measure, observed: Months) -> Period {
  latest = last_twelve_months(history, kind, measure)
  if latest >= fewest_in_busy_year and latest * observed > recent(history, kind, measure) * 12 {
    Period { years: 1, months: 12 }
  } else {
    Period { years: recent_years, months: observed }
  }
}

// How many free graves went to this type of burial in the last so many years.
pub spec fn taken_within(history: [Events], kind: BurialType, years: Int) -> Int {
  history.sum(events => {
    took_grave = events.event == :reservation or events.event == :burial_in_free_grave
    if took_grave and events.burial_type == kind and events.years_ago < years {
      events.count
    } else {
      0
    }
  })
}

pub fn taken_in_year(history: [Events], kind: BurialType, years_ago: Size) -> Int {
  claim result
    == taken_within(history, kind, years_ago + 1) - taken_within(history, kind, years_ago)

  count_within(history, kind, :free_graves_taken, years_ago + 1)
    - count_within(history, kind, :free_graves_taken, years_ago)
}

// The rate is that of the last twelve months if they were busy, and otherwise of the last five
// years. A burial in a grave that its family already held never uses up another.
pub spec fn rate_taken(history: [Events], kind: BurialType, observed: Int, change: Change) -> Rate {
  in_five_years = taken_within(history, kind, 5)
  in_last_year = taken_within(history, kind, 1)
  if in_last_year >= 5 and in_last_year * observed > in_five_years * 12 {
    Rate { count: in_last_year, period: 12, change }
  } else {
    Rate { count: in_five_years, period: observed, change }
  }
}

pub fn takings(history: [Events], kind: BurialType, observed: Months, change: Change) -> Takings {
  claim result.rate() == rate_taken(history, kind, observed, change)

  Period { years, months } = period(history, kind, :free_graves_taken, observed)
  Takings { graves: taken_by_sort(history, kind, years), months, change }
}

// The free graves that went to this type of burial in the last so many years.
pub fn taken_by_sort(history: [Events], kind: BurialType, years: Int) -> Taken {
  claim result.of_own + result.of_either == taken_within(history, kind, years)

  var of_own: Size = 0, of_either: Size = 0
  for events in history {
    if not events.is_within(kind, :free_graves_taken, years) { continue }
    if events.grave_takes_either { of_either += events.count } else { of_own += events.count }
  }

  Taken { of_own, of_either }
}

// The years whose free graves taken say how a group's demand is shared among its sections. Unlike
// the rate, the shares follow the last twelve months even if those were below the average.
pub fn years_for_shares(history: [Events], kind: BurialType) -> Int {
  latest = last_twelve_months(history, kind, :free_graves_taken)
  if latest >= fewest_in_busy_year { 1 } else { recent_years }
}

// The months that recent demand is spread over. A section that opened last year mustn't have its
// demand averaged over five.
pub fn months_observed(history: [Events], today: Date) -> Months {
  first = history.min_by(events => events.earliest) else return recent_years * 12
  (first.earliest.months_until(today) + 1).clamp(fewest_months, recent_years * 12)
}

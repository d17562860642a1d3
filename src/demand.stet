// Sorts recent burials and reservations into kinds of demand.
import sql { Row }
import time { Date }
import ./grave { BurialType }
import ./projection { Change, Months, Takings }

pub const recent_years = 5

// Records that began only days ago would otherwise give a wild yearly rate.
const fewest_months = 3

// Each grave that's in use was taken once, by its first reservation or burial. Those are the events
// that use up a free grave.
pub table Event            | takes_free_grave: Bool | opens_grave: Bool {
  reservation              | true                   | false
  burial_in_free_grave     | true                   | true
  burial_in_reserved_grave | false                  | true
  burial_in_family_grave   | false                  | false
}

pub Event is Row

// Some events that are all alike.
pub data Events {
  event: Event,
  burial_type: BurialType,
  grave_takes_either: Bool,
  years_ago: Size,  // The last twelve months are 0.
  earliest: Date,
  count: Size,
}

pub Events is Row

pub type Kind = new_grave_burials | family_grave_burials | reservations | free_graves_taken

fn Kind.includes(self, event: Event) -> Bool {
  match self {
    :new_grave_burials => event.opens_grave
    :family_grave_burials => event == :burial_in_family_grave
    :reservations => event == :reservation
    :free_graves_taken => event.takes_free_grave
  }
}

fn Events.is_recent(self, burial_type: BurialType, kind: Kind) -> Bool {
  @years_ago < recent_years and @burial_type == burial_type and kind.includes(@event)
}

pub fn recent(history: [Events], burial_type: BurialType, kind: Kind) -> Int {
  history.sum(events => if events.is_recent(burial_type, kind) { events.count } else { 0 })
}

// How many free graves went to this type of burial in the last so many years.
pub spec fn taken_within(history: [Events], burial_type: BurialType, years: Int) -> Int {
  history.sum(events => {
    took_grave = events.event == :reservation or events.event == :burial_in_free_grave
    if took_grave and events.burial_type == burial_type and events.years_ago < years {
      events.count
    } else {
      0
    }
  })
}

pub fn takings(history: [Events], burial_type: BurialType, change: Change) -> Takings {
  // A burial in a grave that its family already held never uses up another.
  claim result.of_own + result.of_either == taken_within(history, burial_type, 5)
  claim result.change == change

  var taken = Takings { change }
  for events in history {
    if not events.is_recent(burial_type, :free_graves_taken) { continue }
    if events.grave_takes_either {
      taken.of_either += events.count
    } else {
      taken.of_own += events.count
    }
  }

  taken
}

// The months that recent demand is spread over. A section that opened last year mustn't have its
// demand averaged over five.
pub fn months_observed(history: [Events], today: Date) -> Months {
  first = history.min_by(events => events.earliest) else return recent_years * 12
  (first.earliest.months_until(today) + 1).clamp(fewest_months, recent_years * 12)
}

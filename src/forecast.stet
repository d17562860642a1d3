// The trustees' report, for each section, for each faith, and for the general sections together.
part proofs/forecast

import format { Flat }
import json { Json }
import time { Date }
import server/db { Tx }
import server/http
import server/verbs { Verbs }
import ./access { Caller, Trustee }
import ./census { History }
import ./demand { Events, Measure }
import ./grave { BurialType }
import ./groups { FaithGroup, faith_key, ground_of, trend_in }
import ./outlook { Ground, Outlook, Years }
import ./projection { Change, Months, Rate, Trend }
import ./shift
import ./supply { Counts, Section }

pub fn add_routes(edit router: http.Router<Caller>) {
  // Hundreds of sections, each projected month by month, can come near the usual limit.
  router.with(http.Options { cpu: 5s }, group => group.query("GET /forecast", show_forecast))
}

data Forecast is Json {
  as_of: Date,
  general: Report,
  faiths: List<FaithReport>,
  sections: List<SectionReport>,
}

data FaithReport is Json { faith: Text, report: Flat<Report> }

data SectionReport { id: Int, name: Text, faith: Text?, report: Flat<Report> }
SectionReport is Json { writes_null = true }

data Report is Json { graves: Counts, months_observed: Int, coffin: TypeReport, ashes: TypeReport }

type Percent = Decimal(1)

data TypeReport {
  outlook: Flat<Outlook>,
  years_remaining_without_shift: Years?,
  shift_percent_per_year: Percent,
  free_graves: Int,
  room_in_family_graves: Int,
  demand: Demands,
}

TypeReport is Json { writes_null = true }

data Demands is Json {
  new_grave_burials: Demand,
  family_grave_burials: Demand,
  reservations: Demand,
  free_graves_taken: Demand,
}

// A yearly figure as it's shown, to the nearest tenth.
type PerYear = Decimal(1)

// `projected` has a number for each of the next ten years.
data Demand is Json {
  recent: Int,
  last_twelve_months: Int,
  per_year: PerYear,
  projected: List<PerYear>,
}

fn show_forecast(trustee: Trustee, edit tx: Tx) -> Forecast {
  // The reply is the forecast for the records that were read, as of the day that dated their
  // events.
  claim if succeeds {
    last census.sections(_) returned sections
      and last census.history(_, _, day) returned history
      and result == Forecast.of(sections, history, day)
  }

  claim before census.history(_, _, day) {
    any Clock.now() returned now { day == time.date(now) }
  }

  today = time.date(Clock.now())
  sections = census.sections(edit tx)
  Forecast.of(sections, census.history(trustee, edit tx, today), today)
}

fn Forecast.of(sections: [Section], history: History, today: Date) -> Forecast {
  claim result.as_of == today
  claim result.general == general_report(sections, history, today)
  claim result.faiths == faith_reports(groups.dedicated(sections), history, today)
  claim result.sections == section_reports(sections, history, today)

  Forecast {
    as_of: today,
    general: general_report(sections, history, today),
    faiths: faith_reports(groups.dedicated(sections), history, today),
    sections: section_reports(sections, history, today),
  }
}

fn general_report(sections: [Section], history: History, today: Date) -> Report {
  spec members = sections.filter(section => section.faith is none)

  // It has the graves, the events and the shift of just the sections with no faith.
  claim result == Report.of(ground_of(members, history), trend_in(members, history), today)
  claim result.coffin.free_graves == groups.open_to_anyone(sections, :coffin)
  claim result.ashes.free_graves == groups.open_to_anyone(sections, :ashes)

  general = groups.general(sections)
  Report.of(ground_of(general, history), trend_in(general, history), today)
}

fn faith_reports(faiths: [FaithGroup], history: History, today: Date) -> List<FaithReport> {
  // Each faith has one report, with the graves, the events and the shift of just its sections.
  claim result.size == faiths.size
  claim every i, group in faiths {
    result[i].faith == group.faith
      and result[i].report.value
        == Report.of(ground_of(group.sections, history), trend_in(group.sections, history), today)
  }

  faiths.map(group => {
    FaithGroup { faith, sections } = group
    FaithReport {
      faith,
      report: Flat(Report.of(ground_of(sections, history), trend_in(sections, history), today)),
    }
  })
}

// One section's burials are too few to show a trend, and a garden for ashes has no coffins to
// lose. So a section follows the trend of all those that serve the same people.
fn section_reports(sections: [Section], history: History, today: Date) -> List<SectionReport> {
  claim result.size == sections.size
  claim every i, section in sections {
    result[i].id == section.id
      and result[i].name == section.name
      and result[i].faith == section.faith
  }

  // Each has its own graves and events, and the shift of its faith's sections or the general ones.
  claim every i, section in sections {
    peers = sections.filter(other => faith_key(other) == faith_key(section))
    result[i].report.value
      == Report.of(ground_of([section], history), trend_in(peers, history), today)
  }

  by_faith = groups.by_faith(sections)
  var trends = Map<Text?, Trend>()
  for key, members in by_faith {
    invariant every known, trend in trends {
      by_faith.get(known) is some(peers) and trend == trend_in(peers, history)
    }

    trends[key] = trend_in(members, history)
  }

  sections.map(section => {
    trend = trends.get(faith_key(section)) else panic("every section is general or has a faith")
    SectionReport {
      id: section.id,
      name: section.name,
      faith: section.faith,
      report: Flat(Report.of(ground_of([section], history), trend, today)),
    }
  })
}

fn Report.of(ground: Ground, trend: Trend, today: Date) -> Report {
  claim result.graves == supply.counts(ground.tallies)
  claim result.months_observed == demand.months_observed(ground.events, today)
  claim result.coffin == TypeReport.of(ground, :coffin, trend, today)
  claim result.ashes == TypeReport.of(ground, :ashes, trend, today)

  Report {
    graves: supply.counts(ground.tallies),
    months_observed: demand.months_observed(ground.events, today),
    coffin: TypeReport.of(ground, :coffin, trend, today),
    ashes: TypeReport.of(ground, :ashes, trend, today),
  }
}

fn TypeReport.of(ground: Ground, kind: BurialType, trend: Trend, today: Date) -> TypeReport {
  spec rate = demand.rate_taken(
    ground.events,
    kind,
    demand.months_observed(ground.events, today),
    trend.of(kind),
  )

  claim result.outlook.value == ground.outlook(kind, trend, today)
  claim result.years_remaining_without_shift
    == ground.outlook(kind, Trend {}, today).years_remaining
  claim result.shift_percent_per_year.units == trend.of(kind)
  claim result.free_graves == ground.free.taking(kind)
  claim if supply.none_overfilled(ground.tallies) {
    result.room_in_family_graves == supply.left_to_families(ground.tallies, kind)
  }

  // The demand that's shown is the one that the years come from.
  claim result.demand.free_graves_taken.shows_takings(ground.events, kind, rate)

  // Rule 8: the free graves cover the years without the shift at a busy last year's pace.
  spec taken_last_year = demand.taken_within(ground.events, kind, 1)
  claim if taken_last_year >= 5 and result.years_remaining_without_shift is some(years) {
    years.units * taken_last_year <= 10 * result.free_graves
  } by {
    years_are_met(ground.outlook(kind, Trend {}, today), taken_last_year, result.free_graves, today)
  }

  (events, change) = (ground.events, trend.of(kind))
  months = demand.months_observed(events, today)
  TypeReport {
    outlook: Flat(ground.outlook(kind, trend, today)),
    years_remaining_without_shift: ground.outlook(kind, Trend {}, today).years_remaining,
    shift_percent_per_year: Percent.units(change),
    free_graves: ground.free.taking(kind),
    room_in_family_graves: supply.family_room(ground.tallies, kind),
    demand: Demands {
      new_grave_burials: Demand.of(events, kind, :new_grave_burials, months, change),
      family_grave_burials: Demand.of(events, kind, :family_grave_burials, months, change),
      reservations: Demand.of(events, kind, :reservations, months, change),
      free_graves_taken: Demand.of(events, kind, :free_graves_taken, months, change),
    },
  }
}

// Whether this is the yearly rate to the nearest tenth. `level` is in thousandths of it.
spec fn is_yearly(shown: PerYear, count: Int, months: Int, level: Int) -> Bool {
  2 * (shown.units * months * 100 - count * 12 * level).abs() <= months * 100
}

spec fn Demand.shows_takings(self, events: [Events], kind: BurialType, rate: Rate) -> Bool {
  @recent == demand.taken_within(events, kind, 5)
    and @last_twelve_months == demand.taken_within(events, kind, 1)
    and is_yearly(@per_year, rate.count, rate.period, 1000)
    and @projected.size == 10
    and every year, shown in @projected {
      is_yearly(shown, rate.count, rate.period, projection.level_in(rate.change, 12 * year))
    }
}

fn Demand.of(
  events: [Events],
  kind: BurialType,
  measure: Measure,
  observed: Months,
  change: Change,
) -> Demand {
  claim if measure == :free_graves_taken {
    result.shows_takings(events, kind, demand.rate_taken(events, kind, observed, change))
  }

  period = demand.period(events, kind, measure, observed)
  count = demand.count_within(events, kind, measure, period.years)
  Demand {
    recent: demand.recent(events, kind, measure),
    last_twelve_months: demand.last_twelve_months(events, kind, measure),
    per_year: yearly(count, period.months, 1000),
    projected: List.filled_by(
      projection.trend_years,
      year => yearly(count, period.months, projection.level(change, year)),
    ),
  }
}

// `level` is in thousandths of the recent rate.
fn yearly(count: Int, months: Int, level: Int) -> PerYear {
  claim if months > 0 { is_yearly(result, count, months, level) }

  PerYear.from_ratio(count * 12 * level, months * 1000, :half_up)
    else panic("a count of rows fits a PerYear")
}

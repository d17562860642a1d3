// The trustees' report, for each section, for each faith, and for the general sections together.
import format { Flat }
import json { Json }
import time { Date }
import unicode
import server/db { Tx }
import server/http
import server/verbs { Verbs }
import ./access { Trustee }
import ./census { History }
import ./demand { Events, Kind }
import ./grave { BurialType }
import ./outlook { Ground, Outlook, Years }
import ./projection { Change, Months, Trend }
import ./shift
import ./supply { Counts, Section, Stock }

pub fn add_routes(edit router: http.Router<Text>) {
  // Hundreds of sections, each projected month by month, can come near the usual limit.
  router.with(http.Options { cpu: 5s }, group => group.query("GET /forecast", show_forecast))
}

data Forecast is Json {
  as_of: Date,
  general: Report,
  faiths: List<FaithReport>,
  sections: List<SectionReport>,
}

data FaithReport is Json { faith: Text, report: Flat<Report> }

data SectionReport { id: Int, name: Text, faith: Text?, report: Flat<Report> }
SectionReport is Json { writes_null = true }

data Report is Json { graves: Counts, months_observed: Int, coffin: TypeReport, ashes: TypeReport }

type Percent = Decimal(1)

data TypeReport {
  outlook: Flat<Outlook>,
  years_remaining_without_shift: Years?,
  shift_percent_per_year: Percent,
  free_graves: Int,
  room_in_family_graves: Int,
  demand: Demands,
}

TypeReport is Json { writes_null = true }

data Demands is Json {
  new_grave_burials: Demand,
  family_grave_burials: Demand,
  reservations: Demand,
  free_graves_taken: Demand,
}

type Rate = Decimal(1)

// `projected` has a number for each of the next ten years.
data Demand is Json { recent: Int, last_twelve_months: Int, per_year: Rate, projected: List<Rate> }

fn show_forecast(trustee: Trustee, edit tx: Tx) -> Forecast {
  today = time.date(Clock.now())
  sections = census.sections(edit tx)
  history = census.history(trustee, edit tx, today)

  // One section's burials are too few to show a trend, and a garden for ashes has no coffins to
  // lose. So a section follows the trend of all those that serve the same people.
  general = ground_of(supply.general(sections), supply.general_stock(sections), history)
  general_trend = shift.trend(general.events)

  var faiths = List<FaithReport>(), trends = Map<Text?, Trend>()
  trends[none] = general_trend
  for key, members in sections.group_by(faith_key) {
    faith = members[0].faith else continue
    ground = ground_of(members, supply.free_stock(members), history)
    trend = shift.trend(ground.events)
    trends[key] = trend
    faiths.push(FaithReport { faith, report: Flat(Report.of(ground, trend, today)) })
  }

  Forecast {
    as_of: today,
    general: Report.of(general, general_trend, today),
    faiths,
    sections: sections.map(section => {
      ground = ground_of([section], supply.free_stock([section]), history)
      trend = trends.get(faith_key(section)) else panic("every section is general or has a faith")
      SectionReport {
        id: section.id,
        name: section.name,
        faith: section.faith,
        report: Flat(Report.of(ground, trend, today)),
      }
    }),
  }
}

// "Muslim" and "muslim" are one faith.
fn faith_key(section: Section) -> Text? { section.faith.map(faith => unicode.name_key(faith)) }

fn ground_of(sections: [Section], free: Stock, history: History) -> Ground {
  Ground {
    groups: sections.flat_map(section => section.groups),
    free,
    events: sections.flat_map(section => history.of(section.id)),
  }
}

fn Report.of(ground: Ground, trend: Trend, today: Date) -> Report {
  claim result.graves == supply.counts(ground.groups)
  claim result.months_observed == demand.months_observed(ground.events, today)
  claim result.coffin == TypeReport.of(ground, :coffin, trend, today)
  claim result.ashes == TypeReport.of(ground, :ashes, trend, today)

  Report {
    graves: supply.counts(ground.groups),
    months_observed: demand.months_observed(ground.events, today),
    coffin: TypeReport.of(ground, :coffin, trend, today),
    ashes: TypeReport.of(ground, :ashes, trend, today),
  }
}

fn TypeReport.of(ground: Ground, kind: BurialType, trend: Trend, today: Date) -> TypeReport {
  spec rate = demand.rate_taken(
    ground.events,
    kind,
    demand.months_observed(ground.events, today),
    trend.of(kind),
  )

  claim result.outlook.value == ground.outlook(kind, trend, today)
  claim result.years_remaining_without_shift
    == ground.outlook(kind, Trend {}, today).years_remaining
  claim result.shift_percent_per_year.units == trend.of(kind)
  claim result.free_graves == ground.free.taking(kind)
  claim if supply.none_overfilled(ground.groups) {
    result.room_in_family_graves == supply.left_to_families(ground.groups, kind)
  }

  // The demand that's shown is the one that the years come from.
  claim result.demand.free_graves_taken.shows_takings(ground.events, kind, rate)

  // In every report, the free graves cover the years without the shift at last year's pace.
  spec taken_last_year = demand.taken_within(ground.events, kind, 1)
  claim if taken_last_year >= 5 and result.years_remaining_without_shift is some(years) {
    years.units * taken_last_year <= 10 * result.free_graves
  }

  (events, change) = (ground.events, trend.of(kind))
  months = demand.months_observed(events, today)
  TypeReport {
    outlook: Flat(ground.outlook(kind, trend, today)),
    years_remaining_without_shift: ground.outlook(kind, Trend {}, today).years_remaining,
    shift_percent_per_year: Percent.units(change),
    free_graves: ground.free.taking(kind),
    room_in_family_graves: supply.family_room(ground.groups, kind),
    demand: Demands {
      new_grave_burials: Demand.of(events, kind, :new_grave_burials, months, change),
      family_grave_burials: Demand.of(events, kind, :family_grave_burials, months, change),
      reservations: Demand.of(events, kind, :reservations, months, change),
      free_graves_taken: Demand.of(events, kind, :free_graves_taken, months, change),
    },
  }
}

// Whether this is the yearly rate to the nearest tenth. `level` is in thousandths of it.
spec fn is_yearly(shown: Rate, count: Int, months: Int, level: Int) -> Bool {
  2 * (shown.units * months * 100 - count * 12 * level).abs() <= months * 100
}

spec fn Demand.shows_takings(
  self,
  events: [Events],
  kind: BurialType,
  rate: projection.Rate,
) -> Bool {
  @recent == demand.taken_within(events, kind, 5)
    and @last_twelve_months == demand.taken_within(events, kind, 1)
    and is_yearly(@per_year, rate.count, rate.period, 1000)
    and @projected.size == 10
    and every year, shown in @projected {
      is_yearly(shown, rate.count, rate.period, projection.level_in(rate.change, 12 * year))
    }
}

fn Demand.of(
  events: [Events],
  burial_type: BurialType,
  kind: Kind,
  observed: Months,
  change: Change,
) -> Demand {
  claim if kind == :free_graves_taken {
    result.shows_takings(
      events,
      burial_type,
      demand.rate_taken(events, burial_type, observed, change),
    )
  }

  period = demand.period(events, burial_type, kind, observed)
  count = demand.count_within(events, burial_type, kind, period.years)
  Demand {
    recent: demand.recent(events, burial_type, kind),
    last_twelve_months: demand.last_twelve_months(events, burial_type, kind),
    per_year: yearly(count, period.months, 1000),
    projected: List.filled_by(
      projection.trend_years,
      year => yearly(count, period.months, projection.level(change, year)),
    ),
  }
}

// `level` is in thousandths of the recent rate.
fn yearly(count: Int, months: Int, level: Int) -> Rate {
  claim if months > 0 { is_yearly(result, count, months, level) }

  Rate.from_ratio(count * 12 * level, months * 1000, :half_up)
    else panic("a count of rows fits a Rate")
}

// The trustees' plan: where demand goes when a section fills, and when to find new ground.
part proofs/plan

import error
import format { Flat }
import json { Json }
import time { Date }
import url
import server/db { Tx }
import server/http
import server/verbs { Verbs }
import ./access { Caller, Trustee }
import ./census { History }
import ./demand { Events }
import ./filling { Course, Member, Outcome, both_fit }
import ./grave { BurialType }
import ./groups { FaithGroup, ground_of, trend_in }
import ./outlook { Outlook }
import ./projection { Pace, Trend, horizon_months }
import ./supply { Section }

pub fn add_routes(edit router: http.Router<Caller>) {
  // Like the forecast, this projects hundreds of sections month by month.
  router.with(http.Options { cpu: 5s }, group => group.query("GET /plan", show_plan))
}

type YearsAhead = Int where 1 <= it <= 100
type LeadYears = Int where 0 <= it <= 50

data Terms is http.Query { years: YearsAhead = 30, lead_years: LeadYears = 5 }

// The library ignores a name that Terms doesn't have, so a misspelt one would give another plan.
fn check_term_names(request: http.Request) {
  (_, query) = request.target().cut('?')
  for param in url.parse_query(query else "") {
    if param.name is not "years" | "lead_years" {
      fail error.with_field(
        error.bad_request("isn't years or lead_years", code: "unknown_name"),
        param.name,
      )
    }
  }
}

data Plan is Json { as_of: Date, general: GroupPlan, faiths: List<FaithPlan> }
data FaithPlan is Json { faith: Text, plan: Flat<GroupPlan> }
data GroupPlan is Json { coffin: GroupNeed, ashes: GroupNeed, sections: List<SectionPlan> }

data GroupNeed { outlook: Flat<Outlook>, graves_short: Int, act_by: Int?, act_now: Bool }
GroupNeed is Json { writes_null = true }

data SectionPlan { id: Int, name: Text, use_order: Int?, coffin: SectionUse, ashes: SectionUse }
SectionPlan is Json { writes_null = true }

data SectionUse { outlook: Flat<Outlook>, needed_from: Int? }
SectionUse is Json { writes_null = true }

fn show_plan(
  trustee: Trustee,
  edit tx: Tx,
  request: http.Request,
  query: http.Later<Terms>,
) -> Plan {
  claim if succeeds {
    last http.Later<Terms>.read(_) returned asked
      and last census.sections(_) returned sections
      and last census.history(_, _, day) returned history
      and result == Plan.of(sections, history, asked, day)
  }

  claim before census.history(_, _, day) {
    any Clock.now() returned now { day == time.date(now) }
  }

  check_term_names(request)
  terms = query.read()
  today = time.date(Clock.now())
  sections = census.sections(edit tx)
  Plan.of(sections, census.history(trustee, edit tx, today), terms, today)
}

fn Plan.of(sections: [Section], history: History, terms: Terms, today: Date) -> Plan {
  // Each group's plan is made from its own sections, and from no others.
  claim result.general
    == GroupPlan.of(sections.filter(section => section.faith is none), history, terms, today)
  claim result.faiths == faith_plans(groups.dedicated(sections), history, terms, today)

  Plan {
    as_of: today,
    general: GroupPlan.of(groups.general(sections), history, terms, today),
    faiths: faith_plans(groups.dedicated(sections), history, terms, today),
  }
}

fn faith_plans(
  faiths: [FaithGroup],
  history: History,
  terms: Terms,
  today: Date,
) -> List<FaithPlan> {
  claim result.size == faiths.size
  claim every i, group in faiths {
    result[i].faith == group.faith
      and result[i].plan.value == GroupPlan.of(group.sections, history, terms, today)
  }

  faiths.map(group => FaithPlan {
    faith: group.faith,
    plan: Flat(GroupPlan.of(group.sections, history, terms, today)),
  })
}

spec fn free_for(sections: [Section], kind: BurialType) -> Int {
  sections.sum(section => supply.open_to_newcomers(section.tallies, kind))
}

spec fn free_in_all(sections: [Section]) -> Int {
  sections.sum(section => supply.with_status(section.tallies, :free))
}

// Whether trustees can rely on this, if the group has `free` graves that take this type.
spec fn GroupNeed.is_true_to(
  self,
  pace: Pace,
  kind: BurialType,
  free: Int,
  terms: Terms,
  today: Date,
) -> Bool {
  (rate, ahead, lead) = (pace.of(kind).rate(), 12 * terms.years, 12 * terms.lead_years + 1)

  // The free graves cover the time that's promised, and with those that are short they cover
  // `years`.
  is_enough = rate.is_met(free, @outlook.value.months_promised(today))
    and rate.is_met(free + @graves_short, ahead)

  // The warning is never left out.
  warns =
    (@act_now or rate.is_met(free, lead)) and (@act_by is not none or rate.is_met(free, 100 * 12))

  // There's no false alarm, where the graves would do for all of both types' demand.
  is_needed = (@graves_short == 0 or not both_fit(pace, ahead, ahead, free + @graves_short - 1))
    and not (@act_now and both_fit(pace, lead, lead, free))

  is_enough and warns and is_needed
}

// Whether this is that section's, with no closing year for a type that has no recent demand there.
spec fn SectionPlan.describes(self, section: Section, history: History) -> Bool {
  events = history.within([section])
  @id == section.id
    and (demand.taken_within(events, :coffin, 5) > 0 or @coffin.outlook.value.closing_year is none)
    and (demand.taken_within(events, :ashes, 5) > 0 or @ashes.outlook.value.closing_year is none)
}

fn GroupPlan.of(sections: [Section], history: History, terms: Terms, today: Date) -> GroupPlan {
  spec pace = ground_of(sections, history).pace(trend_in(sections, history), today)

  claim result.coffin.is_true_to(pace, :coffin, free_for(sections, :coffin), terms, today)
  claim result.ashes.is_true_to(pace, :ashes, free_for(sections, :ashes), terms, today)

  // A grave that takes either type isn't promised to both.
  claim both_fit(
    pace,
    result.coffin.outlook.value.months_promised(today),
    result.ashes.outlook.value.months_promised(today),
    free_in_all(sections),
  )
  claim both_fit(
    pace,
    12 * terms.years,
    12 * terms.years,
    free_in_all(sections) + result.coffin.graves_short + result.ashes.graves_short,
  )

  claim result.sections.size == sections.size
  claim every i, section in by_use_order_then_demand(sections, history) {
    result.sections[i].describes(section, history)
  }

  ground = ground_of(sections, history)
  trend = trend_in(sections, history)
  ordered = by_use_order_then_demand(sections, history)
  members = members_of(ordered, history, ground.events)
  found = filling.run(members, ground.pace(trend, today), 12 * terms.years)
  coffin = GroupNeed.of(ground.outlook(:coffin, trend, today), found.coffin, terms, today)
  ashes = GroupNeed.of(ground.outlook(:ashes, trend, today), found.ashes, terms, today)

  proof same_graves(sections, ordered, members)
  proof stays_true(coffin, found.coffin, members, pace, :coffin, terms, today)
  proof stays_true(ashes, found.ashes, members, pace, :ashes, terms, today)
  proof fewer_fit(
    pace,
    [found.coffin.months_covered, found.ashes.months_covered],
    [coffin.outlook.value.months_promised(today), ashes.outlook.value.months_promised(today)],
    free_in_all(sections),
  )
  GroupPlan {
    coffin,
    ashes,
    sections: List.filled_by(
      ordered.size,
      i => SectionPlan.of(
        ordered[i],
        history,
        trend,
        found.coffin.sections[i],
        found.ashes.sections[i],
        today,
      ),
    ),
  }
}

// A tie goes to the busier section, where families already go. Availability mustn't use this order,
// since it would show demand to funeral directors (rule 7).
fn by_use_order_then_demand(sections: [Section], history: History) -> List<Section> {
  claim is_permutation(result, sections)

  sections.sorted_by(section => {
    events = history.of([section])
    taken = BurialType.all.sum(kind => demand.last_twelve_months(events, kind, :free_graves_taken))
    (groups.use_rank(section.use_order), -taken, section.id)
  })
}

fn members_of(sections: [Section], history: History, group_events: [Events]) -> List<Member> {
  claim are_members(result, sections)

  coffin_years = demand.years_for_shares(group_events, :coffin)
  ashes_years = demand.years_for_shares(group_events, :ashes)
  sections.map(section => Member {
    free: supply.free_stock([section]),
    coffin: demand.taken_by_sort(history.of([section]), :coffin, coffin_years),
    ashes: demand.taken_by_sort(history.of([section]), :ashes, ashes_years),
  })
}

// The plan's months replace the forecast's, where it has any.
fn planned(forecast_says: Outlook, months: Size, today: Date) -> Outlook {
  match forecast_says.outlook {
    :not_offered | :none_free | :no_recent_demand => forecast_says
    :runs_out | :over_100_years => Outlook.after(months, today)
  }
}

fn GroupNeed.of(forecast_says: Outlook, found: Outcome, terms: Terms, today: Date) -> GroupNeed {
  claim if forecast_says.outlook is :runs_out | :over_100_years
      or forecast_says.months_promised(today) == 0 {
    result.follows(found, terms, today)
  }

  months = found.months_covered
  is_short = months < horizon_months
  GroupNeed {
    outlook: Flat(planned(forecast_says, months, today)),
    graves_short: found.graves_short,
    act_by: if is_short { outlook.year_after(months, today) - terms.lead_years } else { none },
    act_now: is_short and months <= 12 * terms.lead_years,
  }
}

fn SectionPlan.of(
  section: Section,
  history: History,
  trend: Trend,
  for_coffins: Course,
  for_ashes: Course,
  today: Date,
) -> SectionPlan {
  claim result.describes(section, history)

  ground = ground_of([section], history)
  SectionPlan {
    id: section.id,
    name: section.name,
    use_order: section.use_order,
    coffin: SectionUse.of(ground.outlook(:coffin, trend, today), for_coffins, today),
    ashes: SectionUse.of(ground.outlook(:ashes, trend, today), for_ashes, today),
  }
}

fn SectionUse.of(forecast_says: Outlook, course: Course, today: Date) -> SectionUse {
  SectionUse {
    outlook: Flat(planned(forecast_says, course.months_open, today)),
    needed_from: course.first_needed.map(month => outlook.year_after(month, today)),
  }
}

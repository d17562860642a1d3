// Reads the records as totals, with no names in them. The database counts graves and events
// that are alike, and supply.stet and demand.stet decide what they count as.
import sql { Row }
import time { Date }
import server/db { Tx }
import ./access { Trustee }
import ./burials
import ./demand { Events }
import ./supply { Section, Tally }

data Heading is Row { id: Int, name: Text, faith: Text?, use_order: Int? }
data TallyInSection is Row { section_id: Int, tally: Tally }

pub fn sections(edit tx: Tx) -> List<Section> {
  records = access.records_to_count()
  tallies = tx.all<TallyInSection>("""
    select section_id, depth, ashes_spaces, coffins_buried, ashes_buried, is_reserved, is_unusable,
      count(*) as count
    from {records.graves}
    group by section_id, depth, ashes_spaces, coffins_buried, ashes_buried, is_reserved, is_unusable
    """)

  var by_id = Map<Int, Section>()
  headings =
    tx.all<Heading>("select id, name, faith, use_order from {records.sections} order by id")
  for heading in headings {
    by_id[heading.id] = Section {
      id: heading.id,
      name: heading.name,
      faith: heading.faith,
      use_order: heading.use_order,
      tallies: [],
    }
  }

  for each in tallies {
    edit section = by_id.get(each.section_id) else panic("every grave is in a section")
    section.tallies.push(each.tally)
  }

  by_id.values()
}

pub type History { by_section: Map<Int, List<Events>> }

// The events in these sections, and in no others.
pub spec fn History.within(self, sections: [Section]) -> [Events] {
  sections.flat_map(section => @by_section.get(section.id) else [])
}

pub fn History.of(self, sections: [Section]) -> List<Events> {
  claim result == @within(sections)

  sections.flat_map(section => @by_section.get(section.id) else [])
}

data EventsInSection is Row { section_id: Int, events: Events }

// A reservation that's dated after its grave's first burial took no free grave, so it's left out.
// So is any event dated after tomorrow, which another program may have written.
// Everything from ten or more years ago is grouped together.
pub fn history(_: Trustee, edit tx: Tx, today: Date) -> History {
  records = access.records_to_count()
  rows = tx.all<EventsInSection>("""
    select section_id, event, burial_type, depth > 0 and ashes_spaces > 0 as grave_takes_either,
      least(extract(year from age({today}::date, day))::int, 10) as years_ago,
      min(day) as earliest, count(*) as count
    from (
      select section_id, depth, ashes_spaces, burial_type, buried_on as day,
        case
          when not opened_grave then 'burial_in_family_grave'
          when reserved_on <= buried_on then 'burial_in_reserved_grave'
          else 'burial_in_free_grave'
        end as event
      from (select * from {burials.classified(records.burials)}) as classified
        join {records.graves} on grave.id = grave_id
      union all
      select section_id, depth, ashes_spaces, reserved_for, reserved_on, 'reservation'
      from {records.graves}
      where reserved_on is not null and not exists (
        select 1 from {records.burials} where grave_id = grave.id and buried_on < grave.reserved_on)
    ) as events
    where day <= {today}::date + 1
    group by 1, 2, 3, 4, 5
    """)

  var by_section = Map<Int, List<Events>>()
  for each in rows {
    by_section.get_or_insert(each.section_id, []).push(each.events)
  }

  History { by_section }
}

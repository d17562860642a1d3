// Reads the records as totals, with no names in them. The database only groups graves that are
// alike, and supply.stet decides what each group counts as.
import sql { Row }
import server/db { Tx }
import ./access
import ./supply { Group, Section }

data Heading is Row { id: Int, name: Text, faith: Text? }
data GroupInSection is Row { section_id: Int, group: Group }

pub fn sections(edit tx: Tx) -> List<Section> {
  records = access.records_to_count()
  groups = tx.all<GroupInSection>("""
    select section_id, depth, ashes_spaces, coffins_buried, ashes_buried, is_reserved, is_unusable,
      count(*) as count
    from {records.graves}
    group by section_id, depth, ashes_spaces, coffins_buried, ashes_buried, is_reserved, is_unusable
    """)

  var by_id = Map<Int, Section>()
  for heading in tx.all<Heading>("select id, name, faith from {records.sections} order by id") {
    by_id[heading.id] = Section {
      id: heading.id,
      name: heading.name,
      faith: heading.faith,
      groups: [],
    }
  }

  for each in groups {
    edit section = by_id.get(each.section_id) else panic("every grave is in a section")
    section.groups.push(each.group)
  }

  by_id.values()
}

// A group is the sections that serve the same people: the general ones, or those of one faith.
// Availability, the forecast and the plan all divide the cemetery in this way.
import ./census { History }
import ./fields
import ./grave { BurialType }
import ./outlook { Ground }
import ./projection { Trend }
import ./shift
import ./supply { Section, Stock, open_to_newcomers, with_status }

// ## The general sections

// The sections that are open to anyone.
pub fn general(sections: [Section]) -> List<Section> {
  sections.filter(section => section.faith is none)
}

pub spec fn open_to_anyone(sections: [Section], kind: BurialType) -> Int {
  sections.sum(section => if section.faith is none {
    open_to_newcomers(section.tallies, kind)
  } else {
    0
  })
}

pub spec fn free_in_general(sections: [Section]) -> Int {
  sections.sum(section => if section.faith is none {
    with_status(section.tallies, :free)
  } else {
    0
  })
}

pub fn general_stock(sections: [Section]) -> Stock {
  // Room in a dedicated section is never general supply.
  claim result.taking(:coffin) == open_to_anyone(sections, :coffin)
  claim result.taking(:ashes) == open_to_anyone(sections, :ashes)
  claim result.total() == free_in_general(sections)

  supply.free_stock(general(sections))
}

// ## Each faith's sections

// "Muslim" and "muslim" are one faith.
pub fn faith_key(section: Section) -> Text? {
  claim if section.faith is some(faith) { result == fields.name_key(faith) } else { result is none }

  section.faith.map(faith => fields.name_key(faith))
}

// The general sections are under none.
pub fn by_faith(sections: [Section]) -> Map<Text?, List<Section>> {
  claim every section in sections { result.has(faith_key(section)) }
  claim every key, members in result {
    members.size > 0 and members == sections.filter(section => faith_key(section) == key)
  }

  sections.group_by(faith_key)
}

// `faith` is spelled as in the first of its sections.
pub data FaithGroup { faith: Text, sections: List<Section> }

// These are in the order of their first sections.
pub fn dedicated(sections: [Section]) -> List<FaithGroup> {
  spec with_faith =
    by_faith(sections).values().filter(members => members.first()?.faith is not none)

  claim result.size == with_faith.size
  claim every i, members in with_faith {
    result[i].faith == members[0].faith and result[i].sections == members
  }

  by_faith(sections)
    .values()
    .filter(members => members.first()?.faith is not none)
    .map(members => FaithGroup {
      faith: members[0].faith else panic("these sections are dedicated"),
      sections: members,
    })
}

// ## The order within a group

// Sorts the lowest `use_order` first, and those with none last. Availability and the plan have to
// settle its ties differently (rule 7).
pub fn use_rank(use_order: Int?) -> (Bool, Int) { (use_order is none, use_order else 0) }

// ## Graves and demand

pub fn ground_of(sections: [Section], history: History) -> Ground {
  claim result.tallies == sections.flat_map(section => section.tallies)
  claim result.free == supply.free_stock(sections)
  claim result.events == history.within(sections)

  Ground {
    tallies: sections.flat_map(section => section.tallies),
    free: supply.free_stock(sections),
    events: history.of(sections),
  }
}

pub fn trend_in(sections: [Section], history: History) -> Trend {
  claim result == shift.trend(history.of(sections))

  shift.trend(history.of(sections))
}

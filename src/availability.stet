// What's free today. This is the only route that a funeral director may call.
import json { Json }
import server/db { Tx }
import server/http { SignedIn }
import server/verbs { Verbs }
import ./access { Caller }
import ./census
import ./groups { faith_key, free_in_general, open_to_anyone }
import ./supply { Section, Stock, open_to_newcomers, with_status }

pub fn add_routes(edit router: http.Router<Caller>) {
  // Comparing the faiths of many thousands of sections can pass the usual limit.
  router.with(
    http.Options { cpu: 5s },
    group => group.query("GET /availability", show_availability),
  )
}

// A grave that takes both types of burial is in all three numbers.
data Free is Json { graves: Int, for_coffin: Int, for_ashes: Int }

data InSection { id: Int, name: Text, faith: Text?, free: Free }
InSection is Json { writes_null = true }

data Availability is Json { general: Free, sections: List<InSection> }

fn Free.of(stock: Stock) -> Free {
  Free { graves: stock.total(), for_coffin: stock.taking(:coffin), for_ashes: stock.taking(:ashes) }
}

fn show_availability(_: SignedIn<Caller>, edit tx: Tx) -> Availability {
  // It reads the census of graves, which has no names or dates, and nothing else.
  claim never uses db.Db except [census.sections]
  claim if succeeds {
    last census.sections(_) returned sections and result == Availability.of(sections)
  }

  // A refusal could tell them something too.
  claim if fails { census.sections never returned _ }

  Availability.of(census.sections(edit tx))
}

spec fn InSection.describes(self, section: Section) -> Bool {
  @id == section.id
    and @name == section.name
    and @faith == section.faith
    and @free.graves == with_status(section.tallies, :free)
    and @free.for_coffin == open_to_newcomers(section.tallies, :coffin)
    and @free.for_ashes == open_to_newcomers(section.tallies, :ashes)
}

// Whether `a` has to be offered first. This leaves the order of two faiths open.
spec fn comes_before(a: Section, b: Section) -> Bool {
  if faith_key(a) != faith_key(b) { return a.faith is none }
  if a.use_order == b.use_order { return a.id < b.id }
  first = a.use_order else return false
  second = b.use_order else return true
  first < second
}

spec fn Availability.lists_before(self, a: Section, b: Section) -> Bool {
  every i, one in @sections {
    every j, other in @sections {
      if one.id == a.id and other.id == b.id { i < j }
    }
  }
}

fn Availability.of(sections: [Section]) -> Availability {
  claim result.general.graves == free_in_general(sections)
  claim result.general.for_coffin == open_to_anyone(sections, :coffin)
  claim result.general.for_ashes == open_to_anyone(sections, :ashes)

  // Every section is listed once, with its true numbers.
  spec ids_differ = sections.all_distinct(section => section.id)
  claim result.sections.size == sections.size
  claim every section in sections { result.sections.any(shown => shown.describes(section)) }
  claim every shown in result.sections { sections.any(section => shown.describes(section)) }
  claim if ids_differ { result.sections.all_distinct(shown => shown.id) }

  claim every a in sections {
    every b in sections {
      if ids_differ and comes_before(a, b) { result.lists_before(a, b) }
    }
  }

  Availability {
    general: Free.of(groups.general_stock(sections)),
    sections: by_use_order_then_id(sections.map(Listing.of)).map(listing => listing.shown),
  }
}

// A section as it's shown, and all else that its place in the list may depend on.
data Listing { shown: InSection, faith_key: Text?, use_order: Int? }

fn Listing.of(section: Section) -> Listing {
  Listing {
    shown: InSection {
      id: section.id,
      name: section.name,
      faith: section.faith,
      free: Free.of(supply.free_stock([section])),
    },
    faith_key: faith_key(section),
    use_order: section.use_order,
  }
}

// The general sections come first. The faiths follow in the order of their first sections, as in
// the forecast. A tie goes to the lower id, and not to the busier section as in the plan, since a
// funeral director isn't to learn anything about demand (rule 7).
fn by_use_order_then_id(listings: [Listing]) -> List<Listing> {
  by_faith = listings.group_by(listing => listing.faith_key)
  listings.sorted_by(listing => {
    peers = by_faith.get(listing.faith_key) else panic("every section is in a group")
    group = (listing.faith_key is not none, peers[0].shown.id)
    (group, groups.use_rank(listing.use_order), listing.shown.id)
  })
}

// Whether two sections differ only in what a funeral director isn't to know.
spec fn look_alike(a: Section, b: Section) -> Bool {
  a.id == b.id
    and a.name == b.name
    and a.faith == b.faith
    and a.use_order == b.use_order
    and with_status(a.tallies, :free) == with_status(b.tallies, :free)
    and open_to_newcomers(a.tallies, :coffin) == open_to_newcomers(b.tallies, :coffin)
    and open_to_newcomers(a.tallies, :ashes) == open_to_newcomers(b.tallies, :ashes)
}

// The reply can't show how many graves aren't free, or why, even by its order. This covers a field
// that's added later.
pub proof fn only_free_graves_show(a: [Section], b: [Section]) {
  require a.size == b.size, every i in 0..a.size { look_alike(a[i], b[i]) }

  claim if Availability.of(a) returns first and Availability.of(b) returns second {
    first == second
  }

  // The list is sorted by what's in these alone.
  prove if a.map(Listing.of) returns first and b.map(Listing.of) returns second {
    identical(first, second)
  }

  prove free_in_general(a) == free_in_general(b)
  prove open_to_anyone(a, :coffin) == open_to_anyone(b, :coffin)
  prove open_to_anyone(a, :ashes) == open_to_anyone(b, :ashes)
}

// What's free today. This is the only route that a funeral director may call.
import json { Json }
import server/db { Tx }
import server/http { SignedIn }
import server/verbs { Verbs }
import ./access { Caller }
import ./census
import ./supply { Section, Stock, free_in_general, open_to_anyone, open_to_newcomers, with_status }

pub fn add_routes(edit router: http.Router<Caller>) {
  router.query("GET /availability", show_availability)
}

// A grave that takes both types of burial is in all three numbers.
data Free is Json { graves: Int, for_coffin: Int, for_ashes: Int }

data InSection { id: Int, name: Text, faith: Text?, free: Free }
InSection is Json { writes_null = true }

data Availability is Json { general: Free, sections: List<InSection> }

fn Free.of(stock: Stock) -> Free {
  Free { graves: stock.total(), for_coffin: stock.taking(:coffin), for_ashes: stock.taking(:ashes) }
}

fn show_availability(_: SignedIn<Caller>, edit tx: Tx) -> Availability {
  // It reads the census of graves, which has no names or dates, and nothing else.
  claim never uses db.Db except [census.sections]
  claim if succeeds {
    last census.sections(_) returned sections and result == Availability.of(sections)
  }

  // A refusal could tell them something too.
  claim if fails { census.sections never returned _ }

  Availability.of(census.sections(edit tx))
}

spec fn InSection.describes(self, section: Section) -> Bool {
  @id == section.id
    and @name == section.name
    and @faith == section.faith
    and @free.graves == with_status(section.groups, :free)
    and @free.for_coffin == open_to_newcomers(section.groups, :coffin)
    and @free.for_ashes == open_to_newcomers(section.groups, :ashes)
}

fn Availability.of(sections: [Section]) -> Availability {
  claim result.general.graves == free_in_general(sections)
  claim result.general.for_coffin == open_to_anyone(sections, :coffin)
  claim result.general.for_ashes == open_to_anyone(sections, :ashes)
  claim result.sections.size == sections.size
  claim every i, section in sections { result.sections[i].describes(section) }

  Availability {
    general: Free.of(supply.general_stock(sections)),
    sections: sections.map(section => InSection {
      id: section.id,
      name: section.name,
      faith: section.faith,
      free: Free.of(supply.free_stock([section])),
    }),
  }
}

// Whether two sections differ only in what a funeral director isn't to know.
spec fn look_alike(a: Section, b: Section) -> Bool {
  a.id == b.id
    and a.name == b.name
    and a.faith == b.faith
    and with_status(a.groups, :free) == with_status(b.groups, :free)
    and open_to_newcomers(a.groups, :coffin) == open_to_newcomers(b.groups, :coffin)
    and open_to_newcomers(a.groups, :ashes) == open_to_newcomers(b.groups, :ashes)
}

// The reply can't show how many graves aren't free, or why. This covers a field that's added later.
pub proof fn only_free_graves_show(a: [Section], b: [Section]) {
  require a.size == b.size, every i in 0..a.size { look_alike(a[i], b[i]) }

  claim if Availability.of(a) returns first and Availability.of(b) returns second {
    first == second
  }

  prove free_in_general(a) == free_in_general(b)
  prove open_to_anyone(a, :coffin) == open_to_anyone(b, :coffin)
  prove open_to_anyone(a, :ashes) == open_to_anyone(b, :ashes)
}

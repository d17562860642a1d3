// What's free today. This is the only route that a funeral director may call.
import json { Json }
import server/db { Tx }
import server/http { SignedIn }
import server/verbs { Verbs }
import ./census
import ./supply { Stock }

pub fn add_routes(edit router: http.Router<Text>) {
  router.query("GET /availability", show_availability)
}

// A grave that takes both types of burial is in all three numbers.
data Free is Json { graves: Int, for_coffin: Int, for_ashes: Int }

data InSection { id: Int, name: Text, faith: Text?, free: Free }
InSection is Json { writes_null = true }

data Availability is Json { general: Free, sections: List<InSection> }

fn Free.of(stock: Stock) -> Free {
  Free { graves: stock.total(), for_coffin: stock.taking(:coffin), for_ashes: stock.taking(:ashes) }
}

fn show_availability(_: SignedIn<Text>, edit tx: Tx) -> Availability {
  sections = census.sections(edit tx)
  Availability {
    general: Free.of(supply.general_stock(sections)),
    sections: sections.map(section => InSection {
      id: section.id,
      name: section.name,
      faith: section.faith,
      free: Free.of(supply.free_stock([section])),
    }),
  }
}

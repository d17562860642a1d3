// The routes for the cemetery's sections.
import error
import json { Json }
import sql { Row }
import server/db { Tx }
import server/http { Created }
import server/row_ids { Id }
import server/verbs { Verbs }
import ./access { RecordsStaff, Sections }
import ./fields { Name }

pub fn add_routes(edit router: http.Router<Text>) { router.change("POST /sections", add_section) }

// A section that has a faith is dedicated to it.
pub data Section { id: Id<Sections>, name: Text, faith: Text? }
pub Section is Row
pub Section is Json { writes_null = true }

data Details is Json, Row { name: Name, faith: Name? }

fn add_section(staff: RecordsStaff, edit tx: Tx, new: Details) -> Created<Section> {
  Created(
    tx.execute_one<Section>("""
      insert into {access.sections(staff)} (name, faith) values ({new.name}, {new.faith})
      on conflict do nothing returning *
      """)
      else fail error.conflict("another section has that name", code: "name_taken")
  )
}

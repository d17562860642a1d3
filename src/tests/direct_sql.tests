// Writes to the database as another program might, such as an import, with none of the routes'
// checks.
import error
import sql
import server/db { Tx }
import server/test_db
import /src/grave { BurialType }

const no_counts: Sql = "coffins_buried = 0, ashes_buried = 0"
const true_counts: Sql = """
  coffins_buried = (select count(*) from burial where grave_id = grave.id and burial_type = 'coffin'),
  ashes_buried = (select count(*) from burial where grave_id = grave.id and burial_type = 'ashes')
  """
const no_holder: Sql = "reserved_by = null, reserved_for = null, reserved_on = null"

pub type Write =
  | zero_counts
  | recount
  | release
  | reserve
  | zero_and_release
  | zero_and_reserve
  | add_burial
  | remove_burials

fn Write.send(self, edit tx: Tx, id: Int, kind: BurialType, on: Str) {
  a_holder: sql.Fragment<Write> =
    "reserved_by = 'Lind', reserved_for = {kind}, reserved_on = {on}::text::date"
  match self {
    :zero_counts => tx.execute("update grave set {no_counts} where id = {id}")
    :recount => tx.must_change("update grave set {true_counts} where id = {id}")
    :release => tx.execute("update grave set {no_holder} where id = {id}")
    :reserve => tx.execute("update grave set {a_holder} where id = {id}")
    :zero_and_release => tx.execute("update grave set {no_counts}, {no_holder} where id = {id}")
    :zero_and_reserve => tx.execute("update grave set {no_counts}, {a_holder} where id = {id}")
    :add_burial => tx.execute("""
      insert into burial (grave_id, name, burial_type, buried_on)
      values ({id}, 'Per Lind', {kind}, {on}::text::date)
      """)
    :remove_burials => tx.execute("delete from burial where grave_id = {id}")
  }
}

// Sends these in one transaction, and then puts the grave's counts right. Any reservation or burial
// among them is of `kind`, and is dated `on`. Returns false if the database refuses.
pub fn commits(
  grave_id: Int,
  writes: [Write],
  kind: BurialType = :coffin,
  on: Str = "2027-01-01",
) -> Bool {
  with db.Pool = db.new_pool(), db.Db = test_db.of_scene() {
    db.transaction(tx => {
      for write in writes { write.send(edit tx, grave_id, kind, on) }
      Write.recount.send(edit tx, grave_id, kind, on)
    }) catch error.Error { status: 500, .. } {
      return false
    }
  }

  true
}

// Returns the burial's id.
pub fn import_burial(grave_id: Int, kind: BurialType, on: Str) -> Int {
  expect commits(grave_id, [:add_burial], kind, on)
  with db.Pool = db.new_pool(), db.Db = test_db.of_scene() {
    db.one<Int>("select id from burial order by id desc limit 1") else panic("one has been added")
  }
}

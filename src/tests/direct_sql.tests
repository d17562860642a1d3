// Writes to the database as another program might, such as an import, with none of the routes'
// checks.
import error
import sql
import server/db { Tx }
import server/test_db
import /src/grave { BurialType }

const no_counts: Sql = "coffins_buried = 0"
const true_counts: Sql = "coffins_buried = (select count(*) from burial where grave_id = grave.id)"
const no_holder: Sql = "reserved_by = null, reserved_for = null, reserved_on = null"
const a_holder: Sql = "reserved_by = 'Lind', reserved_for = 'coffin', reserved_on = '2027-01-01'"

pub type Write =
  | zero_counts
  | recount
  | release
  | reserve
  | zero_and_release
  | zero_and_reserve
  | add_burial
  | remove_burials

fn Write.send(self, edit tx: Tx, id: Int) {
  match self {
    :zero_counts => tx.execute("update grave set {no_counts} where id = {id}")
    :recount => tx.execute("update grave set {true_counts} where id = {id}")
    :release => tx.execute("update grave set {no_holder} where id = {id}")
    :reserve => tx.execute("update grave set {a_holder} where id = {id}")
    :zero_and_release => tx.execute("update grave set {no_counts}, {no_holder} where id = {id}")
    :zero_and_reserve => tx.execute("update grave set {no_counts}, {a_holder} where id = {id}")
    :add_burial => tx.execute("""
      insert into burial (grave_id, name, burial_type, buried_on)
      values ({id}, 'Per Lind', 'coffin', '2027-02-01')
      """)
    :remove_burials => tx.execute("delete from burial where grave_id = {id}")
  }
}

// Sends these in one transaction, and then puts the grave's counts right.
pub fn commits(grave_id: Int, writes: [Write]) -> Bool {
  with db.Pool = db.new_pool(), db.Db = test_db.of_scene() {
    db.transaction(tx => {
      for write in writes { write.send(edit tx, grave_id) }
      Write.recount.send(edit tx, grave_id)
    }) catch error.Error { status: 500, .. } {
      return false
    }
  }

  true
}

pub fn reserve_by_sql(grave_id: Int, kind: BurialType = :coffin, on: Str = "2027-01-01") -> Int {
  with db.Pool = db.new_pool(), db.Db = test_db.of_scene() {
    db.execute("""
      update grave set reserved_by = 'Lind', reserved_for = {kind}, reserved_on = {on}::text::date
      where id = {grave_id}
      """)
  }
}

pub fn release_by_sql(grave_id: Int) -> Int {
  with db.Pool = db.new_pool(), db.Db = test_db.of_scene() {
    db.execute("""
      update grave set reserved_by = null, reserved_for = null, reserved_on = null
      where id = {grave_id}
      """)
  }
}

// Writes a burial as another program might, with no check on its date. Returns its id.
pub fn import_burial(grave_id: Int, kind: BurialType, on: Str) -> Int {
  coffins = if kind == :coffin { 1 } else { 0 }
  with db.Pool = db.new_pool(), db.Db = test_db.of_scene() {
    db.execute_one<Int>("""
      with counted as (
        update grave set coffins_buried = coffins_buried + {coffins},
          ashes_buried = ashes_buried + {1 - coffins}
        where id = {grave_id})
      insert into burial (grave_id, name, burial_type, buried_on)
      values ({grave_id}, 'Per Lind', {kind}, {on}::text::date) returning id
      """)
      else panic("an insert returns its row")
  }
}

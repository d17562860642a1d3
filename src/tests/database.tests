// What the database refuses, whichever program writes to it.
import error
import server/db
import server/test_db
import /src/grave { BurialType }
import /src/main { with_server }
import ./client {
  add_graves, add_section, admin, bury, bury_relative, is_refused, months_ago, release, reserve,
}
import ./direct_sql { Write, commits }

with main

// ## One write at a time

test "the database refuses an overfilled grave, or a burial that its grave doesn't count" {
  with_server(() => {
    _ = bury(add_graves(add_section("Lawn"), 1, 1, 1)[0], :coffin)
    with db.Pool = db.new_pool(), db.Db = test_db.of_scene() {
      expect db.execute("update grave set depth = 0") fails error.Error {
        cause: :constraint("coffins_fit"),
        ..,
      }

      expect db.execute("delete from burial") fails error.Error { status: 500, .. }
      expect db.execute("update grave set depth = 2") == 1
    }
  })
}

test "the database keeps a reservation, and keeps its grave fit for it" {
  with_server(() => {
    ids = add_graves(add_section("Lawn"), 2, 2, 2)
    _ = reserve(ids[0], :coffin)
    _ = reserve(ids[1], :ashes)
    with db.Pool = db.new_pool(), db.Db = test_db.of_scene() {
      expect db.execute("update grave set depth = 0 where id = {ids[0]}") fails error.Error {
        cause: :constraint("reservation_fits"),
        ..,
      }

      expect db.execute("update grave set ashes_spaces = 0 where id = {ids[1]}") fails error.Error {
        cause: :constraint("reservation_fits"),
        ..,
      }

      expect db.execute("update grave set reserved_by = 'Lind'") fails error.Error {
        status: 500,
        ..,
      }

      expect db.execute("update grave set reserved_for = 'ashes'") fails error.Error {
        status: 500,
        ..,
      }

      expect db.execute("update grave set reserved_on = '2001-01-01'") fails error.Error {
        status: 500,
        ..,
      }

      expect db.execute("delete from grave") fails error.Error { status: 500, .. }
    }

    // Room that the reservation isn't for can go, and ground that has flooded can be marked.
    expect admin().patch("/graves/{ids[0]}", `{"depth":1,"ashes_spaces":0}`).status() == 200
    expect admin()
        .patch("/graves/{ids[1]}", `{"depth":0,"unusable_reason":"Flooded"}`)
        .text_at("reserved_by")
      == "Okafor"
    expect admin().delete("/graves/{ids[0]}/reservation").status() == 204
    expect reserve(ids[0], :coffin, family: "Lind").status() == 201
  })
}

test "the database lets only a free grave be reserved" {
  with_server(() => {
    ids = add_graves(add_section("Lawn"), 4, 2, 2)
    _ = bury(ids[0], :coffin)
    _ = bury(ids[1], :ashes)
    _ = admin().patch("/graves/{ids[2]}", `{"unusable_reason":"Tree roots"}`)
    for id in ids[..3] { expect not commits(id, [:reserve]) }

    expect commits(ids[3], [:reserve])
  })
}

test "no route or statement removes a reservation until its grave's last burial has gone" {
  (kind, on, is_flooded) =
    (each(BurialType.all), each("2019-01-01", "2021-01-01"), each(false, true))
  with_server(() => {
    id = add_graves(add_section("Lawn"), 1, 2, 2)[0]
    _ = reserve(id, :coffin, "2020-01-01")
    burial_ids = List.filled_by(2, _ => bury_relative(id, kind, on).int_at("id"))
    if is_flooded {
      _ = admin().patch("/graves/{id}", `{"unusable_reason":"Flooded"}`)
    }

    for burial_id in burial_ids {
      expect not commits(id, [:release])
      expect is_refused(release(id), "grave_used")
      expect admin().delete("/burials/{burial_id}").status() == 204
    }

    expect release(id).status() == 204
  })
}

// ## Several writes in a transaction

test "setting a used grave's counts to 0 and back doesn't let it be released or reserved" {
  with_server(() => {
    ids = add_graves(add_section("Lawn"), 2, 2, 0)
    _ = reserve(ids[0], :coffin, months_ago(9))
    burial_ids = ids.map(id => bury_relative(id, :coffin, months_ago(3)).int_at("id"))
    before = admin().get("/sections/1/graves").body

    expect not commits(ids[0], [:zero_counts, :release])
    expect not commits(ids[0], [:zero_and_release])
    expect not commits(ids[1], [:zero_counts, :reserve])
    expect not commits(ids[1], [:zero_and_reserve])
    expect admin().get("/sections/1/graves").body == before

    expect admin().delete("/burials/{burial_ids[0]}").status() == 204
    expect release(ids[0]).status() == 204

    // An import may enter a reservation and then its burial, and undo them in the other order.
    expect commits(ids[0], [:reserve, :add_burial])
    expect commits(ids[0], [:remove_burials, :zero_and_release])
  })
}

// A reservation may come or go only while the grave has no burial, and its counts say so.
fn is_allowed(writes: [Write]) -> Bool {
  var is_reserved = false, buried = 0, counted = 0
  for write in writes {
    if write is :zero_counts | :zero_and_release { counted = 0 }
    was_reserved = is_reserved
    match write {
      :zero_counts => {}
      :recount => counted = buried
      :release | :zero_and_release => is_reserved = false
      :reserve | :zero_and_reserve => is_reserved = true
      :add_burial => buried += 1
      :remove_burials => buried = 0
    }

    if is_reserved != was_reserved and buried + counted > 0 { return false }
    if write == :zero_and_reserve { counted = 0 }
  }

  true
}

test "in any order of writes, a reservation comes or goes only while its grave has no burial" {
  set_time_limit(5m)
  starts: List<List<Write>> = [[], [:reserve], [:add_burial], [:reserve, :add_burial]]
  (earlier, first) = (starts[each(0..4)], each(Write.all))
  with_server(() => {
    var ids = add_graves(add_section("Lawn"), Write.all.size.pow(2), 4, 0)
    for second in Write.all {
      for third in Write.all {
        id = ids.remove(0)
        expect commits(id, earlier)
        expect commits(id, [first, second, third])
          == is_allowed(earlier + [:recount, first, second, third])
      }
    }
  })
}

test "a reserved row can't take a used grave's place" {
  with_server(() => {
    ids = add_graves(add_section("Lawn"), 2, 2, 0)
    _ = bury(ids[0], :coffin)
    _ = reserve(ids[1], :coffin)
    with db.Pool = db.new_pool(), db.Db = test_db.of_scene() {
      expect db.execute("""
        with gone as (delete from grave where id = 1 returning *)
        insert into grave (id, section_id, label, depth, ashes_spaces, coffins_buried,
          reserved_by, reserved_for, reserved_on)
        select id, section_id, label, 2, 0, 1, 'Lind', 'coffin', '2027-01-01' from gone
        """) fails error.Error { status: 500, .. }

      expect db.execute("""
        with gone as (update grave set id = 3, coffins_buried = 0 where id = 1 returning id)
        update grave set id = 1, coffins_buried = 1 from gone where grave.id = 2
        """) fails error.Error { status: 500, .. }
    }
  })
}

// What each role may call, and what it can learn.
import json
import server/access_test { Customer }
import server/request_search
import server/scenarios { Reply, anonymous }
import server/test_db
import server/two_worlds
import /src/main { with_server }
import ./client {
  NewGrave, add_account, add_graves, add_section, admin, availability, burial, bury, bury_relative,
  each_in, offered, plan, reserve,
}
import ./ground { add_ground }

with main

test "each role reaches what it should, and no more" {
  with_server(() => {
    id = add_graves(add_section("Lawn"), 1, 2, 4)[0]
    callers = [
      anonymous(),
      add_account("director", :funeral_director),
      add_account("trustee", :trustee),
      add_account("clerk", :records),
      admin(),
    ]
    expect callers.map(it => it.get("/availability").status()) == [401, 200, 200, 200, 200]
    expect callers.map(it => it.get("/forecast").status()) == [401, 403, 200, 200, 200]
    expect callers.map(it => it.get("/plan").status()) == [401, 403, 200, 200, 200]
    expect callers.map(it => it.get("/graves/{id}/burials").status()) == [401, 403, 403, 200, 200]
    expect callers.map(it => it.get("/accounts").status()) == [401, 403, 403, 403, 200]
  })
}

// Uses up four graves that are alike, in a busy year.
fn take_lately(ids: [Int]) -> Reply {
  _ = reserve(ids[0], :coffin, "2027-01-01", family: "The Lindqvists")
  _ = bury(ids[1], :coffin, "2027-02-01")
  _ = bury_relative(ids[1], :ashes, "2027-03-01")
  _ = bury(ids[2], :ashes, "2026-09-01")
  bury(ids[3], :coffin, "2026-06-01")
}

// Leaves as many graves free, with other names and dates, no recent demand and one grave fewer.
fn take_long_ago(ids: [Int]) -> Reply {
  _ = admin().patch("/graves/{ids[0]}", `{"unusable_reason":"Tree roots","label":"By the yew"}`)
  _ = admin().delete("/graves/{ids[1]}")
  _ = reserve(ids[2], :ashes, "1999-01-01", family: "The Bergs")
  admin().post(
    "/graves/{ids[4]}/burials",
    `{"name":"Per Lind","burial_type":"ashes","buried_on":"1950-06-01"}`,
  )
}

test "a funeral director can't tell whose the other graves are, or when or how fast they went" {
  set_time_limit(5m)
  two_worlds.run(with_server, worlds => {
    director = add_account("director", :funeral_director)
    lawn = add_graves(add_section("Lawn"), 6, 2, 1)
    east = add_graves(add_section("East", "Muslim"), 5, 1, 1)
    _ = worlds.secretly_either(
      owner: admin(),
      outsiders: [director, anonymous()],
      () => {
        _ = take_lately(lawn)
        take_long_ago(east)
      },
      () => {
        _ = take_long_ago(lawn)
        take_lately(east)
      },
    )
    expect director.get("/availability").int_at("general.graves") == 2
    for outsider in [director, anonymous()] { _ = outsider.delete("/sections/1") }
  })
}

test "where sections tie, availability's order doesn't show which is busier, as the plan's does" {
  with_server(() => {
    ids = ["A", "B"].map(name => add_ground(name, free: 10).id)
      + ["C", "D"].map(name => add_ground(name, free: 10, use_order: 1).id)
    before = availability().body
    for busier in [ids[1], ids[3]] { _ = take_lately(add_graves(busier, 4, 2, 1)) }

    expect each_in(plan(), "general.sections", "name") == ["D", "C", "B", "A"]
    expect offered() == ["C", "D", "A", "B"]
    expect availability().body == before
  })
}

// Sends each route that writes a request that works, for the two searches below to start from.
fn set_up_cemetery(name: Str) -> Customer {
  clerk = add_account("{name} clerk", :records)
  trustee = add_account("{name} trustee", :trustee)
  director = add_account("{name} director", :funeral_director)

  section = clerk.post("/sections", json.object().text("name", name).put("use_order", 1).finish())
    .int_at("id")
  new_graves =
    ["A", "B", "C"].map(label => NewGrave { label: "{name} {label}", depth: 2, ashes_spaces: 1 })
  added = clerk.post("/sections/{section}/graves", "\{\"graves\":{json.encode(new_graves)}}")
  (held, used) = (added.int_at("graves.0.id"), added.int_at("graves.1.id"))
  _ = clerk.post(
    "/graves/{held}/reservation",
    `{"reserved_by":"The Lindqvists","reserved_for":"coffin","reserved_on":"2026-01-01"}`,
  )
  _ = clerk.post("/graves/{used}/burials", burial(:coffin, "2026-01-01", false))
  relative = clerk.post("/graves/{used}/burials", burial(:ashes, "2026-06-01", true))
  _ = clerk.patch(
    "/burials/{relative.int_at("id")}",
    `{"name":"Obi Okafor","burial_type":"ashes","buried_on":"2026-07-01"}`,
  )
  _ = clerk.patch("/graves/{used}", `{"depth":3}`)
  _ = clerk.patch("/sections/{section}", `{"faith":"Quaker","use_order":2}`)
  _ = clerk.post("/sections", json.object().text("name", "{name} extension").finish())

  Customer {
    people: [admin(), clerk, trustee, director],
    refused: [
      (director, "/* except /availability /healthz"),
      (trustee, "/* except /availability /forecast /plan /healthz"),
      (clerk, "/accounts/*"),
    ],
    never_sees: [
      ([director, trustee], "select name from burial union select reserved_by from grave"),
    ],
  }
}

// This finds each route by itself, including any that's added later.
test "funeral directors only see availability, and trustees only that, the forecast and the plan" {
  set_time_limit(5m)
  access_test.run(with_server, set_up_cemetery, [:shared("/*")], read_rows: test_db.rows)
}

test "no run of requests breaks a rule or gets a 500" (seed: request_search.Seed) {
  set_time_limit(5m)
  request_search.run(with_server, seed, set_up_cemetery, requests: 200)
}

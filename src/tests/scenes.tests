// The tests that run the whole server.
import json
import random
import time { Date }
import server/access_test { Customer }
import server/db
import server/request_search
import server/scenarios { Reply, anonymous, day, kill, start, wait }
import server/test_db
import server/two_worlds
import /src/access { Role }
import /src/forecast as report { faith_key }
import /src/grave { BurialType }
import /src/main { with_server }
import /src/model { Entry, ModelGrave, ModelPlan, ModelReport, ModelSection }
import /src/supply { Section }
import ./client {
  NewGrave, add_account, add_graves, add_section, admin, availability, burial, bury, bury_relative,
  correct, count_labeled, each_in, figures, forecast, is_bad_field, is_refused, months_ago, offered,
  outlook_at, patch_text, plan, planned_group, planned_sections, post_graves, post_section,
  recent_coffins, release, reserve, set_use_order, status_of, today,
}
import ./direct_sql { commits, import_burial }
import ./ground { Ground, add_ground, add_growing_garden, open_graves }
import /src/forecast as report { faith_key }
import /src/forecast as report { faith_key }
import /src/forecast as report { faith_key }
import /src/forecast as report { faith_key }

with main

// ## Names that are spelled in two ways

fn plot(label: Str) -> NewGrave { NewGrave { label, depth: 1, ashes_spaces: 0 } }

test "a section or a grave isn't entered twice for being typed in capitals, or on another keyboard" {
  (first, second) =
    each(("Große Wiese", "GROSSE WIESE"), ("Φως", "ΦΩΣ"), ("All\u{e9}e 1", "Alle\u{301}e 1"))
  with_server(() => {
    section = add_section(first)
    expect post_graves(section, [plot(first)]).status() == 201

    expect is_refused(post_graves(section, [plot(second)]), "label_taken")
    expect count_labeled(section, second) == 1
    expect is_refused(post_section(second), "name_taken")
  })
}

// A row has ways to type one letter, and no two rows are the same letter.
table Letter    | ways: [Str; 3] {
  e             | ["e", "E", "e"]
  e_acute       | ["\u{e9}", "\u{c9}", "e\u{301}"]
  e_two_marks   | ["\u{1ec7}", "E\u{323}\u{302}", "e\u{302}\u{323}"]
  s             | ["s", "S", "ſ"]
  sharp_s       | ["ß", "SS", "ẞ"]
  sigma         | ["σ", "Σ", "ς"]
  alpha_iota    | ["ᾳ", "ΑΙ", "α\u{345}"]
  short_i       | ["й", "Й", "и\u{306}"]
  fi            | ["fi", "FI", "ﬁ"]
  i             | ["i", "I", "i"]
  i_with_dot    | ["İ", "I\u{307}", "i\u{307}"]
  i_without_dot | ["ı", "ı", "ı"]
  a_acute       | ["\u{e1}", "a\u{200d}\u{301}", "A\u{ad}\u{301}"]
  a             | ["a", "A", "\u{200e}a"]
  cyrillic_a    | ["\u{430}", "\u{410}", "\u{430}"]
  gap           | ["x x", "X\u{a0}X", "x \u{200b}\t\u{3000}x"]
  no_gap        | ["xx", "x\u{200b}x", "\u{feff}x\u{2060}x\u{200f}"]
  apostrophe    | ["'", "\u{2018}", "\u{2019}"]
  apostrophe_n  | ["'n", "\u{2bc}N", "\u{149}"]
}

type Way = Int where 0 <= it <= 2
type Stem = List<(Letter, Way, Way)> where it.size <= 3

// Two names are one if their letters are, on every route that compares them.
fn expect_compared(first: Str, second: Str, are_one: Bool) {
  (if_added, if_changed) = if are_one { (409, 409) } else { (201, 200) }
  (lawn, hill) = (add_section(first, first), add_section("Hill", second))
  expect forecast().int_at("faiths.size") == if are_one { 1 } else { 2 }

  expect admin().patch("/sections/{hill}", json.object().text("name", second).finish()).status()
    == if_changed
  expect admin().patch("/sections/{hill}", `{"name":"Hill"}`).status() == 200
  expect post_section(second).status() == if_added

  expect post_graves(add_section("Meadow"), [plot(first), plot(second)]).status() == if_added
  expect post_graves(lawn, [plot(first)]).status() == 201
  expect count_labeled(lawn, second) == if are_one { 1 } else { 0 }

  path = "/graves/{post_graves(hill, [plot(second)]).int_at("graves.0.id")}"
  expect admin().patch(path, "\{\"section_id\":{lawn}}").status() == if_changed
  expect admin().patch(path, "\{\"section_id\":{lawn},\"label\":\"A1\"}").status() == 200
  expect admin().patch(path, json.object().text("label", second).finish()).status() == if_changed
  expect admin().delete(path).status() == 204
  expect post_graves(lawn, [plot(second)]).status() == if_added
}

test "names, labels and faiths are told apart by their letters, and not by how those were typed" (
  stem: Stem,
  ending: (Letter, Way, Way),
  other_ending: Letter?,
) {
  set_time_limit(2m)
  var first = "", second = ""
  for (letter, way, other_way) in stem {
    first.add(letter.ways[way])
    second.add(letter.ways[other_way])
  }

  other = other_ending else ending.0
  first.add(ending.0.ways[ending.1])
  second.add(other.ways[ending.2])
  with_server(() => expect_compared(first, second, other == ending.0))
}

// An ordinary run draws only a few names, so this tries every letter, and the one after it.
test "each letter is the same however it's typed, and isn't taken for one that's like it" {
  set_time_limit(2m)
  (letter, way) = (each(Letter.all), each(0..3))
  other = Letter.all[(Int(letter) + each(0, 1)) % Letter.all.size]
  (first, second) = ("Row {letter.ways[way]}", "ROW {other.ways[(way + 1) % 3]}")
  with_server(() => expect_compared(first, second, other == letter))
}

// Each code in Unicode's first plane for which `pattern`, with that character for each #, is the
// same name as `plain`. The database compares names and labels, and the server compares faiths.
fn expect_read_as(pattern: Str, plain: Str, expected: [Int]) {
  codes = List.filled_by(0xffff, i => i + 1).filter(code => Char.of(u32(code)) is not none)
  with db.Pool = db.new_pool(), db.Db = test_db.of_scene() {
    expect db.all<Int>("""
      select code from unnest({codes}::bigint[]) as code
      where name_key(replace({pattern}, '#', chr(code::int))) = name_key({plain}) order by code
      """)
      == expected
  }

  key = key_of_faith(plain)
  expect codes.filter(code => {
    typed = Char.of(u32(code)) else panic("that's a character")
    key_of_faith(pattern.replace("#", "{typed}")) == key
  }) == expected
}

fn key_of_faith(faith: Str) -> Text? {
  faith_key(Section { id: 1, name: "East", faith, use_order: none, groups: [] })
}

test "the database and the server ignore just the same characters, and agree on spaces and apostrophes" {
  set_time_limit(2m)
  ignored = [0xad, 0x200b, 0x200c, 0x200d, 0x200e, 0x200f, 0x2060, 0xfeff]
  spaces = List.filled_by(11, i => 0x2000 + i)
    + [9, 10, 11, 12, 13, 0x20, 0x85, 0xa0, 0x1680, 0x2028, 0x2029, 0x202f, 0x205f, 0x3000]
  with_server(() => {
    expect_read_as("a#1", "a1", ignored)
    expect_read_as("a#1##2", "a 1 2", spaces.sorted())
    expect_read_as("# a # 1 #", "a 1", (spaces + ignored).sorted())
    expect_read_as("a#1", "a'1", [0x27, 0x2bc, 0x2018, 0x2019])
  })
}

test "a grave isn't entered twice for a space or an apostrophe that reads the same" {
  with_server(() => {
    lawn = add_section("St Mary's Lawn")
    expect post_graves(lawn, [plot("A 1")]).status() == 201
    for label in ["A\u{a0}1", "A \u{200b}1", "A  1", "a\t1", "A 1 \u{feff}"] {
      expect is_refused(post_graves(lawn, [plot(label)]), "label_taken")
      expect count_labeled(lawn, label) == 1
    }

    expect post_graves(lawn, [plot("A1")]).status() == 201
    expect is_refused(post_section("St Mary\u{2019}s Lawn"), "name_taken")
  })
}

test "no route takes a section name, a label or a faith that has nothing to see" {
  with_server(() => {
    _ = add_graves(add_section("Lawn"), 1, 2, 0)
    for blank in ["\u{200b}", "\u{ad} \u{a0}\u{feff}"] {
      dedicated = json.object().text("name", "East").text("faith", blank).finish()
      expect is_bad_field(post_section(blank), "name")
      expect is_bad_field(admin().post("/sections", dedicated), "faith")
      expect is_bad_field(post_graves(1, [plot(blank)]), "graves[0].label")
      for (path, field) in [
        ("/sections/1", "name"),
        ("/sections/1", "faith"),
        ("/graves/1", "label"),
      ] {
        expect is_bad_field(patch_text(path, field, blank), field)
      }
    }
  })
}

test "a faith is planned as one, whichever space or apostrophe it was typed with" {
  with_server(() => {
    typed: List<Text> = [
      "Roman Catholic",
      "Roman\u{a0}Catholic",
      "Roman  Catholic",
      "Bahá'í",
      "Bahá\u{2019}í",
    ]
    for i, name in ["R1", "R2", "R3", "B1", "B2"] {
      if name.ends_with("1") {
        _ = add_ground(name, free: 10, took: [10; 5], faith: typed[i], is_old: true)
      } else {
        _ = add_graves(add_section(name, typed[i]), 200, 2, 0)
      }
    }

    for report in [forecast(), plan()] {
      expect each_in(report, "faiths", "faith") == ["Roman Catholic", "Bahá'í"]
    }

    expect planned_group("faiths.0.coffin") == "runs_out 41.0 2068 0 2063 false"
    expect planned_group("faiths.1.coffin") == "runs_out 21.0 2048 90 2043 false"
    expect each_in(admin().get("/sections"), "items", "faith") == typed
    for report in [forecast(), availability()] {
      expect each_in(report, "sections", "faith") == typed
    }
  })
}

// ## Availability

test "only free graves are available, and a faith's aren't general supply" {
  with_server(() => {
    (lawn, east) = (add_section("Lawn"), add_section("East", "Muslim"))
    _ = add_section("Extension")
    ids = add_graves(lawn, 5, 2, 4)
    _ = add_graves(lawn, 3, 0, 2)
    _ = add_graves(east, 7, 1, 0)
    _ = reserve(ids[0], :coffin)
    _ = bury(ids[1], :ashes)
    _ = admin().patch("/graves/{ids[2]}", `{"unusable_reason":"Tree roots"}`)

    director = add_account("director", :funeral_director)
    expect director.get("/availability").body
      == """
        \{"general":\{"graves":5,"for_coffin":2,"for_ashes":5},"sections":[
        \{"id":1,"name":"Lawn","faith":null,"free":\{"graves":5,"for_coffin":2,"for_ashes":5}},
        \{"id":3,"name":"Extension","faith":null,"free":\{"graves":0,"for_coffin":0,"for_ashes":0}},
        \{"id":2,"name":"East","faith":"Muslim","free":\{"graves":7,"for_coffin":7,"for_ashes":0}}]}
        """.replace("\n", "")

    _ = admin().patch("/sections/{lawn}", `{"faith":"Quaker"}`)
    expect director.get("/availability").int_at("general.graves") == 0
  })
}

test "availability is in the order of use, and follows a change to it" {
  with_server(() => {
    north = add_ground("North", free: 10, use_order: 3).id
    south = add_ground("South", free: 10, use_order: 1).id
    _ = add_ground("East", free: 10, use_order: 2)
    expect offered() == ["South", "East", "North"]
    expect each_in(plan(), "general.sections", "name") == ["South", "East", "North"]
    expect availability().json_at("general") == `{"graves":30,"for_coffin":30,"for_ashes":0}`
    expect each_in(forecast(), "sections", "name") == ["North", "South", "East"]
    expect each_in(admin().get("/sections"), "items", "name") == ["North", "South", "East"]

    _ = set_use_order(south, "null")
    expect offered() == ["East", "North", "South"]
    _ = set_use_order(north, "1")
    expect offered() == ["North", "East", "South"]
  })
}

// Returns M1's id.
fn add_mixed_faiths() -> Int {
  first = add_ground("M1", free: 10, faith: "Muslim", use_order: 2).id
  _ = add_ground("Lawn", free: 10)
  _ = add_ground("J", free: 10, faith: "Jewish", use_order: 1)
  _ = add_ground("M2", free: 10, faith: "muslim", use_order: 1)
  _ = add_ground("Field", free: 10, use_order: 1000)
  first
}

test "availability lists the general sections and then each faith's, and follows a change of faith" {
  with_server(() => {
    first = add_mixed_faiths()
    expect offered() == ["Field", "Lawn", "M2", "M1", "J"]
    expect availability().text_at("sections.2.faith") == "muslim"
    expect availability().int_at("general.graves") == 20

    _ = admin().patch("/sections/{first}", `{"faith":null}`)
    expect offered() == ["M1", "Field", "Lawn", "J", "M2"]
    expect availability().int_at("general.graves") == 30
  })
}

test "a section with nothing free keeps its place in availability" {
  with_server(() => {
    _ = set_use_order(add_section("Spare"), "3")
    _ = add_ground("New", free: 10, use_order: 2)
    oldest = add_section("Old")
    _ = set_use_order(oldest, "1")
    expect reserve(add_graves(oldest, 1, 2, 0)[0], :coffin).status() == 201

    expect offered() == ["Old", "New", "Spare"]
    expect [0, 1, 2].map(i => availability().int_at("sections.{i}.free.graves")) == [0, 10, 0]
  })
}

test "sections that share a use_order are offered in the order that they were entered" {
  with_server(() => {
    first = add_ground("A", free: 10, use_order: 2).id
    _ = add_ground("B", free: 10)
    _ = add_ground("C", free: 10, use_order: 2)
    _ = add_ground("D", free: 10, use_order: 1)

    before = availability().body
    expect offered() == ["D", "A", "C", "B"]
    expect availability().body == before

    _ = admin().patch("/sections/{first}", `{"name":"Z"}`)
    expect offered() == ["D", "Z", "C", "B"]
  })
}

test "every role gets the same availability, and it doesn't show a use_order" {
  with_server(() => {
    roles: List<Role> = [:funeral_director, :trustee, :records]
    callers = roles.map(role => add_account(role.name, role))
    for caller in callers {
      expect caller.get("/availability").json_at("sections") == "[]"
    }

    _ = add_mixed_faiths()
    free = `"free":{"graves":10,"for_coffin":10,"for_ashes":0}`
    for caller in callers {
      expect caller.get("/availability").body
        == """
          \{"general":\{"graves":20,"for_coffin":20,"for_ashes":0},"sections":[
          \{"id":5,"name":"Field","faith":null,{free}},
          \{"id":2,"name":"Lawn","faith":null,{free}},
          \{"id":4,"name":"M2","faith":"muslim",{free}},
          \{"id":1,"name":"M1","faith":"Muslim",{free}},
          \{"id":3,"name":"J","faith":"Jewish",{free}}]}
          """.replace("\n", "")
    }
  })
}

// ## The forecast

const rate_and_years: [Str; 3] = [
  "demand.free_graves_taken.per_year", "years_remaining", "years_remaining_without_shift",
]

const shift_and_years: [Str; 2] = ["shift_percent_per_year", "years_remaining"]

test "every grave is counted once, and a family's room is shown apart" {
  with_server(() => {
    lawn = add_section("Lawn")
    ids = add_graves(lawn, 6, 2, 0)
    _ = reserve(ids[0], :coffin)
    _ = bury(ids[1], :coffin)
    for _ in 0..2 { _ = bury_relative(ids[2], :coffin) }
    _ = bury(ids[3], :coffin)
    _ = admin().patch("/graves/{ids[3]}", `{"unusable_reason":"Subsidence"}`)

    report = forecast()
    expect report.json_at("sections.0.graves")
      == `{"total":6,"free":2,"reserved":1,"partly_used":1,"full":1,"unusable":1}`
    expect report.int_at("sections.0.coffin.free_graves") == 2
    expect report.int_at("sections.0.coffin.room_in_family_graves") == 3
  })
}

test "a grave is taken once, by its reservation or else by its first burial" {
  with_server(() => {
    ids = add_graves(add_section("Lawn"), 6, 3, 0)
    _ = reserve(ids[0], :coffin, "2010-01-01")
    _ = bury_relative(ids[0], :coffin, "2026-01-01")
    _ = reserve(ids[1], :coffin, "2025-01-01")
    for on in ["2025-01-01", "2026-01-01"] { _ = bury_relative(ids[1], :coffin, on) }
    _ = reserve(ids[2], :coffin, "2025-06-01")
    _ = bury_relative(ids[2], :coffin, "2025-05-01")

    // The last five years begin on 2022-03-02.
    _ = bury(ids[3], :coffin, "2022-03-02")
    _ = bury(ids[4], :coffin, "2022-03-01")
    _ = bury_relative(ids[4], :coffin, "2027-03-02")

    report = forecast()
    expect report.int_at("sections.0.coffin.demand.new_grave_burials.recent") == 4
    expect report.int_at("sections.0.coffin.demand.family_grave_burials.recent") == 2
    expect report.int_at("sections.0.coffin.demand.reservations.recent") == 1
    expect report.json_at("sections.0.coffin.demand.free_graves_taken")
      == `{"recent":3,"last_twelve_months":0,"per_year":0.6,"projected":[0.6,0.6,0.6,0.6,0.6,0.6,0.6,0.6,0.6,0.6]}`
  })
}

test "a faith's sections are added up apart from the general ones" {
  with_server(() => {
    _ = add_graves(add_section("Lawn"), 1, 1, 0)
    _ = add_graves(add_section("Hill"), 2, 1, 0)
    _ = bury(add_graves(add_section("East", "Muslim"), 5, 1, 0)[0], :coffin)
    _ = add_graves(add_section("Far East", "muslim"), 8, 1, 0)

    report = forecast()
    expect report.int_at("general.coffin.free_graves") == 3
    expect report.int_at("general.coffin.demand.free_graves_taken.recent") == 0
    expect report.int_at("faiths.size") == 1 and report.text_at("faiths.0.faith") == "Muslim"
    expect report.int_at("faiths.0.coffin.free_graves") == 12
    expect report.int_at("faiths.0.coffin.demand.free_graves_taken.recent") == 1
  })
}

test "reservations and new graves shorten the years remaining, and family burials don't" {
  with_server(() => {
    ids = add_graves(add_section("Lawn"), 23, 3, 0)
    _ = bury(ids[0], :coffin, "2026-03-15")
    _ = bury(ids[1], :coffin)
    expect outlook_at("sections.0.coffin") == "runs_out 10.5 2037"  // 21 graves at 2 a year

    _ = bury_relative(ids[0], :coffin)
    expect outlook_at("sections.0.coffin") == "runs_out 10.5 2037"

    _ = reserve(ids[2], :coffin)
    expect outlook_at("sections.0.coffin") == "runs_out 6.6 2033"  // 20 graves at 3 a year

    _ = bury_relative(ids[2], :coffin)
    expect outlook_at("general.coffin") == "runs_out 6.6 2033"
    expect outlook_at("general.ashes") == "not_offered null null"
  })
}

test "a section with no recent demand, or with nothing left, has no closing year" {
  with_server(() => {
    expect outlook_at("general.coffin") == "not_offered null null"

    quiet = add_graves(add_section("Old Ground"), 3, 2, 2)
    expect outlook_at("sections.0.coffin") == "no_recent_demand null null"
    _ = bury(quiet[0], :coffin, "1990-01-01")
    _ = bury_relative(quiet[0], :coffin)
    expect outlook_at("sections.0.coffin") == "no_recent_demand null null"
    expect outlook_at("sections.0.ashes") == "no_recent_demand null null"

    _ = bury(add_graves(add_section("Churchyard"), 1, 2, 0)[0], :coffin)
    expect outlook_at("sections.1.coffin") == "none_free 0.0 null"

    // The general sections will have to take the demand that the churchyard no longer can.
    expect outlook_at("general.coffin") == "runs_out 10.0 2037"

    _ = bury(add_graves(add_section("Meadow"), 30, 1, 0)[0], :coffin, "2022-04-01")
    expect outlook_at("sections.2.coffin") == "over_100_years null null"
  })
}

test "clearing old reservations after their funerals invents no demand" {
  with_server(() => {
    held = copy add_graves(add_section("Lawn"), 27, 2, 0)[..10]
    for id in held { _ = reserve(id, :coffin, "1990-06-01") }
    burial_ids = held.map(id => bury_relative(id, :coffin, months_ago(3)).int_at("id"))

    replies = held.map(id => release(id))
    expect outlook_at("sections.0.coffin") == "no_recent_demand null null"
    for i, id in held {
      expect is_refused(replies[i], "grave_used")
      expect admin().get("/graves/{id}").text_at("reserved_on") == "1990-06-01"
    }

    expect admin().delete("/burials/{burial_ids[0]}").status() == 204
    expect release(held[0]).status() == 204
    expect release(held[0]).status() == 404
  })
}

test "demand stops being recent as the years pass" {
  with_server(() => {
    _ = bury(add_graves(add_section("Lawn"), 3, 1, 0)[0], :coffin, "2022-03-20")
    expect outlook_at("sections.0.coffin") == "runs_out 10.0 2037"
    kill()
    wait(day * 30)
    start([])
    expect outlook_at("sections.0.coffin") == "no_recent_demand null null"
  })
}

test "the shift toward cremation stretches the lawn and shortens the garden, but not a faith's section" {
  with_server(() => {
    var lawn = add_graves(add_section("Lawn"), 75, 1, 0)
    var garden = add_graves(add_section("Garden"), 75, 0, 1)
    _ = bury(add_graves(add_section("East", "Muslim"), 3, 1, 0)[0], :coffin, "2022-04-01")
    for i, coffins in [7, 6, 5, 4, 3] {
      on = "{2022 + i}-04-01"
      for _ in 0..coffins { _ = bury(lawn.remove(0), :coffin, on) }
      for _ in coffins..10 { _ = bury(garden.remove(0), :ashes, on) }
    }

    // Each has 50 graves left, and has taken 5 a year, but the garden took 7 in the last year.
    report = forecast()
    expect report.json_at("sections.0.coffin.years_remaining_without_shift") == "10.0"
    expect report.json_at("sections.0.coffin.shift_percent_per_year") == "-5.0"
    expect report.json_at("sections.0.coffin.demand.new_grave_burials.projected.9") == "2.5"
    expect report.json_at("sections.1.ashes.demand.new_grave_burials.projected.9") == "10.5"

    // Ten years take 36.25 coffin graves, and the rest go at 2.5 a year.
    expect outlook_at("sections.0.coffin") == "runs_out 15.5 2042"

    // Six years take 49.35 plots, and the rest don't last another month.
    expect outlook_at("sections.1.ashes") == "runs_out 6.0 2033"
    expect outlook_at("general.coffin") == "runs_out 15.5 2042"
    expect outlook_at("sections.2.coffin") == "runs_out 10.0 2037"
  })
}

// ## A busy year

fn taken_last_year(path: Str) -> Int {
  forecast().int_at("{path}.demand.free_graves_taken.last_twelve_months")
}

test "a new garden's plots last no longer for being counted with an old lawn" {
  with_server(() => {
    var lawn = add_graves(add_section("Lawn"), 600, 2, 0)
    var garden = add_graves(add_section("Garden"), 150, 0, 2)
    for year in 0..8 {
      open_graves(edit lawn, 30, :coffin, months_ago(6 + 12 * year))
    }

    open_graves(edit garden, 30, :ashes, months_ago(11))

    for path in ["sections.1.ashes", "general.ashes"] {
      expect taken_last_year(path) == 30
      expect figures(forecast(), path, rate_and_years) == "30.0 2.8 4.0"
    }
  })
}

test "reopened ground lasts no longer for having an old burial on its books" {
  with_server(() => {
    var free = add_graves(add_section("Old Ground"), 241, 2, 0)
    open_graves(edit free, 1, :coffin, "1950-06-01")
    open_graves(edit free, 40, :coffin, months_ago(11))

    expect figures(forecast(), "sections.0.coffin", rate_and_years) == "40.0 5.0 5.0"
    expect outlook_at("general.coffin") == "runs_out 5.0 2032"
    expect forecast().int_at("sections.0.months_observed") == 60
  })
}

test "a rising demand is projected from where it has got to, and a falling one from its average" {
  with_server(() => {
    lawn_id = add_section("Lawn")
    var lawn = add_graves(lawn_id, 1000, 2, 0)
    _ = post_graves(lawn_id, List.filled_by(35, i => NewGrave {
      label: "{i}",
      depth: 2,
      ashes_spaces: 0,
    }))

    var garden = add_graves(add_section("Garden"), 765, 0, 2)
    for year in 0..10 {
      open_graves(edit garden, 50 - 3 * year, :ashes, months_ago(6 + 12 * year))
      open_graves(edit lawn, 50 + 3 * year, :coffin, months_ago(6 + 12 * year))
    }

    report = forecast()
    expect report.int_at("sections.1.ashes.demand.free_graves_taken.recent") == 220
    expect report.json_at("sections.1.ashes.demand.free_graves_taken.projected.0") == "53.2"
    expect figures(forecast(), "sections.1.ashes", rate_and_years) == "50.0 6.4 8.0"
    expect figures(forecast(), "sections.0.coffin", rate_and_years) == "56.0 9.7 7.0"
    expect figures(forecast(), "general.coffin", shift_and_years) == "-5.0 9.7"
    expect figures(forecast(), "general.ashes", shift_and_years) == "6.4 6.4"
  })
}

test "a busy year takes five, and each kind of demand is judged by itself" {
  with_server(() => {
    var free = add_graves(add_section("Lawn"), 45, 2, 0)
    open_graves(edit free, 1, :coffin, "1950-06-01")
    open_graves(edit free, 4, :coffin, months_ago(6))
    expect figures(forecast(), "sections.0.coffin", rate_and_years) == "0.8 50.0 50.0"

    _ = reserve(free[0], :coffin, months_ago(6))
    expect figures(forecast(), "sections.0.coffin", rate_and_years) == "5.0 7.7 7.7"
    expect forecast().json_at("sections.0.coffin.demand.new_grave_burials.per_year") == "0.8"
    expect forecast().json_at("sections.0.coffin.demand.reservations.per_year") == "0.2"
  })
}

test "the last twelve months run from the day after a year ago until tomorrow" {
  with_server(() => {
    for i, on in ["2026-03-01", "2026-03-02", "2027-03-01", "2027-03-02"] {
      var free = add_graves(add_section(on), 111, 2, 0)
      open_graves(edit free, 1, :coffin, "1950-06-01")
      open_graves(edit free, 10, :coffin, on)
      expect taken_last_year("sections.{i}.coffin") == if i == 0 { 0 } else { 10 }
      expect figures(forecast(), "sections.{i}.coffin", rate_and_years)
        == if i == 0 { "2.0 50.0 50.0" } else { "10.0 10.0 10.0" }
    }
  })
}

test "demand that has only moved to a new section isn't counted twice" {
  with_server(() => {
    var old_ground = add_graves(add_section("Old"), 200, 2, 0)
    var new_ground = add_graves(add_section("New"), 240, 2, 0)
    for months in [18, 30, 42, 54, 66] {
      open_graves(edit old_ground, 40, :coffin, months_ago(months))
    }

    open_graves(edit new_ground, 40, :coffin, months_ago(11))

    expect figures(forecast(), "general.coffin", rate_and_years) == "40.0 5.0 5.0"
  })
}

test "a busy year in families' graves gives no closing year" {
  with_server(() => {
    for id in add_graves(add_section("Lawn"), 30, 2, 0).first_items(10) {
      _ = bury(id, :coffin, "1950-06-01")
      _ = bury_relative(id, :coffin, months_ago(6))
    }

    expect forecast().json_at("sections.0.coffin.demand.family_grave_burials.per_year") == "10.0"
    expect outlook_at("sections.0.coffin") == "no_recent_demand null null"
  })
}

test "family burials still count in the shift, which can bring the end within 100 years" {
  with_server(() => {
    lawn = add_section("Lawn")
    var plots = add_graves(lawn, 160, 0, 2)
    held = add_graves(lawn, 40, 2, 2)
    for id in held { _ = bury(id, :coffin, "1950-06-01") }
    for year in 0..5 {
      open_graves(edit plots, 1, :ashes, months_ago(6 + 12 * year))
    }

    expect outlook_at("sections.0.ashes") == "over_100_years null null"

    for id in held[..30] { _ = bury_relative(id, :coffin, months_ago(42)) }
    for id in held[30..] { _ = bury_relative(id, :ashes, months_ago(6)) }
    expect figures(forecast(), "sections.0.ashes", rate_and_years) == "1.0 79.7 null"
  })
}

test "a busy year says which sorts of grave the demand goes to" {
  with_server(() => {
    lawn = add_section("Lawn")
    var plots = add_graves(lawn, 620, 0, 2), graves = add_graves(lawn, 142, 2, 2)
    for year in 0..6 {
      open_graves(edit graves, 12, :coffin, months_ago(6 + 12 * year))
    }

    open_graves(edit graves, 10, :ashes, months_ago(18))
    open_graves(edit plots, 20, :ashes, months_ago(6))

    // Ashes no longer take the 60 graves that are left for coffins.
    report = forecast()
    expect report.json_at("sections.0.coffin.years_remaining_without_shift") == "5.0"
    expect report.json_at("sections.0.ashes.years_remaining_without_shift") == "30.0"
  })
}

// ## A type's own fall

test "a steady lawn lasts no longer because a garden for ashes has opened" {
  with_server(() => {
    _ = add_ground("Lawn", free: 360, took: [30; 8])
    var garden = add_graves(add_section("Garden"), 150, 0, 2)
    open_graves(edit garden, 30, :ashes, months_ago(11))

    for path in ["sections.0.coffin", "general.coffin"] {
      expect figures(forecast(), path, shift_and_years) == "0.0 12.0"
      expect forecast().json_at("{path}.demand.free_graves_taken.projected")
        == "[30.0,30.0,30.0,30.0,30.0,30.0,30.0,30.0,30.0,30.0]"
    }

    expect figures(forecast(), "general.ashes", shift_and_years) == "20.0 2.8"
  })
}

test "a type falls no faster than its own graves taken, in the general sections or in a faith's" {
  with_server(() => {
    _ = add_ground("Lawn", free: 400, took: [38, 39, 40, 41, 42])
    add_growing_garden()
    expect figures(forecast(), "general.coffin", shift_and_years) == "-2.5 10.6"
    expect forecast().json_at("general.coffin.years_remaining_without_shift") == "9.1"
    expect figures(forecast(), "general.ashes", shift_and_years) == "5.0 5.6"

    general = forecast().json_at("general")
    _ = add_ground("St Anne", free: 400, took: [60, 50, 40, 30, 20], faith: "Catholic")
    _ = add_ground("St Anne's Garden", free: 200, took: [20; 5], kind: :ashes, faith: "Catholic")
    expect figures(forecast(), "faiths.0.ashes", shift_and_years) == "0.0 9.1"
    expect figures(forecast(), "faiths.0.coffin", shift_and_years) == "2.5 6.0"
    expect forecast().json_at("general") == general
  })
}

test "fewer burials in families' graves aren't a fall in demand for free ones" {
  with_server(() => {
    var lawn = add_ground("Lawn", free: 250, took: [20; 5]).free
    for year, count in [0, 5, 10, 15, 20] {
      for _ in 0..count {
        id = lawn.remove(0)
        _ = bury(id, :coffin, "1950-06-01")
        expect bury_relative(id, :coffin, months_ago(6 + 12 * year)).status() == 201
      }
    }

    add_growing_garden()
    expect figures(forecast(), "general.coffin", shift_and_years) == "0.0 10.0"
    expect forecast().json_at("general.ashes.shift_percent_per_year") == "3.8"
  })
}

test "a type's own fall counts reservations, and a year in which no grave was taken" {
  with_server(() => {
    lawn = add_ground("Lawn", free: 199, took: [10, 20, 0, 21, 20]).free
    for id in lawn[..9] { _ = reserve(id, :coffin, months_ago(6)) }
    add_growing_garden()
    expect figures(forecast(), "general.coffin", shift_and_years) == "-1.9 11.2"
  })
}

// ## The plan

fn in_january(scene: fn()) {
  with_server(() => {
    scenarios.move_clock(day * -45)
    scene()
  })
}

test "an empty cemetery has an empty plan, and a plan's terms have limits" {
  with_server(() => {
    nothing = """
      \{"outlook":"not_offered","years_remaining":null,"closing_year":null,
      "graves_short":0,"act_by":null,"act_now":false}
      """.replace("\n", "")
    expect plan().body == """
      \{"as_of":"2027-03-01","general":\{"coffin":{nothing},"ashes":{nothing},"sections":[]},"faiths":[]}
      """

    for query in ["years=1", "years=100", "lead_years=0", "lead_years=50"] {
      expect admin().get("/plan?{query}").status() == 200
    }

    for query in ["years=0", "years=101", "years=2.5", "years=", "lead_years=-1", "lead_years=51"] {
      expect admin().get("/plan?{query}").status() == 400
    }
  })
}

test "a misspelt term of the plan is refused, and doesn't give another plan" {
  with_server(() => {
    _ = add_ground("A", free: 100, took: [10; 5], is_old: true)
    expect is_bad_field(admin().get("/plan?year=100"), "year")
    expect is_bad_field(admin().get("/plan?years=100&lead-years=12"), "lead-years")
    expect planned_group("general.coffin", "years=100&lead_years=12")
      == "runs_out 10.0 2037 900 2025 true"
    expect planned_group("general.coffin") == "runs_out 10.0 2037 200 2032 false"

    others = [anonymous(), add_account("director", :funeral_director)]
    expect others.map(it => it.get("/plan?year=100").status()) == [401, 403]
    for path in ["/forecast", "/availability", "/sections"] {
      expect admin().get("{path}?year=100").status() == 200
    }
  })
}

// Each way to leave out, double, capitalize or replace one of a term's characters.
fn slips_of(term: Str) -> List<Text> {
  var slips = List<Text>()
  for i in 0..term.size {
    letter = term[i..i + 1]
    typed: List<Text> = ["", letter.repeat(2), letter.upper_ascii(), "-", " ", ".", "é"]
    for each in typed { slips.push("{term[..i]}{each}{term[i + 1..]}") }
  }

  slips.filter(slip => slip != term)
}

test "every name in a plan's query is either used or refused, wherever it comes" {
  with_server(() => {
    _ = add_ground("A", free: 10, took: [1; 5], is_old: true)
    others: List<Text> = ["years[]", "years.0", "years ", "limit", "after", "?years", "a&years"]
    for name in slips_of("years") + slips_of("lead_years") + others {
      for query in ["#=1", "#", "#=&years=1", "years=0&lead_years=1&#=1"] {
        expect is_bad_field(admin().get("/plan?{query.replace("#", name.percent_encode())}"), name)
      }
    }

    expect planned_group("general.coffin", "&lead%5Fyears=12&&%79ears=100&")
      == "runs_out 10.0 2037 90 2025 true"
  })
}

test "when the main lawn fills, its demand goes to the next section in the order of use" {
  in_january(() => {
    _ = add_ground("A", free: 40, took: [40; 5], is_old: true)
    _ = add_ground("B", free: 200, took: [5; 5], is_old: true)
    spare = add_ground("C", free: 300).id

    expect planned_sections() == [
      "A runs_out 1.0 2028 null",
      "B runs_out 5.3 2032 2028",
      "C no_recent_demand null null 2032",
    ]
    expect planned_group("general.coffin") == "runs_out 12.0 2039 810 2034 false"
    expect planned_group("general.ashes") == "not_offered null null 0 null false"
    expect planned_group("general.coffin", "years=12&lead_years=12")
      == "runs_out 12.0 2039 0 2027 true"
    expect planned_group("general.coffin", "years=13&lead_years=11")
      == "runs_out 12.0 2039 45 2028 false"

    (plan_before, forecast_before) = (plan().body, forecast().body)
    free_before = availability()
    expect set_use_order(spare, "1").status() == 200
    expect planned_sections() == [
      "C no_recent_demand null null 2028",
      "A runs_out 1.0 2028 null",
      "B runs_out 12.0 2039 2035",
    ]
    expect planned_group("general.coffin") == "runs_out 12.0 2039 810 2034 false"
    expect [0, 1].map(i => plan().json_at("general.sections.{i}.use_order")) == ["1", "null"]
    expect outlook_at("sections.1.coffin") == "runs_out 40.0 2067"
    expect forecast().body == forecast_before
    expect availability().json_at("general") == free_before.json_at("general")
    expect [0, 1, 2].map(i => availability().json_at("sections.{i}"))
      == [2, 0, 1].map(i => free_before.json_at("sections.{i}"))

    expect set_use_order(spare, "null").status() == 200
    expect plan().body == plan_before and availability().body == free_before.body
  })
}

test "the plan follows demand that has already left a full section" {
  in_january(() => {
    _ = add_ground("Old", free: 0, took: [0, 40, 40, 40, 40], is_old: true)
    spare = add_ground("Spare", free: 100).id
    _ = add_ground("New", free: 200, took: [40], is_old: true)

    lines: List<Text> = [
      "New runs_out 5.0 2032 null",
      "Old none_free 0.0 null null",
      "Spare no_recent_demand null null 2032",
    ]
    expect planned_sections() == lines
    expect planned_group("general.coffin") == "runs_out 7.5 2034 900 2029 false"

    _ = set_use_order(spare, "1")
    expect planned_sections() == [lines[2], lines[0], lines[1]]
    expect planned_group("general.coffin") == "runs_out 7.5 2034 900 2029 false"
  })
}

test "each faith has a plan of its own, and no group's demand takes another's graves" {
  in_january(() => {
    _ = add_ground("Lawn", free: 24, took: [12; 5], is_old: true)
    _ = add_ground("M1", free: 0, took: [6; 5], faith: "Muslim", is_old: true)
    _ = add_ground("M2", free: 63, faith: "muslim", use_order: 1)
    _ = add_ground("J", free: 0, took: [1, 1], faith: "Jewish", is_old: true)

    expect [0, 1].map(i => plan().text_at("faiths.{i}.faith")) == ["Muslim", "Jewish"]
    expect planned_group("general.coffin", "years=4") == "runs_out 2.0 2029 24 2024 true"
    expect planned_group("faiths.0.coffin", "years=4") == "runs_out 10.5 2037 0 2032 false"
    expect planned_group("faiths.1.coffin", "years=4") == "none_free 0.0 null 2 2022 true"
    expect planned_sections(group: "faiths.0")
      == ["M2 no_recent_demand null null 2027", "M1 none_free 0.0 null null"]
  })
}

test "a full garden's ashes take the lawn's graves, unless other ground comes first" {
  in_january(() => {
    var lawn = add_graves(add_section("Lawn"), 181, 2, 2)
    open_graves(edit lawn, 1, :coffin, "1950-06-01")
    for year in 0..5 {
      open_graves(edit lawn, 12, :coffin, months_ago(6 + 12 * year))
    }

    _ = add_ground("Garden", free: 24, took: [24; 5], kind: :ashes, is_old: true)

    expect outlook_at("sections.0.coffin") == "runs_out 10.0 2037"
    expect planned_sections()
      == ["Garden not_offered null null null", "Lawn runs_out 4.0 2031 null"]
    expect planned_sections(:ashes)
      == ["Garden runs_out 1.0 2028 null", "Lawn no_recent_demand null null 2028"]
    expect planned_group("general.coffin", "years=10") == "runs_out 4.0 2031 72 2026 true"
    expect planned_group("general.ashes", "years=10") == "runs_out 4.0 2031 144 2026 true"

    extension = add_section("Extension")
    _ = set_use_order(extension, "1")
    _ = add_graves(extension, 48, 0, 2)
    _ = add_graves(extension, 24, 2, 2)
    expect planned_sections() == [
      "Extension no_recent_demand null null null",
      "Garden not_offered null null null",
      "Lawn runs_out 6.0 2033 null",
    ]
    expect planned_sections(:ashes) == [
      "Extension no_recent_demand null null 2028",
      "Garden runs_out 1.0 2028 null",
      "Lawn no_recent_demand null null 2031",
    ]
    expect planned_group("general.coffin", "years=10") == "runs_out 6.0 2033 48 2028 false"
    expect planned_group("general.ashes", "years=10") == "runs_out 6.0 2033 96 2028 false"
  })
}

test "the plan follows the shift" {
  in_january(() => {
    _ = add_ground("Lawn", free: 400, took: [38, 39, 40, 41, 42])
    add_growing_garden()
    _ = add_graves(add_section("Field"), 300, 2, 2)

    expect BurialType.all.map(
      kind => forecast().json_at("general.{kind.name}.shift_percent_per_year")
    ) == ["-2.5", "5.0"]
    expect planned_sections()[1..]
      == ["Lawn runs_out 10.6 2037 null", "Field no_recent_demand null null null"]
    expect planned_sections(:ashes) == [
      "Garden runs_out 5.6 2032 null",
      "Lawn not_offered null null null",
      "Field no_recent_demand null null 2032",
    ]
    expect planned_group("general.coffin") == "runs_out 10.6 2037 631 2032 false"
    expect planned_group("general.ashes") == "runs_out 9.2 2036 1865 2031 false"
  })
}

test "the last twelve months set the shares once five graves were taken in them" {
  in_january(() => {
    _ = add_ground("A", free: 3, took: [0, 5, 5, 5], is_old: true)
    free = add_ground("B", free: 30, took: [4, 1], is_old: true).free
    expect planned_sections() == ["B runs_out 8.2 2035 2028", "A runs_out 1.0 2028 null"]

    expect reserve(free[0], :coffin, months_ago(6)).status() == 201
    expect planned_sections() == ["B runs_out 5.7 2032 null", "A runs_out 6.3 2033 2032"]
  })
}

test "a group that lasts 100 years has nothing to act on, however long its lead" {
  in_january(() => {
    free = add_ground("Lawn", free: 20, took: [1], is_old: true).free
    expect planned_sections() == ["Lawn over_100_years null null null"]
    expect planned_group("general.coffin", "years=100&lead_years=50")
      == "over_100_years null null 0 null false"

    _ = admin().delete("/graves/{free[0]}")
    expect planned_group("general.coffin", "years=100&lead_years=50")
      == "runs_out 95.0 2122 1 2072 false"
  })
}

// ## Mistyped years

test "no route takes a date before the year 1000" {
  with_server(() => {
    free = add_ground("New", free: 122, took: [30], months_back: 2).free
    for on in ["0026-11-03", "0999-12-31"] {
      expect is_bad_field(bury(free[0], :coffin, on), "buried_on")
      expect is_bad_field(reserve(free[0], :coffin, on), "reserved_on")
    }

    expect bury(free[0], :coffin, "1000-01-01").status() == 201
    expect reserve(free[1], :coffin, "1000-01-01").status() == 201
  })
}

test "a stored date that's years ahead holds its grave, and is otherwise left out of the reports" {
  on = each("2062-01-01", "20270-01-01", "infinity")
  with_server(() => {
    free = add_ground("New", free: 122, took: [30], months_back: 2).free
    id = import_burial(free[0], :coffin, on)
    expect commits(free[1], [:reserve], on: on)

    report = forecast()
    expect report.status() == 200
    expect report.json_at("general.graves")
      == `{"total":152,"free":120,"reserved":1,"partly_used":31,"full":0,"unusable":0}`
    expect report.int_at("general.months_observed") == 3
    expect recent_coffins("free_graves_taken") == 30
    expect report.json_at("general.coffin.years_remaining") == "1.0"
    expect plan().json_at("general.coffin.years_remaining") == "1.0"

    expect correct(id, `{"buried_on":"2027-01-01"}`).status() == 200
    expect recent_coffins("free_graves_taken") == 31
  })
}

test "an early date that's already stored still counts, and its burial's name can be corrected" {
  with_server(() => {
    free = add_ground("New", free: 122, took: [30], months_back: 2).free
    id = import_burial(free[0], :coffin, "0026-11-03")
    expect correct(id, `{"name":"Per A. Lind"}`).text_at("buried_on") == "0026-11-03"
    expect outlook_at("general.coffin") == "runs_out 4.0 2031"

    expect correct(id, `{"buried_on":"2027-01-03"}`).status() == 200
    expect outlook_at("general.coffin") == "runs_out 0.9 2028"
  })
}

// ## Roles

test "each role reaches what it should, and no more" {
  with_server(() => {
    id = add_graves(add_section("Lawn"), 1, 2, 4)[0]
    callers = [
      anonymous(),
      add_account("director", :funeral_director),
      add_account("trustee", :trustee),
      add_account("clerk", :records),
      admin(),
    ]
    expect callers.map(it => it.get("/availability").status()) == [401, 200, 200, 200, 200]
    expect callers.map(it => it.get("/forecast").status()) == [401, 403, 200, 200, 200]
    expect callers.map(it => it.get("/plan").status()) == [401, 403, 200, 200, 200]
    expect callers.map(it => it.get("/graves/{id}/burials").status()) == [401, 403, 403, 200, 200]
    expect callers.map(it => it.get("/accounts").status()) == [401, 403, 403, 403, 200]
  })
}

// Uses up four graves that are alike, in a busy year.
fn take_lately(ids: [Int]) -> Reply {
  _ = reserve(ids[0], :coffin, "2027-01-01", family: "The Lindqvists")
  _ = bury(ids[1], :coffin, "2027-02-01")
  _ = bury_relative(ids[1], :ashes, "2027-03-01")
  _ = bury(ids[2], :ashes, "2026-09-01")
  bury(ids[3], :coffin, "2026-06-01")
}

// Leaves as many graves free, with other names and dates, no recent demand and one grave fewer.
fn take_long_ago(ids: [Int]) -> Reply {
  _ = admin().patch("/graves/{ids[0]}", `{"unusable_reason":"Tree roots","label":"By the yew"}`)
  _ = admin().delete("/graves/{ids[1]}")
  _ = reserve(ids[2], :ashes, "1999-01-01", family: "The Bergs")
  admin().post(
    "/graves/{ids[4]}/burials",
    `{"name":"Per Lind","burial_type":"ashes","buried_on":"1950-06-01"}`,
  )
}

test "a funeral director can't tell whose the other graves are, or when or how fast they went" {
  set_time_limit(5m)
  two_worlds.run(with_server, worlds => {
    director = add_account("director", :funeral_director)
    lawn = add_graves(add_section("Lawn"), 6, 2, 1)
    east = add_graves(add_section("East", "Muslim"), 5, 1, 1)
    _ = worlds.secretly_either(
      owner: admin(),
      outsiders: [director, anonymous()],
      () => {
        _ = take_lately(lawn)
        take_long_ago(east)
      },
      () => {
        _ = take_long_ago(lawn)
        take_lately(east)
      },
    )
    expect director.get("/availability").int_at("general.graves") == 2
    for outsider in [director, anonymous()] { _ = outsider.delete("/sections/1") }
  })
}

test "where sections tie, availability's order doesn't show which is busier, as the plan's does" {
  with_server(() => {
    ids = ["A", "B"].map(name => add_ground(name, free: 10).id)
      + ["C", "D"].map(name => add_ground(name, free: 10, use_order: 1).id)
    before = availability().body
    for busier in [ids[1], ids[3]] { _ = take_lately(add_graves(busier, 4, 2, 1)) }

    expect each_in(plan(), "general.sections", "name") == ["D", "C", "B", "A"]
    expect offered() == ["C", "D", "A", "B"]
    expect availability().body == before
  })
}

// Sends each route that writes a request that works, for the two searches below to start from.
fn set_up_cemetery(name: Str) -> Customer {
  clerk = add_account("{name} clerk", :records)
  trustee = add_account("{name} trustee", :trustee)
  director = add_account("{name} director", :funeral_director)

  section = clerk.post("/sections", json.object().text("name", name).put("use_order", 1).finish())
    .int_at("id")
  new_graves =
    ["A", "B", "C"].map(label => NewGrave { label: "{name} {label}", depth: 2, ashes_spaces: 1 })
  added = clerk.post("/sections/{section}/graves", "\{\"graves\":{json.encode(new_graves)}}")
  (held, used) = (added.int_at("graves.0.id"), added.int_at("graves.1.id"))
  _ = clerk.post(
    "/graves/{held}/reservation",
    `{"reserved_by":"The Lindqvists","reserved_for":"coffin","reserved_on":"2026-01-01"}`,
  )
  _ = clerk.post("/graves/{used}/burials", burial(:coffin, "2026-01-01", false))
  relative = clerk.post("/graves/{used}/burials", burial(:ashes, "2026-06-01", true))
  _ = clerk.patch(
    "/burials/{relative.int_at("id")}",
    `{"name":"Obi Okafor","burial_type":"ashes","buried_on":"2026-07-01"}`,
  )
  _ = clerk.patch("/graves/{used}", `{"depth":3}`)
  _ = clerk.patch("/sections/{section}", `{"faith":"Quaker","use_order":2}`)
  _ = clerk.post("/sections", json.object().text("name", "{name} extension").finish())

  Customer {
    people: [admin(), clerk, trustee, director],
    refused: [
      (director, "/* except /availability /healthz"),
      (trustee, "/* except /availability /forecast /plan /healthz"),
      (clerk, "/accounts/*"),
    ],
    never_sees: [
      ([director, trustee], "select name from burial union select reserved_by from grave"),
    ],
  }
}

// This finds each route by itself, including any that's added later.
test "funeral directors only see availability, and trustees only that, the forecast and the plan" {
  set_time_limit(5m)
  access_test.run(with_server, set_up_cemetery, [:shared("/*")], read_rows: test_db.rows)
}

test "no run of requests breaks a rule or gets a 500" (seed: request_search.Seed) {
  set_time_limit(5m)
  request_search.run(with_server, seed, set_up_cemetery, requests: 200)
}

// ## A model
// model.tests has a plain list of graves.

type Slot = Int where 0 <= it <= 4

// Only the first of these is over five years ago.
table When  | date: Str {
  long_ago  | "2001-01-01"
  last_year | "2026-01-01"
  this_year | "2027-01-01"
}

type Action =
  | reserve(Slot, BurialType, When)
  | release(Slot)
  | bury(Slot, BurialType, When, Bool)
  | undo_burial(Slot)
  | correct(u8, BurialType?, When?)
  | set_unusable(Slot, Bool)

type Actions = List<Action> where it.size <= 24

fn When.day(self) -> Date { Date.parse(@date) else panic("that's a date") }

// A correction is allowed if the grave can hold the corrected burials. Those of one day stay in the
// order that they were entered.
fn correct_entry(edit it: ModelGrave, at: Int, kind: BurialType?, when: When?) {
  var body = json.object(), corrected = copy it
  if kind is some(new) {
    body = body.text("burial_type", new.name)
    corrected.burials[at].kind = new
  }

  if when is some(new) {
    body = body.text("buried_on", new.date)
    corrected.burials[at].on = new.day()
  }

  is_allowed = corrected.is_large_enough()
  expect correct(it.burials[at].id, body.finish()).status() == if is_allowed { 200 } else { 409 }
  if is_allowed { it = corrected }

  expect status_of(it.id) == it.status()
  listed = admin().get("/graves/{it.id}/burials")
  expect listed.int_at("items.size") == it.burials.size
  for i, entry in it.burials.sorted_by(entry => entry.on) {
    expect listed.int_at("items.{i}.id") == entry.id
    expect listed.text_at("items.{i}.burial_type") == entry.kind.name
    expect listed.text_at("items.{i}.buried_on") == "{entry.on}"
    expect listed.json_at("items.{i}.opened_grave") == "{i == 0}"
  }
}

// Takes the action on the server too, and expects the two to agree on whether it's allowed.
fn act(edit graves: List<ModelGrave>, action: Action) {
  match action {
    :reserve(slot, kind, when) => {
      edit it = graves[slot]
      is_allowed = it.status() == "free" and it.has_room(kind)
      expect reserve(it.id, kind, when.date).status() == if is_allowed { 201 } else { 409 }
      if is_allowed { it.reservation = Entry { kind, on: when.day() } }
    }
    :release(slot) => {
      edit it = graves[slot]
      if it.reservation is not none and not it.burials.is_empty() {
        expect is_refused(release(it.id), "grave_used")
      } else {
        expect release(it.id).status() == if it.reservation.take() is none { 404 } else { 204 }
      }
    }
    :bury(slot, kind, when, is_family) => {
      edit it = graves[slot]
      is_allowed = not it.is_unusable and it.has_room(kind) and (is_family or it.status() == "free")
      reply = admin().post("/graves/{it.id}/burials", burial(kind, when.date, is_family))
      expect reply.status() == if is_allowed { 201 } else { 409 }
      if is_allowed {
        it.burials.push(Entry { id: reply.int_at("id"), kind, on: when.day() })
      }
    }
    :undo_burial(slot) => if not graves[slot].burials.is_empty() {
      expect admin().delete("/burials/{graves[slot].burials.remove(0).id}").status() == 204
    }
    :correct(pick, kind, when) => {
      ids = graves.flat_map(it => it.burials).map(entry => entry.id)
      for edit it in graves {
        at = it.burials.find_where(entry => entry.id == ids[Int(pick) % ids.size]) else continue
        correct_entry(edit it, at, kind, when)
      }
    }
    :set_unusable(slot, is_unusable) => {
      body = if is_unusable { `{"unusable_reason":"Rock"}` } else { `{"unusable_reason":null}` }
      expect admin().patch("/graves/{graves[slot].id}", body).status() == 200
      graves[slot].is_unusable = is_unusable
    }
  }
}

fn count_recent(entries: [Entry], kind: BurialType) -> Int {
  entries.count(it => it.kind == kind and it.on != When.long_ago.day())
}

fn expect_general_report(general: [ModelGrave], kind: BurialType) {
  var opened = List<Entry>(), reused = List<Entry>(), taken = List<Entry>()
  for it in general {
    in_order = it.burials.sorted_by(entry => entry.on)
    for i, entry in in_order {
      if i == 0 { opened.push(entry) } else { reused.push(entry) }
    }

    if it.taken_by() is some(entry) { taken.push(entry) }
  }

  (report, at) = (forecast(), "general.{kind.name}")
  free = general.count(it => it.status() == "free" and it.has_room(kind))
  expect admin().get("/availability").int_at("general.for_{kind.name}") == free
  expect report.int_at("{at}.free_graves") == free
  expect report.int_at("{at}.demand.new_grave_burials.recent") == count_recent(opened, kind)
  expect report.int_at("{at}.demand.family_grave_burials.recent") == count_recent(reused, kind)
  expect report.int_at("{at}.demand.free_graves_taken.recent") == count_recent(taken, kind)
  expect report.int_at("{at}.demand.free_graves_taken.last_twelve_months")
    == taken.count(it => it.kind == kind and it.on == When.this_year.day())
  expect (report.json_at("{at}.closing_year") == "null")
    == (free == 0 or count_recent(taken, kind) == 0)
}

test "the server agrees with a plain list of graves" (actions: Actions) {
  set_time_limit(2m)
  with_server(() => {
    (lawn, east) = (add_section("Lawn"), add_section("East", "Muslim"))
    var graves = List<ModelGrave>()
    for (section, depth, ashes) in [
      (lawn, 2, 1),
      (lawn, 1, 1),
      (lawn, 1, 0),
      (lawn, 0, 2),
      (east, 1, 1),
    ] {
      id = add_graves(section, 1, depth, ashes)[0]
      graves.push(ModelGrave { id, section, spaces: [depth, ashes] })
    }

    for action in actions { act(edit graves, action) }

    for it in graves { expect status_of(it.id) == it.status() }

    (general, report) = (graves.filter(it => it.section == lawn), forecast())
    for kind in BurialType.all { expect_general_report(general, kind) }
    for status in ["free", "reserved", "partly_used", "full", "unusable"] {
      count = general.count(it => it.status() == status)
      expect report.int_at("sections.0.graves.{status}") == count
      expect admin().get("/sections/{lawn}/graves?status={status}").int_at("items.size") == count
    }
  })
}

// An ordinary run seldom corrects a grave that has several burials on one day.
test "a corrected burial keeps its place in the order of entry" {
  with_server(() => {
    id = add_graves(add_section("Lawn"), 1, 2, 2)[0]
    kinds: List<BurialType> = [:coffin, :ashes, :coffin]
    burials = kinds.map(kind => Entry {
      id: bury_relative(id, kind, When.last_year.date).int_at("id"),
      kind,
      on: When.last_year.day(),
    })

    var it = ModelGrave { id, section: 1, spaces: [2, 2], burials }
    at = each(0..3)
    for kind in BurialType.all {
      for when in When.all { correct_entry(edit it, at, kind, when) }
    }
  })
}

// ## A model of the rates
// The model above has too few graves for a busy year. This one enters its records in batches.

// `months` is how many are observed if the first record is on that day.
table Day         | date: Str    | is_recent: Bool | is_last_year: Bool | months: Int {
  long_ago        | "1950-06-01" | false           | false              | 60
  three_years_ago | "2024-03-15" | true            | false              | 36
  a_year_ago      | "2026-03-01" | true            | false              | 13
  a_day_later     | "2026-03-02" | true            | true               | 12
  tomorrow        | "2027-03-02" | true            | true               | 3
}

type Place = lawn | hill | east
type BatchSize = Int where 1 <= it <= 6

// Some graves that were all taken on one day. Each may then have had a burial by family right.
data Batch {
  place: Place,
  kind: BurialType,
  size: BatchSize,
  is_reserved: Bool,
  taken_on: Day,
  relative_on: Day?,
}

type Batches = List<Batch> where it.size <= 8
const graves_of_each_sort = 48

// The day on which a batch added to this kind of demand, if it did.
fn Batch.day_of(self, demand: Str) -> Day? {
  match demand {
    "free_graves_taken" => @taken_on
    "reservations" => if @is_reserved { @taken_on } else { none }
    "new_grave_burials" => if @is_reserved { @relative_day() } else { @taken_on }
    else => if @is_reserved { none } else { @relative_day() }
  }
}

fn Batch.relative_day(self) -> Day? {
  @relative_on.map(on => Day.all[max(Int(on), Int(@taken_on))])
}

fn Batch.enter(self, edit free: List<Int>) {
  for _ in 0..@size {
    id = free.remove(0)
    reply = if @is_reserved {
      reserve(id, @kind, @taken_on.date)
    } else {
      bury(id, @kind, @taken_on.date)
    }

    expect reply.status() == 201
    if @relative_day() is some(on) { expect bury_relative(id, @kind, on.date).status() == 201 }
  }
}

fn tenths(n: Int) -> Text { "{n / 10}.{n % 10}" }

fn expect_rates(report: Reply, path: Str, places: [Place], all_batches: [Batch], kind: BurialType) {
  in_places = all_batches.filter(it => places.has(it.place))
  observed = in_places.map(it => it.taken_on.months).max() else 60
  batches = in_places.filter(it => it.kind == kind)
  free = places.size * graves_of_each_sort - batches.sum(it => it.size)

  for demand in ["new_grave_burials", "family_grave_burials", "reservations", "free_graves_taken"] {
    recent =
      batches.sum(it => if it.day_of(demand) is some(on) and on.is_recent { it.size } else { 0 })
    last_year =
      batches.sum(it => if it.day_of(demand) is some(on) and on.is_last_year { it.size } else { 0 })
    is_busy = last_year >= 5 and F64(last_year) > F64(recent * 12) / F64(observed)
    (count, months) = if is_busy { (last_year, 12) } else { (recent, observed) }

    at = "{path}.{kind.name}"
    expect report.int_at("{at}.demand.{demand}.recent") == recent
    expect report.int_at("{at}.demand.{demand}.last_twelve_months") == last_year
    expect report.json_at("{at}.demand.{demand}.per_year")
      == tenths((count * 240 + months) / (2 * months))
    if demand == "free_graves_taken" {
      lasts = if count == 0 { 1200 } else { free * months / count }
      expect report.json_at("{at}.years_remaining_without_shift")
        == if free == 0 { "0.0" } else if lasts >= 1200 { "null" } else { tenths(lasts * 10 / 12) }
    }
  }
}

test "every report follows the rule for a busy year" (batches: Batches) {
  set_time_limit(2m)
  with_server(() => {
    sections = [add_section("Lawn"), add_section("Hill"), add_section("East", "Muslim")]
    for place in Place.all {
      for (kind, depth, ashes) in [(BurialType.coffin, 2, 0), (BurialType.ashes, 0, 2)] {
        var free = add_graves(sections[Int(place)], graves_of_each_sort, depth, ashes)
        for batch in batches.filter(it => it.place == place and it.kind == kind) {
          batch.enter(edit free)
        }
      }
    }

    report = forecast()
    for kind in BurialType.all {
      expect_rates(report, "general", [:lawn, :hill], batches, kind)
      expect_rates(report, "faiths.0", [:east], batches, kind)
      for place in Place.all {
        expect_rates(report, "sections.{Int(place)}", [place], batches, kind)
      }
    }
  })
}

// ## A model of the years
// This starts from a cemetery with enough burials for a shift, changes it step by step, and
// compares every report with model.tests after each step.

const grave_count = 72
type Pick = Int where 0 <= it < grave_count
type Room = Int where 0 <= it <= 2
type Days = Int where 1 <= it <= 800

table Faith  | written: Str | key: Str {
  muslim     | "Muslim"     | "muslim"
  lower_case | "muslim"     | "muslim"
  quaker     | "Quaker"     | "quaker"
}

type Step =
  | act(Action)
  | move(Pick, Place)
  | resize(Pick, Room, Room)
  | dedicate(Place, Faith?)
  | pass(Days)

type Steps = List<Step> where it.size <= 12

// A section's id is one more than its place.
data Cemetery { graves: List<ModelGrave> = [], faiths: [Faith?; 3] = [none, none, :muslim] }

// Reserves a grave or buries someone in it, up to `span` days ago. The newer the day, the likelier
// it is that `growing` is chosen.
fn add_entry(edit it: ModelGrave, edit rng: random.Rng, span: Int, growing: BurialType) {
  days = rng.below(span)
  on = today().plus_days(-days) else panic("that's a date")
  kind = if rng.below(5 * span) > 2 * span + days {
    growing
  } else {
    BurialType.all[1 - Int(growing)]
  }

  if not it.has_room(kind) { return }
  if it.status() == "free" and rng.chance(0.2) {
    expect reserve(it.id, kind, "{on}").status() == 201
    it.reservation = Entry { kind, on }
  } else {
    it.burials.push(Entry { id: bury_relative(it.id, kind, "{on}").int_at("id"), kind, on })
  }
}

// Has another program write some records that are dated tomorrow or later, in any sort of grave.
// Most of those days come as a test's time passes.
fn import_entries_ahead(edit graves: List<ModelGrave>, edit rng: random.Rng) {
  for days in [1, 1, 2, 2, 3, 40, 300, 20_000] {
    edit it = graves[rng.below(graves.size)]
    (kind, on) = (BurialType.all[rng.below(2)], today().plus_days(days) else panic("that's a date"))
    if not it.has_room(kind) { continue }
    if it.status() == "free" and rng.chance(0.5) {
      expect commits(it.id, [:reserve], kind, "{on}")
      it.reservation = Entry { kind, on }
    } else {
      it.burials.push(Entry { id: import_burial(it.id, kind, "{on}"), kind, on })
    }
  }
}

fn Cemetery.drawn(seed: u64) -> Cemetery {
  var rng = random.new(seed), cemetery = Cemetery {}
  sorts = [[2, 2], [2, 1], [1, 1], [2, 0], [0, 2]]
  for (section, count) in [
    (add_section("Lawn"), 42),
    (add_section("Hill"), 20),
    (add_section("East", "Muslim"), 10),
  ] {
    new_graves = List.filled_by(count, i => {
      [depth, ashes_spaces] = sorts[rng.below(sorts.size)]
      NewGrave { label: "{section}-{i}", depth, ashes_spaces }
    })

    added = json.parse(post_graves(section, new_graves).body)
    for i, new in new_graves {
      id = added.at("graves").item(i).at("id").int()
      cemetery.graves.push(ModelGrave { id, section, spaces: [new.depth, new.ashes_spaces] })
    }
  }

  // An Action reaches only the first few graves, so those should be in any section.
  rng.shuffle(edit cemetery.graves)
  (span, growing) = (365 * [1, 4, 6, 8, 12][rng.below(5)], BurialType.all[rng.below(2)])
  for _ in 0..90 {
    add_entry(edit cemetery.graves[rng.below(grave_count)], edit rng, span, growing)
  }

  import_entries_ahead(edit cemetery.graves, edit rng)
  cemetery
}

fn Cemetery.take_step(edit self, step: Step) {
  match step {
    :act(action) => act(edit @graves, action)
    :move(pick, place) => {
      edit it = @graves[pick]
      it.section = Int(place) + 1
      expect admin().patch("/graves/{it.id}", "\{\"section_id\":{it.section}}").status() == 200
    }
    :resize(pick, depth, ashes) => {
      resized = ModelGrave { ..@graves[pick], spaces: [depth, ashes] }
      expected = if depth + ashes == 0 {
        400
      } else if resized.is_large_enough() {
        200
      } else {
        409
      }

      body = json.object().put("depth", depth).put("ashes_spaces", ashes).finish()
      expect admin().patch("/graves/{resized.id}", body).status() == expected
      if expected == 200 { @graves[pick] = resized }
    }
    :dedicate(place, faith) => {
      body = "\{\"faith\":{faith.map(it => json.quote(it.written)) else "null"}}"
      expect admin().patch("/sections/{Int(place) + 1}", body).status() == 200
      @faiths[Int(place)] = faith
    }
    :pass(days) => scenarios.move_clock(day * days)
  }
}

// The graves in a faith's sections, or in the general ones.
fn Cemetery.graves_for(self, faith: Faith?) -> List<ModelGrave> {
  @graves.filter(it => @faiths[it.section - 1]?.key == faith?.key)
}

fn expect_report(reply: json.Node, graves: [ModelGrave], peers: [ModelGrave]) {
  shown = reply.decode<ModelReport>()
  changes = [shown.coffin.shift_percent_per_year.units, shown.ashes.shift_percent_per_year.units]
  expect model.is_shift_of(changes, peers, today())
  expect shown == ModelReport.of(graves, changes, today())
}

fn Cemetery.expect_forecast(self) {
  reply = json.parse(forecast().body)
  general = @graves_for(none)
  expect_report(reply.at("general"), general, general)

  var listed = List<Str>()
  for i, faith in @faiths {
    peers = @graves_for(faith)
    expect_report(reply.at("sections").item(i), @graves.filter(it => it.section == i + 1), peers)
    if faith is some(it) and not listed.has(it.key) {
      expect reply.at("faiths").item(listed.size).at("faith").text() == it.written
      expect_report(reply.at("faiths").item(listed.size), peers, peers)
      listed.push(it.key)
    }
  }

  expect reply.at("faiths").items().count() == listed.size
}

fn expect_forecasts(seed: u64, steps: [Step]) {
  var cemetery = Cemetery.drawn(seed)
  cemetery.expect_forecast()
  for step in steps {
    cemetery.take_step(step)
    cemetery.expect_forecast()
  }
}

test "the forecast agrees with a plain model as graves and sections change" (
  seed: u64,
  steps: Steps,
) {
  set_time_limit(2m)
  with_server(() => expect_forecasts(seed, steps))
}

test "a shift goes with its sections when they're dedicated, and fades as the years pass" {
  set_time_limit(2m)
  with_server(() => {
    var cemetery = Cemetery.drawn(1)
    shift = forecast().json_at("general.coffin.shift_percent_per_year")
    expect shift != "0.0"

    steps: List<Step> = [
      :dedicate(:east, :quaker),
      :dedicate(:lawn, :muslim),
      :dedicate(:hill, :lower_case),
    ]
    for step in steps {
      cemetery.take_step(step)
      cemetery.expect_forecast()
    }

    expect forecast().json_at("faiths.0.coffin.shift_percent_per_year") == shift
    expect forecast().json_at("general.coffin.shift_percent_per_year") == "0.0"

    // The first of these days is 29 February.
    for _ in 0..6 {
      cemetery.take_step(:pass(365))
      cemetery.expect_forecast()
    }

    expect outlook_at("faiths.0.coffin") == "no_recent_demand null null"
    expect forecast().json_at("faiths.0.coffin.shift_percent_per_year") == "0.0"
  })
}

// ## A model of the plan
// The cemetery above has too few sections for an order of use, and none that's unopened.

// The first four are general, and the others are one faith's. Only some have been opened.
fn draw_sections(edit rng: random.Rng) -> (List<ModelSection>, List<ModelGrave>) {
  var sections = List<ModelSection>(), graves = List<ModelGrave>()
  growing = BurialType.all[rng.below(2)]
  for i in 0..6 {
    id = add_section("Section {i}", if i < 4 { none } else { "Quaker" })
    use_order: Int? = if rng.chance(0.5) { 1 + 999 * rng.below(2) } else { none }
    expect set_use_order(id, use_order.map(it => "{it}") else "null").status() == 200
    sections.push(ModelSection { id, use_order })

    first = graves.size
    for spaces in [[2, 0], [0, 2], [2, 2]] {
      if rng.chance(0.25) { continue }
      for grave_id in add_graves(id, 1 + rng.below(20), spaces[0], spaces[1]) {
        graves.push(ModelGrave { id: grave_id, section: id, spaces })
      }
    }

    (span, taken) = (365 * [1, 3, 6, 8][rng.below(4)], [0.0, 0.2, 0.6, 0.9][rng.below(4)])
    for edit it in graves[first..] {
      if rng.chance(taken) { add_entry(edit it, edit rng, span, growing) }
    }
  }

  import_entries_ahead(edit graves, edit rng)
  (sections, graves)
}

// The shift is taken from the forecast, which has its own model.
fn expect_plans(seed: u64) {
  var rng = random.new(seed)
  (sections, graves) = draw_sections(edit rng)
  for _ in 0..4 {
    (years, lead_years) = (1 + rng.below(100), rng.below([10, 51][rng.below(2)]))
    reply = json.parse(admin().get("/plan?years={years}&lead_years={lead_years}").body)
    reports = json.parse(forecast().body)
    for (group, report, members) in [
      (reply.at("general"), reports.at("general"), sections[..4]),
      (reply.at("faiths").item(0), reports.at("faiths").item(0), sections[4..]),
    ] {
      shown = report.decode<ModelReport>()
      changes = [
        shown.coffin.shift_percent_per_year.units,
        shown.ashes.shift_percent_per_year.units,
      ]
      in_group = graves.filter(it => members.any(member => member.id == it.section))
      expect group.decode<ModelPlan>()
        == ModelPlan.of(members, in_group, changes, years, lead_years, today())
    }

    scenarios.move_clock(day * (1 + rng.below(600)))
  }
}

test "the plan agrees with a plain model as the years pass" (seed: u64) {
  set_time_limit(2m)
  with_server(() => expect_plans(seed))
}

// ## A model of availability's order

table UseOrder | number: Int {
  first        | 1
  second       | 2
  tenth        | 10
  last         | 1000
}

data Setting { faith: Faith?, use_order: UseOrder? }
type Settings = List<Setting> where it.size <= 8
type Position = Int where 0 <= it < 8
type Changes = List<(Position, Setting)> where it.size <= 4

fn Setting.save(self, id: Int) {
  faith = @faith.map(it => json.quote(it.written)) else "null"
  use_order = @use_order.map(it => "{it.number}") else "null"
  body = "\{\"faith\":{faith},\"use_order\":{use_order}}"
  expect admin().patch("/sections/{id}", body).status() == 200
}

// A section's id is one more than its position, and is also its name and its number of graves. The
// order of the faiths is taken from the forecast, which has its own model.
fn expect_offered(current: [Setting]) {
  faiths = each_in(forecast(), "faiths", "faith")
  expect each_in(plan(), "faiths", "faith") == faiths

  var expected = List<Int>()
  groups: List<Text> = [""]  // The general sections have no faith.
  for group in groups + faiths.map(it => it.lower_ascii()) {
    for use_order in [some(1), some(2), some(10), some(1000), none] {
      for i, it in current {
        if (it.faith?.key else "") == group and it.use_order?.number == use_order {
          expected.push(i + 1)
        }
      }
    }
  }

  reply = availability()
  expect expected.size == current.size
  expect each_in(reply, "sections", "name") == expected.map(id => "{id}")
  for i, id in expected { expect reply.int_at("sections.{i}.free.graves") == id }
}

test "availability's order agrees with a plain model as faiths and use_orders change" (
  drawn: Settings,
  changes: Changes,
) {
  set_time_limit(2m)
  with_server(() => {
    var current: List<Setting> = copy drawn
    for i, setting in current {
      id = add_section("{i + 1}")
      _ = add_graves(id, id, 2, 0)
      setting.save(id)
    }

    expect_offered(current)
    for (position, setting) in changes {
      if current.is_empty() { break }
      at = position % current.size
      current[at] = setting
      setting.save(at + 1)
      expect_offered(current)
    }
  })
}

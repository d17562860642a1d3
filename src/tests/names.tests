// Section names, labels and faiths that are typed in two ways.
import json
import server/db
import server/test_db
import /src/groups { faith_key }
import /src/main { with_server }
import /src/supply { Section }
import ./client {
  NewGrave, add_graves, add_section, admin, availability, count_labeled, each_in, forecast,
  is_bad_field, is_refused, patch_text, plan, planned_group, post_graves, post_section,
}
import ./ground { add_ground }

with main

fn plot(label: Str) -> NewGrave { NewGrave { label, depth: 1, ashes_spaces: 0 } }

test "a section or a grave isn't entered twice for being typed in capitals, or on another keyboard" {
  (first, second) =
    each(("Große Wiese", "GROSSE WIESE"), ("Φως", "ΦΩΣ"), ("All\u{e9}e 1", "Alle\u{301}e 1"))
  with_server(() => {
    section = add_section(first)
    expect post_graves(section, [plot(first)]).status() == 201

    expect is_refused(post_graves(section, [plot(second)]), "label_taken")
    expect count_labeled(section, second) == 1
    expect is_refused(post_section(second), "name_taken")
  })
}

// A row has ways to type one letter, and no two rows are the same letter.
table Letter    | ways: [Str; 3] {
  e             | ["e", "E", "e"]
  e_acute       | ["\u{e9}", "\u{c9}", "e\u{301}"]
  e_two_marks   | ["\u{1ec7}", "E\u{323}\u{302}", "e\u{302}\u{323}"]
  s             | ["s", "S", "ſ"]
  sharp_s       | ["ß", "SS", "ẞ"]
  sigma         | ["σ", "Σ", "ς"]
  alpha_iota    | ["ᾳ", "ΑΙ", "α\u{345}"]
  short_i       | ["й", "Й", "и\u{306}"]
  fi            | ["fi", "FI", "ﬁ"]
  i             | ["i", "I", "i"]
  i_with_dot    | ["İ", "I\u{307}", "i\u{307}"]
  i_without_dot | ["ı", "ı", "ı"]
  a_acute       | ["\u{e1}", "a\u{200d}\u{301}", "A\u{ad}\u{301}"]
  a             | ["a", "A", "\u{200e}a"]
  cyrillic_a    | ["\u{430}", "\u{410}", "\u{430}"]
  gap           | ["x x", "X\u{a0}X", "x \u{200b}\t\u{3000}x"]
  no_gap        | ["xx", "x\u{200b}x", "\u{feff}x\u{2060}x\u{200f}"]
  apostrophe    | ["'", "\u{2018}", "\u{2019}"]
  apostrophe_n  | ["'n", "\u{2bc}N", "\u{149}"]
}

type Way = Int where 0 <= it <= 2
type Stem = List<(Letter, Way, Way)> where it.size <= 3

// Two names are one if their letters are, on every route that compares them.
fn expect_compared(first: Str, second: Str, are_one: Bool) {
  (if_added, if_changed) = if are_one { (409, 409) } else { (201, 200) }
  (lawn, hill) = (add_section(first, first), add_section("Hill", second))
  expect forecast().int_at("faiths.size") == if are_one { 1 } else { 2 }

  expect admin().patch("/sections/{hill}", json.object().text("name", second).finish()).status()
    == if_changed
  expect admin().patch("/sections/{hill}", `{"name":"Hill"}`).status() == 200
  expect post_section(second).status() == if_added

  expect post_graves(add_section("Meadow"), [plot(first), plot(second)]).status() == if_added
  expect post_graves(lawn, [plot(first)]).status() == 201
  expect count_labeled(lawn, second) == if are_one { 1 } else { 0 }

  path = "/graves/{post_graves(hill, [plot(second)]).int_at("graves.0.id")}"
  expect admin().patch(path, "\{\"section_id\":{lawn}}").status() == if_changed
  expect admin().patch(path, "\{\"section_id\":{lawn},\"label\":\"A1\"}").status() == 200
  expect admin().patch(path, json.object().text("label", second).finish()).status() == if_changed
  expect admin().delete(path).status() == 204
  expect post_graves(lawn, [plot(second)]).status() == if_added
}

test "names, labels and faiths are told apart by their letters, and not by how those were typed" (
  stem: Stem,
  ending: (Letter, Way, Way),
  other_ending: Letter?,
) {
  set_time_limit(2m)
  var first = "", second = ""
  for (letter, way, other_way) in stem {
    first.add(letter.ways[way])
    second.add(letter.ways[other_way])
  }

  other = other_ending else ending.0
  first.add(ending.0.ways[ending.1])
  second.add(other.ways[ending.2])
  with_server(() => expect_compared(first, second, other == ending.0))
}

// An ordinary run draws only a few names, so this tries every letter, and the one after it.
test "each letter is the same however it's typed, and isn't taken for one that's like it" {
  set_time_limit(2m)
  (letter, way) = (each(Letter.all), each(0..3))
  other = Letter.all[(Int(letter) + each(0, 1)) % Letter.all.size]
  (first, second) = ("Row {letter.ways[way]}", "ROW {other.ways[(way + 1) % 3]}")
  with_server(() => expect_compared(first, second, other == letter))
}

// Each code in Unicode's first plane for which `pattern`, with that character for each #, is the
// same name as `plain`. The database compares names and labels, and the server compares faiths.
fn expect_read_as(pattern: Str, plain: Str, expected: [Int]) {
  codes = List.filled_by(0xffff, i => i + 1).filter(code => Char.of(u32(code)) is not none)
  with db.Pool = db.new_pool(), db.Db = test_db.of_scene() {
    expect db.all<Int>("""
      select code from unnest({codes}::bigint[]) as code
      where name_key(replace({pattern}, '#', chr(code::int))) = name_key({plain}) order by code
      """)
      == expected
  }

  key = key_of_faith(plain)
  expect codes.filter(code => {
    typed = Char.of(u32(code)) else panic("that's a character")
    key_of_faith(pattern.replace("#", "{typed}")) == key
  }) == expected
}

fn key_of_faith(faith: Str) -> Text? {
  faith_key(Section { id: 1, name: "East", faith, use_order: none, tallies: [] })
}

test "the database and the server ignore just the same characters, and agree on spaces and apostrophes" {
  set_time_limit(2m)
  ignored = [0xad, 0x200b, 0x200c, 0x200d, 0x200e, 0x200f, 0x2060, 0xfeff]
  spaces = List.filled_by(11, i => 0x2000 + i)
    + [9, 10, 11, 12, 13, 0x20, 0x85, 0xa0, 0x1680, 0x2028, 0x2029, 0x202f, 0x205f, 0x3000]
  with_server(() => {
    expect_read_as("a#1", "a1", ignored)
    expect_read_as("a#1##2", "a 1 2", spaces.sorted())
    expect_read_as("# a # 1 #", "a 1", (spaces + ignored).sorted())
    expect_read_as("a#1", "a'1", [0x27, 0x2bc, 0x2018, 0x2019])
  })
}

test "a grave isn't entered twice for a space or an apostrophe that reads the same" {
  with_server(() => {
    lawn = add_section("St Mary's Lawn")
    expect post_graves(lawn, [plot("A 1")]).status() == 201
    for label in ["A\u{a0}1", "A \u{200b}1", "A  1", "a\t1", "A 1 \u{feff}"] {
      expect is_refused(post_graves(lawn, [plot(label)]), "label_taken")
      expect count_labeled(lawn, label) == 1
    }

    expect post_graves(lawn, [plot("A1")]).status() == 201
    expect is_refused(post_section("St Mary\u{2019}s Lawn"), "name_taken")
  })
}

test "no route takes a section name, a label or a faith that has nothing to see" {
  with_server(() => {
    _ = add_graves(add_section("Lawn"), 1, 2, 0)
    for blank in ["\u{200b}", "\u{ad} \u{a0}\u{feff}"] {
      dedicated = json.object().text("name", "East").text("faith", blank).finish()
      expect is_bad_field(post_section(blank), "name")
      expect is_bad_field(admin().post("/sections", dedicated), "faith")
      expect is_bad_field(post_graves(1, [plot(blank)]), "graves[0].label")
      for (path, field) in [
        ("/sections/1", "name"),
        ("/sections/1", "faith"),
        ("/graves/1", "label"),
      ] {
        expect is_bad_field(patch_text(path, field, blank), field)
      }
    }
  })
}

test "a faith is planned as one, whichever space or apostrophe it was typed with" {
  with_server(() => {
    typed: List<Text> = [
      "Roman Catholic",
      "Roman\u{a0}Catholic",
      "Roman  Catholic",
      "Bahá'í",
      "Bahá\u{2019}í",
    ]
    for i, name in ["R1", "R2", "R3", "B1", "B2"] {
      if name.ends_with("1") {
        _ = add_ground(name, free: 10, took: [10; 5], faith: typed[i], is_old: true)
      } else {
        _ = add_graves(add_section(name, typed[i]), 200, 2, 0)
      }
    }

    for report in [forecast(), plan()] {
      expect each_in(report, "faiths", "faith") == ["Roman Catholic", "Bahá'í"]
    }

    expect planned_group("faiths.0.coffin") == "runs_out 41.0 2068 0 2063 false"
    expect planned_group("faiths.1.coffin") == "runs_out 21.0 2048 90 2043 false"
    expect each_in(admin().get("/sections"), "items", "faith") == typed
    for report in [forecast(), availability()] {
      expect each_in(report, "sections", "faith") == typed
    }
  })
}

// Worked cases of `GET /plan`.
import server/scenarios { anonymous, day }
import /src/grave { BurialType }
import /src/main { with_server }
import ./client {
  add_account, add_graves, add_section, admin, availability, forecast, is_bad_field, months_ago,
  outlook_at, plan, planned_group, planned_sections, reserve, set_use_order,
}
import ./ground { add_ground, add_growing_garden, open_graves }

with main

// ## Its terms

test "an empty cemetery has an empty plan, and a plan's terms have limits" {
  with_server(() => {
    nothing = """
      \{"outlook":"not_offered","years_remaining":null,"closing_year":null,
      "graves_short":0,"act_by":null,"act_now":false}
      """.replace("\n", "")
    expect plan().body == """
      \{"as_of":"2027-03-01","general":\{"coffin":{nothing},"ashes":{nothing},"sections":[]},"faiths":[]}
      """

    for query in ["years=1", "years=100", "lead_years=0", "lead_years=50"] {
      expect admin().get("/plan?{query}").status() == 200
    }

    for query in ["years=0", "years=101", "years=2.5", "years=", "lead_years=-1", "lead_years=51"] {
      expect admin().get("/plan?{query}").status() == 400
    }
  })
}

test "a misspelt term of the plan is refused, and doesn't give another plan" {
  with_server(() => {
    _ = add_ground("A", free: 100, took: [10; 5], is_old: true)
    expect is_bad_field(admin().get("/plan?year=100"), "year")
    expect is_bad_field(admin().get("/plan?years=100&lead-years=12"), "lead-years")
    expect planned_group("general.coffin", "years=100&lead_years=12")
      == "runs_out 10.0 2037 900 2025 true"
    expect planned_group("general.coffin") == "runs_out 10.0 2037 200 2032 false"

    others = [anonymous(), add_account("director", :funeral_director)]
    expect others.map(it => it.get("/plan?year=100").status()) == [401, 403]
    for path in ["/forecast", "/availability", "/sections"] {
      expect admin().get("{path}?year=100").status() == 200
    }
  })
}

// Each way to leave out, double, capitalize or replace one of a term's characters.
fn slips_of(term: Str) -> List<Text> {
  var slips = List<Text>()
  for i in 0..term.size {
    letter = term[i..i + 1]
    typed: List<Text> = ["", letter.repeat(2), letter.upper_ascii(), "-", " ", ".", "é"]
    for each in typed { slips.push("{term[..i]}{each}{term[i + 1..]}") }
  }

  slips.filter(slip => slip != term)
}

test "every name in a plan's query is either used or refused, wherever it comes" {
  with_server(() => {
    _ = add_ground("A", free: 10, took: [1; 5], is_old: true)
    others: List<Text> = ["years[]", "years.0", "years ", "limit", "after", "?years", "a&years"]
    for name in slips_of("years") + slips_of("lead_years") + others {
      for query in ["#=1", "#", "#=&years=1", "years=0&lead_years=1&#=1"] {
        expect is_bad_field(admin().get("/plan?{query.replace("#", name.percent_encode())}"), name)
      }
    }

    expect planned_group("general.coffin", "&lead%5Fyears=12&&%79ears=100&")
      == "runs_out 10.0 2037 90 2025 true"
  })
}

// ## Where demand goes

fn in_january(scene: fn()) {
  with_server(() => {
    scenarios.move_clock(day * -45)
    scene()
  })
}

test "when the main lawn fills, its demand goes to the next section in the order of use" {
  in_january(() => {
    _ = add_ground("A", free: 40, took: [40; 5], is_old: true)
    _ = add_ground("B", free: 200, took: [5; 5], is_old: true)
    spare = add_ground("C", free: 300).id

    expect planned_sections() == [
      "A runs_out 1.0 2028 null",
      "B runs_out 5.3 2032 2028",
      "C no_recent_demand null null 2032",
    ]
    expect planned_group("general.coffin") == "runs_out 12.0 2039 810 2034 false"
    expect planned_group("general.ashes") == "not_offered null null 0 null false"
    expect planned_group("general.coffin", "years=12&lead_years=12")
      == "runs_out 12.0 2039 0 2027 true"
    expect planned_group("general.coffin", "years=13&lead_years=11")
      == "runs_out 12.0 2039 45 2028 false"

    (plan_before, forecast_before) = (plan().body, forecast().body)
    free_before = availability()
    expect set_use_order(spare, "1").status() == 200
    expect planned_sections() == [
      "C no_recent_demand null null 2028",
      "A runs_out 1.0 2028 null",
      "B runs_out 12.0 2039 2035",
    ]
    expect planned_group("general.coffin") == "runs_out 12.0 2039 810 2034 false"
    expect [0, 1].map(i => plan().json_at("general.sections.{i}.use_order")) == ["1", "null"]
    expect outlook_at("sections.1.coffin") == "runs_out 40.0 2067"
    expect forecast().body == forecast_before
    expect availability().json_at("general") == free_before.json_at("general")
    expect [0, 1, 2].map(i => availability().json_at("sections.{i}"))
      == [2, 0, 1].map(i => free_before.json_at("sections.{i}"))

    expect set_use_order(spare, "null").status() == 200
    expect plan().body == plan_before and availability().body == free_before.body
  })
}

test "the plan follows demand that has already left a full section" {
  in_january(() => {
    _ = add_ground("Old", free: 0, took: [0, 40, 40, 40, 40], is_old: true)
    spare = add_ground("Spare", free: 100).id
    _ = add_ground("New", free: 200, took: [40], is_old: true)

    lines: List<Text> = [
      "New runs_out 5.0 2032 null",
      "Old none_free 0.0 null null",
      "Spare no_recent_demand null null 2032",
    ]
    expect planned_sections() == lines
    expect planned_group("general.coffin") == "runs_out 7.5 2034 900 2029 false"

    _ = set_use_order(spare, "1")
    expect planned_sections() == [lines[2], lines[0], lines[1]]
    expect planned_group("general.coffin") == "runs_out 7.5 2034 900 2029 false"
  })
}

test "each faith has a plan of its own, and no group's demand takes another's graves" {
  in_january(() => {
    _ = add_ground("Lawn", free: 24, took: [12; 5], is_old: true)
    _ = add_ground("M1", free: 0, took: [6; 5], faith: "Muslim", is_old: true)
    _ = add_ground("M2", free: 63, faith: "muslim", use_order: 1)
    _ = add_ground("J", free: 0, took: [1, 1], faith: "Jewish", is_old: true)

    expect [0, 1].map(i => plan().text_at("faiths.{i}.faith")) == ["Muslim", "Jewish"]
    expect planned_group("general.coffin", "years=4") == "runs_out 2.0 2029 24 2024 true"
    expect planned_group("faiths.0.coffin", "years=4") == "runs_out 10.5 2037 0 2032 false"
    expect planned_group("faiths.1.coffin", "years=4") == "none_free 0.0 null 2 2022 true"
    expect planned_sections(group: "faiths.0")
      == ["M2 no_recent_demand null null 2027", "M1 none_free 0.0 null null"]
  })
}

test "a full garden's ashes take the lawn's graves, unless other ground comes first" {
  in_january(() => {
    var lawn = add_graves(add_section("Lawn"), 181, 2, 2)
    open_graves(edit lawn, 1, :coffin, "1950-06-01")
    for year in 0..5 {
      open_graves(edit lawn, 12, :coffin, months_ago(6 + 12 * year))
    }

    _ = add_ground("Garden", free: 24, took: [24; 5], kind: :ashes, is_old: true)

    expect outlook_at("sections.0.coffin") == "runs_out 10.0 2037"
    expect planned_sections()
      == ["Garden not_offered null null null", "Lawn runs_out 4.0 2031 null"]
    expect planned_sections(:ashes)
      == ["Garden runs_out 1.0 2028 null", "Lawn no_recent_demand null null 2028"]
    expect planned_group("general.coffin", "years=10") == "runs_out 4.0 2031 72 2026 true"
    expect planned_group("general.ashes", "years=10") == "runs_out 4.0 2031 144 2026 true"

    extension = add_section("Extension")
    _ = set_use_order(extension, "1")
    _ = add_graves(extension, 48, 0, 2)
    _ = add_graves(extension, 24, 2, 2)
    expect planned_sections() == [
      "Extension no_recent_demand null null null",
      "Garden not_offered null null null",
      "Lawn runs_out 6.0 2033 null",
    ]
    expect planned_sections(:ashes) == [
      "Extension no_recent_demand null null 2028",
      "Garden runs_out 1.0 2028 null",
      "Lawn no_recent_demand null null 2031",
    ]
    expect planned_group("general.coffin", "years=10") == "runs_out 6.0 2033 48 2028 false"
    expect planned_group("general.ashes", "years=10") == "runs_out 6.0 2033 96 2028 false"
  })
}

test "the plan follows the shift" {
  in_january(() => {
    _ = add_ground("Lawn", free: 400, took: [38, 39, 40, 41, 42])
    add_growing_garden()
    _ = add_graves(add_section("Field"), 300, 2, 2)

    expect BurialType.all.map(
      kind => forecast().json_at("general.{kind.name}.shift_percent_per_year")
    ) == ["-2.5", "5.0"]
    expect planned_sections()[1..]
      == ["Lawn runs_out 10.6 2037 null", "Field no_recent_demand null null null"]
    expect planned_sections(:ashes) == [
      "Garden runs_out 5.6 2032 null",
      "Lawn not_offered null null null",
      "Field no_recent_demand null null 2032",
    ]
    expect planned_group("general.coffin") == "runs_out 10.6 2037 631 2032 false"
    expect planned_group("general.ashes") == "runs_out 9.2 2036 1865 2031 false"
  })
}

test "the last twelve months set the shares once five graves were taken in them" {
  in_january(() => {
    _ = add_ground("A", free: 3, took: [0, 5, 5, 5], is_old: true)
    free = add_ground("B", free: 30, took: [4, 1], is_old: true).free
    expect planned_sections() == ["B runs_out 8.2 2035 2028", "A runs_out 1.0 2028 null"]

    expect reserve(free[0], :coffin, months_ago(6)).status() == 201
    expect planned_sections() == ["B runs_out 5.7 2032 null", "A runs_out 6.3 2033 2032"]
  })
}

test "a group that lasts 100 years has nothing to act on, however long its lead" {
  in_january(() => {
    free = add_ground("Lawn", free: 20, took: [1], is_old: true).free
    expect planned_sections() == ["Lawn over_100_years null null null"]
    expect planned_group("general.coffin", "years=100&lead_years=50")
      == "over_100_years null null 0 null false"

    _ = admin().delete("/graves/{free[0]}")
    expect planned_group("general.coffin", "years=100&lead_years=50")
      == "runs_out 95.0 2122 1 2072 false"
  })
}

// Worked cases of `GET /forecast`.
import server/scenarios { day, kill, start, wait }
import /src/main { with_server }
import ./client {
  add_graves, add_section, admin, bury, bury_relative, figures, forecast, is_refused, months_ago,
  outlook_at, release, reserve,
}
import ./ground { Ground, add_ground, add_growing_garden, open_graves }

with main

const rate_and_years: [Str; 3] = [
  "demand.free_graves_taken.per_year", "years_remaining", "years_remaining_without_shift",
]

const shift_and_years: [Str; 2] = ["shift_percent_per_year", "years_remaining"]

// ## Counts and years

test "every grave is counted once, and a family's room is shown apart" {
  with_server(() => {
    lawn = add_section("Lawn")
    ids = add_graves(lawn, 6, 2, 0)
    _ = reserve(ids[0], :coffin)
    _ = bury(ids[1], :coffin)
    for _ in 0..2 { _ = bury_relative(ids[2], :coffin) }
    _ = bury(ids[3], :coffin)
    _ = admin().patch("/graves/{ids[3]}", `{"unusable_reason":"Subsidence"}`)

    report = forecast()
    expect report.json_at("sections.0.graves")
      == `{"total":6,"free":2,"reserved":1,"partly_used":1,"full":1,"unusable":1}`
    expect report.int_at("sections.0.coffin.free_graves") == 2
    expect report.int_at("sections.0.coffin.room_in_family_graves") == 3
  })
}

test "a grave is taken once, by its reservation or else by its first burial" {
  with_server(() => {
    ids = add_graves(add_section("Lawn"), 6, 3, 0)
    _ = reserve(ids[0], :coffin, "2010-01-01")
    _ = bury_relative(ids[0], :coffin, "2026-01-01")
    _ = reserve(ids[1], :coffin, "2025-01-01")
    for on in ["2025-01-01", "2026-01-01"] { _ = bury_relative(ids[1], :coffin, on) }
    _ = reserve(ids[2], :coffin, "2025-06-01")
    _ = bury_relative(ids[2], :coffin, "2025-05-01")

    // The last five years begin on 2022-03-02.
    _ = bury(ids[3], :coffin, "2022-03-02")
    _ = bury(ids[4], :coffin, "2022-03-01")
    _ = bury_relative(ids[4], :coffin, "2027-03-02")

    report = forecast()
    expect report.int_at("sections.0.coffin.demand.new_grave_burials.recent") == 4
    expect report.int_at("sections.0.coffin.demand.family_grave_burials.recent") == 2
    expect report.int_at("sections.0.coffin.demand.reservations.recent") == 1
    expect report.json_at("sections.0.coffin.demand.free_graves_taken")
      == `{"recent":3,"last_twelve_months":0,"per_year":0.6,"projected":[0.6,0.6,0.6,0.6,0.6,0.6,0.6,0.6,0.6,0.6]}`
  })
}

test "a faith's sections are added up apart from the general ones" {
  with_server(() => {
    _ = add_graves(add_section("Lawn"), 1, 1, 0)
    _ = add_graves(add_section("Hill"), 2, 1, 0)
    _ = bury(add_graves(add_section("East", "Muslim"), 5, 1, 0)[0], :coffin)
    _ = add_graves(add_section("Far East", "muslim"), 8, 1, 0)

    report = forecast()
    expect report.int_at("general.coffin.free_graves") == 3
    expect report.int_at("general.coffin.demand.free_graves_taken.recent") == 0
    expect report.int_at("faiths.size") == 1 and report.text_at("faiths.0.faith") == "Muslim"
    expect report.int_at("faiths.0.coffin.free_graves") == 12
    expect report.int_at("faiths.0.coffin.demand.free_graves_taken.recent") == 1
  })
}

test "reservations and new graves shorten the years remaining, and family burials don't" {
  with_server(() => {
    ids = add_graves(add_section("Lawn"), 23, 3, 0)
    _ = bury(ids[0], :coffin, "2026-03-15")
    _ = bury(ids[1], :coffin)
    expect outlook_at("sections.0.coffin") == "runs_out 10.5 2037"  // 21 graves at 2 a year

    _ = bury_relative(ids[0], :coffin)
    expect outlook_at("sections.0.coffin") == "runs_out 10.5 2037"

    _ = reserve(ids[2], :coffin)
    expect outlook_at("sections.0.coffin") == "runs_out 6.6 2033"  // 20 graves at 3 a year

    _ = bury_relative(ids[2], :coffin)
    expect outlook_at("general.coffin") == "runs_out 6.6 2033"
    expect outlook_at("general.ashes") == "not_offered null null"
  })
}

test "a section with no recent demand, or with nothing left, has no closing year" {
  with_server(() => {
    expect outlook_at("general.coffin") == "not_offered null null"

    quiet = add_graves(add_section("Old Ground"), 3, 2, 2)
    expect outlook_at("sections.0.coffin") == "no_recent_demand null null"
    _ = bury(quiet[0], :coffin, "1990-01-01")
    _ = bury_relative(quiet[0], :coffin)
    expect outlook_at("sections.0.coffin") == "no_recent_demand null null"
    expect outlook_at("sections.0.ashes") == "no_recent_demand null null"

    _ = bury(add_graves(add_section("Churchyard"), 1, 2, 0)[0], :coffin)
    expect outlook_at("sections.1.coffin") == "none_free 0.0 null"

    // The general sections will have to take the demand that the churchyard no longer can.
    expect outlook_at("general.coffin") == "runs_out 10.0 2037"

    _ = bury(add_graves(add_section("Meadow"), 30, 1, 0)[0], :coffin, "2022-04-01")
    expect outlook_at("sections.2.coffin") == "over_100_years null null"
  })
}

test "clearing old reservations after their funerals invents no demand" {
  with_server(() => {
    held = copy add_graves(add_section("Lawn"), 27, 2, 0)[..10]
    for id in held { _ = reserve(id, :coffin, "1990-06-01") }
    burial_ids = held.map(id => bury_relative(id, :coffin, months_ago(3)).int_at("id"))

    replies = held.map(id => release(id))
    expect outlook_at("sections.0.coffin") == "no_recent_demand null null"
    for i, id in held {
      expect is_refused(replies[i], "grave_used")
      expect admin().get("/graves/{id}").text_at("reserved_on") == "1990-06-01"
    }

    expect admin().delete("/burials/{burial_ids[0]}").status() == 204
    expect release(held[0]).status() == 204
    expect release(held[0]).status() == 404
  })
}

test "demand stops being recent as the years pass" {
  with_server(() => {
    _ = bury(add_graves(add_section("Lawn"), 3, 1, 0)[0], :coffin, "2022-03-20")
    expect outlook_at("sections.0.coffin") == "runs_out 10.0 2037"
    kill()
    wait(day * 30)
    start([])
    expect outlook_at("sections.0.coffin") == "no_recent_demand null null"
  })
}

test "the shift toward cremation stretches the lawn and shortens the garden, but not a faith's section" {
  with_server(() => {
    var lawn = add_graves(add_section("Lawn"), 75, 1, 0)
    var garden = add_graves(add_section("Garden"), 75, 0, 1)
    _ = bury(add_graves(add_section("East", "Muslim"), 3, 1, 0)[0], :coffin, "2022-04-01")
    for i, coffins in [7, 6, 5, 4, 3] {
      on = "{2022 + i}-04-01"
      for _ in 0..coffins { _ = bury(lawn.remove(0), :coffin, on) }
      for _ in coffins..10 { _ = bury(garden.remove(0), :ashes, on) }
    }

    // Each has 50 graves left, and has taken 5 a year, but the garden took 7 in the last year.
    report = forecast()
    expect report.json_at("sections.0.coffin.years_remaining_without_shift") == "10.0"
    expect report.json_at("sections.0.coffin.shift_percent_per_year") == "-5.0"
    expect report.json_at("sections.0.coffin.demand.new_grave_burials.projected.9") == "2.5"
    expect report.json_at("sections.1.ashes.demand.new_grave_burials.projected.9") == "10.5"

    // Ten years take 36.25 coffin graves, and the rest go at 2.5 a year.
    expect outlook_at("sections.0.coffin") == "runs_out 15.5 2042"

    // Six years take 49.35 plots, and the rest don't last another month.
    expect outlook_at("sections.1.ashes") == "runs_out 6.0 2033"
    expect outlook_at("general.coffin") == "runs_out 15.5 2042"
    expect outlook_at("sections.2.coffin") == "runs_out 10.0 2037"
  })
}

// ## A busy year

fn taken_last_year(path: Str) -> Int {
  forecast().int_at("{path}.demand.free_graves_taken.last_twelve_months")
}

test "a new garden's plots last no longer for being counted with an old lawn" {
  with_server(() => {
    var lawn = add_graves(add_section("Lawn"), 600, 2, 0)
    var garden = add_graves(add_section("Garden"), 150, 0, 2)
    for year in 0..8 {
      open_graves(edit lawn, 30, :coffin, months_ago(6 + 12 * year))
    }

    open_graves(edit garden, 30, :ashes, months_ago(11))

    for path in ["sections.1.ashes", "general.ashes"] {
      expect taken_last_year(path) == 30
      expect figures(forecast(), path, rate_and_years) == "30.0 2.8 4.0"
    }
  })
}

test "reopened ground lasts no longer for having an old burial on its books" {
  with_server(() => {
    var free = add_graves(add_section("Old Ground"), 241, 2, 0)
    open_graves(edit free, 1, :coffin, "1950-06-01")
    open_graves(edit free, 40, :coffin, months_ago(11))

    expect figures(forecast(), "sections.0.coffin", rate_and_years) == "40.0 5.0 5.0"
    expect outlook_at("general.coffin") == "runs_out 5.0 2032"
    expect forecast().int_at("sections.0.months_observed") == 60
  })
}

test "a rising demand is projected from where it has got to, and a falling one from its average" {
  with_server(() => {
    var lawn = add_graves(add_section("Lawn"), 1035, 2, 0)
    var garden = add_graves(add_section("Garden"), 765, 0, 2)
    for year in 0..10 {
      open_graves(edit garden, 50 - 3 * year, :ashes, months_ago(6 + 12 * year))
      open_graves(edit lawn, 50 + 3 * year, :coffin, months_ago(6 + 12 * year))
    }

    report = forecast()
    expect report.int_at("sections.1.ashes.demand.free_graves_taken.recent") == 220
    expect report.json_at("sections.1.ashes.demand.free_graves_taken.projected.0") == "53.2"
    expect figures(forecast(), "sections.1.ashes", rate_and_years) == "50.0 6.4 8.0"
    expect figures(forecast(), "sections.0.coffin", rate_and_years) == "56.0 9.7 7.0"
    expect figures(forecast(), "general.coffin", shift_and_years) == "-5.0 9.7"
    expect figures(forecast(), "general.ashes", shift_and_years) == "6.4 6.4"
  })
}

test "a busy year takes five, and each measure of demand is judged by itself" {
  with_server(() => {
    var free = add_graves(add_section("Lawn"), 45, 2, 0)
    open_graves(edit free, 1, :coffin, "1950-06-01")
    open_graves(edit free, 4, :coffin, months_ago(6))
    expect figures(forecast(), "sections.0.coffin", rate_and_years) == "0.8 50.0 50.0"

    _ = reserve(free[0], :coffin, months_ago(6))
    expect figures(forecast(), "sections.0.coffin", rate_and_years) == "5.0 7.7 7.7"
    expect forecast().json_at("sections.0.coffin.demand.new_grave_burials.per_year") == "0.8"
    expect forecast().json_at("sections.0.coffin.demand.reservations.per_year") == "0.2"
  })
}

test "the last twelve months run from the day after a year ago until tomorrow" {
  with_server(() => {
    for i, on in ["2026-03-01", "2026-03-02", "2027-03-01", "2027-03-02"] {
      var free = add_graves(add_section(on), 111, 2, 0)
      open_graves(edit free, 1, :coffin, "1950-06-01")
      open_graves(edit free, 10, :coffin, on)
      expect taken_last_year("sections.{i}.coffin") == if i == 0 { 0 } else { 10 }
      expect figures(forecast(), "sections.{i}.coffin", rate_and_years)
        == if i == 0 { "2.0 50.0 50.0" } else { "10.0 10.0 10.0" }
    }
  })
}

test "demand that has only moved to a new section isn't counted twice" {
  with_server(() => {
    var old_ground = add_graves(add_section("Old"), 200, 2, 0)
    var new_ground = add_graves(add_section("New"), 240, 2, 0)
    for months in [18, 30, 42, 54, 66] {
      open_graves(edit old_ground, 40, :coffin, months_ago(months))
    }

    open_graves(edit new_ground, 40, :coffin, months_ago(11))

    expect figures(forecast(), "general.coffin", rate_and_years) == "40.0 5.0 5.0"
  })
}

test "a busy year in families' graves gives no closing year" {
  with_server(() => {
    for id in add_graves(add_section("Lawn"), 30, 2, 0).first_items(10) {
      _ = bury(id, :coffin, "1950-06-01")
      _ = bury_relative(id, :coffin, months_ago(6))
    }

    expect forecast().json_at("sections.0.coffin.demand.family_grave_burials.per_year") == "10.0"
    expect outlook_at("sections.0.coffin") == "no_recent_demand null null"
  })
}

test "family burials still count in the shift, which can bring the end within 100 years" {
  with_server(() => {
    lawn = add_section("Lawn")
    var plots = add_graves(lawn, 160, 0, 2)
    held = add_graves(lawn, 40, 2, 2)
    for id in held { _ = bury(id, :coffin, "1950-06-01") }
    for year in 0..5 {
      open_graves(edit plots, 1, :ashes, months_ago(6 + 12 * year))
    }

    expect outlook_at("sections.0.ashes") == "over_100_years null null"

    for id in held[..30] { _ = bury_relative(id, :coffin, months_ago(42)) }
    for id in held[30..] { _ = bury_relative(id, :ashes, months_ago(6)) }
    expect figures(forecast(), "sections.0.ashes", rate_and_years) == "1.0 79.7 null"
  })
}

test "a busy year says which sorts of grave the demand goes to" {
  with_server(() => {
    lawn = add_section("Lawn")
    var plots = add_graves(lawn, 620, 0, 2), graves = add_graves(lawn, 142, 2, 2)
    for year in 0..6 {
      open_graves(edit graves, 12, :coffin, months_ago(6 + 12 * year))
    }

    open_graves(edit graves, 10, :ashes, months_ago(18))
    open_graves(edit plots, 20, :ashes, months_ago(6))

    // Ashes no longer take the 60 graves that are left for coffins.
    report = forecast()
    expect report.json_at("sections.0.coffin.years_remaining_without_shift") == "5.0"
    expect report.json_at("sections.0.ashes.years_remaining_without_shift") == "30.0"
  })
}

// ## A type's own fall

test "a steady lawn lasts no longer because a garden for ashes has opened" {
  with_server(() => {
    _ = add_ground("Lawn", free: 360, took: [30; 8])
    var garden = add_graves(add_section("Garden"), 150, 0, 2)
    open_graves(edit garden, 30, :ashes, months_ago(11))

    for path in ["sections.0.coffin", "general.coffin"] {
      expect figures(forecast(), path, shift_and_years) == "0.0 12.0"
      expect forecast().json_at("{path}.demand.free_graves_taken.projected")
        == "[30.0,30.0,30.0,30.0,30.0,30.0,30.0,30.0,30.0,30.0]"
    }

    expect figures(forecast(), "general.ashes", shift_and_years) == "20.0 2.8"
  })
}

test "a type falls no faster than its own graves taken, in the general sections or in a faith's" {
  with_server(() => {
    _ = add_ground("Lawn", free: 400, took: [38, 39, 40, 41, 42])
    add_growing_garden()
    expect figures(forecast(), "general.coffin", shift_and_years) == "-2.5 10.6"
    expect forecast().json_at("general.coffin.years_remaining_without_shift") == "9.1"
    expect figures(forecast(), "general.ashes", shift_and_years) == "5.0 5.6"

    general = forecast().json_at("general")
    _ = add_ground("St Anne", free: 400, took: [60, 50, 40, 30, 20], faith: "Catholic")
    _ = add_ground("St Anne's Garden", free: 200, took: [20; 5], kind: :ashes, faith: "Catholic")
    expect figures(forecast(), "faiths.0.ashes", shift_and_years) == "0.0 9.1"
    expect figures(forecast(), "faiths.0.coffin", shift_and_years) == "2.5 6.0"
    expect forecast().json_at("general") == general
  })
}

test "fewer burials in families' graves aren't a fall in demand for free ones" {
  with_server(() => {
    var lawn = add_ground("Lawn", free: 250, took: [20; 5]).free
    for year, count in [0, 5, 10, 15, 20] {
      for _ in 0..count {
        id = lawn.remove(0)
        _ = bury(id, :coffin, "1950-06-01")
        expect bury_relative(id, :coffin, months_ago(6 + 12 * year)).status() == 201
      }
    }

    add_growing_garden()
    expect figures(forecast(), "general.coffin", shift_and_years) == "0.0 10.0"
    expect forecast().json_at("general.ashes.shift_percent_per_year") == "3.8"
  })
}

test "a type's own fall counts reservations, and a year in which no grave was taken" {
  with_server(() => {
    lawn = add_ground("Lawn", free: 199, took: [10, 20, 0, 21, 20]).free
    for id in lawn[..9] { _ = reserve(id, :coffin, months_ago(6)) }
    add_growing_garden()
    expect figures(forecast(), "general.coffin", shift_and_years) == "-1.9 11.2"
  })
}

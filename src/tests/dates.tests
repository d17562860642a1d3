// Mistyped years, whether they come by a route or from another program.
import /src/main { with_server }
import ./client { bury, correct, forecast, is_bad_field, outlook_at, plan, recent_coffins, reserve }
import ./direct_sql { commits, import_burial }
import ./ground { add_ground }

with main

test "no route takes a date before the year 1000" {
  with_server(() => {
    free = add_ground("New", free: 122, took: [30], months_back: 2).free
    for on in ["0026-11-03", "0999-12-31"] {
      expect is_bad_field(bury(free[0], :coffin, on), "buried_on")
      expect is_bad_field(reserve(free[0], :coffin, on), "reserved_on")
    }

    expect bury(free[0], :coffin, "1000-01-01").status() == 201
    expect reserve(free[1], :coffin, "1000-01-01").status() == 201
  })
}

test "a stored date that's years ahead holds its grave, and is otherwise left out of the reports" {
  on = each("2062-01-01", "20270-01-01", "infinity")
  with_server(() => {
    free = add_ground("New", free: 122, took: [30], months_back: 2).free
    id = import_burial(free[0], :coffin, on)
    expect commits(free[1], [:reserve], on: on)

    report = forecast()
    expect report.status() == 200
    expect report.json_at("general.graves")
      == `{"total":152,"free":120,"reserved":1,"partly_used":31,"full":0,"unusable":0}`
    expect report.int_at("general.months_observed") == 3
    expect recent_coffins("free_graves_taken") == 30
    expect report.json_at("general.coffin.years_remaining") == "1.0"
    expect plan().json_at("general.coffin.years_remaining") == "1.0"

    expect correct(id, `{"buried_on":"2027-01-01"}`).status() == 200
    expect recent_coffins("free_graves_taken") == 31
  })
}

test "an early date that's already stored still counts, and its burial's name can be corrected" {
  with_server(() => {
    free = add_ground("New", free: 122, took: [30], months_back: 2).free
    id = import_burial(free[0], :coffin, "0026-11-03")
    expect correct(id, `{"name":"Per A. Lind"}`).text_at("buried_on") == "0026-11-03"
    expect outlook_at("general.coffin") == "runs_out 4.0 2031"

    expect correct(id, `{"buried_on":"2027-01-03"}`).status() == 200
    expect outlook_at("general.coffin") == "runs_out 0.9 2028"
  })
}

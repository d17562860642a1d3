// The limits of the forecast and the plan that the owner has accepted, and that README.md lists.
import /src/main { with_server }
import ./client {
  add_section, admin, figures, forecast, patch_text, plan, release, reserve, status_of,
}
import ./ground { Ground, add_ground }

with main

// Returns a group's outlook for coffins, its years remaining, its graves short and `act_now`.
fn need_of(group: Str, query: Str = "") -> Text {
  figures(plan(query), "{group}.coffin", ["outlook", "years_remaining", "graves_short", "act_now"])
}

// Returns the lawn.
fn add_busy_lawn_and_spare_field() -> Ground {
  lawn = add_ground("Lawn", free: 100, took: [40; 5], is_old: true)
  _ = add_ground("Field", free: 80)
  lawn
}

test "dedicating a busy section takes its past demand to the faith" {
  with_server(() => {
    lawn = add_busy_lawn_and_spare_field()
    expect need_of("general") == "runs_out 4.5 1020 true"

    expect patch_text("/sections/{lawn.id}", "faith", "Quaker").status() == 200
    expect need_of("general") == "no_recent_demand null 0 false"
    expect need_of("faiths.0") == "runs_out 2.5 1100 true"
  })
}

test "moving just a section's free graves to a faith leaves its past demand general" {
  with_server(() => {
    lawn = add_busy_lawn_and_spare_field()
    friends = add_section("Friends", "Quaker")
    for id in lawn.free {
      expect admin().patch("/graves/{id}", "\{\"section_id\":{friends}}").status() == 200
    }

    expect need_of("general") == "runs_out 2.0 1120 true"
    expect need_of("faiths.0") == "no_recent_demand null 0 false"
  })
}

test "growth in all burials isn't projected" {
  with_server(() => {
    _ = add_ground("Lawn", free: 1000, took: [50, 40, 30, 20, 10], is_old: true)
    _ = add_ground("Garden", free: 1000, took: [50, 40, 30, 20, 10], kind: :ashes, is_old: true)

    report = forecast()
    for path in ["general.coffin", "general.ashes"] {
      expect figures(report, path, ["shift_percent_per_year", "years_remaining"]) == "0.0 20.0"
      expect report.json_at("{path}.demand.free_graves_taken.projected")
        == "[50.0,50.0,50.0,50.0,50.0,50.0,50.0,50.0,50.0,50.0]"
    }
  })
}

test "the plan lags ground that was opened months ago" {
  with_server(() => {
    _ = add_ground("Old", free: 0, is_old: true)
    _ = add_ground("New", free: 120, took: [30], months_back: 2)

    fields = ["months_observed", "coffin.years_remaining"]
    expect figures(forecast(), "sections.1", fields) == "3 1.0"
    expect figures(forecast(), "general", fields) == "60 4.0"
    expect need_of("general", "lead_years=2") == "runs_out 4.0 780 false"
  })
}

test "a group that has been full for over five years has nothing to act on" {
  with_server(() => {
    _ = add_ground("A", free: 0, took: [40], months_back: 61)
    expect need_of("general") == "none_free 0.0 0 false"
    expect plan().json_at("general.coffin.act_by") == "null"
  })
}

test "reserved graves that become unusable add no demand, and keep their reservations" {
  with_server(() => {
    held = copy add_ground("Lawn", free: 150, took: [10; 5], is_old: true).free[..50]
    for id in held { expect reserve(id, :coffin, "1990-06-01").status() == 201 }
    fields = [
      "graves.reserved", "graves.unusable", "coffin.room_in_family_graves",
      "coffin.years_remaining",
    ]
    expect figures(forecast(), "general", fields) == "50 0 151 10.0"

    for id in held {
      expect patch_text("/graves/{id}", "unusable_reason", "Flooded").status() == 200
    }

    expect figures(forecast(), "general", fields) == "0 50 51 10.0"
    expect release(held[0]).status() == 204
    expect status_of(held[0]) == "unusable"

    for id in held[..2] {
      _ = admin().patch("/graves/{id}", `{"unusable_reason":null}`)
    }

    expect held[..2].map(status_of) == ["free", "reserved"]
  })
}

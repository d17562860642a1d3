// Reserving and releasing graves.
import tasks
import /src/main { with_server }
import ./client {
  add_graves, add_section, admin, bury_relative, is_refused, release, reserve, status_of,
}

with main

test "a reserved grave is held until it's released" {
  with_server(() => {
    id = add_graves(add_section("Lawn"), 1, 2, 4)[0]
    expect reserve(id, :coffin).text_at("status") == "reserved"
    expect is_refused(reserve(id, :ashes, family: "Lind"), "grave_taken")
    expect is_refused(admin().delete("/graves/{id}"), "grave_taken")
    expect is_refused(admin().patch("/graves/{id}", `{"depth":0}`), "no_room")
    expect admin().get("/graves/{id}").text_at("reserved_by") == "Okafor"

    expect admin().delete("/graves/{id}/reservation").status() == 204
    expect admin().delete("/graves/{id}/reservation").status() == 404
    expect status_of(id) == "free"
  })
}

test "a reservation needs a grave that suits it, and a date that has come" {
  with_server(() => {
    id = add_graves(add_section("Garden"), 1, 0, 2)[0]
    expect is_refused(reserve(id, :coffin), "no_room")
    for on in ["2027-03-03", "9999-12-31", "0000-01-01", "2027-02-30"] {
      expect reserve(id, :ashes, on).status() == 400
    }

    expect reserve(id, :ashes, "2027-03-02").status() == 201
  })
}

test "when three families reserve a grave at once, one gets it" {
  with_server(() => {
    id = add_graves(add_section("Lawn"), 1, 2, 4)[0]
    statuses = tasks.map_index(3, i => reserve(id, :coffin, family: "Family {i}").status())
    expect statuses.sorted() == [201, 409, 409]
    expect admin().get("/graves/{id}").text_at("reserved_by")
      == "Family {statuses.find(201) else -1}"
  })
}

// A release that slipped in after the burial would break the database's rule, and get a 500.
test "when a burial and a release arrive together, the release comes first or is refused" {
  with_server(() => {
    id = add_graves(add_section("Lawn"), 1, 2, 2)[0]
    _ = reserve(id, :coffin)
    at = each(0, 1)
    replies =
      tasks.map_index(2, i => if i == at { release(id) } else { bury_relative(id, :coffin) })
    is_kept = admin().get("/graves/{id}").json_at("reserved_by") != "null"
    expect replies[at].status() == if is_kept { 409 } else { 204 }
    expect replies[1 - at].status() == 201
  })
}

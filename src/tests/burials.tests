// Entering, deleting and correcting burials.
import tasks
import server/scenarios { anonymous }
import /src/main { with_server }
import ./client {
  add_account, add_graves, add_section, admin, availability, burial, bury, bury_relative, correct,
  is_bad_field, is_refused, months_ago, recent_coffins, release, reserve, status_of,
}

with main

// ## Entering and deleting

test "a grave fills with its own family, and then takes no more" {
  with_server(() => {
    id = add_graves(add_section("Lawn"), 1, 2, 1)[0]
    expect bury(id, :coffin, "2027-03-03").status() == 400
    expect bury(id, :coffin).json_at("opened_grave") == "true"
    expect is_refused(bury(id, :coffin), "family_grave")
    expect is_refused(reserve(id, :coffin), "grave_taken")
    expect release(id).status() == 404

    expect bury_relative(id, :coffin).json_at("opened_grave") == "false"
    expect is_refused(bury_relative(id, :coffin), "no_room")
    expect status_of(id) == "partly_used"
    expect bury_relative(id, :ashes).status() == 201
    expect status_of(id) == "full"

    expect is_refused(admin().patch("/graves/{id}", `{"depth":1}`), "no_room")
    expect is_refused(admin().delete("/graves/{id}"), "grave_taken")
  })
}

test "nobody is buried in another family's reservation, or in an unusable grave" {
  with_server(() => {
    ids = add_graves(add_section("Lawn"), 2, 2, 1)
    _ = reserve(ids[0], :coffin)
    expect is_refused(bury(ids[0], :coffin), "family_grave")
    expect bury_relative(ids[0], :coffin).json_at("opened_grave") == "true"
    expect is_refused(release(ids[0]), "grave_used")
    expect status_of(ids[0]) == "partly_used"

    _ = admin().patch("/graves/{ids[1]}", `{"unusable_reason":"Waterlogged"}`)
    expect is_refused(bury_relative(ids[1], :coffin), "grave_unusable")
  })
}

test "the earliest burial opened the grave, in whatever order they were entered" {
  with_server(() => {
    id = add_graves(add_section("Lawn"), 1, 2, 1)[0]
    later = bury(id, :ashes, "2020-05-01").int_at("id")
    earlier = bury_relative(id, :coffin, "1985-05-01").int_at("id")
    listed = admin().get("/graves/{id}/burials")
    expect listed.int_at("items.0.id") == earlier
      and listed.json_at("items.0.opened_grave") == "true"
    expect listed.json_at("items.1.opened_grave") == "false"

    expect admin().delete("/burials/{earlier}").status() == 204
    expect admin().get("/graves/{id}/burials").json_at("items.0.opened_grave") == "true"
    expect admin().delete("/burials/{later}").status() == 204
    expect status_of(id) == "free"
  })
}

test "funerals and a reservation that race for a grave don't share it or overfill it" {
  with_server(() => {
    ids = add_graves(add_section("Lawn"), 2, 2, 1)
    strangers = tasks.map_index(3, i => {
      if i == 0 { reserve(ids[0], :coffin).status() } else { bury(ids[0], :coffin).status() }
    })

    expect strangers.sorted() == [201, 409, 409]

    relatives = tasks.map_index(3, _ => bury_relative(ids[1], :coffin).status())
    expect relatives.sorted() == [201, 201, 409]
  })
}

test "a retry doesn't record a burial twice, even if a reply is lost" {
  with_server(() => {
    path = "/graves/{add_graves(add_section("Lawn"), 1, 2, 1)[0]}/burials"
    (clerk, body) =
      (admin().with_header("idempotency-key", "k"), burial(:coffin, "2027-02-01", true))
    _ = simulate(only: [:lost_reply], () => clerk.post(path, body))
    expect clerk.post(path, body).status() == 201
    expect admin().get(path).int_at("items.size") == 1
  })
}

// ## Correcting

fn all_reports() -> List<Text> {
  ["/availability", "/forecast", "/plan"].map(path => admin().get(path).body)
}

test "a burial's name is corrected in place, even in an unusable grave" {
  with_server(() => {
    grave_id = add_graves(add_section("Lawn"), 3, 2, 0)[1]
    misspelt = burial(:coffin, months_ago(3), false).replace("Okafor", "Okafr")
    id = admin().post("/graves/{grave_id}/burials", misspelt).int_at("id")
    before = all_reports()

    reply = correct(id, `{"name":"Ada Okafor"}`)
    expect reply.status() == 200
    expect reply.body
      == `{"id":1,"grave_id":2,"name":"Ada Okafor","burial_type":"coffin","buried_on":"2026-12-01","opened_grave":true}`
    expect correct(id, `{}`).body == reply.body
    expect all_reports() == before and availability().int_at("general.graves") == 2

    _ = admin().patch("/graves/{grave_id}", `{"unusable_reason":"Flooded"}`)
    expect correct(id, `{"name":"Ada N. Okafor"}`).text_at("name") == "Ada N. Okafor"
  })
}

test "only staff correct a burial, and its fields are checked as a new one's are" {
  with_server(() => {
    added = bury(add_graves(add_section("Lawn"), 3, 2, 0)[0], :coffin)
    id = added.int_at("id")
    for (field, value) in [
      ("name", "null"),
      ("name", `""`),
      ("name", `"Ada "`),
      ("burial_type", "null"),
      ("burial_type", `"urn"`),
      ("buried_on", "null"),
      ("buried_on", `"2027-03-03"`),
      ("buried_on", `"0026-11-03"`),
      ("grave_id", "2"),
    ] {
      expect is_bad_field(correct(id, "\{\"{field}\":{value}}"), field)
    }

    body = `{"name":"Per Lind"}`
    expect correct(99, body).status() == 404 and correct(99, `{"name":null}`).status() == 404
    others = [
      anonymous(),
      add_account("director", :funeral_director),
      add_account("trustee", :trustee),
    ]
    expect others.map(it => it.patch("/burials/{id}", body).status()) == [401, 403, 403]
    expect admin().get("/graves/1/burials").json_at("items.0") == added.body
  })
}

test "a grave's counts, its opening and the forecast follow a corrected type or date" {
  with_server(() => {
    ids = add_graves(add_section("Lawn"), 2, 1, 1)
    _ = bury(ids[0], :coffin, months_ago(6))
    ashes = bury_relative(ids[0], :ashes, months_ago(3))
    id = ashes.int_at("id")
    expect is_refused(correct(id, `{"burial_type":"coffin","name":"Per Lind"}`), "no_room")
    expect admin().get("/graves/{ids[0]}/burials").json_at("items.1") == ashes.body

    measures = ["free_graves_taken", "family_grave_burials"]
    expect measures.map(recent_coffins) == [1, 0]
    expect correct(id, `{"buried_on":"1990-06-01"}`).json_at("opened_grave") == "true"
    expect measures.map(recent_coffins) == [0, 1]

    expect correct(bury(ids[1], :coffin).int_at("id"), `{"burial_type":"ashes"}`).status() == 200
    shown = admin().get("/graves/{ids[1]}")
    expect shown.text_at("status") == "partly_used"
    expect shown.int_at("coffins_buried") == 0 and shown.int_at("ashes_buried") == 1
  })
}

test "a grave isn't on offer at any moment while its burial is corrected" {
  with_server(() => {
    grave_id = add_graves(add_section("Lawn"), 1, 1, 1)[0]
    id = bury(grave_id, :coffin).int_at("id")
    first = each(0..4)
    _ = tasks.map_index(4, i => match (first + i) % 4 {
      0 => expect correct(id, `{"burial_type":"ashes"}`).status() == 200
      1 => expect is_refused(reserve(grave_id, :coffin, family: "Lind"), "grave_taken")
      2 => expect bury(grave_id, :coffin).status() == 409
      else => expect availability().int_at("general.graves") == 0
    })
  })
}

test "when two corrections and a funeral race for a grave's last space, one gets it" {
  with_server(() => {
    grave_id = add_graves(add_section("Lawn"), 1, 1, 2)[0]
    ids = List.filled_by(2, _ => bury_relative(grave_id, :ashes).int_at("id"))
    first = each(0..3)
    replies = tasks.map_index(3, i => match ids.get((first + i) % 3) {
      some(id) => correct(id, `{"burial_type":"coffin"}`)
      none => bury_relative(grave_id, :coffin)
    })

    expect replies.count(reply => is_refused(reply, "no_room")) == 2
    expect admin().get("/graves/{grave_id}").int_at("coffins_buried") == 1
  })
}

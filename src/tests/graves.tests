// Adding, listing, changing and deleting graves.
import /src/main { with_server }
import ./client { NewGrave, add_graves, add_section, admin, is_bad_field, is_refused, post_graves }

with main

test "graves are added all together or not at all" {
  with_server(() => {
    (lawn, hill) = (add_section("Lawn"), add_section("Hill"))
    a1 = NewGrave { label: "A1", depth: 2, ashes_spaces: 4 }
    a2 = NewGrave { ..a1, label: "A2" }
    expect post_graves(lawn, [a1]).text_at("graves.0.status") == "free"
    expect post_graves(hill, [a1]).status() == 201

    expect is_refused(post_graves(lawn, [a2, NewGrave { ..a1, label: "a1" }]), "label_taken")
    expect is_refused(post_graves(lawn, [a2, a2]), "label_taken")
    expect post_graves(lawn, [NewGrave { ..a2, depth: 0, ashes_spaces: 0 }]).status() == 400
    expect post_graves(lawn, [NewGrave { ..a2, depth: -1 }]).status() == 400
    expect post_graves(99, [a2]).status() == 404
    expect admin().get("/sections/{lawn}/graves").int_at("items.size") == 1
  })
}

test "a section's graves are listed in pages, and found by label" {
  with_server(() => {
    lawn = add_section("Lawn")
    ids = add_graves(lawn, 3, 2, 4)
    next = admin().get("/sections/{lawn}/graves?limit=2").text_at("next")
    expect admin().get("/sections/{lawn}/graves?after={next}").int_at("items.0.id") == ids[2]
    expect admin().get("/sections/{lawn}/graves?label=2-4-1").int_at("items.0.id") == ids[1]
  })
}

test "a grave can be marked unusable, moved and deleted" {
  with_server(() => {
    (lawn, hill) = (add_section("Lawn"), add_section("Hill"))
    path = "/graves/{add_graves(lawn, 2, 2, 4)[0]}"
    expect admin().patch(path, `{"unusable_reason":"Tree roots"}`).text_at("status") == "unusable"
    expect admin().patch(path, `{"unusable_reason":null,"depth":1}`).text_at("status") == "free"
    expect is_refused(admin().patch(path, `{"label":"2-4-1"}`), "label_taken")
    expect admin().patch(path, `{"depth":0,"ashes_spaces":0}`).status() == 400
    expect admin().patch(path, `{"coffins_buried":1}`).status() == 400

    expect admin().patch(path, "\{\"section_id\":{hill}}").int_at("section_id") == hill
    expect is_refused(admin().delete("/sections/{hill}"), "section_in_use")
    expect admin().delete(path).status() == 204
    expect admin().delete("/sections/{hill}").status() == 204
  })
}

test "a change to a section or a grave that's refused, or is empty, leaves it as it was entered" {
  with_server(() => {
    east = admin().post("/sections", `{"name":"East","faith":"Muslim","use_order":2}`).body
    entered = `{"graves":[{"label":"A1","depth":2,"ashes_spaces":1,"unusable_reason":"Rock"}]}`
    a1 = admin().post("/sections/1/graves", entered).json_at("graves.0")

    for (path, field) in [("/sections", "name"), ("/graves", "label"), ("/graves", "depth")] {
      body = "\{\"{field}\":null}"
      expect is_bad_field(admin().patch("{path}/1", body), field)
      expect admin().patch("{path}/99", body).status() == 404
    }

    expect admin().patch("/graves/1", `{"section_id":99,"label":"B1"}`).status() == 404

    for (path, as_entered) in [("/sections/1", east), ("/graves/1", a1)] {
      reply = admin().patch(path, `{}`)
      expect reply.status() == 200 and reply.body == as_entered
    }
  })
}

// Adding, changing and deleting sections.
import /src/main { with_server }
import ./client { add_section, admin, is_refused, set_use_order }

with main

test "a section has a name of its own, and may be dedicated to a faith" {
  with_server(() => {
    expect admin().post("/sections", `{"name":"Lawn"}`).body
      == `{"id":1,"name":"Lawn","faith":null,"use_order":null}`
    expect admin().post("/sections", `{"name":"East","faith":"Muslim"}`).text_at("faith")
      == "Muslim"
    expect is_refused(admin().post("/sections", `{"name":"LAWN"}`), "name_taken")
    expect admin().post("/sections", `{"name":"Lawn "}`).status() == 400
    expect admin().post("/sections", `{"name":"West","faith":""}`).status() == 400
  })
}

test "a section can be renamed, rededicated and deleted" {
  with_server(() => {
    (lawn, east) = (add_section("Lawn"), add_section("East", "Muslim"))
    expect admin().patch("/sections/{east}", `{"name":"EAST"}`).text_at("faith") == "Muslim"
    expect admin().patch("/sections/{east}", `{"faith":null}`).json_at("faith") == "null"
    expect is_refused(admin().patch("/sections/{east}", `{"name":"lawn"}`), "name_taken")
    expect admin().delete("/sections/{lawn}").status() == 204
    expect admin().delete("/sections/{lawn}").status() == 404
    expect admin().get("/sections").json_at("items")
      == `[{"id":2,"name":"EAST","faith":null,"use_order":null}]`
  })
}

test "a section may have a use_order from 1 to 1,000, which others may share" {
  with_server(() => {
    expect admin().post("/sections", `{"name":"Lawn","use_order":1000}`).int_at("use_order") == 1000
    hill = add_section("Hill")
    expect set_use_order(hill, "1000").int_at("use_order") == 1000
    expect set_use_order(hill, "1").int_at("use_order") == 1
    for bad in ["0", "1001", "1.5", `"2"`] {
      expect set_use_order(hill, bad).status() == 400
      expect admin().post("/sections", "\{\"name\":\"East\",\"use_order\":{bad}}").status() == 400
    }

    expect admin().patch("/sections/{hill}", `{"name":"Top"}`).int_at("use_order") == 1
    expect admin().patch("/sections/{hill}", `{"faith":"Quaker"}`).int_at("use_order") == 1
    expect set_use_order(hill, "null").body
      == `{"id":2,"name":"Top","faith":"Quaker","use_order":null}`
    expect admin().get("/sections").int_at("items.0.use_order") == 1000
  })
}

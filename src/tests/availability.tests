// What `GET /availability` lists, and in what order. roles.tests checks what it keeps from
// directors.
import /src/access { Role }
import /src/main { with_server }
import ./client {
  add_account, add_graves, add_section, admin, availability, bury, each_in, forecast, offered, plan,
  reserve, set_use_order,
}
import ./ground { add_ground }

with main

test "only free graves are available, and a faith's aren't general supply" {
  with_server(() => {
    (lawn, east) = (add_section("Lawn"), add_section("East", "Muslim"))
    _ = add_section("Extension")
    ids = add_graves(lawn, 5, 2, 4)
    _ = add_graves(lawn, 3, 0, 2)
    _ = add_graves(east, 7, 1, 0)
    _ = reserve(ids[0], :coffin)
    _ = bury(ids[1], :ashes)
    _ = admin().patch("/graves/{ids[2]}", `{"unusable_reason":"Tree roots"}`)

    director = add_account("director", :funeral_director)
    expect director.get("/availability").body
      == """
        \{"general":\{"graves":5,"for_coffin":2,"for_ashes":5},"sections":[
        \{"id":1,"name":"Lawn","faith":null,"free":\{"graves":5,"for_coffin":2,"for_ashes":5}},
        \{"id":3,"name":"Extension","faith":null,"free":\{"graves":0,"for_coffin":0,"for_ashes":0}},
        \{"id":2,"name":"East","faith":"Muslim","free":\{"graves":7,"for_coffin":7,"for_ashes":0}}]}
        """.replace("\n", "")

    _ = admin().patch("/sections/{lawn}", `{"faith":"Quaker"}`)
    expect director.get("/availability").int_at("general.graves") == 0
  })
}

test "availability is in the order of use, and follows a change to it" {
  with_server(() => {
    north = add_ground("North", free: 10, use_order: 3).id
    south = add_ground("South", free: 10, use_order: 1).id
    _ = add_ground("East", free: 10, use_order: 2)
    expect offered() == ["South", "East", "North"]
    expect each_in(plan(), "general.sections", "name") == ["South", "East", "North"]
    expect availability().json_at("general") == `{"graves":30,"for_coffin":30,"for_ashes":0}`
    expect each_in(forecast(), "sections", "name") == ["North", "South", "East"]
    expect each_in(admin().get("/sections"), "items", "name") == ["North", "South", "East"]

    _ = set_use_order(south, "null")
    expect offered() == ["East", "North", "South"]
    _ = set_use_order(north, "1")
    expect offered() == ["North", "East", "South"]
  })
}

// Returns M1's id.
fn add_mixed_faiths() -> Int {
  first = add_ground("M1", free: 10, faith: "Muslim", use_order: 2).id
  _ = add_ground("Lawn", free: 10)
  _ = add_ground("J", free: 10, faith: "Jewish", use_order: 1)
  _ = add_ground("M2", free: 10, faith: "muslim", use_order: 1)
  _ = add_ground("Field", free: 10, use_order: 1000)
  first
}

test "availability lists the general sections and then each faith's, and follows a change of faith" {
  with_server(() => {
    first = add_mixed_faiths()
    expect offered() == ["Field", "Lawn", "M2", "M1", "J"]
    expect availability().text_at("sections.2.faith") == "muslim"
    expect availability().int_at("general.graves") == 20

    _ = admin().patch("/sections/{first}", `{"faith":null}`)
    expect offered() == ["M1", "Field", "Lawn", "J", "M2"]
    expect availability().int_at("general.graves") == 30
  })
}

test "a section with nothing free keeps its place in availability" {
  with_server(() => {
    _ = set_use_order(add_section("Spare"), "3")
    _ = add_ground("New", free: 10, use_order: 2)
    oldest = add_section("Old")
    _ = set_use_order(oldest, "1")
    expect reserve(add_graves(oldest, 1, 2, 0)[0], :coffin).status() == 201

    expect offered() == ["Old", "New", "Spare"]
    expect [0, 1, 2].map(i => availability().int_at("sections.{i}.free.graves")) == [0, 10, 0]
  })
}

test "sections that share a use_order are offered in the order that they were entered" {
  with_server(() => {
    first = add_ground("A", free: 10, use_order: 2).id
    _ = add_ground("B", free: 10)
    _ = add_ground("C", free: 10, use_order: 2)
    _ = add_ground("D", free: 10, use_order: 1)

    before = availability().body
    expect offered() == ["D", "A", "C", "B"]
    expect availability().body == before

    _ = admin().patch("/sections/{first}", `{"name":"Z"}`)
    expect offered() == ["D", "Z", "C", "B"]
  })
}

test "every role gets the same availability, and it doesn't show a use_order" {
  with_server(() => {
    roles: List<Role> = [:funeral_director, :trustee, :records]
    callers = roles.map(role => add_account(role.name, role))
    for caller in callers {
      expect caller.get("/availability").json_at("sections") == "[]"
    }

    _ = add_mixed_faiths()
    free = `"free":{"graves":10,"for_coffin":10,"for_ashes":0}`
    for caller in callers {
      expect caller.get("/availability").body
        == """
          \{"general":\{"graves":20,"for_coffin":20,"for_ashes":0},"sections":[
          \{"id":5,"name":"Field","faith":null,{free}},
          \{"id":2,"name":"Lawn","faith":null,{free}},
          \{"id":4,"name":"M2","faith":"muslim",{free}},
          \{"id":1,"name":"M1","faith":"Muslim",{free}},
          \{"id":3,"name":"J","faith":"Jewish",{free}}]}
          """.replace("\n", "")
    }
  })
}

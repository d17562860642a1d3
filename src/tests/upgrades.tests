// The server starts on a database that an older build has filled. These are in the order of the
// steps in database.stet.
import sql
import /src/main { with_upgraded_server }
import ./client {
  admin, availability, bury_relative, count_labeled, each_in, forecast, is_refused, patch_text,
  reserve, set_use_order, with_token,
}
import ./direct_sql { commits }

with main

test "a cemetery that already has reservations takes on the rules about them" {
  records: Sql = """
    insert into section (name) values ('Lawn');
    with buried as (
      insert into burial (grave_id, name, burial_type, buried_on)
      values (1, 'Ada Okafor', 'coffin', '2021-01-01'))
    insert into grave (section_id, label, depth, ashes_spaces, coffins_buried, unusable_reason,
      reserved_by, reserved_for, reserved_on)
    values (1, 'A', 2, 0, 1, null, 'Okafor', 'coffin', '2020-01-01'),
      (1, 'B', 0, 2, 0, 'Flooded', 'Berg', 'ashes', '2020-01-01'),
      (1, 'C', 1, 0, 0, null, null, null, null)
    """
  with_upgraded_server(lacking: "reservation_fits", records, () => {
    expect not commits(1, [:reserve])
    expect not commits(1, [:release])
    expect bury_relative(1, :coffin).status() == 201
    expect reserve(3, :coffin).status() == 201
  })
}

test "a cemetery that already has a name twice keeps both rows, and the later one is marked" {
  records: Sql = """
    insert into section (name) values ('Große Wiese'), ('GROSSE WIESE'), ('Hill');
    insert into grave (section_id, label, depth, ashes_spaces, reserved_by, reserved_for, reserved_on)
    values (1, 'Φως', 1, 0, null, null, null),
      (1, 'ΦΩΣ', 1, 0, 'Berg', 'coffin', '2020-01-01'),
      (2, 'ΦΩΣ', 1, 0, null, null, null),
      (3, repeat('ß', 100), 1, 0, null, null, null),
      (3, repeat('S', 200), 1, 0, null, null, null)
    """
  with_upgraded_server(lacking: "name_key", records, () => {
    expect [0, 1, 2].map(i => admin().get("/sections").text_at("items.{i}.name"))
      == ["Große Wiese", "GROSSE WIESE (duplicate 2)", "Hill"]
    expect [1, 2, 3].map(id => admin().get("/graves/{id}").text_at("label"))
      == ["Φως", "ΦΩΣ (duplicate 2)", "ΦΩΣ"]
    expect admin().get("/graves/2").text_at("reserved_by") == "Berg"
    expect admin().patch("/graves/5", `{"depth":2}`).text_at("label").ends_with("S (duplicate 5)")
    expect is_refused(admin().patch("/graves/2", `{"label":"ΦΩΣ"}`), "label_taken")
  })
}

test "a second token that account 1 was once given no longer signs in" {
  records: Sql = """
    update account set token_hash = sha256('a second token for the admin');
    insert into account (name, role, token_hash)
    values ('deputy', 'admin', sha256('a token for the deputy'))
    """
  with_upgraded_server(lacking: "admin_token_is_not_stored", records, () => {
    expect with_token("second", "a second token for the admin").get("/accounts").status() == 401
    expect with_token("deputy", "a token for the deputy").get("/accounts").status() == 200
    expect admin().get("/accounts").status() == 200
  })
}

test "a section from before there was a use_order has none" {
  records: Sql = "insert into section (name) values ('Lawn')"
  with_upgraded_server(lacking: "use_order", records, () => {
    expect admin().get("/sections").json_at("items.0.use_order") == "null"
    expect set_use_order(1, "3").int_at("use_order") == 3
  })
}

// `letters_key` came with the step that made names ignore hidden characters and sorts of space.
test "an older cemetery's names that now clash are marked, and a blank faith stays a faith" {
  records: Sql = """
    insert into section (name, faith)
    values ('North Lawn', null), ('North\u{a0}Lawn', '\u{200b}'), ('\u{200b}', '\u{feff}');
    with buried as (
      insert into burial (grave_id, name, burial_type, buried_on)
      values (2, 'Ada Okafor', 'coffin', '2021-01-01'))
    insert into grave (section_id, label, depth, ashes_spaces, coffins_buried)
    values (1, 'A 1', 2, 0, 0), (1, 'A\u{a0}1', 2, 0, 1), (2, 'A 1', 2, 0, 0), (3, '\u{200b}', 2, 0, 0)
    """
  with_upgraded_server(lacking: "letters_key", records, () => {
    expect each_in(admin().get("/sections"), "items", "name")
      == ["North Lawn", "North\u{a0}Lawn (duplicate 2)", "\u{200b}"]
    expect [1, 2, 3].map(id => admin().get("/graves/{id}").text_at("label"))
      == ["A 1", "A\u{a0}1 (duplicate 2)", "A 1"]
    expect admin().get("/graves/2/burials").int_at("items.size") == 1

    // What's blank doesn't stop staff from changing the rest.
    expect patch_text("/sections/2", "name", "East").text_at("faith") == "\u{200b}"
    expect set_use_order(3, "1").status() == 200
    expect admin().patch("/graves/4", `{"depth":1}`).status() == 200
    expect count_labeled(3, "\u{200b}") == 1

    expect availability().int_at("general.graves") == 1
    expect forecast().int_at("general.graves.free") == 1
    expect forecast().int_at("faiths.0.graves.free") == 2
    expect each_in(admin().get("/plan"), "general.sections", "name") == ["North Lawn"]
  })
}

test "an older cemetery still opens if a duplicate's marked name is taken too" {
  records: Sql = """
    insert into section (name) values ('A 1'), ('A  1'), ('A 1 (duplicate 2)'),
      (repeat('x', 165) || ' (duplicate 6)'), (repeat('x', 190) || ' 1'), (repeat('x', 190) || '  1');
    insert into grave (section_id, label, depth, ashes_spaces)
    select 1, name, 1, 0 from section order by id
    """
  with_upgraded_server(lacking: "letters_key", records, () => {
    names = each_in(admin().get("/sections"), "items", "name")
    expect names[..3] == ["A 1", "A  1 (duplicate 2) (duplicate 2)", "A 1 (duplicate 2)"]
    expect names[5] == "{"x".repeat(164)} (duplicate 6)"
    expect each_in(admin().get("/sections/1/graves"), "items", "label") == names
  })
}

// The requests that the tests send, and the ways that they read replies. A request is sent as the
// admin, unless a test makes its own caller.
import json
import time { Date }
import server/scenarios { Reply, TestClient, as_user }
import /src/access { Role }
import /src/grave { BurialType }
import /src/main { admin_token }

// ## Callers

pub fn with_token(name: Str, token: Str) -> TestClient {
  as_user(name).with_header("authorization", "Bearer {token}")
}

pub fn admin() -> TestClient { with_token("admin", admin_token) }

pub fn add_account(name: Str, role: Role) -> TestClient {
  body = json.object().text("name", name).text("role", role.name).finish()
  id = admin().post("/accounts", body).int_at("id")
  with_token(name, admin().post("/accounts/{id}/token", "").text_at("token"))
}

pub fn patch_text(path: Str, field: Str, value: Str) -> Reply {
  admin().patch(path, json.object().text(field, value).finish())
}

// ## Replies

pub fn is_refused(reply: Reply, code: Str) -> Bool {
  reply.status() == 409 and reply.text_at("code") == code
}

pub fn is_bad_field(reply: Reply, field: Str) -> Bool {
  reply.status() == 400 and reply.text_at("field") == field
}

// Returns one field of each item in the list at `path`.
pub fn each_in(reply: Reply, path: Str, field: Str) -> List<Text> {
  List.filled_by(reply.int_at("{path}.size"), i => reply.text_at("{path}.{i}.{field}"))
}

// Returns some fields of the object at `path`, with spaces between them. An outlook has no quotes.
pub fn figures(reply: Reply, path: Str, fields: [Str]) -> Text {
  shown = fields.map(field => {
    at = "{path}.{field}"
    if field == "outlook" { reply.text_at(at) } else { reply.json_at(at) }
  })

  shown.join(" ")
}

// ## Dates

pub fn today() -> Date { time.date(Clock.now()) }

pub fn months_ago(months: Int) -> Text {
  "{today().plus_months(-months) else panic("that's a date")}"
}

// ## Sections

pub fn post_section(name: Str) -> Reply {
  admin().post("/sections", json.object().text("name", name).finish())
}

pub fn add_section(name: Str, faith: Str? = none) -> Int {
  var body = json.object().text("name", name)
  if faith is some(dedication) { body = body.text("faith", dedication) }
  admin().post("/sections", body.finish()).int_at("id")
}

pub fn set_use_order(section: Int, use_order: Str) -> Reply {
  admin().patch("/sections/{section}", "\{\"use_order\":{use_order}}")
}

// ## Graves

pub data NewGrave is json.Json { label: Text, depth: Int, ashes_spaces: Int }

pub fn post_graves(section: Int, new_graves: [NewGrave]) -> Reply {
  admin().post("/sections/{section}/graves", "\{\"graves\":{json.encode(new_graves)}}")
}

// Adds graves that are all alike, and returns their ids. A request takes at most 1,000.
pub fn add_graves(section: Int, count: Int, depth: Int, ashes_spaces: Int) -> List<Int> {
  new_graves = List.filled_by(count, i => NewGrave {
    label: "{depth}-{ashes_spaces}-{i}",
    depth,
    ashes_spaces,
  })

  var ids = List<Int>()
  for batch in new_graves.chunks(1000) {
    reply = post_graves(section, batch)
    for i in 0..batch.size { ids.push(reply.int_at("graves.{i}.id")) }
  }

  ids
}

pub fn status_of(grave_id: Int) -> Text { admin().get("/graves/{grave_id}").text_at("status") }

pub fn count_labeled(section: Int, label: Str) -> Int {
  admin().get("/sections/{section}/graves?label={label.percent_encode()}").int_at("items.size")
}

// ## Reservations and burials

pub fn reserve(
  grave_id: Int,
  kind: BurialType,
  on: Str = "2027-02-01",
  family: Str = "Okafor",
) -> Reply {
  body = json.object()
    .text("reserved_by", family)
    .text("reserved_for", kind.name)
    .text("reserved_on", on)
  admin().post("/graves/{grave_id}/reservation", body.finish())
}

pub fn release(grave_id: Int) -> Reply { admin().delete("/graves/{grave_id}/reservation") }

pub fn burial(kind: BurialType, on: Str, by_family_right: Bool) -> Text {
  json.object()
    .text("name", "Ada Okafor")
    .text("burial_type", kind.name)
    .text("buried_on", on)
    .put("by_family_right", by_family_right)
    .finish()
}

pub fn bury(grave_id: Int, kind: BurialType, on: Str = "2027-02-01") -> Reply {
  admin().post("/graves/{grave_id}/burials", burial(kind, on, false))
}

pub fn bury_relative(grave_id: Int, kind: BurialType, on: Str = "2027-02-01") -> Reply {
  admin().post("/graves/{grave_id}/burials", burial(kind, on, true))
}

pub fn correct(burial_id: Int, body: Str) -> Reply { admin().patch("/burials/{burial_id}", body) }

// ## Reports

pub fn availability() -> Reply { admin().get("/availability") }

pub fn offered() -> List<Text> { each_in(availability(), "sections", "name") }

pub fn forecast() -> Reply { admin().get("/forecast") }

pub fn plan(query: Str = "") -> Reply {
  admin().get(if query == "" { "/plan" } else { "/plan?{query}" })
}

const outlook_fields: [Str; 3] = ["outlook", "years_remaining", "closing_year"]

pub fn outlook_at(path: Str) -> Text { figures(forecast(), path, outlook_fields) }

pub fn recent_coffins(measure: Str) -> Int {
  forecast().int_at("general.coffin.demand.{measure}.recent")
}

pub fn planned_group(path: Str, query: Str = "") -> Text {
  figures(plan(query), path, outlook_fields + ["graves_short", "act_by", "act_now"])
}

// Returns a line for each of a group's sections, in the plan's order.
pub fn planned_sections(kind: BurialType = :coffin, group: Str = "general") -> List<Text> {
  reply = plan()
  List.filled_by(reply.int_at("{group}.sections.size"), i => {
    at = "{group}.sections.{i}"
    planned = figures(reply, "{at}.{kind.name}", outlook_fields + ["needed_from"])
    "{reply.text_at("{at}.name")} {planned}"
  })
}

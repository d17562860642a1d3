// Starts the real server for the tests in tests/, on a simulated network and clock. The clock
// starts on 2027-03-01.
import keys { FakeKeys }
import sql
import server/db { Schema }
import server/scenarios
import server/test_db

pub const admin_token: Str = "the admin's token for tests"

// A file of tests gets these fakes by `with main`.
with scenarios

// The test database accepts any client, so its password is empty.
with Keys, KeyChecks =
  FakeKeys.with_keys([("DATABASE_URL", "".bytes), ("ADMIN_TOKEN", admin_token.bytes)])

// The database starts with no records.
pub fn with_server(scene: fn()) { test_db.run(main, database.Migrations.steps, scene) }

// Has the server upgrade an older database that holds `records`. That database is from just before
// the step that added `lacking`, which names a column, a constraint or a function.
pub fn with_upgraded_server(lacking: Str, records: Sql, scene: fn()) {
  steps = database.Migrations.steps
  first_new = steps.find_where(step => step.statement().with_placeholders().contains(lacking))
    else panic("some step adds it")
  test_db.run(main, steps[..first_new], inserts: [records], scene)
}

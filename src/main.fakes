// Starts the server for the tests in src/scenes/, each of whose files says `with main`. It's the
// real one, beside its own database, on a simulated network and a clock that starts on 2027-03-01.
import keys { FakeKeys }
import sql
import server/db { Schema }
import server/scenarios
import server/test_db

with scenarios

pub const admin_token: Str = "the admin's token for tests"

// The test database accepts any client, so its password is empty.
with Keys, KeyChecks =
  FakeKeys.with_keys([("DATABASE_URL", "".bytes), ("ADMIN_TOKEN", admin_token.bytes)])

pub fn with_server(scene: fn()) { test_db.run(main, database.Migrations.steps, scene) }

// Account 2 is Ann, and the admin leads work order 1 of client 1.
const first_rows: Sql = """
  do $$ begin
  insert into account (name, role) values ('Ann', 'consultant');
  insert into client (name) values ('Acme');
  insert into work_order (client_id, title, lead_id) values (1, 'Audit', 1);
  end $$
  """

// Starts the server on an early release's database, which has the steps up to admin_has_no_token.
// It holds `first_rows`, and then these.
pub fn with_upgraded_server(rows: Sql, scene: fn()) {
  test_db.run(main, database.Migrations.steps[..33], inserts: [first_rows, rows], scene)
}

// How the server starts. A scene runs it beside a real database, on a simulated network and clock.
// The other scenes are in tests/, by subject, and their helpers are in tests/helpers/.
import sql
import server/db { Schema }
import server/scenarios { run_command }
import server/test_db
import ./tests/helpers/api { admin }

// The database begins with `steps` and `inserts`, and the server runs any later steps as it starts.
pub fn run_scene(
  steps: [db.Step] = database.Migrations.steps,
  inserts: [Sql] = [],
  settings: [Str] = [],
  scene: fn(),
) {
  test_db.run(main, steps, settings: settings, inserts: inserts, scene)
}

pub fn with_server(scene: fn()) { run_scene(scene) }

test "the server won't start with a short admin's token, with none, or in an unknown zone"
    with scenarios {
  (settings, name) = each(
    ("", "ADMIN_TOKEN"),
    ("ADMIN_TOKEN={"x".repeat(15)}", "ADMIN_TOKEN"),
    ("ADMIN_TOKEN={"x".repeat(16)} LAB_TIME_ZONE=Mars/Olympus", "LAB_TIME_ZONE"),
  )
  scenarios.run(main, autostart: false, () => {
    ended = run_command(settings)
    expect ended.exit_code == 2 and ended.stderr.contains(name)
  })
}

test "the server starts with an admin's token of 16 bytes" with main {
  expect admin_token.size == 16
  with_server(() => { expect admin().get("/samples").status() == 200 })
}

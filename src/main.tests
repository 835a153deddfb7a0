// How the server starts. A scene runs it beside a real database, on a simulated network and clock.
// The other scenes are in tests/, by subject, and their helpers are in tests/helpers/.
import sql
import server/db { Schema }
import server/test_db

with main

// The database begins with `steps` and `inserts`, and the server runs any later steps as it starts.
pub fn run_scene(
  steps: [db.Step] = database.Migrations.steps,
  inserts: [Sql] = [],
  settings: [Str] = [],
  scene: fn(),
) {
  test_db.run(main, steps, settings: settings, inserts: inserts, scene)
}

pub fn with_server(scene: fn()) { run_scene(scene) }

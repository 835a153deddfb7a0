// For tests that have to hold of every route that writes.
import server/scenarios { TestClient }
import ./api { admin, hire, release }
import ./fixtures { new_sample, run_at }

// A request for each route that writes. Any of them would be saved after `prepare`.
pub table Write | route: Str                                 | body: Str {
  add_account   | "/accounts"                                | `{"name": "eve", "role": "supervisor"}`
  renew         | "/accounts/:id/token"                      | `{}`
  register      | "/samples"                                 | `{"code": "B", "analyte": "x", "required_replicates": 1, "spread_limit_percent": 1}`
  upload        | "/samples/:id/runs"                        | `{"number": 2, "titrant_mol_per_l": 1, "aliquot_ml": 1, "readings": [{"volume_ml": 1, "potential_mv": 1}]}`
  exclude       | "/samples/:id/runs/:number/exclusion"      | `{"reason": "spite"}`
  release       | "/samples/:id/releases"                    | `{"reported_mol_per_l": 0.1, "agreeing_runs": [1], "note": "seen"}`
  withdraw      | "/samples/:id/releases/:number/withdrawal" | `{"reason": "spite"}`
  correct       | "/samples/:id/corrections"                 | `{"code": "B", "analyte": "x", "reason": "spite"}`
}

// Returns a supervisor who may send the write, and its path.
pub fn prepare(write: Write) -> (TestClient, Text) {
  // Sue's account and the sample both have the id 2.
  (sue, _, id) =
    (hire("sue", :supervisor), new_sample(admin(), "first"), new_sample(admin(), "A", required: 1))
  _ = run_at(admin(), id, 1, 25)
  if write is :withdraw { _ = release(sue, id, "0.1", [1]) }
  (sue, write.route.replace(":id", "{id}").replace(":number", "1"))
}

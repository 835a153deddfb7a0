// Tests that go through all of the routes, including those that are added later.
import json
import server/access_test { Customer }
import server/request_search
import server/scenarios { served_routes }
import server/test_db
import /src/curve { Milliliters }
import /src/main { with_server }
import ./helpers/api { accepted, admin, correct, exclude, hire, release, send_run, withdraw }
import ./helpers/fixtures { agreeing_pair, new_sample, readings_around, run_at }
import ./helpers/scene { skip }
import ./helpers/writes { Write }

with main

test "those are all of the routes that write" {
  with_server(() => {
    writes = served_routes().filter(((method, _)) => method != "GET").map(((_, route)) => route)
    expect writes.sorted() == Write.all.map(write => copy write.route).sorted()
  })
}

// No two of these numbers are the same, and none is a default, so none can stand in for another.
test "every field that's sent is used, shown and exported" {
  with_server(() => {
    (ann, rex) = (hire("ann", :analyst), hire("rex", :reviewer))
    sample = `{"code": "OX-7", "analyte": "oxalate", "analyte_moles": 5, "titrant_moles": 4, "required_replicates": 2, "spread_limit_percent": 0.75, "least_slope_mv_per_ml": 62.5}`
    id = ann.post("/samples", sample).int_at("id")

    // Each result is titrant * endpoint * 5 / (4 * aliquot).
    runs: List<(Text, Milliliters, Text, Text)> = [
      ("0.020000000", 24, "10.0000", "0.060000000"),
      ("0.050000000", 19.24, "20.0000", "0.060125000"),
      ("0.030000000", 40.3, "25.0000", "0.060450000"),
      ("0.070000000", 8, "50.0000", "0.014000000"),
    ]
    for at, (titrant, endpoint, aliquot, result) in runs {
      (number, readings) = (11 + at, readings_around(endpoint))
      reply = send_run(ann, id, number, readings, aliquot, titrant)
      expect reply.int_at("number") == number and reply.json_at("mol_per_l") == result

      run = rex.get("/samples/{id}/runs/{number}")
      expect run.json_at("titrant_mol_per_l") == titrant and run.json_at("aliquot_ml") == aliquot
      expect run.json_at("endpoint_ml") == "{endpoint}" and run.json_at("mol_per_l") == result
      expect run.json_at("readings") == json.encode(readings) and run.int_at("uploaded_by") == 2
      expect run.int_at("number") == number
      expect run.text_at("uploaded_at").starts_with("2027-03-01T09:0")
    }

    skip(1h)
    expect exclude(rex, id, 14, "wrong burette").json_at("decision") == accepted(3, "0.060191667")
    run = ann.get("/samples/{id}/runs/14")
    expect run.text_at("exclusion_reason") == "wrong burette" and run.int_at("excluded_by") == 3
    decided_at = run.text_at("excluded_at")
    expect decided_at.starts_with("2027-03-01T10:0")

    for (reply, at) in [(ann.get("/samples/{id}"), ""), (ann.get("/samples"), "items.0.")] {
      expect reply.text_at("{at}code") == "OX-7" and reply.text_at("{at}analyte") == "oxalate"
      expect reply.int_at("{at}analyte_moles") == 5 and reply.int_at("{at}titrant_moles") == 4
      expect reply.int_at("{at}required_replicates") == 2
      expect reply.json_at("{at}spread_limit_percent") == "0.7500"
      expect reply.json_at("{at}least_slope_mv_per_ml") == "62.500"
      expect reply.json_at("{at}decision") == accepted(3, "0.060191667")
      expect reply.text_at("{at}decided_at") == decided_at
    }

    expect admin().get("/results.csv?day=2027-03-01").body.trim_prefix("\u{feff}").lines() == [
      "code,analyte,reported_mol_per_l,agreeing_replicates,required_replicates,spread_limit_percent,decided_at",
      "OX-7,oxalate,0.060191667,3,2,0.7500,{decided_at}",
    ]
  })
}

fn set_up_team(name: Str) -> Customer {
  supervisor = hire("{name} sue", :supervisor)
  (reviewer, analyst) = (hire("{name} rex", :reviewer), hire("{name} ann", :analyst))
  id = new_sample(analyst, name, required: 1)
  for number in [1, 2, 3] { _ = run_at(analyst, id, number, 25) }
  _ = exclude(reviewer, id, 1)
  _ = correct(reviewer, id, name, "oxalate")
  released = new_sample(analyst, "{name} lot", agreeing_pair)
  _ = release(supervisor, released, note: "checked")
  _ = withdraw(supervisor, released, 1)
  _ = release(supervisor, released)
  _ = supervisor.get("/results.csv?day=2027-03-01")
  _ = supervisor.get("/releases.csv?day=2027-03-01")
  Customer {
    people: [supervisor, reviewer, analyst],
    refused: [
      (reviewer, "GET /releases.csv"),
      (reviewer, "GET /results.csv"),
      (reviewer, "POST /accounts/*"),
      (reviewer, "POST /samples/:id/releases/*"),
      (analyst, "GET /releases.csv"),
      (analyst, "GET /results.csv"),
      (analyst, "POST /accounts/*"),
      (analyst, "POST /samples/:id/corrections"),
      (analyst, "POST /samples/:id/releases/*"),
      (analyst, "POST /samples/:id/runs/:number/exclusion"),
    ],
    never_changes: [
      ([analyst], "select * from run where exclusion_reason is not null"),
      ([analyst], "select * from correction"),
      ([analyst, reviewer], "select * from release"),
    ],
  }
}

test "no route lets a role do more than it may" {
  set_time_limit(5m)
  access_test.run(with_server, set_up_team, [:shared("/*")], read_rows: test_db.rows)
}

test "no generated request gets a 500" (seed: request_search.Seed) {
  set_time_limit(5m)
  request_search.run(with_server, seed, set_up_team)
}

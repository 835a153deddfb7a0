// These tests run the real server beside an empty database, on a simulated network and clock.
import json
import sql
import server/access_test { Customer }
import server/db { Schema }
import server/request_search
import server/scenarios { served_routes }
import server/test_db
import ./curve { Milliliters, Millivolts }
import ./signoff { Release }
import ./tests/helpers/api { accepted, admin, correct, exclude, hire, release, send_run, withdraw }
import ./tests/helpers/fixtures {
  agreeing_pair, new_sample, raised, readings_around, run_at, scattered_sample,
}
import ./tests/helpers/scene { add_reading, broken_rule, skip, stray_correction, stray_rename }
import ./tests/helpers/writes { Write }

with main

// The database begins with `steps` and `inserts`, and the server runs any later steps as it starts.
pub fn run_scene(
  steps: [db.Step] = database.Migrations.steps,
  inserts: [Sql] = [],
  settings: [Str] = [],
  scene: fn(),
) {
  test_db.run(main, steps, settings: settings, inserts: inserts, scene)
}

pub fn with_server(scene: fn()) { run_scene(scene) }

test "those are all of the routes that write" {
  with_server(() => {
    writes = served_routes().filter(((method, _)) => method != "GET").map(((_, route)) => route)
    expect writes.sorted() == Write.all.map(write => copy write.route).sorted()
  })
}

// No two of these numbers are the same, and none is a default, so none can stand in for another.
test "every field that's sent is used, shown and exported" {
  with_server(() => {
    (ann, rex) = (hire("ann", :analyst), hire("rex", :reviewer))
    sample = `{"code": "OX-7", "analyte": "oxalate", "analyte_moles": 5, "titrant_moles": 4, "required_replicates": 2, "spread_limit_percent": 0.75, "least_slope_mv_per_ml": 62.5}`
    id = ann.post("/samples", sample).int_at("id")

    // Each result is titrant * endpoint * 5 / (4 * aliquot).
    runs: List<(Text, Milliliters, Text, Text)> = [
      ("0.020000000", 24, "10.0000", "0.060000000"),
      ("0.050000000", 19.24, "20.0000", "0.060125000"),
      ("0.030000000", 40.3, "25.0000", "0.060450000"),
      ("0.070000000", 8, "50.0000", "0.014000000"),
    ]
    for at, (titrant, endpoint, aliquot, result) in runs {
      (number, readings) = (11 + at, readings_around(endpoint))
      reply = send_run(ann, id, number, readings, aliquot, titrant)
      expect reply.int_at("number") == number and reply.json_at("mol_per_l") == result

      run = rex.get("/samples/{id}/runs/{number}")
      expect run.json_at("titrant_mol_per_l") == titrant and run.json_at("aliquot_ml") == aliquot
      expect run.json_at("endpoint_ml") == "{endpoint}" and run.json_at("mol_per_l") == result
      expect run.json_at("readings") == json.encode(readings) and run.int_at("uploaded_by") == 2
      expect run.int_at("number") == number
      expect run.text_at("uploaded_at").starts_with("2027-03-01T09:0")
    }

    skip(1h)
    expect exclude(rex, id, 14, "wrong burette").json_at("decision") == accepted(3, "0.060191667")
    run = ann.get("/samples/{id}/runs/14")
    expect run.text_at("exclusion_reason") == "wrong burette" and run.int_at("excluded_by") == 3
    decided_at = run.text_at("excluded_at")
    expect decided_at.starts_with("2027-03-01T10:0")

    for (reply, at) in [(ann.get("/samples/{id}"), ""), (ann.get("/samples"), "items.0.")] {
      expect reply.text_at("{at}code") == "OX-7" and reply.text_at("{at}analyte") == "oxalate"
      expect reply.int_at("{at}analyte_moles") == 5 and reply.int_at("{at}titrant_moles") == 4
      expect reply.int_at("{at}required_replicates") == 2
      expect reply.json_at("{at}spread_limit_percent") == "0.7500"
      expect reply.json_at("{at}least_slope_mv_per_ml") == "62.500"
      expect reply.json_at("{at}decision") == accepted(3, "0.060191667")
      expect reply.text_at("{at}decided_at") == decided_at
    }

    expect admin().get("/results.csv?day=2027-03-01").body.trim_prefix("\u{feff}").lines() == [
      "code,analyte,reported_mol_per_l,agreeing_replicates,required_replicates,spread_limit_percent,decided_at",
      "OX-7,oxalate,0.060191667,3,2,0.7500,{decided_at}",
    ]
  })
}

test "the database refuses to erase a reading, a run or a reason" {
  with_server(() => {
    id = new_sample(admin(), "A")
    for number in [1, 2] {
      _ = send_run(admin(), id, number, raised(readings_around(25)[..3], Millivolts(number)))
    }

    _ = exclude(admin(), id, 1)

    expect broken_rule(["delete from reading"]) == "reading_is_kept"
    expect broken_rule(["update reading set potential_mv = 0"]) == "reading_is_final"

    // This run has no readings, whose foreign key would keep it anyway.
    bare_run: sql.Statement = """
      insert into run (sample_id, number, titrant_mol_per_l, aliquot_ml, uploaded_by, uploaded_at)
      values ({id}, 3, 0.1, 10, 1, now())
      """
    expect broken_rule([bare_run]) is none
    expect broken_rule(["delete from run where number = 3"]) == "run_is_kept"

    rewrites: List<sql.Statement> = [
      "update run set exclusion_reason = 'other' where number = 1",
      "update run set excluded_at = now() + interval '1 day' where number = 1",
      "update run set exclusion_reason = null, excluded_by = null, excluded_at = null where number = 1",
      "update run set mol_per_l = 1 where number = 2",
      "update run set endpoint_ml = 1 where number = 2",
      "update run set titrant_mol_per_l = 1 where number = 2",
      "update run set aliquot_ml = 1 where number = 2",
      "update run set uploaded_at = now() + interval '1 day' where number = 2",
      "update run set number = 4 where number = 3",
    ]
    for rewrite in rewrites { expect broken_rule([rewrite]) == "run_is_only_excluded" }
    expect broken_rule([
      "update run set exclusion_reason = 'spill', excluded_by = 1, excluded_at = now() where number = 2",
    ]) is none
  })
}

test "the database refuses to add a reading to a run that's already saved" {
  with_server(() => {
    _ = send_run(admin(), new_sample(admin(), "A"), 1, copy readings_around(25)[..3])
    expect broken_rule([add_reading(1)]) == "reading_comes_with_its_run"

    // Writing the run in the same transaction doesn't make it new.
    expect broken_rule(["update run set number = number", add_reading(1)])
      == "reading_comes_with_its_run"
    expect broken_rule(["update run set saved_in = default", add_reading(1)]) == "run_is_saved_once"
  })
}

test "the database refuses to change what was registered, or to move a result to another day" {
  with_server(() => {
    _ = new_sample(admin(), "A")
    expect broken_rule(["delete from sample"]) == "sample_is_kept"

    rewrites: List<sql.Statement> = [
      "update sample set id = 9",
      "update sample set analyte_moles = 2",
      "update sample set titrant_moles = 2",
      "update sample set required_replicates = 1",
      "update sample set spread_limit_percent = 50",
      "update sample set decided_at = decided_at + interval '1 day'",
    ]
    for rewrite in rewrites {
      expect broken_rule([rewrite]) == "sample_is_only_decided_or_corrected"
    }

    expect broken_rule(["update sample set code = 'B'"]) == "correction_is_recorded"
    expect broken_rule(["update sample set analyte = 'bromide'"]) == "correction_is_recorded"
    expect broken_rule(["update sample set least_slope_mv_per_ml = 1"]) == "least_slope_is_final"
  })
}

test "the database refuses a decision that doesn't follow from the runs" {
  with_server(() => {
    (agrees, disagrees) = (new_sample(admin(), "A"), new_sample(admin(), "B"))
    for number in [1, 2] { _ = run_at(admin(), agrees, number, 25) }
    _ = run_at(admin(), disagrees, 1, 25)
    _ = run_at(admin(), disagrees, 2, 30)
    alone = new_sample(admin(), "D")
    _ = run_at(admin(), alone, 1, 25)

    strays: List<sql.Statement> = [
      "update sample set reported_mol_per_l = 0.100000001 where id = {agrees}",
      "update sample set reported_mol_per_l = null where id = {agrees}",
      "update sample set agreeing_replicates = 3 where id = {agrees}",
      "update sample set status = 'disagreeing', reported_mol_per_l = null where id = {agrees}",
      "update sample set status = 'accepted', reported_mol_per_l = 0.1 where id = {alone}",
      "update sample set status = 'too_few_replicates' where id = {disagrees}",
      "update sample set reported_mol_per_l = 0.11 where id = {disagrees}",
      "update run set exclusion_reason = 'spill', excluded_by = 1, excluded_at = now() where number = 2",
      """
        insert into run
          (sample_id, number, titrant_mol_per_l, aliquot_ml, endpoint_ml, mol_per_l, uploaded_by, uploaded_at)
        values ({agrees}, 3, 0.1, 25, 25, 0.1, 1, now())
        """,
      """
        insert into sample (code, analyte, analyte_moles, titrant_moles, required_replicates,
          spread_limit_percent, status, agreeing_replicates, reported_mol_per_l)
        values ('C', 'chloride', 1, 1, 1, 1, 'accepted', 1, 0.1)
        """,
    ]
    for stray in strays { expect broken_rule([stray]) == "decision_follows_from_runs" }

    // This breaks both rules.
    expect broken_rule(["update sample set status = 'accepted' where id = {disagrees}"])
      == "accepted_on_a_majority"
  })
}

test "the database refuses to erase or rewrite a release, a withdrawal or a row of their sheet" {
  with_server(() => {
    id = new_sample(hire("ann", :analyst), "A", agreeing_pair)
    _ = (release(admin(), id), withdraw(admin(), id, 1), release(admin(), id))

    expect broken_rule(["delete from release_event"]) == "release_event_is_kept"
    expect broken_rule(["update release_event set remark = 'other'"]) == "release_event_is_final"

    // The events' foreign key would keep a release anyway.
    no_key: sql.Statement =
      "alter table release_event drop constraint release_event_sample_id_release_number_fkey"
    expect broken_rule([no_key, "delete from release"]) == "release_is_kept"

    rewrites: List<sql.Statement> = [
      "update release set withdrawal_reason = 'other' where number = 1",
      "update release set withdrawn_by = 2 where number = 1",
      "update release set withdrawn_at = withdrawn_at + interval '1 day' where number = 1",
      "update release set note = 'other' where number = 2",
      "update release set released_at = released_at + interval '1 day' where number = 2",
    ]
    for rewrite in rewrites { expect broken_rule([rewrite]) == "release_is_only_withdrawn" }

    // Nor can a withdrawal bring another change with it.
    changes: List<sql.Fragment<Release>> = [
      "reported_mol_per_l = 1",
      "agreeing_runs = '[1]'",
      "left_out_runs = '[1]'",
      "excluded_runs = '[1]'",
      "released_by = 2",
    ]
    for change in changes {
      expect broken_rule([
        """
          update release set withdrawal_reason = 'x', withdrawn_by = 1, withdrawn_at = now(), {change}
          where number = 2
          """,
      ]) == "release_is_only_withdrawn"
    }
  })
}

// A release of the first sample. Its agreeing, left-out and excluded runs are JSON.
fn stray_release(number: Int, value: Str, runs: [Str], by: Int = 1) -> sql.Statement {
  """
    insert into release values (1, {number}, {value}::text::numeric, {runs[0]}::text::jsonb,
      {runs[1]}::text::jsonb, {runs[2]}::text::jsonb, 'stray', {by}, now())
    """
}

test "the database refuses a standing release that doesn't match its sample, or a second one" {
  with_server(() => {
    id = scattered_sample(hire("ann", :analyst), "A")
    runs: List<Str> = ["[3,4]", "[1,2,5,6,7]", "[8]"]
    mismatches: List<sql.Statement> = [
      stray_release(1, "0.080020001", runs),
      stray_release(1, "0.08002", runs, by: 2),
      stray_release(1, "0.08002", ["[3]", "[1,2,4,5,6,7]", "[8]"]),
      stray_release(1, "0.08002", ["[3,8]", "[1,2,4,5,6,7]", "[8]"]),
      stray_release(1, "0.08002", ["[3,4]", "[1,2,5,6]", "[8]"]),
      stray_release(1, "0.08002", ["[3,4]", "[1,2,5,6,7]", "[]"]),
    ]
    for stray in mismatches { expect broken_rule([stray]) == "standing_release_is_current" }
    expect broken_rule([stray_release(1, "0.08002", runs)]) is none
    expect broken_rule([stray_release(2, "0.08002", runs)]) == "one_release_stands"

    // Neither of these would change the decision.
    changes: List<sql.Statement> = [
      "update run set exclusion_reason = 'spill', excluded_by = 1, excluded_at = now() where number = 7",
      """
        insert into run (sample_id, number, titrant_mol_per_l, aliquot_ml, uploaded_by, uploaded_at)
        values ({id}, 9, 0.1, 10, 1, now())
        """,
    ]
    for change in changes {
      expect broken_rule([change]) == "standing_release_is_current"
    }

    expect withdraw(admin(), id, 1).status() == 201
    expect broken_rule(changes) is none
  })
}

test "the database takes a new code or analyte only with its correction, and keeps that" {
  with_server(() => {
    _ = new_sample(admin(), "A")
    a = ("A", "chloride")
    b = ("B", "chloride")
    c = ("B", "bromide")
    expect broken_rule([stray_correction(1, a, a)]) == "correction_is_a_change"
    expect broken_rule([stray_correction(1, a, b)]) == "correction_is_applied"
    expect broken_rule([stray_correction(2, a, b), stray_rename(b)]) == "correction_is_applied"
    expect broken_rule([stray_correction(1, c, b), stray_rename(b)]) == "correction_is_recorded"
    expect broken_rule([stray_correction(1, a, b), stray_rename(b)]) is none

    // The next has to begin where that ended, and that can't be used again.
    expect broken_rule([stray_correction(2, c, b)]) == "correction_is_applied"
    expect broken_rule([stray_correction(2, b, c)]) == "correction_is_applied"
    expect broken_rule([stray_correction(2, b, a), stray_rename(a)]) is none
    expect broken_rule([stray_rename(b)]) == "correction_is_recorded"

    expect broken_rule(["update correction set reason = 'other'"]) == "correction_is_final"
    expect broken_rule(["delete from correction where number = 2"]) == "correction_is_kept"
  })
}

fn set_up_team(name: Str) -> Customer {
  supervisor = hire("{name} sue", :supervisor)
  (reviewer, analyst) = (hire("{name} rex", :reviewer), hire("{name} ann", :analyst))
  id = new_sample(analyst, name, required: 1)
  for number in [1, 2, 3] { _ = run_at(analyst, id, number, 25) }
  _ = exclude(reviewer, id, 1)
  _ = correct(reviewer, id, name, "oxalate")
  released = new_sample(analyst, "{name} lot", agreeing_pair)
  _ = release(supervisor, released, note: "checked")
  _ = withdraw(supervisor, released, 1)
  _ = release(supervisor, released)
  _ = supervisor.get("/results.csv?day=2027-03-01")
  _ = supervisor.get("/releases.csv?day=2027-03-01")
  Customer {
    people: [supervisor, reviewer, analyst],
    refused: [
      (reviewer, "GET /releases.csv"),
      (reviewer, "GET /results.csv"),
      (reviewer, "POST /accounts/*"),
      (reviewer, "POST /samples/:id/releases/*"),
      (analyst, "GET /releases.csv"),
      (analyst, "GET /results.csv"),
      (analyst, "POST /accounts/*"),
      (analyst, "POST /samples/:id/corrections"),
      (analyst, "POST /samples/:id/releases/*"),
      (analyst, "POST /samples/:id/runs/:number/exclusion"),
    ],
    never_changes: [
      ([analyst], "select * from run where exclusion_reason is not null"),
      ([analyst], "select * from correction"),
      ([analyst, reviewer], "select * from release"),
    ],
  }
}

test "no route lets a role do more than it may" {
  set_time_limit(5m)
  access_test.run(with_server, set_up_team, [:shared("/*")], read_rows: test_db.rows)
}

test "no generated request gets a 500" (seed: request_search.Seed) {
  set_time_limit(5m)
  request_search.run(with_server, seed, set_up_team)
}

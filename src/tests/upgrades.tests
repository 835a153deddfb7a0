// The server starts on a database that an earlier build wrote, and upgrades it.
import sql
import server/db { Schema }
import server/scenarios { move_clock }
import /src/chemistry { MolesPerLiter }
import /src/curve { Milliliters, Reading }
import /src/database
import /src/main { run_scene }
import ./helpers/api {
  accepted, admin, correct, decision_of, disagreeing, events, exclude, exported, exported_codes,
  hire, is_conflict, is_same_as, keyed, listed_codes, moment, release, release_lines, send_run,
  titrate, too_few, was_excluded_as, with_token, withdraw,
}
import ./helpers/fixtures {
  agreeing_pair, points, raised, readings_around, run_at, stopped_early, straight_run,
}
import ./helpers/scene { add_reading, broken_rule, count_rows, stray_correction, stray_rename }
import ./helpers/writes { Write }

with main

// How many of the migrations each had run. Beside it is the first that it hadn't.
table OldDatabase     | step_count: Size {
  first_build         | 12  // sample_is_kept
  before_least_slopes | 19  // add_least_slope
  before_releases     | 21  // create_release
  before_corrections  | 28  // create_correction
  before_majorities   | 35  // accepted_on_a_majority
}

// Beside `rows`, the old database has the analyst Ann, who is account 2.
fn upgrade(from: OldDatabase, rows: List<Sql>, scene: fn()) {
  ann: List<Sql> = ["insert into account (name, role) values ('ann', 'analyst')"]
  run_scene(database.Migrations.steps[..from.step_count], ann + rows, scene)
}

// Sample 1, with a limit of 1%. Ann uploaded a run at each endpoint, and each has these readings.
// It was accepted if it has a value, and otherwise it had too few replicates.
type OldSample {
  code: Text = "A",
  analyte: Text = "chloride",
  required: Int = 2,
  endpoints: List<Milliliters> = [],
  readings: List<Reading> = [],
  agreeing: Int = 0,
  value: MolesPerLiter? = none,
}

// It's one statement, since the database takes a decision and readings only with their runs. The
// last run is saved first, so that a query which doesn't sort them is caught.
fn OldSample.insert(self) -> Sql {
  status = if @value is none { "too_few_replicates" } else { "accepted" }
  volumes = @readings.map(reading => reading.volume_ml)
  potentials = @readings.map(reading => reading.potential_mv)
  """
    with added as (
      insert into sample (code, analyte, analyte_moles, titrant_moles, required_replicates,
        spread_limit_percent, status, agreeing_replicates, reported_mol_per_l, decided_at)
      values ({@code}, {@analyte}, 1, 1, {@required}, 1, {status}, {@agreeing}, {@value},
        '2027-02-01T12:00Z')
      returning id, decided_at),
    runs as (
      insert into run select id, number, 0.1, 25, endpoint, endpoint / 250, 2, decided_at
      from added, unnest({@endpoints}::numeric[]) with ordinality sent (endpoint, number)
      order by number desc
      returning sample_id, number)
    insert into reading select * from runs, unnest({volumes}::numeric[], {potentials}::numeric[])
    """
}

const one_run_accepted = OldSample { required: 1, endpoints: [25], agreeing: 1, value: 0.1 }

// The admin's release of that sample.
const release_of_one_run: Sql =
  "insert into release values (1, 1, 0.1, '[1]', '[]', '[]', null, 1, '2027-02-01T12:00Z')"

// ## From the first build

test "an upgrade ends a token that was stored for the admin, and keeps the others" {
  (admins, anns) = ("0".repeat(32), "1".repeat(32))
  old_tokens: Sql = """
    update account set token_hash = sha256(repeat('0', 32)::bytea) where name = 'admin';
    update account set token_hash = sha256(repeat('1', 32)::bytea) where name = 'ann'
    """
  upgrade(:first_build, [old_tokens], () => {
    expect with_token("old admin", admins).get("/samples").status() == 401
    expect with_token("ann", anns).get("/samples").status() == 200
    expect broken_rule(["update account set token_hash = 'x' where id = 1"])
      == "admin_has_no_stored_token"
  })
}

test "the first build's runs take no more readings, and its sample still takes changes" {
  sample = OldSample { ..one_run_accepted, readings: readings_around(25) }
  upgrade(:first_build, [sample.insert()], () => {
    expect broken_rule([add_reading(1)]) == "reading_comes_with_its_run"
    expect run_at(admin(), 1, 2, 25.02).json_at("decision") == accepted(2, "0.100040000")
    expect exclude(admin(), 1, 1).json_at("decision") == accepted(1, "0.100080000")
  })
}

// ## From before least slopes

test "runs that ended at a flattest point keep their results, and their readings are compared" {
  early = points(stopped_early)
  stopped = OldSample {
    endpoints: [12.4444, 12.4444],
    readings: early,
    agreeing: 2,
    value: 0.0497776,
  }

  upgrade(:before_least_slopes, [stopped.insert()], () => {
    expect is_same_as(send_run(admin(), 1, 3, early), 1)
    expect titrate(1, 4, raised(early, 0.1)) == ("null", "null")

    sample = admin().get("/samples/1")
    for at in 0..2 { expect sample.json_at("runs.{at}.endpoint_ml") == "12.4444" }
    expect sample.json_at("decision") == accepted(2, "0.049777600")
    expect moment(sample.text_at("decided_at")) == moment("2027-02-01T12:00:00Z")
    expect sample.json_at("least_slope_mv_per_ml") == "0.000"

    excluded = exclude(admin(), 1, 1)
    expect excluded.status() == 201 and excluded.json_at("decision") == too_few(1)
    expect is_same_as(send_run(admin(), 1, 3, early), 2)
    expect exclude(admin(), 1, 2).status() == 201
    expect was_excluded_as(send_run(hire("ann", :analyst), 1, 3, early), 1)
  })
}

// ## From before releases

test "a sample from before releases has none, and its exported result outlasts them" {
  pair = OldSample { endpoints: agreeing_pair, agreeing: 2, value: 0.1002 }
  upgrade(:before_releases, [pair.insert()], () => {
    sample = admin().get("/samples/1")
    expect sample.json_at("released") == "false" and sample.json_at("releases") == "[]"
    path = "/results.csv?day=2027-02-01"
    sheet = admin().get(path).body
    expect sheet.contains("A,chloride,0.100200000,2,")

    expect release(admin(), 1).int_at("number") == 1 and admin().get(path).body == sheet
    expect withdraw(admin(), 1, 1).status() == 201 and admin().get(path).body == sheet
    expect release(admin(), 1).int_at("number") == 2 and admin().get(path).body == sheet
  })
}

// ## From before corrections

test "a sample from before corrections has none, and takes one that only changes case" {
  sample = OldSample { code: "lot-7", endpoints: [25], agreeing: 1 }
  upgrade(:before_corrections, [sample.insert()], () => {
    before = admin().get("/samples/1")
    expect before.json_at("corrections") == "[]" and before.int_at("runs.0.number") == 1
    corrected = correct(hire("rex", :reviewer), 1, "LOT-7")
    expect corrected.status() == 201 and corrected.int_at("number") == 1

    shown = admin().get("/samples/1")
    expect shown.text_at("code") == "LOT-7" and shown.json_at("runs") == before.json_at("runs")
    expect shown.json_at("decision") == too_few(1)
  })
}

test "a release from before corrections keeps its code and analyte in the sheet" {
  sample = OldSample { ..one_run_accepted, code: "LOT-14", analyte: "chlorid" }
  upgrade(:before_corrections, [sample.insert(), release_of_one_run], () => {
    old_day: List<Text> = [
      "released,LOT-14,chlorid,1,0.100000000,1,0,0,1,admin,2027-02-01T12:00:00.000Z,",
    ]
    expect release_lines("2027-02-01") == old_day
    right = ("LOT-41", "chloride")
    renaming = [stray_correction(1, ("LOT-14", "chlorid"), right), stray_rename(right)]
    expect broken_rule(renaming) == "correction_waits_for_withdrawal"
    expect withdraw(admin(), 1, 1).status() == 201 and broken_rule(renaming) is none

    _ = release(admin(), 1, "0.1", [1])
    expect release_lines("2027-02-01") == old_day
    expect events("2027-03-01").map(row => "{row.event} {row.code} {row.analyte}")
      == ["withdrawn LOT-14 chlorid", "released LOT-41 chloride"]
  })
}

// ## From before a majority was needed
// That build also took blank text, corrected a released sample and ended a key after a day.

// That build accepted this sample on its middle two runs.
fn with_old_acceptance(scene: fn()) {
  sample = OldSample { endpoints: [24, 25, 25.1, 26], agreeing: 2, value: 0.1002 }
  upgrade(:before_majorities, [sample.insert()], scene)
}

fn has_old_acceptance(code: Str) -> Bool {
  decision_of(1) == accepted(2, "0.100200000")
    and admin()
      .get("/results.csv?day=2027-02-01").body
      .contains("{code},chloride,0.100200000,2,2,1.0000,2027-02-01T12:00:00.000Z")
}

test "an earlier acceptance without a majority stays, and is released, until the next upload" {
  with_old_acceptance(() => {
    expect has_old_acceptance("A")
    expect correct(admin(), 1, "B").status() == 201 and has_old_acceptance("B")
    expect release(admin(), 1, runs: [2, 3], note: "seen").status() == 201
    expect is_conflict(straight_run(admin(), 1, 5), "released") and has_old_acceptance("B")
    expect withdraw(admin(), 1, 1).status() == 201 and has_old_acceptance("B")
    expect is_conflict(straight_run(admin(), 1, 4), "number_taken") and has_old_acceptance("B")

    expect straight_run(admin(), 1, 5).json_at("decision") == disagreeing(2)
    expect admin().get("/samples/1").text_at("decided_at").starts_with("2027-03-01")
    expect exported("2027-02-01") == []
  })
}

test "an exclusion decides an earlier acceptance again" {
  with_old_acceptance(() => {
    expect exclude(admin(), 1, 2).json_at("decision") == disagreeing(1)
  })
}

test "the database lets an acceptance without a majority stay, but not outlast a change of runs" {
  with_old_acceptance(() => {
    no_endpoint: sql.Statement = """
      insert into run (sample_id, number, titrant_mol_per_l, aliquot_ml, uploaded_by, uploaded_at)
      values (1, 5, 0.1, 10, 1, now())
      """
    exclusion: sql.Statement = "update run set exclusion_reason = 'spill', excluded_by = 1, excluded_at = now() where number = 2"
    on_one: sql.Statement = "update sample set agreeing_replicates = 1"
    expect broken_rule([no_endpoint]) == "accepted_on_a_majority"
    expect broken_rule([exclusion, on_one]) == "accepted_on_a_majority"

    // Once it's gone, it can't be put back.
    expect straight_run(admin(), 1, 5).status() == 201
    expect broken_rule(["update sample set status = 'accepted', reported_mol_per_l = 0.1002"])
      == "accepted_on_a_majority"
  })
}

test "blank text that an earlier build saved is still shown, and its sample and account work" {
  mark = "\u{200e}"  // This is chr(8206).
  sample = OldSample { code: mark, analyte: mark }
  other_blanks: Sql = """
    insert into account (name, role, token_hash)
    values (' ', 'supervisor', sha256(repeat('2', 32)::bytea));
    insert into run values (1, 3, 0.1, 25, 25, 0.1, 1, now(), chr(8206), 1, now());
    insert into release values (1, 1, 0.1, '[3]', '[]', '[]', chr(8206), 3, '2027-02-01T12:00Z',
      chr(8206), 3, '2027-02-01T13:00Z')
    """
  upgrade(:before_majorities, [sample.insert(), other_blanks], () => {
    nameless = with_token("nameless", "2".repeat(32))
    expect listed_codes("") == [mark] and listed_codes("code=%E2%80%8E") == [mark]
    for number in [1, 2] { expect run_at(admin(), 1, number, 25.05).status() == 201 }
    expect exported_codes("2027-03-01") == [mark]
    expect events("2027-02-01").flat_map(row => [row.code, row.analyte, row.remark])
      == List.filled(6, Text(mark))

    expect correct(admin(), 1, "LOT-8").status() == 201 and release(nameless, 1).status() == 201
    expect events("2027-03-01").map(row => "{row.code}/{row.account_name}/") == ["LOT-8/ /"]
    shown = nameless.get("/samples/1")
    for field in [
      "runs.2.exclusion_reason",
      "releases.0.note",
      "releases.0.withdrawal_reason",
      "corrections.0.old_code",
      "corrections.0.old_analyte",
    ] {
      expect shown.text_at(field) == mark
    }
  })
}

test "a sample that an earlier build corrected while it was released stays so, as do its rows" {
  sample = OldSample { ..one_run_accepted, code: "REL-A", analyte: "chlorid" }
  correction: Sql = """
    with renamed as (update sample set code = 'REL-B', analyte = 'chloride')
    insert into correction values (1, 1, 'REL-A', 'chlorid', 'REL-B', 'chloride', 'typo', 1, now())
    """
  upgrade(:before_majorities, [sample.insert(), release_of_one_run, correction], () => {
    old_day: List<Text> = [
      "released,REL-A,chlorid,1,0.100000000,1,0,0,1,admin,2027-02-01T12:00:00.000Z,",
    ]
    expect listed_codes("released=true") == ["REL-B"] and exported_codes("2027-02-01") == ["REL-B"]
    expect release_lines("2027-02-01") == old_day and release_lines("2027-03-01") == []
    expect is_conflict(run_at(admin(), 1, 2, 25.2), "released")
    expect is_conflict(correct(admin(), 1, "REL-A", "chlorid"), "released")

    expect withdraw(admin(), 1, 1).status() == 201 and release_lines("2027-02-01") == old_day
    expect events("2027-03-01").map(row => "{row.event} {row.code} {row.analyte}")
      == ["withdrawn REL-A chlorid"]
  })
}

test "a key that an earlier build saved loses its time limit too" {
  // That build saved this for the admin's key "hire", which added account 2 and would end at 10:00.
  old_key: Sql = """
    insert into acted_once (who, key, sum, status, rank, response, at, until_ms) values ('1',
      chr(10) || chr(10) || '94d0a46017c980d4d2ec508d2860eacccf5d4720acddf97c7b5850e18f056884',
      decode('db12491bb13dafd667395d9668f60e9f7e1b9f997011945f66b5fb40921a32ba', 'hex'), 201, 2,
      decode('6b6570743169b79298fff921978785cf2498e6e3fdf9c8642c1ddb43243aa515a9cdd4e3cd50c80029'
        || '1085e593026e707d37ff5d24b2bd307e672116dbb91c63340ba3', 'hex'),
      '2027-02-28T10:00Z', 1803895200000)
    """
  upgrade(:before_majorities, [old_key], () => {
    for span in [0s, 25h] {
      move_clock(span)
      again = keyed(admin(), "hire").post("/accounts", Write.add_account.body)
      expect again.status() == 201 and again.body == `{"id":2}`
      expect count_rows("select * from account") == 2
    }
  })
}

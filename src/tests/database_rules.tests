// What the database refuses from a program that goes round the server.
import sql
import /src/curve { Millivolts }
import /src/main { with_server }
import /src/signoff { Release }
import ./helpers/api { admin, exclude, hire, release, send_run, withdraw }
import ./helpers/fixtures {
  agreeing_pair, new_sample, raised, readings_around, run_at, scattered_sample,
}
import ./helpers/scene { add_reading, broken_rule, stray_correction, stray_rename }

with main

test "the database refuses to erase a reading, a run or a reason" {
  with_server(() => {
    id = new_sample(admin(), "A")
    for number in [1, 2] {
      _ = send_run(admin(), id, number, raised(readings_around(25)[..3], Millivolts(number)))
    }

    _ = exclude(admin(), id, 1)

    expect broken_rule(["delete from reading"]) == "reading_is_kept"
    expect broken_rule(["update reading set potential_mv = 0"]) == "reading_is_final"

    // This run has no readings, whose foreign key would keep it anyway.
    bare_run: sql.Statement = """
      insert into run (sample_id, number, titrant_mol_per_l, aliquot_ml, uploaded_by, uploaded_at)
      values ({id}, 3, 0.1, 10, 1, now())
      """
    expect broken_rule([bare_run]) is none
    expect broken_rule(["delete from run where number = 3"]) == "run_is_kept"

    rewrites: List<sql.Statement> = [
      "update run set exclusion_reason = 'other' where number = 1",
      "update run set excluded_at = now() + interval '1 day' where number = 1",
      "update run set exclusion_reason = null, excluded_by = null, excluded_at = null where number = 1",
      "update run set mol_per_l = 1 where number = 2",
      "update run set endpoint_ml = 1 where number = 2",
      "update run set titrant_mol_per_l = 1 where number = 2",
      "update run set aliquot_ml = 1 where number = 2",
      "update run set uploaded_at = now() + interval '1 day' where number = 2",
      "update run set number = 4 where number = 3",
    ]
    for rewrite in rewrites { expect broken_rule([rewrite]) == "run_is_only_excluded" }
    expect broken_rule([
      "update run set exclusion_reason = 'spill', excluded_by = 1, excluded_at = now() where number = 2",
    ]) is none
  })
}

test "the database refuses to add a reading to a run that's already saved" {
  with_server(() => {
    _ = send_run(admin(), new_sample(admin(), "A"), 1, copy readings_around(25)[..3])
    expect broken_rule([add_reading(1)]) == "reading_comes_with_its_run"

    // Writing the run in the same transaction doesn't make it new.
    expect broken_rule(["update run set number = number", add_reading(1)])
      == "reading_comes_with_its_run"
    expect broken_rule(["update run set saved_in = default", add_reading(1)]) == "run_is_saved_once"
  })
}

test "the database refuses to change what was registered, or to move a result to another day" {
  with_server(() => {
    _ = new_sample(admin(), "A")
    expect broken_rule(["delete from sample"]) == "sample_is_kept"

    rewrites: List<sql.Statement> = [
      "update sample set id = 9",
      "update sample set analyte_moles = 2",
      "update sample set titrant_moles = 2",
      "update sample set required_replicates = 1",
      "update sample set spread_limit_percent = 50",
      "update sample set decided_at = decided_at + interval '1 day'",
    ]
    for rewrite in rewrites {
      expect broken_rule([rewrite]) == "sample_is_only_decided_or_corrected"
    }

    expect broken_rule(["update sample set code = 'B'"]) == "correction_is_recorded"
    expect broken_rule(["update sample set analyte = 'bromide'"]) == "correction_is_recorded"
    expect broken_rule(["update sample set least_slope_mv_per_ml = 1"]) == "least_slope_is_final"
  })
}

test "the database refuses a decision that doesn't follow from the runs" {
  with_server(() => {
    (agrees, disagrees) = (new_sample(admin(), "A"), new_sample(admin(), "B"))
    for number in [1, 2] { _ = run_at(admin(), agrees, number, 25) }
    _ = run_at(admin(), disagrees, 1, 25)
    _ = run_at(admin(), disagrees, 2, 30)
    alone = new_sample(admin(), "D")
    _ = run_at(admin(), alone, 1, 25)

    strays: List<sql.Statement> = [
      "update sample set reported_mol_per_l = 0.100000001 where id = {agrees}",
      "update sample set reported_mol_per_l = null where id = {agrees}",
      "update sample set agreeing_replicates = 3 where id = {agrees}",
      "update sample set status = 'disagreeing', reported_mol_per_l = null where id = {agrees}",
      "update sample set status = 'accepted', reported_mol_per_l = 0.1 where id = {alone}",
      "update sample set status = 'too_few_replicates' where id = {disagrees}",
      "update sample set reported_mol_per_l = 0.11 where id = {disagrees}",
      "update run set exclusion_reason = 'spill', excluded_by = 1, excluded_at = now() where number = 2",
      """
        insert into run
          (sample_id, number, titrant_mol_per_l, aliquot_ml, endpoint_ml, mol_per_l, uploaded_by, uploaded_at)
        values ({agrees}, 3, 0.1, 25, 25, 0.1, 1, now())
        """,
      """
        insert into sample (code, analyte, analyte_moles, titrant_moles, required_replicates,
          spread_limit_percent, status, agreeing_replicates, reported_mol_per_l)
        values ('C', 'chloride', 1, 1, 1, 1, 'accepted', 1, 0.1)
        """,
    ]
    for stray in strays { expect broken_rule([stray]) == "decision_follows_from_runs" }

    // This breaks both rules.
    expect broken_rule(["update sample set status = 'accepted' where id = {disagrees}"])
      == "accepted_on_a_majority"
  })
}

test "the database refuses to erase or rewrite a release, a withdrawal or a row of their sheet" {
  with_server(() => {
    id = new_sample(hire("ann", :analyst), "A", agreeing_pair)
    _ = (release(admin(), id), withdraw(admin(), id, 1), release(admin(), id))

    expect broken_rule(["delete from release_event"]) == "release_event_is_kept"
    expect broken_rule(["update release_event set remark = 'other'"]) == "release_event_is_final"

    // The events' foreign key would keep a release anyway.
    no_key: sql.Statement =
      "alter table release_event drop constraint release_event_sample_id_release_number_fkey"
    expect broken_rule([no_key, "delete from release"]) == "release_is_kept"

    rewrites: List<sql.Statement> = [
      "update release set withdrawal_reason = 'other' where number = 1",
      "update release set withdrawn_by = 2 where number = 1",
      "update release set withdrawn_at = withdrawn_at + interval '1 day' where number = 1",
      "update release set note = 'other' where number = 2",
      "update release set released_at = released_at + interval '1 day' where number = 2",
    ]
    for rewrite in rewrites { expect broken_rule([rewrite]) == "release_is_only_withdrawn" }

    // Nor can a withdrawal bring another change with it.
    changes: List<sql.Fragment<Release>> = [
      "reported_mol_per_l = 1",
      "agreeing_runs = '[1]'",
      "left_out_runs = '[1]'",
      "excluded_runs = '[1]'",
      "released_by = 2",
    ]
    for change in changes {
      expect broken_rule([
        """
          update release set withdrawal_reason = 'x', withdrawn_by = 1, withdrawn_at = now(), {change}
          where number = 2
          """,
      ]) == "release_is_only_withdrawn"
    }
  })
}

// A release of the first sample. Its agreeing, left-out and excluded runs are JSON.
fn stray_release(number: Int, value: Str, runs: [Str], by: Int = 1) -> sql.Statement {
  """
    insert into release values (1, {number}, {value}::text::numeric, {runs[0]}::text::jsonb,
      {runs[1]}::text::jsonb, {runs[2]}::text::jsonb, 'stray', {by}, now())
    """
}

test "the database refuses a standing release that doesn't match its sample, or a second one" {
  with_server(() => {
    id = scattered_sample(hire("ann", :analyst), "A")
    runs: List<Str> = ["[3,4]", "[1,2,5,6,7]", "[8]"]
    mismatches: List<sql.Statement> = [
      stray_release(1, "0.080020001", runs),
      stray_release(1, "0.08002", runs, by: 2),
      stray_release(1, "0.08002", ["[3]", "[1,2,4,5,6,7]", "[8]"]),
      stray_release(1, "0.08002", ["[3,8]", "[1,2,4,5,6,7]", "[8]"]),
      stray_release(1, "0.08002", ["[3,4]", "[1,2,5,6]", "[8]"]),
      stray_release(1, "0.08002", ["[3,4]", "[1,2,5,6,7]", "[]"]),
    ]
    for stray in mismatches { expect broken_rule([stray]) == "standing_release_is_current" }
    expect broken_rule([stray_release(1, "0.08002", runs)]) is none
    expect broken_rule([stray_release(2, "0.08002", runs)]) == "one_release_stands"

    // Neither of these would change the decision.
    changes: List<sql.Statement> = [
      "update run set exclusion_reason = 'spill', excluded_by = 1, excluded_at = now() where number = 7",
      """
        insert into run (sample_id, number, titrant_mol_per_l, aliquot_ml, uploaded_by, uploaded_at)
        values ({id}, 9, 0.1, 10, 1, now())
        """,
    ]
    for change in changes {
      expect broken_rule([change]) == "standing_release_is_current"
    }

    expect withdraw(admin(), id, 1).status() == 201
    expect broken_rule(changes) is none
  })
}

test "the database takes a new code or analyte only with its correction, and keeps that" {
  with_server(() => {
    _ = new_sample(admin(), "A")
    a = ("A", "chloride")
    b = ("B", "chloride")
    c = ("B", "bromide")
    expect broken_rule([stray_correction(1, a, a)]) == "correction_is_a_change"
    expect broken_rule([stray_correction(1, a, b)]) == "correction_is_applied"
    expect broken_rule([stray_correction(2, a, b), stray_rename(b)]) == "correction_is_applied"
    expect broken_rule([stray_correction(1, c, b), stray_rename(b)]) == "correction_is_recorded"
    expect broken_rule([stray_correction(1, a, b), stray_rename(b)]) is none

    // The next has to begin where that ended, and that can't be used again.
    expect broken_rule([stray_correction(2, c, b)]) == "correction_is_applied"
    expect broken_rule([stray_correction(2, b, c)]) == "correction_is_applied"
    expect broken_rule([stray_correction(2, b, a), stray_rename(a)]) is none
    expect broken_rule([stray_rename(b)]) == "correction_is_recorded"

    expect broken_rule(["update correction set reason = 'other'"]) == "correction_is_final"
    expect broken_rule(["delete from correction where number = 2"]) == "correction_is_kept"
  })
}

// Every change to a sample's runs, releases, code or analyte goes through here. It waits for the
// sample's turn, and then `db_group.update` loads the rows, applies the change and saves them.
import error
import server/db
import server/db_group
import ./acceptance { Decision }
import ./renaming { Correction, NameHistory, NewCorrection }
import ./saved_sample { Sample }
import ./signoff { Release }
import ./titration { Run }

// ## Making a change
// Each of these calls `db_group.update` itself, since `stet accept` only notices that a group's
// rule has changed if the rule is named in that call.

// Gives `change` the sample's runs, the sample and the time. Returns what that returns, and the
// sample's new decision. Fails with 404 if there's no such sample, and 409 if it's released.
pub fn change_runs<T: Owned>(
  edit tx: db.Tx,
  sample_id: Int,
  change: pure fn(edit Map<Int, Run>, Sample, Moment) -> T fails error.Error,
) -> (T, Decision) {
  // It changes the sample that's named, and no other, as of the time that its turn came.
  claim before db_group.key(values) { values == ["{sample_id}"] }
  claim before apply_run_change(_, date, _) { is_time_of_turn(date, sample_id) }

  (key, now) = wait_for_turn(edit tx, sample_id)
  db_group.update(edit tx, key, Workup {}, Workup.tables, Workup.is_up_to_date, workup => {
    apply_run_change(edit workup, now, change)
  }).0
}

// Gives `change` the sample's releases, the sample, its runs and the time. Fails with 404 if
// there's no such sample.
pub fn change_releases<T: Owned>(
  edit tx: db.Tx,
  sample_id: Int,
  change: pure fn(edit Map<Int, Release>, Sample, Map<Int, Run>, Moment) -> T fails error.Error,
) -> T {
  // It changes the sample that's named, and no other, as of the time that its turn came.
  claim before db_group.key(values) { values == ["{sample_id}"] }
  claim before wait_for_sheet(_) { wait_for_turn(_, sample_id) returned _ }
  claim before apply_release_change(_, date, _) { wait_for_sheet(_) returned date }

  (key, _) = wait_for_turn(edit tx, sample_id)
  now = wait_for_sheet(edit tx)
  db_group.update(edit tx, key, Workup {}, Workup.tables, Workup.may_keep_decision, workup => {
    apply_release_change(edit workup, now, change)
  }).0
}

// Returns the correction, after its number. Fails with 404 if there's no such sample, 409 if it
// would change nothing or a release stands, and the database's own 409 if the code is taken.
pub fn correct(
  edit tx: db.Tx,
  sample_id: Int,
  new: NewCorrection,
  corrected_by: Int,
) -> (Int, Correction) {
  // It corrects the sample that's named, and no other, as of the time that its turn came.
  claim before db_group.key(values) { values == ["{sample_id}"] }
  claim before renaming.add_correction(_, _, _, date) { is_time_of_turn(date, sample_id) }

  (key, now) = wait_for_turn(edit tx, sample_id)
  db_group.update(
    edit tx,
    key,
    NameHistory {},
    NameHistory.tables,
    NameHistory.is_up_to_date,
    rows => { renaming.add_correction(edit rows, new, corrected_by, now) },
  ).0
}

// Locks the sample, and returns the key of its rows and the time. That's read under the lock, so
// that a sample's changes are dated in their order. The group's own lock comes too late for that,
// since the function that it calls can't read the clock.
fn wait_for_turn(edit tx: db.Tx, sample_id: Int) -> (db_group.Key, Moment) {
  _ = error.found(tx.one<Int>("select id from sample where id = {sample_id} for no key update"))
  (db_group.key(["{sample_id}"]), Clock.now())
}

spec fn is_time_of_turn(date: Moment, sample_id: Int) -> Bool {
  any wait_for_turn(_, id) returned turn { id == sample_id and turn.1 == date }
}

// All samples' releases and withdrawals also take turns, so that they're dated, numbered and saved
// in one order, and the sheet only grows at its end. A pair of keys can't clash with an account's
// lock.
fn wait_for_sheet(edit tx: db.Tx) -> Moment {
  _ = tx.one<Int>("select 1 from pg_advisory_xact_lock(0, 0)")
  Clock.now()
}

// ## What a change to runs or releases may do

// The rows that a change to a sample's runs or releases needs.
data Workup {
  sample: Sample? = none,
  runs: Map<Int, Run> = Map(),          // by number
  releases: Map<Int, Release> = Map(),  // by number
}

fn Workup.tables(edit self, edit tables: db_group.Tables) {
  tables.row("sample (id)", edit @sample)
  tables.rows("run (sample_id, number)", edit @runs)
  tables.rows("release (sample_id, number)", edit @releases)
}

fn Workup.is_up_to_date(self) -> Bool {
  sample = @sample else return @runs.is_empty()
  sample.decision == acceptance.decide(@runs, sample.criteria)
}

// A release or a withdrawal doesn't decide again, so it has to allow an acceptance that an earlier
// build saved without a majority. That's the only reason why this isn't `is_up_to_date`.
fn Workup.may_keep_decision(self) -> Bool {
  @is_up_to_date()
    or (@sample is some(sample)
      and acceptance.is_old_acceptance(sample.decision, @runs, sample.criteria))
}

// Applies `change` to the runs, and decides again. Its claims are proved for each change that the
// program passes.
fn apply_run_change<T: Owned>(
  edit workup: Workup,
  now: Moment,
  change: pure fn(edit Map<Int, Run>, Sample, Moment) -> T fails error.Error,
) -> (T, Decision) {
  claim if succeeds { workup.is_up_to_date() }

  // A result never rests on half of its sample's replicates, or fewer.
  claim if succeeds and result.1.status is :accepted {
    2 * result.1.agreeing_replicates > acceptance.replicates(workup.runs.values()).size
  }

  // Only the sample's decision changes. Its date, and so the day of its export, moves only with it.
  claim if succeeds {
    (old workup).sample is some(before)
      and workup.sample == some(Sample {
        ..before,
        decision: result.1,
        decided_at: if result.1 == before.decision { before.decided_at } else { now },
      })
  }

  // No run is removed or rewritten. One that's included may be excluded, and that's final.
  claim every number: Int {
    if succeeds and (old workup).runs.get(number) is some(before) {
      workup.runs.get(number) is some(after)
        and if before.exclusion_reason is none {
          measured(after) == measured(before)
        } else {
          after == before
        }
    }
  }

  // Nothing changes while a release stands, and no release is touched.
  claim if succeeds {
    every _, release in (old workup).releases { release.withdrawn_at is not none }
  }

  claim identical(workup.releases, (old workup).releases)

  edit sample = workup.sample else fail error.not_found()
  outcome = change(edit workup.runs, sample, now)

  // The change's own refusals come before this one.
  if signoff.is_released(workup.releases) { fail saved_sample.released() }

  decision = acceptance.decide(workup.runs, sample.criteria)
  if decision != sample.decision {
    sample.decision = decision
    sample.decided_at = now
  }

  (outcome, decision)
}

spec fn measured(run: Run) -> Run {
  Run { ..run, exclusion_reason: none, excluded_by: none, excluded_at: none }
}

// Applies `change` to the releases. Its claims are proved for each change that the program passes.
fn apply_release_change<T: Owned>(
  edit workup: Workup,
  now: Moment,
  change: pure fn(edit Map<Int, Release>, Sample, Map<Int, Run>, Moment) -> T fails error.Error,
) -> T {
  // The runs, the decision and its date stay as they are.
  claim workup.sample == (old workup).sample and identical(workup.runs, (old workup).runs)

  claim if succeeds and at_most_one_stands((old workup).releases) {
    at_most_one_stands(workup.releases)
  }

  // No release is removed or rewritten. One that stands may be withdrawn, and that's final.
  claim every number: Int {
    if succeeds and (old workup).releases.get(number) is some(before) {
      workup.releases.get(number) is some(after)
        and if before.withdrawn_at is none {
          signed(after) == signed(before)
        } else {
          after == before
        }
    }
  }

  // A new one describes the sample as it is. Nobody vouches for their own run, and no included run
  // drops out of a certificate without a word.
  claim every number: Int {
    if succeeds
        and not (old workup).releases.has(number)
        and workup.releases.get(number) is some(new) {
      workup.sample is some(sample)
        and signoff.describes(
          new, workup.runs, sample.decision, sample.criteria.spread_limit_percent,
        )
        and every run_number, run in workup.runs {
          if new.agreeing_runs.value.has(run_number) {
            run.uploaded_by != new.released_by
          } else {
            run.exclusion_reason is not none or new.note is not none
          }
        }
    }
  }

  sample = workup.sample else fail error.not_found()
  change(edit workup.releases, sample, workup.runs, now)
}

spec fn at_most_one_stands(releases: Map<Int, Release>) -> Bool {
  every a, first in releases {
    every b, second in releases {
      a == b or first.withdrawn_at is not none or second.withdrawn_at is not none
    }
  }
}

spec fn signed(release: Release) -> Release {
  Release { ..release, withdrawal_reason: none, withdrawn_by: none, withdrawn_at: none }
}

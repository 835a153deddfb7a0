// A supervisor's release of a sample's result, and the rule for when they may make one.
import json { AsText, Json }
import sql { Row }
import ./acceptance { Decision, SpreadLimit }
import ./chemistry { Concentration, MolesPerLiter }
import ./texts { NewReason, Reason }
import ./titration { Run }

// In ascending order. It's saved as JSON, since db_group can't save an array.
pub type RunNumbers = AsText<List<Int>>

pub data Release {
  reported_mol_per_l: Concentration,
  agreeing_runs: RunNumbers,
  left_out_runs: RunNumbers,
  excluded_runs: RunNumbers,
  note: Reason?,
  released_by: Int,
  released_at: Moment,
  withdrawal_reason: Reason? = none,
  withdrawn_by: Int? = none,
  withdrawn_at: Moment? = none,
}

pub Release is Json { writes_null = true }
pub Release is Row

// Whether one of a sample's releases stands.
pub fn is_released(releases: Map<Int, Release>) -> Bool {
  releases.any((_, release) => release.withdrawn_at is none)
}

// What the supervisor checked. It's only compared, so a value or a run needs no range.
pub data Checked {
  reported_mol_per_l: MolesPerLiter,
  agreeing_runs: List<Int>,
  note: NewReason? = none,
}

pub Checked is Json

pub type Refusal = already_released | not_accepted | result_changed | own_runs | note_needed

// Returns a sample's next release, or fails with the first Refusal that applies.
pub fn sign(
  checked: Checked,
  earlier: Map<Int, Release>,
  runs: Map<Int, Run>,
  decision: Decision,
  limit: SpreadLimit,
  supervisor: Int,
  now: Moment,
) -> Release {
  spec counted = acceptance.agreeing_runs(runs, limit)

  // It's refused for the first of these that applies, and for nothing else.
  claim if any _, release in earlier { release.withdrawn_at is none } {
    fails Refusal.already_released
  } else if decision.reported_mol_per_l is none {
    fails Refusal.not_accepted
  } else if decision.reported_mol_per_l != some(checked.reported_mol_per_l)
      or not is_permutation(checked.agreeing_runs, counted) {
    fails Refusal.result_changed
  } else if any number, run in runs { counted.has(number) and run.uploaded_by == supervisor } {
    fails Refusal.own_runs
  } else if checked.note is none
      and any number, run in runs { run.exclusion_reason is none and not counted.has(number) } {
    fails Refusal.note_needed
  } else {
    succeeds
  }

  claim if succeeds {
    describes(result, runs, decision, limit) and is_signed(result, checked, supervisor, now)
  }

  if is_released(earlier) { fail Refusal.already_released }

  // Only an accepted sample has a value.
  value = decision.reported_mol_per_l else fail Refusal.not_accepted
  agreeing = acceptance.agreeing_runs(runs, limit).sorted()
  if checked.reported_mol_per_l != value or checked.agreeing_runs.sorted() != agreeing {
    fail Refusal.result_changed
  }

  if agreeing.any(number => runs[number].uploaded_by == supervisor) { fail Refusal.own_runs }

  left_out =
    numbers_where(runs, (number, run) => run.exclusion_reason is none and not agreeing.has(number))
  prove if left_out.first() is some(number) {
    left_out.has(number)
      and runs.get(number) is some(run)
      and run.exclusion_reason is none
      and not counted.has(number)
  }

  prove every number, run in runs {
    left_out.has(number) == (run.exclusion_reason is none and not counted.has(number))
  }

  if checked.note is none and not left_out.is_empty() { fail Refusal.note_needed }

  excluded = numbers_where(runs, (_, run) => run.exclusion_reason is not none)
  Release {
    reported_mol_per_l: value,
    agreeing_runs: AsText(agreeing),
    left_out_runs: AsText(left_out),
    excluded_runs: AsText(excluded),
    note: checked.note,
    released_by: supervisor,
    released_at: now,
  }
}

fn numbers_where(runs: Map<Int, Run>, test: fn(Int, Run) -> Bool) -> List<Int> {
  claim result.is_sorted()
  claim every number: Int {
    result.has(number) == (runs.get(number) is some(run) and test(number, run))
  }

  runs.keys().filter(number => test(number, runs[number])).sorted()
}

// The release has the sample's accepted value, and each of its runs in the right list, in order.
pub spec fn describes(
  release: Release,
  runs: Map<Int, Run>,
  decision: Decision,
  limit: SpreadLimit,
) -> Bool {
  counted = acceptance.agreeing_runs(runs, limit)
  decision.reported_mol_per_l == some(release.reported_mol_per_l)
    and release.agreeing_runs.value.is_sorted()
    and release.left_out_runs.value.is_sorted()
    and release.excluded_runs.value.is_sorted()
    and every number: Int {
      release.agreeing_runs.value.has(number) == counted.has(number)
        and release.left_out_runs.value.has(number)
          == (runs.get(number) is some(run)
            and run.exclusion_reason is none
            and not counted.has(number))
        and release.excluded_runs.value.has(number)
          == (runs.get(number) is some(run) and run.exclusion_reason is not none)
    }
}

// The release has what this supervisor sent, and stands.
pub spec fn is_signed(release: Release, checked: Checked, supervisor: Int, now: Moment) -> Bool {
  release.reported_mol_per_l == checked.reported_mol_per_l
    and is_permutation(release.agreeing_runs.value, checked.agreeing_runs)
    and release.note == checked.note
    and release.released_by == supervisor
    and release.released_at == now
    and release.withdrawn_at is none
}

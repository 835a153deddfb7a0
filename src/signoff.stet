// A supervisor's release of a sample's result, and the rule for when they may make one.
import json { AsText, Json }
import sql { Row }
import ./acceptance { Decision, SpreadLimit }
import ./chemistry { Concentration, MolesPerLiter }
import ./titration { Reason, Run }

// In ascending order. It's saved as JSON, since db_group can't save an array.
pub type RunNumbers = AsText<List<Int>>

pub data Release {
  reported_mol_per_l: Concentration,
  agreeing_runs: RunNumbers,
  left_out_runs: RunNumbers,
  excluded_runs: RunNumbers,
  note: Reason?,
  released_by: Int,
  released_at: Moment,
  withdrawal_reason: Reason? = none,
  withdrawn_by: Int? = none,
  withdrawn_at: Moment? = none,
}

pub Release is Json { writes_null = true }
pub Release is Row

// Whether one of a sample's releases stands.
pub fn is_released(releases: Map<Int, Release>) -> Bool {
  releases.any((_, release) => release.withdrawn_at is none)
}

// What the supervisor checked. It's only compared, so a value or a run needs no range.
pub data Checked {
  reported_mol_per_l: MolesPerLiter,
  agreeing_runs: List<Int>,
  note: Reason? = none,
}

pub Checked is Json

pub type Refusal = already_released | not_accepted | result_changed | own_runs | note_needed

// Returns a sample's next release, or fails with the first Refusal that applies.
pub fn sign(
  checked: Checked,
  earlier: Map<Int, Release>,
  runs: Map<Int, Run>,
  decision: Decision,
  limit: SpreadLimit,
  supervisor: Int,
  now: Moment,
) -> Release {
  if is_released(earlier) { fail Refusal.already_released }

  // Only an accepted sample has a value.
  value = decision.reported_mol_per_l else fail Refusal.not_accepted
  agreeing = acceptance.agreeing_runs(runs, limit).sorted()
  if checked.reported_mol_per_l != value or checked.agreeing_runs.sorted() != agreeing {
    fail Refusal.result_changed
  }

  if agreeing.any(number => runs[number].uploaded_by == supervisor) { fail Refusal.own_runs }

  numbers = runs.keys().sorted()
  left_out =
    numbers.filter(number => runs[number].exclusion_reason is none and not agreeing.has(number))
  if checked.note is none and not left_out.is_empty() { fail Refusal.note_needed }

  excluded = numbers.filter(number => runs[number].exclusion_reason is not none)
  Release {
    reported_mol_per_l: value,
    agreeing_runs: AsText(agreeing),
    left_out_runs: AsText(left_out),
    excluded_runs: AsText(excluded),
    note: checked.note,
    released_by: supervisor,
    released_at: now,
  }
}

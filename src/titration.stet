// One titration of a sample. Its readings are kept apart, since no decision needs them again.
import json { Json }
import sql { Row }
import ./chemistry { Aliquot, Concentration }
import ./curve { Volume }
import ./texts { Reason }

// A change to a sample loads all of its runs, so it has a quota of them.
pub const max_runs = 200

pub type RunNumber = Int where 1 <= it <= max_runs

pub data Run {
  titrant_mol_per_l: Concentration,
  aliquot_ml: Aliquot,
  endpoint_ml: Volume?,
  mol_per_l: Concentration?,
  uploaded_by: Int,
  uploaded_at: Moment,
  exclusion_reason: Reason? = none,
  excluded_by: Int? = none,
  excluded_at: Moment? = none,
}

pub Run is Json { writes_null = true }
pub Run is Row

// What this run adds to its sample's decision: nothing if it's excluded or has no endpoint.
pub fn Run.replicate(self) -> Concentration? {
  if @exclusion_reason is none { @mol_per_l } else { none }
}

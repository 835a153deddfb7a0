// A correction of a sample's code or analyte, and the rule for when one may be made.
import error
import json { Json }
import sql { Row }
import server/db_group
import ./saved_sample { Sample }
import ./signoff { Release }
import ./texts { Name, NewName, NewReason, Reason }

pub data NewCorrection { code: NewName, analyte: NewName, reason: NewReason }
pub NewCorrection is Json

pub data Correction {
  old_code: Name,
  old_analyte: Name,
  code: Name,
  analyte: Name,
  reason: Reason,
  corrected_by: Int,
  corrected_at: Moment,
}

pub Correction is Json
pub Correction is Row

// The rows that a correction needs. They're apart from a Workup, so that a correction can't reach a
// run, and no other change has to load the corrections.
pub data NameHistory {
  sample: Sample? = none,
  corrections: Map<Int, Correction> = Map(),  // by number
  releases: Map<Int, Release> = Map(),        // by number, and only read to see whether one stands
}

pub fn NameHistory.tables(edit self, edit tables: db_group.Tables) {
  tables.row("sample (id)", edit @sample)
  tables.rows("correction (sample_id, number)", edit @corrections)
  tables.rows("release (sample_id, number)", edit @releases)
}

// The sample goes by its latest correction.
pub fn NameHistory.is_up_to_date(self) -> Bool {
  latest = @corrections.get(@corrections.size) else return @corrections.is_empty()
  @sample is some(sample) and sample.code == latest.code and sample.analyte == latest.analyte
}

// Returns the correction, after its number.
pub fn add_correction(
  edit history: NameHistory,
  new: NewCorrection,
  corrected_by: Int,
  now: Moment,
) -> (Int, Correction) {
  // It's refused exactly when there's no sample, there's nothing to change or a release stands.
  claim succeeds
    == ((old history).sample is some(before)
      and (before.code != new.code or before.analyte != new.analyte)
      and every _, release in (old history).releases { release.withdrawn_at is not none })

  claim identical(history.releases, (old history).releases)

  // Only the code and the analyte change, and the correction says from what, to what and why.
  claim if succeeds {
    (old history).sample is some(before)
      and history.sample == some(Sample { ..before, code: new.code, analyte: new.analyte })
      and result.1 == Correction {
        old_code: before.code,
        old_analyte: before.analyte,
        code: new.code,
        analyte: new.analyte,
        reason: new.reason,
        corrected_by,
        corrected_at: now,
      }
  }

  // It's numbered after the last.
  claim if succeeds {
    history.corrections.get(result.0) == some(result.1)
      and (every earlier, _ in (old history).corrections { earlier < result.0 })
      and if (old history).corrections.is_empty() {
        result.0 == 1
      } else {
        (old history).corrections.has(result.0 - 1)
      }
  }

  // No other is added, removed or rewritten.
  claim every other: Int {
    (succeeds and other == result.0)
      or history.corrections.get(other) == (old history).corrections.get(other)
  }

  edit sample = history.sample else fail error.not_found()
  if new.code == sample.code and new.analyte == sample.analyte {
    fail error.conflict("the sample already has that code and analyte", code: "unchanged")
  }

  if signoff.is_released(history.releases) { fail saved_sample.released() }

  correction = Correction {
    old_code: sample.code,
    old_analyte: sample.analyte,
    code: new.code,
    analyte: new.analyte,
    reason: new.reason,
    corrected_by,
    corrected_at: now,
  }

  number = 1 + (history.corrections.keys().max() else 0)
  history.corrections[number] = correction
  sample.code = new.code
  sample.analyte = new.analyte
  (number, correction)
}

// The route that corrects a sample's code or analyte.
import format { Flat }
import json { Json }
import sql { Row }
import server/db { Tx }
import server/http { Created }
import server/row_ids
import server/verbs { Verbs }
import ./access { Bearer, Reviewer }
import ./renaming { Correction, NewCorrection }
import ./saved_sample
import ./workup

pub fn add_routes(edit router: http.Router<Bearer>) {
  router.change("POST /samples/:id/corrections", correct)
}

pub data NumberedCorrection { number: Int, correction: Flat<Correction> }
pub NumberedCorrection is Json
pub NumberedCorrection is Row

// A correction is never deleted, so a retry may always be shown its text.
NumberedCorrection is row_ids.Searchable { skip correction }

fn correct(
  reviewer: Reviewer,
  edit tx: Tx,
  id: Int,
  new: NewCorrection,
) -> Created<NumberedCorrection> {
  // The sample that's named gets what was sent, and the correction names its sender.
  claim before workup.correct(_, sample_id, _, _) { sample_id == id }
  claim workup.correct.calls.size <= 1
  claim if succeeds { renaming.add_correction returned _ }
  claim before renaming.add_correction(_, sent, sender, _) {
    sent == new and sender == reviewer.account_id
  }

  // Only the unique index can tell that a code is free, since another request may be taking it.
  // Without the savepoint, its refusal would be the reply.
  corrected_by = reviewer.account_id
  (number, correction) = tx.savepoint(
    same => workup.correct(edit same, id, new, corrected_by)
  ) catch e {
    if e.cause is :duplicate("sample_code_key") { fail saved_sample.code_taken() }
    fail e
  }

  Created(NumberedCorrection { number, correction: Flat(correction) })
}

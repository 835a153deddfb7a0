// A sample as it's saved, and the refusals that several kinds of change to it share.
import error
import sql { Row }
import ./acceptance { Criteria, Decision }
import ./chemistry { Reaction }
import ./curve { LeastSlope }
import ./texts { Name }

pub data Sample {
  code: Name,
  analyte: Name,
  reaction: Reaction,
  criteria: Criteria,
  least_slope_mv_per_ml: LeastSlope,
  decision: Decision,
  decided_at: Moment,  // when the decision last changed
}

pub Sample is Row

pub fn code_taken() -> error.Error {
  error.conflict("another sample has that code", code: "code_taken")
}

pub fn released() -> error.Error {
  error.conflict("the sample is released, so withdraw that first", code: "released")
}

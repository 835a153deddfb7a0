// The routes for a sample's runs.
import error
import format { Flat }
import json { Json }
import sql { Row }
import server/db { Tx }
import server/http { Created }
import server/verbs { Verbs }
import ./acceptance { Decision }
import ./access { Analyst, Reviewer }
import ./chemistry { Aliquot, Concentration, Reaction }
import ./curve { Curve, Reading, Volume }
import ./titration { Reason, Run, RunNumber }
import ./workup

pub fn add_routes(edit router: http.Router<Text>) {
  router.with(http.Options { max_body: 2_000_000, cpu: 2s }, group => {
    group.change("POST /samples/:id/runs", upload)
  })

  router.query("GET /samples/:id/runs/:number", show)
  router.change("POST /samples/:id/runs/:number/exclusion", exclude)
}

type Readings = List<Reading> where 1 <= it.size <= 10_000

data NewRun is Json {
  number: RunNumber,
  titrant_mol_per_l: Concentration,
  aliquot_ml: Aliquot,
  readings: Readings,
}

data Uploaded { number: Int, endpoint_ml: Volume?, mol_per_l: Concentration?, decision: Decision }
Uploaded is Json { writes_null = true }

data SavedReading is Row { sample_id: Int, run_number: Int, reading: Reading }

fn upload(analyst: Analyst, edit tx: Tx, id: Int, new: NewRun) -> Created<Uploaded> {
  curve = Curve.from_readings(new.readings) else fail error.bad_request(
    "each reading's volume has to be greater than the last",
    code: "unordered_readings",
  )
  (endpoint_ml, uploaded_by, now) = (curve.endpoint(), access.account_id(analyst), Clock.now())

  (mol_per_l, decision) = workup.change_runs(edit tx, id, now, (runs, reaction) => {
    if runs.has(new.number) {
      fail error.conflict("the sample already has a run with that number", code: "number_taken")
    }

    found = new.concentration_at(endpoint_ml, reaction)
    runs[new.number] = Run {
      titrant_mol_per_l: new.titrant_mol_per_l,
      aliquot_ml: new.aliquot_ml,
      endpoint_ml,
      mol_per_l: found,
      uploaded_by,
      uploaded_at: now,
    }

    found
  })

  rows =
    new.readings.map(reading => SavedReading { sample_id: id, run_number: new.number, reading })
  _ = tx.insert_all_into("reading", rows)
  Created(Uploaded { number: new.number, endpoint_ml, mol_per_l, decision })
}

fn NewRun.concentration_at(self, endpoint: Volume?, reaction: Reaction) -> Concentration? {
  some(
    reaction.concentration(@titrant_mol_per_l, try endpoint, @aliquot_ml)
      else fail error.bad_request(
        "the result isn't between 1 nmol/L and 1000 mol/L, so check the titrant and the aliquot",
        code: "impossible_concentration",
      )
  )
}

data RunDetail is Json { number: Int, run: Flat<Run>, readings: List<Reading> }

fn show(_: Analyst, edit tx: Tx, id: Int, number: Int) -> RunDetail {
  run = error.found(
    tx.one<Run>("select * from {access.runs()} where sample_id = {id} and number = {number}")
  )
  readings = tx.all<Reading>(
    "select * from reading where sample_id = {id} and run_number = {number} order by volume_ml"
  )
  RunDetail { number, run: Flat(run), readings }
}

data NewExclusion is Json { reason: Reason }
data Excluded is Json { decision: Decision }

fn exclude(
  reviewer: Reviewer,
  edit tx: Tx,
  id: Int,
  number: Int,
  new: NewExclusion,
) -> Created<Excluded> {
  (excluded_by, now) = (access.account_id(reviewer.caller), Clock.now())
  (_, decision) = workup.change_runs(edit tx, id, now, (runs, _) => {
    edit run = runs.get(number) else fail error.not_found()
    if run.exclusion_reason is not none {
      fail error.conflict("that run is already excluded", code: "already_excluded")
    }

    run.exclusion_reason = new.reason
    run.excluded_by = excluded_by
    run.excluded_at = now
  })

  Created(Excluded { decision })
}

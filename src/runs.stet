// The routes for a sample's runs.
import error
import format { Flat }
import json { Json }
import sql { Row }
import server/db { Tx }
import server/http { Created }
import server/verbs { Verbs }
import ./acceptance { Decision }
import ./access { AnyReader, Bearer, Reviewer, Uploader }
import ./chemistry { Aliquot, Concentration, Reaction }
import ./curve { Curve, Reading, Volume, is_in_a_jump }
import ./saved_sample { Sample }
import ./texts { NewReason }
import ./titration { Run, RunNumber }
import ./workup

pub fn add_routes(edit router: http.Router<Bearer>) {
  router.with(http.Options { max_body: 2_000_000, cpu: 2s }, group => {
    group.change("POST /samples/:id/runs", upload)
  })

  router.query("GET /samples/:id/runs/:number", show)
  router.change("POST /samples/:id/runs/:number/exclusion", exclude)
}

// ## Uploading a run

type Readings = List<Reading> where 1 <= it.size <= 10_000

data NewRun is Json {
  number: RunNumber,
  titrant_mol_per_l: Concentration,
  aliquot_ml: Aliquot,
  readings: Readings,
}

data Uploaded { number: Int, endpoint_ml: Volume?, mol_per_l: Concentration?, decision: Decision }
Uploaded is Json { writes_null = true }

fn upload(uploader: Uploader, edit tx: Tx, id: Int, new: NewRun) -> Created<Uploaded> {
  // The run that's saved has what was sent, and a result that comes from the readings that were
  // sent.
  claim before workup.change_runs(_, sample_id, _) { sample_id == id }
  claim workup.change_runs.calls.size <= 1
  claim if succeeds { workup.apply_run_change returned _ }
  claim every workup.apply_run_change(saved, _, _) returned _ {
    saved.sample is some(sample)
      and saved.runs.get(new.number) is some(run)
      and run.titrant_mol_per_l == new.titrant_mol_per_l
      and run.aliquot_ml == new.aliquot_ml
      and Curve.from_readings(new.readings) is some(sent)
      and run.endpoint_ml == sent.endpoint(sample.least_slope_mv_per_ml)
      and has_its_concentration(run, sample.reaction)
  }

  // Its endpoint is never at a flattest point, or on a step that's too flat for its sample.
  claim every workup.apply_run_change(saved, _, _) returned _ {
    if saved.sample is some(sample) and saved.runs.get(new.number)?.endpoint_ml is some(endpoint) {
      is_in_a_jump(new.readings, endpoint, sample.least_slope_mv_per_ml)
    }
  }

  // Exactly those readings are saved with it, and nothing else is written.
  claim never uses db.Db.write except [workup.change_runs, Tx.insert_all_into]
  claim if succeeds { Tx.insert_all_into<SavedReading> returned _ }
  claim before Tx.insert_all_into<SavedReading>(_, _, rows) {
    rows.map(row => row.reading) == new.readings
      and every row in rows { row.sample_id == id and row.run_number == new.number }
  }

  // They're saved only if no included run has them, which is asked while the sample is locked.
  claim before run_with_readings(_, _, _, _) { workup.change_runs returned _ }
  claim before Tx.insert_all_into<SavedReading>(_, _, _) {
    included_twin(_, id, new.readings) returned none
  }

  // Only someone who may exclude a run can bring it back.
  claim before Tx.insert_all_into<SavedReading>(_, _, _) {
    uploader.may_undo_exclusion or excluded_twin(_, id, new) returned none
  }

  (run, decision) = add_run(edit tx, id, new, uploader.account_id)
  refuse_repeat(edit tx, id, new, uploader)
  save_readings(edit tx, id, new)
  Created(Uploaded {
    number: new.number,
    endpoint_ml: run.endpoint_ml,
    mol_per_l: run.mol_per_l,
    decision,
  })
}

// Saves the run without its readings, and returns it with the sample's new decision.
fn add_run(edit tx: Tx, sample_id: Int, new: NewRun, uploaded_by: Int) -> (Run, Decision) {
  curve = Curve.from_readings(new.readings) else fail error.bad_request(
    "each reading's volume has to be greater than the last",
    code: "unordered_readings",
  )

  workup.change_runs(edit tx, sample_id, (runs, sample, now) => {
    // It's refused here only if its number is taken, as when it's sent twice, or its result is
    // impossible.
    claim fails
      == ((old runs).has(new.number)
        or (curve.endpoint(sample.least_slope_mv_per_ml) is some(endpoint)
          and sample.reaction.concentration(new.titrant_mol_per_l, endpoint, new.aliquot_ml)
            is none))

    // It adds one included run, and leaves the others alone.
    claim if succeeds {
      runs.get(new.number) is some(run) and run.exclusion_reason is none
    }

    claim every other: Int {
      other == new.number or runs.get(other) == (old runs).get(other)
    }

    if runs.has(new.number) {
      fail error.conflict("the sample already has a run with that number", code: "number_taken")
    }

    added = new.worked_out(curve, sample, uploaded_by, now)
    runs[new.number] = added
    added
  })
}

// Finds the run's endpoint and concentration. Fails with 400 if that's out of range.
fn NewRun.worked_out(self, curve: Curve, sample: Sample, uploaded_by: Int, now: Moment) -> Run {
  endpoint_ml = curve.endpoint(sample.least_slope_mv_per_ml)
  Run {
    titrant_mol_per_l: @titrant_mol_per_l,
    aliquot_ml: @aliquot_ml,
    endpoint_ml,
    mol_per_l: @concentration_at(endpoint_ml, sample.reaction),
    uploaded_by,
    uploaded_at: now,
  }
}

fn NewRun.concentration_at(self, endpoint: Volume?, reaction: Reaction) -> Concentration? {
  some(
    reaction.concentration(@titrant_mol_per_l, try endpoint, @aliquot_ml)
      else fail error.bad_request(
        "the result isn't between 1 nmol/L and 1000 mol/L, so check the titrant and the aliquot",
        code: "impossible_concentration",
      )
  )
}

// A run has a concentration exactly when it has an endpoint, and it follows from the run's own
// fields.
spec fn has_its_concentration(run: Run, reaction: Reaction) -> Bool {
  endpoint = run.endpoint_ml else return run.mol_per_l is none
  run.mol_per_l is not none
    and run.mol_per_l == reaction.concentration(run.titrant_mol_per_l, endpoint, run.aliquot_ml)
}

// These refusals come last, and need the sample's lock, so they follow `add_run` and roll it back.
// The new run has no readings yet, so it can't match itself.
fn refuse_repeat(edit tx: Tx, sample_id: Int, new: NewRun, uploader: Uploader) {
  if included_twin(edit tx, sample_id, new.readings) is some(number) {
    fail error.conflict("run {number} already has those readings", code: "same_readings")
  }

  if not uploader.may_undo_exclusion and excluded_twin(edit tx, sample_id, new) is some(number) {
    fail error.conflict(
      "run {number} was excluded with those readings, titrant and aliquot",
      code: "was_excluded",
    )
  }
}

fn included_twin(edit tx: Tx, sample_id: Int, readings: Readings) -> Int? {
  run_with_readings(edit tx, sample_id, readings, among: "exclusion_reason is null")
}

// With another titrant or aliquot, an upload puts a slip right, and isn't the same run.
fn excluded_twin(edit tx: Tx, sample_id: Int, new: NewRun) -> Int? {
  run_with_readings(edit tx, sample_id, new.readings, among: """
    exclusion_reason is not null
      and titrant_mol_per_l = {new.titrant_mol_per_l} and aliquot_ml = {new.aliquot_ml}
    """)
}

// Returns the lowest number of a run that has exactly these readings, which are in order of volume.
// Looking up the middle one first saves reading all of most runs.
fn run_with_readings(
  edit tx: Tx,
  sample_id: Int,
  readings: Readings,
  among: sql.Fragment<Run>,
) -> Int? {
  middle = readings[readings.size / 2]
  volumes = readings.map(reading => reading.volume_ml)
  potentials = readings.map(reading => reading.potential_mv)
  tx.one<Int>("""
    select number from {access.runs()}
    where sample_id = {sample_id} and ({among})
      and (select potential_mv = {middle.potential_mv} from reading
        where sample_id = run.sample_id and run_number = run.number
          and volume_ml = {middle.volume_ml})
      and (select array_agg(volume_ml order by volume_ml) = {volumes}::numeric[]
          and array_agg(potential_mv order by volume_ml) = {potentials}::numeric[]
        from reading where sample_id = run.sample_id and run_number = run.number)
    order by number limit 1
    """)
}

data SavedReading is Row { sample_id: Int, run_number: Int, reading: Reading }

fn save_readings(edit tx: Tx, sample_id: Int, new: NewRun) {
  rows = new.readings.map(reading => SavedReading { sample_id, run_number: new.number, reading })
  _ = tx.insert_all_into("reading", rows)
}

// ## Showing a run

data RunDetail is Json { number: Int, run: Flat<Run>, readings: List<Reading> }

fn show(_: AnyReader, edit tx: Tx, id: Int, number: Int) -> RunDetail {
  run = error.found(
    tx.one<Run>("select * from {access.runs()} where sample_id = {id} and number = {number}")
  )
  readings = tx.all<Reading>(
    "select * from reading where sample_id = {id} and run_number = {number} order by volume_ml"
  )
  RunDetail { number, run: Flat(run), readings }
}

// ## Excluding a run

data NewExclusion is Json { reason: NewReason }
data Excluded is Json { decision: Decision }

fn exclude(
  reviewer: Reviewer,
  edit tx: Tx,
  id: Int,
  number: Int,
  new: NewExclusion,
) -> Created<Excluded> {
  // The run that's named gets the reason that was sent.
  claim before workup.change_runs(_, sample_id, _) { sample_id == id }
  claim workup.change_runs.calls.size <= 1
  claim if succeeds { workup.apply_run_change returned _ }
  claim every workup.apply_run_change(saved, _, _) returned _ {
    saved.runs.get(number) is some(run) and run.exclusion_reason == some(new.reason)
  }

  excluded_by = reviewer.account_id
  (_, decision) = workup.change_runs(edit tx, id, (runs, _, now) => {
    // Any included run can be excluded, and no other run is added or changed.
    claim succeeds == ((old runs).get(number) is some(run) and run.exclusion_reason is none)
    claim every other: Int { other == number or runs.get(other) == (old runs).get(other) }

    edit run = runs.get(number) else fail error.not_found()
    if run.exclusion_reason is not none {
      fail error.conflict("that run is already excluded", code: "already_excluded")
    }

    run.exclusion_reason = new.reason
    run.excluded_by = excluded_by
    run.excluded_at = now
  })

  Created(Excluded { decision })
}

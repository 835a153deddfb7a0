// The routes that register samples and show them.
import error
import format { Flat }
import json { Json }
import sql { Row }
import server/db { Page, Tx }
import server/http { Created }
import server/owned
import server/verbs { Verbs }
import ./acceptance { Criteria, Decision, ReplicateCount, SpreadLimit, Status }
import ./access { Analyst, AnyReader, Bearer }
import ./chemistry { Moles, Reaction }
import ./corrections { NumberedCorrection }
import ./curve { LeastSlope }
import ./releases { NumberedRelease }
import ./saved_sample
import ./texts { Name, NewName }
import ./titration { Run }

pub fn add_routes(edit router: http.Router<Bearer>) {
  router.change("POST /samples", register)
  router.read("GET /samples", list)
  router.query("GET /samples/:id", show)
}

data NewSample is Json {
  code: NewName,
  analyte: NewName,
  analyte_moles: Moles = 1,
  titrant_moles: Moles = 1,
  required_replicates: ReplicateCount,
  spread_limit_percent: SpreadLimit,
  least_slope_mv_per_ml: LeastSlope = 0,
}

data Registered is Json, Row { id: Int }

fn register(_: Analyst, edit tx: Tx, new: NewSample) -> Created<Registered> {
  Created(
    tx.execute_one<Registered>("""
      insert into sample (code, analyte, analyte_moles, titrant_moles,
        required_replicates, spread_limit_percent, least_slope_mv_per_ml)
      values ({new.code}, {new.analyte}, {new.analyte_moles}, {new.titrant_moles},
        {new.required_replicates}, {new.spread_limit_percent}, {new.least_slope_mv_per_ml})
      on conflict (code) do nothing returning id
      """)
      else fail saved_sample.code_taken()
  )
}

data SampleView is Json, Row {
  id: Int,
  code: Name,
  analyte: Name,
  reaction: Flat<Reaction>,
  criteria: Flat<Criteria>,
  least_slope_mv_per_ml: LeastSlope,
  decision: Decision,
  decided_at: Moment,
  released: Bool,
}

// At most one of a sample's releases stands, so the join repeats no sample.
fn views() -> sql.Rows<SampleView> {
  """
    select sample.*, release.sample_id is not null as released
    from sample left join {access.releases()}
      on release.sample_id = sample.id and release.withdrawn_at is null
    """
}

data Filter is http.Query { code: Text? = none, status: Status? = none, released: Bool? = none }

fn list(_: AnyReader, filter: Filter, paging: owned.Wanted<100>) -> Page<SampleView> {
  var rows = views()
  if filter.code is some(code) { rows = rows.where("code = {code}") }
  if filter.status is some(status) { rows = rows.where("status = {status}") }
  if filter.released is some(released) { rows = rows.where("released = {released}") }
  db.page<SampleView>(rows, "id", paging.page())
}

data NumberedRun is Json, Row { number: Int, run: Flat<Run> }

data SampleDetail is Json {
  sample: Flat<SampleView>,
  agreeing_runs: List<Int>,
  runs: List<NumberedRun>,
  releases: List<NumberedRelease>,
  corrections: List<NumberedCorrection>,
}

fn show(_: AnyReader, edit tx: Tx, id: Int) -> SampleDetail {
  sample = error.found(tx.one<SampleView>("select * from {views()} where id = {id}"))
  runs = tx.all<NumberedRun>("select * from {access.runs()} where sample_id = {id} order by number")
  agreeing_runs = acceptance.agreeing_runs(
    Map.of(runs, each => (each.number, each.run.value)),
    sample.criteria.value.spread_limit_percent,
  )

  releases = tx.all<NumberedRelease>(
    "select * from {access.releases()} where sample_id = {id} order by number"
  )
  corrections = tx.all<NumberedCorrection>(
    "select * from {access.corrections()} where sample_id = {id} order by number"
  )
  SampleDetail { sample: Flat(sample), agreeing_runs, runs, releases, corrections }
}

// The sheets for certificates of analysis: a day's accepted results, and its releases.
import csv
import error
import settings
import sql { Row }
import time { Date }
import zone { Zone }
import server/db
import server/http
import server/sheets
import server/verbs { Verbs }
import ./acceptance { SpreadLimit }
import ./access { Bearer, SupervisingReader }
import ./chemistry { Concentration }

pub fn add_routes(edit router: http.Router<Bearer>) {
  router.read("GET /results.csv", export_results)
  router.read("GET /releases.csv", export_releases)
}

data Wanted is http.Query { day: Date }

// When the day begins in the lab's time zone, and when the next one does.
fn Wanted.bounds(self) -> (Moment, Moment) {
  lab_zone = settings.Given<Zone>.get()
  next_day = @day.plus_days(1) else fail error.bad_request("that day is out of range")
  (lab_zone.start_of_day(@day), lab_zone.start_of_day(next_day))
}

fn download<R: csv.Csv + Row + Owned>(name: Str, query: sql.Statement<R>) -> http.Response {
  var sheet = csv.Writer.for_people(',')
  sheet.write_header<R>()
  db.each_batch(query, (rows: List<R>) => {
    for each in rows {
      sheet.write_record(each) catch _ { panic("the header was written for this record") }
    }
  })

  sheets.download(name, sheet)
}

data AcceptedResult is csv.Csv, Row {
  code: Text,
  analyte: Text,
  reported_mol_per_l: Concentration,
  agreeing_replicates: Int,
  required_replicates: Int,
  spread_limit_percent: SpreadLimit,
  decided_at: Moment,
}

// A result belongs to the day, in the lab's time zone, on which its decision last changed.
fn export_results(_: SupervisingReader, wanted: Wanted) -> http.Response {
  (from, until) = wanted.bounds()
  download<AcceptedResult>(
    "results-{wanted.day}.csv",
    """
      select code, analyte, reported_mol_per_l, agreeing_replicates, required_replicates,
        spread_limit_percent, decided_at
      from sample
      where status = 'accepted' and reported_mol_per_l is not null
        and decided_at >= {from} and decided_at < {until}
      order by decided_at, id
      """,
  )
}

data ReleaseEvent is csv.Csv, Row {
  event: Text,
  code: Text,
  analyte: Text,
  release_number: Int,
  reported_mol_per_l: Concentration,
  agreeing_count: Int,
  left_out_count: Int,
  excluded_count: Int,
  account_id: Int,
  account_name: Text,
  at: Moment,
  remark: Text?,
}

// A row is the same whenever it's exported. The code and the analyte are those that were released,
// which the next correction keeps if there is one, and the other columns are final.
fn export_releases(supervisor: SupervisingReader, wanted: Wanted) -> http.Response {
  (from, until) = wanted.bounds()
  download<ReleaseEvent>(
    "releases-{wanted.day}.csv",
    """
      select event, coalesce(old_code, sample.code) as code,
        coalesce(old_analyte, sample.analyte) as analyte, release_number, release.reported_mol_per_l,
        jsonb_array_length(agreeing_runs) as agreeing_count,
        jsonb_array_length(left_out_runs) as left_out_count,
        jsonb_array_length(excluded_runs) as excluded_count,
        account_id, account_name, at, remark
      from {access.release_events(supervisor)}
        join {access.releases()}
          on release.sample_id = release_event.sample_id and release.number = release_number
        join sample on sample.id = release.sample_id
        left join {access.corrections()}
          on correction.sample_id = sample.id and correction.number = corrections_before + 1
      where at >= {from} and at < {until}
      order by release_event.id
      """,
  )
}

// The day's accepted results, as a sheet for certificates of analysis.
import csv
import error
import settings
import sql { Row }
import time { Date }
import zone { Zone }
import server/db
import server/http
import server/sheets
import server/verbs { Verbs }
import ./acceptance { SpreadLimit }
import ./access { Bearer, SupervisingReader }
import ./chemistry { Concentration }

pub fn add_routes(edit router: http.Router<Bearer>) { router.read("GET /results.csv", export_day) }

data Wanted is http.Query { day: Date }

data AcceptedResult is csv.Csv, Row {
  code: Text,
  analyte: Text,
  reported_mol_per_l: Concentration,
  agreeing_replicates: Int,
  required_replicates: Int,
  spread_limit_percent: SpreadLimit,
  decided_at: Moment,
}

// A result belongs to the day, in the lab's time zone, on which its decision last changed.
fn export_day(_: SupervisingReader, wanted: Wanted) -> http.Response {
  lab_zone = settings.Given<Zone>.get()
  next_day = wanted.day.plus_days(1) else fail error.bad_request("that day is out of range")
  (from, until) = (lab_zone.start_of_day(wanted.day), lab_zone.start_of_day(next_day))

  var sheet = csv.Writer.for_people(',')
  sheet.write_header<AcceptedResult>()
  db.each_batch(
    """
      select code, analyte, reported_mol_per_l, agreeing_replicates, required_replicates,
        spread_limit_percent, decided_at
      from sample
      where status = 'accepted' and reported_mol_per_l is not null
        and decided_at >= {from} and decided_at < {until}
      order by decided_at, id
      """,
    (results: List<AcceptedResult>) => {
      for each in results {
        sheet.write_record(each) catch _ { panic("the header was written for this record") }
      }
    },
  )

  sheets.download("results-{wanted.day}.csv", sheet)
}

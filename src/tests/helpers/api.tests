// A helper for each route, and for reading its reply.
import csv
import json
import time
import server/scenarios { Reply, TestClient, as_user }
import /src/access { Role }
import /src/curve { Reading }
import /src/main { admin_token }

// ## Callers

pub fn with_token(name: Str, token: Str) -> TestClient {
  as_user(name).with_header("authorization", "Bearer {token}")
}

pub fn admin() -> TestClient { with_token("admin", admin_token) }

pub fn hire(name: Str, role: Role) -> TestClient {
  id = add_account(admin(), name, role).int_at("id")
  with_token(name, replace_token(admin(), id).text_at("token"))
}

pub fn keyed(client: TestClient, key: Str) -> TestClient {
  client.with_header("idempotency-key", key)
}

// ## Changes

pub fn add_account(client: TestClient, name: Str, role: Role) -> Reply {
  client.post("/accounts", json.object().text("name", name).text("role", role.name).finish())
}

pub fn replace_token(client: TestClient, id: Int) -> Reply {
  client.post("/accounts/{id}/token", "")
}

// The numbers are sent as they're spelled, so that a test can send one that isn't valid.
pub fn register(
  client: TestClient,
  code: Str,
  required: Int = 2,
  limit: Str = "1",
  analyte: Str = "chloride",
  least_slope: Str? = none,
  moles: (Int, Int)? = none,
) -> Reply {
  var rest = ""
  if least_slope is some(slope) { rest += ", \"least_slope_mv_per_ml\": {slope}" }
  if moles is some((of_analyte, of_titrant)) {
    rest += ", \"analyte_moles\": {of_analyte}, \"titrant_moles\": {of_titrant}"
  }

  client.post(
    "/samples",
    """
      \{"code": {json.quote(code)}, "analyte": {json.quote(analyte)},
        "required_replicates": {required}, "spread_limit_percent": {limit}{rest}}
      """,
  )
}

pub fn send_run(
  client: TestClient,
  id: Int,
  number: Int,
  readings: List<Reading>,
  aliquot: Str = "25",
  titrant: Str = "0.1",
) -> Reply {
  client.post(
    "/samples/{id}/runs",
    """
      \{"number": {number}, "titrant_mol_per_l": {titrant}, "aliquot_ml": {aliquot},
        "readings": {json.encode(readings)}}
      """,
  )
}

// Returns the run's endpoint and concentration, as JSON.
pub fn titrate(id: Int, number: Int, readings: List<Reading>, aliquot: Str = "25") -> (Text, Text) {
  reply = send_run(admin(), id, number, readings, aliquot)
  expect reply.status() == 201
  (reply.json_at("endpoint_ml"), reply.json_at("mol_per_l"))
}

pub fn exclude(client: TestClient, id: Int, number: Int, reason: Str = "air bubble") -> Reply {
  body = json.object().text("reason", reason).finish()
  client.post("/samples/{id}/runs/{number}/exclusion", body)
}

// The default value and runs are those of a sample with an `agreeing_pair`.
pub fn release(
  client: TestClient,
  id: Int,
  value: Str = "0.1002",
  runs: List<Int> = [1, 2],
  note: Str? = none,
) -> Reply {
  rest = if note is some(text) { ", \"note\": {json.quote(text)}" } else { "" }
  client.post(
    "/samples/{id}/releases",
    "\{\"reported_mol_per_l\": {value}, \"agreeing_runs\": {json.encode(runs)}{rest}}",
  )
}

pub fn withdraw(
  client: TestClient,
  id: Int,
  number: Int,
  reason: Str = "third run requested",
) -> Reply {
  body = json.object().text("reason", reason).finish()
  client.post("/samples/{id}/releases/{number}/withdrawal", body)
}

pub fn correct(
  client: TestClient,
  id: Int,
  code: Str,
  analyte: Str = "chloride",
  reason: Str = "digits swapped",
) -> Reply {
  body = json.object().text("code", code).text("analyte", analyte).text("reason", reason).finish()
  client.post("/samples/{id}/corrections", body)
}

// ## Replies

pub fn is_conflict(reply: Reply, code: Str) -> Bool {
  reply.status() == 409 and reply.text_at("code") == code
}

pub fn is_same_as(reply: Reply, number: Int) -> Bool {
  is_conflict(reply, "same_readings")
    and reply.text_at("error") == "run {number} already has those readings"
}

pub fn was_excluded_as(reply: Reply, number: Int) -> Bool {
  is_conflict(reply, "was_excluded")
    and reply.text_at("error")
      == "run {number} was excluded with those readings, titrant and aliquot"
}

pub fn moment(text: Str) -> Moment { time.parse(text) else panic("it's a timestamp") }

pub fn listed_codes(query: Str) -> List<Text> {
  reply = admin().get("/samples?{query}")
  List.filled_by(reply.int_at("items.size"), at => reply.text_at("items.{at}.code"))
}

pub fn decision_of(id: Int) -> Text { admin().get("/samples/{id}").json_at("decision") }

// These three give a decision's JSON, from its number of agreeing replicates.
pub fn accepted(count: Int, mean: Str) -> Text { decision_json("accepted", count, mean) }
pub fn too_few(count: Int) -> Text { decision_json("too_few_replicates", count, "null") }
pub fn disagreeing(count: Int) -> Text { decision_json("disagreeing", count, "null") }

fn decision_json(status: Str, count: Int, value: Str) -> Text {
  "\{\"status\":\"{status}\",\"agreeing_replicates\":{count},\"reported_mol_per_l\":{value}}"
}

// ## Sheets

pub data Line { code: Text, analyte: Text, reported_mol_per_l: Text, agreeing_replicates: Int }
Line is csv.Csv

pub fn exported(day: Str) -> List<Line> {
  reply = admin().get("/results.csv?day={day}")
  expect reply.status() == 200
  csv.decode<Line>(reply.body, ',')
}

pub fn exported_codes(day: Str) -> List<Text> { exported(day).map(line => line.code) }

// The sheet's lines, after its header.
pub fn release_lines(day: Str) -> List<Text> {
  reply = admin().get("/releases.csv?day={day}")
  expect reply.status() == 200
  lines = reply.body.trim_prefix("\u{feff}").lines().map(line => copy line)
  expect lines[0]
    == "event,code,analyte,release_number,reported_mol_per_l,agreeing_count,left_out_count,"
      + "excluded_count,account_id,account_name,at,remark"
  copy lines[1..]
}

pub data Event is csv.Csv {
  event: Text,
  code: Text,
  analyte: Text,
  release_number: Int,
  account_name: Text,
  at: Text,
  remark: Text,
}

pub fn events(day: Str) -> List<Event> {
  csv.decode<Event>(admin().get("/releases.csv?day={day}").body, ',')
}

pub fn event_names(day: Str) -> List<Text> {
  events(day).map(row => "{row.event} {row.code} {row.release_number}")
}

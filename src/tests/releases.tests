// Releasing a result, and withdrawing a release.
import json
import tasks
import /src/curve { Milliliters, Millivolts }
import /src/main { with_server }
import ./decisions { FewRuns, Nanomoles, model_decision }
import ./helpers/api {
  accepted, admin, decision_of, disagreeing, event_names, exclude, hire, is_conflict, keyed,
  release, send_run, withdraw,
}
import ./helpers/fixtures {
  agreeing_pair, new_sample, raised, readings_around, readings_of_run, run_at, scattered_sample,
  straight_run,
}
import ./helpers/scene { after, count_rows, everything_saved, hold_samples, skip }

with main

test "a supervisor releases an accepted result, once" {
  with_server(() => {
    (ann, rex, qa) = (hire("ann", :analyst), hire("rex", :reviewer), hire("QA one", :supervisor))
    id = new_sample(ann, "LOT-1", [25])
    expect is_conflict(release(qa, id, "0.1", [1]), "not_accepted")
    expect run_at(ann, id, 2, 25.1).json_at("decision") == accepted(2, "0.100200000")
    before = ann.get("/samples/{id}")
    expect before.json_at("releases") == "[]"

    skip(1h)
    for client in [ann, rex] { expect release(client, id, runs: [2, 1]).status() == 403 }
    expect release(qa, id + 1).status() == 404
    retrying = keyed(qa, "sign")
    first = release(retrying, id, runs: [2, 1])
    released_at = first.text_at("released_at")
    expect first.status() == 201 and released_at.starts_with("2027-03-01T10:0")
    expect first.body
      == `{"number":1,"reported_mol_per_l":0.100200000,"agreeing_runs":[1,2],"left_out_runs":[],`
        + `"excluded_runs":[],"note":null,"released_by":4,"released_at":`
        + json.quote(released_at)
        + `,"withdrawal_reason":null,"withdrawn_by":null,"withdrawn_at":null}`

    expect is_conflict(release(qa, id, runs: [2, 1]), "already_released")
    again = release(retrying, id, runs: [2, 1])
    expect again.status() == 201 and again.body == first.body

    shown = ann.get("/samples/{id}")
    expect shown.json_at("releases") == "[{first.body}]"
    for field in ["decision", "decided_at"] { expect shown.json_at(field) == before.json_at(field) }
  })
}

test "a release needs exactly the sample's value and runs" {
  with_server(() => {
    id = new_sample(hire("ann", :analyst), "A", agreeing_pair)
    for value in ["0.100200001", "0.100199999", "0", "-0.1002"] {
      expect is_conflict(release(admin(), id, value), "result_changed")
    }

    wrong: List<List<Int>> = [[], [1], [1, 1], [1, 2, 2], [1, 2, 3], [0, 201]]
    for runs in wrong {
      expect is_conflict(release(admin(), id, runs: runs), "result_changed")
    }

    expect release(admin(), id, "0.1002000001").status() == 400
    expect count_rows("select * from release") == 0
    expect release(admin(), id, "0.100200000").status() == 201
  })
}

test "a release that leaves a run out needs a note" {
  with_server(() => {
    (ann, qa) = (hire("ann", :analyst), hire("QA one", :supervisor))
    id = scattered_sample(ann, "A")
    expect is_conflict(release(qa, id, "0.08002", [3, 4]), "note_needed")
    for note in ["", " \n", "é".repeat(2001)] {
      expect release(qa, id, "0.08002", [3, 4], note).status() == 400
    }

    retrying = keyed(qa, "sign")
    noted = release(retrying, id, "0.08002", [3, 4], "=see deviation 12")
    expect noted.status() == 201 and noted.text_at("note") == "=see deviation 12"
    expect noted.json_at("left_out_runs") == "[1,2,5,6,7]"
      and noted.json_at("excluded_runs") == "[8]"
    expect release(retrying, id, "0.08002", [3, 4], "=see deviation 12").body == noted.body

    // A run with no endpoint is enough.
    other = new_sample(ann, "B", agreeing_pair)
    _ = straight_run(ann, other, 3)
    expect is_conflict(release(qa, other), "note_needed")
    expect release(qa, other, note: "é".repeat(2000)).json_at("left_out_runs") == "[3]"
  })
}

test "a release needs a note for a stray that an exclusion has left in the minority" {
  with_server(() => {
    id = new_sample(hire("ann", :analyst), "A", [24.6, 25, 25.1, 25.5])
    expect decision_of(id) == disagreeing(2)
    expect exclude(hire("rex", :reviewer), id, 4).json_at("decision") == accepted(2, "0.100200000")
    expect admin().get("/samples/{id}").json_at("agreeing_runs") == "[2,3]"

    expect is_conflict(release(admin(), id, runs: [2, 3]), "note_needed")
    noted = release(admin(), id, runs: [2, 3], note: "run 1 is a stray")
    expect noted.status() == 201
    expect noted.json_at("left_out_runs") == "[1]" and noted.json_at("excluded_runs") == "[4]"
  })
}

test "a release gets the first refusal that applies" {
  with_server(() => {
    (ann, qa) = (hire("ann", :analyst), hire("QA one", :supervisor))
    id = new_sample(qa, "A", [25])
    _ = straight_run(admin(), id, 3)
    expect is_conflict(release(qa, id, "1"), "not_accepted")
    _ = run_at(ann, id, 2, 25.1)
    expect is_conflict(release(qa, id, "1"), "result_changed")
    expect is_conflict(release(qa, id), "own_runs")

    // The admin's own run is left out, so it doesn't stop them.
    expect is_conflict(release(admin(), id), "note_needed")
    expect release(admin(), id, note: "no jump").status() == 201
    expect is_conflict(release(qa, id, "1"), "already_released")
  })
}

test "of eight releases at once, just one is saved" {
  with_server(() => {
    id = new_sample(hire("ann", :analyst), "A", agreeing_pair)
    replies = tasks.map_index(8, _ => release(admin(), id))
    expect replies.count(reply => reply.status() == 201) == 1
    expect replies.count(reply => is_conflict(reply, "already_released")) == 7
  })
}

test "a released sample takes no upload or exclusion" {
  with_server(() => {
    ann = hire("ann", :analyst)
    (id, retrying) = (new_sample(ann, "LOT-1", [25]), keyed(ann, "up"))
    second = run_at(retrying, id, 2, 25.1)
    expect release(admin(), id).status() == 201
    saved = everything_saved()

    first_readings = readings_of_run(1, 25)
    expect is_conflict(run_at(ann, id, 3, 25.2), "released")
    expect is_conflict(send_run(ann, id, 3, first_readings), "released")
    expect is_conflict(straight_run(ann, id, 3), "released")
    expect is_conflict(exclude(admin(), id, 1), "released")

    // The other refusals come first, and so does a retry's first reply.
    expect is_conflict(run_at(ann, id, 2, 25.2), "number_taken")
    expect send_run(ann, id, 3, first_readings.reversed()).text_at("code") == "unordered_readings"
    expect send_run(ann, id, 3, first_readings, "0.0001").text_at("code")
      == "impossible_concentration"
    expect exclude(admin(), id, 9).status() == 404 and exclude(ann, id, 1).status() == 403
    again = run_at(retrying, id, 2, 25.1)
    expect again.status() == 201 and again.body == second.body
    expect everything_saved() == saved

    // Another sample is free until its own release.
    other = scattered_sample(ann, "LOT-2")
    expect release(admin(), other, "0.08002", [3, 4], "scatter").status() == 201
    expect is_conflict(exclude(admin(), other, 8), "already_excluded")
  })
}

test "of a release and an upload at once, just the first to get its turn is saved" {
  (release_delay, upload_delay) = each((100ms, 100ms), (100ms, 200ms), (200ms, 100ms))
  with_server(() => {
    ann = hire("ann", :analyst)
    id = new_sample(ann, "A", agreeing_pair)
    (_, released, uploaded) = tasks.all(
      () => hold_samples(1s),
      () => after(release_delay, () => release(admin(), id)),
      () => after(upload_delay, () => run_at(ann, id, 3, 25.2)),
    )

    if released.status() == 201 {
      expect is_conflict(uploaded, "released") and decision_of(id) == accepted(2, "0.100200000")
    } else {
      expect is_conflict(released, "result_changed") and uploaded.status() == 201
      expect count_rows("select * from release") == 0
    }
  })
}

// ## Withdrawals

test "a withdrawn release is kept, and its sample may change and be released again" {
  with_server(() => {
    (ann, rex, qa) = (hire("ann", :analyst), hire("rex", :reviewer), hire("QA one", :supervisor))
    id = new_sample(ann, "LOT-1", agreeing_pair)
    first = release(qa, id, runs: [2, 1])
    decided_at = ann.get("/samples/{id}").text_at("decided_at")

    skip(24h)
    for client in [ann, rex] { expect withdraw(client, id, 1).status() == 403 }
    for reason in ["", " \n", "é".repeat(2001)] {
      expect withdraw(qa, id, 1, reason).status() == 400
    }

    withdrawn = withdraw(qa, id, 1)
    expect withdrawn.status() == 201
      and withdrawn.text_at("withdrawal_reason") == "third run requested"
    expect withdrawn.int_at("withdrawn_by") == 4
      and withdrawn.text_at("withdrawn_at").starts_with("2027-03-02T09:0")
    expect withdrawn.body.cut_text("withdrawal_reason").0
      == first.body.cut_text("withdrawal_reason").0
    expect withdraw(qa, id, 2).status() == 404 and withdraw(qa, id + 1, 1).status() == 404
    expect ann.get("/samples/{id}").text_at("decided_at") == decided_at

    expect run_at(ann, id, 3, 25.2).json_at("decision") == accepted(3, "0.100400000")
    expect is_conflict(release(qa, id, "0.1002", [1, 2, 3]), "result_changed")
    expect is_conflict(release(qa, id, "0.1004", [1, 2]), "result_changed")
    second = release(qa, id, "0.1004", [1, 2, 3])
    expect second.status() == 201 and second.int_at("number") == 2
    expect is_conflict(withdraw(qa, id, 1, "another reason"), "already_withdrawn")
    expect is_conflict(run_at(ann, id, 4, 25.1), "released")
    expect ann.get("/samples/{id}").json_at("releases") == "[{withdrawn.body},{second.body}]"
  })
}

test "a supervisor can't release their own run, but may withdraw another's release of it" {
  with_server(() => {
    (ann, qa, sue) = (hire("ann", :analyst), hire("QA one", :supervisor), hire("sue", :supervisor))
    id = new_sample(ann, "A", [25])
    _ = run_at(qa, id, 2, 25.1)
    expect is_conflict(release(qa, id), "own_runs")
    expect release(sue, id).status() == 201

    withdrawn = withdraw(qa, id, 1)
    expect withdrawn.int_at("released_by") == 4 and withdrawn.int_at("withdrawn_by") == 3
    expect exclude(qa, id, 2).status() == 201 and run_at(ann, id, 3, 25.2).status() == 201
    second = release(qa, id, "0.1004", [1, 3])
    expect second.status() == 201 and second.int_at("number") == 2
    expect second.json_at("excluded_runs") == "[2]" and second.json_at("note") == "null"
  })
}

test "the first withdrawal stands, even if several come at once" {
  with_server(() => {
    id = new_sample(hire("ann", :analyst), "A", agreeing_pair)
    _ = release(admin(), id)
    replies = tasks.map_index(4, i => withdraw(admin(), id, 1, "reason {i}"))
    expect replies.count(reply => is_conflict(reply, "already_withdrawn")) == 3
    expect replies.find_where(reply => reply.status() == 201) is some(i)
      and admin().get("/samples/{id}").text_at("releases.0.withdrawal_reason") == "reason {i}"
  })
}

// ## Against a plain model

// Two supervisors do all of these. A run takes the lowest free number.
type Person = Int where 0 <= it <= 1
type FewReleases = Int where 1 <= it <= 3
type Slip = nothing | other_value | one_more_run

type Step =
  | add(Person, Nanomoles?)
  | exclude(FewRuns)
  | release(Person, Slip, Bool)
  | withdraw(Person, FewReleases)

type Steps = List<Step> where 6 <= it.size <= 14

type ModelRun { by: Person, value: Int?, is_excluded: Bool = false }

// The lists are the agreeing, the left-out and the excluded runs.
type ModelRelease { value: Text, lists: List<List<Int>>, stands: Bool = true }

// Returns how each step ended, as a status or a conflict's code.
fn compare_releases_with_model(steps: [Step]) -> List<Text> {
  people = [hire("sue", :supervisor), hire("sam", :supervisor)]
  id = new_sample(admin(), "A", required: 1, limit: "2")
  var runs = Map<Int, ModelRun>()
  var made = List<ModelRelease>()
  var rows = List<Text>()
  var endings = List<Text>()
  for step in steps {
    is_released = made.any(each => each.stands)
    (reply, wanted) = match step {
      :add(by, value) => {
        (number, whole) = (runs.size + 1, readings_around(Milliliters(value else 25)))
        readings = raised(if value is none { whole[..3] } else { whole[..] }, Millivolts(number))
        if not is_released { runs[number] = ModelRun { by, value } }
        (
          send_run(people[by], id, number, readings, "1", "0.000000001"),
          if is_released { "released" } else { "201" },
        )
      }
      :exclude(number) => {
        ending = if not runs.has(number) {
          "404"
        } else if runs[number].is_excluded {
          "already_excluded"
        } else if is_released {
          "released"
        } else {
          "201"
        }

        if ending == "201" { runs[number].is_excluded = true }
        (exclude(people[0], id, number), ending)
      }
      :release(by, slip, has_note) => {
        (next, is_accepted) = model_release(runs)
        (agreeing, left_out) = (next.lists[0], next.lists[1])
        value = if slip is :other_value { "1" } else { next.value }
        sent = if slip is :one_more_run { agreeing + [runs.size] } else { agreeing.reversed() }
        ending = if is_released {
          "already_released"
        } else if not is_accepted {
          "not_accepted"
        } else if slip is not :nothing {
          "result_changed"
        } else if agreeing.any(number => runs[number].by == by) {
          "own_runs"
        } else if not has_note and not left_out.is_empty() {
          "note_needed"
        } else {
          "201"
        }

        if ending == "201" {
          made.push(next)
          rows.push("released A {made.size}")
        }

        (release(people[by], id, value, sent, if has_note { "seen" } else { none }), ending)
      }
      :withdraw(by, number) => {
        ending = if number > made.size {
          "404"
        } else if made[number - 1].stands {
          "201"
        } else {
          "already_withdrawn"
        }

        if ending == "201" {
          made[number - 1].stands = false
          rows.push("withdrawn A {number}")
        }

        (withdraw(people[by], id, number), ending)
      }
    }

    expect wanted == if reply.status() == 409 { reply.text_at("code") } else { "{reply.status()}" }
    endings.push(wanted)

    shown = admin().get("/samples/{id}")
    expect shown.json_at("released") == "{made.any(each => each.stands)}"
    expect shown.int_at("runs.size") == runs.size and shown.int_at("releases.size") == made.size
    for at, each in made {
      expect shown.json_at("releases.{at}.reported_mol_per_l") == each.value
      expect ["agreeing", "left_out", "excluded"].map(
        kind => shown.json_at("releases.{at}.{kind}_runs")
      ) == each.lists.map(list => json.encode(list))
      expect (shown.json_at("releases.{at}.withdrawn_at") == "null") == each.stands
    }
  }

  expect event_names("2027-03-01") == rows
  endings
}

// Returns what a release of these runs would hold, and whether they're accepted.
fn model_release(runs: Map<Int, ModelRun>) -> (ModelRelease, Bool) {
  var values = Map<Int, Int>()
  for number, run in runs {
    if not run.is_excluded and run.value is some(value) { values[number] = value }
  }

  (agreeing, decision) = model_decision(values, 1, 2)
  excluded = runs.keys().filter(number => runs[number].is_excluded)
  left_out = runs.keys().filter(number => not (agreeing + excluded).has(number))
  value = json.parse(decision).at("reported_mol_per_l").json()
  is_accepted = value != "null"
  (
    ModelRelease {
      value: if is_accepted { value } else { "1" },
      lists: [agreeing, left_out, excluded],
    },
    is_accepted,
  )
}

test "the server releases and withdraws as a plain model does" (steps: Steps) {
  set_time_limit(5m)
  with_server(() => { _ = compare_releases_with_model([Step.add(0, 100)] + steps) })
}

test "the server meets each of the model's refusals, and releases three times" {
  cases: List<(Step, Text)> = [
    (:release(1, :nothing, false), "not_accepted"),
    (:add(0, 100), "201"),
    (:release(0, :nothing, false), "own_runs"),
    (:release(1, :one_more_run, false), "result_changed"),
    (:release(1, :nothing, false), "201"),
    (:add(1, none), "released"),
    (:withdraw(0, 1), "201"),
    (:add(1, none), "201"),
    (:release(1, :nothing, false), "note_needed"),
    (:release(1, :nothing, true), "201"),
    (:release(1, :other_value, true), "already_released"),
    (:exclude(2), "released"),
    (:withdraw(0, 1), "already_withdrawn"),
    (:withdraw(0, 3), "404"),
    (:withdraw(1, 2), "201"),
    (:exclude(2), "201"),
    (:release(1, :nothing, false), "201"),
    (:exclude(2), "already_excluded"),
  ]
  with_server(() => {
    expect compare_releases_with_model(cases.map(each => each.0)) == cases.map(each => each.1)
  })
}

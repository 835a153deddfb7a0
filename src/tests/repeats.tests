// A run that is sent again, whether the first is included or has been excluded.
import json
import tasks
import server/scenarios { anonymous }
import /src/access { Role }
import /src/main { with_server }
import ./helpers/api {
  accepted, admin, decision_of, exclude, hire, is_conflict, is_same_as, keyed, release, send_run,
  titrate, too_few, was_excluded_as, withdraw,
}
import ./helpers/fixtures { agreeing_pair, curve_a, new_sample, points, readings_of_run, run_at }
import ./helpers/scene { after, count_rows, everything_saved, hold_samples }

with main

test "a run that's sent twice counts once" {
  with_server(() => {
    id = new_sample(admin(), "A")
    statuses = tasks.map_index(2, _ => run_at(admin(), id, 1, 25).status())
    expect statuses.sorted() == [201, 409]
    expect run_at(admin(), id, 1, 26).status() == 409
    expect count_rows("select * from run where endpoint_ml = 25") == 1
    expect count_rows("select * from reading") == 4
  })
}

// ## The readings of an included run

test "one file can't be uploaded as two runs of a sample" {
  with_server(() => {
    (id, a) = (new_sample(admin(), "A"), points(curve_a))
    _ = titrate(id, 1, a)
    expect send_run(admin(), id, 1, a).text_at("code") == "number_taken"

    respelled = `{"number": 2, "titrant_mol_per_l": 0.1, "aliquot_ml": 20, "readings": [{"volume_ml": 24.20, "potential_mv": 194}, {"volume_ml": 24.3, "potential_mv": 233}, {"volume_ml": 24.4, "potential_mv": 316}, {"volume_ml": 24.5, "potential_mv": 340}]}`
    expect is_same_as(admin().post("/samples/{id}/runs", respelled), 1)
    expect count_rows("select * from run") == 1 and count_rows("select * from reading") == 4
    expect decision_of(id) == too_few(1)

    _ = titrate(id, 2, points("24.2:194 24.3:233 24.4:316 24.5:340.001"))
    expect decision_of(id) == accepted(2, "0.097370800")
    _ = titrate(new_sample(admin(), "B"), 1, a)
  })
}

test "the other refusals come before the same readings, and so does a retry's first reply" {
  with_server(() => {
    (id, a) = (new_sample(admin(), "A"), points(curve_a))
    retrying = keyed(admin(), "up")
    first = send_run(retrying, id, 1, a)
    again = send_run(retrying, id, 1, a)
    expect first.status() == 201 and again.status() == 201 and again.body == first.body

    expect send_run(anonymous(), id, 2, a).status() == 401
    expect send_run(admin(), id, 201, a).status() == 400
    expect send_run(admin(), id, 2, a.reversed()).text_at("code") == "unordered_readings"
    expect send_run(admin(), id, 2, a, "0.0001").text_at("code") == "impossible_concentration"
    expect is_same_as(send_run(admin(), id, 2, a, titrant: "0.2"), 1)
  })
}

test "of eight uploads of one file at once, just one is saved" {
  with_server(() => {
    id = new_sample(admin(), "A")
    replies = tasks.map_index(8, at => send_run(admin(), id, at + 1, points(curve_a)))
    saved = admin().get("/samples/{id}").int_at("runs.0.number")
    expect replies.count(reply => reply.status() == 201) == 1
    expect replies.count(reply => is_same_as(reply, saved)) == 7
    expect decision_of(id) == too_few(1)
  })
}

// Each of these is nearly the first, and no two are the same.
table File      | readings: Str {
  whole         | "1:0 2:5 3:50 4:55"
  cut_short     | "1:0 2:5 3:50"
  begun_late    | "2:5 3:50 4:55"
  continued     | "1:0 2:5 3:50 4:55 5:56"
  other_volume  | "1:0 2.0001:5 3:50 4:55"
  other_reading | "1:0 2:5 3:50.001 4:55"
  swapped       | "1:0 2:50 3:5 4:55"
}

type EarlyRun = Int where 1 <= it <= 6
type Files = List<File> where 1 <= it.size <= 4

// An earlier run may be excluded, and then some files are uploaded at once.
type Round { is_second_sample: Bool, excluded: EarlyRun?, files: Files }

// A plain run draws only a few of these, so each is long enough to repeat a file.
type Rounds = List<Round> where 5 <= it.size <= 8

fn compare_files_with_model(rounds: [Round]) {
  ids = [new_sample(admin(), "A"), new_sample(admin(), "B")]
  var included: List<Map<File, Int>> = [Map(), Map()], sent = 0
  for round in rounds {
    at = if round.is_second_sample { 1 } else { 0 }
    (id, first) = (ids[at], sent + 1)
    if round.excluded is some(excluded) and exclude(admin(), id, excluded).status() == 201 {
      included[at].retain((_, number) => number != excluded)
    }

    replies = tasks.map_index(round.files.size, i => {
      send_run(admin(), id, first + i, points(round.files[i].readings), aliquot: "{first + i}")
    })

    sent += replies.size
    for i, file in round.files {
      if replies[i].status() != 201 { continue }
      expect not included[at].has(file)
      included[at][file] = first + i
    }

    for i, file in round.files {
      expect included[at].get(file) is some(number)
        and (number == first + i or is_same_as(replies[i], number))
    }

    expect count_rows("select * from run where exclusion_reason is null")
      == included.sum(files => files.size)
  }
}

test "a sample takes a file exactly when no included run has it" (rounds: Rounds) {
  set_time_limit(5m)
  with_server(() => compare_files_with_model(rounds))
}

test "files that are nearly the same are all taken, in either order, and once each" {
  with_server(() => compare_files_with_model([false, true].flat_map(is_second_sample => {
    files: List<File> = if is_second_sample { File.all.reversed() } else { File.all }
    (files + files).map(file => Round { is_second_sample, excluded: none, files: [file] })
  })))
}

// ## The readings of an excluded run

test "an excluded run's readings may be uploaded once more, to put its aliquot right" {
  with_server(() => {
    (id, a) = (new_sample(admin(), "A"), points(curve_a))
    _ = titrate(id, 1, a)
    expect exclude(hire("rex", :reviewer), id, 1, "wrong aliquot").status() == 201
    expect titrate(id, 2, a, aliquot: "20") == ("24.3427", "0.121713500")
    expect is_same_as(send_run(admin(), id, 3, a, "25"), 2)

    first = admin().get("/samples/{id}/runs/1")
    expect first.json_at("readings") == json.encode(a)
    expect first.text_at("exclusion_reason") == "wrong aliquot"
  })
}

test "an analyst can't send an excluded run again unchanged, but a reviewer can" {
  with_server(() => {
    (ann, rex) = (hire("ann", :analyst), hire("rex", :reviewer))
    (id, second) = (new_sample(ann, "A", agreeing_pair), readings_of_run(2, 25.1))
    expect exclude(rex, id, 2).status() == 201

    saved = everything_saved()
    expect was_excluded_as(send_run(ann, id, 3, second, "25.0"), 2)
    expect everything_saved() == saved and decision_of(id) == too_few(1)

    retyped = send_run(ann, id, 3, second, "20")
    expect retyped.status() == 201 and retyped.json_at("mol_per_l") == "0.125500000"
    expect is_same_as(send_run(ann, id, 4, second, "25"), 3)

    expect exclude(rex, id, 3).status() == 201
    undone = send_run(rex, id, 4, second, "25")
    expect undone.status() == 201 and undone.json_at("decision") == accepted(2, "0.100200000")
  })
}

test "a slight change to its aliquot gets an excluded run back in" {
  with_server(() => {
    ann = hire("ann", :analyst)
    id = new_sample(ann, "A", agreeing_pair)
    expect exclude(hire("rex", :reviewer), id, 2).status() == 201

    again = send_run(ann, id, 3, readings_of_run(2, 25.1), aliquot: "25.0001")
    expect again.status() == 201 and again.json_at("mol_per_l") == "0.100399598"
    expect again.json_at("decision") == accepted(2, "0.100199799")
  })
}

test "the other refusals come before an excluded run, and so does a retry's first reply" {
  with_server(() => {
    ann = hire("ann", :analyst)
    (id, a) = (new_sample(ann, "A", agreeing_pair), points(curve_a))
    first = send_run(keyed(ann, "up"), id, 3, a)
    expect exclude(admin(), id, 3).status() == 201
    again = send_run(keyed(ann, "up"), id, 3, a)
    expect again.status() == 201 and again.body == first.body

    expect is_conflict(send_run(ann, id, 3, a), "number_taken")
    expect send_run(ann, id, 201, a).status() == 400
    expect release(admin(), id).status() == 201 and is_conflict(send_run(ann, id, 4, a), "released")
    expect withdraw(admin(), id, 1).status() == 201 and was_excluded_as(send_run(ann, id, 4, a), 3)
    expect send_run(admin(), id, 4, a).status() == 201 and is_same_as(send_run(ann, id, 5, a), 4)
  })
}

test "an analyst can't slip a run back in while it's being excluded" {
  (exclusion_delay, upload_delay) = each((100ms, 100ms), (100ms, 200ms), (200ms, 100ms))
  with_server(() => {
    ann = hire("ann", :analyst)
    id = new_sample(ann, "A", agreeing_pair)
    (_, excluded, uploaded) = tasks.all(
      () => hold_samples(1s),
      () => after(exclusion_delay, () => exclude(admin(), id, 2)),
      () => after(upload_delay, () => send_run(ann, id, 3, readings_of_run(2, 25.1))),
    )

    expect is_same_as(uploaded, 2) or was_excluded_as(uploaded, 2)
    expect excluded.status() == 201 and decision_of(id) == too_few(1)
  })
}

table Amounts   | titrant: Str  | aliquot: Str {
  usual         | "0.1"         | "25"
  other_titrant | "0.100000001" | "25"
  other_aliquot | "0.1"         | "25.0001"
  both_doubled  | "0.2"         | "50"
}

// A run as it's sent. Most are one file, so that they often repeat.
type Sending { by: Role, is_second_sample: Bool, other_file: File?, amounts: Amounts }
type Sendings = List<Sending> where 3 <= it.size <= 6

// Each run that's saved is excluded at once. Then an analyst sends them all again.
fn compare_exclusions_with_model(sendings: [Sending]) {
  staff = Role.all.map(role => hire(role.name, role))
  ids = [new_sample(admin(), "A"), new_sample(admin(), "B")]
  var excluded = Map<(Int, File, Amounts), Int>()
  for at, sent in sendings + sendings.map(sent => Sending { ..sent, by: :analyst }) {
    (id, number) = (ids[Int(sent.is_second_sample)], 100 - at)
    (file, amounts) = (sent.other_file else :whole, sent.amounts)
    reply = send_run(
      staff[Int(sent.by)],
      id,
      number,
      points(file.readings),
      amounts.aliquot,
      amounts.titrant,
    )

    if sent.by is :analyst and excluded.get((id, file, amounts)) is some(lowest) {
      expect was_excluded_as(reply, lowest)
      expect admin().get("/samples/{id}/runs/{number}").status() == 404
    } else {
      expect reply.status() == 201 and exclude(admin(), id, number).status() == 201

      // The numbers count down, so the latest is the lowest.
      excluded[(id, file, amounts)] = number
    }
  }
}

test "an upload is refused exactly when it's an analyst's, and an excluded run's twin" (
  sendings: Sendings,
) {
  set_time_limit(5m)
  with_server(() => compare_exclusions_with_model(sendings))
}

test "an analyst may send what's nearly an excluded run, and the others may send the run itself" {
  usual = Sending { by: :analyst, is_second_sample: false, other_file: none, amounts: :usual }
  with_server(
    () => compare_exclusions_with_model(
      File.all.map(file => Sending { ..usual, other_file: file })
        + Amounts.all.map(amounts => Sending { ..usual, amounts })
        + Role.all.map(by => Sending { ..usual, by })
        + [Sending { ..usual, is_second_sample: true }]
    )
  )
}

// Uploading a run, and the endpoint that it gets. repeats.tests has the runs that are sent again.
import server/scenarios { anonymous }
import /src/curve { Milliliters, Reading }
import /src/main { with_server }
import ./helpers/api { accepted, admin, decision_of, hire, register, send_run, titrate, too_few }
import ./helpers/fixtures {
  curve_a, new_sample, points, raised, readings_around, run_at, stopped_early,
}
import ./helpers/scene { count_rows }

with main

test "a run uses its sample's reaction" {
  with_server(() => {
    body = `{"code": "A", "analyte": "sulfuric acid", "titrant_moles": 2, "required_replicates": 1, "spread_limit_percent": 1}`
    id = admin().post("/samples", body).int_at("id")
    expect run_at(admin(), id, 1, 25, aliquot: "10").json_at("decision")
      == accepted(1, "0.125000000")
  })
}

test "a reaction may have 100 moles of analyte" {
  with_server(() => {
    (ann, id) = (hire("ann", :analyst), register(admin(), "A", moles: (100, 3)).int_at("id"))
    expect run_at(ann, id, 1, 25).json_at("mol_per_l") == "3.333333333"
    expect run_at(ann, id, 2, 25.1).json_at("mol_per_l") == "3.346666667"
    expect decision_of(id) == accepted(2, "3.340000000")
  })
}

test "a run with no endpoint is kept, and isn't a replicate" {
  with_server(() => {
    id = new_sample(admin(), "A", required: 1)
    reply = send_run(admin(), id, 1, copy readings_around(25)[..3])
    expect reply.status() == 201 and reply.json_at("endpoint_ml") == "null"
    expect reply.text_at("decision.status") == "too_few_replicates"
    expect count_rows("select * from reading") == 3
  })
}

test "an upload that's refused saves nothing" {
  with_server(() => {
    (id, good) = (new_sample(admin(), "A"), readings_around(25))
    expect send_run(anonymous(), id, 1, good).status() == 401
    expect send_run(admin(), id + 1, 1, good).status() == 404
    for number in [0, 201] { expect send_run(admin(), id, number, good).status() == 400 }
    expect send_run(admin(), id, 1, []).status() == 400
    expect send_run(admin(), id, 1, good.reversed()).contains("unordered_readings")
    expect send_run(admin(), id, 1, good + [good[3]]).contains("unordered_readings")
    expect send_run(admin(), id, 1, good, aliquot: "0").status() == 400
    expect send_run(admin(), id, 1, good, aliquot: "0.0001").contains("impossible_concentration")
    expect count_rows("select * from run") == 0 and count_rows("select * from reading") == 0
  })
}

test "a number with too many places, or out of range, is refused and never rounded" {
  with_server(() => {
    id = new_sample(admin(), "A")
    for titrant in ["0", "0.1000000001", "1000.000000001"] {
      expect send_run(admin(), id, 1, readings_around(25), "1000", titrant).status() == 400
    }

    for aliquot in ["10.00001", "1000.0001"] {
      expect send_run(admin(), id, 1, readings_around(25), aliquot).status() == 400
    }

    for (volume, potential, status) in [
      ("1.00001", "1", 400),
      ("-0.0001", "1", 400),
      ("1000.0001", "1", 400),
      ("1", "1.0001", 400),
      ("1", "10000.001", 400),
      ("1", "-10000.001", 400),
      ("1000", "-10000", 201),
    ] {
      body = """
        \{"number": 200, "titrant_mol_per_l": 1000, "aliquot_ml": 1000,
          "readings": [\{"volume_ml": {volume}, "potential_mv": {potential}}]}
        """
      expect admin().post("/samples/{id}/runs", body).status() == status
    }
  })
}

test "a run of 10,001 readings is refused" {
  with_server(() => {
    readings =
      List.filled_by(10_001, at => Reading { volume_ml: Milliliters.units(at), potential_mv: 1 })
    expect send_run(admin(), new_sample(admin(), "A"), 1, readings).status() == 400
  })
}

// ## Endpoints

test "runs that never reached the jump have no endpoint, and aren't accepted" {
  with_server(() => {
    (id, early) = (new_sample(admin(), "A"), points(stopped_early))
    expect titrate(id, 1, early) == ("null", "null")
    expect titrate(id, 2, raised(early, 0.1)) == ("null", "null")
    expect decision_of(id) == too_few(0)
    expect titrate(id, 3, early + points("24:50.9 28:-281.1 32:-301.3"))
      == ("25.9137", "0.103654800")

    expect titrate(id, 4, points("1:0 2:5 3:6 4:11")) == ("null", "null")
    expect titrate(id, 5, points("1:0 2:5 3:5 4:10")) == ("null", "null")
  })
}

test "noise has an endpoint only if its sample's least slope allows it" {
  with_server(() => {
    noise = points("10:143 11:139 12:134 13:130 14:127")
    expect titrate(new_sample(admin(), "A"), 1, noise) == ("11.5000", "0.046000000")
    expect titrate(new_sample(admin(), "B", least_slope: "50"), 1, noise) == ("null", "null")
  })
}

test "a step that's exactly at the least slope counts" {
  with_server(() => {
    expect titrate(new_sample(admin(), "A", least_slope: "830"), 1, points(curve_a))
      == ("24.3427", "0.097370800")
    expect titrate(new_sample(admin(), "B", least_slope: "830.001"), 1, points(curve_a))
      == ("null", "null")
  })
}

test "of equally steep sign changes, the middle one is the endpoint, or the later of two" {
  with_server(() => {
    three = points("24:0 24.1:1 24.2:6 24.3:10 24.4:15 24.5:19 24.6:24 24.7:25")
    expect titrate(new_sample(admin(), "A"), 1, three) == ("24.3500", "0.097400000")
    two = points("24:0 24.1:1 24.2:6 24.3:10 24.4:15 24.5:16")
    expect titrate(new_sample(admin(), "B"), 1, two).0 == "24.3200"
    one_through_zeros = points("1:0 2:1 3:3 4:5 5:7 6:8")
    expect titrate(new_sample(admin(), "C"), 1, one_through_zeros).0 == "3.0000"
  })
}

test "a step against the curve is judged by its own direction" {
  with_server(() => {
    against = points("0:0 1:-100 2:-99 3:-199")
    expect titrate(new_sample(admin(), "A"), 1, against).0 == "1.5000"
    expect titrate(new_sample(admin(), "B", least_slope: "1.001"), 1, against).0 == "null"
  })
}

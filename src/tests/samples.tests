// Registering samples, and looking at them.
import json
import server/scenarios { anonymous }
import /src/main { with_server }
import ./helpers/api { accepted, admin, hire, listed_codes, register, release, withdraw }
import ./helpers/fixtures { agreeing_pair, new_sample, readings_of_run, run_at }

with main

test "a sample needs a code of its own, and criteria that make sense" {
  with_server(() => {
    expect register(admin(), "A").status() == 201
    expect register(admin(), "A").status() == 409
    expect register(admin(), " ").status() == 400
    for required in [0, 201] { expect register(admin(), "B", required).status() == 400 }
    for limit in ["-0.1", "100.1", "0.00001"] {
      expect register(admin(), "B", limit: limit).status() == 400
    }
  })
}

test "a reaction has 1 to 100 moles of each, and a code or an analyte up to 100 characters" {
  with_server(() => {
    for moles in [0, 101] {
      expect register(admin(), "A", moles: (moles, 1)).status() == 400
      expect register(admin(), "A", moles: (1, moles)).status() == 400
    }

    expect register(admin(), "é".repeat(101)).status() == 400
    expect register(admin(), "A", analyte: "é".repeat(101)).status() == 400
  })
}

test "a sample's least slope is from 0 to 1,000,000, and is 0 if it's left out" {
  with_server(() => {
    expect admin().get("/samples/{new_sample(admin(), "A")}").json_at("least_slope_mv_per_ml")
      == "0.000"
    for slope in ["0", "0.001", "1000000"] {
      expect register(admin(), "slope {slope}", least_slope: slope).status() == 201
    }

    for slope in ["-1", "-0.001", "0.0001", "1000000.001"] {
      expect register(admin(), "B", least_slope: slope).status() == 400
    }
  })
}

test "a sample shows its runs, and which of them its value comes from" {
  with_server(() => {
    ann = hire("ann", :analyst)
    id = new_sample(ann, "A", [25, 25.2, 25.01, 25.02], required: 3, limit: "0.5")

    sample = ann.get("/samples/{id}")
    expect sample.text_at("code") == "A" and sample.json_at("spread_limit_percent") == "0.5000"
    expect sample.json_at("decision") == accepted(3, "0.100040000")
    expect sample.json_at("agreeing_runs") == "[1,3,4]" and sample.int_at("runs.size") == 4
    expect sample.json_at("runs.1.mol_per_l") == "0.100800000"
    expect sample.int_at("runs.1.uploaded_by") == 2
    expect ann.get("/samples/{id}/runs/2").json_at("readings")
      == json.encode(readings_of_run(2, 25.2))

    for path in ["/samples/{id + 1}", "/samples/{id}/runs/5", "/samples/{id + 1}/runs/1"] {
      expect ann.get(path).status() == 404
    }

    for path in ["/samples", "/samples/{id}", "/samples/{id}/runs/1"] {
      expect anonymous().get(path).status() == 401
    }
  })
}

test "samples are listed in pages, and found by code or status" {
  with_server(() => {
    ids = ["A", "B", "C"].map(code => new_sample(admin(), code, required: 1))
    _ = run_at(admin(), ids[1], 1, 25)

    first = admin().get("/samples?limit=2")
    expect first.int_at("items.size") == 2
    expect admin().get("/samples?after={first.text_at("next")}").text_at("items.0.code") == "C"
    for query in ["code=B", "status=accepted"] {
      found = admin().get("/samples?{query}")
      expect found.int_at("items.size") == 1 and found.int_at("items.0.id") == ids[1]
    }
  })
}

test "samples show whether a release stands, and are found by that" {
  with_server(() => {
    ann = hire("ann", :analyst)
    ids = ["waiting", "released", "withdrawn", "again"].map(
      code => new_sample(ann, code, agreeing_pair)
    )
    _ = new_sample(ann, "unfinished", [25])
    expect listed_codes("status=accepted&released=false").size == 4
    expect listed_codes("released=true") == []

    for id in ids[1..] { _ = release(admin(), id) }
    for id in ids[2..] { _ = withdraw(admin(), id, 1) }
    _ = release(admin(), ids[3])

    all = ann.get("/samples")
    expect all.int_at("items.size") == 5 and listed_codes("released=").size == 5
    for at, shown in ["false", "true", "false", "true"] {
      expect all.json_at("items.{at}.released") == shown
      expect ann.get("/samples/{ids[at]}").json_at("released") == shown
    }

    expect listed_codes("released=true") == ["released", "again"]
    expect listed_codes("released=false") == ["waiting", "withdrawn", "unfinished"]
    expect listed_codes("status=accepted&released=false") == ["waiting", "withdrawn"]
    expect listed_codes("code=again&released=true") == ["again"]
    expect listed_codes("code=again&released=false") == []
    next = ann.get("/samples?released=true&limit=1").text_at("next")
    expect listed_codes("released=true&limit=1&after={next}") == ["again"]
    expect ann.get("/samples?released=maybe").status() == 400
  })
}

// Excluding a run.
import json
import tasks
import server/scenarios { anonymous }
import /src/curve { Milliliters }
import /src/main { with_server }
import ./helpers/api { accepted, admin, exclude, hire }
import ./helpers/fixtures { new_sample, readings_of_run, run_at }

with main

test "excluding a run decides again, and keeps its readings" {
  with_server(() => {
    (rex, id) = (hire("rex", :reviewer), new_sample(admin(), "A"))
    _ = run_at(rex, id, 1, 25)
    _ = run_at(rex, id, 2, 30)
    expect run_at(rex, id, 3, 25.02).text_at("decision.status") == "disagreeing"
    expect exclude(rex, id, 2).json_at("decision") == accepted(2, "0.100040000")

    run = rex.get("/samples/{id}/runs/2")
    expect run.text_at("exclusion_reason") == "air bubble" and run.int_at("excluded_by") == 2
    expect run.json_at("endpoint_ml") == "30.0000"
    expect run.json_at("readings") == json.encode(readings_of_run(2, 30))

    // An exclusion can withdraw an acceptance too.
    expect exclude(rex, id, 1).text_at("decision.status") == "too_few_replicates"
    expect rex.get("/samples/{id}").json_at("decision.reported_mol_per_l") == "null"
  })
}

test "an exclusion needs a reviewer, a reason and a run" {
  with_server(() => {
    (ann, id) = (hire("ann", :analyst), new_sample(admin(), "A"))
    _ = run_at(ann, id, 1, 25)
    expect exclude(ann, id, 1).status() == 403 and exclude(anonymous(), id, 1).status() == 401
    for reason in ["", " \n"] { expect exclude(admin(), id, 1, reason).status() == 400 }
    expect exclude(admin(), id, 2).status() == 404 and exclude(admin(), id + 1, 1).status() == 404
    expect ann.get("/samples/{id}/runs/1").json_at("exclusion_reason") == "null"
  })
}

test "a reason has up to 2,000 characters" {
  with_server(() => {
    (rex, id) = (hire("rex", :reviewer), new_sample(admin(), "A", [25]))
    expect exclude(rex, id, 1, "é".repeat(2001)).status() == 400
    expect exclude(rex, id, 1, "é".repeat(2000)).status() == 201
  })
}

test "the first reason stands, even if two reviewers give theirs at once" {
  with_server(() => {
    (reviewers, id) = ([hire("rex", :reviewer), hire("ria", :reviewer)], new_sample(admin(), "A"))
    _ = run_at(admin(), id, 1, 25)
    statuses = tasks.map_index(2, i => exclude(reviewers[i], id, 1, "reason {i}").status())
    expect statuses.sorted() == [201, 409]

    // Nor does a new upload under its number replace it.
    expect run_at(admin(), id, 1, 25).status() == 409
    expect run_at(admin(), id, 2, 25).status() == 201
    reason = admin().get("/samples/{id}/runs/1").text_at("exclusion_reason")
    expect reason == if statuses[0] == 201 { "reason 0" } else { "reason 1" }
  })
}

test "uploads and an exclusion at the same time all count in the decision" {
  with_server(() => {
    (ann, rex, id) = (hire("ann", :analyst), hire("rex", :reviewer), new_sample(admin(), "A"))
    _ = run_at(ann, id, 9, 30)
    statuses = tasks.map_index(6, i => {
      if i == 0 { return exclude(rex, id, 9).status() }
      run_at(ann, id, i, Milliliters.units(250_000 + 100 * i)).status()
    })

    expect statuses.all(status => status == 201)
    expect ann.get("/samples/{id}").json_at("decision") == accepted(5, "0.100120000")
  })
}

// Which samples the server accepts, and at what value.
import json
import /src/curve { Milliliters, Millivolts }
import /src/main { with_server }
import ./helpers/api {
  accepted, admin, decision_of, disagreeing, exclude, exported, hire, is_conflict, release,
  send_run, too_few,
}
import ./helpers/fixtures {
  agreeing_pair, new_sample, raised, readings_around, readings_of_run, run_at, straight_run,
}

with main

test "a sample is accepted with its third agreeing run" {
  with_server(() => {
    (ann, id) = (hire("ann", :analyst), new_sample(admin(), "A", required: 3, limit: "0.5"))
    first = run_at(ann, id, 1, 25, aliquot: "10")
    expect first.status() == 201
    expect first.json_at("endpoint_ml") == "25.0000" and first.json_at("mol_per_l") == "0.250000000"
    expect run_at(ann, id, 2, 25.02, aliquot: "10").text_at("decision.status")
      == "too_few_replicates"
    expect run_at(ann, id, 3, 25.07, aliquot: "10").json_at("decision")
      == accepted(3, "0.250300000")

    // A wild run drags the mean away from the others.
    wild = run_at(ann, id, 4, 30, aliquot: "10")
    expect wild.text_at("decision.status") == "disagreeing"
    expect wild.json_at("decision.reported_mol_per_l") == "null"
  })
}

test "a wild run can't move the result to two strays" {
  with_server(() => {
    (ann, rex) = (hire("ann", :analyst), hire("rex", :reviewer))
    id = new_sample(ann, "A", [25, 25.01, 25.02, 25.03, 25.6, 25.62])
    expect decision_of(id) == accepted(4, "0.100060000")

    expect run_at(ann, id, 7, 28.4).json_at("decision") == disagreeing(2)
    expect exported("2027-03-01") == []
    expect is_conflict(release(admin(), id, "0.10244", [5, 6], "strays"), "not_accepted")
    expect exclude(rex, id, 7).json_at("decision") == accepted(4, "0.100060000")
  })
}

test "half of the replicates aren't enough, and a run with no endpoint isn't one" {
  with_server(() => {
    ann = hire("ann", :analyst)
    half = new_sample(ann, "A", [24, 25, 25.1, 26])
    expect decision_of(half) == disagreeing(2)
    expect run_at(ann, half, 5, 25.05).json_at("decision") == accepted(3, "0.100200000")
    expect decision_of(new_sample(ann, "B", [25, 25.05, 26, 26.05, 28])) == disagreeing(2)

    pair = new_sample(ann, "C", agreeing_pair)
    for number in [3, 4] {
      expect straight_run(ann, pair, number).json_at("decision") == accepted(2, "0.100200000")
    }
  })
}

// ## Against a plain model
// Results are about 100 nmol/L, so many are exactly at a limit, and many means end in a half.

pub type Nanomoles = Int where 97 <= it <= 103
pub type FewRuns = Int where 1 <= it <= 6
type Action = add(FewRuns, Nanomoles) | add_flat(FewRuns) | exclude(FewRuns)
type Actions = List<Action> where it.size <= 12
type FewReplicates = Int where 1 <= it <= 3
type SmallPercent = Int where 0 <= it <= 2

// Returns the numbers of the agreeing runs, and the decision's JSON.
pub fn model_decision(values: Map<Int, Int>, required: Int, percent: Int) -> (List<Int>, Text) {
  numbers = values.keys().sorted().filter(n => is_near_mean(values[n], values.values(), percent))
  agreeing = numbers.map(number => values[number])
  if agreeing.size >= required
      and agreeing.size > values.size - agreeing.size
      and agreeing.all(value => is_near_mean(value, agreeing, percent)) {
    mean = (F64(agreeing.sum()) / F64(agreeing.size)).round().to_int() else panic("it's small")
    return (numbers, accepted(agreeing.size, "0.{mean.zero_pad(9)}"))
  }

  (
    numbers,
    if values.size < required { too_few(agreeing.size) } else { disagreeing(agreeing.size) },
  )
}

fn is_near_mean(value: Int, values: [Int], percent: Int) -> Bool {
  (100 - percent) * values.sum() <= 100 * value * values.size <= (100 + percent) * values.sum()
}

// A database rule that's stricter than `decide` would show here, as a 500.
fn compare_with_model(code: Str, actions: [Action], required: Int, percent: Int) {
  id = new_sample(admin(), code, required: required, limit: "{percent}")
  var taken = Set<Int>(), excluded = Set<Int>(), included = Map<Int, Int>()
  for action in actions {
    match action {
      :add(number, value) => {
        readings = readings_of_run(number, Milliliters(value))
        reply = send_run(admin(), id, number, readings, aliquot: "1", titrant: "0.000000001")
        expect reply.status() == if taken.has(number) { 409 } else { 201 }
        if taken.add(number) { included[number] = value }
      }
      :add_flat(number) => {
        reply = send_run(admin(), id, number, raised(readings_around(25)[..3], Millivolts(number)))
        expect reply.status() == if taken.add(number) { 201 } else { 409 }
      }
      :exclude(number) => {
        wanted = if not taken.has(number) { 404 } else if excluded.add(number) { 201 } else { 409 }
        expect exclude(admin(), id, number).status() == wanted
        _ = included.swap_remove(number)
      }
    }

    (numbers, decision) = model_decision(included, required, percent)
    shown = admin().get("/samples/{id}")
    expect shown.json_at("decision") == decision and shown.int_at("runs.size") == taken.size
    expect shown.json_at("agreeing_runs") == json.encode(numbers)
  }
}

test "the server decides as a plain model does" (
  actions: Actions,
  required: FewReplicates,
  percent: SmallPercent,
) {
  set_time_limit(5m)
  with_server(() => compare_with_model("A", actions, required, percent))
}

test "the server decides as the model does at each edge of the rule" {
  cases: List<(List<Nanomoles>, Int, Int)> = [
    ([99, 100, 101], 3, 1),            // Both ends are exactly at the limit.
    ([100, 101], 2, 1),                // The mean ends in a half.
    ([100, 100, 101], 3, 0),           // None is exactly at the mean.
    ([100, 100, 100, 103], 1, 1),      // One is left out.
    ([97, 100, 100, 103], 2, 1),       // Just half agree.
    ([97, 100, 100, 100, 103], 2, 1),  // Just over half do.
    ([97, 100, 103], 1, 1),            // Enough agree, but most don't.
    ([99, 99, 99, 101, 102], 2, 1),    // The highest that agrees is too far from their own mean.
    ([101, 101, 101, 99, 98], 4, 1),   // So is the lowest.
  ]
  with_server(
    () => for at, (values, required, percent) in cases {
      adds = List.filled_by(values.size, i => Action.add(i + 1, values[i]))
      compare_with_model("case {at}", adds + [Action.exclude(1)], required, percent)
    }
  )
}

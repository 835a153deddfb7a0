fn run_of(mol_per_l: Concentration?) -> Run {
  Run {
    titrant_mol_per_l: 0.1,
    aliquot_ml: 25,
    endpoint_ml: if mol_per_l is none { none } else { 25 },
    mol_per_l,
    uploaded_by: 1,
    uploaded_at: Moment.epoch(),
  }
}

fn runs_of(values: [Concentration]) -> Map<Int, Run> {
  var runs = Map<Int, Run>()
  for at, value in values { runs[at + 1] = run_of(value) }
  runs
}

fn decided(values: [Concentration], required: ReplicateCount, limit: SpreadLimit) -> Decision {
  decide(runs_of(values), Criteria { required_replicates: required, spread_limit_percent: limit })
}

fn accepted(agreeing_replicates: Int, mean: Concentration) -> Decision {
  Decision { status: :accepted, agreeing_replicates, reported_mol_per_l: mean }
}

test "too few replicates aren't accepted, however well they agree" {
  expect decided([], required: 1, limit: 100) == Decision {}
  expect decided([1, 1], required: 3, limit: 1).status is :too_few_replicates
}

test "a replicate that's exactly at the limit agrees" {
  expect decided([0.99, 1, 1.01], required: 3, limit: 1) == accepted(3, 1)
  expect decided([0.99, 1, 1.01], required: 3, limit: 0.9999)
    == Decision { status: :disagreeing, agreeing_replicates: 1 }
  expect decided([2, 2], required: 2, limit: 0) == accepted(2, 2)
}

test "a stray replicate is left out of the value, in any order" {
  expect decided([1, 1.001, 1.002, 1.02], required: 3, limit: 1) == accepted(3, 1.001)
  expect decided([1.02, 1.002, 1, 1.001], required: 3, limit: 1) == accepted(3, 1.001)
}

test "two equal camps aren't accepted, since neither is near the mean" {
  expect decided([1, 1, 2, 2], required: 2, limit: 1) == Decision { status: :disagreeing }
}

test "the agreeing replicates have to be near the value that would be reported too" {
  // Four are within 1% of the mean of all, which is 100. But 101 is 1.5% from their own 99.5.
  expect decided([99, 99, 99, 101, 102], required: 3, limit: 1)
    == Decision { status: :disagreeing, agreeing_replicates: 4 }
}

test "the mean is rounded to the nearest, and a half goes up" {
  expect decided([1, 1, 1.000000001], required: 3, limit: 1) == accepted(3, 1)
  expect decided([1, 1.000000001], required: 2, limit: 1) == accepted(2, 1.000000001)
}

test "a sample may have its quota of the largest values" {
  values = List<Concentration>.filled(200, 1000)
  expect decided(values, required: 200, limit: 100) == accepted(200, 1000)
}

test "a run that's excluded, or has no endpoint, has no say" (
  values: List<Concentration>,
  excluded: Concentration,
  criteria: Criteria,
) {
  var runs = runs_of(values)
  runs[-1] = run_of(none)
  runs[-2] = Run { ..run_of(excluded), exclusion_reason: "air bubble" }
  expect decide(runs, criteria) == decide(runs_of(values), criteria)
}

test "the runs that are shown as agreeing are those behind the value" (offsets: List<u8>) {
  values: List<Concentration> = offsets.map(offset => MolesPerLiter.units(10_000 + Int(offset)))
  decision = decided(values, required: 2, limit: 1)
  shown = agreeing_runs(runs_of(values), limit: 1).map(number => values[number - 1])
  expect shown.size == decision.agreeing_replicates
  if decision.status is :accepted { expect decided(shown, required: 2, limit: 1) == decision }
}

test "an old acceptance is one that lacks only a majority" {
  criteria = Criteria { required_replicates: 2, spread_limit_percent: 1 }
  half = runs_of([0.9, 1, 1.002, 1.1])
  expect decide(half, criteria) == Decision { status: :disagreeing, agreeing_replicates: 2 }
  expect is_old_acceptance(accepted(2, 1.001), half, criteria)

  for other in [accepted(2, 1.001000001), accepted(3, 1.001), decide(half, criteria)] {
    expect not is_old_acceptance(other, half, criteria)
  }

  expect not is_old_acceptance(accepted(2, 1.001), half, Criteria {
    ..criteria,
    required_replicates: 3,
  })
}

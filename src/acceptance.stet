// Decides whether a sample's replicates agree closely enough to report.
import json { Json }
import maps
import sql { Row }
import ./chemistry { Concentration, MolesPerLiter }
import ./titration { Run }

pub type ReplicateCount = Int where 1 <= it <= titration.max_runs
pub type Percentage = Decimal(4)
pub type SpreadLimit = Percentage where 0 <= it <= 100

pub data Criteria { required_replicates: ReplicateCount, spread_limit_percent: SpreadLimit }
pub Criteria is Json
pub Criteria is Row

pub type Status = too_few_replicates | disagreeing | accepted
pub Status is Json
pub Status is Row

pub data Decision {
  status: Status = :too_few_replicates,
  agreeing_replicates: Int = 0,
  reported_mol_per_l: Concentration? = none,
}

pub Decision is Json { writes_null = true }
pub Decision is Row

pub fn decide(runs: Map<Int, Run>, criteria: Criteria) -> Decision {
  spec limit = criteria.spread_limit_percent
  spec all = replicates(runs.values())
  spec agreeing = near_their_mean(all, limit)

  claim result.agreeing_replicates == agreeing.size
  claim (result.status is :too_few_replicates) == (all.size < criteria.required_replicates)
  claim (result.status is :accepted)
    == (agreeing.size >= criteria.required_replicates
      and 2 * agreeing.size > all.size
      and every value in agreeing { is_within(value, agreeing, limit) })

  // Only an accepted sample has a value, which is the mean of the agreeing replicates.
  claim (result.reported_mol_per_l is not none) == (result.status is :accepted)
  claim if result.reported_mol_per_l is some(mean) { is_rounded_mean(mean, agreeing) }

  // A certificate never shows a value that's above, or below, all that was measured and included.
  claim if result.reported_mol_per_l is some(mean) {
    (any value in all { value <= mean }) and (any value in all { value >= mean })
  }

  // Nor does it show one unless most replicates are within the limit of it, unrounded.
  claim if result.reported_mol_per_l is not none {
    2 * all.count(value => is_within(value, agreeing, limit)) > all.size
  }

  tally = Tally.of(runs, criteria.spread_limit_percent)
  agreeing_replicates = tally.agreed.count
  if tally.included.count < criteria.required_replicates {
    return Decision { status: :too_few_replicates, agreeing_replicates }
  }

  if agreeing_replicates < criteria.required_replicates
      or not tally.has_majority()
      or not tally.holds_together {
    return Decision { status: :disagreeing, agreeing_replicates }
  }

  proof mean_is_between(agreeing, tally.agreed.mean())
  proof count_covers(
    all,
    value => is_within(value, all, limit),
    value => is_within(value, agreeing, limit),
  )
  Decision { status: :accepted, agreeing_replicates, reported_mol_per_l: tally.agreed.mean() }
}

// This is only for recognizing old decisions, and no new one comes from it. Before a majority was
// needed, a sample was accepted if it met the rest of the rule.
pub fn is_old_acceptance(saved: Decision, runs: Map<Int, Run>, criteria: Criteria) -> Bool {
  spec limit = criteria.spread_limit_percent
  spec all = replicates(runs.values())
  spec agreeing = near_their_mean(all, limit)

  claim result
    == (saved.status is :accepted
      and saved.agreeing_replicates == agreeing.size
      and agreeing.size >= criteria.required_replicates
      and 2 * agreeing.size <= all.size
      and (every value in agreeing { is_within(value, agreeing, limit) })
      and saved.reported_mol_per_l is some(mean)
      and is_rounded_mean(mean, agreeing))

  // Its value is never above, or below, all that was measured and included.
  claim if result and saved.reported_mol_per_l is some(mean) {
    (any value in all { value <= mean }) and (any value in all { value >= mean })
  }

  tally = Tally.of(runs, criteria.spread_limit_percent)
  if tally.agreed.count < criteria.required_replicates
      or tally.has_majority()
      or not tally.holds_together {
    return false
  }

  proof mean_is_between(agreeing, tally.agreed.mean())
  saved == Decision {
    status: :accepted,
    agreeing_replicates: tally.agreed.count,
    reported_mol_per_l: tally.agreed.mean(),
  }
}

// The numbers of the runs that `decide` counts as agreeing.
pub fn agreeing_runs(runs: Map<Int, Run>, limit: SpreadLimit) -> List<Int> {
  spec all = replicates(runs.values())

  claim every number: Int {
    result.has(number)
      == (runs.get(number) is some(run)
        and run.exclusion_reason is none
        and run.mol_per_l is some(value)
        and is_within(value, all, limit))
  }

  // Their concentrations are the very ones that `decide` counts and averages, each once.
  claim result.size == near_their_mean(all, limit).size
  claim result.filter_map(number => runs.get(number)?.mol_per_l) == near_their_mean(all, limit)

  included = Pool.of(runs, _ => true)
  proof filter_all(all, _ => true)
  prove included.count == all.size and included.total == total(all)
  proof numbered_run_by_run(runs, runs.entry_list(), value => included.is_near(value, limit))
  proof filter_same(
    all,
    value => included.is_near(value, limit),
    value => is_within(value, all, limit),
  )
  numbers = runs.filter_map((number, run) => if included.is_near(try run.replicate(), limit) {
    some(number)
  } else {
    none
  })

  prove runs.entry_list().map(entry => entry.value) == runs.values()
  prove numbers == numbers_where(runs.entry_list(), value => included.is_near(value, limit))
  numbers
}

// The concentrations of the runs that have an endpoint and aren't excluded.
pub spec fn replicates(runs: [Run]) -> [Concentration] {
  runs.filter_map(run => if run.exclusion_reason is none { run.mol_per_l } else { none })
}

spec fn total(values: [Concentration]) -> Int { values.sum(value => value.units) }

// |value - mean| / mean <= limit / 100, with the divisions multiplied out.
spec fn is_within(value: Concentration, values: [Concentration], limit: SpreadLimit) -> Bool {
  (value.units * values.size - total(values)).abs() * 1_000_000 <= limit.units * total(values)
}

spec fn near_their_mean(values: [Concentration], limit: SpreadLimit) -> [Concentration] {
  values.filter(value => is_within(value, values, limit))
}

// It's the mean to its last place, and a half goes up.
spec fn is_rounded_mean(mean: Concentration, values: [Concentration]) -> Bool {
  -values.size < 2 * (mean.units * values.size - total(values)) <= values.size
}

// All of a sample's replicates, and those that agree. Leaving out a stray run moves the mean, so
// the rest hold together only if each is near their own mean too.
type Tally { included: Pool, agreed: Pool, holds_together: Bool }

fn Tally.of(runs: Map<Int, Run>, limit: SpreadLimit) -> Tally {
  spec all = replicates(runs.values())
  spec agreeing = near_their_mean(all, limit)

  claim result.included.count == all.size
  claim result.agreed.count == agreeing.size and result.agreed.total == total(agreeing)
  claim result.holds_together == every value in agreeing { is_within(value, agreeing, limit) }

  included = Pool.of(runs, _ => true)
  proof filter_all(all, _ => true)
  prove included.count == all.size and included.total == total(all)
  agreed = Pool.of(runs, value => included.is_near(value, limit))
  proof filter_same(
    all,
    value => included.is_near(value, limit),
    value => is_within(value, all, limit),
  )
  prove agreed.count == agreeing.size and agreed.total == total(agreeing)

  left_behind =
    Pool.of(runs, value => included.is_near(value, limit) and not agreed.is_near(value, limit))
  proof filter_same(
    all,
    value => included.is_near(value, limit) and not agreed.is_near(value, limit),
    value => is_within(value, all, limit) and not is_within(value, agreeing, limit),
  )
  prove left_behind.count
    == all.filter(
      value => is_within(value, all, limit) and not is_within(value, agreeing, limit)
    ).size
  proof none_left(
    all,
    value => is_within(value, all, limit),
    value => is_within(value, agreeing, limit),
  )
  Tally { included, agreed, holds_together: left_behind.count == 0 }
}

// A wild run can drag the mean to a few strays, which then agree.
fn Tally.has_majority(self) -> Bool { 2 * @agreed.count > @included.count }

// Some replicates' count and total in nmol/L, which give their mean without rounding.
type Pool { count: Size, total: i128 } where count <= total <= i128(count) * 1_000_000_000_000

// Pools the included replicates whose concentration passes `test`.
fn Pool.of(runs: Map<Int, Run>, test: fn(Concentration) -> Bool) -> Pool {
  claim result.count == replicates(runs.values()).filter(test).size
  claim result.total == total(replicates(runs.values()).filter(test))

  proof pooled_run_by_run(runs.values(), test)

  Pool {
    count: Int(maps.count(runs, run => run.replicate() is some(value) and test(value))),
    total: maps.sum(runs, run => if run.replicate() is some(value) and test(value) {
      value.units
    } else {
      0
    }),
  }
}

fn Pool.is_near(self, value: Concentration, limit: SpreadLimit) -> Bool {
  claim never panics

  (i128(value.units) * @count - @total).abs() * 1_000_000 <= limit.units * @total
}

fn Pool.mean(self) -> Concentration {
  require @count > 0

  MolesPerLiter.units(Int((2 * @total + @count) / (2 * @count)))
}

proof fn pooled_run_by_run(runs: [Run], test: fn(Concentration) -> Bool) {
  claim replicates(runs).filter(test).size
    == runs.count(run => run.replicate() is some(value) and test(value))
  claim total(replicates(runs).filter(test))
    == runs.sum(run => if run.replicate() is some(value) and test(value) { value.units } else { 0 })

  if runs.last() is some(last) {
    rest = runs[..runs.size - 1]
    pooled_run_by_run(rest, test)
    prove replicates(runs) == replicates(rest) + replicates([last])
    filter_join(replicates(rest), replicates([last]), test)
  }
}

spec fn numbers_where(entries: [MapEntry<Int, Run>], test: fn(Concentration) -> Bool) -> [Int] {
  entries.filter_map(entry => if test(try entry.value.replicate()) {
    some(entry.key)
  } else {
    none
  })
}

proof fn numbered_run_by_run(
  runs: Map<Int, Run>,
  entries: [MapEntry<Int, Run>],
  test: fn(Concentration) -> Bool,
) {
  require every entry in entries { runs.get(entry.key) == some(entry.value) }

  spec numbers = numbers_where(entries, test)
  spec values = replicates(entries.map(entry => entry.value)).filter(test)
  claim numbers.size == values.size
  claim numbers.filter_map(number => runs.get(number)?.mol_per_l) == values

  if entries.last() is some(last) {
    rest = entries[..entries.size - 1]
    numbered_run_by_run(runs, rest, test)
    earlier = rest.map(entry => entry.value)
    prove entries.map(entry => entry.value) == earlier + [last.value]
    filter_join(replicates(earlier), replicates([last.value]), test)
  }
}

proof fn none_left(
  values: [Concentration],
  first: fn(Concentration) -> Bool,
  second: fn(Concentration) -> Bool,
) {
  claim (values.filter(value => first(value) and not second(value)).size == 0)
    == every value in values.filter(first) { second(value) }
}

proof fn count_covers(
  values: [Concentration],
  first: fn(Concentration) -> Bool,
  second: fn(Concentration) -> Bool,
) {
  claim if every value in values.filter(first) { second(value) } {
    values.count(second) >= values.filter(first).size
  }
}

proof fn mean_is_between(values: [Concentration], mean: Concentration) {
  require values.size > 0 and 2 * (mean.units * values.size - total(values)).abs() <= values.size
  claim (any value in values { value <= mean }) and (any value in values { value >= mean })

  if every value in values { value > mean } {
    sum_le(values, _ => mean.units + 1, value => value.units)
  }

  if every value in values { value < mean } {
    sum_le(values, value => value.units, _ => mean.units - 1)
  }
}

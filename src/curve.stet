// A titration curve, and how its endpoint is found. The arithmetic is on whole numbers, so rounding
// never decides a sign.
import json { Json }
import sql { Row }

pub type Milliliters = Decimal(4)
pub type Millivolts = Decimal(3)
pub type Volume = Milliliters where 0 <= it <= 1000
pub type Potential = Millivolts where -10_000 <= it <= 10_000
pub type MillivoltsPerMilliliter = Decimal(3)
pub type LeastSlope = MillivoltsPerMilliliter where 0 <= it <= 1_000_000

pub data Reading { volume_ml: Volume, potential_mv: Potential }
pub Reading is Json
pub Reading is Row

pub data Curve { readings: List<Reading> }
  where every at in 1..readings.size { readings[at - 1].volume_ml < readings[at].volume_ml }

// Returns none unless each reading's volume is greater than the last.
pub fn Curve.from_readings(readings: [Reading]) -> Curve? {
  claim (result is not none)
    == every at in 1..readings.size { readings[at - 1].volume_ml < readings[at].volume_ml }
  claim if result is some(curve) { curve.readings == readings }

  for at in 1..readings.size {
    if readings[at - 1].volume_ml >= readings[at].volume_ml { return none }
  }

  Curve { readings }
}

// Returns the volume at which the second derivative crosses zero in a jump. Noise adds other jumps,
// so this takes the steepest. Coarse readings make ties, and then it takes the middle one.
pub fn Curve.endpoint(self, least_slope: LeastSlope) -> Volume? {
  claim never panics

  claim if result is some(volume) {
    any at in 1..@readings.size - 2 {
      is_sign_change(@readings, at)
        and @readings[at].volume_ml <= volume <= @readings[at + 1].volume_ml
    }
  }

  claim if result is some(volume) { is_in_a_jump(@readings, volume, least_slope) }

  claim (result is none)
    == every at in 1..@readings.size - 2 { not counts(@readings, at, least_slope) }

  // It's at the steepest change that counts, where the second derivative interpolates to zero.
  // Half of those that tie, rounded down, come before it.
  claim if result is some(volume) {
    any at in 1..@readings.size - 2 {
      is_steepest_change(@readings, at, @readings.size - 2, least_slope)
        and is_zero_after(@readings, at, volume)
        and ties_before(@readings, at, least_slope)
          == ties_before(@readings, @readings.size - 2, least_slope) / 2
    }
  }

  steepest = try @steepest_jump(least_slope)
  var ties = List<Int>()
  for at in 1..@readings.size - 2 {
    invariant ties.size == ties_before(@readings, at, least_slope)
    invariant every place, tie in ties {
      1 <= tie < at
        and is_steepest_change(@readings, tie, @readings.size - 2, least_slope)
        and ties_before(@readings, tie, least_slope) == place
    }

    if @jumps_after(at, least_slope) and not @step(steepest).is_steeper_than(@step(at)) {
      ties.push(at)
    }
  }

  @zero_after(ties[ties.size / 2])
}

fn Curve.steepest_jump(self, least_slope: LeastSlope) -> Int? {
  claim never panics
  claim if result is some(best) {
    1 <= best < @readings.size - 2
      and is_steepest_change(@readings, best, @readings.size - 2, least_slope)
  } else {
    every at in 1..@readings.size - 2 { not counts(@readings, at, least_slope) }
  }

  var steepest: Int? = none
  for at in 1..@readings.size - 2 {
    invariant if steepest is some(best) {
      1 <= best < at and is_steepest_change(@readings, best, at, least_slope)
    } else {
      every earlier in 1..at { not counts(@readings, earlier, least_slope) }
    }

    if not @jumps_after(at, least_slope) { continue }
    if steepest is some(best) and not @step(at).is_steeper_than(@step(best)) { continue }
    steepest = at
  }

  steepest
}

// Whether `volume` is on a step that's at least as steep as `least_slope`, and where the potential
// moves faster than it did just before, and no slower than just after.
pub spec fn is_in_a_jump(readings: [Reading], volume: Volume, least_slope: LeastSlope) -> Bool {
  any at in 1..readings.size - 2 {
    readings[at].volume_ml <= volume <= readings[at + 1].volume_ml
      and is_steep_enough(readings, at, least_slope)
      and lead(readings, at, at - 1) > 0
      and lead(readings, at, at + 1) >= 0
  }
}

// How much faster the potential moves after one reading than after another, in the direction that
// it takes after the first, times a positive number.
spec fn lead(readings: [Reading], at: Int, other: Int) -> Int {
  gap = rise(readings, at) * width(readings, other, other + 1)
    - rise(readings, other) * width(readings, at, at + 1)
  if rise(readings, at) > 0 { gap } else if rise(readings, at) < 0 { -gap } else { 0 }
}

// |rise / 1,000| / (width / 10,000) >= least_slope.units / 1,000, with the divisions multiplied out.
spec fn is_steep_enough(readings: [Reading], at: Int, least_slope: LeastSlope) -> Bool {
  rise(readings, at).abs() * 10_000 >= least_slope.units * width(readings, at, at + 1)
}

// The second difference at a reading, times a positive number. With even steps of volume, that's
// the usual `before - 2 * here + after`, and otherwise each side is weighted by the other's step.
spec fn second_difference(readings: [Reading], at: Int) -> Int {
  if not (1 <= at < readings.size - 1) { return 0 }
  (before, here, after) = (readings[at - 1], readings[at], readings[at + 1])
  before.potential_mv.units * (after.volume_ml.units - here.volume_ml.units)
    - here.potential_mv.units * (after.volume_ml.units - before.volume_ml.units)
    + after.potential_mv.units * (here.volume_ml.units - before.volume_ml.units)
}

// Whether the second difference leaves its sign between this reading and the next, and takes the
// opposite one, either at once or after some zeros.
spec fn is_sign_change(readings: [Reading], at: Int) -> Bool {
  any later in at + 1..readings.size - 1 {
    are_opposite(second_difference(readings, at), second_difference(readings, later))
      and every between in at + 1..later { second_difference(readings, between) == 0 }
  }
}

spec fn are_opposite(a: Int, b: Int) -> Bool { a < 0 < b or b < 0 < a }

// A sign change counts if it's from positive on a rising step, or from negative on a falling one,
// and that step is steep enough.
spec fn counts(readings: [Reading], at: Int, least_slope: LeastSlope) -> Bool {
  is_sign_change(readings, at)
    and ((rise(readings, at) > 0 and second_difference(readings, at) > 0)
      or (rise(readings, at) < 0 and second_difference(readings, at) < 0))
    and is_steep_enough(readings, at, least_slope)
}

// Whether this is the steepest of the changes that count before `until`, or ties for that.
spec fn is_steepest_change(
  readings: [Reading],
  at: Int,
  until: Int,
  least_slope: LeastSlope,
) -> Bool {
  counts(readings, at, least_slope) and every other in 1..until {
    if counts(readings, other, least_slope) { not is_steeper(readings, other, at) }
  }
}

// How many of the whole curve's steepest changes come before this reading.
spec fn ties_before(readings: [Reading], at: Int, least_slope: LeastSlope) -> Int {
  if at <= 1 { return 0 }
  is_tie = is_steepest_change(readings, at - 1, readings.size - 2, least_slope)
  ties_before(readings, at - 1, least_slope) + if is_tie { 1 } else { 0 }
}

// Compares the sizes of the slopes that follow two readings, with the divisions multiplied out.
spec fn is_steeper(readings: [Reading], a: Int, b: Int) -> Bool {
  rise(readings, a).abs() * width(readings, b, b + 1)
    > rise(readings, b).abs() * width(readings, a, a + 1)
}

// Whether `volume` is the zero of the straight line between the second derivatives at this reading
// and the next, to the nearest 0.0001 mL.
spec fn is_zero_after(readings: [Reading], at: Int, volume: Volume) -> Bool {
  if not (1 <= at < readings.size - 2) { return false }

  // Each second derivative is its second difference over its `spacing`, so these are in proportion.
  here = second_difference(readings, at).abs() * spacing(readings, at + 1)
  next = second_difference(readings, at + 1).abs() * spacing(readings, at)
  offset = volume.units - readings[at].volume_ml.units
  is_rounded(offset, width(readings, at, at + 1) * here, here + next)
}

// Whether `n` is the whole number that's nearest to the fraction. A half goes up.
spec fn is_rounded(n: Int, numerator: Int, denominator: Int) -> Bool {
  (2 * n - 1) * denominator <= 2 * numerator < (2 * n + 1) * denominator
}

spec fn spacing(readings: [Reading], at: Int) -> Int {
  width(readings, at - 1, at) * width(readings, at, at + 1) * width(readings, at - 1, at + 1)
}

spec fn width(readings: [Reading], from: Int, to: Int) -> Int {
  if not (0 <= from <= to < readings.size) { return 0 }
  readings[to].volume_ml.units - readings[from].volume_ml.units
}

spec fn rise(readings: [Reading], at: Int) -> Int {
  if not (0 <= at < readings.size - 1) { return 0 }
  readings[at + 1].potential_mv.units - readings[at].potential_mv.units
}

// The change from one reading to the next, in the last decimal place of each unit.
type Step { volume: VolumeStep, potential: PotentialStep }
type VolumeStep = Int where 1 <= it <= 10_000_000
type PotentialStep = Int where -20_000_000 <= it <= 20_000_000

fn Step.is_steeper_than(self, other: Step) -> Bool {
  @potential.abs() * other.volume > other.potential.abs() * @volume
}

// A slope and a potential both have 3 places, and a volume has 4.
fn Step.reaches(self, slope: LeastSlope) -> Bool {
  @potential.abs() * 10_000 >= slope.units * @volume
}

fn Curve.step(self, at: Int) -> Step {
  (from, to) = (@readings[at], @readings[at + 1])
  Step {
    volume: to.volume_ml.units - from.volume_ml.units,
    potential: to.potential_mv.units - from.potential_mv.units,
  }
}

// How much the slope rises at a reading, times the volumes of the steps on either side.
fn Curve.bend(self, at: Int) -> Int {
  require 1 <= at < @readings.size - 1
  claim result == second_difference(@readings, at)
  claim result.abs() <= 400_000_000_000_000

  (before, after) = (@step(at - 1), @step(at))
  after.potential * before.volume - before.potential * after.volume
}

fn Curve.crosses_after(self, at: Int) -> Bool {
  require 1 <= at < @readings.size - 2
  claim result == is_sign_change(@readings, at)

  sign = @bend(at).sign()
  if sign == 0 { return false }
  for later in at + 1..@readings.size - 1 {
    later_sign = @bend(later).sign()
    if later_sign != 0 { return later_sign != sign }
  }

  false
}

// The second derivative also crosses zero where the curve is flattest, as in a buffer region. There
// the curve bends against the way that it's going.
fn Curve.jumps_after(self, at: Int, least_slope: LeastSlope) -> Bool {
  require 1 <= at < @readings.size - 2
  claim result == counts(@readings, at, least_slope)

  step = @step(at)
  @crosses_after(at) and @bend(at).sign() == step.potential.sign() and step.reaches(least_slope)
}

// Interpolates the second derivative between this reading and the next, and returns its zero.
fn Curve.zero_after(self, at: Int) -> Volume {
  require 1 <= at < @readings.size - 2 and @bend(at) != 0
  claim never panics
  claim @readings[at].volume_ml <= result <= @readings[at + 1].volume_ml
  claim is_zero_after(@readings, at, result)

  (before, across, after) = (@step(at - 1).volume, @step(at).volume, @step(at + 1).volume)

  // The second derivative at a reading is 2 * bend / (a * b * (a + b)), where a and b are the steps
  // beside it. These are the sizes of the two, over a common denominator.
  here = i128(@bend(at).abs()) * after * (across + after)
  next = i128(@bend(at + 1).abs()) * before * (before + across)
  offset = share_of(across, here, next)
  zero: Volume = Milliliters.units(@readings[at].volume_ml.units + offset)
  proof rounds_at_any_scale(offset, across, here, next)
  proof common_denominator(@readings, at, zero, here, next)
  zero
}

// A bend is under 2^49, and the two widths that scale it are under 2^48 together.
const max_weight: i128 = 1 << 97

// Divides a step in the ratio `here` to `next`, and returns the first part.
fn share_of(step: VolumeStep, here: i128, next: i128) -> Int {
  require 0 < here <= max_weight and 0 <= next <= max_weight
  claim never panics
  claim 0 <= result <= step
  claim is_rounded(result, step * here, here + next)

  Int((step * here + (here + next) / 2) / (here + next))
}

proof fn rounds_at_any_scale(offset: Int, across: Int, here: Int, next: Int) {
  require across > 0 and is_rounded(offset, across * here, here + next)
  claim is_rounded(offset, across * (across * here), across * here + across * next)
}

// `zero_after` leaves out the width of the step itself, which is a factor of both spacings.
proof fn common_denominator(readings: [Reading], at: Int, zero: Volume, here: Int, next: Int) {
  spec before = width(readings, at - 1, at)
  spec across = width(readings, at, at + 1)
  spec after = width(readings, at + 1, at + 2)

  require 1 <= at < readings.size - 2
  require here == second_difference(readings, at).abs() * after * (across + after)
  require next == second_difference(readings, at + 1).abs() * before * (before + across)
  require is_rounded(
    zero.units - readings[at].volume_ml.units,
    across * (across * here),
    across * here + across * next,
  )

  claim is_zero_after(readings, at, zero)

  prove second_difference(readings, at).abs() * spacing(readings, at + 1) == across * here
  prove second_difference(readings, at + 1).abs() * spacing(readings, at) == across * next
}

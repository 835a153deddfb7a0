// A titration curve, and how its endpoint is found. The arithmetic is on whole numbers, so rounding
// never decides a sign.
import json { Json }
import sql { Row }

pub type Milliliters = Decimal(4)
pub type Millivolts = Decimal(3)
pub type Volume = Milliliters where 0 <= it <= 1000
pub type Potential = Millivolts where -10_000 <= it <= 10_000

pub data Reading { volume_ml: Volume, potential_mv: Potential }
pub Reading is Json
pub Reading is Row

pub data Curve { readings: List<Reading> }
  where every at in 1..readings.size { readings[at - 1].volume_ml < readings[at].volume_ml }

// Returns none unless each reading's volume is greater than the last.
pub fn Curve.from_readings(readings: [Reading]) -> Curve? {
  for at in 1..readings.size {
    if readings[at - 1].volume_ml >= readings[at].volume_ml { return none }
  }

  Curve { readings }
}

// Returns the volume at which the second derivative crosses zero. Noise and buffering add other
// crossings, so this takes the one where the curve is steepest.
pub fn Curve.endpoint(self) -> Volume? {
  claim if result is some(volume) {
    any at in 1..@readings.size - 2 {
      is_sign_change(@readings, at)
        and @readings[at].volume_ml <= volume <= @readings[at + 1].volume_ml
    }
  }

  claim (result is none) == every at in 1..@readings.size - 2 { not is_sign_change(@readings, at) }

  var steepest: Int? = none
  for at in 1..@readings.size - 2 {
    invariant if steepest is some(best) { 1 <= best < at and is_sign_change(@readings, best) }

    if not @crosses_after(at) { continue }
    if steepest is some(best) and not @step(at).is_steeper_than(@step(best)) { continue }
    steepest = at
  }

  @zero_after(try steepest)
}

// The second difference at a reading, times a positive number. With even steps of volume, that's
// the usual `before - 2 * here + after`, and otherwise each side is weighted by the other's step.
spec fn second_difference(readings: [Reading], at: Int) -> Int {
  if not (1 <= at < readings.size - 1) { return 0 }
  (before, here, after) = (readings[at - 1], readings[at], readings[at + 1])
  before.potential_mv.units * (after.volume_ml.units - here.volume_ml.units)
    - here.potential_mv.units * (after.volume_ml.units - before.volume_ml.units)
    + after.potential_mv.units * (here.volume_ml.units - before.volume_ml.units)
}

// Whether the second difference leaves its sign between this reading and the next, and takes the
// opposite one, either at once or after some zeros.
spec fn is_sign_change(readings: [Reading], at: Int) -> Bool {
  any later in at + 1..readings.size - 1 {
    are_opposite(second_difference(readings, at), second_difference(readings, later))
      and every between in at + 1..later { second_difference(readings, between) == 0 }
  }
}

spec fn are_opposite(a: Int, b: Int) -> Bool { a < 0 < b or b < 0 < a }

// The change from one reading to the next, in the last decimal place of each unit.
type Step { volume: VolumeStep, potential: PotentialStep }
type VolumeStep = Int where 1 <= it <= 10_000_000
type PotentialStep = Int where -20_000_000 <= it <= 20_000_000

fn Step.is_steeper_than(self, other: Step) -> Bool {
  @potential.abs() * other.volume > other.potential.abs() * @volume
}

fn Curve.step(self, at: Int) -> Step {
  (from, to) = (@readings[at], @readings[at + 1])
  Step {
    volume: to.volume_ml.units - from.volume_ml.units,
    potential: to.potential_mv.units - from.potential_mv.units,
  }
}

// How much the slope rises at a reading, times the volumes of the steps on either side.
fn Curve.bend(self, at: Int) -> Int {
  require 1 <= at < @readings.size - 1
  claim result == second_difference(@readings, at)

  (before, after) = (@step(at - 1), @step(at))
  after.potential * before.volume - before.potential * after.volume
}

fn Curve.crosses_after(self, at: Int) -> Bool {
  require 1 <= at < @readings.size - 2
  claim result == is_sign_change(@readings, at)

  sign = @bend(at).sign()
  if sign == 0 { return false }
  for later in at + 1..@readings.size - 1 {
    later_sign = @bend(later).sign()
    if later_sign != 0 { return later_sign != sign }
  }

  false
}

// Interpolates the second derivative between this reading and the next, and returns its zero.
fn Curve.zero_after(self, at: Int) -> Volume {
  require 1 <= at < @readings.size - 2 and @bend(at) != 0
  claim @readings[at].volume_ml <= result <= @readings[at + 1].volume_ml

  (before, across, after) = (@step(at - 1).volume, @step(at).volume, @step(at + 1).volume)

  // The second derivative at a reading is 2 * bend / (a * b * (a + b)), where a and b are the steps
  // beside it. These are the sizes of the two, over a common denominator.
  here = i128(@bend(at).abs()) * after * (across + after)
  next = i128(@bend(at + 1).abs()) * before * (before + across)
  offset = (across * here + (here + next) / 2) / (here + next)
  Milliliters.units(@readings[at].volume_ml.units + Int(offset))
}

fn curve_of(points: [(Volume, Potential)]) -> Curve {
  Curve { readings: points.map(((volume_ml, potential_mv)) => Reading { volume_ml, potential_mv }) }
}

// A reading at each whole milliliter, from 0.
fn evenly(potentials: [Potential]) -> Curve {
  curve_of(List.filled_by(potentials.size, at => (Volume(at), potentials[at])))
}

test "a textbook's silver titration ends at 24.34 mL" {
  // The second differences at 24.3 and 24.4 mL are 44 and -59, so it's 44/103 of the way.
  curve = curve_of([
    (24, 174),
    (24.1, 183),
    (24.2, 194),
    (24.3, 233),
    (24.4, 316),
    (24.5, 340),
    (24.6, 351),
  ])
  expect curve.endpoint(0) == 24.3427
}

test "a falling curve ends where its mirror image does" {
  expect evenly([0, 10, 50, 70]).endpoint(0) == 1.6
  expect evenly([0, -10, -50, -70]).endpoint(0) == 1.6
}

test "a curve that never bends both ways has no endpoint" {
  expect evenly([]).endpoint(0) is none
  expect evenly([0, 100, 110]).endpoint(0) is none
  expect evenly([5, 5, 5, 5, 5]).endpoint(0) is none
  expect evenly([0, 1, 4, 9, 16]).endpoint(0) is none
  expect evenly([0, 1, 3, 5, 9]).endpoint(0) is none  // The second difference only touches zero.
  expect evenly([0, 1, 3, 5, 7]).endpoint(0) is none
}

test "uneven steps along a straight line aren't a bend" {
  expect curve_of([(0, 0), (1, 10), (5, 50), (5.1, 51), (9, 90)]).endpoint(0) is none
}

test "with uneven steps, the second derivative itself is interpolated" {
  // The slopes are 1, 10 and 2, so the second derivative is 6 at 2 mL and -3.2 at 3 mL.
  expect curve_of([(0, 0), (2, 2), (3, 12), (7, 20)]).endpoint(0) == 2.6522
}

test "a crossing through zeros is at the first of them" {
  expect evenly([0, 10, 50, 90, 100]).endpoint(0) == 2
  expect evenly([0, 10, 50, 90, 130, 140]).endpoint(0) == 2
}

test "the steepest crossing wins, and the later of two that tie" {
  expect evenly([0, 1, 4, 5, 15, 115, 125, 126, 129, 130]).endpoint(0) == 4.5
  expect evenly([0, 1, 51, 52, 102, 103]).endpoint(0) == 3.5

  // A flatter crossing isn't one of the ties, wherever it is, but a falling one can be.
  expect evenly([0, 1, 11, 12, 22, 23, 73, 74, 124, 125, 175, 176]).endpoint(0) == 7.5
  expect evenly([0, 1, 51, 52, 102, 103, 153, 154, 164, 165, 175, 176]).endpoint(0) == 3.5
  expect evenly([0, 0, 50, 50, 0, 0, 50, 50]).endpoint(0) == 3.5
}

test "a crossing at a flattest point or on a level step doesn't count" {
  expect evenly([0, 5, 6, 11]).endpoint(0) is none and evenly([0, -5, -6, -11]).endpoint(0) is none
  expect evenly([0, 5, 5, 10]).endpoint(0) is none and evenly([0, -5, -5, -10]).endpoint(0) is none
  expect evenly([0, 5, 6, 7, 12]).endpoint(0) is none  // This one is through a zero.
}

test "a slope is compared with the least by its size, and isn't rounded" {
  heights: List<Potential> = [2, -2]
  for height in heights {
    // The slope is 0.666… mV/mL.
    curve = curve_of([(0, 0), (3, 0), (6, height), (9, height)])
    expect curve.endpoint(0.666) == 4.5 and curve.endpoint(0.667) is none
  }
}

test "the widest values don't overflow" {
  curve = curve_of([(0, 10_000), (333, -10_000), (667, 10_000), (1000, -10_000)])
  expect curve.endpoint(0) == 500 and curve.endpoint(1_000_000) is none
}

test "a sampled sigmoid's endpoint is near its true center" (center: u8, is_falling: Bool) {
  true_ml = 10.0 + F64(center) / 100.0
  height = if is_falling { -200.0 } else { 200.0 }
  points = List.filled_by(201, at => {
    millivolts = height * ((F64(at) / 10.0 - true_ml) / 0.15).tanh()
    potential: Potential = Millivolts.from_float(millivolts, :half_even) else panic("it's small")
    volume: Volume = Milliliters.units(at * 1000)
    (volume, potential)
  })

  expect curve_of(points).endpoint(0) is some(found) and (F64(found) - true_ml).abs() < 0.01
}

type Tenths = Int where 10 <= it <= 40
type ReadingCount = Int where 4 <= it <= 24

test "a weak acid or base that's stopped before its jump has no endpoint" (
  step: Tenths,
  count: ReadingCount,
  is_base: Bool,
) {
  // This is the Henderson-Hasselbalch equation, for an equivalence point at 25 mL.
  per_decade = if is_base { 59.16 } else { -59.16 }
  points = List.filled_by(min(count, 249 / step), at => {
    volume: Volume = Milliliters.units((at + 1) * step * 1000)
    millivolts = 132.5 + per_decade * (F64(volume) / (25.0 - F64(volume))).log10()
    potential: Potential = Millivolts.from_float(millivolts, :half_even) else panic("it's small")
    (volume, potential)
  })

  expect curve_of(points).endpoint(0) is none
}

type CoarseRise = Int where 0 <= it <= 4
type CoarseRises = List<CoarseRise> where 1 <= it.size <= 12

test "a symmetrical curve ends at its center, however many steps tie" (
  half: CoarseRises,
  is_falling: Bool,
) {
  // No step is steeper than the central one, and those beside it are flatter.
  rises = half + [3, 4, 3] + half.reversed()
  direction = if is_falling { -1 } else { 1 }
  potentials = List.filled_by(rises.size + 1, at => Potential(direction * rises[..at].sum()))
  expect evenly(potentials).endpoint(0) == Milliliters.units(rises.size * 5000)
}

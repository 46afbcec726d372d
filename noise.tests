// Builds a curve that has these slopes, starting at 1 second.
fn curve_with(slopes: [F64], differences: Int) -> List<Point> {
  List.filled_by(slopes.size + 1, level => {
    deviation = slopes[..level].sum().exp2()
    Point { window: 1 << level, tau: F64(1 << level), deviation, differences }
  })
}

fn noises(slopes: [F64], differences: Int = 1_000_000, on: Statistic = :allan) -> List<Noise> {
  noise_by_doubling(curve_with(slopes, differences), on, 30)
}

test "a slope gets the nearest noise" {
  expect noises([1.2, 0.6, -0.2, -0.3, -1.1]) == [:drift, :random_walk, :flicker, :white, :phase]
  expect noises([-1.6, 1.6]) == [:unclear, :unclear]
}

test "neighboring doublings with the same noise make one stretch" {
  expect find_stretches(curve_with([-0.5, -0.4, 0.9], 1000), :allan, 30) == [
    Stretch { from_tau: 1.0, to_tau: 4.0, noise: :white },
    Stretch { from_tau: 4.0, to_tau: 8.0, noise: :drift },
  ]

  expect find_stretches(curve_with([], 1000), :allan, 30).is_empty()
  expect find_stretches([], :allan, 30).is_empty()
}

test "a brief flat bottom is a bend, and a long one is flicker" {
  expect noises([-0.5, -0.2, 0.2, 0.5]) == [:white, :mixed, :mixed, :random_walk]
  expect noises([-0.5, 0.0, 0.5, 1.0]) == [:white, :mixed, :mixed, :drift]
  expect noises([-0.5, -0.2, 0.0, 0.2, 0.5]) == [:white, :flicker, :flicker, :flicker, :random_walk]
  expect noises([0.2, 0.5]) == [:mixed, :random_walk]
}

test "a change of slope that could be chance is unclear" {
  expect noises([-0.5, -0.1], 100) == [:white, :unclear]
  expect noises([-0.5, -0.1], 150) == [:white, :flicker]
  expect noises([-0.5, 1.0, 0.7, 1.0], 40) == [:white, :drift, :unclear, :drift]
}

test "a poorly supported scale is unclear" {
  expect noises([-0.5], 29) == [:unclear]
  expect noises([-0.5], 30) == [:white]
}

test "only a stretch that's zero at both ends is quiet" {
  expect noises([-F64.infinity(), 0.0]) == [:unclear, :quiet]
}

test "a slope that starts or ends in rounding errors names no noise" {
  var points = curve_with([each(-1.0, -0.5, 0.0, 0.5, 1.0)], 1_000_000)
  edit quiet = points[each(0, 1)]
  quiet.resolution = quiet.deviation
  expect noise_by_doubling(points, :allan, 30) == [:unclear]
}

test "the names change halfway between the noises' slopes, and end at ±1.5" {
  expect noises([1.51, 1.49, 0.76, 0.74, 0.26, 0.24])
    == [:unclear, :drift, :drift, :random_walk, :random_walk, :flicker]
  expect noises([-0.24, -0.26, -0.74, -0.76, -1.49, -1.51])
    == [:flicker, :white, :white, :phase, :phase, :unclear]
}

test "a bend needs a lower slope before it and a higher one after it" {
  expect noises([-1.0, -0.5, 0.0]) == [:phase, :mixed, :flicker]
  expect noises([0.5, 0.0, 0.5]) == [:random_walk, :flicker, :random_walk]
  expect noises([-0.5, 0.0, -0.5]) == [:white, :flicker, :white]
}

test "on the Hadamard curve alone, drift takes in slopes up to 2.5" {
  expect noises([2.51, 2.49, 1.51, -1.49, -1.51], on: :hadamard)
    == [:unclear, :drift, :drift, :phase, :unclear]
  expect noises([-0.5, 0.0, 2.0], on: :hadamard) == [:white, :mixed, :drift]
  expect noises([-0.5, 0.0, 2.0], on: :allan) == [:white, :mixed, :unclear]
}

test "a doubling that's too steep is unclear, but is the side of a bend" {
  curve = each(Statistic.all)
  expect noises([-0.5, 0.0, 3.0], on: curve) == [:white, :mixed, :unclear]
  expect noises([-2.0, 0.0, 0.5], on: curve) == [:unclear, :mixed, :random_walk]
  expect noises([-2.0, -1.0, 1.0, 3.0, 4.0], on: curve)
    == [:unclear, :mixed, :mixed, :unclear, :unclear]
  expect noises([-0.5, 0.0, 0.0, 0.0, 2.0], on: curve)[1..4] == [:flicker, :flicker, :flicker]

  // These are steep in the wrong direction.
  expect noises([-0.5, 0.0, -2.0], on: curve) == [:white, :flicker, :unclear]
  expect noises([3.0, 0.0, 0.5], on: curve) == [:unclear, :flicker, :random_walk]
}

test "a steep doubling that's also unclear for another reason isn't the side of a bend" {
  curve = each(Statistic.all)
  var rising = curve_with([-0.5, 0.0, 3.0], 1_000_000)
  rising[3].differences = 29
  expect noise_by_doubling(rising, curve, 30) == [:white, :flicker, :unclear]

  var falling = curve_with([-2.0, 0.0, 0.5], 1_000_000)
  falling[0].resolution = falling[0].deviation
  expect noise_by_doubling(falling, curve, 30) == [:unclear, :flicker, :random_walk]
}

test "a doubling is judged by its longer scale's differences" {
  var points = curve_with([-0.1], 200)
  points[1].differences = 127  // Here 4.5 / sqrt(differences) falls below the change of 0.4.
  expect noise_by_doubling(points, :allan, 30) == [:flicker]
  expect noise_by_doubling(points, :allan, 128) == [:unclear]
  points[1].differences = 126
  expect noise_by_doubling(points, :allan, 30) == [:unclear]
}

test "a valley between two sources has no flicker or walk, however steep its sides are" {
  (fall, rise) = (-F64(each(2..=12)) / 4.0, F64(each(4..=16)) / 4.0)
  crossing = 5.0 + F64(each(0..8)) / 8.0
  heights = List.filled_by(12, level => {
    past = F64(level) - crossing
    (fall * past).exp2().hypot((rise * past).exp2()).log2()
  })

  named = noises(List.filled_by(11, at => heights[at + 1] - heights[at]), on: each(Statistic.all))
  expect not named.has(:flicker) and not named.has(:random_walk)
}

// Takes a deviation and a count of differences for each scale.
fn best_of(scales: [(F64, Int)]) -> Best {
  points = List.filled_by(scales.size, level => {
    (deviation, differences) = scales[level]
    Point { window: 1 << level, tau: F64(1 << level), deviation, differences }
  })

  find_best(points, 30)
}

test "the bottom of a valley is the best" {
  expect best_of([(4.0, 120), (2.0, 60), (4.0, 30)]) is :found(Point { window: 2, .. })
}

test "the lower of two valleys is the best" {
  best = best_of([(4.0, 900), (2.0, 900), (4.0, 900), (1.0, 900), (4.0, 900)])
  expect best is :found(Point { window: 8, .. })
}

test "on a flat bottom, the shortest time is the best" {
  best = best_of([(4.0, 900), (2.0, 900), (2.0, 900), (2.0, 900), (4.0, 900)])
  expect best is :found(Point { window: 2, .. })
}

test "a poorly supported scale is neither the best nor evidence for it" {
  expect best_of([(8.0, 900), (4.0, 900), (2.0, 900), (50.0, 29)]) == :no_rise_yet
  expect best_of([(4.0, 900), (2.0, 900), (4.0, 900), (0.1, 29)]) is :found(Point { window: 2, .. })
}

test "a rise within the error bars isn't evidence" {
  expect best_of([(20.0, 100), (10.0, 100), (12.2, 100)]) == :no_rise_yet
  expect best_of([(12.2, 100), (10.0, 100), (20.0, 100)]) == :no_gain
  expect best_of([(12.3, 100), (10.0, 100), (12.3, 100)]) is :found(_)
}

test "a valley isn't the best if the curve ends lower" {
  expect best_of([(4.0, 900), (2.0, 900), (4.0, 900), (1.0, 900)]) == :no_rise_yet
}

test "a wide error bar on the lowest scale doesn't hide that averaging helps" {
  expect best_of([(10.0, 9000), (9.0, 4000), (8.9, 30)]) == :no_rise_yet
}

test "a valley with a wide error bar at its bottom still has both sides" {
  expect best_of([(10.0, 9000), (9.0, 4000), (8.9, 60), (20.0, 30)]) == :uncertain_bottom
  expect best_of([(20.0, 9000), (9.0, 4000), (8.9, 60), (12.0, 30)]) == :uncertain_bottom
}

test "the far side of a hump is no gain, and its near side is no rise" {
  expect best_of([(1.0, 900), (4.0, 900), (2.0, 900)]) == :no_gain
  expect best_of([(2.0, 900), (4.0, 900), (1.0, 900)]) == :no_rise_yet
}

test "a curve that's short, flat or rising has no best time" {
  expect best_of([]) == :too_little_data
  expect best_of([(4.0, 60), (2.0, 30), (4.0, 14)]) == :too_little_data
  expect best_of([(0.0, 900), (0.0, 900), (0.0, 900)]) == :no_gain
  expect best_of([(1.0, 900), (2.0, 900), (4.0, 900)]) == :no_gain
}

test "each verdict is printed in its own words" {
  point = Point { window: 8, tau: 0.25, deviation: 3.0, differences: 40 }
  expect "{Best.found(point)}" == "The best averaging time is 0.25 s."
  expect "{Best.too_little_data}" == "No best averaging time: too few scales are well supported."
  expect "{Best.no_gain}" == "No best averaging time: averaging doesn't clearly help."
  expect "{Best.no_rise_yet}"
    == "No best averaging time: longer averages aren't clearly worse so far."
  expect "{Best.uncertain_bottom}"
    == "No best averaging time: the bottom of the curve is still too uncertain."
}

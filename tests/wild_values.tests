// However wild a value is, a deviation's resolution covers what rounding has done to it.
import ./streams { measure }

// Many instruments log this for a failed measurement.
const failed = 9.91e37

test "a wild time error doesn't silently erase its run's noise" {
  clock = measure([0.0, failed, 0.0, 0.0, 2.0, 2.0, 0.0, 0.0, 2.0])
  (point, exact) = each(
    (clock.allan().points[1], 1.22474),
    (clock.hadamard().points[1], 1.44338),
    (clock.allan().points[2], 0.35355),
  )

  expect point.deviation.is_near(exact, max(point.resolution, 5e-6))
}

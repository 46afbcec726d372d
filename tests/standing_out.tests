// A step or an outlier isn't reported as noise.
import ./streams { analyze, measure, pulse, white_noise }

fn step(before: Size, after: Size, height: F64) -> List<F64> {
  List.filled(before, 0.0) + List.filled(after, height)
}

test "a step is refused" { expect analyze(step(500, 500, 1000.0)).budget() fails _ }

test "a clock that's corrected while it's logged is refused" {
  var time_errors = pulse(0, 10_000)
  for edit time_error in time_errors[5000..] { time_error += 1e-3 }
  expect measure(time_errors).budget() fails _
}

test "one outlier is refused, even below the shortest time" {
  var readings = white_noise(0, 10_000)
  readings[5000] += 1000.0
  expect analyze(readings).budget(shortest: each(0.0, 4.0)) fails _
}

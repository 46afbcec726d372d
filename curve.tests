import ./noise { Noise }

test scientific {
  0.0      => "0.000e0"
  1.25e-11 => "1.250e-11"
  91.22945 => "9.123e1"
  0.99996  => "1.000e0"
  5e-324   => "5.000e-324"
  1e300    => "1.000e300"
  -0.99996 => "-1.000e0"
}

test "a curve prints as a table" {
  points: List<Point> = [
    Point { window: 1, tau: 0.5, deviation: 0.03, differences: 399 },
    Point { window: 2, tau: 1.0, deviation: 0.02, differences: 199 },
    Point { window: 4, tau: 2.0, deviation: 0.04, differences: 99 },
  ]

  expect "{interpret(points, :allan, 30)}" == """
    tau (s)  deviation  differences  up to the next row
        0.5   3.000e-2          399  white noise
          1   2.000e-2          199  drift
          2   4.000e-2           99
    The best averaging time is 1 s.
    """
}

test "an empty curve says why it has no best time" {
  expect "{interpret([], :allan, 30)}" == """
    tau (s)  deviation  differences  up to the next row
    No best averaging time: too few scales are well supported.
    """
}

test "each noise is printed by its own name, on the rows where its stretch goes on" {
  (noise, name) = each(
    (Noise.phase, "phase or quantization noise"),
    (Noise.white, "white noise"),
    (Noise.flicker, "flicker noise"),
    (Noise.random_walk, "random walk"),
    (Noise.drift, "drift"),
    (Noise.mixed, "one noise giving way to another"),
    (Noise.quiet, "no noise"),
    (Noise.unclear, "unclear"),
  )

  points = List.filled_by(3, level => {
    Point { window: 1 << level, tau: F64(1 << level), deviation: 1.0, differences: 50 }
  })

  stretch = Stretch { from_tau: 1.0, to_tau: 4.0, noise }
  expect "{Curve { points, stretches: [stretch], best: :no_gain }}" == """
    tau (s)  deviation  differences  up to the next row
          1    1.000e0           50  {name}
          2    1.000e0           50  {name}
          4    1.000e0           50
    No best averaging time: averaging doesn't clearly help.
    """
}

// A budget of exactly these sizes, for 1 s to 1,000 s.
fn budget_of(sizes: [F64]) -> Budget {
  [phase, white, flicker, random_walk, drift] = sizes.map(size => Estimate {
    value: size,
    low: size,
    high: size,
  }) else panic("there are five terms")

  points = List.filled_by(4, at => {
    Point { window: 1 << at, tau: F64(10).powi(at), deviation: 0.0, differences: 30 }
  })

  Budget { phase, white, flicker, random_walk, drift, points, allan: [] }
}

test "each term gives the deviation in the standard's table" {
  (term, size, deviation) = each(
    (Term.phase, 2.0, 0.288_675_1),
    (Term.white, 2.0, 0.577_350_3),
    (Term.flicker, 2.0, 1.328_564_9),
    (Term.random_walk, 2.0, 4.0),
    (Term.drift, -2.0, 16.970_562_7),
  )

  prediction =
    budget_of(Term.all.map(other => if other == term { size } else { 0.0 })).deviation_at(12.0)
  expect prediction.deviation.is_near(deviation, 1e-7)
  expect prediction.largest == term
}

test "the terms' squares add up, in any unit" {
  unit = each(1e-300, 1.0, 1e300)
  prediction = budget_of([unit, 3.0 * unit, unit, 2.0 * unit, unit]).deviation_at(3.0)
  variance = 1.0 / 3.0 + 3.0 + 0.441_271_2 + 4.0 + 4.5
  expect (prediction.deviation / unit).is_near(variance.sqrt(), 1e-7)
  expect prediction.largest == :drift
}

test "the earlier term wins a tie for largest" {
  expect budget_of([1.0, F64(3).sqrt(), 0.0, 0.0, 0.0]).deviation_at(1.0).largest == :phase
}

test "a point matches within a tenth, four error bars and its resolution" {
  // The tolerance around 10 is 10 × (0.1 + 4 / 10) + 1.
  (deviation, is_match) = each((3.99, false), (4.0, true), (16.0, true), (16.01, false))
  point = Point { window: 1, tau: 1.0, deviation, differences: 100, resolution: 1.0 }
  expect matches(point, 10.0) == is_match
  expect not matches(point, F64.infinity())
}

test "a refused time says why" {
  expect "{NoPrediction.mismatch}" == "no deviation: the budget doesn't match the Allan curve"
  expect "{NoPrediction.out_of_range}" == "no deviation: the time is outside the budget's scales"
}

test "a budget prints as a table, where an unseen term has only its range" {
  budget = Budget {
    ..budget_of([0.0; 5]),
    phase: Estimate { value: 0.0, low: 0.0, high: 4e-5 },
    white: Estimate { value: 0.005, low: 0.0049, high: 0.0051 },
    flicker: Estimate { value: 0.001, low: 0.0, high: 0.002 },
    random_walk: Estimate { value: 30.0, low: 20.0, high: 40.0 },
    drift: Estimate { value: -0.25, low: -0.3, high: -0.2 },
  }

  expect "{budget}" == """
    term                             estimate  99% range               unit
    phase or quantization noise, Q   not seen  0.000e0 to 4.000e-5     u·s
    white noise, N                   5.000e-3  4.900e-3 to 5.100e-3    u·√s
    flicker floor, B                 not seen  0.000e0 to 2.000e-3     u
    random walk, K                    3.000e1  2.000e1 to 4.000e1      u/√s
    drift rate, R                   -2.500e-1  -3.000e-1 to -2.000e-1  u/s
    The scales used are 1 s to 1000 s, and u is the readings' unit.
    """
}

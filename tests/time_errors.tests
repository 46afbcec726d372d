import stability { BadInterval, BadTimeError, TimeErrorAnalyzer }
import ./streams {
  analyze, analyze_clock, analyze_runs, nbs_readings, ramp, rows, seen_terms, sizes,
}

// These make the NBS test data.
const nbs_time_errors = [0.0, 892.0, 1701.0, 2524.0, 3322.0, 3993.0, 4637.0, 5520.0, 6423.0, 7100.0]

test "ten time errors give the curves of their nine readings" {
  clock = analyze_clock(nbs_time_errors)
  expect clock.run_length() == 9
  expect rows(clock.allan()) == [(1.0, "91.22945", 8), (2.0, "115.80821", 3), (4.0, "39.06765", 1)]
  expect rows(clock.hadamard()) == [(1.0, "70.80607", 7), (2.0, "116.79799", 2)]

  plain = analyze(nbs_readings)
  expect clock.allan() == plain.allan()
  expect clock.hadamard() == plain.hadamard()
}

test "an offset drops out of the readings, and the interval divides them" {
  clock = analyze_clock(nbs_time_errors.map(time_error => time_error + 1e6), 0.5)
  expect clock.run_length() == 9
  expect rows(clock.allan()) == [(0.5, "182.45890", 8), (1.0, "231.61642", 3), (2.0, "78.13530", 1)]
  expect clock.hadamard().points.map(point => point.differences) == [7, 2]
}

test "there's no curve until there are three time errors" {
  var clock = TimeErrorAnalyzer.new(2.0)
  for at, time_error in [5.0, 7.0, 13.0] {
    expect clock.allan().points.is_empty()
    clock.add(time_error)
    expect clock.run_length() == at
  }

  expect rows(clock.allan()) == [(2.0, "1.41421", 1)]
}

test "the interval has the same limits as for plain readings" {
  expect TimeErrorAnalyzer.new(
    each(0.0, -1.0, F64.nan(), F64.infinity(), 1e281)
  ) fails BadInterval { .. }
  expect TimeErrorAnalyzer.new(each(5e-324, 1e280)) succeeds
}

test "a clock that gains steadily has zero deviation" {
  clock = analyze_clock(ramp(3.0, 0.25, 1000))
  for (curve, differences) in [(clock.allan(), 998), (clock.hadamard(), 997)] {
    expect curve.points.all(point => point.deviation == 0.0)
    expect curve.points[0].differences == differences
  }
}

test "time errors that grow as a square are all drift" {
  squares = List.filled_by(257, at => F64(at * at))
  budget = analyze_clock(squares).budget()
  expect (budget.shortest(), budget.longest()) == (1.0, 8.0)
  expect sizes(budget) == [0.0, 0.0, 0.0, 0.0, 2.0]
  expect seen_terms(budget) == [:drift]
  expect analyze_clock(squares[..256]).budget() fails :too_few_scales
}

test "a time error that isn't a number within the limit is refused" {
  given = each(F64.nan(), F64.infinity(), -F64.infinity(), 1.000_000_1e300, -2e300)
  var clock = analyze_clock([0.0, 1.0, 3.0])

  // The second time, there's no time error before it.
  for _ in 0..2 {
    clock.add(given) catch refusal {
      expect refusal.time_error.bits() == given.bits() and refusal.fault == :time_error
      continue
    }

    panic("it was accepted")
  }

  expect rows(clock.allan()) == [(1.0, "0.70711", 1)]
}

test "a time error is refused for the reading that it would make" {
  // With the shorter interval, the reading overflows.
  var clock = analyze_clock([0.0], each(0.001, 1e-300))
  time_error = each(1e299, -1e299)
  expect clock.add(time_error) fails BadTimeError { time_error, fault: :reading }
  expect clock.allan().points.is_empty() and clock.hadamard().points.is_empty()
}

test "a time error and its reading may both be at the limit" {
  expect analyze_clock([-1e300, 1e300, -1e300], 2.0).allan()
    == analyze([1e300, -1e300], 2.0).allan()
}

test "no reading spans a gap or uses a refused time error" {
  var clock = analyze_clock([0.0, 1.0, 3.0, 7.0])
  clock.mark_gap()
  for time_error in [500.0, 510.0, 523.0] { clock.add(time_error) }
  expect clock.add(F64.nan()) fails BadTimeError { fault: :time_error, .. }
  clock.add(-1e300)
  expect clock.add(1e299) fails BadTimeError { fault: :reading, .. }
  for time_error in [-90.0, -70.0, -45.0] { clock.add(time_error) }
  expect clock.run_length() == 2
  expect clock.allan() == analyze_runs([[1.0, 2.0, 4.0], [10.0, 13.0], [20.0, 25.0]]).allan()
}

fn message(time_errors: [F64], interval: F64) -> Text {
  _ = analyze_clock(time_errors, interval) catch problem { return "{problem}" }
  ""
}

test "a refusal says whether the time error or its reading was at fault" {
  expect message([0.0, -2e300], 1.0) == "the time error -2e+300 isn't a number within ±1e+300"
  expect message([0.0, 1e299], 0.001) == "the time error 1e+299 would make a reading beyond ±1e+300"
}

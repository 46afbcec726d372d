import random
import ./noise_terms { NoiseTerm }

// Leaves the last run open.
fn slope_of(runs: [List<F64>]) -> Slope {
  var trend = Trend.new(), length = 0
  for run in runs {
    trend.end_run(length)
    for earlier, reading in run { trend.add(reading, earlier) }
    length = run.size
  }

  trend.slope(length)
}

// The textbook formula, which measures each run's readings and positions from their means.
fn plain_slope(runs: [List<F64>]) -> F64 {
  var products = 0.0, squares = 0.0
  for run in runs {
    mean = run.sum() / F64(run.size)
    for at, reading in run {
      position = F64(at) - F64(run.size - 1) / 2.0
      products += position * (reading - mean)
      squares += position * position
    }
  }

  products / squares
}

test "the slope is the textbook one, in any unit" (lengths: List<u8>, seed: u32) {
  var rng = random.new(seed)
  runs = (lengths + [2]).map(length => {
    offset = 10.0 * rng.normal()
    rate = rng.normal()
    List.filled_by(length, at => offset + rate * F64(at) + rng.normal())
  })

  for unit in [1.0, 1e-300, 1e296] {
    slope = slope_of(runs.map(run => run.map(reading => reading * unit))).value
    expect (slope / unit).is_near(plain_slope(runs), 1e-12)
  }
}

test "a longer run counts for more, and a lone reading for nothing" {
  expect slope_of([[0.0, 1.0, 2.0], [], [1e9], [7.0, 3.0]]).value == 0.0
}

test "the largest readings don't overflow" {
  expect (slope_of([List.filled_by(100_000, at => 2e295 * F64(at))]).value / 2e295).is_near(
    1.0,
    1e-15,
  )
}

test "rounding doesn't build up, over one long run or many short ones" {
  length = each(3, 300_000)
  run = List.filled_by(length, at => 0.1 * F64(at))
  expect slope_of(List.filled(300_000 / length, run)).value.is_near(0.1, 1e-16)
}

// The slope is linear in the readings, so its variance is the sum of the squared slopes that each
// independent kick gives. `effect` is what a kick does to a reading, given the positions of both.
fn chance_slope_from(lengths: [Size], effect: fn(Int, Int) -> F64) -> F64 {
  var variance = 0.0
  for kicked, length in lengths {
    for kick in 0..=length {
      var runs = lengths.map(each => List.filled(each, 0.0))
      runs[kicked] = List.filled_by(length, at => effect(kick, at))
      variance += plain_slope(runs).powi(2)
    }
  }

  variance.sqrt()
}

// This noise at a size of 1, and none of the others.
fn only(noise: NoiseTerm) -> Variances {
  per_noise(other => if other == noise { 1.0 } else { 0.0 })
}

test "the slope by chance is exact for phase noise, white noise and a walk" {
  lengths: List<Size> = [each(2, 3, 40), 0, 1, each(0, 25)]
  slope = slope_of(lengths.map(length => List.filled(length, 0.0)))
  phase = chance_slope_from(lengths, (kick, at) => F64(Int(kick == at + 1) - Int(kick == at)))
  white = chance_slope_from(lengths, (kick, at) => F64(Int(kick == at)))
  walk = chance_slope_from(lengths, (kick, at) => F64(Int(kick <= at)))
  expect slope.by_chance(only(:phase)).is_near(phase, 1e-12)
  expect slope.by_chance(only(:white)).is_near(white, 1e-12)
  expect slope.by_chance(only(:random_walk)).is_near(walk, 1e-12)
}

test "the slope by chance of flicker noise is that of its spectrum" {
  // The spectrum is B² / (π f), so each slice of ln f has a variance of B² / π times its width.
  var variance = 0.0
  for slice in 0..1000 {
    frequency = 0.5 * (-0.01 * F64(slice)).exp()
    for phase in [0.0, pi / 2.0] {
      wave = List.filled_by(100, at => (2.0 * pi * frequency * F64(at) + phase).sin())
      variance += 0.01 / pi * plain_slope([wave]).powi(2)
    }
  }

  chance = slope_of([List.filled(100, 0.0)]).by_chance(only(:flicker))
  expect (chance / variance.sqrt()).is_near(1.0, 0.01)
}

test "the allowance for rounding is three to four times the most that it can move the slope" {
  // The worst errors are all down in the first half of a run, and all up in the second.
  runs = [each(2, 3, 40, 41), each(1, 25)].map(length => {
    List.filled_by(length, at => F64((2 * at - (length - 1)).sign()))
  })

  expect 2.999 < slope_of(runs).rounding(1.0) / plain_slope(runs) < 4.001
}

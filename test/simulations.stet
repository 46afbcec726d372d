// Analyzes 100 simulated streams of each kind, and checks that at least 90 give what's expected.
import math { pi }
import random
import stability { Analyzer, Budget, Term }
import ../tests/streams {
  aging, analyze, analyze_clock, analyze_clock_with_gap, corrected_pulse, flicker_noise,
  noise_with_outlier, pulse, refusal, seen_terms, white_noise,
}

// A stream's true Q, N, B, K and R, and the chance that a reading is lost.
data Sensor {
  interval: F64 = 1.0,
  length: Size,
  q: F64 = 0.0,
  n: F64 = 0.0,
  b: F64 = 0.0,
  k: F64 = 0.0,
  r: F64 = 0.0,
  loss: F64 = 0.0,
}

const gyroscope = Sensor { interval: 0.01, length: 200_000, n: 0.005, k: 0.003 }

fn Sensor.simulate(self, seed: Int) -> Analyzer {
  var analyzer = Analyzer.new(@interval), rng = random.new(seed)
  var phase = rng.normal(), walk = 0.0
  for at, flicker in flicker_noise(edit rng, @length, @b, octaves: 18) {
    previous = replace(edit phase, rng.normal())
    walk += @k * @interval.sqrt() * rng.normal()
    noise =
      @q * (phase - previous) / @interval + @n / @interval.sqrt() * rng.normal() + flicker + walk
    if rng.chance(@loss) {
      analyzer.mark_gap()
    } else {
      analyzer.add(noise + @r * F64(at) * @interval)
    }
  }

  analyzer
}

fn Sensor.size_of(self, term: Term) -> F64 {
  match term {
    :phase => @q
    :white => @n
    :flicker => @b
    :random_walk => @k
    :drift => @r
  }
}

// Whether each range holds the truth, and just these terms are seen.
fn Sensor.is_described_by(self, budget: Budget, seen: [Term]) -> Bool {
  Term.all.all(term => {
    estimate = budget.estimate(term)
    estimate.low <= @size_of(term) <= estimate.high and estimate.is_seen() == seen.has(term)
  })
}

fn is_within(value: F64, percent: F64, truth: F64) -> Bool {
  value.is_near(truth, truth * percent / 100.0)
}

// Whether just this term is seen, and its estimate is near the truth.
fn sees_only(budget: Budget, term: Term, percent: F64, truth: F64) -> Bool {
  seen_terms(budget) == [term] and is_within(budget.estimate(term).value, percent, truth)
}

fn measures_a_gyroscope(seed: Int) -> Bool {
  budget = gyroscope.simulate(seed).budget()
  prediction = budget.deviation_at(10.0)
  gyroscope.is_described_by(budget, [:white, :random_walk])
    and (budget.shortest(), budget.longest()) == (0.01, 40.96)
    and [budget.white.low, budget.white.value, budget.white.high].all(n => is_within(n, 5.0, 0.005))
    and is_within(budget.random_walk.value, 25.0, 0.003)
    and is_within(prediction.deviation, 20.0, 0.0057)
    and prediction.largest == :random_walk
}

fn tells_drift_from_a_walk(seed: Int) -> Bool {
  sensor = Sensor { ..gyroscope, r: 0.002 }
  steady = gyroscope.simulate(seed).budget()
  budget = sensor.simulate(seed).budget()
  prediction = budget.deviation_at(10.0)
  sensor.is_described_by(budget, [:white, :random_walk, :drift])
    and Term.all.all(term => {
      moved = budget.estimate(term).value - steady.estimate(term).value
      moved.is_near(if term == :drift { 0.002 } else { 0.0 }, 1e-9)
    })
    and is_within(prediction.deviation, 20.0, 0.01525)
    and prediction.largest == :drift
}

fn admits_that_gaps_hide_a_walk(seed: Int) -> Bool {
  sensor = Sensor { ..gyroscope, loss: 1.0 / 200.0 }
  budget = sensor.simulate(seed).budget()
  sensor.is_described_by(budget, [:white]) and is_within(budget.white.value, 5.0, 0.005)
}

fn sees_no_walk_in_drift(seed: Int) -> Bool {
  sensor = Sensor { length: 1024, n: 1.0, r: 0.04 }
  budget = sensor.simulate(seed).budget()
  sensor.is_described_by(budget, [:white, :drift]) and is_within(budget.drift.value, 2.0, 0.04)
}

fn separates_four_noises(seed: Int) -> Bool {
  sensor = Sensor { length: 262_144, q: 1.0, n: 1.0, b: 0.2, k: 0.01 }
  budget = sensor.simulate(seed).budget()
  sensor.is_described_by(budget, [:phase, :white, :flicker, :random_walk])
    and is_within(budget.phase.value, 10.0, 1.0)
    and is_within(budget.white.value, 10.0, 1.0)
    and is_within(budget.flicker.value, 15.0, 0.2)
    and is_within(budget.random_walk.value, 30.0, 0.01)
}

fn sees_only_a_walk_in_a_walk(seed: Int) -> Bool {
  sensor = Sensor { length: 16384, k: 1.0 }
  budget = sensor.simulate(seed).budget()
  sensor.is_described_by(budget, [:random_walk])
    and budget.deviation_at(1.0).largest == :random_walk
}

fn leaves_out_a_daily_cycle(seed: Int) -> Bool {
  var analyzer = Analyzer.new(60.0), rng = random.new(seed)
  for minute in 0..90 * 1440 {
    analyzer.add(rng.normal() + (2.0 * pi * F64(minute) / 1440.0).sin())
  }

  budget = analyzer.budget(longest: 2000.0)
  refusal(analyzer) is some(:mismatch(_))
    and (budget.shortest(), budget.longest()) == (60.0, 1920.0)
    and is_within(budget.white.value, 5.0, 7.746)
}

fn measures_the_jitter_of_a_pulse(seed: Int) -> Bool {
  sees_only(analyze_clock(pulse(seed, 100_000)).budget(), :phase, 2.0, 5e-9)
}

fn needs_a_gap_at_a_step(seed: Int) -> Bool {
  log = corrected_pulse(seed)
  refusal(analyze_clock(log).frequencies) == :stands_out(1.0)
    and sees_only(analyze_clock_with_gap(log[..5000], log[5000..]).budget(), :phase, 5.0, 5e-9)
}

fn refuses_only_a_large_outlier(seed: Int) -> Bool {
  spoiled = analyze(noise_with_outlier(seed, 1000.0))
  refusal(spoiled) == :stands_out(1.0)
    and refusal(spoiled, shortest: 4.0) == :stands_out(1.0)
    and sees_only(analyze(noise_with_outlier(seed, 12.0)).budget(), :white, 5.0, 1.0)
}

fn understates_the_noise_of_a_stuck_sensor(seed: Int) -> Bool {
  analyzer = analyze(white_noise(seed, 5000) + List.filled(15_000, 0.0))

  // Only a quarter of the differences have noise, so chance moves the curve more than a budget
  // allows for, and now and then it's refused. That counts as a miss.
  budget = analyzer.budget() catch _ { return false }
  budget.white.is_seen() and 0.4 <= budget.white.value <= 0.55
}

fn sees_drift_in_hum_that_is_left_out(seed: Int) -> Bool {
  var analyzer = Analyzer.new(1.0 / 400.0), rng = random.new(seed)
  for at in 0..10_000 {
    analyzer.add((2.0 * pi * F64(at) / 8.0 + 0.3).sin() + 1e-5 * rng.normal())
  }

  drift = analyzer.budget(shortest: 0.02).drift
  drift.is_seen() and is_within(-drift.value, 2.0, 6.25e-5)
}

fn finds_the_best_time_of_an_aging_oscillator(seed: Int) -> Bool {
  analyze(aging(seed, 100_000, 1e-5)).hadamard().best is :found(best) and best.tau == 64.0
}

// Unlike the other cases, this has to hold for every stream.
fn check_that_nothing_stands_out_of_white_noise() {
  for seed in 0..1000 {
    analyzer = Sensor { length: 256, n: 1.0 }.simulate(seed)
    if refusal(analyzer) is some(:stands_out(tau)) { panic("seed {seed} stands out at {tau} s") }
  }
}

// A refusal that a case doesn't expect fails the whole script.
fn check<E>(name: Str, holds: fn(Int) -> Bool fails E) fails E {
  var count = 0
  for seed in 0..100 { count += Int(holds(seed)) }
  Console.print("{name}: {count} of 100")
  if count < 90 { panic("too few streams were right") }
}

fn main() {
  check("a gyroscope", measures_a_gyroscope)
  check("with drift", tells_drift_from_a_walk)
  check("with gaps", admits_that_gaps_hide_a_walk)
  check("white noise and drift", sees_no_walk_in_drift)
  check("all four noises", separates_four_noises)
  check("a walk alone", sees_only_a_walk_in_a_walk)
  check("a daily cycle", leaves_out_a_daily_cycle)
  check("a receiver's pulse", measures_the_jitter_of_a_pulse)
  check("a corrected clock", needs_a_gap_at_a_step)
  check("an outlier", refuses_only_a_large_outlier)
  check("a stuck sensor", understates_the_noise_of_a_stuck_sensor)
  check("hum", sees_drift_in_hum_that_is_left_out)
  check("an aging oscillator", finds_the_best_time_of_an_aging_oscillator)
  check_that_nothing_stands_out_of_white_noise()
}

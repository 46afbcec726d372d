// What has to hold of a budget, whatever the readings are.
import random
import stability { Analyzer, Budget, Term }
import ./streams { analyze, analyze_runs, ramp, seen_terms, sizes, white_noise, with_drift }

// White noise and a walk, in one run that's long enough for a budget and then runs of these
// lengths.
fn noisy_runs(seed: Int, lengths: [u8]) -> List<List<F64>> {
  var rng = random.new(seed), walk = 0.0
  ([512] + lengths.map(length => Int(length))).map(length => {
    List.filled_by(length, _ => {
      walk += 0.2 * rng.normal()
      walk + rng.normal()
    })
  })
}

// By rare chance, noise doesn't match its own budget. Then there's nothing to compare.
fn budget_of(runs: [List<F64>]) -> Budget? {
  analyze_runs(runs).budget() catch :mismatch(_) { return none }
}

// Rounding can end a fit a step sooner, which moves it by about a millionth of its range.
fn expect_same(budget: Budget, expected: Budget, extra_drift: F64) {
  for term in Term.all {
    (got, wanted) = (budget.estimate(term), expected.estimate(term))
    for (a, b) in [(got.value, wanted.value), (got.low, wanted.low), (got.high, wanted.high)] {
      if term == :drift {
        expect (a - extra_drift).is_near(b, 1e-5 * (wanted.high - wanted.low))
      } else {
        expect (a * a).is_near(b * b, 1e-5 * wanted.high * wanted.high)
      }
    }
  }
}

test "steady drift moves only the drift rate" (seed: u32, lengths: List<u8>, rate: i16) {
  runs = noisy_runs(seed, lengths)
  steady = budget_of(runs) else return
  drifting = analyze_runs(runs.map(run => with_drift(run, F64(rate) / 700.0))).budget()
  expect_same(drifting, steady, F64(rate) / 700.0)
  expect drifting.drift.value.is_near(steady.drift.value + F64(rate) / 700.0, 1e-12)
}

test "a jump during a gap changes nothing" (seed: u32, lengths: List<u8>, jump: i16) {
  runs = noisy_runs(seed, lengths)
  steady = budget_of(runs) else return
  jumping = analyze_runs(List.filled_by(runs.size, at => {
    runs[at].map(reading => reading + F64(jump) * F64(at % 3))
  })).budget()

  expect_same(jumping, steady, 0.0)
  expect jumping.drift.value.is_near(steady.drift.value, 1e-12)
}

test "the units of readings and of time only scale a budget" {
  (unit, interval) = each((1e-290, 1.0), (1e290, 1e-8), (1.0, 1e-280), (1.0, 1e280), (1e-12, 0.01))
  readings = noisy_runs(1, [])[0]
  plain = analyze(readings).budget()
  scaled = analyze(readings.map(reading => reading * unit), interval).budget()
  factors = [interval, interval.sqrt(), 1.0, 1.0 / interval.sqrt(), 1.0 / interval]
  for at, term in Term.all {
    (got, wanted) = (scaled.estimate(term), plain.estimate(term))
    expect (got.value / unit / factors[at]).is_near(wanted.value, 1e-6)
    expect (got.high / unit / factors[at]).is_near(wanted.high, 1e-6)
  }
}

test "a ramp's rounding is no noise, and its rate is in range" (seed: u32) {
  var rng = random.new(seed)
  start = rng.normal().ldexp(rng.below(1800) - 900)
  rate = start * rng.normal().ldexp(4 - rng.below(50))
  budget = analyze(ramp(start, rate, 600)).budget()
  expect sizes(budget)[..4] == [0.0; 4]
  expect seen_terms(budget).all(term => term == :drift)
  expect budget.drift.low <= rate <= budget.drift.high
}

test "no drift is seen in the rounding of slopes that cancel" (seed: u32) {
  // These readings are exact, but their sums aren't.
  step = F64((1 << 42) + random.new(seed).below(1 << 42))
  rising = ramp(0.0, step, 1000)
  expect seen_terms(analyze_runs([rising, rising, rising.reversed(), rising.reversed()]).budget())
    == []
}

test "noise is measured while it's above the readings' rounding" {
  // F64s near 1e7 are 1.9e-9 apart, and the longest scales count as no noise.
  budget = analyze(white_noise(0, 16384).map(noise => 1e7 + 2e-8 * noise)).budget()
  expect budget.points.any(point => point.is_quiet())
  expect seen_terms(budget) == [:white]
  expect budget.white.value.is_near(2e-8, 1e-9)
}

// How much there is of each noise, and the drift rate. `Analyzer.budget` has the steps that lead to
// a budget or to a refusal.
import math { pi }
import unicode
import ./curve { scientific }
import ./fit { Fit, Ranges, range_sigmas }
import ./noise_terms { halfway, per_noise }
import ./point { Point }
import ./term { Term }
import ./trend { Slope }

// Each noise needs a scale.
pub const min_scales = 4

// A term's size, and a range that's meant to hold the truth about 99 times in 100.
pub data Estimate { value: F64, low: F64, high: F64 }

// Whether the range excludes zero. If it doesn't, it says how much could be hiding.
pub fn Estimate.is_seen(self) -> Bool { @low > 0.0 or @high < 0.0 }

// The units are for readings in a unit u.
pub type Budget {
  pub readonly phase: Estimate,        // Q, in u·s.
  pub readonly white: Estimate,        // N, in u·√s.
  pub readonly flicker: Estimate,      // B, in u.
  pub readonly random_walk: Estimate,  // K, in u/√s.
  pub readonly drift: Estimate,        // R, in u/s.

  // The points of the second-difference curve that the noises were fitted to, shortest first.
  pub readonly points: List<Point>,

  // The Allan curve at the same scales.
  allan: List<Point>,
} where points.size >= min_scales

pub Budget is Equal

// A table with a row for each term, and then a line about the scales.
pub Budget is Shown {
  fn text(self) -> Text {
    var rows: List<List<Text>> = [["term", "estimate", "99% range", "unit"]]
    for term in Term.all {
      estimate = @estimate(term)
      rows.push([
        "{term.description}, {term.symbol}",
        if estimate.is_seen() { scientific(estimate.value) } else { "not seen" },
        "{scientific(estimate.low)} to {scientific(estimate.high)}",
        term.unit,
      ])
    }

    unicode.format_table(rows, [:left, :right])
      + "The scales used are {@shortest()} s to {@longest()} s, and u is the readings' unit."
  }
}

// If several reasons apply, the first is given.
pub type NoBudget =
  // A time is negative or NaN, or the shortest exceeds the longest.
  | bad_times
  // Fewer than four scales are well supported and within the times.
  | too_few_scales
  // An estimate or an end of its range is beyond an F64.
  | too_large
  // The shortest time, in seconds, at which one second difference stands out from the rest, as it
  // does at a step or an outlier. That may be below the caller's shortest time.
  | stands_out(F64)
  // The shortest time, in seconds, at which the second-difference curve doesn't match the noises.
  | mismatch(F64)

pub NoBudget is Shown {
  fn text(self) -> Text {
    match self {
      :bad_times =>
        "no budget: the times have to be 0 or more, and the shortest can't exceed the longest"
      :too_few_scales =>
        "no budget: fewer than {min_scales} scales are well supported and within the times"
      :too_large => "no budget: a result is too large to represent"
      :stands_out(tau) =>
        "no budget: a second difference stands out at {tau} s, so look for a step or an outlier, "
          + "and mark a gap in its place"
      :mismatch(tau) =>
        "no budget: the four noises don't match the second-difference curve at {tau} s"
    }
  }
}

// The Allan deviation that a budget implies at some time, and the term that gives the most of it.
pub data Prediction { deviation: F64, largest: Term? }

pub type NoPrediction =
  // The Allan curve doesn't match the five estimates, as when the runs drift at different rates.
  | mismatch
  // The time isn't from the budget's shortest scale to its longest.
  | out_of_range

pub NoPrediction is Shown {
  fn text(self) -> Text {
    match self {
      :mismatch => "no deviation: the budget doesn't match the Allan curve"
      :out_of_range => "no deviation: the time is outside the budget's scales"
    }
  }
}

// Fits the noises to these Hadamard points, without asking whether the result is sound. `allan` is
// the whole Allan curve.
pub fn draw_up(take points: List<Point>, allan: [Point], slope: Slope) -> Budget {
  claim identical(result.points, old points)

  // The first scale is that of single readings, so it has their interval and their resolution.
  (interval, resolution) = (allan[0].tau, allan[0].resolution)

  fit = Fit.new(points)
  Ranges { lows, highs } = fit.ranges()
  noises = per_noise(noise => {
    Estimate {
      value: fit.size(fit.best.of(noise)),
      low: fit.size(lows.of(noise)),
      high: fit.size(highs.of(noise)),
    }.in_seconds(noise, interval)
  })

  // A walk that's too small to see can still have most of the slope. Halfway to the most that could
  // be there gives about the right odds in simulations.
  chance = slope.by_chance(halfway(fit.best, highs)) * fit.unit
  margin = range_sigmas * chance + slope.rounding(resolution)
  drift = Estimate { value: slope.value, low: slope.value - margin, high: slope.value + margin }

  same_scales = allan.filter(point => points.any(used => used.window == point.window))
  Budget {
    phase: noises.phase,
    white: noises.white,
    flicker: noises.flicker,
    random_walk: noises.random_walk,
    drift: drift.in_seconds(:drift, interval),
    points,
    allan: same_scales,
  }
}

// Converts a term's estimate whose time is counted in readings.
fn Estimate.in_seconds(self, term: Term, interval: F64) -> Estimate {
  Estimate {
    value: term.in_seconds(@value, interval),
    low: term.in_seconds(@low, interval),
    high: term.in_seconds(@high, interval),
  }
}

fn Estimate.is_finite(self) -> Bool {
  @value.is_finite() and @low.is_finite() and @high.is_finite()
}

internal fn Budget.is_finite(self) -> Bool {
  claim result == @is_representable()

  Term.all.all(term => @estimate(term).is_finite())
}

// The shortest point that doesn't match the four noises.
internal fn Budget.first_mismatch(self) -> Point? {
  claim (result is none) == @matches_its_points()

  @points.first_where(point => not matches(point, @hadamard_at(point.tau)))
}

pub fn Budget.estimate(self, term: Term) -> Estimate {
  match term {
    :phase => @phase
    :white => @white
    :flicker => @flicker
    :random_walk => @random_walk
    :drift => @drift
  }
}

// The first and last scales that were used, in seconds.
pub fn Budget.shortest(self) -> F64 { @points[0].tau }
pub fn Budget.longest(self) -> F64 { @points[@points.size - 1].tau }

// Works for any time from the shortest scale to the longest, inclusive. If terms tie for largest,
// the first is named, and if all are zero, none is.
pub fn Budget.deviation_at(self, seconds: F64) -> Prediction fails NoPrediction {
  spec is_matched = every point in @allan { is_match(point, @implied_allan(point.tau)) }
  spec is_in_range = @points[0].tau <= seconds and seconds <= @points[@points.size - 1].tau

  claim (fails :mismatch) == not is_matched
  claim succeeds == (is_matched and is_in_range)
  claim if succeeds { identical(result.deviation, @implied_allan(seconds)) }
  claim if succeeds { @has_largest(result.largest, seconds) }

  if not @allan.all(point => matches(point, @allan_at(point.tau))) { fail :mismatch }
  if not (@shortest() <= seconds <= @longest()) { fail :out_of_range }

  var largest: Term? = none, most = 0.0
  for term in Term.all {
    if @share(term, seconds) > most {
      largest = term
      most = @share(term, seconds)
    }
  }

  Prediction { deviation: @allan_at(seconds), largest }
}

fn Budget.share(self, term: Term, tau: F64) -> F64 { term.allan(@estimate(term).value, tau) }

fn Budget.allan_at(self, tau: F64) -> F64 {
  claim identical(result, @implied_allan(tau))

  @share(:phase, tau)
    .hypot(@share(:white, tau))
    .hypot(@share(:flicker, tau))
    .hypot(@share(:random_walk, tau))
    .hypot(@share(:drift, tau))
}

fn Budget.hadamard_at(self, tau: F64) -> F64 {
  claim identical(result, @implied_hadamard(tau))

  Term.phase.hadamard(@phase.value, tau)
    .hypot(Term.white.hadamard(@white.value, tau))
    .hypot(Term.flicker.hadamard(@flicker.value, tau))
    .hypot(Term.random_walk.hadamard(@random_walk.value, tau))
}

fn matches(point: Point, expected: F64) -> Bool {
  claim result == is_match(point, expected)

  tolerance = expected * (0.1 + 4.0 / F64(point.differences).sqrt()) + point.resolution
  expected.is_finite() and (point.deviation - expected).abs() <= tolerance
}

// The rest of this file is only for claims. It spells out the formulas again, to check those above.
// Each has its operations in the code's order, even a factor of 1, so that both round alike.

pub spec fn within(points: [Point], min_differences: Int, shortest: F64, longest: F64) -> [Point] {
  points.filter(point => {
    point.differences >= min_differences and point.tau >= shortest and point.tau <= longest
  })
}

pub spec fn Budget.is_representable(self) -> Bool {
  every estimate in [@phase, @white, @flicker, @random_walk, @drift] {
    estimate.value.is_finite() and estimate.low.is_finite() and estimate.high.is_finite()
  }
}

pub spec fn Budget.matches_its_points(self) -> Bool {
  every point in @points { is_match(point, @implied_hadamard(point.tau)) }
}

// Whether no term gives more than this one, and no earlier one gives as much.
spec fn Budget.has_largest(self, largest: Term?, t: F64) -> Bool {
  winner = largest else return every term: Term { not (@share(term, t) > 0.0) }
  most = @share(winner, t)
  most > 0.0 and every term: Term {
    not (@share(term, t) > most or (Int(term) < Int(winner) and @share(term, t) == most))
  }
}

// An infinite deviation would be within its own tolerance of anything.
spec fn is_match(point: Point, expected: F64) -> Bool {
  expected.is_finite()
    and (point.deviation - expected).abs()
      <= expected * (0.1 + 4.0 / F64(point.differences).sqrt()) + point.resolution
}

spec fn Budget.implied_hadamard(self, t: F64) -> F64 {
  (@phase.value / t * F64(10.0 / 3.0).sqrt())
    .hypot(@white.value / t.sqrt() * F64(1).sqrt())
    .hypot(@flicker.value * (F64(256.0 / 27.0).ln() / (2.0 * pi)).sqrt())
    .hypot(@random_walk.value * t.sqrt() * F64(1.0 / 6.0).sqrt())
}

spec fn Budget.implied_allan(self, t: F64) -> F64 {
  (@phase.value / t * F64(3).sqrt())
    .hypot(@white.value / t.sqrt() * F64(1).sqrt())
    .hypot(@flicker.value * (2.0 * F64(2).ln() / pi).sqrt())
    .hypot(@random_walk.value * t.sqrt() * F64(1.0 / 3.0).sqrt())
    .hypot(@drift.value.abs() * t * F64(0.5).sqrt())
}

// Fits the four noises to a second-difference curve, by maximum likelihood.
//
// The amount of a noise here is the square of its size. Time is counted in readings and values in
// the fit's own `unit`, so that no square overflows or vanishes.
import ./noise_terms {
  NoiseTerm, Variances, from_vector, halfway, per_noise, to_vector, total_variance,
}
import ./nonnegative { Equation }
import ./point { Point }

pub type Fit { pub readonly unit: F64, rows: List<Row>, pub readonly best: Variances }

// The least and the most of each noise that the curve allows, whatever the others have to be.
pub data Ranges { lows: Variances, highs: Variances }

// One point, whose variance is taken to follow a chi-squared distribution.
type Row {
  // The variance that one unit of each noise gives here.
  response: Variances,

  // The square of the resolution. It's added to both the measured and the expected variance, so
  // that anything well below it makes no difference.
  floor: F64,
  measured: F64,
  degrees_of_freedom: F64,
}

// Neighboring differences share readings, and so do neighboring scales, so it takes several
// differences to make one degree of freedom. In simulations, this many give the right odds for
// phase and white noise, and slightly better ones for the others.
const differences_per_degree = 3.2

// A real curve is seldom exactly four power laws. These are the errors in shape, as fractions of a
// deviation, that are tried in turn when chance can't explain the difference.
const slacks = [0.005, 0.01, 0.02, 0.05, 0.1]

// A normal value is within this many standard deviations of its mean 99 times in 100.
pub const range_sigmas = 2.576

// The end of a range is found to a billionth of the first guess.
const bisections = 30

// A resolution is kept within this ratio of the unit, so that its fourth power is still an F64.
// Only a point that counts as no noise can be above that, and one below it is as good as exact.
const widest_ratio = 1e50

// A fit stops once a step lowers the deviance by less than this. The limits are for a curve that's
// nothing like the four noises, where the gains can be slow.
const least_gain = 1e-12
const max_steps = 100
const max_halvings = 30

pub fn Fit.new(points: [Point]) -> Fit {
  require not points.is_empty()

  // By chance, the deviance has a mean of under `count`, and a variance of under twice that.
  count = F64(points.size)
  var fit = Fit.with_slack(points, 0.0)
  if deviance(fit.rows, fit.best) <= count + 3.0 * (2.0 * count).sqrt() { return fit }

  // Otherwise the short scales, with their tiny error bars, would bend the fit and invent a noise.
  for slack in slacks {
    fit = Fit.with_slack(points, slack)
    if deviance(fit.rows, fit.best) <= count / 2.0 { break }
  }

  fit
}

fn Fit.with_slack(points: [Point], slack: F64) -> Fit {
  finest = points.map(point => point.resolution).min() else never
  loudest = points.map(noise_in).max() else never
  unit = max(loudest, finest)
  rows = points.map(point => Row.new(point, unit, slack))

  // The first error bars are those of the loudest point. With each point's own, one that's zero
  // would hold every noise at zero.
  start = from_vector(nonnegative.solve(rows.map(row => row.equation(max(row.measured, 1.0)))))
  Fit { unit, rows, best: descend(rows, start) }
}

// Turns one of the fit's squares into a size in the readings' own unit.
pub fn Fit.size(self, square: F64) -> F64 { square.sqrt() * @unit }

pub fn Fit.ranges(self) -> Ranges {
  highs = per_noise(noise => @highest(noise))
  var lows = per_noise(noise => if @allows(noise, 0.0) { 0.0 } else { @limit(noise, 0.0) })

  // A walk that steps once a reading has the curve of a smooth one plus this much white noise.
  lows.white = max(lows.white - highs.random_walk / 6.0, 0.0)
  Ranges { lows, highs }
}

fn Fit.highest(self, noise: NoiseTerm) -> F64 {
  // Start with enough to double the variance somewhere.
  extra = @rows.map(row => row.expected(@best) / row.response.of(noise)).min() else never
  var beyond = @best.of(noise) + extra
  while @allows(noise, beyond) { beyond *= 2.0 }
  @limit(noise, beyond)
}

// Finds where a noise stops being allowed, between its estimate and an amount that isn't.
fn Fit.limit(self, noise: NoiseTerm, beyond: F64) -> F64 {
  var inside = @best.of(noise), outside = beyond
  for _ in 0..bisections {
    middle = (inside + outside) / 2.0
    if @allows(noise, middle) { inside = middle } else { outside = middle }
  }

  outside
}

// Whether the curve is nearly as likely with this amount of one noise, once the others are
// refitted. So a noise that another could stand in for is allowed to be zero.
fn Fit.allows(self, noise: NoiseTerm, amount: F64) -> Bool {
  rows = @rows.map(row => row.holding(noise, amount))
  deviance(rows, descend(rows, @best)) <= deviance(@rows, @best) + range_sigmas * range_sigmas
}

fn noise_in(point: Point) -> F64 {
  if point.is_quiet() { 0.0 } else { point.deviation }
}

fn Row.new(point: Point, unit: F64, slack: F64) -> Row {
  floor = (point.resolution / unit).clamp(1.0 / widest_ratio, widest_ratio).powi(2)
  measured = (noise_in(point) / unit).powi(2) + floor

  // This is half the square of the variance's relative error. Rounding and slack add to chance, so
  // however many differences it has, a point near its resolution says little.
  spread =
    differences_per_degree / F64(point.differences) + floor / measured / 2.0 + 2.0 * slack * slack
  Row { response: response(F64(point.window)), floor, measured, degrees_of_freedom: 1.0 / spread }
}

fn response(window: F64) -> Variances { per_noise(noise => noise.hadamard(1.0, window).powi(2)) }

fn Row.expected(self, noises: Variances) -> F64 { total_variance(@response, noises) + @floor }

// Makes one noise part of the floor, so that a fit can't change it.
fn Row.holding(take self, noise: NoiseTerm, amount: F64) -> Row {
  @floor += @response.of(noise) * amount
  @response.of(noise) = 0.0
  self
}

// Weights the point by its error bar, which is in proportion to the variance that's expected.
fn Row.equation(self, expected: F64) -> Equation {
  weight = @degrees_of_freedom.sqrt() / expected
  Equation {
    coefficients: to_vector(per_noise(noise => @response.of(noise) * weight)),
    target: (@measured - @floor) * weight,
  }
}

// Twice the log of how much less likely the points are with these noises than with a perfect fit.
fn deviance(rows: [Row], noises: Variances) -> F64 {
  rows.sum(row => {
    ratio = row.measured / row.expected(noises)
    row.degrees_of_freedom * (ratio - 1.0 - ratio.ln())
  })
}

// Solves again with the error bars that the last answer implies, until that gains nothing.
fn descend(rows: [Row], start: Variances) -> Variances {
  var noises = start
  for _ in 0..max_steps {
    goal = from_vector(nonnegative.solve(rows.map(row => row.equation(row.expected(noises)))))
    noises = step_toward(rows, noises, goal) else break
  }

  noises
}

// Goes as much of the way as lowers the deviance, since a whole step can overshoot.
fn step_toward(rows: [Row], from: Variances, goal: Variances) -> Variances? {
  before = deviance(rows, from)
  var next = goal
  for _ in 0..max_halvings {
    gain = before - deviance(rows, next)
    if gain.abs() < least_gain { return none }
    if gain > 0.0 { return next }
    next = halfway(next, from)
  }

  none
}

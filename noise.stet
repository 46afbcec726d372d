// Names the likely noise along a curve, from its slope on a log-log plot.
import ./point { Point }
import ./statistic { Statistic }

pub table Noise | slope: F64? | description: Str {
  // White phase noise, flicker phase noise and quantization, which all have about the same slope.
  phase         | -1.0        | "phase or quantization noise"
  white         | -0.5        | "white noise"
  flicker       | 0.0         | "flicker noise"
  random_walk   | 0.5         | "random walk"
  drift         | 1.0         | "drift"
  mixed         | none        | "one noise giving way to another"
  quiet         | none        | "no noise"
  unclear       | none        | "unclear"
}

// A range of averaging times, in seconds, that has one likely noise.
pub data Stretch { from_tau: F64, to_tau: F64, noise: Noise }

// How one doubling looks by itself. One that's too steep for any noise can still be a bend's side.
type Shape = like(Noise) | steep_fall | steep_rise

fn Shape.noise(self) -> Noise {
  if self is :like(noise) { noise } else { :unclear }
}

fn Shape.slope(self) -> F64? {
  match self {
    :like(noise) => noise.slope
    :steep_fall => -F64.infinity()
    :steep_rise => F64.infinity()
  }
}

// No noise is steeper than these. A periodic signal can be, where its cycles average out.
const steepest_fall = -1.5

table steepest_rise(statistic: Statistic) -> F64 {
  :allan    => 1.5
  :hadamard => 2.5  // Drift whose rate changes steadily has a slope of 2 here.
}

// Readings are presumed to be white noise until the curve shows otherwise.
const presumed_noise = Noise.white

// Where one noise gives way to another, the curve bends through the slopes in between, for up to
// this many doublings. That mustn't be mistaken for a third noise.
const longest_bend = 2

// In simulations, a slope's standard error is from 0.6 to 1.7 over the root of the longer scale's
// differences, and near 1.5 for falling curves. A change of noise needs three of those.
const slope_margin = 3.0 * 1.5

// Splits a curve into stretches, which run without a break from its first point to its last.
pub fn find_stretches(
  points: [Point],
  statistic: Statistic,
  min_differences: Int,
) -> List<Stretch> {
  claim covers(result, points)
  claim has_evidence(result, points, min_differences)

  var stretches = List<Stretch>()
  spec var start = 0  // The point where the last stretch begins.
  for at, noise in noise_by_doubling(points, statistic, min_differences) {
    invariant at == 0 or covers(stretches, points[..at + 1])
    invariant if stretches.last() is some(open) {
      rests_on(open, points, start, at, min_differences)
    }

    to_tau = points[at + 1].tau
    if edit stretches.last() is some(last) and last.noise == noise {
      last.to_tau = to_tau
    } else {
      stretches.push(Stretch { from_tau: points[at].tau, to_tau, noise })
      spec start = at
    }
  }

  stretches
}

// Returns the likely noise between each point and the next.
fn noise_by_doubling(points: [Point], statistic: Statistic, min_differences: Int) -> List<Noise> {
  claim result.size == max(points.size - 1, 0)
  claim every at, noise in result {
    may_be_called(noise, points[at], points[at + 1], min_differences)
  }

  if points.is_empty() { return [] }
  shapes = List.filled_by(points.size - 1, at => {
    shape_between(points[at], points[at + 1], statistic, min_differences)
  })

  var likely = List<Noise>(), established = presumed_noise
  for at, shape in shapes {
    noise = shape.noise()
    if is_in_bend(shapes, at) {
      likely.push(:mixed)
    } else if noise.slope is none or noise == established {
      likely.push(noise)
    } else if could_be(established, points[at], points[at + 1]) {
      likely.push(:unclear)
    } else {
      likely.push(noise)
      established = noise
    }
  }

  likely
}

fn shape_between(
  shorter: Point,
  longer: Point,
  statistic: Statistic,
  min_differences: Int,
) -> Shape {
  claim may_be_called(result.noise(), shorter, longer, min_differences)

  if longer.differences < min_differences { return :like(:unclear) }
  if shorter.is_quiet() and longer.is_quiet() { return :like(:quiet) }
  if shorter.is_quiet() or longer.is_quiet() { return :like(:unclear) }

  slope = slope_between(shorter, longer)
  if slope < steepest_fall { return :steep_fall }
  if slope > steepest_rise(statistic) { return :steep_rise }
  :like(nearest_noise(slope))
}

fn slope_between(shorter: Point, longer: Point) -> F64 {
  (longer.deviation / shorter.deviation).log2()
}

fn nearest_noise(slope: F64) -> Noise {
  claim result != :quiet

  Noise.all.min_by(noise => ((noise.slope else F64.infinity()) - slope).abs()) else never
}

// Whether chance could give a noise the slope between these points.
fn could_be(noise: Noise, shorter: Point, longer: Point) -> Bool {
  margin = slope_margin / F64(longer.differences).sqrt()
  noise.slope is some(slope) and slope.is_near(slope_between(shorter, longer), margin)
}

// Whether a doubling is in a brief run of one noise, with a lower slope before and a higher one
// after.
fn is_in_bend(shapes: [Shape], at: Int) -> Bool {
  shape = shapes[at]
  start = (shapes[..at].find_last_where(other => other != shape) else -1) + 1
  end = at + (shapes[at..].find_where(other => other != shape) else return false)
  before = if start == 0 { Shape.like(presumed_noise) } else { shapes[start - 1] }
  end - start <= longest_bend
    and has_lower_slope(before, shape)
    and has_lower_slope(shape, shapes[end])
}

fn has_lower_slope(shape: Shape, than: Shape) -> Bool {
  shape.slope() is some(low) and than.slope() is some(high) and low < high
}

// Whether the stretches run without a break from the first point to the last.
pub spec fn covers(stretches: [Stretch], points: [Point]) -> Bool {
  if points.size < 2 { return stretches.size == 0 }
  stretches.size > 0
    and identical(stretches[0].from_tau, points[0].tau)
    and identical(stretches[stretches.size - 1].to_tau, points[points.size - 1].tau)
    and every at in 1..stretches.size {
      identical(stretches[at].from_tau, stretches[at - 1].to_tau)
    }
}

// Whether each stretch runs from one point to a later one, over doublings that can bear its name.
pub spec fn has_evidence(stretches: [Stretch], points: [Point], min_differences: Int) -> Bool {
  every stretch in stretches {
    any end in 0..points.size {
      any start in 0..end { rests_on(stretch, points, start, end, min_differences) }
    }
  }
}

spec fn rests_on(
  stretch: Stretch,
  points: [Point],
  start: Int,
  end: Int,
  min_differences: Int,
) -> Bool {
  0 <= start < end < points.size
    and identical(stretch.from_tau, points[start].tau)
    and identical(stretch.to_tau, points[end].tau)
    and every at in start..end {
      may_be_called(stretch.noise, points[at], points[at + 1], min_differences)
    }
}

// Nothing is concluded from a poorly supported scale, no noise is read into rounding errors, and
// nothing larger is called quiet.
spec fn may_be_called(noise: Noise, shorter: Point, longer: Point, min_differences: Int) -> Bool {
  if noise == :unclear { return true }
  if longer.differences < min_differences { return false }
  if noise == :quiet {
    shorter.deviation <= shorter.resolution and longer.deviation <= longer.resolution
  } else {
    shorter.deviation > shorter.resolution and longer.deviation > longer.resolution
  }
}

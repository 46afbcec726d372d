// Decides whether a curve shows a best averaging time.
import ./point { Point }

pub type Best =
  // The lowest well-supported scale. A shorter and a longer one are both clearly worse.
  | found(Point)
  // Fewer than three scales are well supported.
  | too_little_data
  // No shorter scale is clearly worse than the lowest, so averaging hasn't been seen to help.
  | no_gain
  // Averaging helps, and no longer scale is clearly worse so far.
  | no_rise_yet

pub Best is Shown {
  fn text(self) -> Text {
    match self {
      :found(point) => "The best averaging time is {point.tau} s."
      :too_little_data => "No best averaging time: too few scales are well supported."
      :no_gain => "No best averaging time: averaging doesn't clearly help."
      :no_rise_yet => "No best averaging time: longer averages aren't clearly worse so far."
    }
  }
}

// Whether the error bars are apart. A bare comparison would find a best time in the chance wiggles
// of a flat curve.
fn is_clearly_worse(point: Point, than: Point) -> Bool {
  claim if result { point.deviation > than.deviation }

  point.deviation - point.error() > than.deviation + than.error()
}

// If several scales tie for lowest, the first of them is chosen.
pub fn find_best(points: [Point], min_differences: Int) -> Best {
  claim if result is :found(best) { is_bracketed(best, points, min_differences) }

  // Nobody is told to average for a time that a well-supported scale beats.
  claim if result is :found(best) { is_unbeaten(best, points, min_differences) }

  // A clear valley is never missed.
  claim if points.any(point => is_clear_valley(point, points, min_differences)) {
    result is :found(_)
  }

  supported = points.filter(point => point.differences >= min_differences)
  if supported.size < 3 { return :too_little_data }

  lowest = supported.min_by(point => point.deviation) else never
  worse = supported.filter(point => is_clearly_worse(point, lowest))
  if not worse.any(point => point.window < lowest.window) { return :no_gain }
  if not worse.any(point => point.window > lowest.window) { return :no_rise_yet }
  :found(lowest)
}

// Whether `best` is a well-supported point of the curve, with a worse one on each side.
pub spec fn is_bracketed(best: Point, points: [Point], min_differences: Int) -> Bool {
  best.differences >= min_differences
    and (any point in points { identical(point, best) })
    and (any point in points {
      point.window < best.window and outranks(best, point, min_differences)
    })
    and (any point in points {
      point.window > best.window and outranks(best, point, min_differences)
    })
}

pub spec fn is_unbeaten(best: Point, points: [Point], min_differences: Int) -> Bool {
  every point in points {
    if point.differences >= min_differences { point.deviation >= best.deviation }
  }
}

spec fn outranks(best: Point, other: Point, min_differences: Int) -> Bool {
  other.differences >= min_differences and other.deviation > best.deviation
}

// Whether `low` is below every other well-supported point, and clearly below one on each side.
spec fn is_clear_valley(low: Point, points: [Point], min_differences: Int) -> Bool {
  supported = points.filter(point => point.differences >= min_differences)
  low.differences >= min_differences
    and (every point in supported { identical(point, low) or point.deviation > low.deviation })
    and (any point in supported { point.window < low.window and is_clearly_worse(point, low) })
    and (any point in supported { point.window > low.window and is_clearly_worse(point, low) })
}

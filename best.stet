// Decides whether a curve shows a best averaging time.
import ./point { Point }

pub type Best =
  // The lowest well-supported scale. A shorter and a longer one are both clearly worse.
  | found(Point)
  // Fewer than three scales are well supported.
  | too_little_data
  // The curve doesn't clearly fall before its lowest scale, so averaging hasn't been seen to help.
  | no_gain
  // Averaging helps, and the curve doesn't clearly rise after its lowest scale so far.
  | no_rise_yet
  // The curve clearly falls and rises, but the lowest scale's error bar is too wide to name it.
  | uncertain_bottom

pub Best is Shown {
  fn text(self) -> Text {
    match self {
      :found(point) => "The best averaging time is {point.tau} s."
      :too_little_data => "No best averaging time: too few scales are well supported."
      :no_gain => "No best averaging time: averaging doesn't clearly help."
      :no_rise_yet => "No best averaging time: longer averages aren't clearly worse so far."
      :uncertain_bottom => "No best averaging time: the bottom of the curve is still too uncertain."
    }
  }
}

// Whether the error bars are apart. A bare comparison would find a best time in the chance wiggles
// of a flat curve.
fn is_clearly_worse(point: Point, than: Point) -> Bool {
  claim result == is_apart_above(point, than)
  claim if result { point.deviation > than.deviation }

  point.deviation - point.error() > than.deviation + than.error()
}

// If several scales tie for lowest, the first of them is chosen.
pub fn find_best(points: [Point], min_differences: Int) -> Best {
  claim if result is :found(best) { is_bracketed(best, points, min_differences) }

  // Nobody is told to average for a time that a well-supported scale beats.
  claim if result is :found(best) { is_unbeaten(best, points, min_differences) }

  claim has_right_reason(result, points, min_differences)

  // Nobody is put off averaging that clearly helps, or led on to averaging that clearly hurts.
  claim denies_no_trend(result, points, min_differences)

  // A clear valley is never missed.
  claim if points.any(point => is_clear_valley(point, points, min_differences)) {
    result is :found(_)
  }

  supported = points.filter(point => point.differences >= min_differences)
  if supported.size < 3 { return :too_little_data }

  lowest = supported.min_by(point => point.deviation) else never
  worse = supported.filter(point => is_clearly_worse(point, lowest))
  prove any point in points { identical(point, lowest) }
  prove is_lowest(lowest, points, min_differences)
  prove beats_a_shorter(lowest, points, min_differences)
    == worse.any(point => point.window < lowest.window)
  prove beats_a_longer(lowest, points, min_differences)
    == worse.any(point => point.window > lowest.window)
  if worse.any(point => point.window < lowest.window)
      and worse.any(point => point.window > lowest.window) {
    return :found(lowest)
  }

  // A scale with a narrower error bar may show a fall or a rise that the lowest one doesn't.
  if not supported.any(point => point.window < lowest.window and falls_from(point, supported)) {
    return :no_gain
  }

  if not supported.any(point => point.window > lowest.window and rises_to(point, supported)) {
    return :no_rise_yet
  }

  :uncertain_bottom
}

fn falls_from(high: Point, points: [Point]) -> Bool {
  points.any(low => low.window > high.window and is_clearly_worse(high, low))
}

fn rises_to(high: Point, points: [Point]) -> Bool {
  points.any(low => low.window < high.window and is_clearly_worse(high, low))
}

// Whether `best` is a well-supported point of the curve, with a worse one on each side.
pub spec fn is_bracketed(best: Point, points: [Point], min_differences: Int) -> Bool {
  best.differences >= min_differences
    and (any point in points { identical(point, best) })
    and beats_a_shorter(best, points, min_differences)
    and beats_a_longer(best, points, min_differences)
}

pub spec fn is_unbeaten(best: Point, points: [Point], min_differences: Int) -> Bool {
  every point in points {
    if point.differences >= min_differences { point.deviation >= best.deviation }
  }
}

// Whether the reason for naming no best time is true of the curve.
pub spec fn has_right_reason(best: Best, points: [Point], min_differences: Int) -> Bool {
  if points.count(point => point.differences >= min_differences) < 3 {
    return best is :too_little_data
  }

  match best {
    :found(_) => true
    :too_little_data => false
    :no_gain => any low in points {
      is_lowest(low, points, min_differences) and not falls_before(low, points, min_differences)
    }
    :no_rise_yet => any low in points {
      is_lowest(low, points, min_differences)
        and falls_before(low, points, min_differences)
        and not rises_after(low, points, min_differences)
    }
    :uncertain_bottom => any low in points {
      is_lowest(low, points, min_differences)
        and falls_before(low, points, min_differences)
        and rises_after(low, points, min_differences)
        and not is_bracketed(low, points, min_differences)
    }
  }
}

// Whether nothing clearly beats the end of the curve that a verdict points to, among the
// well-supported scales.
pub spec fn denies_no_trend(best: Best, points: [Point], min_differences: Int) -> Bool {
  supported = points.filter(point => point.differences >= min_differences)
  every end in supported {
    is_shortest = every other in supported { identical(other, end) or other.window > end.window }
    is_longest = every other in supported { identical(other, end) or other.window < end.window }
    if (best is :no_gain and is_shortest) or (best is :no_rise_yet and is_longest) {
      every other in supported { not outranks(other, end, min_differences) }
    }
  }
}

spec fn is_lowest(low: Point, points: [Point], min_differences: Int) -> Bool {
  low.differences >= min_differences and is_unbeaten(low, points, min_differences)
}

// Whether a scale shorter than `low` is clearly worse than some longer one.
spec fn falls_before(low: Point, points: [Point], min_differences: Int) -> Bool {
  supported = points.filter(point => point.differences >= min_differences)
  any high in supported {
    high.window < low.window
      and any other in supported { other.window > high.window and is_apart_above(high, other) }
  }
}

// Whether a scale longer than `low` is clearly worse than some shorter one.
spec fn rises_after(low: Point, points: [Point], min_differences: Int) -> Bool {
  supported = points.filter(point => point.differences >= min_differences)
  any high in supported {
    high.window > low.window
      and any other in supported { other.window < high.window and is_apart_above(high, other) }
  }
}

spec fn beats_a_shorter(low: Point, points: [Point], min_differences: Int) -> Bool {
  any point in points {
    point.window < low.window and outranks(low, point, min_differences)
  }
}

spec fn beats_a_longer(low: Point, points: [Point], min_differences: Int) -> Bool {
  any point in points {
    point.window > low.window and outranks(low, point, min_differences)
  }
}

spec fn outranks(best: Point, other: Point, min_differences: Int) -> Bool {
  other.differences >= min_differences
    and other.deviation > best.deviation
    and is_apart_above(other, best)
}

// Whether one error bar is wholly above the other. This spells out `Point.error`, to check that
// too.
spec fn is_apart_above(high: Point, low: Point) -> Bool {
  opaque

  high.deviation - (high.deviation / F64(high.differences).sqrt() + high.resolution)
    > low.deviation + (low.deviation / F64(low.differences).sqrt() + low.resolution)
}

// Whether `low` is below every other well-supported point, and clearly below one on each side.
spec fn is_clear_valley(low: Point, points: [Point], min_differences: Int) -> Bool {
  supported = points.filter(point => point.differences >= min_differences)
  low.differences >= min_differences
    and (every point in supported { identical(point, low) or point.deviation > low.deviation })
    and (any point in supported { point.window < low.window and is_apart_above(point, low) })
    and (any point in supported { point.window > low.window and is_apart_above(point, low) })
}

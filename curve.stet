// A deviation curve, with what can be read from it.
import ./best { Best, find_best }
import ./noise { Stretch, find_stretches }
import ./point { Point }

pub data Curve {
  // Each scale that has at least one difference, shortest first.
  points: List<Point>,

  // The likely noise, from the first point to the last.
  stretches: List<Stretch>,
  best: Best,
}

pub fn interpret(take points: List<Point>, min_differences: Int) -> Curve {
  stretches = find_stretches(points, min_differences)
  best = find_best(points, min_differences)
  Curve { points, stretches, best }
}

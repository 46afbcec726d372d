// A deviation curve, with what can be read from it.
import ./best { Best, find_best }
import ./point { Point }

pub data Curve {
  // Each scale that has at least one difference, shortest first.
  points: List<Point>,
  best: Best,
}

pub fn interpret(take points: List<Point>, min_differences: Int) -> Curve {
  best = find_best(points, min_differences)
  Curve { points, best }
}

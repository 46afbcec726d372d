// A deviation curve, with what can be read from it.
import unicode
import ./best { Best, find_best }
import ./noise { Stretch, find_stretches }
import ./point { Point }
import ./statistic { Statistic }

pub data Curve {
  // Each scale that has at least one difference, shortest first.
  points: List<Point>,

  // The likely noise, from the first point to the last.
  stretches: List<Stretch>,
  best: Best,
}

pub fn interpret(take points: List<Point>, statistic: Statistic, min_differences: Int) -> Curve {
  stretches = find_stretches(points, statistic, min_differences)
  best = find_best(points, min_differences)
  Curve { points, stretches, best }
}

// A table with a row for each point, and then a line about the best time.
pub Curve is Shown {
  fn text(self) -> Text {
    var rows: List<List<Text>> = [["tau (s)", "deviation", "differences", "up to the next row"]]
    for point in @points {
      stretch = @stretches.first_where(each => each.from_tau <= point.tau < each.to_tau)
      rows.push([
        "{point.tau}",
        scientific(point.deviation),
        "{point.differences}",
        stretch?.noise.description else "",
      ])
    }

    unicode.format_table(rows, [:right, :right, :right]) + "{@best}"
  }
}

// Writes four significant digits, as in 1.250e-11.
pub fn scientific(number: F64) -> Text {
  (digits, exponent) = number.decimal_digits() else return "{number}"
  places = "{digits.abs()}".size - 1
  mantissa = F64.from_decimal(digits, -places).round_to(3)
  if mantissa.abs() == 10.0 {
    return "{(mantissa / 10.0).to_fixed(3)}e{exponent + places + 1}"
  }

  "{mantissa.to_fixed(3)}e{exponent + places}"
}

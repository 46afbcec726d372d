// Least squares in four unknowns, none of which may be negative.

pub type Vector = [F64; 4]

// Says that the unknowns, each times its coefficient, should add up to the target.
pub data Equation { coefficients: Vector, target: F64 }

pub fn dot(a: Vector, b: Vector) -> F64 { a[0] * b[0] + a[1] * b[1] + a[2] * b[2] + a[3] * b[3] }

// Returns the unknowns with the least sum of squared errors. One that has no effect is zero.
pub fn solve(equations: [Equation]) -> Vector {
  var normal = [Equation { coefficients: [0.0; 4], target: 0.0 }; 4]
  for equation in equations {
    for at, edit row in normal { row.add(equation, equation.coefficients[at]) }
  }

  // The answer is the ordinary one for some subset of the unknowns, and there are few enough to try
  // them all. A subset that has no single answer gives NaN, which fails these tests.
  var best = [0.0; 4], least_error = squared_error(equations, best)
  for subset in 1..16 {
    unknowns = solve_subset(normal, subset)
    if not unknowns.all(unknown => unknown >= 0.0) { continue }
    error = squared_error(equations, unknowns)
    if error < least_error {
      best = unknowns
      least_error = error
    }
  }

  best
}

// Solves the normal equations for the unknowns whose bits are set, with the others at zero.
fn solve_subset(take normal: [Equation; 4], subset: Int) -> Vector {
  for at in 0..4 {
    if not has(subset, at) { continue }
    pivot = normal[at]
    for other, edit row in normal {
      if other != at {
        row.add(pivot, -row.coefficients[at] / pivot.coefficients[at])
      }
    }
  }

  var unknowns = [0.0; 4]
  for at, row in normal {
    if has(subset, at) { unknowns[at] = row.target / row.coefficients[at] }
  }

  unknowns
}

fn has(subset: Int, at: Int) -> Bool { ((subset >> at) & 1) == 1 }

fn Equation.add(edit self, other: Equation, times: F64) {
  for at in 0..4 { @coefficients[at] += times * other.coefficients[at] }
  @target += times * other.target
}

fn squared_error(equations: [Equation], unknowns: Vector) -> F64 {
  equations.sum(equation => (dot(equation.coefficients, unknowns) - equation.target).powi(2))
}

import random

test "an unknown that would be negative is zero, and the others make up for it" {
  // The exact answer is (3, -1).
  expect solve([
    Equation { coefficients: [1.0, 1.0, 0.0, 0.0], target: 2.0 },
    Equation { coefficients: [1.0, 2.0, 0.0, 0.0], target: 1.0 },
  ]) == [1.5, 0.0, 0.0, 0.0]
}

test "with no equations, every unknown is zero" { expect solve([]) == [0.0; 4] }

test "no allowed change to an unknown lowers the error" (count: u8, seed: u32) {
  var rng = random.new(seed)
  equations = List.filled_by(count, _ => Equation {
    coefficients: [rng.normal(), rng.normal(), rng.float(), rng.float()],
    target: rng.normal(),
  })

  unknowns = solve(equations)
  for at, unknown in unknowns {
    gradient = equations.sum(equation => {
      equation.coefficients[at] * (dot(equation.coefficients, unknowns) - equation.target)
    })

    expect unknown >= 0.0 and gradient > -1e-6
    expect unknown == 0.0 or gradient < 1e-6
  }
}

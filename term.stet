// The five terms of a noise budget, as in IEEE 952.
import math { pi }

// The last two columns are the term's Allan and Hadamard variances at one second, for a size of 1.
pub table Term | allan_variance: F64    | hadamard_variance: F64 {
  phase        | 3.0                    | 10.0 / 3.0
  white        | 1.0                    | 1.0
  flicker      | 2.0 * F64(2).ln() / pi | F64(256.0 / 27.0).ln() / (2.0 * pi)
  random_walk  | 1.0 / 3.0              | 1.0 / 6.0
  drift        | 0.5                    | 0.0
}

// The terms other than drift.
pub const noises: [Term; 4] = [:phase, :white, :flicker, :random_walk]

// The Allan deviation that this term alone gives at an averaging time.
internal fn Term.allan(self, size: F64, tau: F64) -> F64 {
  @at_time(size, tau) * @allan_variance.sqrt()
}

internal fn Term.hadamard(self, size: F64, tau: F64) -> F64 {
  @at_time(size, tau) * @hadamard_variance.sqrt()
}

fn Term.at_time(self, size: F64, tau: F64) -> F64 {
  match self {
    :phase => size / tau
    :white => size / tau.sqrt()
    :flicker => size
    :random_walk => size * tau.sqrt()
    :drift => size.abs() * tau
  }
}

// Converts a size whose time is counted in readings to one whose time is in seconds.
internal fn Term.in_seconds(self, size: F64, interval: F64) -> F64 {
  match self {
    :phase => size * interval
    :white => size * interval.sqrt()
    :flicker => size
    :random_walk => size / interval.sqrt()
    :drift => size / interval
  }
}

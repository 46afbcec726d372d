// The five terms of a noise budget, as in IEEE 952.
import math { pi }

// The unit is for readings in a unit u.
pub table Term | symbol: Str | unit: Str | description: Str {
  phase        | "Q"         | "u·s"     | "phase or quantization noise"
  white        | "N"         | "u·√s"    | "white noise"
  flicker      | "B"         | "u"       | "flicker floor"
  random_walk  | "K"         | "u/√s"    | "random walk"
  drift        | "R"         | "u/s"     | "drift rate"
}

// The Allan deviation that this term alone gives at an averaging time.
internal fn Term.allan(self, size: F64, tau: F64) -> F64 {
  @at_time(size, tau) * allan_variance(self).sqrt()
}

internal fn Term.hadamard(self, size: F64, tau: F64) -> F64 {
  @at_time(size, tau) * hadamard_variance(self).sqrt()
}

// These are at one second, for a size of 1.
table allan_variance(term: Term) -> F64 {
  :phase       => 3.0
  :white       => 1.0
  :flicker     => 2.0 * F64(2).ln() / pi
  :random_walk => 1.0 / 3.0
  :drift       => 0.5
}

table hadamard_variance(term: Term) -> F64 {
  :phase       => 10.0 / 3.0
  :white       => 1.0
  :flicker     => F64(256.0 / 27.0).ln() / (2.0 * pi)
  :random_walk => 1.0 / 6.0
  :drift       => 0.0
}

fn Term.at_time(self, size: F64, tau: F64) -> F64 {
  match self {
    :phase => size / tau
    :white => size / tau.sqrt()
    :flicker => size
    :random_walk => size * tau.sqrt()
    :drift => size.abs() * tau
  }
}

// Converts a size whose time is counted in readings to one whose time is in seconds.
internal fn Term.in_seconds(self, size: F64, interval: F64) -> F64 {
  match self {
    :phase => size * interval
    :white => size * interval.sqrt()
    :flicker => size
    :random_walk => size / interval.sqrt()
    :drift => size / interval
  }
}

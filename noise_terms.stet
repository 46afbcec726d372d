// Something that's known of each of a budget's four noises, by name.
import ./nonnegative { Vector }
import ./term { Term }

// The terms other than drift.
pub type NoiseTerm = Term where it != :drift

pub data PerNoise<T: Plain> { phase: T, white: T, flicker: T, random_walk: T }

pub fn per_noise<T: Plain>(item: fn(NoiseTerm) -> T) -> PerNoise<T> {
  PerNoise {
    phase: item(:phase),
    white: item(:white),
    flicker: item(:flicker),
    random_walk: item(:random_walk),
  }
}

pub fn PerNoise.of(self, noise: NoiseTerm) -> edit T {
  match noise {
    :phase => @phase
    :white => @white
    :flicker => @flicker
    :random_walk => @random_walk
    :drift => never
  }
}

// A variance for each noise, such as the square of its size.
pub type Variances = PerNoise<F64>

// The solver knows its unknowns only by position. Just these two functions say which is which.
pub fn to_vector(variances: Variances) -> Vector {
  [variances.phase, variances.white, variances.flicker, variances.random_walk]
}

pub fn from_vector(vector: Vector) -> Variances {
  [phase, white, flicker, random_walk] = vector
  PerNoise { phase, white, flicker, random_walk }
}

// The variance that noises give together. `response` is what each would give at a size of 1, and
// `noises` has the squares of their sizes.
pub fn total_variance(response: Variances, noises: Variances) -> F64 {
  nonnegative.dot(to_vector(response), to_vector(noises))
}

pub fn halfway(a: Variances, b: Variances) -> Variances {
  per_noise(noise => (a.of(noise) + b.of(noise)) / 2.0)
}

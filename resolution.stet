// How far F64 rounding can move a deviation.
//
// The current run has a resolution, which grows to cover each reading and each mean as it's made.
// Whenever a scale takes a difference, that curve's resolution there grows to cover the run's.

// The averages at level k are of 2^k readings, and losses are followed from this level on. The
// shorter ones can lose at most one resolution between them, and following those too made adding a
// reading a fifth slower.
const first_level_with_loss = 2

pub type Resolution {
  // The resolution over epsilon. So a number's own rounding is covered by its magnitude, and
  // nothing vanishes when the readings are subnormal.
  in_epsilons: F64 = 0.0,
}

// An average of some readings, measured from their run's first reading.
pub type Average {
  pub readonly value: F64 = 0.0,

  // What rounding has taken from the value, over epsilon.
  loss: F64 = 0.0,
}

// Covers nothing yet.
pub fn Resolution.new() -> Resolution { Resolution {} }

pub fn Average.zero() -> Average { Average {} }

// Returns the average of one reading, and covers its rounding. `origin` is its run's first reading.
pub fn Resolution.average_of(edit self, reading: F64, origin: F64) -> Average {
  value = reading - origin

  // While a run is constant, every difference is exact, so there's nothing to cover.
  if value != 0.0 {
    // The reading was rounded in proportion to its magnitude before it got here, and its averages
    // will be in proportion to the value's.
    @raise_to(reading.abs() + value.abs())

    // Now that the run has varied, its first reading counts too. In exact arithmetic the sum above
    // would cover it, but that can round to just under, as it does for 0.2 after 0.9.
    @raise_to(origin.abs())
  }

  Average { value }
}

// Returns the mean of two neighboring averages at `level`, and covers what it has lost. That seldom
// raises the resolution, since rounding errors mostly cancel.
pub fn Resolution.mean_of(edit self, earlier: Average, later: Average, level: Int) -> Average {
  value = (earlier.value + later.value) / 2.0
  if level < first_level_with_loss { return Average { value } }

  // This is Knuth's two-sum, on twice the mean, since halving a subnormal number rounds too.
  sum = value * 2.0
  added = sum - earlier.value
  shortfall = (earlier.value - (sum - added)) + (later.value - added)
  loss = (earlier.loss + later.loss + shortfall / F64.epsilon()) / 2.0
  @raise_to(loss.abs())
  Average { value, loss }
}

// Grows to be at least `other`.
pub fn Resolution.cover(edit self, other: Resolution) { @raise_to(other.in_epsilons) }

fn Resolution.raise_to(edit self, in_epsilons: F64) {
  if in_epsilons > @in_epsilons { @in_epsilons = in_epsilons }
}

// In the readings' own unit. Below the smallest normal number, F64s get no closer together.
pub fn Resolution.size(self) -> F64 { max(@in_epsilons, F64.smallest_normal()) * F64.epsilon() }

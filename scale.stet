// What is kept for one averaging time.
import ./definition { averages, first_differences, second_differences, steps }
import ./squares { Squares }

// The weight is the sum of the squares of a difference's coefficients, which are (1, -1) or
// (1, -2, 1). Dividing by it makes both deviations equal the standard deviation for white noise.
pub table Statistic | weight: F64 {
  allan             | 2.0
  hadamard          | 6.0
}

type Count = Int where it >= 0

pub type Scale {
  // How many averages have been completed since the last gap.
  pub readonly averages: Count = 0,
  pub readonly latest: F64 = 0.0,

  // The latest average minus the one before it.
  latest_step: F64 = 0.0,

  // What rounding at the shorter scales has taken from the latest average. It's divided by epsilon,
  // so that it compares with a peak and doesn't vanish when the readings are subnormal.
  latest_loss: F64 = 0.0,

  // The differences between neighboring averages, and the differences between those.
  pub readonly first: Squares = Squares.new(),
  pub readonly second: Squares = Squares.new(),

  // The largest magnitude behind any of those differences, which sets the size of rounding errors.
  // A difference of zero counts too, since rounding may be what made it zero.
  first_peak: F64 = 0.0,
  second_peak: F64 = 0.0,
}

pub fn Scale.new() -> Scale { Scale {} }

// Takes the next average. Every second one completes a pair, whose mean is returned, since that's
// the next average at twice this scale. `peak` is the largest magnitude since the last gap, or 0
// while the run is constant.
pub fn Scale.add(edit self, average: F64, peak: F64) -> F64? {
  claim @is_after(old self, average)
  claim @first.count == old @first.count + Int(@averages > 1)
  claim @second.count == old @second.count + Int(@averages > 2)
  claim (result is not none) == (@averages % 2 == 0)
  claim if result is some(mean) { identical(mean, (old @latest + average) / 2.0) }
  claim if (old self).is_zero() and average == 0.0 { @is_zero() and (result else 0.0) == 0.0 }

  previous = @latest
  step = average - previous
  if @averages >= 1 {
    @first.add(step)
    if peak > @first_peak { @first_peak = peak }
  }

  if @averages >= 2 {
    @second.add(step - @latest_step)
    if peak > @second_peak { @second_peak = peak }
  }

  @latest = average
  @latest_step = step
  @averages += 1
  if @averages % 2 == 0 { (previous + average) / 2.0 } else { none }
}

// Takes the loss of the average that's about to be added. Returns the loss of the mean that it
// completes, or 0 if there's none.
pub fn Scale.carry_loss(edit self, average: F64, loss: F64) -> F64 {
  previous_loss = replace(edit @latest_loss, loss)
  if @averages % 2 == 0 { return 0.0 }

  // This is Knuth's two-sum, on twice the mean, since halving a subnormal number rounds too.
  sum = (@latest + average) / 2.0 * 2.0
  added = sum - @latest
  shortfall = (@latest - (sum - added)) + (average - added)
  (previous_loss + loss + shortfall / F64.epsilon()) / 2.0
}

// Forgets the recent averages, so that no later difference can use them.
pub fn Scale.restart(edit self) {
  @averages = 0
  @latest = 0.0
  @latest_step = 0.0
  @latest_loss = 0.0
}

pub fn Scale.resolution(self, statistic: Statistic) -> F64 {
  peak = match statistic {
    :allan => @first_peak
    :hadamard => @second_peak
  }

  // Below the smallest normal number, F64s get no closer together.
  max(peak, F64.smallest_normal()) * F64.epsilon()
}

pub fn Scale.squares(self, statistic: Statistic) -> Squares {
  match statistic {
    :allan => @first
    :hadamard => @second
  }
}

// Whether this is `earlier` with one more average, and with each difference that ends at it.
pub spec fn Scale.is_after(self, earlier: Scale, average: F64) -> Bool {
  step = average - earlier.latest
  has_first = if @averages > 1 {
    @first.is_after(earlier.first, step)
  } else {
    identical(@first, earlier.first)
  }

  has_second = if @averages > 2 {
    @second.is_after(earlier.second, step - earlier.latest_step)
  } else {
    identical(@second, earlier.second)
  }

  @averages == earlier.averages + 1
    and identical(@latest, average)
    and identical(@latest_step, step)
    and has_first
    and has_second
}

// Whether this is what the scale at `level` should hold, partway through `run`.
pub spec fn Scale.follows(self, level: Int, past_runs: [List<F64>], run: [F64]) -> Bool {
  @has_taken(
    averages(run, level),
    first_differences(past_runs, level),
    second_differences(past_runs, level),
  )
}

// Whether it has taken these averages since the last gap, and these differences before it.
pub spec fn Scale.has_taken(self, values: [F64], first: [F64], second: [F64]) -> Bool {
  @averages == values.size
    and (values.size < 1 or identical(@latest, values[values.size - 1]))
    and (values.size < 2 or identical(@latest_step, steps(values)[values.size - 2]))
    and @first.holds(first + steps(values))
    and @second.holds(second + steps(steps(values)))
}

pub spec fn Scale.has_only_totals_of(self, other: Scale) -> Bool {
  identical(self, Scale {
    first: other.first,
    second: other.second,
    first_peak: other.first_peak,
    second_peak: other.second_peak,
  })
}

// Whether every average so far was zero.
pub spec fn Scale.is_zero(self) -> Bool {
  @latest == 0.0 and @latest_step == 0.0 and @first.is_zero() and @second.is_zero()
}

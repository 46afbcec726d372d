// What is kept for one averaging time.
import ./definition { averages, first_differences, second_differences, steps }
import ./resolution { Average, Resolution }
import ./squares { Squares }

// The weight is the sum of the squares of a difference's coefficients, which are (1, -1) or
// (1, -2, 1). Dividing by it makes both deviations equal the standard deviation for white noise.
pub table Statistic | weight: F64 {
  allan             | 2.0
  hadamard          | 6.0
}

type Count = Int where it >= 0

pub type Scale {
  // How many averages have been completed since the last gap.
  pub readonly averages: Count = 0,
  pub readonly latest: Average = Average.zero(),

  // The latest average minus the one before it.
  latest_step: F64 = 0.0,

  // The differences between neighboring averages, and the differences between those.
  pub readonly first: Squares = Squares.new(),
  pub readonly second: Squares = Squares.new(),

  // Each covers the rounding behind any of those differences. A difference of zero counts too,
  // since rounding may be what made it zero.
  first_resolution: Resolution = Resolution.new(),
  second_resolution: Resolution = Resolution.new(),
}

pub fn Scale.new() -> Scale { Scale {} }

// Takes the next average of 2^level readings. Every second one completes a pair, whose mean is
// returned, since that's the next average at twice this scale. `run` is the current run's
// resolution.
pub fn Scale.add(edit self, average: Average, level: Int, edit run: Resolution) -> Average? {
  claim @is_after(old self, average.value)
  claim @first.count == old @first.count + Int(@averages > 1)
  claim @second.count == old @second.count + Int(@averages > 2)
  claim (result is not none) == (@averages % 2 == 0)
  claim if result is some(mean) {
    identical(mean.value, (old @latest.value + average.value) / 2.0)
  }

  claim if (old self).is_zero() and average.value == 0.0 {
    @is_zero() and (result?.value else 0.0) == 0.0
  }

  if @averages % 2 == 0 {
    @record(average, run)
    return none
  }

  // The mean comes first, so that the differences that end here cover its loss too.
  mean = run.mean_of(@latest, average, level)
  @record(average, run)
  mean
}

// Takes each difference that ends at this average, which then becomes the latest.
fn Scale.record(edit self, average: Average, run: Resolution) {
  step = average.value - @latest.value
  if @averages >= 1 {
    @first.add(step)
    @first_resolution.cover(run)
  }

  if @averages >= 2 {
    @second.add(step - @latest_step)
    @second_resolution.cover(run)
  }

  @latest = average
  @latest_step = step
  @averages += 1
}

// Forgets the recent averages, so that no later difference can use them.
pub fn Scale.restart(edit self) {
  @averages = 0
  @latest = Average.zero()
  @latest_step = 0.0
}

pub fn Scale.resolution(self, statistic: Statistic) -> F64 {
  match statistic {
    :allan => @first_resolution.size()
    :hadamard => @second_resolution.size()
  }
}

pub fn Scale.squares(self, statistic: Statistic) -> Squares {
  match statistic {
    :allan => @first
    :hadamard => @second
  }
}

// Whether this is `earlier` with one more average, and with each difference that ends at it.
pub spec fn Scale.is_after(self, earlier: Scale, average: F64) -> Bool {
  step = average - earlier.latest.value
  has_first = if @averages > 1 {
    @first.is_after(earlier.first, step)
  } else {
    identical(@first, earlier.first)
  }

  has_second = if @averages > 2 {
    @second.is_after(earlier.second, step - earlier.latest_step)
  } else {
    identical(@second, earlier.second)
  }

  @averages == earlier.averages + 1
    and identical(@latest.value, average)
    and identical(@latest_step, step)
    and has_first
    and has_second
}

// Whether this is what the scale at `level` should hold, partway through `run`.
pub spec fn Scale.follows(self, level: Int, past_runs: [List<F64>], run: [F64]) -> Bool {
  @has_taken(
    averages(run, level),
    first_differences(past_runs, level),
    second_differences(past_runs, level),
  )
}

// Whether it has taken these averages since the last gap, and these differences before it.
pub spec fn Scale.has_taken(self, values: [F64], first: [F64], second: [F64]) -> Bool {
  @averages == values.size
    and (values.size < 1 or identical(@latest.value, values[values.size - 1]))
    and (values.size < 2 or identical(@latest_step, steps(values)[values.size - 2]))
    and @first.holds(first + steps(values))
    and @second.holds(second + steps(steps(values)))
}

pub spec fn Scale.has_only_totals_of(self, other: Scale) -> Bool {
  identical(self, Scale {
    first: other.first,
    second: other.second,
    first_resolution: other.first_resolution,
    second_resolution: other.second_resolution,
  })
}

// Whether every average so far was zero.
pub spec fn Scale.is_zero(self) -> Bool {
  @latest.value == 0.0 and @latest_step == 0.0 and @first.is_zero() and @second.is_zero()
}

// What is kept for one averaging time.
import ./definition { allan_differences, averages, hadamard_differences, steps }
import ./resolution { Average, Resolution }
import ./squares { Squares }
import ./statistic { Statistic }

type Count = Int where it >= 0

pub type Scale {
  // How many averages have been completed since the last gap.
  pub readonly averages: Count = 0,
  pub readonly latest: Average = Average.zero(),

  // The latest average minus the one before it.
  latest_step: F64 = 0.0,

  // The Allan differences are those steps, and the Hadamard ones are the steps between them.
  pub readonly allan: Tally = Tally {},
  pub readonly hadamard: Tally = Tally {},
}

// One curve's differences at one scale, from every run.
pub type Tally {
  pub readonly squares: Squares = Squares.new(),
  pub readonly resolution: Resolution = Resolution.new(),
}

// Even a difference of zero covers its run's resolution, since rounding may be what made it zero.
fn Tally.add(edit self, difference: F64, run: Resolution) {
  @squares.add(difference)
  @resolution.cover(run)
}

pub fn Scale.new() -> Scale { Scale {} }

// Takes the next average of 2^level readings. Every second one completes a pair, whose mean is
// returned, since that's the next average at twice this scale. `run` is the current run's
// resolution.
pub fn Scale.add(edit self, average: Average, level: Int, edit run: Resolution) -> Average? {
  claim @is_after(old self, average.value)
  claim @allan.squares.count == old @allan.squares.count + Int(@averages > 1)
  claim @hadamard.squares.count == old @hadamard.squares.count + Int(@averages > 2)
  claim (result is not none) == (@averages % 2 == 0)
  claim if result is some(mean) {
    identical(mean.value, (old @latest.value + average.value) / 2.0)
  }

  claim if (old self).is_zero() and average.value == 0.0 {
    @is_zero() and (result?.value else 0.0) == 0.0
  }

  if @averages % 2 == 0 {
    @record(average, run)
    return none
  }

  // The mean comes first, so that the differences that end here cover its loss too.
  mean = run.mean_of(@latest, average, level)
  @record(average, run)
  mean
}

// Takes each difference that ends at this average, which then becomes the latest.
fn Scale.record(edit self, average: Average, run: Resolution) {
  step = average.value - @latest.value
  if @averages >= 1 { @allan.add(step, run) }
  if @averages >= 2 { @hadamard.add(step - @latest_step, run) }
  @latest = average
  @latest_step = step
  @averages += 1
}

// Forgets the recent averages, so that no later difference can use them.
pub fn Scale.restart(edit self) {
  @averages = 0
  @latest = Average.zero()
  @latest_step = 0.0
}

pub fn Scale.tally(self, statistic: Statistic) -> read Tally {
  match statistic {
    :allan => @allan
    :hadamard => @hadamard
  }
}

// Whether this is `earlier` with one more average, and with each difference that ends at it.
pub spec fn Scale.is_after(self, earlier: Scale, average: F64) -> Bool {
  step = average - earlier.latest.value
  has_allan = if @averages > 1 {
    @allan.squares.is_after(earlier.allan.squares, step)
  } else {
    identical(@allan.squares, earlier.allan.squares)
  }

  has_hadamard = if @averages > 2 {
    @hadamard.squares.is_after(earlier.hadamard.squares, step - earlier.latest_step)
  } else {
    identical(@hadamard.squares, earlier.hadamard.squares)
  }

  @averages == earlier.averages + 1
    and identical(@latest.value, average)
    and identical(@latest_step, step)
    and has_allan
    and has_hadamard
}

// Whether this is what the scale at `level` should hold, partway through `run`.
pub spec fn Scale.follows(self, level: Int, past_runs: [List<F64>], run: [F64]) -> Bool {
  @has_taken(
    averages(run, level),
    allan_differences(past_runs, level),
    hadamard_differences(past_runs, level),
  )
}

// Whether it has taken these averages since the last gap, and these differences before it.
pub spec fn Scale.has_taken(self, values: [F64], allan: [F64], hadamard: [F64]) -> Bool {
  @averages == values.size
    and (values.size < 1 or identical(@latest.value, values[values.size - 1]))
    and (values.size < 2 or identical(@latest_step, steps(values)[values.size - 2]))
    and @allan.squares.holds(allan + steps(values))
    and @hadamard.squares.holds(hadamard + steps(steps(values)))
}

pub spec fn Scale.has_only_totals_of(self, other: Scale) -> Bool {
  identical(self, Scale { allan: other.allan, hadamard: other.hadamard })
}

// Whether every average so far was zero.
pub spec fn Scale.is_zero(self) -> Bool {
  @latest.value == 0.0
    and @latest_step == 0.0
    and @allan.squares.is_zero()
    and @hadamard.squares.is_zero()
}

// The least-squares slope of a stream, with a separate offset for each run between gaps.
import math { pi }
import ./noise_terms { Variances, per_noise, total_variance }
import ./sum { Sum }

// Readings are gathered in plain sums, and join the careful ones this many at a time. Doing that
// for each reading made adding one a fifth slower.
const batch_size = 16

pub type Trend {
  batch: Batch = Batch {},

  // Batches are multiplied by this power of two, so that huge ones don't overflow the sums below
  // and tiny ones don't vanish.
  gain: F64 = 1.0 / F64.smallest_normal(),

  // The sum of the readings from the last gap up to the batch.
  run_sum: Sum = Sum.new(),

  // The sum of (later - earlier) over each pair of readings that are in the same run. The
  // least-squares slope is this, divided by the same sum of their positions.
  rise: Sum = Sum.new(),

  // That sum of positions, for the runs that have ended.
  span: Sum = Sum.new(),

  // The variance that one unit each of Q, N, B and K gives `rise`, with time counted in readings.
  // This too is for the runs that have ended.
  spread: Variances = per_noise(_ => 0.0),

  // How far rounding can move `rise`, for each unit that it can move a reading. Again, that's for
  // the runs that have ended.
  leverage: F64 = 0.0,
}

pub type Slope {
  // The change from one reading to the next. It's NaN until some run has had two readings.
  pub readonly value: F64,

  // These are as in a Trend, for all of the runs.
  span: F64,
  spread: Variances,
  leverage: F64,
}

// The sum of the latest readings, and the sum of the values that it has had.
type Batch { sum: F64 = 0.0, sum_of_sums: F64 = 0.0 }

pub fn Trend.new() -> Trend { Trend {} }

// Takes a reading that has `earlier` others before it in its run. Its magnitude has to be under
// 1e305.
pub fn Trend.add(edit self, reading: F64, earlier: Int) {
  @batch.sum += reading
  @batch.sum_of_sums += @batch.sum
  if earlier % batch_size == batch_size - 1 { @close_batch(batch_size, earlier - (batch_size - 1)) }
}

// Moves a batch of `size` readings into the totals. It has `earlier` readings before it in its run.
fn Trend.close_batch(edit self, size: Int, earlier: Int) {
  largest = max(@batch.sum.abs(), @batch.sum_of_sums.abs())
  if largest * @gain > 1.0 { @lower_gain_for(largest) }

  sum = @batch.sum * @gain
  rise_within = F64(size + 1) * sum - 2.0 * @batch.sum_of_sums * @gain
  rise_from_earlier = F64(earlier) * sum - F64(size) * @run_sum.value
  @rise.add(rise_within + rise_from_earlier)
  @run_sum.add(sum)
  @batch = Batch {}
}

fn Trend.lower_gain_for(edit self, magnitude: F64) {
  (_, exponent) = magnitude.frexp()
  gain = F64(1).ldexp(-exponent)
  @run_sum.rescale(gain / @gain)
  @rise.rescale(gain / @gain)
  @gain = gain
}

// Ends a run of `length` readings, so that no later reading is compared with them.
pub fn Trend.end_run(edit self, length: Int) {
  @close_batch(length % batch_size, length - length % batch_size)
  @run_sum = Sum.new()
  if length < 2 { return }

  count = F64(length)
  span = count * (count * count - 1.0) / 6.0
  @span.add(span)

  // Flicker's is the limit for a long run, and the others are exact.
  @spread.phase += 2.0 * (count * count - 1.0)
  @spread.white += 2.0 * span
  @spread.flicker += 1.5 / pi * span * count
  @spread.random_walk += 0.2 * span * (count * count + 1.0)

  // `rise` takes in each reading once for each earlier one, and takes it out once for each later
  // one. So rounding moves it by at most count² / 2 times as much as a reading. This is three to
  // four times that, which leaves room for the rounding of the sums. It's only by chance that phase
  // noise's spread has the same formula.
  @leverage += 2.0 * (count * count - 1.0)
}

// The slope so far. The current run has `run_length` readings, and counts as far as it has got.
pub fn Trend.slope(self, run_length: Int) -> Slope {
  var ended = copy self
  ended.end_run(run_length)
  Slope {
    value: ended.rise.value / ended.span.value / ended.gain,
    span: ended.span.value,
    spread: ended.spread,
    leverage: ended.leverage,
  }
}

// The standard deviation of the slope that noises have by chance, given the squares of their sizes.
pub fn Slope.by_chance(self, noises: Variances) -> F64 {
  total_variance(@spread, noises).sqrt() / @span
}

// About how far rounding can move the slope, if it can move a reading by `resolution`. That's 12
// times the resolution over the length of a run.
pub fn Slope.rounding(self, resolution: F64) -> F64 { resolution * (@leverage / @span) }

// Whether nothing is kept of the earlier readings but the totals.
pub spec fn Trend.has_only_totals(self) -> Bool {
  identical(self, Trend {
    gain: @gain,
    rise: @rise,
    span: @span,
    spread: @spread,
    leverage: @leverage,
  })
}

// What is kept for one averaging time.
import ./squares { Squares }

pub type Scale {
  // How many averages have been completed.
  pub readonly averages: Int = 0,
  latest: F64 = 0.0,

  // The differences between neighboring averages.
  pub readonly first: Squares = Squares.new(),
}

pub fn Scale.new() -> Scale { Scale {} }

// Takes the next average. Every second one completes a pair, whose mean is returned, since that's
// the next average at twice this scale.
pub fn Scale.add(edit self, average: F64) -> F64? {
  previous = @latest
  if @averages >= 1 { @first.add(average - previous) }
  @latest = average
  @averages += 1
  if @averages % 2 == 0 { (previous + average) / 2.0 } else { none }
}

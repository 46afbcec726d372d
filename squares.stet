// A running sum of squares that stays accurate for any number of terms, of any size.
import ./sum { Sum }

// A term stands out when its square is more than this many times the mean square, and also more
// than this much of the sum. The second lets through a rare large term that hardly changes the
// total.
const standout_ratio = 64.0
const standout_percent = 2.0

pub type Squares { pub readonly count: Int = 0, total: Total = Total {} }

type Total {
  // Terms are divided by this power of two before they're squared, so that huge ones don't overflow
  // and tiny ones don't vanish.
  unit: F64 = F64.smallest_normal(),
  sum: Sum = Sum.new(),

  // The largest magnitude of any term, which is never more than the unit.
  largest: F64 = 0.0,
}

pub fn Squares.new() -> Squares { Squares {} }

// Adds the square of a term, whose magnitude has to be under 2^1023.
pub fn Squares.add(edit self, term: F64) {
  claim @is_after(old self, term)
  claim if (old self).is_zero() and term == 0.0 { @is_zero() }

  @total.add(term)
  @count += 1
}

fn Total.add(edit self, term: F64) {
  if term.abs() > @largest {
    @largest = term.abs()
    if @largest > @unit { @raise_unit_above(term) }
  }

  scaled = term / @unit
  @sum.add(scaled * scaled)
}

fn Total.raise_unit_above(edit self, term: F64) {
  (_, exponent) = term.frexp()
  unit = F64(1).ldexp(exponent)
  ratio = @unit / unit
  @sum.rescale(ratio * ratio)
  @unit = unit
}

// Returns the square root of the mean square divided by `divisor`.
pub fn Squares.root_mean(self, divisor: F64) -> F64 {
  require @count > 0

  claim if @is_zero() and divisor >= 1.0 { result == 0.0 }

  @total.root_over(F64(@count) * divisor)
}

fn Total.root_over(self, divisor: F64) -> F64 { (@sum.value / divisor).sqrt() * @unit }

// Whether any term stands out from the rest.
pub fn Squares.has_standout(self) -> Bool {
  claim every terms: [F64] {
    if @holds(terms) { result == one_stands_out(terms) }
  }

  scaled = @total.largest / @total.unit
  square = scaled * scaled
  square * F64(@count) > standout_ratio * @total.sum.value
    and square * 100.0 > standout_percent * @total.sum.value
}

// Whether this is `earlier` with one more term.
pub spec fn Squares.is_after(self, earlier: Squares, term: F64) -> Bool {
  @count == earlier.count + 1 and identical(@total, earlier.total.plus(term))
}

// Whether exactly these terms have been added, in this order.
pub spec fn Squares.holds(self, terms: [F64]) -> Bool {
  @count == terms.size and identical(@total, total_of(terms))
}

// What `root_mean` returns once these terms have been added.
pub spec fn root_mean_square(terms: [F64], divisor: F64) -> F64 {
  total_of(terms).root_over(F64(terms.size) * divisor)
}

// Whether the largest square is more than 64 times the mean of them all, and more than 2% of their
// sum.
pub spec fn one_stands_out(terms: [F64]) -> Bool {
  if terms.size > Int.max_value() { return false }  // That many can't be added.
  total = total_of(terms)
  scaled = largest_magnitude(terms) / total.unit
  square = scaled * scaled
  square * F64(terms.size) > 64.0 * total.sum.value and square * 100.0 > 2.0 * total.sum.value
}

spec fn largest_magnitude(terms: [F64]) -> F64 {
  claim every term in terms { not (term.abs() > result) }
  claim result == 0.0 or any term in terms { term.abs() == result }

  last = terms.last() else return 0.0
  earlier = largest_magnitude(terms[..terms.size - 1])
  if last.abs() > earlier { last.abs() } else { earlier }
}

spec fn total_of(terms: [F64]) -> Total {
  claim identical(result.largest, largest_magnitude(terms))

  last = terms.last() else return Total {}
  total_of(terms[..terms.size - 1]).plus(last)
}

// Claims use the code's own sum, so they say which terms are in it. Its accuracy is only tested.
fn Total.plus(take self, term: F64) -> Total {
  @add(term)
  self
}

// Whether only zeros have been added.
pub spec fn Squares.is_zero(self) -> Bool {
  @total.sum.is_zero() and @total.unit == F64.smallest_normal()
}

// A running sum that makes up for its own rounding, by Kahan's method. In a plain one, a long
// stream's late terms would be rounded away.
pub type Sum {
  pub readonly value: F64 = 0.0,

  // How much rounding has added to the value.
  excess: F64 = 0.0,
}

pub fn Sum.new() -> Sum { Sum {} }

pub fn Sum.add(edit self, term: F64) {
  corrected = term - @excess
  value = @value + corrected
  @excess = (value - @value) - corrected
  @value = value
}

// Changes the sum's unit. The ratio should be a power of two, so that this doesn't round.
pub fn Sum.rescale(edit self, ratio: F64) {
  @value *= ratio
  @excess *= ratio
}

// Whether only zeros have been added.
pub spec fn Sum.is_zero(self) -> Bool { @value == 0.0 and @excess == 0.0 }

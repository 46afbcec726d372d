// One scale of a curve.
pub data Point {
  // How many readings each average covers: 1, 2, 4, and so on.
  window: Int,

  // The averaging time in seconds, which is the window times the interval between readings.
  tau: F64,

  // In the readings' own unit.
  deviation: F64,

  // Exactly how many differences the deviation was computed from.
  differences: Int,

  // About how much F64 rounding, of the readings and of their averages, can move the deviation.
  // One that's no larger might really be 0.
  resolution: F64 = 0.0,
} where deviation >= 0.0 and differences >= 1 and resolution >= 0.0

// A rough one-sigma error bar for the deviation. The true one depends a little on the kind of
// noise.
pub fn Point.error(self) -> F64 { @deviation / F64(@differences).sqrt() + @resolution }

// Whether the deviation is zero, apart from rounding.
pub fn Point.is_quiet(self) -> Bool { @deviation <= @resolution }

import ./streams { analyze, ramp, white_noise, with_drift }

test "the best time is where drift takes over from white noise" {
  // The Allan variance is 1 / window + (rate * window)^2 / 2, which is lowest at rate^(-2/3) = 16.
  analyzer = analyze(with_drift(white_noise(each(0..10), 8192), 1.0 / 64.0), 0.25)
  :found(best) = analyzer.allan().best else panic("no best time")
  expect best.window == 16 and best.tau == 4.0
  expect analyzer.hadamard().best == :no_rise_yet
}

test "white noise alone has no best time" {
  // With this many readings, the last scale that counts has just 30 differences.
  expect analyze(white_noise(each(0..200), 31 * 16)).allan().best == :no_rise_yet
}

test "a constant stream and pure drift have no best time" {
  readings = ramp(0.1, each(0.0, 0.1), 1000)
  expect analyze(readings).allan().best == :no_gain
}

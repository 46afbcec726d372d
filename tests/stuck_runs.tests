// A run that's stuck at one value, such as an instrument's overload value, hides no other's noise.
import stability { max_reading }
import ./streams { analyze, analyze_runs, white_noise, with_drift }

test "the value at which a run is stuck changes nothing" (value: F64, lengths: [u8; 3], seed: u32) {
  stuck = if value.abs() <= max_reading { value } else { max_reading }
  before = white_noise(seed, lengths[0])
  after = white_noise(Int(seed) + 1, lengths[2])
  analyzer = analyze_runs([before, List.filled(lengths[1], stuck), after])
  at_zero = analyze_runs([before, List.filled(lengths[1], 0.0), after])
  expect analyzer.allan() == at_zero.allan()
  expect analyzer.hadamard() == at_zero.hadamard()
}

test "the value at which a run is stuck changes no budget" {
  noise = with_drift(white_noise(0, 1000), 0.01)
  expect analyze_runs([List.filled(10, each(9.9e37, -max_reading)), noise]).budget()
    == analyze_runs([List.filled(10, 0.0), noise]).budget()
}

test "huge readings don't hide the noise at scales that never use them" {
  var analyzer = analyze(List.filled(each(1, 2), 9.9e37))
  analyzer.mark_gap()
  noise = white_noise(0, 1000)
  for reading in noise { analyzer.add(reading) }
  expect analyzer.allan().points[1..] == analyze(noise).allan().points[1..]
  expect analyzer.hadamard() == analyze(noise).hadamard()
}

test "an instrument that was stuck on its overload value doesn't hide the noise afterward" {
  var analyzer = analyze(List.filled(100, 9.9e37))
  analyzer.mark_gap()
  for reading in with_drift(white_noise(0, 8192), 1.0 / 64.0) { analyzer.add(reading) }
  expect analyzer.allan().stretches[0].noise == :white
  expect analyzer.hadamard().stretches[0].noise == :white
  expect analyzer.allan().best is :found(best) and best.window == 16
}

// Streams and helpers that several tests share.
import random
import stability { Analyzer }

pub fn analyze(readings: [F64], interval: F64 = 1.0) -> Analyzer {
  var analyzer = Analyzer.new(interval)
  for reading in readings { analyzer.add(reading) }
  analyzer
}

pub fn white_noise(seed: Int, count: Size) -> List<F64> {
  var rng = random.new(seed)
  List.filled_by(count, _ => rng.normal())
}

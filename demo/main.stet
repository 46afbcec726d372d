// How long should a gyroscope be averaged to measure its bias? This one is simulated. It's read 100
// times a second for four hours, drifts as it warms up, and now and then loses a reading.
import random
import stability { Analyzer }

const interval = 0.01
const reading_count = 4 * 60 * 60 * 100

fn main() {
  var analyzer = Analyzer.new(interval), rng = random.new(1)
  for at in 0..reading_count {
    if rng.chance(0.000_005) {
      analyzer.mark_gap()
    } else {
      seconds = F64(at) * interval
      analyzer.add(0.8 + 0.05 * rng.normal() + 0.000_15 * seconds)
    }
  }

  allan = analyzer.allan()
  Console.print("Allan deviation, in degrees a second\n{allan}\n")
  Console.print("Hadamard deviation, which ignores steady drift\n{analyzer.hadamard()}")

  if allan.best is :found(best) {
    Console.print(
      "\nAverage {best.window} readings, to get within about {best.deviation.to_fixed(4)}."
    )
  }
}

import random
import stability { Curve, Noise, Stretch }
import ./streams { aging, analyze, flicker_noise, white_noise, with_drift }

const length = 16384

fn random_walk(seed: Int) -> List<F64> {
  var readings = white_noise(seed, length)
  for at in 1..length { readings[at] += readings[at - 1] }
  readings
}

fn phase_noise(seed: Int) -> List<F64> {
  phases = white_noise(seed, length + 1)
  List.filled_by(length, at => phases[at + 1] - phases[at])
}

fn named_noises(curve: Curve) -> List<Noise> {
  var noises =
    curve.stretches.map(stretch => stretch.noise).filter(noise => noise.slope is not none)
  noises.dedup()
  noises
}

test "a pure noise is named, and no other is" {
  seed = each(0..4)
  var rng = random.new(seed)
  (readings, noise) = match each(0..4) {
    0 => (phase_noise(seed), Noise.phase)
    1 => (white_noise(seed, length), Noise.white)
    2 => (flicker_noise(edit rng, length, 1.0, octaves: 14), Noise.flicker)
    else => (random_walk(seed), Noise.random_walk)
  }

  analyzer = analyze(readings)
  expect named_noises(analyzer.allan()) == [noise]
  expect named_noises(analyzer.hadamard()) == [noise]
}

test "the valley between white noise and a random walk isn't called flicker" {
  seed = each(0..4)
  white = white_noise(seed + 100, length)
  walk = random_walk(seed)
  curve = analyze(List.filled_by(length, at => 5.0 * white[at] + walk[at])).allan()
  expect named_noises(curve) == [:white, :random_walk]
}

test "drift shows on the Allan curve alone" {
  analyzer = analyze(with_drift(white_noise(each(0..4), length), 1.0 / 64.0))
  expect named_noises(analyzer.allan()) == [:white, :drift]
  expect named_noises(analyzer.hadamard()) == [:white]
}

test "a constant stream is quiet for as long as it's well supported" {
  expect analyze(List.filled(256, 0.1), 0.5).allan().stretches == [
    Stretch { from_tau: 0.5, to_tau: 4.0, noise: :quiet },
    Stretch { from_tau: 4.0, to_tau: 64.0, noise: :unclear },
  ]
}

test "an aging oscillator has white noise, a bend and then drift" {
  expect analyze(aging(each(0..4), 100_000, 1e-5)).hadamard().stretches == [
    Stretch { from_tau: 1.0, to_tau: 64.0, noise: :white },
    Stretch { from_tau: 64.0, to_tau: 128.0, noise: :mixed },
    Stretch { from_tau: 128.0, to_tau: 2048.0, noise: :drift },
    Stretch { from_tau: 2048.0, to_tau: 32768.0, noise: :unclear },
  ]
}

test "readings that grow as a square are drift on the Hadamard curve" {
  expect analyze(List.filled_by(1000, at => F64(at * at))).hadamard().stretches == [
    Stretch { from_tau: 1.0, to_tau: 16.0, noise: :drift },
    Stretch { from_tau: 16.0, to_tau: 256.0, noise: :unclear },
  ]
}

test "however fast an oscillator ages, it has drift, and no flicker or walk" {
  // This moves the valley across three doublings.
  step = each(0..30)
  named = named_noises(analyze(aging(step, length, 1e-3 * (F64(step) / 4.0).exp2())).hadamard())
  expect named.filter(noise => noise != :white) == [:drift]
}

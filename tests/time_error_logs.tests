// Any log of time errors gives exactly the results of converting it by hand.
import stability { Analyzer, Fault, TimeErrorAnalyzer }
import ./streams { analyze_clock, white_noise, with_drift }

type Entry = one(F64) | jitter(F64, u8) | clock(u32, u8) | gap

// A time error that's missing is none.
fn log_of(entries: [Entry]) -> List<F64?> {
  var log = List<F64?>()
  for entry in entries {
    match entry {
      :one(time_error) => log.push(time_error)
      :jitter(size, count) => for noise in white_noise(count, count) { log.push(size * noise) }
      :clock(seed, count) => for nanoseconds in with_drift(white_noise(seed, count), 0.4) {
        log.push(1e-3 + 1e-9 * nanoseconds)
      }
      :gap => log.push(none)
    }
  }

  log
}

// Returns an analyzer of the log's readings, and the position and fault of each refusal.
fn convert_by_hand(log: [F64?], interval: F64) -> (Analyzer, Map<Int, Fault>) {
  var analyzer = Analyzer.new(interval), refused = Map<Int, Fault>()
  for at, entry in log {
    time_error = entry else {
      analyzer.mark_gap()
      continue
    }

    if not time_error.is_finite() or time_error.abs() > 1e300 {
      refused[at] = :time_error
    } else if at > 0 and not refused.has(at - 1) and log[at - 1] is some(before) {
      reading = (time_error - before) / interval
      if reading.abs() > 1e300 { refused[at] = :reading } else { analyzer.add(reading) }
    }

    if refused.has(at) { analyzer.mark_gap() }
  }

  (analyzer, refused)
}

test "any log gives the results of its readings" (entries: List<Entry>, seconds: F64, support: u8) {
  interval = each(0.3, if 0.0 < seconds.abs() <= 1e280 { seconds.abs() } else { 1e-300 })
  log = log_of(entries)
  var clock = TimeErrorAnalyzer.new(interval), refused = Map<Int, Fault>()
  for at, entry in log {
    if entry is some(time_error) {
      clock.add(time_error) catch refusal { refused[at] = refusal.fault }
    } else {
      clock.mark_gap()
    }
  }

  (plain, refused_by_hand) = convert_by_hand(log, interval)
  expect refused == refused_by_hand
  expect clock.run_length() == plain.run_length()
  expect clock.allan(support) == plain.allan(support)
  expect clock.hadamard(support) == plain.hadamard(support)
  budget = plain.budget(support) catch reason {
    expect clock.budget(support) fails reason
    return
  }

  expect clock.budget(support) == budget
}

test "the defaults and a budget's times are as for plain readings" {
  time_errors = white_noise(0, 5000)
  clock = analyze_clock(time_errors, 0.3)
  (plain, _) = convert_by_hand(time_errors.map(time_error => some(time_error)), 0.3)
  expect clock.allan() == plain.allan()
  expect clock.hadamard() == plain.hadamard()
  expect clock.budget() == plain.budget()
  expect clock.budget(shortest: 0.5, longest: 10.0) == plain.budget(shortest: 0.5, longest: 10.0)
}

import stability { BadReading }
import ./streams { analyze, analyze_runs, rows }

test "a jump during a gap isn't seen" {
  analyzer = analyze_runs([List.filled(13, 0.1), [], List.filled(1, 7.0), List.filled(8, -1e9)])
  expect analyzer.allan().points.map(point => (point.differences, point.deviation))
    == [(12 + 7, 0.0), (5 + 3, 0.0), (2 + 1, 0.0)]
  expect analyzer.hadamard().points.map(point => (point.differences, point.deviation))
    == [(11 + 6, 0.0), (4 + 2, 0.0), (1, 0.0)]
}

test "a refused reading counts as missing" {
  var analyzer = analyze([1.0, 2.0, 4.0])
  expect analyzer.add(F64.nan()) fails BadReading { .. }
  for reading in [100.0, 103.0] { analyzer.add(reading) }
  expect analyzer.allan() == analyze_runs([[1.0, 2.0, 4.0], [100.0, 103.0]]).allan()
}

test "readings that are all isolated give no curve" {
  expect analyze_runs([[1.0], [2.0], [3.0], [4.0]]).allan().points.is_empty()
}

test "a gap in a copy of an analyzer leaves the original's run alone" {
  var original = analyze([1.0, 2.0, 4.0])
  var duplicate = copy original
  original.add(8.0)
  duplicate.mark_gap()
  for reading in [10.0, 13.0] { duplicate.add(reading) }
  expect rows(original.allan()) == [(1.0, "1.87083", 3), (2.0, "3.18198", 1)]
  expect rows(duplicate.allan()) == [(1.0, "1.52753", 3)]
}

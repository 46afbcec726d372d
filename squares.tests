fn squares_of(terms: [F64]) -> Squares {
  var squares = Squares.new()
  for term in terms { squares.add(term) }
  squares
}

test "it gives the root of the mean square, in any unit" {
  unit = each(1.0, 1e-300, 1e300)
  squares = squares_of([3.0 * unit, 0.0, -4.0 * unit, 12.0 * unit])
  expect squares.count == 4
  expect (squares.root_mean(1.0) / unit).is_near(6.5, 1e-14)
  expect (squares.root_mean(4.0) / unit).is_near(3.25, 1e-14)
}

test "terms of very different sizes can come in either order" {
  terms = each([1e-300, 0.0, 1.0, 2e300], [2e300, 1.0, 0.0, 1e-300])
  expect squares_of(terms).root_mean(1.0) == 1e300
}

test "small terms still count after a large sum" {
  // Each later square is a quarter of the sum's last bit, so a plain sum would stay at 2^54.
  var squares = squares_of([F64(1 << 27)])
  for _ in 0..4096 { squares.add(1.0) }
  expect squares.total.sum * squares.total.unit * squares.total.unit == F64((1 << 54) + 4096)
}

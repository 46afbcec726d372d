fn squares_of(terms: [F64]) -> Squares {
  var squares = Squares.new()
  for term in terms { squares.add(term) }
  squares
}

test "it gives the root of the mean square, in any unit" {
  unit = each(1.0, 1e-300, 1e300)
  squares = squares_of([3.0 * unit, 0.0, -4.0 * unit, 12.0 * unit])
  expect squares.count == 4
  expect (squares.root_mean(1.0) / unit).is_near(6.5, 1e-14)
  expect (squares.root_mean(4.0) / unit).is_near(3.25, 1e-14)
}

test "terms of very different sizes can come in either order" {
  terms = each([1e-300, 0.0, 1.0, 2e300], [2e300, 1.0, 0.0, 1e-300])
  expect squares_of(terms).root_mean(1.0) == 1e300
}

test "small terms still count after a large sum" {
  // Each later square is a quarter of the sum's last bit, so a plain sum would stay at 2^54.
  var squares = squares_of([F64(1 << 27)])
  for _ in 0..4096 { squares.add(1.0) }
  expect squares.total.sum.value * squares.total.unit * squares.total.unit == F64((1 << 54) + 4096)
}

test "a long sum's rounding isn't magnified when a larger term comes" {
  large = each(1e2, 1e3, 1e30)
  squares = squares_of(List.filled(100_000, 0.1) + [large])
  exact = ((1000.0 + large * large) / 100_001.0).sqrt()
  expect squares.root_mean(1.0).is_near(exact, 2.0 * F64.epsilon() * exact)
}

test "it matches a sum in exact integers, in any unit" (first: i32, rest: List<i32>, power: i8) {
  terms = [first] + rest
  unit = F64(1).ldexp(7 * Int(power))
  exact = (F64(terms.sum(term => i128(term) * i128(term))) / F64(terms.size)).sqrt()
  root = squares_of(terms.map(term => F64(term) * unit)).root_mean(1.0)
  expect (root / unit).is_near(exact, 4.0 * F64.epsilon() * exact)
}

// The two curves.

// The Allan curve is made of first differences of neighboring averages, and the Hadamard curve of
// second differences. That's their order, and their coefficients are (1, -1) and (1, -2, 1). The
// weight is the sum of the squares of those. Dividing by it makes both deviations equal the
// standard deviation for white noise.
pub table Statistic | order: Int | weight: F64 {
  allan             | 1          | 2.0
  hadamard          | 2          | 6.0
}

test "the sign agrees with floating point, where that is precise enough" (whole: i16, phis: i16) {
  phi = (1.0 + F64(5).sqrt()) / 2.0
  expect is_positive(whole, phis) == (F64(whole) + F64(phis) * phi > 0.0)
}

test "ratios of Fibonacci numbers fall on alternate sides of φ, however close they come" {
  var smaller = 1, larger = 1
  for step in 0..80 {
    expect is_positive(-larger, smaller) == (step % 2 == 0)
    (smaller, larger) = (larger, smaller + larger)
  }
}

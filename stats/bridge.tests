test "one square has the chi-squared tail, however far out" {
  time = each(0.001, 0.5, 0.9)
  x = each(1e-20, 0.01, 1.0, 3.84, 30.0, 1000.0)
  tail = upper_tail([Square { time, weight: 1.0 / (time * (1.0 - time)) }], x)
  expect (tail / (x / 2.0).sqrt().erfc()).is_near(1.0, 1e-8)
}

test "even weights give the tabled percentage points of Cramer and von Mises" {
  squares = List.filled_by(499, i => Square { time: F64(i + 1) / 500.0, weight: 1.0 / 500.0 })
  (x, tail) = each((0.0248, 0.99), (0.11888, 0.5), (0.46136, 0.05), (1.16786, 0.001))
  expect (upper_tail(squares, x) / tail).is_near(1.0, 1e-4)
}

test "the tail falls from 1 to 0" {
  squares = List.filled_by(99, i => Square { time: F64(i + 1) / 100.0, weight: 0.01 })
  tails = List.filled_by(80, i => upper_tail(squares, F64(i - 50).exp2()))
  expect tails[0].is_near(1.0, 1e-11) and tails[79] == 0.0
  for i in 1..80 { expect tails[i] <= tails[i - 1] * (1.0 + 1e-9) }
}

expect upper_tail([], 0.0) == 1.0 and upper_tail([], 0.1) == 0.0

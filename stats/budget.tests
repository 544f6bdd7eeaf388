const endless = F64.infinity()

fn limit(direction: Direction, amount: F64, percentage: F64) -> Budget {
  Budget { percentile: 50.0, direction, amount, percentage }
}

test "the allowance is the larger of the amount and the percentage" {
  budget = limit(each(Direction.all), 8.0, 10.0)
  expect [-50.0, 0.0, 50.0, 80.0, 200.0].map(before => budget.allowance(before))
    == [8.0, 8.0, 8.0, 8.0, 20.0]
}

test "the excess is measured in the limited direction" {
  expect limit(:fall, 0.0, 10.0).excess(1100.0, 800.0) == 190.0
  expect limit(:rise, 0.0, 0.0).excess(1100.0, 800.0) == -300.0
  expect limit(:rise, 5.0, 0.0).excess(-10.0, -2.0) == 3.0
}

test "using exactly the allowance leaves no excess, and the least bit more does" {
  cases: List<(Budget, F64, F64)> = [
    (limit(:rise, 5.0, 29.0), 100.0, 129.0),
    (limit(:rise, 0.0, 4.1), 3000.0, 3123.0),
    (limit(:rise, 0.1, 0.0), 0.3, 0.4),
    (limit(:rise, 0.0, 10.0), 1.0, 1.1),
    (limit(:rise, 0.0, 0.0), 7.0, 7.0),
    (limit(:fall, 0.1, 0.0), 0.4, 0.3),
    (limit(:fall, 0.0, 30.0), 1.0, 0.7),
  ]

  for (budget, before, after) in cases {
    further = after.nextafter(if budget.direction == :rise { endless } else { -endless })
    expect budget.excess(before, after) == 0.0 and budget.excess(before, further) > 0.0
  }
}

test "a value that nothing bounds gives an endless excess" {
  percentage = each(0.0, 10.0, 99.0)
  for (low, high) in [(5.0, endless), (-endless, 5.0), (-endless, endless)] {
    expect limit(:rise, 1.0, percentage).excess(low, high) == endless
    expect limit(:rise, 1.0, percentage).excess(high, low) == -endless
    expect limit(:fall, 1.0, percentage).excess(low, high) == -endless
    expect limit(:fall, 1.0, percentage).excess(high, low) == endless
  }
}

test "a fall of 100% needs no bound on the value before" {
  expect limit(:fall, 1.0, 100.0).excess(each(10.0, 1e6, endless), 5.0) == -5.0
  expect limit(:fall, 1.0, 100.0).excess(endless, -endless) == endless
}

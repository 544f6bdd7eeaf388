import ./helpers { curves_of }

test "values that tie, within a sample or across the two, make one step" {
  curves = curves_of([2.0, 1.0, 2.0], [5.0, 2.0])
  expect curves.sizes == Counts { before: 3, after: 2 }
  expect curves.values == [1.0, 2.0, 5.0]
  expect curves.steps.map(step => (step.before, step.after)) == [(1, 0), (3, 1), (3, 2)]
}

test "the two zeros tie" {
  expect curves_of([0.0], [-0.0]).steps == [Counts { before: 1, after: 1 }]
}

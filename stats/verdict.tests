test "it takes one test at a third of the level, two at two thirds, or all three" {
  chances = [0.0, 1.0 / 64.0, 1.1 / 64.0, 2.0 / 64.0, 2.1 / 64.0, 3.0 / 64.0, 3.1 / 64.0, 1.0]
  for a in chances {
    for b in chances {
      for c in chances {
        is_enough = [1, 2, 3].any(k => [a, b, c].count(chance => chance <= F64(k) / 64.0) >= k)
        expect (decide(combined_probability(a, b, c), 3.0 / 64.0) == :different) == is_enough
      }
    }
  }
}

test "one test at the deciding level settles the verdict, whichever way a third rounds" {
  for thousandths in 1..1000 {
    significance = F64(thousandths) / 1000.0
    level = deciding_level(significance)
    expect level.is_near(significance / 3.0, 1e-16)
    expect decide(combined_probability(1.0, 1.0, level), significance) == :different
  }
}

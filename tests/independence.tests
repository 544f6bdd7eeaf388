// The promised level needs independent values. These hold README.md's warning and its advice to a
// simulated server.

import random
import twosample { Budget, check_release, compare }
import /stats/helpers { ramp }
import ./check_helpers { figures }

const median_by_a_tenth: List<Budget> = [Budget { percentile: 50.0, percentage: 10.0 }]

test "the README's check of one figure from each run gives what it shows" {
  check = check_release(ramp(20, 101.0), ramp(20, 131.0), 0.05, median_by_a_tenth)
  expect figures(check.assessments[0]) == (110.0, 140.0, 11.0, 19.0) and check.verdict == :fail
}

// The response times of requests in a row, from one server that's busy 80% of the time. Every time
// is multiplied by `slowness`.
fn one_run(edit rng: random.Rng, size: Size, slowness: F64) -> List<F64> {
  var response = 0.0
  List.filled_by(size, _ => {
    wait = max(response + (1.0 - rng.float()).ln(), 0.0)
    response = wait - 0.8 * (1.0 - rng.float()).ln()
    slowness * response
  })
}

// How often, in 100 trials, nothing changed and `compare` found a difference, nothing changed and
// the release failed, and a release that was 20% slower passed.
fn wrong_answers(budgets: [Budget], measure: fn(F64) -> List<F64>) -> [Int; 3] {
  var wrong = [0; 3]
  for _ in 0..100 {
    (before, unchanged, slower) = (measure(1.0), measure(1.0), measure(1.2))
    wrong[0] += Int(compare(before, unchanged, 0.05).verdict == :different)
    wrong[1] += Int(check_release(before, unchanged, 0.05, budgets).verdict == :fail)
    wrong[2] += Int(check_release(before, slower, 0.05, budgets).verdict == :pass)
  }

  wrong
}

test "requests in a row give wrong answers more often than the level" {
  set_time_limit(120s)
  var rng = random.new(1)
  budgets = median_by_a_tenth + [Budget { percentile: 95.0, percentage: 10.0 }]
  wrong = wrong_answers(budgets, slowness => one_run(edit rng, 2000, slowness))
  expect wrong[0] > 80 and wrong[1] > 20 and wrong[2] > 5
}

test "the 95th percentiles of separate runs keep to the level" {
  set_time_limit(120s)
  var rng = random.new(1)
  wrong = wrong_answers(median_by_a_tenth, slowness => {
    List.filled_by(12, _ => one_run(edit rng, 400, slowness).sorted()[379])
  })

  expect wrong.all(count => count <= 5)
}

// Shares out one run of tied values between the two samples.

import math
import ./curves { Counts }

// A run of tied values, and how many values have been dealt on the way to it.
pub data Run { dealt: Int, tied: Int }

// The least and the most that `before` can grow to in this run, without overfilling either sample.
pub fn Run.outcomes(self, before: Int, sizes: Counts) -> (Int, Int) {
  (max(before, @dealt + @tied - sizes.after), min(before + @tied, sizes.before))
}

// The chance of each of those outcomes, from the least to the most. Going outward from the
// likeliest by the ratios of neighbors can't overflow, and keeps the digits that the logs of huge
// factorials would lose. An exact probability needs those digits, so this can't give way to
// `outcomes_of` in bundles.stet, which gets the same chances from such logs.
pub fn Run.chances(self, before: Int, sizes: Counts) -> List<F64> {
  (least, most) = @outcomes(before, sizes)
  room = sizes.minus(Counts { before, after: @dealt - before })
  likeliest = before + (@tied + 1) * (room.before + 1) / (room.total() + 2)
  var weights = List.filled(most - least + 1, 1.0)
  for outcome in likeliest..most {
    weights[outcome + 1 - least] = weights[outcome - least] * @odds_of_more(outcome - before, room)
  }

  for outcome in reverse least..likeliest {
    weights[outcome - least] = weights[outcome + 1 - least] / @odds_of_more(outcome - before, room)
  }

  total = math.sum(weights)
  weights.map(weight => weight / total)
}

// The chance that `before` takes one more than this many of the run, over that of just this many.
fn Run.odds_of_more(self, taken: Int, room: Counts) -> F64 {
  left = @tied - taken
  F64(left) * F64(room.before - taken) / (F64(taken + 1) * F64(room.after - left + 1))
}

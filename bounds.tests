import math
import random

fn bounds_of(frozen: Size, drawn: Size, found: Size, risk: F64 = 0.05) -> (Int, Int) {
  tally = Tally { frozen, drawn, found }
  (tally.fewest_undrawn(risk), tally.most_undrawn(risk))
}

// These were worked out separately, with exact fractions.
test bounds_of {
  0, 0, 0            => (0, 0)
  18_000, 0, 0       => (0, 18_000)
  18_000, 500, 0     => (0, 130)
  18_000, 5000, 0    => (0, 11)
  18_000, 9000, 3    => (0, 15)
  18_000, 2000, 60   => (251, 807)
  20_000, 19_999, 7  => (0, 0)
  1_000_000, 3000, 2 => (30, 3156)
}

// So were these. A high confidence or a late sample makes the risk very small.
test bounds_of {
  20_000, 1, 1, 0.001       => (3, 19_999)
  20_000, 25, 1, 0.001      => (0, 7339)
  20_000, 7000, 0, 0.001    => (0, 17)
  20_000, 7000, 0, 1e-7     => (0, 38)
  20_000, 12_000, 4, 1e-7   => (0, 30)
  20_000, 2000, 60, 1e-7    => (184, 1155)
  20_000, 300, 300, 1e-7    => (17_960, 19_700)
  20_000, 1000, 500, 1e-7   => (7312, 11_688)
  20_000, 19_990, 200, 1e-7 => (0, 6)
  20_000, 7000, 2, 0.49995  => (0, 14)
}

fn choose(n: Int, k: Int) -> Int {
  if k < 0 or k > n { return 0 }
  var ways = 1
  for i in 0..k { ways = ways * (n - i) / (i + 1) }
  ways
}

test "every small tally has the bounds that counting the samples gives" {
  for frozen in 0..=24 {
    for drawn in 0..=frozen {
      for found in 0..=drawn {
        var not_too_many = List<Int>(), not_too_few = List<Int>()
        for left in 0..=frozen - drawn {
          relevant = found + left
          samples = List.filled_by(drawn + 1, finds => {
            choose(relevant, finds) * choose(frozen - relevant, drawn - finds)
          })

          one_in = 20 * (found + 1) * (found + 2)
          if samples[..found + 1].sum() * one_in >= samples.sum() { not_too_many.push(left) }
          if samples[found..].sum() * one_in >= samples.sum() { not_too_few.push(left) }
        }

        (fewest, most) = bounds_of(frozen, drawn, found)
        expect not_too_few.min() == fewest and not_too_many.max() == most
      }
    }
  }
}

fn expect_the_quick_test_agrees(tally: Tally, risk: F64) {
  most = tally.most_undrawn(risk)
  for limit in [0, most / 2, max(most - 1, 0), most, most + 1, tally.frozen] {
    expect tally.leaves_at_most(limit, risk) == (most <= limit)
  }
}

test "the quick test of a limit agrees with the bound, for every small tally" {
  risk = each(0.49995, 0.025, 1e-7)
  for frozen in 0..=30 {
    for drawn in 0..=frozen {
      for found in 0..=drawn {
        expect_the_quick_test_agrees(Tally { frozen, drawn, found }, risk)
      }
    }
  }
}

test "the quick test of a limit agrees with the bound, in a large pile" (seed: Int) {
  var rng = random.new(seed)
  drawn = rng.between(0, 20_000)
  found = rng.between(0, if rng.chance(0.5) { drawn } else { min(drawn, 10) })
  risk = ration(0.05, rng.below(1000))
  expect_the_quick_test_agrees(Tally { frozen: 20_000, drawn, found }, risk)
}

// Or else one sample would be flagged as contradicting itself.
test "a tally's lower bound is never over its upper bound" (seed: Int) {
  var rng = random.new(seed)
  frozen = rng.between(0, if rng.chance(0.5) { 30 } else { 20_000 })
  drawn = rng.between(0, frozen)
  (fewest, most) = bounds_of(frozen, drawn, rng.between(0, drawn), each(0.49995, 0.025, 1e-7))
  expect fewest <= most
}

// Follows every order in which the items can be drawn, with a look after each draw. Returns the
// chance that some look is wrong. `is_wrong` is given the numbers drawn and found.
fn chance_of_a_wrong_look(frozen: Size, relevant: Size, is_wrong: fn(Int, Int) -> Bool) -> F64 {
  // For each number of finds, the chance of getting there with no wrong look.
  var chances: List<F64> = [1.0], wrong = 0.0
  for drawn in 0..frozen {
    var next = List.filled(drawn + 2, 0.0)
    for found, chance in chances {
      if is_wrong(drawn, found) {
        wrong += chance
      } else {
        chance_of_a_find = F64(relevant - found) / F64(frozen - drawn)
        next[found + 1] += chance * chance_of_a_find
        next[found] += chance * (1.0 - chance_of_a_find)
      }
    }

    chances = next
  }

  wrong
}

test "looking after every draw keeps within the risk, however many items are relevant" {
  frozen = 80
  risk = each(0.01, 0.05, 0.5)
  tallies = List.filled_by(frozen, drawn => {
    List.filled_by(drawn + 1, found => Tally { frozen, drawn, found })
  })

  most = tallies.map(row => row.map(tally => tally.found + tally.most_undrawn(risk)))
  fewest = tallies.map(row => row.map(tally => tally.found + tally.fewest_undrawn(risk)))
  for relevant in 0..=frozen {
    expect chance_of_a_wrong_look(frozen, relevant, (n, k) => most[n][k] < relevant) <= risk
    expect chance_of_a_wrong_look(frozen, relevant, (n, k) => fewest[n][k] > relevant) <= risk
  }
}

test "the rations never add up to more than the risk" {
  expect math.sum(List.filled_by(100_000, turn => ration(0.05, turn))) <= 0.05
}

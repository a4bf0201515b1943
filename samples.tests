test "a skipped draw holds back the ones after it" {
  sample = Sample { order: [3, 0, 2, 1], round: 0 }
  var verdicts: Verdicts = Map.of_pairs([(3, :relevant), (2, :relevant), (9, :relevant)])
  expect sample.tally(verdicts) == Tally { frozen: 4, drawn: 1, found: 1 }
  expect sample.list_unread(verdicts) == [0, 1]
  verdicts[0] = :irrelevant
  expect sample.tally(verdicts) == Tally { frozen: 4, drawn: 3, found: 2 }
}

test "every order of the remainder is about as likely" {
  verdicts: Verdicts = Map.of_pairs([(1, :relevant)])
  var times = Map<List<Int>, Int>()
  for seed in 0..6000 { times.increment(Sample.freeze(4, verdicts, seed, 0).order) }
  expect times.size == 6 and times.all((_, count) => 900 <= count <= 1100)
}

test "each round has its own order" {
  expect Sample.freeze(50, Map(), 7, 0).order != Sample.freeze(50, Map(), 7, 1).order
}

test "a sample's order is independent of the one before it" {
  round = each(0, 1, 5)
  var times = Map<(List<Int>, List<Int>), Int>()
  for seed in 0..7200 {
    times.increment(
      (Sample.freeze(3, Map(), seed, round).order, Sample.freeze(3, Map(), seed, round + 1).order)
    )
  }

  expect times.size == 36 and times.all((_, count) => 145 <= count <= 255)
}

test "the first draws from a large pile come evenly from all of it" {
  var tenths = Map<Int, Int>()
  for item in Sample.freeze(20_000, Map(), each(0..3), 0).order[..2000] {
    tenths.increment(item / 2000)
  }

  expect tenths.size == 10 and tenths.all((_, count) => 150 <= count <= 250)
}

import ./verdicts { Verdict }

const pile: List<Text> = [
  "aspirin after a stroke",
  "aspirin in mice",
  "soil bacteria of the tundra",
  "liver enzymes in mice",
  "recovery from stroke with aspirin",
  "",
  "tundra soil in winter",
  "aspirin dosage",
]

fn ranked(take judged: List<(Int, Verdict)>) -> List<Int> {
  rank(Vectors(pile), Map.of_pairs(judged))
}

expect ranked([]) == [0, 1, 2, 3, 4, 5, 6, 7]
expect rank(Vectors([]), Map()).is_empty()

test "the items most like an accepted one come first" {
  expect ranked([(0, :relevant)])[..3] == [4, 7, 1]
  expect ranked([(2, :relevant)])[0] == 6
}

test "the items most like a rejected one come last" {
  expect ranked([(0, :relevant), (2, :irrelevant)]).last() == 6
  expect ranked([(1, :irrelevant), (0, :relevant)]).last() == 3
}

test "one find of a new kind is followed up, however many of the old kind there are" {
  var texts: List<Text> = [
    "willow bark tea",
    "soil survey",
    "aspirin prices",
    "willow bark extract",
  ]
  var judged = Map<Int, Verdict>.of_pairs([(0, :relevant)])
  for n in 0..50 {
    judged[texts.size] = :relevant
    judged[texts.size + 1] = :irrelevant
    texts.extend(["aspirin stroke trial {n}", "aspirin factory survey {n}"])
  }

  expect rank(Vectors(texts), judged)[0] == 3
}

type Item = Int where 0 <= it < 8

test "the order of the verdicts doesn't matter" (judged: Map<Item, Verdict>) {
  pairs = judged.map((item, verdict) => (Int(item), verdict))
  expect ranked(pairs) == ranked(pairs.reversed())
}

// This is what defines a support vector machine's best weights, however they were found. Each item
// pulls on them by as much as it falls short of its margin, and one that's past it doesn't pull.
test "the learned weights are close to the best ones" {
  var texts: List<Text> = ["aspirin stroke", "willow bark"]
  for n in 0..8 { texts.extend(["soil{n}", "soil{n}", "soil{n}"]) }
  texts.extend(["aspirin prices", "", List.filled_by(8, n => "soil{n}").join(" ")])
  vectors = Vectors(texts)
  var verdicts: Verdicts = Map()
  for item in 0..texts.size {
    verdicts[item] = if item < 2 { :relevant } else { :irrelevant }
  }

  model = learn(vectors, verdicts)
  var weights = List.filled(vectors.term_count, 0.0), bias = 0.0
  for item, row in vectors.rows {
    // The 2 finds count for as much as the 27 rejections, with one added to each.
    (sign, cost) = if item < 2 { (1.0, 28.0 / 3.0 / slack) } else { (-1.0, 1.0 / slack) }
    pull = sign * cost * max(0.0, 1.0 - sign * model.score(row))
    bias += pull
    for feature in row { weights[feature.term] += pull * F64(feature.strength) }
  }

  // The gap is about 10 after one pass and 0.04 after eight, and it vanishes with more.
  expect (model.bias - bias).abs() < 0.1
  for term, weight in weights { expect (model.weights[term] - weight).abs() < 0.1 }
}

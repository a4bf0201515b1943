import ./verdicts { Verdict }

const pile: List<Text> = [
  "aspirin after a stroke",
  "aspirin in mice",
  "soil bacteria of the tundra",
  "liver enzymes in mice",
  "recovery from stroke with aspirin",
  "",
  "tundra soil in winter",
  "aspirin dosage",
]

fn ranked(take judged: List<(Int, Verdict)>) -> List<Int> {
  rank(Vectors(pile), Map.of_pairs(judged))
}

expect ranked([]) == [0, 1, 2, 3, 4, 5, 6, 7]
expect rank(Vectors([]), Map()).is_empty()

test "the items most like an accepted one come first" {
  expect ranked([(0, :relevant)])[..3] == [4, 7, 1]
  expect ranked([(2, :relevant)])[0] == 6
}

test "the items most like a rejected one come last" {
  expect ranked([(0, :relevant), (2, :irrelevant)]).last() == 6
  expect ranked([(1, :irrelevant), (0, :relevant)]).last() == 3
}

test "one find of a new kind is followed up, however many of the old kind there are" {
  var texts: List<Text> = [
    "willow bark tea",
    "soil survey",
    "aspirin prices",
    "willow bark extract",
  ]
  var judged = Map<Int, Verdict>.of_pairs([(0, :relevant)])
  for n in 0..50 {
    judged[texts.size] = :relevant
    judged[texts.size + 1] = :irrelevant
    texts.extend(["aspirin stroke trial {n}", "aspirin factory survey {n}"])
  }

  expect rank(Vectors(texts), judged)[0] == 3
}

type Item = Int where 0 <= it < 8

test "the order of the verdicts doesn't matter" (judged: Map<Item, Verdict>) {
  pairs = judged.map((item, verdict) => (Int(item), verdict))
  expect ranked(pairs) == ranked(pairs.reversed())
}

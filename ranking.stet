// Learns a weight for each term from the verdicts, and orders the unread items by those weights.
//
// The learner is a linear support vector machine, fitted by dual coordinate descent (Hsieh and
// others, 2008). Unlike an average of the accepted items, it takes a surprising find seriously, so
// one paper from a new corner of the field is enough to bring up others like it.
import math
import random
import ./terms { Feature, Vectors }
import ./verdicts { Verdicts, count_relevant, lists_the_unread, unread_items }

// How many times each verdict is visited. More passes hardly change the order.
const passes = 8

// How far a rejected item may fall short of its margin. A higher number fits it more loosely.
const slack = 2.0

type Model { weights: List<F64>, bias: F64 = 0.0 }

// A judged item. `pull` is how much of its vector has been added to the weights, in the direction
// of `sign`.
type Example { item: Int, sign: F64, slack: F64, pull: F64 = 0.0 }

// Returns the unread items, the most promising first. Ties keep the pile's order.
pub fn rank(vectors: Vectors, verdicts: Verdicts) -> List<Int> {
  claim lists_the_unread(result, vectors.rows.size, verdicts)

  model = learn(vectors, verdicts)
  scores = vectors.rows.map(row => model.score(row))
  unread_items(vectors.rows.size, verdicts).sorted_by(item => -scores[item])
}

fn Model.score(self, row: [Feature]) -> F64 {
  @bias + math.sum_of(row, feature => @weights[feature.term] * F64(feature.strength))
}

// Starts from nothing each time, so the weights depend only on the current verdicts.
fn learn(vectors: Vectors, verdicts: Verdicts) -> Model {
  var model = Model { weights: List.filled(vectors.term_count, 0.0) }
  var examples = examples_of(verdicts)

  // Descent is slow if like items come together, as they do in a sorted pile.
  var rng = random.new(0)
  for _ in 0..passes {
    rng.shuffle(edit examples)
    for edit example in examples { model.fit(vectors.rows[example.item], edit example) }
  }

  model
}

fn examples_of(verdicts: Verdicts) -> List<Example> {
  // Finds are rare, so they're fitted more tightly, to count for as much as all the rejections.
  found = count_relevant(verdicts)
  find_slack = slack * F64(found + 1) / F64(verdicts.size - found + 1)
  examples = verdicts.map((item, verdict) => match verdict {
    :relevant => Example { item, sign: 1.0, slack: find_slack }
    :irrelevant => Example { item, sign: -1.0, slack }
  })

  examples.sorted_by(example => example.item)
}

// Gives one example the best pull that it can have while the others stay as they are.
fn Model.fit(edit self, row: [Feature], edit example: Example) {
  // The bias acts as one more term, of strength 1, that every text has.
  squared_length = if row.is_empty() { 1.0 } else { 2.0 }
  shortfall = 1.0 - example.sign * @score(row) - example.slack * example.pull
  step = max(shortfall / (squared_length + example.slack), -example.pull)
  if step == 0.0 { return }

  example.pull += step
  @bias += example.sign * step
  for feature in row {
    @weights[feature.term] += example.sign * step * F64(feature.strength)
  }
}

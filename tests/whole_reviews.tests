// Runs whole reviews through the public calls, and checks the rules in NOTES.md against what a
// bystander can see.
import random
import screening { Review, Settings, Target, Verdict, Way }

const size = 12
const words: List<Text> = ["aspirin", "stroke", "mice", "soil", ""]
const texts = List.filled_by(size, item => "{words[item % 5]} {words[item % 3]}")

fn review_of_a_dozen(seed: Int) -> Review {
  Review(texts, Settings { seed, target: 0.6, confidence: 0.5, patience: 2 })
}

type Item = Int where 0 <= it < size
type BatchSize = Int where 0 <= it <= 3
type ShortPatience = Int where 1 <= it <= 4

// A reviewer may pick or correct any item, only look at a batch, or work through one.
type Action = judge(Item, Verdict) | look(BatchSize) | reject_batch(BatchSize) | accept_next

// What a bystander has seen. `orders` has each round's random order, and `draws` the one in use.
type Seen {
  verdicts: List<Verdict?> = List.filled(size, none),
  orders: Map<Int, List<Int>> = Map(),
  draws: List<Int> = [],
}

fn Seen.look(edit self, edit review: Review, batch_size: Size) -> List<Int> {
  step = review.next(batch_size)
  if step.status.sample is some(sample) {
    @draws = @orders.get_or_insert(sample.round, review.next(size).batch)
  }

  unread = @verdicts.count(verdict => verdict is none)
  expect step.batch.size == min(batch_size, unread) and Set.of(step.batch).size == step.batch.size
  expect step.batch.all(item => @verdicts[item] is none)
  if step.phase is :sampling {
    expect step.batch == @draws.filter(item => @verdicts[item] is none).first_items(batch_size)
  }

  step.batch
}

fn Seen.judge(edit self, edit review: Review, item: Int, verdict: Verdict) {
  review.judge(item, verdict)
  @verdicts[item] = verdict
}

fn Seen.act(edit self, edit review: Review, action: Action) {
  match action {
    :judge(item, verdict) => @judge(edit review, item, verdict)
    :look(batch_size) => _ = @look(edit review, batch_size)
    :reject_batch(batch_size) => for item in @look(edit review, batch_size) {
      @judge(edit review, item, :irrelevant)
    }
    :accept_next => for item in @look(edit review, 1) { @judge(edit review, item, :relevant) }
  }
}

test "the status agrees with what a bystander has seen" (seed: Int, actions: List<Action>) {
  var review = review_of_a_dozen(seed), seen = Seen {}
  for action in actions {
    seen.act(edit review, action)
    status = review.status()
    expect status.unread == seen.verdicts.count(verdict => verdict is none)
    expect status.found == seen.verdicts.count(verdict => verdict == :relevant)
    expect review.accepted().size == status.found

    var should_stop = status.unread == 0
    for report in [status.sample, status.tightest] {
      sample = report else continue
      draws = seen.orders[sample.round]
      drawn = draws.find_where(item => seen.verdicts[item] is none) else draws.size
      found = draws[..drawn].count(item => seen.verdicts[item] == :relevant)
      expect (sample.frozen, sample.drawn, sample.found) == (draws.size, drawn, found)
      if status.found * 10 >= (status.found + sample.most_left) * 6 { should_stop = true }
    }

    expect (status.advice is :stop) == should_stop
  }
}

test "a corrected slip leaves no trace" (seed: Int, actions: List<Action>, item: Item) {
  var review = review_of_a_dozen(seed), seen = Seen {}
  for action in actions { seen.act(edit review, action) }

  var slipped = copy review
  (wrong, right) = each((Verdict.relevant, Verdict.irrelevant), (:irrelevant, :relevant))
  slipped.judge(item, wrong)
  slipped.judge(item, right)
  review.judge(item, right)
  expect slipped.next(size) == review.next(size)
}

test "resuming after every action changes nothing" (seed: Int, actions: List<Action>) {
  var review = review_of_a_dozen(seed), seen = Seen {}
  var resumed = review_of_a_dozen(seed), seen_resumed = Seen {}
  for action in actions {
    seen.act(edit review, action)
    seen_resumed.act(edit resumed, action)
    resumed = Review.resume(texts, resumed.save())
    expect resumed.status() == review.status() and seen_resumed == seen
  }

  expect resumed.next(size) == review.next(size)
}

// A twin records each batch in another order, and takes breaks. They both skip some of its items,
// correct some, judge others in between, and may choose a way partway through.
test "the order in which a batch is recorded changes nothing that follows" (
  seed: Int,
  patience: ShortPatience,
  steers: Bool,
) {
  pile = List.filled_by(60, item => "a{item % 3} b{item % 5} c{item % 7}")
  var review = Review(pile, Settings { seed, target: 0.9, patience })
  var twin = copy review, rng = random.stream(seed, -1)
  while review.status().unread > 0 {
    batch_size = rng.below(12)
    step = review.next(batch_size)
    expect twin.next(batch_size) == step

    var verdicts = Map<Int, Verdict>()
    read = step.batch.filter(_ => rng.chance(0.9))
    for item in read {
      verdicts[item] = if rng.chance(0.3) { :relevant } else { :irrelevant }
    }

    var shuffled = copy read
    rng.shuffle(edit shuffled)
    for at, item in read {
      review.judge(item, verdicts[item])
      twin.judge(shuffled[at], verdicts[shuffled[at]])
      if rng.chance(0.1) { twin = Review.resume(pile, twin.save()) }

      if steers and rng.chance(0.1) {
        way = Way.all[rng.below(Way.all.size)]
        review.set_way(way)
        twin.set_way(way)
      }

      other = rng.below(pile.size)
      is_corrected_in_both = review.verdict(other) is not none and twin.verdict(other) is not none
      if rng.chance(0.3) and (is_corrected_in_both or not step.batch.has(other)) {
        verdict: Verdict = if rng.chance(0.3) { :relevant } else { :irrelevant }
        review.judge(other, verdict)
        twin.judge(other, verdict)
      }
    }

    expect twin.status() == review.status()
  }
}

// A twin also judges items by mistake, whether or not they were offered, and withdraws those
// verdicts before the next batch. They both pick, correct, withdraw and steer in the meantime.
test "a verdict that's withdrawn before the next batch changes nothing that follows" (
  seed: Int,
  patience: ShortPatience,
) {
  pile = List.filled_by(40, item => "a{item % 3} b{item % 5} c{item % 7}")
  var review = Review(pile, Settings { seed, target: 0.9, patience })
  var twin = copy review, rng = random.stream(seed, -1)
  while review.status().unread > 0 {
    step = review.next(6)
    expect twin.next(6) == step

    var slips = Set<Int>()
    for offered in step.batch {
      item = if rng.chance(0.4) { rng.below(pile.size) } else { offered }
      verdict: Verdict = if rng.chance(0.3) { :relevant } else { :irrelevant }
      if slips.has(item) or (review.verdict(item) is none and rng.chance(0.3)) {
        slips.add(item)
        twin.judge(item, verdict)
      } else if review.verdict(item) is not none and rng.chance(0.5) {
        review.withdraw(item)
        twin.withdraw(item)
      } else {
        review.judge(item, verdict)
        twin.judge(item, verdict)
      }

      if rng.chance(0.1) { twin = Review.resume(pile, twin.save()) }
      if rng.chance(0.05) {
        way = Way.all[rng.below(Way.all.size)]
        review.set_way(way)
        twin.set_way(way)
      }
    }

    for item in slips { twin.withdraw(item) }
    expect twin.status() == review.status() and twin.save() == review.save()
  }
}

// Reads a pile with slips, corrections and skips. Whenever a sample starts, a twin splits off that
// gets the same verdicts but never calls `next`, and so can't have left its sample behind.
test "whatever `next` did in the meantime, a sample that's good again isn't lost" {
  target = Target.units(each(6000, 9000))
  (slips, skips) = each((0.3, 0.0), (0.0, 0.3), (0.2, 0.2))
  for seed in 0..20 {
    var rng = random.stream(seed, -1), twins = List<Review>(), slipped = List<Int>()
    var review = Review(List.filled(80, ""), Settings { seed, target, patience: 2 })
    for item in 0..20 { review.judge(item, :relevant) }

    while review.status().unread > 0 {
      round = review.status().sample?.round
      step = review.next(6)
      if step.status.sample?.round != round { twins.push(review) }
      for twin in twins {
        var woken = copy twin
        theirs = woken.next(0)
        if theirs.phase is :sampling and step.status.advice is not :stop {
          expect step.status.share.low >= theirs.status.share.low
        }
      }

      var given = List<(Int, Verdict)>()
      if rng.chance(0.3) {
        given = replace(edit slipped, []).map(item => (item, :irrelevant))
      }

      for item in step.batch {
        if rng.chance(skips) { continue }
        is_slip = rng.chance(slips)
        if is_slip { slipped.push(item) }
        given.push((item, if is_slip or rng.chance(0.1) { :relevant } else { :irrelevant }))
      }

      for (item, verdict) in given {
        review.judge(item, verdict)
        for edit twin in twins { twin.judge(item, verdict) }
      }
    }
  }
}

// Runs whole reviews through the public calls, and checks the rules in NOTES.md against what a
// bystander can see.
import random
import screening { Confidence, Review, Settings, Status, Target, Verdict, Way }

const size = 12
const words: List<Text> = ["aspirin", "stroke", "mice", "soil", ""]
const texts = List.filled_by(size, item => "{words[item % 5]} {words[item % 3]}")

fn small_review(seed: Int) -> Review {
  Review(texts, Settings { seed, target: 0.6, confidence: 0.5, patience: 2 })
}

type Item = Int where 0 <= it < size
type BatchSize = Int where 0 <= it <= 3
type ShortPatience = Int where 1 <= it <= 4

// A reviewer may pick or correct any item, only look at a batch, or work through one.
type Action = judge(Item, Verdict) | look(BatchSize) | reject_batch(BatchSize) | accept_next

// What a bystander has seen. `orders` has each round's random order, and `draws` the one in use.
type Seen {
  verdicts: List<Verdict?> = List.filled(size, none),
  orders: Map<Int, List<Int>> = Map(),
  draws: List<Int> = [],
}

fn Seen.look(edit self, edit review: Review, batch_size: Size) -> List<Int> {
  step = review.next(batch_size)
  if step.status.sample is some(sample) {
    @draws = @orders.get_or_insert(sample.round, review.next(size).batch)
  }

  unread = @verdicts.count(verdict => verdict is none)
  expect step.batch.size == min(batch_size, unread) and Set.of(step.batch).size == step.batch.size
  expect step.batch.all(item => @verdicts[item] is none)
  if step.phase is :sampling {
    expect step.batch == @draws.filter(item => @verdicts[item] is none).first_items(batch_size)
  }

  step.batch
}

fn Seen.judge(edit self, edit review: Review, item: Int, verdict: Verdict) {
  review.judge(item, verdict)
  @verdicts[item] = verdict
}

fn Seen.act(edit self, edit review: Review, action: Action) {
  match action {
    :judge(item, verdict) => @judge(edit review, item, verdict)
    :look(batch_size) => _ = @look(edit review, batch_size)
    :reject_batch(batch_size) => for item in @look(edit review, batch_size) {
      @judge(edit review, item, :irrelevant)
    }
    :accept_next => for item in @look(edit review, 1) { @judge(edit review, item, :relevant) }
  }
}

test "the status agrees with what a bystander has seen" (seed: Int, actions: List<Action>) {
  var review = small_review(seed), seen = Seen {}
  for action in actions {
    seen.act(edit review, action)
    status = review.status()
    expect status.unread == seen.verdicts.count(verdict => verdict is none)
    expect status.found == seen.verdicts.count(verdict => verdict == :relevant)
    expect review.accepted().size == status.found

    var should_stop = status.unread == 0
    for report in [status.sample, status.tightest] {
      sample = report else continue
      draws = seen.orders[sample.round]
      drawn = draws.find_where(item => seen.verdicts[item] is none) else draws.size
      found = draws[..drawn].count(item => seen.verdicts[item] == :relevant)
      expect (sample.frozen, sample.drawn, sample.found) == (draws.size, drawn, found)
      if status.found * 10 >= (status.found + sample.most_left) * 6 { should_stop = true }
    }

    expect (status.advice is :stop) == should_stop
  }
}

test "a corrected slip leaves no trace" (seed: Int, actions: List<Action>, item: Item) {
  var review = small_review(seed), seen = Seen {}
  for action in actions { seen.act(edit review, action) }

  var slipped = copy review
  (wrong, right) = each((Verdict.relevant, Verdict.irrelevant), (:irrelevant, :relevant))
  slipped.judge(item, wrong)
  slipped.judge(item, right)
  review.judge(item, right)
  expect slipped.next(size) == review.next(size)
}

test "resuming after every action changes nothing" (seed: Int, actions: List<Action>) {
  var review = small_review(seed), seen = Seen {}
  var resumed = small_review(seed), seen_resumed = Seen {}
  for action in actions {
    seen.act(edit review, action)
    seen_resumed.act(edit resumed, action)
    resumed = Review.resume(texts, resumed.save())
    expect resumed.status() == review.status() and seen_resumed == seen
  }

  expect resumed.next(size) == review.next(size)
}

// A twin records each batch in another order, and takes breaks. They both skip some of its items,
// correct some, judge others in between, and may choose a way partway through.
test "the order in which a batch is recorded changes nothing that follows" (
  seed: Int,
  patience: ShortPatience,
  steers: Bool,
) {
  pile = List.filled_by(60, item => "a{item % 3} b{item % 5} c{item % 7}")
  var review = Review(pile, Settings { seed, target: 0.9, patience })
  var twin = copy review, rng = random.stream(seed, -1)
  while review.status().unread > 0 {
    batch_size = rng.below(12)
    step = review.next(batch_size)
    expect twin.next(batch_size) == step

    var verdicts = Map<Int, Verdict>()
    read = step.batch.filter(_ => rng.chance(0.9))
    for item in read {
      verdicts[item] = if rng.chance(0.3) { :relevant } else { :irrelevant }
    }

    var shuffled = copy read
    rng.shuffle(edit shuffled)
    for at, item in read {
      review.judge(item, verdicts[item])
      twin.judge(shuffled[at], verdicts[shuffled[at]])
      if rng.chance(0.1) { twin = Review.resume(pile, twin.save()) }

      if steers and rng.chance(0.1) {
        way = Way.all[rng.below(Way.all.size)]
        review.set_way(way)
        twin.set_way(way)
      }

      other = rng.below(pile.size)
      is_corrected_in_both = review.verdict(other) is not none and twin.verdict(other) is not none
      if rng.chance(0.3) and (is_corrected_in_both or not step.batch.has(other)) {
        verdict: Verdict = if rng.chance(0.3) { :relevant } else { :irrelevant }
        review.judge(other, verdict)
        twin.judge(other, verdict)
      }
    }

    expect twin.status() == review.status()
  }
}

// A twin also judges items by mistake, whether or not they were offered, and withdraws those
// verdicts before the next batch. They both pick, correct, withdraw and steer in the meantime.
test "a verdict that's withdrawn before the next batch changes nothing that follows" (
  seed: Int,
  patience: ShortPatience,
) {
  pile = List.filled_by(40, item => "a{item % 3} b{item % 5} c{item % 7}")
  var review = Review(pile, Settings { seed, target: 0.9, patience })
  var twin = copy review, rng = random.stream(seed, -1)
  while review.status().unread > 0 {
    step = review.next(6)
    expect twin.next(6) == step

    var slips = Set<Int>()
    for offered in step.batch {
      item = if rng.chance(0.4) { rng.below(pile.size) } else { offered }
      verdict: Verdict = if rng.chance(0.3) { :relevant } else { :irrelevant }
      if slips.has(item) or (review.verdict(item) is none and rng.chance(0.3)) {
        slips.add(item)
        twin.judge(item, verdict)
      } else if review.verdict(item) is not none and rng.chance(0.5) {
        review.withdraw(item)
        twin.withdraw(item)
      } else {
        review.judge(item, verdict)
        twin.judge(item, verdict)
      }

      if rng.chance(0.1) { twin = Review.resume(pile, twin.save()) }
      if rng.chance(0.05) {
        way = Way.all[rng.below(Way.all.size)]
        review.set_way(way)
        twin.set_way(way)
      }
    }

    for item in slips { twin.withdraw(item) }
    expect twin.status() == review.status() and twin.save() == review.save()
  }
}

// The ranking is no help here, since the texts are alike. 40 finds come first, and `hidden` more
// are strewn among the other items. The reviewer takes every chance to stop.
test "the range is seldom wrong at any time in a review" {
  set_time_limit(120s)
  hidden = each(5, 7, 20)
  reviews = 100
  var rng = random.new(hidden), too_high = 0, too_low = 0, stopped_short = 0, stopped_early = 0
  for seed in 0..reviews {
    relevant = Set.of(rng.sample(List.filled_by(140, i => i + 40), hidden))
    settings = Settings { seed, target: 0.9, confidence: 0.8, patience: 10 }
    var review = Review(List.filled(180, ""), settings), was_too_high = false, was_too_low = false
    for item in 0..40 { review.judge(item, :relevant) }

    loop {
      step = review.next(3)
      status = step.status
      if status.share.low.units * (40 + hidden) > status.found * 10_000 { was_too_high = true }
      if status.share.high.units * (40 + hidden) < status.found * 10_000 { was_too_low = true }
      if status.advice is :stop {
        stopped_short += Int(status.found * 10 < (40 + hidden) * 9)
        stopped_early += Int(status.unread > 0)
        break
      }

      for item in step.batch {
        review.judge(item, if relevant.has(item) { :relevant } else { :irrelevant })
      }
    }

    too_high += Int(was_too_high)
    too_low += Int(was_too_low)
  }

  expect stopped_short <= too_high <= reviews / 5 and too_low <= reviews / 5
  expect stopped_early >= reviews / 2
}

// The range takes the best of many samples here, so each is another chance for it to be wrong. The
// reviewer looks after every verdict, to the end of the pile.
test "the range is seldom wrong, however many samples it uses" {
  set_time_limit(120s)
  (reviews, pile_size, relevant_count) = (200, 100, 30)
  var rng = random.new(1), too_high = 0, too_low = 0, with_many_samples = 0
  for seed in 0..reviews {
    relevant = Set.of(rng.sample(List.filled_by(pile_size, item => item), relevant_count))
    settings = Settings { seed, target: 1, confidence: 0.8, patience: 1 }
    var review = Review(List.filled(pile_size, ""), settings)
    var was_too_high = false
    var was_too_low = false
    while review.next(1).batch is [item] {
      review.judge(item, if relevant.has(item) { :relevant } else { :irrelevant })
      Status { found, share, .. } = review.status()
      if share.low.units * relevant_count > found * 10_000 { was_too_high = true }
      if share.high.units * relevant_count < found * 10_000 { was_too_low = true }
    }

    too_high += Int(was_too_high)
    too_low += Int(was_too_low)
    with_many_samples += Int((review.status().sample?.round else 0) >= 10)
  }

  expect too_high <= reviews / 5 and too_low <= reviews / 5 and with_many_samples >= reviews / 2
}

// This reviewer can tell what's relevant at a glance, and uses that to make the range look good.
// They put off the relevant items that are offered, and reject others of their own choosing.
test "a reviewer who skips and picks seldom makes the range too high" {
  set_time_limit(120s)
  (confidence, most_wrong) = each((8000, 200), (9900, 10))
  hidden = each(5, 12)
  var rng = random.new(hidden), too_high = 0, stopped_early = 0
  for seed in 0..1000 {
    relevant = Set.of(rng.sample(List.filled_by(140, i => i + 40), hidden))
    settings = Settings {
      seed,
      target: 0.9,
      confidence: Confidence.units(confidence),
      patience: 10,
    }

    var review = Review(List.filled(180, ""), settings), was_too_high = false
    for item in 0..40 { review.judge(item, :relevant) }

    loop {
      step = review.next(8)
      status = step.status
      if status.share.low.units * (40 + hidden) > status.found * 10_000 { was_too_high = true }
      if status.advice is :stop {
        stopped_early += Int(status.unread > 0)
        break
      }

      easy = step.batch.filter(item => not relevant.has(item))
      for item in easy { review.judge(item, :irrelevant) }
      if relevant.has(step.batch[0]) and rng.chance(0.7) { review.judge(step.batch[0], :relevant) }

      picked = rng.between(40, 179)
      if not relevant.has(picked) { review.judge(picked, :irrelevant) }
    }

    too_high += Int(was_too_high)
  }

  expect too_high <= most_wrong and stopped_early >= 100
}

// This reviewer asks for a fresh sample as soon as the one in use has a find, so as to keep only
// lucky runs. They also pick the target that the range already meets.
test "a reviewer who steers seldom makes the range too high" {
  set_time_limit(120s)
  (confidence, most_wrong) = each((5000, 250), (9500, 25))
  hidden = each(3, 12)
  var rng = random.new(hidden), too_high = 0, with_many_samples = 0
  for seed in 0..500 {
    relevant = Set.of(rng.sample(List.filled_by(60, i => i + 20), hidden))
    settings = Settings { seed, confidence: Confidence.units(confidence) }
    var review = Review(List.filled(80, ""), settings), was_too_high = false
    for item in 0..20 { review.judge(item, :relevant) }

    review.set_way(:sampling)
    while review.next(1).batch is [item] {
      review.judge(item, if relevant.has(item) { :relevant } else { :irrelevant })
      Status { found, share, way, .. } = review.status()
      if share.low.units * (20 + hidden) > found * 10_000 { was_too_high = true }

      review.set_target(share.low)
      if way is :ranking or relevant.has(item) {
        review.set_way(if rng.chance(0.8) { :fresh_sample } else { :ranking })
      }
    }

    too_high += Int(was_too_high)
    with_many_samples += Int((review.status().sample?.round else 0) >= hidden - 1)
  }

  expect too_high <= most_wrong and with_many_samples >= 250
}

// This reviewer rejects some relevant items unread, and withdraws those verdicts after the freeze.
// They leave those until last, go on withdrawing others at random, and look after every verdict.
test "a reviewer who withdraws seldom makes the range wrong" {
  set_time_limit(120s)
  (reviews, relevant_count) = (300, 20 + 6 + 4)
  var rng = random.new(1), too_high = 0, too_low = 0
  for seed in 0..reviews {
    relevant = Set.of(rng.sample(List.filled_by(54, i => i + 26), 4))
    var review = Review(List.filled(80, ""), Settings { seed, confidence: 0.8 })
    var was_too_high = false, was_too_low = false
    for item in 0..26 {
      review.judge(item, if item < 20 { :relevant } else { :irrelevant })
    }

    review.set_way(:sampling)
    _ = review.next(0)
    for item in 20..26 { review.withdraw(item) }
    while review.status().unread > 0 {
      item = review.status().sample?.first_unread else review.next(1).batch[0]
      review.judge(item, if item < 26 or relevant.has(item) { :relevant } else { :irrelevant })
      if rng.chance(0.3) { review.withdraw(rng.below(80)) }
      Status { found, share, .. } = review.status()
      if share.low.units * relevant_count > found * 10_000 { was_too_high = true }
      if share.high.units * relevant_count < found * 10_000 { was_too_low = true }
    }

    too_high += Int(was_too_high)
    too_low += Int(was_too_low)
  }

  expect too_high <= reviews / 5 and too_low <= reviews / 5
}

// Reads a pile with slips, corrections and skips. Whenever a sample starts, a twin splits off that
// gets the same verdicts but never calls `next`, and so can't have left its sample behind.
test "whatever `next` did in the meantime, a sample that's good again isn't lost" {
  target = Target.units(each(6000, 9000))
  (slips, skips) = each((0.3, 0.0), (0.0, 0.3), (0.2, 0.2))
  for seed in 0..20 {
    var rng = random.stream(seed, -1), twins = List<Review>(), slipped = List<Int>()
    var review = Review(List.filled(80, ""), Settings { seed, target, patience: 2 })
    for item in 0..20 { review.judge(item, :relevant) }

    while review.status().unread > 0 {
      round = review.status().sample?.round
      step = review.next(6)
      if step.status.sample?.round != round { twins.push(review) }
      for twin in twins {
        var woken = copy twin
        theirs = woken.next(0)
        if theirs.phase is :sampling and step.status.advice is not :stop {
          expect step.status.share.low >= theirs.status.share.low
        }
      }

      var given = List<(Int, Verdict)>()
      if rng.chance(0.3) {
        given = replace(edit slipped, []).map(item => (item, :irrelevant))
      }

      for item in step.batch {
        if rng.chance(skips) { continue }
        is_slip = rng.chance(slips)
        if is_slip { slipped.push(item) }
        given.push((item, if is_slip or rng.chance(0.1) { :relevant } else { :irrelevant }))
      }

      for (item, verdict) in given {
        review.judge(item, verdict)
        for edit twin in twins { twin.judge(item, verdict) }
      }
    }
  }
}

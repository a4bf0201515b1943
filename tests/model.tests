// Compares the package with a plain model of README.md and NOTES.md. The model shares no code with
// the package, and gets its bounds by counting samples in whole numbers.
import random
import screening {
  Confidence, Review, SampleReport, Settings, Share, ShareRange, Status, Step, Target, Verdict, Way,
}

const size = 48
const texts = List.filled_by(size, item => "a{item % 3} b{item % 5} c{item % 7}")

// `verdicts` are in the order that the items were first judged. `orders` has every sample's
// draws, and `round` says which is in use.
type Model {
  settings: Settings,
  verdicts: Map<Int, Verdict> = Map(),
  orders: List<List<Int>> = [],
  round: Size = 0,
  way: Way = :automatic,

  // The latest batch, whether it was of draws, and the items first judged since that stopped being
  // so, in the order that they count.
  batch: List<Int> = [],
  offers_draws: Bool = false,
  since_draws: List<Int> = [],

  // The items first judged since the latest batch, as they were recorded.
  recorded: List<Int> = [],
}

fn Model.draws(self) -> List<Int> { @orders.get(@round) else [] }

fn choose(n: Int, k: Int) -> i128 {
  var ways = 1
  for i in 0..k { ways = ways * (n - i) / (i + 1) }
  ways
}

fn Model.unread(self) -> Int { size - @verdicts.size }

fn Model.unread_items(self) -> List<Int> {
  List.filled_by(size, item => item).filter(item => not @verdicts.has(item))
}

fn Model.outside(self) -> List<Int> { @unread_items().filter(item => not @draws().has(item)) }

fn Model.is_latest_fresh(self) -> Bool {
  @orders.last() is some(latest) and latest.sorted() == @unread_items()
}

fn Model.finds_in(self, items: [Int]) -> Int {
  items.count(item => @verdicts.get(item) == :relevant)
}

fn Model.drawn(self) -> Int {
  @draws().find_where(item => not @verdicts.has(item)) else @draws().size
}

fn Model.allowed_misses(self, found: Int) -> Int { found * 10_000 / @settings.target.units - found }

fn Model.report(self) -> SampleReport? {
  if @orders.is_empty() { return none }

  (frozen, drawn) = (@draws().size, @drawn())
  found = @finds_in(@draws()[..drawn])
  risk = 10_000 - @settings.confidence.units
  out_of = 10_000 * (@round + 1) * (@round + 2) * (found + 1) * (found + 2)
  var fewest = size, most = 0
  for left in 0..=frozen - drawn {
    ways = List.filled_by(drawn + 1, finds => {
      choose(found + left, finds) * choose(frozen - found - left, drawn - finds)
    })

    if ways[..found + 1].sum() * out_of >= ways.sum() * risk { most = max(most, left) }
    if ways[found..].sum() * out_of >= ways.sum() * risk { fewest = min(fewest, left) }
  }

  fewest_left = max(fewest - @finds_in(@draws()[drawn..]), 0)
  SampleReport {
    round: @round,
    frozen,
    drawn,
    found,
    fewest_left,
    most_left: most + @outside().size,
    first_unread: @draws().filter(item => not @verdicts.has(item)).first(),
    waiting: @draws()[drawn..].count(item => @verdicts.has(item)),
  }
}

fn Model.status(self) -> Status {
  (unread, found, sample) = (@unread(), @finds_in(@verdicts.keys()), @report())
  reports = List
    .filled_by(@orders.size, round => Model { ..self, round })
    .filter_map(choice => choice.report())
  var fewest = 0, most = unread, should_stop = unread == 0
  var tightest: SampleReport? = none
  for report in reports {
    if report.most_left < (tightest?.most_left else size + 1) { tightest = report }
    fewest = max(fewest, report.fewest_left)
    most = min(most, report.most_left)
    if report.most_left <= @allowed_misses(found) { should_stop = true }
  }

  has_contradiction = reports.any(report => {
    others = reports.filter(other => other.round != report.round)
    report.fewest_left > unread or others.any(other => report.fewest_left > other.most_left)
  })

  fewest = min(fewest, most)
  low = if most == 0 { 10_000 } else { found * 10_000 / (found + most) }
  high = if fewest == 0 { 10_000 } else { 10_000 - fewest * 10_000 / (found + fewest) }
  share = ShareRange { low: Share.units(low), high: Share.units(high) }
  Status {
    unread,
    found,
    share,
    advice: if should_stop { :stop } else { :keep_reading },
    has_contradiction,
    target: @settings.target,
    way: @way,
    sample,
    tightest,
  }
}

fn Model.has_a_good_sample(self) -> Bool {
  drawn = @drawn()
  undrawn = copy @draws()[drawn..]
  allowed = @allowed_misses(@finds_in(@verdicts.keys()) - @finds_in(undrawn))
  not @orders.is_empty() and @finds_in(@draws()[..drawn]) * undrawn.size <= 2 * allowed * drawn
}

fn Model.is_sampling(self) -> Bool {
  if @way is :automatic {
    @has_a_good_sample()
  } else {
    @way is :sampling and not @orders.is_empty()
  }
}

fn Model.should_freeze(self) -> Bool {
  status = @status()
  if status.unread == 0 or @way is :ranking { return false }
  if @way is :sampling { return @orders.is_empty() }
  if @way is :fresh_sample { return not @is_latest_fresh() }
  if status.advice is :stop or @has_a_good_sample() { return false }

  patience = @settings.patience else max(30, status.unread / (@allowed_misses(status.found) + 20))
  @since_draws.size >= patience and @finds_in(@since_draws.last_items(patience)) == 0
}

// Returns the ranking of a review that was only ever told the current verdicts.
fn Model.ranked(self) -> List<Int> {
  var fresh = Review(texts, Settings { seed: 0, patience: size + 1 })
  for item in @verdicts.keys().sorted() { fresh.judge(item, @verdicts[item]) }
  fresh.next(size).batch
}

fn Model.queue(self) -> List<Int> {
  if not @is_sampling() { return @ranked() }

  @outside() + @draws().filter(item => not @verdicts.has(item))
}

// An item takes the last place, and then trades it with each that its batch offered after it.
fn Model.take_a_place(edit self, item: Int) {
  @since_draws.push(item)
  offered_at = @batch.find(item) else return
  var place = @since_draws.size - 1
  for earlier in reverse 0..place {
    if @batch[offered_at..].has(@since_draws[earlier]) {
      @since_draws.swap(earlier, place)
      place = earlier
    }
  }
}

fn Model.judge(edit self, edit review: Review, item: Int, verdict: Verdict) {
  review.judge(item, verdict)
  if not @offers_draws and not @verdicts.has(item) {
    @recorded.push(item)
    @take_a_place(item)
  }

  @verdicts[item] = verdict
  @compare(review)
}

// The latest batch's other verdicts take their places again, as if this one had never been given.
fn Model.withdraw(edit self, edit review: Review, item: Int) {
  review.withdraw(item)
  @verdicts = @verdicts.filter((other, _) => other != item)
  @since_draws = @since_draws.filter(other => other != item and not @recorded.has(other))
  @recorded.retain(other => other != item)
  for other in copy @recorded { @take_a_place(other) }
  @compare(review)
}

fn Model.compare(self, review: Review) {
  expect review.status() == @status()
  expect review.accepted() == @verdicts.keys().filter(each => @verdicts[each] is :relevant)
}

fn Model.steer(edit self, edit review: Review, edit rng: random.Rng) {
  share = review.status().share
  if rng.chance(0.3) {
    @settings.target = any_target(edit rng)
    review.set_target(@settings.target)
  } else {
    @way = Way.all[rng.below(Way.all.size)]
    review.set_way(@way)
  }

  expect review.status() == @status() and review.status().share == share
}

fn any_target(edit rng: random.Rng) -> Target {
  Target.units(if rng.chance(0.2) { 10_000 } else { rng.between(1, 10_000) })
}

// Returns all the unread items, of which the review only offers `batch_size`. The model decides
// when to freeze, and only copies the random order.
fn Model.next(edit self, edit review: Review, batch_size: Size) -> List<Int> {
  var twin = copy review
  step = twin.next(size)
  @batch = copy step.batch.first_items(batch_size)
  expect review.next(batch_size) == Step { ..step, batch: @batch }

  if @way is :automatic and @status().advice is not :stop {
    choices = List
      .filled_by(@orders.size, round => Model { ..self, round })
      .filter(choice => choice.has_a_good_sample())
    if choices.min_by(choice => choice.report()?.most_left else size) is some(best) {
      @round = best.round
    }
  }

  if @should_freeze() {
    @round = @orders.size
    @orders.push(step.batch)
  }

  if @way is :fresh_sample {
    @way = :sampling
    if @is_latest_fresh() { @round = @orders.size - 1 }
  }

  @offers_draws = @is_sampling()
  if @offers_draws { @since_draws.clear() }
  @recorded.clear()

  expect step.status == @status() and (step.phase is :sampling) == @is_sampling()
  expect step.batch == @queue()
  step.batch
}

type Percent = Int where 0 <= it <= 100

// How often a reviewer accepts an item, judges any item but the one offered, steers and withdraws.
type Habits { accepts: Percent, picks: Percent, steers: Percent = 0, withdraws: Percent = 0 }

// Reads the whole pile, whatever the advice, with picks, corrections and breaks along the way, and
// with some batches out of order. Returns how many samples were drawn.
fn compare_a_review(settings: Settings, habits: Habits) -> Size {
  var review = Review(texts, settings), model = Model { settings }
  var rng = random.stream(settings.seed, -1)
  var withdrawals_left = size  // The review has to end.
  loop {
    if habits.steers > 0 and rng.below(100) < habits.steers { model.steer(edit review, edit rng) }
    if rng.chance(0.1) { review = Review.resume(texts, review.save()) }
    offered = model.next(edit review, if rng.chance(0.5) { size } else { rng.below(6) })
    if offered.is_empty() { return model.orders.size }

    var suggestions = copy offered.first_items(rng.below(4))
    if rng.chance(0.5) { rng.shuffle(edit suggestions) }
    for suggested in suggestions {
      if rng.chance(0.05) { review = Review.resume(texts, review.save()) }
      item = if rng.below(100) < habits.picks { rng.below(size) } else { suggested }
      model.judge(
        edit review,
        item,
        if rng.below(100) < habits.accepts { :relevant } else { :irrelevant },
      )

      if habits.withdraws > 0 and withdrawals_left > 0 and rng.below(100) < habits.withdraws {
        withdrawals_left -= 1
        model.withdraw(edit review, if rng.chance(0.3) { suggestions[0] } else { rng.below(size) })
      }
    }
  }
}

type ShortPatience = Int where 1 <= it <= 4

test "a review agrees with the model, whatever its settings" (settings: Settings, habits: Habits) {
  _ = compare_a_review(settings, habits)
}

test "a review that soon freezes agrees with the model" (
  settings: Settings,
  patience: ShortPatience,
) {
  _ = compare_a_review(Settings { ..settings, patience }, Habits { accepts: 30, picks: 30 })
}

test "a review that's steered agrees with the model" (settings: Settings, patience: ShortPatience) {
  habits = Habits { accepts: 30, picks: 20, steers: 30 }
  _ = compare_a_review(Settings { ..settings, patience }, habits)
}

test "a review with withdrawals agrees with the model" (
  settings: Settings,
  patience: ShortPatience,
  steers: Bool,
) {
  habits = Habits { accepts: 30, picks: 20, steers: if steers { 30 } else { 0 }, withdraws: 40 }
  _ = compare_a_review(Settings { ..settings, patience }, habits)
}

// Right verdicts seldom contradict each other, so this reviewer accepts draws and then turns
// strict.
test "a review that grows stricter agrees with the model" (settings: Settings) {
  var review = Review(texts, settings), model = Model { settings }
  var rng = random.stream(settings.seed, -1)
  finds = rng.between(1, 12)
  for read in 0..size {
    if read == 0 or rng.chance(0.1) {
      model.way = :fresh_sample
      review.set_way(model.way)
    }

    offered = model.next(edit review, 1)
    item = offered[if rng.chance(0.2) { offered.size - 1 } else { 0 }]
    model.judge(edit review, item, if read < finds { :relevant } else { :irrelevant })
  }
}

test "reviews with many samples agree with the model" {
  confidence = Confidence.units(each(5000, 9500, 9999))
  target = Target.units(each(8000, 9500, 10_000))
  habits = Habits { accepts: 50, picks: 5 }
  samples = List.filled_by(10, seed => {
    compare_a_review(Settings { seed, target, confidence, patience: 1 }, habits)
  })

  // Real reviews reach six samples, so some of these have to.
  expect samples.any(count => count >= 6)
}

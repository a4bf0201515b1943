// Tests of saving and resuming. The shared helpers are in screening.tests.
import json { Tree }
import random

// Returns the save as it was written before it had a fingerprint of its draws.
fn Review.older_save(self) -> Text {
  Settings { seed, target, confidence, patience } = @settings
  var plain = "\"seed\":{seed},\"target\":{target},\"confidence\":{confidence}"
  if patience is some(count) { plain += ",\"patience\":{count}" }

  saved = @save().cut_text(`,"draws"`).0 + "}"
  rest = saved.cut('}').1 else panic("the settings end at the first brace")
  saved.cut_text(`"stet_version"`).0 + plain + "}" + rest
}

fn saved_mid_sample() -> Text {
  var review = Review(papers, Settings { seed: 1, patience: 1 })
  review.judge(1, :relevant)
  _ = review.reject_next(1)
  _ = review.reject_next(1)
  review.save()
}

fn saved_after_withdrawals() -> Text {
  var review = Review.resume(papers, saved_mid_sample())
  for item in [4, 1] { review.withdraw(item) }
  review.judge(4, :irrelevant)
  review.save()
}

const plain_settings = `"seed":1,"target":0.9500,"confidence":0.9500,"patience":1`

const quoted_settings =
  `"stet_version":2,"seed":"1","target":"0.9500","confidence":"0.9500","patience":"1"`

const draws_of_three = `,"draws":"6fa24df15b6b6188"`

fn tree_of(text: Str) -> Tree {
  json.parse(text).tree() catch e { panic("{e}") }
}

// Returns a review that has been read, steered and withdrawn from at random.
fn any_review(settings: Settings, edit rng: random.Rng) -> Review {
  var review = Review(like_papers(16), settings)
  for _ in 0..rng.below(12) {
    if rng.chance(0.5) { review.set_way(Way.all[rng.below(Way.all.size)]) }
    for offered in review.next(rng.below(4)).batch {
      item = if rng.chance(0.3) { rng.below(review.size()) } else { offered }
      review.judge(item, if rng.chance(0.3) { :relevant } else { :irrelevant })
    }

    if rng.chance(0.5) { review.withdraw(rng.below(review.size())) }
  }

  review
}

// ---- Resuming with the same draws ----

// A change that breaks this test would lose the samples of the reviews that are under way.
test "a saved review resumes with the same draws" {
  saved = `{"pile":"d4148c0fb2b2b5e6",`
    + `"settings":{"seed":1,"target":0.9500,"confidence":0.9500,"patience":1},`
    + `"verdicts":[[1,"relevant"],[4,"irrelevant"],[0,"irrelevant"]],`
    + `"freeze":{"round":0,"judged":2}`

  (samples, batch) = (`,"earlier":[],"current":0`, `,"batch":[0],"counted":[1,4]`)
  way = `,"way":"automatic"`
  latest = saved.replace(plain_settings, quoted_settings) + samples + batch + way + draws_of_three
  expect saved_mid_sample() == latest + "}"

  // Earlier versions had plain numbers, and didn't write those fields.
  text =
    each(latest, saved + samples + batch + way, saved + samples + batch, saved + samples, saved)
  var review = Review.resume(papers, text + "}")
  expect review.status().way is :automatic
  expect review.next(5).batch == [2, 3] and review.status().sample?.drawn == 1
}

// So would a change to a later sample's draws, since they aren't saved either.
test "a later sample resumes with the same draws" {
  var review = review_before_round(5, confidence: 0.99)
  _ = review.reject_next(20)
  var resumed = review.after_a_break()
  expect resumed.next(4) == review.next(4) and resumed.status().sample?.round == 5
  expect resumed.next(4).batch == [336, 885, 921, 283]
}

test "withdrawals from before a freeze resume with the same draws" {
  saved = `{"pile":"d4148c0fb2b2b5e6",`
    + `"settings":{"seed":1,"target":0.9500,"confidence":0.9500,"patience":1},`
    + `"verdicts":[[0,"irrelevant"],[4,"irrelevant"]],`
    + `"freeze":{"round":0,"judged":2,"withdrawn":[1,4]},`
    + `"earlier":[],"current":0,"batch":[0],"counted":[],"way":"automatic"`
  latest = saved.replace(plain_settings, quoted_settings) + draws_of_three
  expect saved_after_withdrawals() == latest + "}"

  var review = Review.resume(papers, each(latest, saved) + "}")
  expect review.next(5).batch == [1, 2, 3]
  expect review.status().sample is some(SampleReport { frozen: 3, drawn: 1, most_left: 3, .. })
}

test "a fresh sample for every verdict, from before the first, can be resumed" {
  var review = Review(like_papers(6), Settings { seed: 1 })
  for round in 0..=6 {
    review.set_way(:fresh_sample)
    step = review.next(1)
    expect step.status.sample?.round == min(round, 5) and step.status.way is :sampling
    review = review.after_a_break()
    expect review.next(1) == step
    for item in step.batch { review.judge(item, :irrelevant) }
  }
}

test "a fresh sample for every withdrawal, down to no verdicts, can be resumed" {
  var review = Review(like_papers(6), Settings { seed: 1 })
  for item in 0..6 { review.judge(item, :irrelevant) }
  for round in 0..6 {
    review.withdraw(round)
    review.set_way(:fresh_sample)
    step = review.next(6)
    expect step.status.sample?.round == round and step.batch.size == round + 1
    review = review.after_a_break()
    expect review.next(6) == step
  }
}

test "two freezes that differ only in what was withdrawn are resumed" {
  var review = Review(like_papers(200), Settings { seed: 1, target: 0.8, patience: 5 })
  for item in [0, 1] {
    review.judge(item, :irrelevant)
    review.set_way(:fresh_sample)
    _ = review.next(10)
    review.withdraw(item)
  }

  status = review.after_a_break().status()
  expect status == review.status()
  expect status.sample is some(SampleReport { round: 1, frozen: 199, most_left: 200, .. })
}

// ---- Older forms of save ----

test "a review that was saved without its earlier samples doesn't use their risk again" {
  var review = review_before_round(2)
  saved = review.older_save()
  var resumed = Review.resume(like_papers(1000), saved.cut_text(`,"earlier"`).0 + "}")

  // Such a save doesn't say how long the ranking has run, so its patience starts again.
  for item in resumed.reject_next(10) { review.judge(item, :irrelevant) }
  (ours, theirs) = (resumed.next(4), review.next(4))
  expect ours.status.sample?.round == 2

  // All that it lacks is the lower bound of round 0, which it doesn't have.
  expect ours.status.share.high == 0.9903
  share = ShareRange { ..ours.status.share, high: 0.9808 }
  expect theirs == Step { ..ours, status: Status { ..ours.status, share } }
}

test "a review that was saved without its earlier samples can have every verdict withdrawn" {
  saved = review_before_round(2).older_save().cut_text(`,"earlier"`).0 + "}"
  var review = Review.resume(like_papers(1000), saved)
  for item in 0..1000 { review.withdraw(item) }
  var resumed = review.after_a_break()
  expect resumed.next(1000) == review.next(1000) and resumed.status().sample?.round == 1
}

test "a review that was saved without its batch counts its verdicts as they were recorded" {
  var review = review_with_a_batch()
  review.judge(9, :relevant)
  for item in 0..=8 { review.judge(item, :irrelevant) }
  saved = review.older_save().cut_text(`,"batch"`).0 + "}"
  var resumed = Review.resume(like_papers(200), saved)
  expect resumed.next(10).status.sample?.frozen == 190
}

test "a review that was saved without its batch gets its old sample's range, and the same draws" {
  var review = review_between_samples(1)
  draws = review.next(20).batch
  saved = review.older_save().cut_text(`,"batch"`).0 + "}"
  var resumed = Review.resume(like_papers(200), saved)
  expect resumed.status() == review.status() and resumed.status().share.low == 0.0588
  expect resumed.next(20).batch == draws
}

// ---- Tools that rewrite JSON ----

// Does what a JSON tool does if it holds numbers as floats. A terse one prints 40 and 0.95, and
// others print 40.0 and 0.94999999999999996.
fn round_numbers(edit tree: Tree, is_terse: Bool) {
  match edit tree {
    :number(number) => {
      float = number.float() else panic("a save has no number that large")
      places = if float == float.floor() { 1 } else { 17 }
      printed = if is_terse { "{float}" } else { float.to_fixed(places) }
      number = json.Number.of(printed) else panic("a float prints as a number")
    }
    :list(items) => for edit item in items { round_numbers(edit item, is_terse) }
    :object(fields) => fields.edit_each((_, value) => round_numbers(edit value, is_terse))
    else => {}
  }
}

test "a large seed comes through a tool that rounds numbers" {
  var tree = tree_of(review_told_to_stop(seed: 2305843009213706297).save())
  round_numbers(edit tree, is_terse: true)
  review = Review.resume(like_papers(200), tree.json())
  status = review.status()
  expect review.settings.seed == 2305843009213706297 and status.sample?.drawn == 82
  expect status.share == ShareRange { low: 0.8, high: 1 } and status.advice is :stop
}

test "any save comes through a tool that rounds numbers and sorts names" (
  settings: Settings,
  seed: Int,
  is_terse: Bool,
) {
  var rng = random.new(seed)
  review = any_review(settings, edit rng)
  var tree = tree_of(review.save())
  round_numbers(edit tree, is_terse)
  tree.sort()
  resumed = Review.resume(like_papers(review.size()), json.pretty(tree.json()))
  expect resumed.settings == settings and resumed.save() == review.save()
  expect resumed.samples == review.samples
}

// ---- Saves that are refused ----

test "a review can't be resumed on another pile" {
  saved = saved_mid_sample()
  expect Review.resume(papers.reversed(), saved) fails :other_pile
  expect Review.resume(papers[..4], saved) fails :other_pile
  expect Review.resume(
    ["a", "bc"],
    Review(["ab", "c"], Settings { seed: 1 }).save(),
  ) fails :other_pile
}

test "one changed letter, anywhere in a large pile, makes it another pile" {
  texts = List.filled(2000, "a ".repeat(1000))
  saved = Review(texts, Settings { seed: 1 }).save()
  (item, before) = each((0, 0), (1000, 500), (1999, 999))
  var changed = copy texts
  changed[item] = "a ".repeat(before) + "b " + "a ".repeat(999 - before)
  expect Review.resume(changed, saved) fails :other_pile
}

test "a damaged review is refused" {
  (good, bad) = each(
    (`"automatic"}`, `"automatic"`),
    (`[[1,`, `[[5,`),
    (`[[1,`, `[[4,`),
    (`"judged":2`, `"judged":4`),
    (`"round":0`, `"round":2`),
    (`"earlier":[]`, `"earlier":[{"round":0,"judged":1}]`),
    (`0,"judged":2},"earlier":[]`, `1,"judged":2},"earlier":[{"round":0,"judged":3}]`),
    (`"current":0`, `"current":1`),
    (`"current":0`, `"current":0,"ranked_from":4`),
    (`"batch":[0]`, `"batch":[5]`),
    (`"batch":[0]`, `"batch":[-1]`),
    (`"batch":[0]`, `"batch":[0,0]`),
    (`"batch":[0]`, `"batch":[0,4]`),
    (`"counted":[1,4]`, `"counted":[4]`),
    (`"counted":[1,4]`, `"counted":[1,1]`),
    (`"counted":[1,4]`, `"counted":[1,2]`),
    (`[0],"counted":[1,4]`, `[],"counted":[1,4,0,2]`),
    (`"target":0.95`, `"target":1.95`),
    (`"way":"automatic"`, `"way":"backward"`),
    (`0,"judged":2},"earlier":[]`, `1,"judged":0},"earlier":[{"round":0,"judged":0}]`),
  )

  older = Review.resume(papers, saved_mid_sample()).older_save()
  expect Review.resume(papers, older).save() == saved_mid_sample()
  expect Review.resume(papers, older.replace(good, bad)) fails :damaged(_)
  if saved_mid_sample().contains(good) {
    expect Review.resume(papers, saved_mid_sample().replace(good, bad)) fails :damaged(_)
  }
}

test "a review with damaged withdrawals is refused" {
  bad = each("[4,1]", "[1,1]", "[-1,4]", "[1,5]", "[0]", "[1,2,4]")
  latest = saved_after_withdrawals()
  for saved in [latest, Review.resume(papers, latest).older_save()] {
    expect Review.resume(papers, saved.replace("[1,4]", bad)) fails :damaged(_)
  }
}

test "a new save can't pass for an older one, or have settings that are out of range" {
  (good, bad) = each(
    (draws_of_three, ""),
    (`"stet_version":2,`, ""),
    (`"seed":"1"`, `"seed":"one"`),
    (`"target":"0.9500"`, `"target":"1.95"`),
    (`"confidence":"0.9500"`, `"confidence":"1"`),
    (`"patience":"1"`, `"patience":"0"`),
  )

  saved = saved_mid_sample().replace(good, bad)
  expect Review.resume(papers, saved) fails :damaged(_)

  posing = saved.replace(draws_of_three, "").replace(`"seed"`, `"is_older":true,"seed"`)
  expect Review.resume(papers, posing) fails :damaged(_)
}

test "a save is refused if its seed or its freeze has been changed" {
  var review = review_told_to_stop()
  review.withdraw(25)
  var tree = tree_of(review.save())
  expect Review.resume(like_papers(200), tree.json()).status() == review.status()

  match each(0..4) {
    0 => expect tree.put_at(["settings", "seed"], tree_of("2"))
    1 => expect tree.put_at(["freeze", "judged"], tree_of("41"))
    2 => expect tree.put_at(["freeze", "round"], tree_of("1"))
    else => expect tree.remove_at(["freeze", "withdrawn"]) is not none
  }

  expect Review.resume(like_papers(200), tree.json()) fails :damaged(_)
}

fn refusal(texts: [Text], saved: Str) -> Text {
  _ = Review.resume(texts, saved) catch e { return "{e}" }
  panic("the save was resumed")
}

test "a missing sample is reported before changed draws" {
  saved = review_told_to_stop().save().replace(`"seed":"1"`, `"seed":"2"`)
  expect refusal(like_papers(200), saved)
    == "the saved review is damaged: its draws aren't those that were saved"
  expect refusal(like_papers(200), saved.replace(`"current":0`, `"current":1`))
    == "the saved review is damaged: its current sample is missing"
}

test "another pile is reported before changed draws, and after settings that aren't valid" {
  saved = review_told_to_stop().save()
  expect refusal(like_papers(199), saved.replace(`"seed":"1"`, `"seed":"2"`))
    == "the saved review is of another pile"
  expect refusal(like_papers(199), saved.replace(`"target":"0.8000"`, `"target":"1.8000"`))
    == "the saved review is damaged: its settings aren't valid"
}

// Changes one value somewhere in the tree, or drops, repeats or moves it.
fn change_anything(edit tree: Tree, edit rng: random.Rng) {
  match edit tree {
    :list(items) if not items.is_empty() => {
      at = rng.below(items.size)
      match rng.below(6) {
        0 => _ = items.remove(at)
        1 => items.push(items[at])
        2 => items.swap(at, rng.below(items.size))
        else => change_anything(edit items[at], edit rng)
      }
    }
    :object(fields) if not fields.names.is_empty() => {
      name = copy fields.names[rng.below(fields.names.size)]
      var value = tree.remove(name) else panic("it has that name")
      change_anything(edit value, edit rng)
      if rng.chance(0.8) { _ = tree.put(name, value) }
    }
    else => {
      near = (tree.as_int() else 0) % 100 + rng.between(-2, 2)
      tree = tree_of(if rng.chance(0.8) { "{near}" } else { json.quote("{near}") })
    }
  }
}

test "any save that's changed has the very draws that it had, or is refused" (
  settings: Settings,
  seed: Int,
) {
  var rng = random.new(seed)
  review = any_review(settings, edit rng)
  saved = tree_of(review.save())
  for _ in 0..100 {
    var tree = copy saved
    for _ in 0..rng.between(1, 2) { change_anything(edit tree, edit rng) }
    resumed = Review.resume(like_papers(review.size()), tree.json()) catch e {
      expect e is :damaged(_) or tree.get("pile") != saved.get("pile")
      continue
    }

    expect resumed.settings.seed == settings.seed
    expect resumed.samples.map(sample => (sample.round, sample.order))
      == review.samples.map(sample => (sample.round, sample.order))
  }
}

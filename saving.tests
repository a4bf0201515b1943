import json { Tree }
import random

fn tree_of(text: Str) -> Tree {
  json.parse(text).tree() catch e { panic("{e}") }
}

// Does what a JSON tool does if it holds numbers as floats. A terse one prints 40 and 0.95, and
// others print 40.0 and 0.94999999999999996.
fn round_numbers(edit tree: Tree, is_terse: Bool) {
  match edit tree {
    :number(number) => {
      float = number.float() else panic("a save has no number that large")
      places = if float == float.floor() { 1 } else { 17 }
      printed = if is_terse { "{float}" } else { float.to_fixed(places) }
      number = json.Number.of(printed) else panic("a float prints as a number")
    }
    :list(items) => for edit item in items { round_numbers(edit item, is_terse) }
    :object(fields) => fields.edit_each((_, value) => round_numbers(edit value, is_terse))
    else => {}
  }
}

test "a large seed comes through a tool that rounds numbers" {
  var tree = tree_of(review_told_to_stop(seed: 2305843009213706297).save())
  round_numbers(edit tree, is_terse: true)
  review = Review.resume(like_papers(200), tree.json())
  status = review.status()
  expect review.settings.seed == 2305843009213706297 and status.sample?.drawn == 82
  expect status.share == ShareRange { low: 0.8, high: 1 } and status.advice is :stop
}

test "a save is refused if its seed or its freeze has been changed" {
  var review = review_told_to_stop()
  review.withdraw(25)
  var tree = tree_of(review.save())
  expect Review.resume(like_papers(200), tree.json()).status() == review.status()

  match each(0..4) {
    0 => expect tree.put_at(["settings", "seed"], tree_of("2"))
    1 => expect tree.put_at(["freeze", "judged"], tree_of("41"))
    2 => expect tree.put_at(["freeze", "round"], tree_of("1"))
    else => expect tree.remove_at(["freeze", "withdrawn"]) is not none
  }

  expect Review.resume(like_papers(200), tree.json()) fails :damaged(_)
}

test "two freezes that differ only in what was withdrawn are resumed" {
  var review = Review(like_papers(200), Settings { seed: 1, target: 0.8, patience: 5 })
  for item in [0, 1] {
    review.judge(item, :irrelevant)
    review.set_way(:fresh_sample)
    _ = review.next(10)
    review.withdraw(item)
  }

  status = review.after_a_break().status()
  expect status == review.status()
  expect status.sample is some(SampleReport { round: 1, frozen: 199, most_left: 200, .. })
}

// Returns a review that has been read, steered and withdrawn from at random.
fn any_review(settings: Settings, edit rng: random.Rng) -> Review {
  var review = Review(like_papers(16), settings)
  for _ in 0..rng.below(12) {
    if rng.chance(0.5) { review.set_way(Way.all[rng.below(Way.all.size)]) }
    for offered in review.next(rng.below(4)).batch {
      item = if rng.chance(0.3) { rng.below(review.size()) } else { offered }
      review.judge(item, if rng.chance(0.3) { :relevant } else { :irrelevant })
    }

    if rng.chance(0.5) { review.withdraw(rng.below(review.size())) }
  }

  review
}

test "any save comes through a tool that rounds numbers and sorts names" (
  settings: Settings,
  seed: Int,
  is_terse: Bool,
) {
  var rng = random.new(seed)
  review = any_review(settings, edit rng)
  var tree = tree_of(review.save())
  round_numbers(edit tree, is_terse)
  tree.sort()
  resumed = Review.resume(like_papers(review.size()), json.pretty(tree.json()))
  expect resumed.settings == settings and resumed.save() == review.save()
  expect resumed.samples == review.samples
}

// Changes one value somewhere in the tree, or drops, repeats or moves it.
fn change_anything(edit tree: Tree, edit rng: random.Rng) {
  match edit tree {
    :list(items) if not items.is_empty() => {
      at = rng.below(items.size)
      match rng.below(6) {
        0 => _ = items.remove(at)
        1 => items.push(items[at])
        2 => items.swap(at, rng.below(items.size))
        else => change_anything(edit items[at], edit rng)
      }
    }
    :object(fields) if not fields.names.is_empty() => {
      name = copy fields.names[rng.below(fields.names.size)]
      var value = tree.remove(name) else panic("it has that name")
      change_anything(edit value, edit rng)
      if rng.chance(0.8) { _ = tree.put(name, value) }
    }
    else => {
      near = (tree.as_int() else 0) % 100 + rng.between(-2, 2)
      tree = tree_of(if rng.chance(0.8) { "{near}" } else { json.quote("{near}") })
    }
  }
}

test "any save that's changed has the very draws that it had, or is refused" (
  settings: Settings,
  seed: Int,
) {
  var rng = random.new(seed)
  review = any_review(settings, edit rng)
  saved = tree_of(review.save())
  for _ in 0..100 {
    var tree = copy saved
    for _ in 0..rng.between(1, 2) { change_anything(edit tree, edit rng) }
    resumed = Review.resume(like_papers(review.size()), tree.json()) catch e {
      expect e is :damaged(_) or tree.get("pile") != saved.get("pile")
      continue
    }

    expect resumed.settings.seed == settings.seed
    expect resumed.samples.map(sample => (sample.round, sample.order))
      == review.samples.map(sample => (sample.round, sample.order))
  }
}

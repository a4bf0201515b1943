// A frozen remainder, and the random order in which its items are drawn.
import random
import ./bounds { Tally }
import ./verdicts { Verdicts, lists_the_unread, unread_items }

// `order` has the items that were unread at the freeze. It never changes, so an item that the
// reviewer picks out early is still drawn in its turn. `round` counts the earlier freezes.
pub type Sample {
  pub readonly order: List<Int>,
  pub readonly round: Size,

  // The items whose verdicts from before the freeze have been withdrawn, in the pile's order. They
  // stay here if they're judged again. They can't join the draws, which would no longer be random.
  pub readonly withdrawn: List<Int> = [],
}

// Freezes the unread items. A save that's resumed gives the verdicts that still stand from before
// the freeze, and the items whose verdicts were `withdrawn`, and so gets the same draws again.
pub fn Sample.freeze(
  pile_size: Size,
  verdicts: Verdicts,
  seed: Int,
  round: Size,
  withdrawn: [Int] = [],
) -> Sample {
  claim result.round == round
    and result.withdrawn == withdrawn
    and result.order.all_distinct(item => item)
  claim every item: Int {
    result.order.has(item)
      == (0 <= item < pile_size and not verdicts.has(item) and not withdrawn.has(item))
  }

  left_out = Set.of(withdrawn)
  var order = unread_items(pile_size, verdicts).filter(item => not left_out.has(item))
  var rng = random.stream(seed, round)
  rng.shuffle(edit order)
  Sample { order, round, withdrawn }
}

// Returns how many items had been judged at the freeze.
pub fn Sample.judged_before(self, pile_size: Size) -> Size { pile_size - @order.size }

// How many of the verdicts from before the freeze still stand. They're the first of the verdicts.
pub spec fn Sample.standing(self, pile_size: Int) -> Int {
  pile_size - @order.size - @withdrawn.size
}

pub fn Sample.count_standing(self, pile_size: Size) -> Size {
  claim result == @standing(pile_size)

  @judged_before(pile_size) - @withdrawn.size
}

// Notes that the verdict at `place` is being withdrawn, if that's from before the freeze.
pub fn Sample.note_withdrawal(edit self, pile_size: Size, item: Int, place: Int) {
  claim @follows_withdrawal(old self, pile_size, item, place)

  if place < @count_standing(pile_size) {
    @withdrawn.insert(@withdrawn.partition_point(other => other < item), item)
  }
}

pub spec fn Sample.follows_withdrawal(
  self,
  before: Sample,
  pile_size: Int,
  item: Int,
  place: Int,
) -> Bool {
  @order == before.order
    and @round == before.round
    and if place < before.standing(pile_size) {
      is_permutation(@withdrawn, before.withdrawn + [item])
    } else {
      @withdrawn == before.withdrawn
    }
}

// Whether it accounts for every unread item, and has only items of the pile, once each.
pub spec fn Sample.covers(self, pile_size: Int, verdicts: Verdicts) -> Bool {
  @order.all_distinct(item => item)
    and (every item in @order { 0 <= item < pile_size })
    and @withdrawn.all_distinct(item => item)
    and (every item in @withdrawn { 0 <= item < pile_size and not @order.has(item) })
    and every item in 0..pile_size {
      verdicts.has(item) or @order.has(item) or @withdrawn.has(item)
    }
}

// Whether the judged items that it has are just those that were first judged after its freeze.
pub spec fn Sample.splits(self, pile_size: Int, verdicts: Verdicts) -> Bool {
  standing = @standing(pile_size)
  0 <= standing <= verdicts.size and every at, item in verdicts.keys() {
    (@order.has(item) or @withdrawn.has(item)) == (at >= standing)
  }
}

// Counts the draws up to the first that has no verdict. Those after it have to wait, because a
// reviewer who puts off the hard items would otherwise be choosing the sample.
pub fn Sample.tally(self, verdicts: Verdicts) -> Tally {
  claim result.frozen == @order.size
  claim every item in @order[..result.drawn] { verdicts.has(item) }
  claim result.drawn == @order.size or not verdicts.has(@order[result.drawn])
  claim result.found == @order[..result.drawn].count(item => verdicts.get(item) == :relevant)

  drawn = @order.find_where(item => not verdicts.has(item)) else @order.size
  found = @order[..drawn].count(item => verdicts.get(item) == :relevant)
  Tally { frozen: @order.size, drawn, found }
}

// Returns the frozen items that have no verdict, in the order that they're drawn.
pub fn Sample.list_unread(self, verdicts: Verdicts) -> List<Int> {
  @order.filter(item => not verdicts.has(item))
}

// The items outside the sample, which are unread but weren't frozen, in the pile's order.
pub spec fn Sample.outside(self, verdicts: Verdicts) -> [Int] {
  @withdrawn.filter(item => not verdicts.has(item))
}

pub fn Sample.list_outside(self, verdicts: Verdicts) -> List<Int> {
  claim result == @outside(verdicts)

  @withdrawn.filter(item => not verdicts.has(item))
}

// Returns an upper bound on the relevant items that are unread. The draws say nothing about those
// outside the sample, so any of them may be relevant.
pub fn Sample.most_left(self, verdicts: Verdicts, risk: F64) -> Size {
  @tally(verdicts).most_undrawn(risk) + @list_outside(verdicts).size
}

// Counts the frozen items that have been accepted, whether or not they've been drawn.
pub fn Sample.count_accepted(self, verdicts: Verdicts) -> Size {
  @order.count(item => verdicts.get(item) == :relevant)
}

// Whether the draws have come as far as an item: every item ahead of it in the order is judged.
pub spec fn Sample.has_drawn(self, item: Int, verdicts: Verdicts) -> Bool {
  any at, drawn in @order {
    drawn == item and every earlier in @order[..at] { verdicts.has(earlier) }
  }
}

pub proof fn undrawn_item_is_ignored(sample: Sample, item: Int, before: Verdicts, after: Verdicts) {
  require not sample.has_drawn(item, before)
  require every other: Int { other == item or after.get(other) == before.get(other) }

  claim sample.tally(after) == sample.tally(before)

  spec drawn = sample.tally(before).drawn
  prove every at in 0..min(drawn + 1, sample.order.size) { sample.order[at] != item }
}

pub proof fn frozen_item_counts_once(sample: Sample, item: Int, before: Verdicts, after: Verdicts) {
  require sample.order.all_distinct(each => each), sample.order.has(item)
  require every other: Int { other == item or after.get(other) == before.get(other) }

  claim sample.count_accepted(after) - sample.count_accepted(before)
    == Int(after.get(item) == :relevant) - Int(before.get(item) == :relevant)
}

// A verdict on an item outside the sample takes back what withdrawing it added to the bound.
pub proof fn outside_item_counts_once(
  sample: Sample,
  item: Int,
  before: Verdicts,
  after: Verdicts,
) {
  require sample.withdrawn.all_distinct(each => each), after.has(item)
  require every other: Int { other == item or after.get(other) == before.get(other) }

  claim sample.outside(after).size
    == sample.outside(before).size - Int(sample.outside(before).has(item))
}

pub proof fn fits_after_withdrawal(
  was: Sample,
  sample: Sample,
  pile_size: Size,
  before: Verdicts,
  after: Verdicts,
  item: Int,
  place: Int,
) {
  require was.covers(pile_size, before), was.splits(pile_size, before)
  require 0 <= item < pile_size, 0 <= place < before.size, before.keys()[place] == item
  require after.keys() == before.keys().without(place)
  require every other: Int { after.has(other) == (other != item and before.has(other)) }
  require sample.follows_withdrawal(was, pile_size, item, place)

  claim sample.covers(pile_size, after), sample.splits(pile_size, after)
}

// The finds since a sample's freeze are among its remainder, or the items that were withdrawn.
pub proof fn accepts_the_later_finds(sample: Sample, pile_size: Size, verdicts: Verdicts) {
  require sample.covers(pile_size, verdicts), sample.splits(pile_size, verdicts)

  spec standing = sample.standing(pile_size)
  claim sample.count_accepted(verdicts)
      + sample.withdrawn.count(item => verdicts.get(item) == :relevant)
    == verdicts.keys().count(item => verdicts.get(item) == :relevant)
      - verdicts.keys()[..standing].count(item => verdicts.get(item) == :relevant)

  // Each of these lists has all of the other's items, and none twice, so they're the same size.
  spec accepted = (sample.order + sample.withdrawn).filter(item => verdicts.get(item) == :relevant)
  spec later = verdicts.keys()[standing..].filter(item => verdicts.get(item) == :relevant)
  pigeonhole(accepted, item => item, later)
  pigeonhole(later, item => item, accepted)
}

// What the reviewer has decided. Everything that depends on a verdict is worked out from these when
// it's needed, and never stored, so that a correction leaves nothing stale behind.

pub type Verdict = relevant | irrelevant

// The current verdict on each judged item, in the order that the items were first judged. An item
// is known by its position in the pile.
pub type Verdicts = Map<Int, Verdict>

// Returns the items that have no verdict, in the pile's order.
pub fn unread_items(pile_size: Size, verdicts: Verdicts) -> List<Int> {
  List.filled_by(pile_size, item => item).filter(item => not verdicts.has(item))
}

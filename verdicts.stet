// What the reviewer has decided. Whether an item is relevant is stored only here, so that a
// correction leaves nothing stale behind. A `Streak` and a `Sample` do store when items were
// judged, so a withdrawal has to tell them.

pub type Verdict = relevant | irrelevant

// The current verdict on each judged item, in the order that the items were first judged. An item
// is known by its position in the pile.
pub type Verdicts = Map<Int, Verdict>

pub fn count_relevant(verdicts: Verdicts) -> Size {
  verdicts.count((_, verdict) => verdict is :relevant)
}

// Returns how many finds are among the first 0 verdicts, the first 1, and so on up to all of them.
pub fn running_finds(verdicts: Verdicts) -> List<Size> {
  claim result.size == verdicts.size + 1
  claim every at, total in result {
    total == verdicts.keys()[..at].count(item => verdicts.get(item) == :relevant)
  }

  var totals: List<Size> = [0]
  for at, verdict in verdicts.values() { totals.push(totals[at] + Int(verdict is :relevant)) }
  totals
}

// Returns the items that have no verdict, in the pile's order.
pub fn unread_items(pile_size: Size, verdicts: Verdicts) -> List<Int> {
  claim lists_the_unread(result, pile_size, verdicts)

  List.filled_by(pile_size, item => item).filter(item => not verdicts.has(item))
}

// Whether `items` has each unread item once, in any order, and nothing else.
pub spec fn lists_the_unread(items: [Int], pile_size: Int, verdicts: Verdicts) -> Bool {
  items.all_distinct(item => item)
    and (every item in items { 0 <= item < pile_size and not verdicts.has(item) })
    and every item in 0..pile_size { verdicts.has(item) or items.has(item) }
}

pub proof fn counts_the_unread(items: [Int], pile_size: Size, verdicts: Verdicts) {
  require lists_the_unread(items, pile_size, verdicts)
  require every item, _ in verdicts { 0 <= item < pile_size }

  claim items.size + verdicts.size == pile_size

  spec all = items + verdicts.keys()
  pigeonhole_in_range(all, item => item, 0, pile_size)
  pigeonhole(range_list(0, pile_size), item => item, all)
}

// Leaving out the one entry for an item closes up the others.
pub proof fn closes_up(before: Verdicts, after: Verdicts, item: Int, place: Int) {
  require before.position(item) == place
  require identical(after.entry_list(), before.entry_list().filter(entry => entry.key != item))

  claim after.keys() == before.keys().without(place)

  spec entries = before.entry_list()
  filter_all(entries[..place], entry => entry.key != item)
  filter_all(entries[place + 1..], entry => entry.key != item)
}

pub type Entry = MapEntry<Int, Verdict>

// A first verdict goes last, and a correction keeps its place.
pub spec fn with_verdict(entries: [Entry], item: Int, verdict: Verdict) -> [Entry] {
  if entries.any(entry => entry.key == item) {
    entries.map(entry => if entry.key == item {
      Entry { key: item, value: verdict }
    } else {
      entry
    })
  } else {
    entries + [Entry { key: item, value: verdict }]
  }
}

// Giving a verdict and leaving an item out can be done in either order.
pub proof fn leaving_out_commutes(entries: [Entry], left_out: Int, item: Int, verdict: Verdict) {
  spec rest = entries.filter(entry => entry.key != left_out)
  claim with_verdict(entries, item, verdict).filter(entry => entry.key != left_out)
    == if item == left_out { rest } else { with_verdict(rest, item, verdict) }

  correction_commutes(entries, left_out, item, verdict)
}

proof fn correction_commutes(entries: [Entry], left_out: Int, item: Int, verdict: Verdict) {
  spec rest = entries.filter(entry => entry.key != left_out)
  claim entries
      .map(entry => if entry.key == item { Entry { key: item, value: verdict } } else { entry })
      .filter(entry => entry.key != left_out)
    == if item == left_out {
      rest
    } else {
      rest.map(entry => if entry.key == item { Entry { key: item, value: verdict } } else { entry })
    }

  if not entries.is_empty() {
    correction_commutes(entries[..entries.size - 1], left_out, item, verdict)
  }
}

// The share of the relevant items that has been found, which is also called recall.

pub type Share = Decimal(4) where 0 <= it <= 1

// The share that a reviewer wants to find.
pub type Target = Share where it > 0

pub data ShareRange { low: Share, high: Share }

// A share's units in 1.
const whole = 10_000

// Returns the range that follows from bounds on the relevant items left, rounded outward.
pub fn share_range(found: Size, fewest_left: Size, most_left: Size) -> ShareRange {
  require fewest_left <= most_left

  claim result.low <= result.high
  claim every left in fewest_left..=most_left {
    result.low.units * (found + left) <= found * 10_000 <= result.high.units * (found + left)
  }

  // It's no wider than the rounding makes it.
  claim result.low == 1 or (result.low.units + 1) * (found + most_left) > found * 10_000
  claim if fewest_left == 0 {
    result.high == 1
  } else {
    (result.high.units - 1) * (found + fewest_left) < found * 10_000
  }

  // If nothing is left then all has been found, even if that's nothing.
  low = if most_left == 0 { whole } else { found * whole / (found + most_left) }
  high = if fewest_left == 0 { whole } else { (found * whole).ceil_div(found + fewest_left) }
  ShareRange { low: Share.units(low), high: Share.units(high) }
}

// Each end of the range is right so long as its own bound is, even if the other is wrong.
pub proof fn range_allows_for(found: Size, fewest_left: Size, most_left: Size, left: Size) {
  require fewest_left <= most_left

  spec range = share_range(found, fewest_left, most_left)
  claim if left <= most_left { range.low.units * (found + left) <= found * 10_000 }
  claim if left >= fewest_left { found * 10_000 <= range.high.units * (found + left) }
}

// Returns how many relevant items can be missed while still meeting the target.
pub fn allowed_misses(found: Size, target: Target) -> Int {
  claim result >= 0
  claim every left: Size { (left <= result) == meets_target(found, left, target) }

  found * (whole - target.units) / target.units
}

pub spec fn meets_target(found: Int, left: Int, target: Target) -> Bool {
  found * 10_000 >= target.units * (found + left)
}

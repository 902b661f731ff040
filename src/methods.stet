// The versions of audit/METHOD.md, and all that the service does differently for each.
//
// Other code asks this module, and never compares a method with a number. The claims, the rule for
// a new lottery and the audit keep their own numbers on purpose, so that they catch a slip here.
import ./dealing { Order }
import ./plan { Capacities }

// It's stored and published as this number.
pub type Method = Int where 1 <= it <= 3

// Every new lottery gets this one.
pub const newest_method: Method = 3

// Whether a county's outcome lists its tries, and a draw says which tier it came from.
pub table shows_tier_and_tries(method: Method) -> Bool {
  1 => false
  2 => false
  3 => true
}

// Returns the order for each try that a method makes in one tier. Extra places don't change whether
// the capacities are equal.
pub fn orders_to_try(method: Method, capacities: Capacities) -> List<Order> {
  claim if method == 1 or capacities.min() != capacities.max() {
    result is [:shuffled]
  } else if method == 2 {
    result is [:largest_first]
  } else {
    result is [:largest_first, :shuffled]
  }

  // Where capacities differ, large groups would fill a small first wave and shut lone villages out.
  if capacities.any(capacity => capacity != capacities[0]) { return [:shuffled] }
  match method {
    1 => [:shuffled]
    2 => [:largest_first]
    3 => [:largest_first, :shuffled]
  }
}

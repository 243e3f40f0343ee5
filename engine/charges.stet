// The rule for blame. Each bit of a block's overload is charged to the cause that added it, and the
// cause with the largest charge is blamed. blame.stet says how the stress that a cause added is
// found.

import ./cause { Cause, count_as_one }

// Some of a block's stress, and what added it. It's negative for a cause that took stress off.
pub data Charge { cause: Cause, stress: F64 }

// A step has to stay small, however many edits a block's warning outlasts.
const most_charges = 4

// Adds to a cause's charge, or gives it one.
pub fn add_charge(edit charges: List<Charge>, cause: Cause, stress: F64) {
  edit known = charges.first_where(other => count_as_one(other.cause, cause))
    else return charges.push(Charge { cause, stress })

  if stress > known.stress { known.cause = cause }
  known.stress += stress
}

// Returns a block's charges after a check, largest first. It takes the charges from before, the
// stress that each cause added in that check, and how far over its limit the block now is.
pub fn share_out(earlier: [Charge], added: [Charge], overload: F64) -> List<Charge> {
  // A weight that comes off takes its charge with it.
  var charges = earlier.map(charge => {
    latest = added.first_where(other => count_as_one(other.cause, charge.cause))
    Charge { ..charge, stress: charge.stress + min(latest?.stress else 0.0, 0.0) }
  })

  // Any other relief comes off the smallest charges.
  put_in_order(edit charges)
  var left = overload
  for edit charge in charges {
    charge.stress = min(charge.stress, left)
    left -= charge.stress
  }

  // The rest goes first to the cause that added the most. No other gets more than it added.
  var gains = copy added
  put_in_order(edit gains)
  for at, gain in gains {
    stress = max(min(gain.stress, left), left - gains[at + 1..].sum(other => other.stress))
    if stress <= 0.0 { break }
    make_room(edit charges, gain.cause)
    add_charge(edit charges, gain.cause, stress)
    left -= stress
  }

  put_in_order(edit charges)

  // An overload always has a cause, even one that added too little to measure.
  if charges.is_empty()
      and (earlier.first() else added.max_by(other => other.stress)) is some(last_resort) {
    charges.push(Charge { ..last_resort, stress: overload })
  }

  charges
}

// If a cause needs a charge and there's no room, the largest takes over the smallest. The newcomer
// isn't refused, however small it is, since it may be a cart that has only begun to fill.
fn make_room(edit charges: List<Charge>, cause: Cause) {
  put_in_order(edit charges)
  if charges.size < most_charges or charges.any(other => count_as_one(other.cause, cause)) {
    return
  }

  smallest = charges.pop() else never
  charges[0].stress += smallest.stress
}

// Puts the largest first, and drops those that come to nothing.
fn put_in_order(edit charges: List<Charge>) {
  charges.retain(charge => charge.stress > 0.0)
  charges.sort_by(charge => -charge.stress)
}

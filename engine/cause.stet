// Why things happen. Each failure points to the one that led to it, back to an edit of the
// player's. The links are shared and counted, so a long game only keeps those that something still
// points to.

import ./cell { Cell }
import ./events { Failure, Reason, is_edit }

pub type Link { pub readonly failure: Failure, pub readonly earlier: Frozen<Link>? }
  claim (@earlier is none) == is_edit(@failure.reason)

pub type Cause = Frozen<Link>

pub fn caused_by_player(cell: Cell, reason: Reason) -> Cause {
  proved require is_edit(reason)

  Frozen.of(Link { failure: Failure { cell, reason }, earlier: none })
}

pub fn caused_by(take earlier: Cause, failure: Failure) -> Cause {
  proved require not is_edit(failure.reason)

  Frozen.of(Link { failure, earlier })
}

// Whether what one cause takes off a block can be set against what the other put on. Each check has
// its own links, so they're told apart by what happened, and where. Removing a block and placing
// one in its cell count as one.
pub fn count_as_one(a: Cause, b: Cause) -> Bool {
  a.failure.cell == b.failure.cell
    and (a.failure.reason == b.failure.reason
      or (a.failure.reason is :placed | :removed and b.failure.reason is :placed | :removed))
}

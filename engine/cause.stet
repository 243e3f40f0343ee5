// Why things happen. Each failure points to the one that led to it, back to an edit of the
// player's. The links are shared and counted, so a long game only keeps those that something still
// points to.

import ./cell { Cell }
import ./events { Failure, Reason }

pub data Link { failure: Failure, earlier: Frozen<Link>? }

pub type Cause = Frozen<Link>

pub fn caused_by_player(cell: Cell, reason: Reason) -> Cause {
  Frozen.of(Link { failure: Failure { cell, reason }, earlier: none })
}

pub fn caused_by(take earlier: Cause, failure: Failure) -> Cause {
  Frozen.of(Link { failure, earlier })
}

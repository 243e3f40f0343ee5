// Remembers what to blame for each block's load. Many things add to a load, so it picks the one
// that added the most.

import ./cause { Cause, caused_by_player }
import ./cell { Cell }
import ./cracks { is_overloaded }
import ./grid { Id, put_at }

type Suspects {
  // What has added the most load since the block was last weighed, if anything, and how much.
  latest: Cause?,
  added: F64,
  // What last changed where its load goes, if anything has since it was last weighed.
  diverter: Cause? = none,
  // What gave the block most of its overload.
  overloader: Cause,
  // The burden that it had when it was last weighed.
  burden: F32 = 0,
}

pub type Blame { suspects: List<Suspects> = [] }

pub spec fn Blame.id_count(self) -> Size { @suspects.size }

pub fn Blame.new() -> Blame { Blame {} }

pub fn Blame.overloader(self, id: Id) -> Cause {
  proved require id < @id_count()

  @suspects[id].overloader
}

pub fn Blame.add(edit self, id: Id, cause: Cause, weight: F64) {
  proved require id <= @id_count()

  put_at(edit @suspects, id, Suspects { latest: cause, added: weight, overloader: cause })
}

// Records that something is changing a block's load, by an amount that may be negative.
pub fn Blame.suspect(edit self, id: Id, cause: Cause, added: F64) {
  proved require id < @id_count()

  edit suspects = @suspects[id]
  if suspects.latest is not none and added < suspects.added { return }
  suspects.latest = cause
  suspects.added = added
}

// Call this when a block has been weighed, before it's judged. A game may set a burden many times
// between two checks, so it's only suspected of what it has gained in all.
pub fn Blame.suspect_burden(edit self, id: Id, cell: Cell, burden: F32) {
  proved require id < @id_count()

  gain = F64(burden) - F64(replace(edit @suspects[id].burden, burden))
  if gain > 0.0 { @suspect(id, caused_by_player(cell, :burdened), gain) }
}

// Records that something may be sending a block's load another way.
pub fn Blame.divert(edit self, id: Id, cause: Cause) {
  proved require id < @id_count()

  @suspects[id].diverter = cause
}

// Call this when a block has been weighed. Returns what to blame if its load goes another way.
pub fn Blame.take_diverter(edit self, id: Id) -> Cause? {
  proved require id < @id_count()

  @suspects[id].diverter.take()
}

// Call this when a block has been weighed, with its stress from before and after. A lamp that's
// hung on a beam that was already groaning doesn't take the blame for it.
//
// Returns what to blame for the change. That's none if it only came of clearing rubble or
// lightening a burden.
pub fn Blame.judge(edit self, id: Id, before: F64, after: F64) -> Cause? {
  proved require id < @id_count()

  edit suspects = @suspects[id]
  cause = try suspects.latest.take()
  if is_overloaded(after) and after - 1.0 > 2.0 * (before - 1.0) { suspects.overloader = cause }
  cause
}

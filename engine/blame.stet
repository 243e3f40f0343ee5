// Works out what to blame for each block's load. Many things add to a load, so it picks the one
// that added the most.
//
// It only ever compares a block with how it was at the last finished check. An edit may come in the
// middle of a check and have a block weighed again, and what was found the first time then leaves
// no trace.

import ./cause { Cause, caused_by_player }
import ./cell { Side, opposite }
import ./cracks { is_overloaded }
import ./grid { Id, put_at }
import ./paths { Paths }

// What weighing a block found. It's only for blame, so it needn't be exact.
pub data Reading {
  load: F32 = 0,
  // The part of its load that goes to each side.
  parts: [F32; 6] = [0; 6],
  burden: F32 = 0,
  stress: F64 = 0,
}

data Lead { cause: Cause, load: F32 }

fn follow(edit best: Lead?, cause: Cause, load: F32) {
  if best is not some(lead) or load >= lead.load { best = Lead { cause, load } }
}

// What has happened to a block in one check.
type Changes {
  // The block as it was when the last check finished.
  before: Reading = Reading {},
  // Whether it has come since then.
  is_new: Bool = false,
  // The most weight that has come onto the block itself, as its own or as rubble.
  arrival: Lead? = none,
  // What last changed where its load goes.
  diverter: Cause? = none,
  // What took away a block above or below it, which helped it to bear leverage.
  weakener: Cause? = none,
  // What has added the most load, once the block has been weighed.
  lead: Lead? = none,
}

type Suspects {
  now: Reading = Reading {},
  // What gave the block most of its overload, now and when the last check finished.
  overloader: Cause,
  earlier_overloader: Cause,
  // The last check that the block had any part in. Its changes mean nothing in a later one.
  check: Size,
  changes: Changes,
}

pub type Blame { suspects: List<Suspects> = [], check: Size = 0 }

pub spec fn Blame.id_count(self) -> Size { @suspects.size }

pub fn Blame.new() -> Blame { Blame {} }

pub fn Blame.overloader(self, id: Id) -> Cause {
  proved require id < @id_count()

  @suspects[id].overloader
}

pub fn Blame.finish_check(edit self) { @check += 1 }

// Call this before noting any change to a block.
fn Suspects.join(edit self, check: Size) {
  if @check == check { return }
  @check = check
  @changes = Changes { before: @now }
  @earlier_overloader = @overloader
}

pub fn Blame.add(edit self, id: Id, cause: Cause, weight: F32) {
  proved require id <= @id_count()

  put_at(edit @suspects, id, Suspects {
    overloader: cause,
    earlier_overloader: cause,
    check: @check,
    changes: Changes { is_new: true, arrival: Lead { cause, load: weight } },
  })
}

pub fn Blame.add_rubble(edit self, id: Id, cause: Cause, weight: F64) {
  proved require id < @id_count()

  edit suspects = @suspects[id]
  suspects.join(@check)
  follow(edit suspects.changes.arrival, cause, F32(weight))
}

// Records that something may be sending a block's load another way.
pub fn Blame.divert(edit self, id: Id, cause: Cause) {
  proved require id < @id_count()

  edit suspects = @suspects[id]
  suspects.join(@check)
  suspects.changes.diverter = cause
}

// Call this just before a block is taken away or crumbles.
pub fn Blame.withdraw(edit self, paths: Paths, id: Id, cause: Cause) {
  proved require paths.grid.has(id) and @id_count() == paths.grid.id_count()

  @suspects[id].join(@check)
  if @suspects[id].changes.is_new or paths.is_heap(id) { return }
  for side in [Side.below, :above] {
    neighbor = paths.grid.neighbor(id, side) else continue
    @suspects[neighbor].join(@check)
    @suspects[neighbor].changes.weakener = cause
  }
}

// Whether a block passed any load to that side when it was last weighed.
pub fn Blame.has_leaned(self, id: Id, side: Side) -> Bool {
  proved require id < @id_count()

  @suspects[id].now.parts[Int(side)] > 0.0
}

// Call this when a block has been weighed, after all that lean on it. A lamp that's hung on a beam
// that was already groaning doesn't take the blame for it.
//
// Returns whether its supports have to be weighed again, even if their loads are the same.
pub fn Blame.judge(edit self, paths: Paths, id: Id, reading: Reading) -> Bool {
  proved require paths.grid.has(id) and @id_count() == paths.grid.id_count()

  @suspects[id].join(@check)
  lead = @find_lead(paths, id, reading.burden)
  edit suspects = @suspects[id]
  has_news = suspects.changes.lead is not none or reading.parts != suspects.now.parts
  has_doubled = reading.stress - 1.0 > 2.0 * (suspects.changes.before.stress - 1.0)
  suspects.overloader = if is_overloaded(reading.stress) and has_doubled and lead is some(found) {
    found.cause
  } else {
    suspects.earlier_overloader
  }

  suspects.now = reading
  suspects.changes.lead = lead
  has_news
}

fn Blame.find_lead(self, paths: Paths, id: Id, burden: F32) -> Lead? {
  proved require paths.grid.has(id) and @id_count() == paths.grid.id_count()

  changes = @suspects[id].changes
  var best: Lead? = none
  if changes.diverter is some(cause) { follow(edit best, cause, 0) }
  if changes.weakener is some(cause) { follow(edit best, cause, 0) }
  if changes.arrival is some(lead) { follow(edit best, lead.cause, lead.load) }
  gain = burden - changes.before.burden
  if gain > 0.0 {
    follow(edit best, caused_by_player(paths.grid.cell(id), :burdened), gain)
  }

  for side in Side.all {
    neighbor = paths.grid.neighbor(id, side) else continue
    other = @suspects[neighbor]
    if other.check != @check or not paths.leans(neighbor, opposite(side)) { continue }

    // A support gets more if the load has grown, and also if more of the old load comes its way.
    before = other.changes.before
    part = other.now.parts[Int(opposite(side))]
    if other.changes.lead is some(lead) {
      follow(edit best, lead.cause, (other.now.load - before.load) * part)
    }

    shift = part - before.parts[Int(opposite(side))]
    if other.changes.diverter is some(cause) and shift != 0.0 {
      follow(edit best, cause, before.load * shift)
    }
  }

  best
}

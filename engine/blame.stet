// Works out what to blame for each overload, by the stress that each cause has added.
//
// It only ever compares a block with how it was at the last finished check. An edit may come in the
// middle of a check and have a block weighed again, and what was found the first time then leaves
// no trace.

import ./cause { Cause, caused_by_player }
import ./cell { Side, opposite }
import ./charges { Charge, add_charge, share_out }
import ./grid { Id, put_at }
import ./leads { Force, Lead, Leads }
import ./material { Material, is_overloaded }
import ./paths { Paths }
import ./weighing { Weighing }

// What blame keeps of a weighing. Its numbers needn't be exact, so they take half the room.
pub data Reading {
  force: Force = Force {},
  // Whether the neighbor on each side leans on it.
  bears: [Bool; 6] = [false; 6],
  // The part of its load that goes to each side.
  parts: [F32; 6] = [0; 6],
  // The stress that each unit of leverage gives it. This is 0 where leverage ends.
  pliancy: F32 = 0,
  burden: F32 = 0,
}

pub fn Reading.of(weighing: Weighing, burden: F32) -> Reading {
  force = Force { load: F32(weighing.load), leverage: F32(weighing.leverage) }
  var reading = Reading { force, bears: weighing.bears, burden }
  if weighing.stance is :column | :bending(_) {
    for at, strength in weighing.supports {
      reading.parts[at] = F32(F64(strength) / weighing.support_strength)
    }
  }

  if weighing.stance is :bending(limit) { reading.pliancy = F32(1.0 / limit) }
  reading
}

// Returns what the block would pass to that side, of a force that was on it.
fn Reading.pass(self, force: Force, side: Side) -> Force {
  part = @parts[Int(side)]
  if part == 0.0 { return Force {} }
  leverage = force.leverage + if side is :below | :above { 0.0 } else { force.load }
  Force { load: force.load * part, leverage: if @pliancy > 0.0 { leverage * part } else { 0.0 } }
}

// Returns the leverage that a force on the block would have, with the step to its supports.
fn Reading.leverage_of(self, force: Force) -> F64 {
  Side.all.sum(side => F64(@pass(force, side).leverage))
}

// Few blocks are overloaded, so the others keep no list.
type Charges = Frozen<List<Charge>>?

// What has happened to a block in one check.
type Notes {
  // The block as it was when the last check finished.
  before: Reading = Reading {},
  earlier_charges: Charges = none,
  // Whether it has been placed or has landed since then.
  is_new: Bool = false,
  // The rubble that has landed on it, and the blocks that leaned on it and have gone.
  direct: List<Lead> = [],
  // What changed where its load goes.
  diverter: Cause? = none,
  // Whether that took one of its supports away. If so, no prop in the same check takes its place.
  is_cut: Bool = false,
  // What took away a block above or below it, which helped it to bear leverage.
  weakener: Cause? = none,
  // What has changed its load, once it has been weighed.
  leads: Leads = Leads.new(),
}

// All that blame knows of one block.
type BlockRecord {
  // The block as it was when it was last weighed.
  now: Reading = Reading {},
  // What put the block there.
  origin: Cause,
  // What its overload is charged to, largest first.
  charges: Charges = none,
  // The last check that the block had any part in. Its notes mean nothing in a later one.
  check: Size,
  notes: Notes,
}

pub type Blame { records: List<BlockRecord> = [], check: Size = 0 }

pub spec fn Blame.id_count(self) -> Size { @records.size }

// Whether that's a standing block, and it and its neighbors have records.
pub spec fn Blame.knows(self, paths: Paths, id: Id) -> Bool {
  paths.grid.has(id) and @id_count() == paths.grid.id_count()
}

pub fn Blame.new() -> Blame { Blame {} }

pub fn Blame.overloader(self, id: Id) -> Cause {
  proved require id < @id_count()

  // Only a block that isn't overloaded has no charges.
  record = @records[id]
  if record.charges is some(charges) and charges.first() is some(largest) { return largest.cause }
  record.origin
}

pub fn Blame.finish_check(edit self) { @check += 1 }

// Call this before noting any change to a block.
fn Blame.involve(edit self, id: Id) {
  proved require id < @id_count()

  edit record = @records[id]
  if record.check == @check { return }
  record.check = @check
  record.notes = Notes { before: record.now, earlier_charges: record.charges }
}

pub fn Blame.note_arrival(edit self, id: Id, cause: Cause) {
  proved require id <= @id_count()

  put_at(edit @records, id, BlockRecord {
    origin: cause,
    check: @check,
    notes: Notes { is_new: true },
  })
}

pub fn Blame.note_rubble(edit self, id: Id, cause: Cause, weight: F64) {
  proved require id < @id_count()

  @involve(id)
  @records[id].notes.direct.push(Lead { cause, force: Force { load: F32(weight) } })
}

pub fn Blame.note_cleared_rubble(edit self, id: Id) {
  proved require id < @id_count()

  @records[id].notes.direct.retain(lead => lead.force.load < 0.0)
}

// Call this when a block has been given a new reach.
pub fn Blame.note_new_reach(edit self, paths: Paths, id: Id, cause: Cause) {
  proved require @knows(paths, id)

  @divert(id, cause)
  @divert_dependents(paths, id, cause)
}

// Call this just before a block becomes a heap, while it's still joined to its neighbors.
pub fn Blame.note_crumbling(edit self, paths: Paths, id: Id, cause: Cause) {
  proved require @knows(paths, id)

  @undermine_neighbors(paths, id, cause, is_gone: false)
  @divert(id, cause)
  @divert_dependents(paths, id, cause)
}

// Call this just before a block is removed or breaks.
pub fn Blame.note_removal(edit self, paths: Paths, id: Id, cause: Cause) {
  proved require @knows(paths, id)

  @undermine_neighbors(paths, id, cause, is_gone: true)
  @relieve_supports(paths, id, cause)
  @divert_dependents(paths, id, cause)
}

// Call this just before a block comes loose. It had already lost its way to the ground, so its
// going undermines and relieves nothing.
pub fn Blame.note_loosening(edit self, paths: Paths, id: Id, cause: Cause) {
  proved require @knows(paths, id)

  @divert_dependents(paths, id, cause)
}

// Records that something may be sending a block's load another way.
fn Blame.divert(edit self, id: Id, cause: Cause) {
  proved require id < @id_count()

  @involve(id)
  edit notes = @records[id].notes

  // A search gives each block the same cause many times, and it's cheaper to compare than to copy.
  if notes.is_cut or notes.diverter?.failure == cause.failure { return }
  notes.diverter = cause
}

// Does the same for each neighbor that leans on a block, or did when it was last weighed.
fn Blame.divert_dependents(edit self, paths: Paths, id: Id, cause: Cause) {
  proved require @knows(paths, id)

  for side in Side.all {
    neighbor = paths.grid.neighbor(id, side) else continue
    toward = opposite(side)
    has_leaned = @records[neighbor].now.parts[Int(toward)] > 0.0 and paths.is_joined(id, side)
    if has_leaned or paths.leans(neighbor, toward) { @divert(neighbor, cause) }
  }
}

// Records that a block's neighbors have lost its support, and its help in bearing leverage. One
// that has come since the last finished check was no help to them then, so they've lost nothing.
fn Blame.undermine_neighbors(edit self, paths: Paths, id: Id, cause: Cause, is_gone: Bool) {
  proved require @knows(paths, id)

  @involve(id)
  if @records[id].notes.is_new { return }
  for side in Side.all {
    neighbor = paths.grid.neighbor(id, side) else continue
    @involve(neighbor)
    edit notes = @records[neighbor].notes
    if side is :below | :above and not paths.is_heap(id) { notes.weakener = cause }

    // A block that crumbles still holds the one on top.
    if notes.before.parts[Int(opposite(side))] > 0.0 and (is_gone or side is not :above) {
      notes.diverter = cause
      notes.is_cut = true
    }
  }
}

// Credits a cause with taking a block's load off its supports, since it may be charged for sending
// that load round to them by another way.
fn Blame.relieve_supports(edit self, paths: Paths, id: Id, cause: Cause) {
  proved require @knows(paths, id)

  @involve(id)
  before = @records[id].notes.before
  for side in Side.all {
    support = paths.grid.neighbor(id, side) else continue
    if before.parts[Int(side)] == 0.0 { continue }
    @involve(support)
    force = before.pass(before.force, side).reversed()
    @records[support].notes.direct.push(Lead { cause, force })
  }
}

// Call this when a block has been weighed, after all that lean on it. Returns whether its
// supports have to be weighed again, even if their loads are the same.
pub fn Blame.judge(
  edit self,
  paths: Paths,
  id: Id,
  material: Material,
  reading: Reading,
  stress: F64,
) -> Bool {
  proved require @knows(paths, id)

  @involve(id)
  leads = @find_leads(paths, id, material.weight, reading)
  edit record = @records[id]

  // If it already has leads, an edit has come since they were found, and its supports may have
  // them.
  has_news = not record.notes.leads.is_empty() or reading.parts != record.now.parts
  record.now = reading
  record.notes.leads = leads
  record.charges = none
  if is_overloaded(stress) {
    added = record.notes.added_stress(reading, material.strength)
    record.charges = Frozen.of(match record.notes.earlier_charges {
      some(earlier) => share_out(earlier.value, added, stress - 1.0)
      none => share_out([], added, stress - 1.0)
    })
  }

  has_news
}

fn Blame.find_leads(self, paths: Paths, id: Id, weight: F32, now: Reading) -> Leads {
  proved require @knows(paths, id)

  notes = @records[id].notes
  origin = @records[id].origin
  var leads = Leads.new()
  if notes.is_new { leads.add(origin, Force { load: weight }) }
  for lead in notes.direct { leads.add(lead.cause, lead.force) }
  if now.burden != notes.before.burden {
    cause = caused_by_player(paths.grid.cell(id), :burdened)
    leads.add(cause, Force { load: now.burden - notes.before.burden })
  }

  for side in Side.all {
    is_leaning = now.bears[Int(side)]
    if not is_leaning and not notes.before.bears[Int(side)] { continue }
    neighbor = paths.grid.neighbor(id, side) else continue
    other = @records[neighbor]
    if other.check != @check { continue }

    // The neighbor's old load may have come this way or gone another, and it passes on its leads.
    toward = opposite(side)
    before = other.notes.before
    if other.notes.diverter is some(cause) {
      gained = if is_leaning { other.now.pass(before.force, toward) } else { Force {} }
      leads.add(cause, gained.plus(before.pass(before.force, toward).reversed()))
    }

    // A block that replaces another takes over its load, which makes up for the other's removal.
    if notes.is_new { leads.add(origin, before.pass(before.force, toward)) }
    if not is_leaning { continue }
    for slot in other.notes.leads.slots {
      if slot is some(lead) { leads.add(lead.cause, other.now.pass(lead.force, toward)) }
    }
  }

  leads
}

// Returns the stress that each cause has added in this check, which may be negative.
fn Notes.added_stress(self, now: Reading, strength: F32) -> List<Charge> {
  var charges = List<Charge>()
  pliancy = F64(now.pliancy)
  for slot in @leads.slots {
    Lead { cause, force } = slot else continue
    add_charge(
      edit charges,
      cause,
      F64(force.load) / F64(strength) + now.leverage_of(force) * pliancy,
    )
  }

  leverage = @before.leverage_of(@before.force)
  if @diverter is some(cause) {
    add_charge(edit charges, cause, (now.leverage_of(@before.force) - leverage) * pliancy)
  }

  if @weakener is some(cause) {
    add_charge(edit charges, cause, leverage * (pliancy - F64(@before.pliancy)))
  }

  charges
}

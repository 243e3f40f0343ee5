// Works out what to blame for each overload, by the stress that each cause has added. A *cause*
// is an edit, a failure or a landing, and it gets from there to the blame in four stages.
//
// 1. As the building changes, the `note_` methods write *notes* on the blocks that are next to each
//    change, such as that rubble has landed on one, or that its support has gone.
// 2. When a block is weighed, `find_leads` turns its notes, and those of the blocks that lean on
//    it, into *leads* (leads.stet). A lead is the force that one cause has put on the block, or
//    taken off it. Each block passes its leads on with its load, so they get to blocks far from the
//    cause.
// 3. If the block is overloaded, `added_stress` works out the stress that each lead's force gives
//    it, and adds any that came of a longer path or a lost stiffener.
// 4. `share_out` (charges.stet) divides the overload into *charges*, among those causes and the
//    ones that were charged before. If the block fails, `overloader` names the largest.
//
// Notes and leads last for one check. Charges last for as long as the block is overloaded.
//
// Blame only ever compares a block with how it was at the last finished check. An edit may come in
// the middle of a check and have a block weighed again, and what was found the first time then
// leaves no trace.

import ./cause { Cause, caused_by_player }
import ./cell { Cell, Side, opposite }
import ./charges { Charge, add_charge, share_out }
import ./grid { Id, put_at }
import ./leads { Lead, Leads }
import ./material { Material, is_overloaded }
import ./paths { Paths }
import ./readings { Force, Reading }

// Few blocks are overloaded, so the others keep no list.
type Charges = Frozen<List<Charge>>?

// What has happened to a block in one check.
type Notes {
  // The block as it was when the last check finished.
  before: Reading = Reading {},
  earlier_charges: Charges = none,
  // Whether it has been placed or has landed since then.
  is_new: Bool = false,
  // The rubble that has landed on it, and the blocks that leaned on it and have gone.
  direct: List<Lead> = [],
  // What changed where its load goes.
  diverter: Cause? = none,
  // Whether that took one of its supports away. If so, no prop in the same check takes its place.
  is_cut: Bool = false,
  // What took away a block above or below it, which helped it to bear leverage.
  weakener: Cause? = none,
  // What has changed its load, once it has been weighed.
  leads: Leads = Leads.new(),
}

// All that blame knows of one block.
type BlockRecord {
  // The block as it was when it was last weighed.
  now: Reading = Reading {},
  // What put the block there.
  origin: Cause,
  // What its overload is charged to, largest first.
  charges: Charges = none,
  // The last check that the block had any part in. Its notes mean nothing in a later one.
  check: Size,
  notes: Notes,
}

pub type Blame { records: List<BlockRecord> = [], check: Size = 0 }

pub spec fn Blame.id_count(self) -> Size { @records.size }

// Whether that's a standing block, and it and its neighbors have records.
pub spec fn Blame.knows(self, paths: Paths, id: Id) -> Bool {
  paths.grid.has(id) and @id_count() == paths.grid.id_count()
}

pub fn Blame.new() -> Blame { Blame {} }

// Returns what to blame if a block fails by overload.
pub fn Blame.overloader(self, id: Id) -> Cause {
  proved require id < @id_count()

  // Only a block that isn't overloaded has no charges.
  record = @records[id]
  if record.charges is some(charges) and charges.first() is some(largest) { return largest.cause }
  record.origin
}

pub fn Blame.finish_check(edit self) { @check += 1 }

// Call this before noting any change to a block.
fn Blame.involve(edit self, id: Id) {
  proved require id < @id_count()

  edit record = @records[id]
  if record.check == @check { return }
  record.check = @check
  record.notes = Notes { before: record.now, earlier_charges: record.charges }
}

pub fn Blame.note_arrival(edit self, id: Id, cause: Cause) {
  proved require id <= @id_count()

  put_at(edit @records, id, BlockRecord {
    origin: cause,
    check: @check,
    notes: Notes { is_new: true },
  })
}

pub fn Blame.note_rubble(edit self, id: Id, cause: Cause, weight: F64) {
  proved require id < @id_count()

  @involve(id)
  @records[id].notes.direct.push(Lead { cause, force: Force { load: F32(weight) } })
}

pub fn Blame.note_cleared_rubble(edit self, id: Id) {
  proved require id < @id_count()

  @records[id].notes.direct.retain(lead => lead.force.load < 0.0)
}

// Call this when a block has been given a new reach.
pub fn Blame.note_new_reach(edit self, id: Id, cause: Cause) {
  proved require id < @id_count()

  @divert(id, cause)
}

// Call this when the neighbor on that side of a block has a new reach, or is about to crumble or
// go. It only matters if the block leans there, or did when it was last weighed.
pub fn Blame.note_neighbor_change(edit self, paths: Paths, id: Id, side: Side, cause: Cause) {
  proved require @knows(paths, id)

  if @records[id].now.leans(side) or paths.leans(id, side) { @divert(id, cause) }
}

// Call this just before a block becomes a heap, while it's still joined to its neighbors.
pub fn Blame.note_crumbling(edit self, paths: Paths, id: Id, cause: Cause) {
  proved require @knows(paths, id)

  @undermine_neighbors(paths, id, cause, is_gone: false)
  @divert(id, cause)
}

// Call this just before a block is removed or breaks.
pub fn Blame.note_removal(edit self, paths: Paths, id: Id, cause: Cause) {
  proved require @knows(paths, id)

  @undermine_neighbors(paths, id, cause, is_gone: true)
  @relieve_supports(paths, id, cause)
}

// Records that something may be sending a block's load another way.
fn Blame.divert(edit self, id: Id, cause: Cause) {
  proved require id < @id_count()

  @involve(id)
  edit notes = @records[id].notes

  // A search gives each block the same cause many times, and it's cheaper to compare than to copy.
  if notes.is_cut or notes.diverter?.failure == cause.failure { return }
  notes.diverter = cause
}

// Records that a block's neighbors have lost its support, and its help in bearing leverage. One
// that has come since the last finished check was no help to them then, so they've lost nothing.
fn Blame.undermine_neighbors(edit self, paths: Paths, id: Id, cause: Cause, is_gone: Bool) {
  proved require @knows(paths, id)

  @involve(id)
  if @records[id].notes.is_new { return }
  for side in Side.all {
    neighbor = paths.grid.neighbor(id, side) else continue
    @involve(neighbor)
    edit notes = @records[neighbor].notes
    if side is :below | :above and not paths.is_heap(id) { notes.weakener = cause }

    // A block that crumbles still holds the one on top.
    if notes.before.leans(opposite(side)) and (is_gone or side is not :above) {
      notes.diverter = cause
      notes.is_cut = true
    }
  }
}

// Credits a cause with taking a block's load off its supports, since it may be charged for sending
// that load round to them by another way.
fn Blame.relieve_supports(edit self, paths: Paths, id: Id, cause: Cause) {
  proved require @knows(paths, id)

  @involve(id)
  before = @records[id].notes.before
  for side in Side.all {
    support = paths.grid.neighbor(id, side) else continue
    if before.parts[Int(side)] == 0.0 { continue }
    @involve(support)
    force = before.passed(side).reversed()
    @records[support].notes.direct.push(Lead { cause, force })
  }
}

// Whether a new reading means that a block's supports have to be judged again, even if their loads
// are the same. Ask this before the block is judged.
pub fn Blame.unsettles_supports(self, id: Id, reading: Reading) -> Bool {
  proved require id < @id_count()

  record = @records[id]

  // An edit has come since the block was last judged in this check, so the leads that its supports
  // took from it may be out of date.
  has_passed_leads = record.check == @check and not record.notes.leads.is_empty()

  // It can lean on different blocks and still pass the same share for each unit of their strength,
  // and those blocks have yet to be given its leads.
  has_new_parts = reading.parts != record.now.parts
  has_passed_leads or has_new_parts
}

// Finds a block's leads and charges. Call this when it has been weighed, after all that lean on it.
pub fn Blame.judge(
  edit self,
  paths: Paths,
  id: Id,
  material: Material,
  reading: Reading,
  stress: F64,
) {
  proved require @knows(paths, id)

  @involve(id)
  leads = @find_leads(paths, id, material.weight, reading)
  edit record = @records[id]
  record.now = reading
  record.notes.leads = leads
  record.charges = none
  if is_overloaded(stress) { record.charge(stress - 1.0, material.strength) }
}

// Leads only has room for a few, so the order in which they're added can decide which are kept.
fn Blame.find_leads(self, paths: Paths, id: Id, weight: F32, now: Reading) -> Leads {
  proved require @knows(paths, id)

  record = @records[id]
  var leads = Leads.new()
  record.add_own_leads(edit leads, paths.grid.cell(id), weight, now.burden)
  for side in Side.all {
    is_leaning = now.bears[Int(side)]
    if not is_leaning and not record.notes.before.bears[Int(side)] { continue }
    neighbor = @records[paths.grid.neighbor(id, side) else continue]
    if neighbor.check != @check { continue }

    toward = opposite(side)
    neighbor.add_diverted_load(edit leads, toward, is_leaning)

    // A block that replaces another takes over its load, which makes up for the other's removal.
    if record.notes.is_new {
      leads.add(record.origin, neighbor.notes.before.passed(toward))
    }

    if is_leaning { neighbor.pass_leads(edit leads, toward) }
  }

  leads
}

// Adds what has happened at the block itself: its arrival, its rubble, the blocks that have gone
// from it, and its burden.
fn BlockRecord.add_own_leads(self, edit leads: Leads, cell: Cell, weight: F32, burden: F32) {
  if @notes.is_new { leads.add(@origin, Force { load: weight }) }
  for lead in @notes.direct { leads.add(lead.cause, lead.force) }
  if burden != @notes.before.burden {
    leads.add(caused_by_player(cell, :burdened), Force { load: burden - @notes.before.burden })
  }
}

// If something has changed where this block's old load goes, adds how much more or less of it goes
// to that side.
fn BlockRecord.add_diverted_load(self, edit leads: Leads, side: Side, is_leaning: Bool) {
  cause = @notes.diverter else return
  gained = if is_leaning { @now.pass(@notes.before.force, side) } else { Force {} }
  leads.add(cause, gained.plus(@notes.before.passed(side).reversed()))
}

// Adds the part of each of this block's leads that goes to that side.
fn BlockRecord.pass_leads(self, edit leads: Leads, side: Side) {
  for slot in @notes.leads.slots {
    if slot is some(lead) { leads.add(lead.cause, @now.pass(lead.force, side)) }
  }
}

// Divides the stress by which the block is over its limit among the causes.
fn BlockRecord.charge(edit self, overload: F64, strength: F32) {
  added = @notes.added_stress(@now, strength)
  @charges = Frozen.of(match @notes.earlier_charges {
    some(earlier) => share_out(earlier.value, added, overload)
    none => share_out([], added, overload)
  })
}

// Returns the stress that each cause has added in this check, which may be negative.
fn Notes.added_stress(self, now: Reading, strength: F32) -> List<Charge> {
  var charges = List<Charge>()
  pliancy = F64(now.pliancy)
  for slot in @leads.slots {
    Lead { cause, force } = slot else continue
    stress = F64(force.load) / F64(strength) + now.leverage_of(force) * pliancy
    add_charge(edit charges, cause, stress)
  }

  // The load that it already had may now go sideways, or bend a block that has lost a stiffener.
  leverage = @before.leverage_of(@before.force)
  if @diverter is some(cause) {
    add_charge(edit charges, cause, (now.leverage_of(@before.force) - leverage) * pliancy)
  }

  if @weakener is some(cause) {
    add_charge(edit charges, cause, leverage * (pliancy - F64(@before.pliancy)))
  }

  charges
}

// Warns of overloaded blocks, cracks them a little in each round, and says when one may break.

import ./cell { Cell }
import ./events { Event }
import ./grid { Grid, Id, put_at }
import ./loads { Loads }
import ./material { is_overloaded, snap_to_limit }
import ./worklists { Agenda, Queue }

type Wear {
  // This runs from 0 to 1, and never heals.
  damage: F64 = 0,
  // The round in which the block's warning began, if it's overloaded.
  warned_at: Size? = none,
}

pub type Cracks {
  pub readonly warning_rounds: u32,
  pub readonly round: Size = 0,
  wear: List<Wear> = [],
  // Every block that's warning, and some that have stopped.
  groaning: Queue = Queue.new(),
  // How many of those haven't been cracked in this round.
  groaning_left: Size = 0,
  // Blocks that were ready to break when they were last cracked, the most stressed first. One whose
  // stress has dropped since keeps its place until it comes up.
  ripe: Agenda = Agenda.new(),
}
  claim @groaning_left <= @groaning.size() and @groaning.id_limit() <= @id_count()
  claim every id: Id {
    if @ripe.has(id) { id < @id_count() }
  }

pub spec fn Cracks.id_count(self) -> Size { @wear.size }

// Whether the blocks that are warning are all overloaded.
pub spec fn Cracks.matches(self, loads: Loads) -> Bool {
  @id_count() == loads.id_count() and every id: Id {
    if @warned_at(id) is not none { is_overloaded(loads.stress(id)) }
  }
}

pub fn Cracks.new(warning_rounds: u32) -> Cracks { Cracks { warning_rounds } }

pub fn Cracks.damage(self, id: Id) -> F64 {
  proved require id < @id_count()

  @wear[id].damage
}

pub fn Cracks.is_warning(self, id: Id) -> Bool {
  proved require id < @id_count()

  @wear[id].warned_at is not none
}

pub spec fn Cracks.warned_at(self, id: Id) -> Size? { (try @wear.get(id)).warned_at }

pub fn Cracks.is_quiet(self) -> Bool { @groaning.is_empty() }

pub fn Cracks.has_block_to_crack(self) -> Bool { @groaning_left > 0 }

pub fn Cracks.has_block_to_break(self) -> Bool { not @ripe.is_empty() }

// Call this when a block comes, when it crumbles, and when it goes.
pub fn Cracks.reset(edit self, id: Id) {
  proved require id <= @id_count()

  put_at(edit @wear, id, Wear {})
}

pub fn Cracks.begin_round(edit self) {
  @round += 1
  @groaning_left = @groaning.size()
}

// Brings a block's warning, and its turn to break, in line with its new stress.
pub fn Cracks.observe(edit self, id: Id, cell: Cell, stress: F64, edit events: List<Event>) {
  proved require id < @id_count()

  if @ripe.has(id) and is_overloaded(stress) { @ripe.add(id, cell, turn_to_break(stress)) }
  if is_overloaded(stress) == @is_warning(id) { return }
  if is_overloaded(stress) {
    @wear[id].warned_at = @round
    @groaning.add(id)
    events.push(:warned(cell))
  } else {
    @wear[id].warned_at = none
    events.push(:eased(cell))
  }
}

// Takes one step, and returns a block to crack in this round, if it finds one.
pub fn Cracks.next_to_crack(edit self) -> Id? {
  proved require @has_block_to_crack()

  @groaning_left -= 1
  id = @groaning.pop() else never
  start = try @wear[id].warned_at
  @groaning.add(id)

  // A warning that's new in this round may have taken over an earlier one's place in the queue.
  if start < @round { id } else { none }
}

pub fn Cracks.crack(edit self, id: Id, cell: Cell, stress: F64, endurance: F64) {
  proved require id < @id_count() and is_overloaded(stress)

  @wear[id].damage = min(snap_to_limit(@damage(id) + stress / endurance), 1.0)
  if @may_break(id) { @ripe.add(id, cell, turn_to_break(stress)) }
}

// Positive floats are in the same order as their bits.
fn turn_to_break(stress: F64) -> Int {
  proved require is_overloaded(stress)

  -Int(stress.bits())
}

// Takes one step, and returns a block that breaks now, if it finds one. An earlier break in this
// round may have eased one that was ready, or left it less stressed than another.
pub fn Cracks.next_to_break(edit self, grid: Grid, loads: Loads) -> Id? {
  proved require @matches(loads) and @id_count() == grid.id_count()
  claim if result is some(id) {
    @warned_at(id) is some(start) and @round - start >= @warning_rounds
  }

  (id, listed_turn) = try @ripe.pop()
  if not @may_break(id) { return none }

  turn = turn_to_break(loads.bearing(id).stress)
  if turn == listed_turn { return id }
  @ripe.add(id, grid.cell(id), turn)
  none
}

fn Cracks.may_break(self, id: Id) -> Bool {
  proved require id < @id_count()

  @damage(id) >= 1.0 and @wear[id].warned_at is some(start) and @round - start >= @warning_rounds
}

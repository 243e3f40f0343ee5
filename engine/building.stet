// All that's known about the standing blocks, kept in step as they come and go.
//
// Each change is passed to the parts that it concerns. `paths` finds the ways to the ground,
// `loads` lists the blocks to weigh again and weighs them, `cracks` warns and breaks, and `blame`
// takes notes of why. None of the other three knows of blame.

import ./blame { Blame }
import ./cause { Cause, caused_by }
import ./cell { Cell, Side, opposite, touches }
import ./cracks { Cracks }
import ./events { Contents, Event, Failure, Level, Reason, crushed_cell, follow_all }
import ./grid { Id }
import ./loads { Loads }
import ./material { Material, MaterialId, is_overloaded }
import ./paths { Paths }
import ./readings { Reading }
import ./sky { Outcome, Piece }

pub type Building {
  pub readonly paths: Paths = Paths.new(),
  pub readonly loads: Loads,
  pub readonly cracks: Cracks,
  blame: Blame = Blame.new(),
}
  claim @paths.is_sound()
  claim every id: Id {
    if @paths.grid.has(id) { @paths.grid.cell(id).y >= 0 }
  }
  claim @loads.id_count() == @paths.grid.id_count() and @cracks.matches(@loads)
  claim @blame.id_count() == @loads.id_count()
  // The paths end only at the bottom of the world, and at blocks that the game says are ground.
  claim every id: Id {
    if @paths.grid.has(id) {
      @paths.has_root(id) == (@paths.grid.cell(id).y == 0 or @loads.material(id).is_ground)
    }
  }
  claim every id: Id {
    if @cracks.warned_at(id) is not none { @paths.grid.has(id) }
  }
  // A heap is of a heaping material, and has no stress or cracks.
  claim every id: Id {
    if @paths.grid.has(id) and @paths.is_known_heap(id) {
      @loads.material(id).makes_heaps() and @loads.stress(id) == 0.0 and @cracks.damage(id) == 0.0
    }
  }
  // Every block that's overloaded is warning.
  claim every id: Id {
    if @paths.grid.has(id) and is_overloaded(@loads.stress(id)) {
      @cracks.warned_at(id) is not none
    }
  }

// Returns the round in which a cell's block began its warning, if it's giving one.
pub spec fn Building.warned_at(self, cell: Cell) -> Size? { @cracks.warned_at(try @find(cell)) }

// Whether the work that led here from `before`, within one round, was fair to the player. It added
// to the `earlier` events to make `events`.
pub spec fn Building.is_fair(self, before: Building, events: [Event], earlier: [Event]) -> Bool {
  earlier.is_prefix_of(events)
    and @cracks.round == before.cracks.round
    and @cracks.warning_rounds == before.cracks.warning_rounds
    // A warning's time only starts when the game is told of it.
    and (every cell: Cell {
      if @warned_at(cell) is some(start) {
        before.warned_at(cell) == start
          or (start == @cracks.round
            and any at in earlier.size..events.size { events[at] == :warned(cell) })
      }
    })
    // A block only breaks or crumbles by overload when that time is up.
    and (every at in earlier.size..events.size {
      if crushed_cell(events[at]) is some(cell) {
        before.warned_at(cell) is some(start) and @cracks.round - start >= @cracks.warning_rounds
      }
    })
}

pub spec fn Building.contents(self, cell: Cell) -> Contents {
  id = @find(cell) else return :nothing
  if @paths.is_known_heap(id) { :heap } else { :solid }
}

// Whether a block is on the ground or on another block, or else is solid, and is part of the ground
// or touches another solid block.
pub spec fn Building.is_borne(self, cell: Cell) -> Bool {
  cell.y == 0
    or (cell.beside(:below) is some(below) and @contents(below) is not :nothing)
    or (@contents(cell) is :solid
      and ((@find(cell) is some(id) and @paths.has_root(id))
        or any next: Cell { touches(cell, next) and @contents(next) is :solid }))
}

// Whether a game whose picture matched `before`, once it had followed the `earlier` events, is in
// step again when it has followed the rest.
pub spec fn Building.is_told(self, before: Building, events: [Event], earlier: [Event]) -> Bool {
  earlier.is_prefix_of(events) and every cell: Cell, start: Contents {
    if follow_all(earlier, cell, start) == before.contents(cell) {
      follow_all(events, cell, start) == @contents(cell)
    }
  }
}

// Whether the only change since `before` is that a heap has filled this cell, which was empty.
pub spec fn Building.has_new_heap(self, before: Building, filled: Cell) -> Bool {
  before.contents(filled) is :nothing and every cell: Cell {
    @contents(cell) == if cell == filled { :heap } else { before.contents(cell) }
  }
}

pub fn Building.new(materials: [Material], warning_rounds: u32) -> Building {
  Building { loads: Loads.new(materials), cracks: Cracks.new(warning_rounds) }
}

pub fn Building.block_count(self) -> Size { @paths.grid.block_count() }

pub fn Building.find(self, cell: Cell) -> Id? { @paths.grid.find(cell) }

// Adds a block in an empty cell.
pub fn Building.add(
  edit self,
  cell: Cell,
  material: MaterialId,
  is_heap: Bool,
  cause: Cause,
) -> Id {
  proved require @find(cell) is none and cell.y >= 0 and material < @loads.materials.size
  proved require not is_heap or @loads.materials[material].makes_heaps()
  claim @block_count() == old @block_count() + 1

  id = @paths.add(cell, @loads.materials[material].is_ground, is_heap, cause)
  @loads.add(id, material)
  @blame.note_arrival(id, cause)
  @cracks.reset(id)
  id
}

// Takes away a block that the player has removed, or that has broken.
pub fn Building.remove(edit self, id: Id, cause: Cause) {
  proved require @paths.grid.has(id)
  claim @block_count() == old @block_count() - 1
  claim @is_fair(old self, [], [])

  @blame.note_removal(@paths, id, cause)
  @take_out(id, cause)
}

// Empties a block's cell, however the block went.
fn Building.take_out(edit self, id: Id, cause: Cause) {
  proved require @paths.grid.has(id)
  claim @block_count() == old @block_count() - 1
  claim @is_fair(old self, [], [])

  @disturb_neighbors(id, cause)
  @paths.remove(id, cause)
  @cracks.reset(id)
}

// Call this when a block has a new reach, or is about to crumble or go. Blame and loads share the
// one pass, since a pass for each makes digging in a large world measurably slower.
inline fn Building.disturb_neighbors(edit self, id: Id, cause: Cause) {
  proved require @paths.grid.has(id)

  for side in Side.all {
    neighbor = @paths.joined_neighbor(id, side) else continue
    @blame.note_neighbor_change(@paths, neighbor, opposite(side), cause)
    @loads.schedule(@paths, neighbor)
  }
}

// Takes away a block that has come loose, and returns it with its rubble.
pub fn Building.loosen(edit self, id: Id) -> Piece {
  // **Nothing falls that's still attached.** This is the only way for a block to start falling.
  proved require @paths.grid.has(id) and not @paths.is_connected(@paths.grid.cell(id))
  claim @block_count() == old @block_count() - 1
  claim @is_fair(old self, [], [])

  // A burden adds nothing to the weight that falls.
  claim identical(
    result.weight,
    F64(old @loads.material(id).weight) + old @loads.bearing(id).rubble,
  )

  origin = @paths.grid.cell(id)
  piece = Piece { origin, material: @loads.bearing(id).material, weight: @loads.weight(id) }

  // Unlike a block that's removed, it holds nothing up, so there's no removal for blame to note.
  @take_out(id, @paths.cause(id))
  piece
}

fn Building.add_rubble(edit self, id: Id, weight: F64, cause: Cause) {
  proved require @paths.grid.has(id)

  @loads.add_rubble(@paths, id, weight)
  @blame.note_rubble(id, cause, weight)
}

pub fn Building.clear_rubble(edit self, id: Id) {
  proved require @paths.grid.has(id)

  @loads.clear_rubble(@paths, id)
  @blame.note_cleared_rubble(id)
}

pub fn Building.set_burden(edit self, id: Id, weight: F32) {
  proved require @paths.grid.has(id)

  @loads.set_burden(@paths, id, weight)
}

// Lets a falling piece enter a cell. A block there breaks at once if the blow overloads it. If it
// holds, it has to carry the piece from then on, as a heap or as rubble.
pub fn Building.strike(
  edit self,
  cell: Cell,
  piece: Piece,
  cause: Cause,
  impact: F64,
  edit events: List<Event>,
) -> Outcome {
  proved require -1 <= cell.y < i32.max_value() and piece.material < @loads.materials.size
  claim @block_count()
    == old @block_count() - Int(result is :broke_through(_)) + Int(result is :heaped)
  claim @is_fair(old self, events, old events)

  // A smashed block's burden adds nothing to the weight that falls on.
  claim if result is :broke_through(gained) {
    old @find(cell) is some(struck)
      and identical(
        gained,
        F64((old @loads).material(struck).weight) + (old @loads).bearing(struck).rubble,
      )
  }

  // It's the sky that reports a heap.
  claim if result is :heaped {
    identical(events, old events) and @has_new_heap(old self, Cell { ..cell, y: cell.y + 1 })
  } else {
    @is_told(old self, events, old events)
  }

  if cell.y < 0 { return @land_on(cell, piece, cause) }
  id = @find(cell) else return :clear
  force = piece.weight * (1.0 + impact * F64(piece.run_up))
  is_unbreakable = @loads.material(id).is_ground or @paths.is_heap(id)
  if is_unbreakable or not is_overloaded(@loads.stress_under_blow(id, force)) {
    outcome = @land_on(cell, piece, cause)
    if outcome is :shattered { @add_rubble(id, piece.weight, cause) }
    return outcome
  }

  weight = @loads.weight(id)
  @break_block(id, :struck, cause, edit events)
  :broke_through(weight)
}

// Makes a heap of a piece that was stopped at `floor`, if it's of heaping material and has room.
fn Building.land_on(edit self, floor: Cell, piece: Piece, cause: Cause) -> Outcome {
  proved require -1 <= floor.y < i32.max_value() and piece.material < @loads.materials.size

  cell = Cell { ..floor, y: floor.y + 1 }
  material = @loads.materials[piece.material]
  if not material.makes_heaps() or @find(cell) is not none { return :shattered }
  id = @add(cell, piece.material, is_heap: true, cause: cause)
  @add_rubble(id, piece.weight - F64(material.weight), cause)
  :heaped
}

pub fn Building.begin_round(edit self) { @cracks.begin_round() }

pub fn Building.search(edit self) {
  id = @paths.search() else return
  cause = @paths.cause(id)
  @blame.note_new_reach(id, cause)
  @loads.schedule(@paths, id)
  @disturb_neighbors(id, cause)
}

pub fn Building.sift_stray(edit self) { @paths.sift_stray() }

pub fn Building.find_loose(edit self) -> Id? { @paths.find_loose() }

pub fn Building.weigh(edit self, edit events: List<Event>) {
  claim @is_fair(old self, events, old events)
  claim @is_told(old self, events, old events)

  if @loads.next_to_weigh(@paths) is some(id) { @weigh_block(id, edit events) }

  // Weighing is the last part of a check.
  if not @loads.is_weighing() { @blame.finish_check() }
}

fn Building.weigh_block(edit self, id: Id, edit events: List<Event>) {
  proved require @paths.grid.has(id) and @paths.known_reach(id) is not none
  claim @is_fair(old self, events, old events)
  claim @is_told(old self, events, old events)

  stress_before = @loads.bearing(id).stress
  weighing = @loads.weigh(@paths, id)
  has_new_share = @loads.update(@paths, id, weighing)
  stress = @loads.bearing(id).stress

  reading = Reading.of(weighing, @loads.bearing(id).burden)
  is_unsettling = @blame.unsettles_supports(id, reading)
  @blame.judge(@paths, id, @loads.material(id), reading, stress)
  if has_new_share or is_unsettling { @loads.schedule_supports(@paths, id) }

  if stress == stress_before { return }
  cell = @paths.grid.cell(id)
  events.push(:stressed(Level { cell, level: stress }))
  @cracks.observe(id, cell, stress, edit events)
}

pub fn Building.crack(edit self, edit events: List<Event>) {
  proved require @cracks.has_block_to_crack()
  claim @is_fair(old self, events, old events)
  claim @is_told(old self, events, old events)

  id = @cracks.next_to_crack() else return
  cell = @paths.grid.cell(id)
  @cracks.crack(id, cell, @loads.bearing(id).stress, @loads.material(id).endurance)
  events.push(:cracked(Level { cell, level: @cracks.damage(id) }))
}

// Takes one step, and returns whether it turned a block to rubble.
pub fn Building.break_next(edit self, edit events: List<Event>) -> Bool {
  claim @block_count() == old @block_count() - Int(result)
  claim @is_fair(old self, events, old events)
  claim @is_told(old self, events, old events)

  id = @cracks.next_to_break(@paths.grid, @loads) else return false
  cause = @blame.overloader(id)
  if @loads.material(id).makes_heaps() {
    @crumble(id, cause, edit events)
    return false
  }

  @break_block(id, :overloaded, cause, edit events)
  true
}

fn Building.crumble(edit self, id: Id, cause: Cause, edit events: List<Event>) {
  proved require @paths.grid.has(id) and @loads.material(id).makes_heaps()

  cell = @paths.grid.cell(id)
  events.push(:crumbled(cell))
  crumbling = caused_by(cause, Failure { cell, reason: :overloaded })
  @blame.note_crumbling(@paths, id, crumbling)
  @loads.schedule(@paths, id)
  @disturb_neighbors(id, crumbling)
  @loads.clear_stress(id)
  @paths.crumble(id, crumbling)
  @cracks.reset(id)
}

fn Building.break_block(edit self, id: Id, reason: Reason, cause: Cause, edit events: List<Event>) {
  proved require @paths.grid.has(id) and reason is :overloaded | :struck

  failure = Failure { cell: @paths.grid.cell(id), reason }
  events.push(:broke(failure))
  @remove(id, caused_by(cause, failure))
}

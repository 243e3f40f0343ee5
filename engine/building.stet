// All that's known about the standing blocks, kept in step as they come and go.

import ./cell { Cell }
import ./cracks { Cracks, is_overloaded }
import ./events { Event, Failure, Level }
import ./grid { Id }
import ./loads { Loads }
import ./material { Material, MaterialId }
import ./paths { Paths }
import ./sky { Outcome, Piece }

pub type Building {
  pub readonly paths: Paths = Paths.new(),
  pub readonly loads: Loads,
  pub readonly cracks: Cracks,
}

pub fn Building.new(materials: [Material], warning_rounds: u32) -> Building {
  Building { loads: Loads.new(materials), cracks: Cracks.new(warning_rounds) }
}

pub fn Building.block_count(self) -> Size { @paths.grid.block_count() }

pub fn Building.find(self, cell: Cell) -> Id? { @paths.grid.find(cell) }

// Adds a block in an empty cell.
pub fn Building.add(edit self, cell: Cell, material: MaterialId) {
  id = @paths.add(cell, @loads.materials[material].is_ground)
  @loads.add(id, material)
  @cracks.reset(id)
}

pub fn Building.remove(edit self, id: Id) {
  @loads.mark_neighbors(@paths, id)
  @paths.remove(id)
  @cracks.reset(id)
}

// Removes a block, and returns it with its rubble.
pub fn Building.loosen(edit self, id: Id) -> Piece {
  origin = @paths.grid.cell(id)
  piece = Piece { origin, material: @loads.bearing(id).material, weight: @loads.weight(id) }
  @remove(id)
  piece
}

pub fn Building.clear_rubble(edit self, id: Id) { @loads.set_rubble(@paths, id, 0) }

// Lets a falling piece enter a cell. A block there breaks at once if the blow overloads it. If it
// holds, it has to carry the piece's rubble from then on.
pub fn Building.strike(
  edit self,
  cell: Cell,
  piece: Piece,
  impact: F64,
  edit events: List<Event>,
) -> Outcome {
  if cell.y < 0 { return :stopped }
  id = @find(cell) else return :clear
  force = piece.weight * (1.0 + impact * F64(piece.run_up))
  if @loads.material(id).is_ground or not is_overloaded(@loads.stress_under_blow(id, force)) {
    @loads.set_rubble(@paths, id, @loads.bearing(id).rubble + piece.weight)
    return :stopped
  }

  weight = @loads.weight(id)
  events.push(:broke(Failure { cell, reason: :struck }))
  @remove(id)
  :broke_through(weight)
}

pub fn Building.begin_round(edit self) { @cracks.begin_round() }

pub fn Building.search(edit self) {
  id = @paths.search() else return
  @loads.mark(@paths, id)
  @loads.mark_neighbors(@paths, id)
}

pub fn Building.find_loose(edit self) -> Id? { @paths.find_loose() }

pub fn Building.weigh(edit self, edit events: List<Event>) {
  id = @loads.weigh_next(@paths) else return
  cell = @paths.grid.cell(id)
  stress = @loads.bearing(id).stress
  events.push(:stressed(Level { cell, level: stress }))
  @cracks.observe(id, cell, stress, edit events)
}

pub fn Building.crack(edit self, edit events: List<Event>) {
  id = @cracks.next_to_crack() else return
  @cracks.crack(id, @loads.bearing(id).stress, @loads.material(id).endurance)
  events.push(:cracked(Level { cell: @paths.grid.cell(id), level: @cracks.damage(id) }))
}

// Takes one step, and returns whether it broke a block.
pub fn Building.break_next(edit self, edit events: List<Event>) -> Bool {
  id = @cracks.next_to_break() else return false
  events.push(:broke(Failure { cell: @paths.grid.cell(id), reason: :overloaded }))
  @remove(id)
  true
}

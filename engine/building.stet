// All that's known about the standing blocks, kept in step as they come and go.

import ./cell { Cell }
import ./events { Event, Level }
import ./grid { Id }
import ./loads { Loads }
import ./material { Material, MaterialId }
import ./paths { Paths }

pub type Building { pub readonly paths: Paths = Paths.new(), pub readonly loads: Loads }

pub fn Building.new(materials: [Material]) -> Building { Building { loads: Loads.new(materials) } }

pub fn Building.block_count(self) -> Size { @paths.grid.block_count() }

pub fn Building.find(self, cell: Cell) -> Id? { @paths.grid.find(cell) }

// Adds a block in an empty cell.
pub fn Building.add(edit self, cell: Cell, material: MaterialId) {
  id = @paths.add(cell, @loads.materials[material].is_ground)
  @loads.add(id, material)
}

pub fn Building.remove(edit self, id: Id) {
  @loads.mark_neighbors(@paths, id)
  @paths.remove(id)
}

pub fn Building.search(edit self) {
  id = @paths.search() else return
  @loads.mark(@paths, id)
  @loads.mark_neighbors(@paths, id)
}

pub fn Building.find_loose(edit self) -> Id? { @paths.find_loose() }

pub fn Building.weigh(edit self, edit events: List<Event>) {
  id = @loads.weigh_next(@paths) else return
  events.push(:stressed(Level { cell: @paths.grid.cell(id), level: @loads.bearing(id).stress }))
}

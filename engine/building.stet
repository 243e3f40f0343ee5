// All that's known about the standing blocks, kept in step as they come and go.

import ./cell { Cell }
import ./grid { Id, put_at }
import ./material { Material, MaterialId }
import ./paths { Paths }

pub type Building {
  pub readonly materials: List<Material>,
  pub readonly paths: Paths = Paths.new(),
  made_of: List<MaterialId> = [],
}

pub fn Building.new(materials: [Material]) -> Building { Building { materials } }

pub fn Building.block_count(self) -> Size { @paths.grid.block_count() }

pub fn Building.find(self, cell: Cell) -> Id? { @paths.grid.find(cell) }

// Adds a block in an empty cell.
pub fn Building.add(edit self, cell: Cell, material: MaterialId) {
  id = @paths.add(cell, @materials[material].is_ground)
  put_at(edit @made_of, id, material)
}

pub fn Building.remove(edit self, id: Id) { @paths.remove(id) }

pub fn Building.search(edit self) { _ = @paths.search() }

pub fn Building.find_loose(edit self) -> Id? { @paths.find_loose() }

// Passes weight through a player's block building, and brings down what can't hold.

import ./engine/cell { Cell }
import ./engine/grid { Grid, put_at }
import ./engine/material { Material, MaterialId }

// Why a world couldn't be made.
pub type SetupError =
  // The material at this position has a number that's negative or not finite, or a strength or an
  // endurance of 0.
  | bad_material(Size)

// Why an edit was refused. A refused edit changes nothing.
pub type EditError = unknown_material | underground | occupied | no_block

// Where all the blocks are. The last three add up to the first.
pub data Census { placed: Size, standing: Size, falling: Size, rubble: Size }

pub type World {
  materials: List<Material>,
  grid: Grid = Grid.new(),
  made_of: List<MaterialId> = [],
  placed: Size = 0,
  rubble: Size = 0,
}

// Makes an empty world. A block's material is given by its position in `materials`.
export fn World.new(materials: [Material]) -> World fails SetupError {
  if materials.find_where(material => not material.is_valid()) is some(at) {
    fail :bad_material(at)
  }

  World { materials }
}

// Adds a block.
export fn World.place(edit self, cell: Cell, material: MaterialId) fails EditError {
  if material >= @materials.size { fail :unknown_material }
  if cell.y < 0 { fail :underground }
  if @grid.find(cell) is not none { fail :occupied }

  put_at(edit @made_of, @grid.add(cell), material)
  @placed += 1
}

// Removes a standing block, which is then counted as rubble.
export fn World.remove(edit self, cell: Cell) fails EditError {
  id = @grid.find(cell) else fail :no_block
  @grid.remove(id)
  @rubble += 1
}

export fn World.census(self) -> Census {
  Census { placed: @placed, standing: @grid.block_count(), falling: 0, rubble: @rubble }
}

// A slow model of the building, which works everything out from nothing, as README.md describes it.
// It calls none of the library's code.

import /engine/cell { Cell }
import /engine/material { Material }

pub data PlainBlock { material: Material, rubble: F64, burden: F64, is_heap: Bool }

pub data Strain {
  load: F64,
  leverage: F64 = 0,
  stress: F64 = 0,
  // The stress that a blow adds, for each unit of its force.
  fragility: F64 = 0,
}

pub fn around(cell: Cell) -> [Cell; 6] {
  [
    Cell { ..cell, x: cell.x - 1 },
    Cell { ..cell, x: cell.x + 1 },
    Cell { ..cell, y: cell.y - 1 },
    Cell { ..cell, y: cell.y + 1 },
    Cell { ..cell, z: cell.z - 1 },
    Cell { ..cell, z: cell.z + 1 },
  ]
}

// Of blocks that tie, the one with the least of these goes first.
pub fn place_in_line(cell: Cell) -> (i32, i32, i32) { (cell.y, cell.z, cell.x) }

// A stress or a level of cracks that's within one part in 2^22 of its limit is at that limit.
pub fn rounded(level: F64) -> F64 {
  if (level - 1.0).abs() * F64(1 << 22) > 1.0 { level } else { 1.0 }
}

// Returns the blocks that could hold this one up. A heap is held only by the block directly beneath
// it, and holds only the block directly on top of it.
pub fn holders(cell: Cell, blocks: Map<Cell, PlainBlock>) -> List<Cell> {
  around(cell).filter(next => {
    blocks.has(next)
      and (next.y < cell.y or (not blocks[cell].is_heap and not blocks[next].is_heap))
  })
}

fn step_cost(from: Cell, to: Cell) -> Int { Int(to.y >= from.y) }

// Returns the fewest sideways and hanging steps from each block to the ground, if it has a path.
pub fn reaches(blocks: Map<Cell, PlainBlock>) -> Map<Cell, Int> {
  var found = Map<Cell, Int>(), has_changed = true
  for cell, block in blocks {
    if cell.y == 0 or block.material.is_ground { found[cell] = 0 }
  }

  while has_changed {
    has_changed = false
    for cell, _ in blocks {
      for next in holders(cell, blocks) {
        reach = (found.get(next) else continue) + step_cost(cell, next)
        if found.get(cell) is some(known) and known <= reach { continue }
        found[cell] = reach
        has_changed = true
      }
    }
  }

  found
}

pub fn supports_of(cell: Cell, blocks: Map<Cell, PlainBlock>, reach: Map<Cell, Int>) -> List<Cell> {
  holders(cell, blocks)
    .filter(next => reach.has(next) and reach[next] + step_cost(cell, next) == reach[cell])
}

// Returns the fewest sideways steps on any of the paths that each block's weight takes.
fn overhangs(blocks: Map<Cell, PlainBlock>, reach: Map<Cell, Int>) -> Map<Cell, Int> {
  var found = Map<Cell, Int>()
  for cell in reach.keys().sorted_by(cell => (reach[cell], cell.y)) {
    ways = supports_of(cell, blocks, reach).map(next => found[next] + Int(next.y == cell.y))
    found[cell] = ways.min() else 0
  }

  found
}

// Every block has to have a path to the ground.
pub fn strains(blocks: Map<Cell, PlainBlock>) -> Map<Cell, Strain> {
  reach = reaches(blocks)
  overhang = overhangs(blocks, reach)
  var result = Map<Cell, Strain>()
  for cell, block in blocks {
    result[cell] = Strain { load: F64(block.material.weight) + block.rubble + block.burden }
  }

  for cell in blocks.keys().sorted_by(cell => (-reach[cell], -cell.y)) {
    material = blocks[cell].material
    if material.is_ground { continue }

    supports = supports_of(cell, blocks, reach)
    total = supports.sum(next => F64(blocks[next].material.strength))
    Strain { load, leverage, .. } = result[cell]
    var bending = 0.0
    for next in supports {
      part = F64(blocks[next].material.strength) / total
      passed = if reach[cell] == 0 {
        0.0
      } else {
        part * (leverage + if next.y == cell.y { load } else { 0.0 })
      }

      result[next].load += part * load
      result[next].leverage += passed
      bending += passed
    }

    if blocks[cell].is_heap { continue }

    depth =
      F64(1 + around(cell).count(next => next.y != cell.y and blocks.get(next)?.is_heap == false))
    stiffness = F64(material.bending_strength) * depth * depth
    result[cell].stress = rounded(load / F64(material.strength) + bending / stiffness)
    result[cell].fragility = 1.0 / F64(material.strength) + F64(overhang[cell]) / stiffness
  }

  result
}

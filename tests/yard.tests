// The yard's materials and scenes, which use the default settings. helpers.tests has the materials
// that fail faster.

import ./helpers { at, chains, settle, stories }
import /engine/cell { Cell }
import /engine/material { Material, MaterialId }
import /roof { World, default_settings }

pub const plank: MaterialId = 0
pub const rock: MaterialId = 1

// This is like a plank, but weighs 5.
pub const heavy_plank: MaterialId = 2

// This is like rock, with a strength of 5.
pub const chalk: MaterialId = 3

// This is like a plank, but is part of the ground.
pub const fixed_plank: MaterialId = 4

pub const usual_allowance: u32 = 5000

// Rock and chalk heap, unless a test says otherwise.
pub fn empty_yard(is_heaping: Bool = true) -> World {
  wood = Material { weight: 1, strength: 200, bending_strength: 24, endurance: 150 }
  stone = Material { weight: 2, strength: 600, bending_strength: 40, endurance: 100, is_heaping }
  materials = [
    wood,
    stone,
    Material { ..wood, weight: 5 },
    Material { ..stone, strength: 5 },
    Material { ..wood, is_ground: true },
  ]

  World.new(materials, default_settings())
}

// Returns a world at rest, with planks in these cells.
pub fn yard(planks: [Cell]) -> World {
  var world = empty_yard()
  for cell in planks { world.place(cell, plank) }
  _ = settle(edit world, usual_allowance)
  world
}

// Planks at (0, 0) and from (0, 1) to (length, 1), at rest.
pub fn shelf(length: Int) -> World { yard([at(0, 0)] + List.filled_by(length + 1, x => at(x, 1))) }

// The shelf that most tests of blame use. The stress at its root, (1, 1), is 0.265.
pub fn jetty() -> World { shelf(3) }

// Lets some time pass, in which nothing may come loose.
pub fn pass_ticks(edit world: World, count: Int) {
  for _ in 0..count { expect chains(world.tick(usual_allowance).events).is_empty() }
}

// Lets the world come to rest, and returns its chains.
pub fn outcome(edit world: World) -> List<Text> { stories(settle(edit world, usual_allowance)) }

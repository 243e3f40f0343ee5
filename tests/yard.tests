// Scenes of planks and rock, with the default settings.

import ./helpers { at, chains, fill, settle, stories }
import /engine/cell { Cell }
import /engine/material { Material, MaterialId }
import /roof { World, default_settings }

pub const plank: MaterialId = 0
pub const rock: MaterialId = 1

// This is like a plank, but weighs 5.
pub const heavy_plank: MaterialId = 2

const materials: List<Material> = [
  Material { weight: 1, strength: 200, bending_strength: 24, endurance: 150 },
  Material { weight: 2, strength: 600, bending_strength: 40, endurance: 100, is_heaping: true },
  Material { weight: 5, strength: 200, bending_strength: 24, endurance: 150 },
]

pub const usual_allowance: u32 = 5000

pub fn empty_yard() -> World { World.new(materials, default_settings()) }

// Returns a world at rest, with planks in these cells.
pub fn yard(planks: [Cell]) -> World {
  var world = empty_yard()
  for cell in planks { world.place(cell, plank) }
  _ = settle(edit world, usual_allowance)
  world
}

// Planks at (0, 0) and from (0, 1) to (3, 1), at rest.
pub fn jetty() -> World {
  var world = empty_yard()
  world.place(at(0, 0), plank)
  fill(edit world, at(0, 1), at(3, 1), plank)
  _ = settle(edit world)
  world
}

// Lets some time pass, in which nothing may come loose.
pub fn pass_ticks(edit world: World, count: Int) {
  for _ in 0..count { expect chains(world.tick(usual_allowance).events).is_empty() }
}

// Lets the world come to rest, and returns its chains.
pub fn outcome(edit world: World) -> List<Text> { stories(settle(edit world, usual_allowance)) }

// Scenes of planks and rock, with the default settings.

import /engine/material { Material, MaterialId }
import /roof { World, default_settings }

pub const plank: MaterialId = 0
pub const rock: MaterialId = 1

const materials: List<Material> = [
  Material { weight: 1, strength: 200, bending_strength: 24, endurance: 150 },
  Material { weight: 2, strength: 600, bending_strength: 40, endurance: 100, is_heaping: true },
]

pub const usual_allowance: u32 = 5000

pub fn empty_yard() -> World { World.new(materials, default_settings()) }

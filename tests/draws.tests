// What random games are made of.

import random
import ./helpers { at, bedrock, glass, lead, settle, stone, wood }
import /engine/cell { Cell }
import /engine/material { MaterialId }
import /roof { Settings, World }

pub fn any_settings(edit rng: random.Rng) -> Settings {
  Settings {
    gravity: [F32(0.15), 0.5, 2][rng.below(3)],
    impact: [F32(0), 0.25, 1, 4][rng.below(4)],
    warning_ticks: u32(1 + rng.below(4)),
  }
}

// Every game is played twice: with no heaping materials, and with about two in three.
pub fn any_heaping(edit rng: random.Rng) -> List<MaterialId> {
  if each(true, false) { return [] }
  [stone, wood, glass, lead, bedrock].filter(_ => rng.below(3) > 0)
}

pub fn any_cell(edit rng: random.Rng) -> Cell { at(rng.below(6), rng.below(7), rng.below(2)) }

pub fn any_material(edit rng: random.Rng) -> MaterialId {
  choices = [wood, wood, wood, wood, wood, stone, stone, stone, glass, glass, lead, lead, bedrock]
  choices[rng.below(choices.size)]
}

pub fn any_weight(edit rng: random.Rng) -> F32 {
  [F32(0), 0, 0.1, 1, 3, 20, 90, 5000][rng.below(8)]
}

// Places blocks one at a time, and leaves the world at rest.
pub fn build_at_random(edit world: World, edit rng: random.Rng) {
  for _ in 0..150 {
    cell = any_cell(edit rng)
    if not world.is_standing(cell) { world.place(cell, any_material(edit rng)) }
    _ = settle(edit world)
  }
}

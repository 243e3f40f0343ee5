// What random games are made of.

import random
import ./helpers { at, bedrock, glass, lead, settle, stone, wood }
import ./plain { around }
import /engine/cell { Cell }
import /engine/material { MaterialId }
import /roof { Settings, World }

pub fn any_settings(edit rng: random.Rng) -> Settings {
  Settings {
    gravity: [F32(0.15), 0.5, 2][rng.below(3)],
    impact: [F32(0), 0.25, 1, 4][rng.below(4)],
    warning_ticks: u32(1 + rng.below(4)),
  }
}

// Every game is played twice: with no heaping materials, and with about two in three.
pub fn any_heaping(edit rng: random.Rng) -> List<MaterialId> {
  if each(true, false) { return [] }
  [stone, wood, glass, lead, bedrock].filter(_ => rng.below(3) > 0)
}

pub fn any_cell(edit rng: random.Rng) -> Cell { at(rng.below(6), rng.below(7), rng.below(2)) }

pub fn every_cell() -> List<Cell> { List.filled_by(6 * 7 * 2, i => at(i % 6, i / 6 % 7, i / 42)) }

pub fn any_material(edit rng: random.Rng) -> MaterialId {
  choices = [wood, wood, wood, wood, wood, stone, stone, stone, glass, glass, lead, lead, bedrock]
  choices[rng.below(choices.size)]
}

pub fn any_weight(edit rng: random.Rng) -> F32 {
  [F32(0), 0, 0.1, 1, 3, 20, 90, 5000][rng.below(8)]
}

// Places blocks one at a time, and leaves the world at rest.
pub fn build_at_random(edit world: World, edit rng: random.Rng) {
  for _ in 0..150 {
    cell = any_cell(edit rng)
    if not world.is_standing(cell) { world.place(cell, any_material(edit rng)) }
    _ = settle(edit world)
  }
}

pub type Edit = toggle(Cell, MaterialId) | burden(Cell, F32)

pub fn any_edit(edit rng: random.Rng, offset: i32 = 0) -> Edit {
  near = any_cell(edit rng)
  cell = Cell { ..near, x: near.x + offset }
  if rng.below(4) == 0 { return :burden(cell, any_weight(edit rng)) }
  :toggle(cell, any_material(edit rng))
}

pub fn apply(edit world: World, change: Edit) {
  match change {
    :toggle(cell, _) if world.is_standing(cell) => world.remove(cell)
    :toggle(cell, material) => world.place(cell, material)
    :burden(cell, weight) => if world.is_standing(cell) { world.set_burden(cell, weight) }
  }
}

// Whether a block in this cell would only touch one other, and so couldn't change any path.
pub fn is_dead_end(world: World, cell: Cell) -> Bool {
  cell.y > 0
    and not world.is_standing(cell)
    and around(cell).count(next => world.is_standing(next)) == 1
}

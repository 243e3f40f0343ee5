// What random games are made of.

import random
import ./helpers { at, bedrock, glass, lead, marked, settle, stone, wood }
import ./plain { around }
import /engine/cell { Cell }
import /engine/events { Failure }
import /engine/material { MaterialId }
import /roof { Settings, World }

pub fn any_settings(edit rng: random.Rng) -> Settings {
  Settings {
    gravity: [F32(0.15), 0.5, 2][rng.below(3)],
    impact: [F32(0), 0.25, 1, 4][rng.below(4)],
    warning_ticks: u32(1 + rng.below(4)),
  }
}

// Every game is played twice: with no heaping materials, and with about two in three.
pub fn any_heaping(edit rng: random.Rng) -> List<MaterialId> {
  if each(true, false) { return [] }
  [stone, wood, glass, lead, bedrock].filter(_ => rng.below(3) > 0)
}

pub fn any_cell(edit rng: random.Rng) -> Cell { at(rng.below(6), rng.below(7), rng.below(2)) }

pub fn every_cell() -> List<Cell> { List.filled_by(6 * 7 * 2, i => at(i % 6, i / 6 % 7, i / 42)) }

pub fn any_material(edit rng: random.Rng) -> MaterialId {
  choices = [wood, wood, wood, wood, wood, stone, stone, stone, glass, glass, lead, lead, bedrock]
  choices[rng.below(choices.size)]
}

pub fn any_weight(edit rng: random.Rng) -> F32 {
  [F32(0), 0, 0.1, 1, 3, 20, 90, 5000][rng.below(8)]
}

// A test that needs time before anything breaks gives its own `warning_ticks`.
pub fn any_empty_world(
  edit rng: random.Rng,
  warning_ticks: u32? = none,
  may_heap: Bool = true,
) -> World {
  drawn = any_settings(edit rng)
  settings = Settings { ..drawn, warning_ticks: warning_ticks else drawn.warning_ticks }
  World.new(marked(if may_heap { any_heaping(edit rng) } else { [] }), settings)
}

// Places blocks in such a world one at a time, and leaves it at rest.
pub fn any_calm_world(
  edit rng: random.Rng,
  warning_ticks: u32? = none,
  may_heap: Bool = true,
) -> World {
  var world = any_empty_world(edit rng, warning_ticks, may_heap)
  for _ in 0..150 {
    cell = any_cell(edit rng)
    if not world.is_standing(cell) { world.place(cell, any_material(edit rng)) }
    _ = settle(edit world)
  }

  world
}

// A toggle removes the block that's in a cell, or places one if it's empty. A burden on an empty
// cell does nothing.
pub type Edit = toggle(Cell, MaterialId) | burden(Cell, F32)

pub fn any_edit_at(edit rng: random.Rng, cell: Cell, is_burden: Bool) -> Edit {
  if is_burden { return :burden(cell, any_weight(edit rng)) }
  :toggle(cell, any_material(edit rng))
}

pub fn any_toggle(edit rng: random.Rng) -> Edit {
  cell = any_cell(edit rng)
  any_edit_at(edit rng, cell, is_burden: false)
}

pub fn any_burden(edit rng: random.Rng) -> Edit {
  cell = any_cell(edit rng)
  any_edit_at(edit rng, cell, is_burden: true)
}

pub fn any_edit(edit rng: random.Rng, offset: i32 = 0) -> Edit {
  near = any_cell(edit rng)
  is_burden = rng.below(4) == 0
  any_edit_at(edit rng, Cell { ..near, x: near.x + offset }, is_burden)
}

pub fn apply(edit world: World, change: Edit) {
  match change {
    :toggle(cell, _) if world.is_standing(cell) => world.remove(cell)
    :toggle(cell, material) => world.place(cell, material)
    :burden(cell, weight) => if world.is_standing(cell) { world.set_burden(cell, weight) }
  }
}

// Returns the link that would name an edit in a chain. Call this before the edit is made.
pub fn failure_of(world: World, change: Edit) -> Failure {
  match change {
    :toggle(cell, _) => Failure {
      cell,
      reason: if world.is_standing(cell) { :removed } else { :placed },
    }
    :burden(cell, _) => Failure { cell, reason: :burdened }
  }
}

// Whether a block in this cell would only touch one other, and so couldn't change any path.
pub fn is_dead_end(world: World, cell: Cell) -> Bool {
  cell.y > 0
    and not world.is_standing(cell)
    and around(cell).count(next => world.is_standing(next)) == 1
}

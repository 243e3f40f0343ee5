// Materials and builders that the tests share.

import /engine/cell { Cell }
import /engine/material { Material, MaterialId }
import /engine/events { Event, Failure }
import /roof { Block, Census, Settings, World }

pub const stone: MaterialId = 0
pub const wood: MaterialId = 1
pub const glass: MaterialId = 2
pub const lead: MaterialId = 3
pub const bedrock: MaterialId = 4
pub const dust: MaterialId = 5

pub const materials: List<Material> = [
  Material { weight: 4, strength: 4000, bending_strength: 2000, endurance: 20 },
  Material { weight: 1, strength: 100, bending_strength: 10, endurance: 10 },
  Material { weight: 1, strength: 4, bending_strength: 2, endurance: 1 },
  Material { weight: 50, strength: 1000, bending_strength: 100, endurance: 5 },
  Material { weight: 4, strength: 100, bending_strength: 100, endurance: 1, is_ground: true },
  Material { weight: 1e-6, strength: 1, bending_strength: 1, endurance: 1 },
]

// Returns those materials, with these ones marked as heaping.
pub fn marked(heaping: [MaterialId]) -> List<Material> {
  List.filled_by(materials.size, i => Material { ..materials[i], is_heaping: heaping.has(u32(i)) })
}

pub const settings = Settings { gravity: 0.5, impact: 1, warning_ticks: 3 }

pub fn new_world() -> World { World.new(materials, settings) }

pub fn at(x: Int, y: Int, z: Int = 0) -> Cell { Cell { x: i32(x), y: i32(y), z: i32(z) } }

// Fills the box that has these two corners.
pub fn fill(edit world: World, low: Cell, high: Cell, material: MaterialId) {
  for y in low.y..=high.y {
    for z in low.z..=high.z {
      for x in low.x..=high.x { world.place(at(x, y, z), material) }
    }
  }
}

pub const plenty: u32 = 1_000_000

// Ticks until nothing more will happen, and returns all that did.
pub fn settle(edit world: World, allowance: u32 = plenty) -> List<Event> {
  var events = List<Event>()
  for _ in 0..1_000_000 {
    report = world.tick(allowance)
    events.extend(report.events)
    if report.is_at_rest { return events }
  }

  panic("the world never came to rest")
}

pub fn drop_block(edit world: World, cell: Cell, material: MaterialId) -> List<Event> {
  world.place(cell, material)
  settle(edit world)
}

pub fn block_at(world: World, cell: Cell) -> Block {
  world.block(cell) else panic("no block stands at {cell}")
}

pub fn is_close(a: F64, b: F64) -> Bool { (a - b).abs() <= 1e-9 * max(a.abs(), b.abs()) }

pub fn breaks(events: [Event]) -> List<Failure> {
  events.filter_map(event => if event is :broke(failure) { failure } else { none })
}

pub fn heaps(events: [Event]) -> List<Cell> {
  events.filter_map(event => if event is :heaped(debris) { debris.cell } else { none })
}

pub fn chains(events: [Event]) -> List<List<Failure>> {
  events.filter_map(event => if event is :released(collapse) { collapse.chain } else { none })
}

// Describes each collapse's chain, from the player's edit onward.
pub fn stories(events: [Event]) -> List<Text> {
  events.filter_map(event => {
    :released(collapse) = event else return none
    collapse.chain.reversed().map(link => "{link.reason} {link.cell.x},{link.cell.y}").join(" > ")
  })
}

// A wooden beam at y = 6, from a stone post at x = 0 to a prop at x = 6.
pub fn propped_beam() -> World {
  var world = new_world()
  fill(edit world, at(0, 0), at(0, 6), stone)
  fill(edit world, at(6, 0), at(6, 5), stone)
  fill(edit world, at(1, 6), at(6, 6), wood)
  expect stories(settle(edit world)).is_empty()
  world
}

pub fn census(placed: Size, standing: Size, falling: Size, rubble: Size) -> Census {
  Census { placed, standing, falling, rubble }
}

// The next tick has to find the block at this stress. Returns how many more it takes until the last
// event, and the events of that tick.
pub fn ticks_of_warning(
  edit world: World,
  cell: Cell,
  stress: F64,
  last: Event,
) -> (Int, List<Event>) {
  expect world.tick(plenty).events.has(:warned(cell))
  expect is_close(block_at(world, cell).stress, stress)
  for ticks in 1..200 {
    events = world.tick(plenty).events
    if events.has(last) { return (ticks, events) }
  }

  panic("the warning never ended")
}

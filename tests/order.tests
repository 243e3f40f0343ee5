// What goes first within a tick, which mustn't depend on the rest of the world.

import random
import ./draws { Edit, any_cell, any_edit, any_empty_world, any_material, apply, every_cell }
import ./helpers {
  at, block_at, breaks, census, chains, fill, glass, is_close, lead, new_world, plenty, settle,
  stone, wood,
}
import ./plain { place_in_line }
import ./yard { empty_yard, plank, rock, usual_allowance, yard }
import /engine/cell { Cell }
import /engine/events { Event, Failure }
import /roof { World }

test "the most stressed block breaks first, which may save the others" {
  var world = new_world()
  fill(edit world, at(0, 0), at(0, 1), stone)
  fill(edit world, at(1, 1), at(2, 1), wood)
  world.place(at(3, 1), glass)
  world.place(at(4, 1), lead)
  expect breaks(settle(edit world)) == [Failure { cell: at(3, 1), reason: :overloaded }]
  expect block_at(world, at(1, 1)).cracks == 1.0
}

// Lead on glass, far from anything else. Its stress is 12.75.
fn add_bystander(edit world: World) {
  world.place(at(20, 0), glass)
  world.place(at(20, 1), lead)
}

fn first_to_break(edit world: World) -> List<Cell> {
  breaks(settle(edit world)).first_items(3).map(failure => failure.cell)
}

test "a block that a break relieves goes after those that are now more stressed" {
  var world = new_world()
  add_bystander(edit world)

  // When the glass breaks, the stress at the beam's root drops from 37 to 1.55.
  fill(edit world, at(0, 0), at(0, 1), stone)
  fill(edit world, at(1, 1), at(5, 1), wood)
  world.place(at(6, 1), glass)
  world.place(at(7, 1), lead)
  expect first_to_break(edit world) == [at(6, 1), at(20, 0), at(1, 1)]
}

test "a block that a break loads further goes before those that are now less stressed" {
  var world = new_world()
  add_bystander(edit world)

  // When the first leg breaks, the stress in the second goes from 6.75 to 25.75.
  for x in [0, 2] {
    world.place(at(x, 0), glass)
    world.place(at(x, 1), wood)
  }

  for cell in [at(1, 1), at(0, 2)] { world.place(cell, lead) }
  expect first_to_break(edit world) == [at(0, 0), at(2, 0), at(20, 0)]
}

test "of two ends of a bridge that tie, the one with the least x or z breaks first" {
  is_along_z = each(false, true)
  deck = List.filled_by(9, i => if is_along_z { at(0, 1, i) } else { at(i, 1) })
  legs = [deck[8], deck[0]].map(cell => Cell { ..cell, y: 0 })
  var world = yard(legs + deck.reversed())
  world.set_burden(deck[4], 20)
  _ = world.tick(usual_allowance)
  for cell in [deck[1], deck[7]] { expect is_close(block_at(world, cell).stress, 2.0675) }
  for _ in 1..90 { expect breaks(world.tick(usual_allowance).events).is_empty() }

  first = Failure { cell: deck[1], reason: :overloaded }
  second = Failure { cell: deck[7], reason: :overloaded }
  events = world.tick(usual_allowance).events
  expect breaks(events) == [first, second]
  expect chains(events + settle(edit world, usual_allowance))
    == [[second, first, Failure { cell: deck[4], reason: :burdened }]]
  expect world.census() == census(11, 4, 0, 7)
}

test "chunks that come loose together are numbered by y, then z, then x" {
  var world = empty_yard()
  for cell in [at(0, 4, 0), at(0, 3, 1), at(5, 3, 0), at(2, 3, 0)] { world.place(cell, plank) }
  _ = world.tick(usual_allowance)
  expect world.falling().map(chunk => (chunk.id, chunk.blocks.map(block => block.origin)))
    == [(0, [at(2, 3, 0)]), (1, [at(5, 3, 0)]), (2, [at(0, 3, 1)]), (3, [at(0, 4, 0)])]
}

test "a plank that falls far away doesn't cost a cave-in one of its heaps" {
  far_planks = each(0, 1)
  var world = empty_yard()
  if far_planks == 1 { world.place(at(1000, 1), plank) }
  world.place(at(4, 0), rock)
  for x in [4, 5] { world.place(at(x, 1), plank) }
  world.place(at(5, 6), rock)
  world.place(at(6, 1), plank)
  for y in [2, 9] { world.place(at(6, y), rock) }
  _ = settle(edit world, usual_allowance)
  expect world.census() == census(7 + far_planks, 5, 0, 2 + far_planks)
  expect [at(5, 0), at(6, 0), at(6, 1)].all(cell => block_at(world, cell).is_heap)
}

fn is_near(cell: Cell) -> Bool { 0 <= cell.x < 100 }

// Describes what breaks, falls and lands near the origin, in order. It leaves out the chunks'
// numbers, which the whole world shares.
fn history(events: [Event]) -> List<Text> {
  events.filter_map(event => match event {
    :broke(failure) if is_near(failure.cell) => "{failure}"
    :crumbled(cell) if is_near(cell) => "{cell} crumbled"
    :loosened(block) if is_near(block.origin) => "{block.origin} came loose"
    :shattered(debris) if is_near(debris.cell) => "{debris.origin} shattered at {debris.cell}"
    :heaped(debris) if is_near(debris.cell) => "{debris.origin} heaped at {debris.cell}"
    else => none
  })
}

fn expect_same_blocks(a: World, b: World) {
  for cell in every_cell() { expect a.block(cell) == b.block(cell) }
}

test "a building has the same history and chains, whatever happens far away" (seed: u64) {
  set_time_limit(120s)
  var rng = random.new(seed)
  var alone = any_empty_world(edit rng), crowded = copy alone
  for tick in 0..60 {
    for _ in 0..if tick % 20 == 0 { 60 } else { rng.below(3) } {
      for _ in 0..rng.below(3) {
        apply(edit crowded, any_edit(edit rng, [i32(-1000), 1000][rng.below(2)]))
      }

      change = any_edit(edit rng)
      apply(edit alone, change)
      apply(edit crowded, change)
    }

    expected = alone.tick(plenty).events
    events = crowded.tick(plenty).events
    expect history(events) == history(expected)
    expect chains(events).filter(chain => is_near(chain[0].cell)) == chains(expected)
  }

  expect_same_blocks(crowded, alone)
}

test "ties don't depend on the order in which a tick's blocks were placed or removed" (seed: u64) {
  set_time_limit(120s)
  var rng = random.new(seed)
  var world = any_empty_world(edit rng), shuffled = copy world
  for count in [70, 20, 20] {
    cells = Set.of(List.filled_by(count, _ => any_cell(edit rng))).keys()
    var changes = cells.map(cell => Edit.toggle(cell, any_material(edit rng)))
    for change in changes { apply(edit world, change) }
    rng.shuffle(edit changes)
    for change in changes { apply(edit shuffled, change) }
    expect history(settle(edit shuffled)) == history(settle(edit world))
    expect_same_blocks(shuffled, world)
  }
}

test "chunks that come loose together go in the order of their lowest blocks" (seed: u64) {
  var rng = random.new(seed), world = empty_yard(), firsts = List<(i32, i32, i32)>()
  for cell in Set.of(List.filled_by(25, _ => any_cell(edit rng))) { world.place(cell, rock) }
  _ = world.tick(plenty)
  for chunk in world.falling().sorted_by(chunk => chunk.id) {
    firsts.push(chunk.blocks.map(block => place_in_line(block.origin)).sorted()[0])
  }

  expect firsts.is_sorted()
}

// Setting a burden, and what it does to loads and blows.

import random
import ./draws { any_calm_world, any_cell, any_weight, every_cell }
import ./helpers { at, block_at, breaks, census, fill, is_close, plenty, settle, ticks_of_warning }
import ./yard { chalk, empty_yard, fixed_plank, plank, shelf, yard }
import /engine/cell { Cell }
import /engine/events { Debris, Event, Failure }
import /roof { World }

fn weigh_down(edit world: World, cell: Cell, weight: F32) -> List<Event> {
  world.set_burden(cell, weight)
  settle(edit world)
}

test "a burden is passed on with leverage, and a new one replaces it" {
  var world = shelf(2)
  _ = weigh_down(edit world, at(2, 1), 5)
  tip = block_at(world, at(2, 1))
  expect tip.burden == 5.0 and tip.rubble_weight == 0.0
  expect tip.load == 6.0 and is_close(tip.stress, 0.28)
  expect is_close(block_at(world, at(0, 0)).load, 9) and world.census() == census(4, 4, 0, 0)

  _ = weigh_down(edit world, at(2, 1), 2)
  expect block_at(world, at(2, 1)).load == 3.0
}

test "setting the burden that a block already has costs no steps" {
  var world = shelf(2)
  weight = each(F32(2), 0.1, 0)
  _ = weigh_down(edit world, at(2, 1), weight)
  world.set_burden(at(2, 1), weight)
  report = world.tick(plenty)
  expect report.work == 0 and report.events.is_empty()
}

test "taking a burden off in time eases a beam, but its cracks stay" {
  var world = shelf(2)
  world.set_burden(at(2, 1), 12)
  expect world.tick(plenty).events.has(:warned(at(1, 1)))
  expect is_close(block_at(world, at(1, 1)).stress, 1.195)
  for _ in 0..50 { _ = world.tick(plenty) }
  cracks = block_at(world, at(1, 1)).cracks
  expect is_close(cracks, 50.0 * 1.195 / 150.0)

  world.set_burden(at(2, 1), 0)
  expect world.tick(plenty).events.has(:eased(at(1, 1)))
  expect is_close(block_at(world, at(1, 1)).stress, 0.135)
  expect breaks(settle(edit world)).is_empty() and block_at(world, at(1, 1)).cracks == cracks
}

test "a burden breaks a block after its warning, and the next block there has none" {
  var world = yard([at(0, 0)])
  expect not weigh_down(edit world, at(0, 0), 199).has(:warned(at(0, 0)))
  expect block_at(world, at(0, 0)).stress == 1.0

  world.set_burden(at(0, 0), 299)
  crushed = Failure { cell: at(0, 0), reason: :overloaded }
  expect ticks_of_warning(edit world, at(0, 0), 1.5, :broke(crushed)).0 == 100
  expect world.census() == census(1, 0, 0, 1)

  world.place(at(0, 0), plank)
  _ = settle(edit world)
  expect block_at(world, at(0, 0)).burden == 0.0 and block_at(world, at(0, 0)).load == 1.0
}

test "clearing rubble leaves the burden alone" {
  var world = yard([at(0, 0)])
  _ = weigh_down(edit world, at(0, 0), 5)
  world.place(at(0, 2), plank)
  _ = settle(edit world)
  expect block_at(world, at(0, 0)).rubble_weight == 1.0 and block_at(world, at(0, 0)).load == 7.0

  world.clear_rubble(at(0, 0))
  _ = settle(edit world)
  expect block_at(world, at(0, 0)).burden == 5.0 and block_at(world, at(0, 0)).load == 6.0
}

test "a burden leaves a block less strength to stop a blow" {
  var world = yard([at(0, 0)])
  _ = weigh_down(edit world, at(0, 0), 195)
  expect is_close(block_at(world, at(0, 0)).stress, 0.98)
  world.place(at(0, 2), plank)
  expect breaks(settle(edit world)) == [Failure { cell: at(0, 0), reason: :struck }]
  expect world.census() == census(2, 0, 0, 2)
}

test "a smashed block's burden doesn't go on down with what smashed it" {
  var world = yard([at(0, 0), at(0, 1)])
  _ = weigh_down(edit world, at(0, 1), 195)
  world.place(at(0, 3), plank)
  expect breaks(settle(edit world)) == [Failure { cell: at(0, 1), reason: :struck }]
  expect block_at(world, at(0, 0)).rubble_weight == 2.0 and block_at(world, at(0, 0)).load == 3.0
}

test "a burden doesn't fall with its block" {
  var world = yard([at(0, 0), at(0, 1), at(0, 2), at(0, 3), at(1, 3), at(2, 3), at(2, 0)])
  _ = weigh_down(edit world, at(2, 3), 5)
  world.remove(at(1, 3))
  expect settle(edit world).has(:shattered(Debris { chunk: 0, origin: at(2, 3), cell: at(2, 1) }))
  floor = block_at(world, at(2, 0))
  expect floor.rubble_weight == 1.0 and floor.burden == 0.0 and floor.load == 2.0
  expect world.census() == census(7, 5, 0, 2)
}

test "a block that crumbles keeps its burden, and its heap bears any" {
  var world = empty_yard()
  world.place(at(0, 0), chalk)
  _ = settle(edit world)
  world.set_burden(at(0, 0), 4)
  expect ticks_of_warning(edit world, at(0, 0), 1.2, :crumbled(at(0, 0))).0 == 90
  _ = settle(edit world)
  heap = block_at(world, at(0, 0))
  expect heap.is_heap and heap.burden == 4.0 and heap.load == 6.0

  _ = weigh_down(edit world, at(0, 0), 1000)
  expect block_at(world, at(0, 0)).load == 1002.0 and block_at(world, at(0, 0)).stress == 0.0
}

test "a ground block can have a burden, and so can one with another on top" {
  var world = empty_yard()
  world.place(at(0, 5), fixed_plank)
  fill(edit world, at(0, 6), at(0, 7), plank)
  world.set_burden(at(0, 5), 1000)
  _ = weigh_down(edit world, at(0, 6), 8)
  expect [5, 6, 7].map(y => block_at(world, at(0, y)).load) == [1011.0, 10.0, 1.0]
  expect block_at(world, at(0, 5)).stress == 0.0
}

test "a burden is refused for an empty cell, or else for a bad weight" {
  var world = shelf(2)
  _ = weigh_down(edit world, at(2, 1), 5)
  bad = each(F32(-1), F32.infinity(), -F32.infinity(), F32(0) / F32(0))
  expect world.set_burden(at(2, 1), bad) fails :bad_weight
  expect world.set_burden(at(3, 1), each(F32(5), bad)) fails :no_block
  expect block_at(world, at(2, 1)).burden == 5.0 and world.tick(plenty).work == 0
}

test "burdens that are taken off in time leave every load and stress as they'd have been" (
  seed: u64,
) {
  set_time_limit(120s)
  var rng = random.new(seed)
  var world = any_calm_world(edit rng, warning_ticks: 30)

  // There are too few ticks for a warning to run out, and some of them stop in mid-check.
  untouched = copy world
  var burdened = List<Cell>()
  for _ in 0..25 {
    cell = any_cell(edit rng)
    if world.is_standing(cell) {
      world.set_burden(cell, if rng.below(8) == 0 { F32.max_value() } else { any_weight(edit rng) })
      burdened.push(cell)
    }

    _ = world.tick(u32(rng.below(12)))
    expect world.census() == untouched.census()
  }

  for cell in burdened { world.set_burden(cell, 0) }
  _ = settle(edit world)
  for cell in every_cell() {
    expect world.block(cell)?.load == untouched.block(cell)?.load
    expect world.block(cell)?.stress == untouched.block(cell)?.stress
  }
}

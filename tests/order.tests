// What goes first within a tick, which mustn't depend on the rest of the world.

import ./helpers { at, block_at, census, settle }
import ./yard { empty_yard, plank, rock, usual_allowance }

test "a plank that falls far away doesn't cost a cave-in one of its heaps" {
  far_planks = each(0, 1)
  var world = empty_yard()
  if far_planks == 1 { world.place(at(1000, 1), plank) }
  world.place(at(4, 0), rock)
  for x in [4, 5] { world.place(at(x, 1), plank) }
  world.place(at(5, 6), rock)
  world.place(at(6, 1), plank)
  for y in [2, 9] { world.place(at(6, y), rock) }
  _ = settle(edit world, usual_allowance)
  expect world.census() == census(7 + far_planks, 5, 0, 2 + far_planks)
  expect [at(5, 0), at(6, 0), at(6, 1)].all(cell => block_at(world, cell).is_heap)
}

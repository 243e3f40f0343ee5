// Which edit an overload is blamed on, when there are several.

import ./helpers { at, fill }
import ./yard { heavy_plank, jetty, outcome, plank, usual_allowance }

test "a weight that has come and gone isn't blamed, whatever the allowance was meanwhile" {
  allowance = each(List.filled_by(12, i => u32(i)) + [usual_allowance])
  var world = jetty()
  if each(true, false) {
    world.set_burden(at(2, 1), 5)
    _ = world.tick(allowance)
    world.set_burden(at(2, 1), 0)
  } else {
    world.place(at(2, 2), heavy_plank)
    _ = world.tick(allowance)
    world.remove(at(2, 2))
  }

  fill(edit world, at(4, 1), at(7, 1), plank)
  expect outcome(edit world) == ["placed 7,1 > overloaded 1,1"]
}

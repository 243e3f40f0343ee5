type Near = i32 where 0 <= it <= 2

test "links follow the blocks as they come and go" (toggles: List<(Near, Near, Near)>) {
  var grid = Grid.new(), cells = Set<Cell>()
  for (x, y, z) in toggles {
    cell = Cell { x, y, z }
    if grid.find(cell) is some(id) {
      grid.remove(id)
      expect cells.swap_remove(cell) and not grid.has(id)
    } else {
      expect grid.cell(grid.add(cell)) == cell
      cells.add(cell)
    }

    expect grid.block_count() == cells.size
    for standing in cells {
      id = grid.find(standing) else panic("a block is missing")
      for side in Side.all {
        linked = grid.neighbor(id, side).map(neighbor => grid.cell(neighbor))
        expect linked
          == if standing.beside(side) is some(next) and cells.has(next) { next } else { none }
      }
    }
  }
}

test "the world doesn't wrap around at its edges" {
  var grid = Grid.new()
  east_end = grid.add(Cell { x: i32.max_value(), y: 0, z: 0 })
  west_end = grid.add(Cell { x: i32.min_value(), y: 0, z: 0 })
  expect grid.neighbor(east_end, :east) is none and grid.neighbor(west_end, :west) is none
}

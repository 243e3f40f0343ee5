import ./cause { caused_by_player }

type Across = i32 where 0 <= it <= 3
type Deep = i32 where 0 <= it <= 1

type Kind = solid | ground | heap

// Adds or removes a block, and then takes a few steps, so that edits land in the middle of
// searches. If the kind is a heap and a solid block is there, that crumbles.
data Toggle { x: Across, y: Across, z: Deep, kind: Kind, steps: Across }

// Works out each block's steps and overhang from nothing.
fn plain_reaches(blocks: Map<Cell, Kind>) -> Map<Cell, (Int, Int)> {
  var reaches = Map<Cell, (Int, Int)>()
  for cell, kind in blocks {
    if kind is :ground or cell.y == 0 { reaches[cell] = (0, 0) }
  }

  for _ in 0..blocks.size {
    for cell, kind in blocks {
      for side in Side.all {
        next = cell.beside(side) else continue
        (steps, sideways) = reaches.get(next) else continue
        if next.y >= cell.y and (kind is :heap or blocks[next] is :heap) { continue }
        reach = (steps + Int(side != :below), sideways + Int(next.y == cell.y))
        if reaches.get(cell) is some(known) and known <= reach { continue }
        reaches[cell] = reach
      }
    }
  }

  reaches
}

test "the search agrees with a plain one, whenever the edits come" (toggles: List<Toggle>) {
  var paths = Paths.new(), blocks = Map<Cell, Kind>()
  wall =
    List.filled_by(16, i => Toggle { x: i32(i % 4), y: i32(i / 4), z: 0, kind: :solid, steps: 3 })

  for toggle in wall + toggles {
    cell = Cell { x: toggle.x, y: toggle.y, z: toggle.z }
    cause = caused_by_player(cell, :placed)
    match paths.grid.find(cell) {
      some(id) if toggle.kind is :heap and blocks[cell] is :solid => {
        paths.crumble(id, cause)
        blocks[cell] = :heap
      }
      some(id) => {
        paths.remove(id, cause)
        blocks.swap_remove(cell)
      }
      none => {
        _ = paths.add(cell, toggle.kind is :ground, toggle.kind is :heap, cause)
        blocks[cell] = toggle.kind
      }
    }

    for _ in 0..toggle.steps * toggle.steps { _ = paths.search() }
  }

  while paths.is_searching() { _ = paths.search() }
  expected = plain_reaches(blocks)
  for cell, _ in blocks {
    id = paths.grid.find(cell) else panic("a block is missing")
    expect paths.reach(id).map(reach => (step_count(reach), overhang(reach))) == expected.get(cell)
  }

  while paths.has_strays() { paths.sift_stray() }
  while paths.may_have_loose() {
    id = paths.find_loose() else continue
    expect not expected.has(paths.grid.cell(id))
    paths.remove(id, paths.cause(id))
  }

  expect paths.grid.block_count() == expected.size
}

type FewIds = u32 where it < 5

test "a queue gives each block back once, oldest first" (ids: List<FewIds>) {
  var queue = Queue.new(), expected = List<Id>(), popped = List<Id>()
  for id in ids {
    queue.add(id)
    expected.push_unique(id)
  }

  expect queue.size() == expected.size
  while queue.pop() is some(id) {
    expect not queue.has(id)
    popped.push(id)
  }

  expect popped == expected
}

test "an agenda gives each block back once, by turn and then by cell" (turns: List<(FewIds, i8)>) {
  var agenda = Agenda.new(), earliest = Map<Id, Int>(), popped = List<(Id, Int)>()
  for (id, turn) in turns {
    agenda.add(id, Cell { x: -i32(id), y: 0, z: 0 }, Int(turn))
    earliest[id] = min(earliest.get(id) else Int(turn), Int(turn))
  }

  while not agenda.is_empty() {
    if agenda.pop() is some(entry) { popped.push(entry) }
  }

  expect popped
    == earliest.map((id, turn) => (id, turn)).sorted_by(((id, turn)) => (turn, -Int(id)))
}

test "an agenda settles a tie by y, then z, then x, anywhere in the world" (cells: List<Cell>) {
  var agenda = Agenda.new(), popped = List<Cell>()
  for id, cell in cells { agenda.add(Id(id), cell, 0) }
  while agenda.pop() is some((id, _)) { popped.push(cells[id]) }
  expect popped == cells.sorted_by(cell => (cell.y, cell.z, cell.x))
}

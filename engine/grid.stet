// The standing blocks. Each one is linked to its neighbors, so only an edit or a falling block has
// to look a cell up in the hash table.

import ./cell { Cell, Side, opposite }

// A standing block's number, which other modules index their own lists by. It's given out again
// once the block has gone.
pub type Id = u32

type Slot { cell: Cell, is_used: Bool, neighbors: [Id?; 6] }

pub type Grid { slots: List<Slot> = [], ids: Map<Cell, Id> = Map(), unused: List<Id> = [] }

pub fn Grid.new() -> Grid { Grid {} }

pub fn Grid.block_count(self) -> Size { @ids.size }

pub fn Grid.has(self, id: Id) -> Bool { id < @slots.size and @slots[id].is_used }

pub fn Grid.find(self, cell: Cell) -> Id? { @ids.get(cell) }

pub fn Grid.cell(self, id: Id) -> Cell { @slots[id].cell }

pub fn Grid.neighbor(self, id: Id, side: Side) -> Id? { @slots[id].neighbors[Int(side)] }

// Adds a block in an empty cell.
pub fn Grid.add(edit self, cell: Cell) -> Id {
  id = @unused.pop() else Id(@slots.size)
  put_at(edit @slots, id, Slot { cell, is_used: true, neighbors: [none; 6] })
  for side in Side.all {
    next_cell = cell.beside(side) else continue
    neighbor = @ids.get(next_cell) else continue
    @slots[id].neighbors[Int(side)] = neighbor
    @slots[neighbor].neighbors[Int(opposite(side))] = id
  }

  @ids[cell] = id
  id
}

pub fn Grid.remove(edit self, id: Id) {
  for side in Side.all {
    neighbor = @slots[id].neighbors[Int(side)] else continue
    @slots[neighbor].neighbors[Int(opposite(side))] = none
  }

  @ids.swap_remove(@slots[id].cell)
  @slots[id].is_used = false
  @unused.push(id)
}

// Stores a new block's item in a list that's indexed by id. The list grows if the id is a fresh
// one.
pub fn put_at<T: Owned>(edit items: List<T>, id: Id, take item: T) {
  if id == items.size { items.push(item) } else { items[id] = item }
}

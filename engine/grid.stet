// The standing blocks. Each one is linked to its neighbors, so only an edit or a falling block has
// to look a cell up in the hash table.

import ./cell { Cell, Side, opposite, sides_are_mutual }

// A standing block's number, which other modules index their own lists by. It's given out again
// once the block has gone.
pub type Id = u32

type Slot { cell: Cell, is_used: Bool, neighbors: [Id?; 6] }

pub type Grid { slots: List<Slot> = [], ids: Map<Cell, Id> = Map(), unused: List<Id> = [] }
  // The table and the slots agree.
  claim every cell, id in @ids { @has(id) and @cell(id) == cell }
  claim every id: Id {
    if @has(id) { @find(@cell(id)) == id }
  }
  // The links lead to the blocks that are really there.
  claim every id: Id {
    every side: Side {
      if @has(id) { @neighbor(id, side) == @find_beside(@cell(id), side) }
    }
  }
  // An id is never given to two blocks at once.
  claim every id in @unused { id < @slots.size and not @has(id) }
  claim every j in 0..@unused.size {
    every i in 0..j { @unused[i] != @unused[j] }
  }

pub spec fn Grid.find_beside(self, cell: Cell, side: Side) -> Id? { @find(try cell.beside(side)) }

// How many ids have ever been given out. They count up from 0.
pub spec fn Grid.id_count(self) -> Size { @slots.size }

pub fn Grid.new() -> Grid { Grid {} }

pub fn Grid.block_count(self) -> Size { @ids.size }

pub fn Grid.has(self, id: Id) -> Bool { id < @slots.size and @slots[id].is_used }

pub fn Grid.find(self, cell: Cell) -> Id? { @ids.get(cell) }

pub fn Grid.cell(self, id: Id) -> Cell {
  proved require id < @id_count()

  @slots[id].cell
}

pub fn Grid.neighbor(self, id: Id, side: Side) -> Id? {
  proved require id < @id_count()

  @slots[id].neighbors[Int(side)]
}

// Adds a block in an empty cell.
pub fn Grid.add(edit self, cell: Cell) -> Id {
  proved require @find(cell) is none
  claim @has(result) and @cell(result) == cell and not (old self).has(result)
  claim every id: Id {
    if id != result { @has(id) == (old self).has(id) }
  }

  claim every id: Id {
    if (old self).has(id) { @cell(id) == (old self).cell(id) }
  }

  claim every other: Cell {
    @find(other) == if other == cell { result } else { (old self).find(other) }
  }

  claim @block_count() == old @block_count() + 1
  claim result <= old @id_count() and @id_count() == max(old @id_count(), Int(result) + 1)

  id = @unused.pop() else Id.of(@slots.size) else panic("over 2^32 blocks are standing")
  put_at(edit @slots, id, Slot { cell, is_used: true, neighbors: [none; 6] })
  spec unlinked = @slots
  proof sides_are_mutual()
  for done, side in Side.all {
    invariant has_same_blocks(@slots, unlinked)
    invariant every toward: Side {
      @slots[id].neighbors[Int(toward)]
        == if Int(toward) < done { (old self).find_beside(cell, toward) } else { none }
    }

    invariant every other: Id, toward: Side {
      if (old self).has(other) {
        is_linked = Int(opposite(toward)) < done and (old self).cell(other).beside(toward) == cell
        @slots[other].neighbors[Int(toward)]
          == if is_linked { id } else { (old self).neighbor(other, toward) }
      }
    }

    next_cell = cell.beside(side) else continue
    neighbor = @ids.get(next_cell) else continue
    @slots[id].neighbors[Int(side)] = neighbor
    @slots[neighbor].neighbors[Int(opposite(side))] = id
  }

  @ids[cell] = id
  id
}

pub fn Grid.remove(edit self, id: Id) {
  proved require @has(id)
  claim every other: Id { @has(other) == ((old self).has(other) and other != id) }
  claim every other: Id {
    if @has(other) { @cell(other) == (old self).cell(other) }
  }

  claim every cell: Cell {
    @find(cell) == if cell == old @cell(id) { none } else { (old self).find(cell) }
  }

  claim @block_count() == old @block_count() - 1 and @id_count() == old @id_count()

  proof sides_are_mutual()
  for done, side in Side.all {
    invariant has_same_blocks(@slots, old @slots)
    invariant every other: Id, toward: Side {
      if (old self).has(other) {
        before = (old self).neighbor(other, toward)
        @slots[other].neighbors[Int(toward)]
          == if Int(opposite(toward)) < done and before == id { none } else { before }
      }
    }

    neighbor = @slots[id].neighbors[Int(side)] else continue
    @slots[neighbor].neighbors[Int(opposite(side))] = none
  }

  @ids.swap_remove(@slots[id].cell)
  @slots[id].is_used = false
  @unused.push(id)
}

spec fn has_same_blocks(slots: [Slot], before: [Slot]) -> Bool {
  slots.size == before.size and every i in 0..slots.size {
    slots[i].cell == before[i].cell and slots[i].is_used == before[i].is_used
  }
}

// Stores a new block's item in a list that's indexed by id. The list grows if the id is a fresh
// one.
pub fn put_at<T: Owned>(edit items: List<T>, id: Id, take item: T) {
  proved require id <= items.size

  if id == items.size { items.push(item) } else { items[id] = item }
}

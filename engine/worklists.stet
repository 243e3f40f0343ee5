// Lists of blocks that are waiting for some work. A block is on a list at most once, however often
// it's added.

import ./cell { Cell }
import ./grid { Id }

// Gives blocks back in the order in which they were added.
pub type Queue { ids: Deque<Id> = Deque(), is_listed: List<Bool> = [] }
  claim every id: Id {
    if @has(id) { @ids.items().has(id) }
  }
  claim every id in @ids.items() { id < @is_listed.size }

// Every id that it has ever held is less than this.
pub spec fn Queue.id_limit(self) -> Size { @is_listed.size }

pub fn Queue.new() -> Queue { Queue {} }

pub fn Queue.is_empty(self) -> Bool {
  claim if result {
    every id: Id { not @has(id) }
  }

  @ids.is_empty()
}

pub fn Queue.size(self) -> Size { @ids.size }

pub fn Queue.has(self, id: Id) -> Bool { id < @is_listed.size and @is_listed[id] }

pub fn Queue.add(edit self, id: Id) {
  claim @id_limit() == max(old @id_limit(), Int(id) + 1) and @size() >= old @size()
  claim every other: Id { @has(other) == (other == id or (old self).has(other)) }

  if @has(id) { return }
  @is_listed.grow_to(Int(id) + 1, false)
  @is_listed[id] = true
  @ids.push_back(id)
}

pub fn Queue.pop(edit self) -> Id? {
  claim @id_limit() == old @id_limit() and @size() == old @size() - Int(result is not none)
  claim if result is some(id) { id < @id_limit() }
  claim result == old @ids.first() and (result is none) == old @is_empty()
  claim every other: Id { @has(other) == (result != other and (old self).has(other)) }

  id = try @ids.pop_front()
  @is_listed[id] = false
  id
}

// A position in an Agenda's order.
pub type Turn = Int where it < unlisted

const unlisted = Int.max_value()

// A row is a cell's y and z in one number, which is quicker to compare.
data Entry { turn: Turn, row: Int, x: i32, id: Id }

// Gives back the block with the lowest turn first. When a block's turn changes, its old entry stays
// in the heap, and is skipped when it comes up.
pub type Agenda { entries: Heap<Entry> = Heap(), turns: List<Int> = [] }
  claim every id: Id {
    if @has(id) {
      any entry in @entries.items() { entry.id == id and entry.turn == @turns[id] }
    }
  }
  claim every entry in @entries.items() { entry.id < @turns.size }

pub fn Agenda.new() -> Agenda { Agenda {} }

pub fn Agenda.is_empty(self) -> Bool {
  claim if result {
    every id: Id { not @has(id) }
  }

  @entries.is_empty()
}

pub fn Agenda.has(self, id: Id) -> Bool { id < @turns.size and @turns[id] != unlisted }

// Lists a block. If it's listed already, it keeps the earlier of the two turns.
pub fn Agenda.add(edit self, id: Id, cell: Cell, turn: Turn) {
  claim every other: Id { @has(other) == (other == id or (old self).has(other)) }

  @turns.grow_to(Int(id) + 1, unlisted)
  if @turns[id] <= turn { return }
  @turns[id] = turn
  row = Int(cell.y) * (1 << 32) + (Int(cell.z) + (1 << 31))
  @entries.push(Entry { turn, row, x: cell.x, id }, comes_first)
}

// Removes one entry, and returns its block and turn. It returns none for an entry that's out of
// date, and doesn't look further, so that one call is always a small piece of work.
pub fn Agenda.pop(edit self) -> (Id, Int)? {
  claim if result is some((id, _)) { (old self).has(id) }
  claim every other: Id {
    @has(other) == ((old self).has(other) and not (result is some((id, _)) and id == other))
  }

  entry = try @entries.pop(comes_first)
  if @turns[entry.id] != entry.turn { return none }
  @turns[entry.id] = unlisted
  (entry.id, entry.turn)
}

// A tie goes to the lowest block, then to the least z, and then to the least x. It mustn't go by
// id, since a block's id depends on what has come and gone everywhere else.
fn comes_first(a: Entry, b: Entry) -> Bool { (a.turn, a.row, a.x) < (b.turn, b.row, b.x) }

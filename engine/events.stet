// What a tick tells the game.

import ./cell { Cell }

// Chunks are numbered from 0, in the order in which they come loose.
pub type ChunkId = Size

pub data Level { cell: Cell, level: F64 }

pub type Reason =
  // The player placed the block, in the air or where its weight was too much.
  | placed
  // The player removed it.
  | removed
  // It broke or crumbled under its load.
  | overloaded
  // A falling chunk struck it.
  | struck
  // The game set a burden on it, whose weight was too much for it or for what held it up.
  | burdened

pub data Failure { cell: Cell, reason: Reason }

// A block of a chunk, which is known by the cell that it stood in.
pub data ChunkBlock { chunk: ChunkId, origin: Cell }

pub data Collapse {
  chunk: ChunkId,
  block_count: Size,
  // The failure that cut the chunk off, then the one that led to that, and so on. The last is an
  // edit of the player's.
  chain: List<Failure>,
}

// `drop` is how many cells the chunk is below where it stood.
pub data Fall { chunk: ChunkId, drop: F64 }

// `cell` is where the block came to rest.
pub data Debris { chunk: ChunkId, origin: Cell, cell: Cell }

pub type Event =
  // A standing block's stress has changed. It starts at 0, and over 1 is overloaded.
  | stressed(Level)
  // A block has become overloaded. Its warning lasts until it's eased, crumbles or leaves its cell.
  | warned(Cell)
  // A block is no longer overloaded. It keeps its cracks.
  | eased(Cell)
  // An overloaded block's cracks have grown, from 0 toward 1.
  | cracked(Level)
  // A standing block has broken, and is now rubble.
  | broke(Failure)
  // A block has no connection to the ground, and is now part of a chunk. Its cell is empty.
  | loosened(ChunkBlock)
  // All of a chunk's blocks have been loosened, and it starts to fall.
  | released(Collapse)
  | fell(Fall)
  // A falling block was stopped, and is now rubble. The rest of its chunk falls on.
  | shattered(Debris)
  // The last of a chunk's blocks has shattered or heaped.
  | landed(ChunkId)
  // A falling block was stopped, and now stands as a heap. The rest of its chunk falls on.
  | heaped(Debris)
  // An overloaded block has become a heap in its own cell. That ends its warning, and its stress
  // and cracks are now 0.
  | crumbled(Cell)

pub type Contents = nothing | solid | heap

// Returns what a game has in a cell once it has followed an event. That's none if the event makes
// no sense to it, as when a heap lands in a cell that's occupied.
pub spec fn follow(event: Event, cell: Cell, before: Contents) -> Contents? {
  match event {
    :broke(failure) if failure.cell == cell => if before is :solid { :nothing } else { none }
    :crumbled(place) if place == cell => if before is :solid { :heap } else { none }
    :loosened(block) if block.origin == cell => if before is :nothing { none } else { :nothing }
    :heaped(debris) if debris.cell == cell => if before is :nothing { :heap } else { none }
    else => before
  }
}

pub spec fn follow_all(events: [Event], cell: Cell, start: Contents) -> Contents? {
  last = events.last() else return start
  follow(last, cell, try follow_all(events[..events.size - 1], cell, start))
}

// Returns the cell of a block that an event says has broken or crumbled without a blow.
pub spec fn crushed_cell(event: Event) -> Cell? {
  match event {
    :broke(failure) if failure.reason is not :struck => failure.cell
    :crumbled(cell) => cell
    else => none
  }
}

pub spec fn is_edit(reason: Reason) -> Bool { reason is :placed | :removed | :burdened }

// Whether a chain is a line of breaks that ends with one edit of the player's.
pub spec fn leads_to_an_edit(chain: [Failure]) -> Bool {
  chain.size > 0
    and every at, failure in chain { is_edit(failure.reason) == (at == chain.size - 1) }
}

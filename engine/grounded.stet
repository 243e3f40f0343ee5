// Why the search is right: once it's over, the lost blocks are exactly those that have no
// connection to the ground.

part of paths

pub spec fn Paths.has_heap_at(self, cell: Cell) -> Bool {
  @grid.find(cell) is some(id) and @is_known_heap(id)
}

// Whether a block in one cell would be held by a block in the next. A heap is only held by the
// block directly beneath it, and only holds the block directly on top of it.
pub spec fn Paths.joins(self, cell: Cell, next: Cell) -> Bool {
  touches(cell, next) and (next.y < cell.y or not (@has_heap_at(cell) or @has_heap_at(next)))
}

// Whether a walk of at most this many steps, along the joins, leads to a rooted block.
pub spec fn Paths.connects(self, cell: Cell, steps: Int) -> Bool {
  decreases steps

  id = @grid.find(cell) else return false
  @has_root(id)
    or (steps > 0 and any next: Cell { @joins(cell, next) and @connects(next, steps - 1) })
}

pub spec data Steps { count: Int }

pub spec fn Paths.is_connected(self, cell: Cell) -> Bool {
  any steps: Steps { @connects(cell, steps.count) }
}

// What stays true between any two steps and edits. Whatever is out of date is on a list.
pub spec fn Paths.is_sound(self) -> Bool {
  every id: Id {
    if @grid.has(id) {
      id < @footings.size
        and (@known_reach(id) is none or @doubted.has(id) or @has_hold(id))
        and (@known_reach(id) is not none or @strays.has(id) or @loose.has(id))
        and (@known_reach(id) is not none
          or @seeking.has(id)
          or @offers.has(id)
          or not @can_be_found(id))
    }
  }
}

pub spec fn Paths.known_reach(self, id: Id) -> Reach? { (try @footings.get(id)).reach }

pub spec fn Paths.has_root(self, id: Id) -> Bool {
  @grid.has(id)
    and (@grid.cell(id).y == 0 or (@footings.get(id) is some(footing) and footing.is_ground))
}

pub spec fn Paths.is_known_heap(self, id: Id) -> Bool {
  @footings.get(id) is some(footing) and footing.is_heap
}

// Returns the neighbor on that side, if the block could lean on it.
spec fn Paths.holder(self, id: Id, side: Side) -> Id? {
  if not @grid.has(id) { return none }
  next = try @grid.neighbor(id, side)
  if side is :below or not (@is_known_heap(id) or @is_known_heap(next)) { next } else { none }
}

spec fn Paths.reach_beside(self, id: Id, side: Side) -> Reach? {
  @known_reach(try @holder(id, side))
}

spec fn Paths.has_support(self, id: Id, side: Side) -> Bool {
  @known_reach(id) is some(reach)
    and @reach_beside(id, side) is some(other)
    and other + cost(side) <= reach
}

spec fn Paths.has_hold(self, id: Id) -> Bool {
  @has_root(id) or any side: Side { @has_support(id, side) }
}

spec fn Paths.can_be_found(self, id: Id) -> Bool {
  @has_root(id) or any side: Side { @reach_beside(id, side) is not none }
}

spec fn Paths.is_on_offer(self, id: Id, reach: Reach) -> Bool {
  @has_root(id) or any side: Side {
    @reach_beside(id, side) is some(other) and other + cost(side) <= reach
  }
}

spec fn Paths.has_same_reaches(self, before: Paths) -> Bool {
  @footings.size == before.footings.size and every i in 0..@footings.size {
    @footings[i].reach == before.footings[i].reach
      and @footings[i].is_ground == before.footings[i].is_ground
      and @footings[i].is_heap == before.footings[i].is_heap
  }
}

// This is smaller for a support than for the block that leans on it, so paths can't go in circles.
spec fn rank(cell: Cell, reach: Reach) -> Int { reach * (1 << 32) + cell.y + (1 << 31) }

proof fn found_block_connects(paths: Paths, cell: Cell, steps: Int) {
  require paths.is_sound() and every id: Id { not paths.doubted.has(id) }
  require paths.grid.find(cell) is some(id)
    and paths.known_reach(id) is some(reach)
    and rank(cell, reach) <= steps
  claim paths.connects(cell, steps)
  decreases steps

  if paths.grid.find(cell) is some(id) and not paths.has_root(id) {
    prove every side: Side {
      if paths.has_support(id, side) { paths.connects(cell, steps) }
    } by {
      if cell.beside(side) is some(next) { found_block_connects(paths, next, steps - 1) }
    }
  }
}

proof fn lost_block_never_connects(paths: Paths, cell: Cell, steps: Int) {
  require paths.is_sound()
    and every id: Id { not paths.seeking.has(id) and not paths.offers.has(id) }
  require paths.grid.find(cell) is not some(id) or paths.known_reach(id) is none
  claim not paths.connects(cell, steps)
  decreases steps

  if paths.grid.find(cell) is some(id) and steps > 0 {
    prove every next: Cell {
      if paths.joins(cell, next) { not paths.connects(next, steps - 1) }
    } by {
      lost_block_never_connects(paths, next, steps - 1)
    }
  }
}

pub proof fn found_means_connected(paths: Paths, cell: Cell) {
  require paths.is_sound() and not paths.is_searching()
  claim paths.is_connected(cell)
    == (paths.grid.find(cell) is some(id) and paths.known_reach(id) is not none)

  if paths.grid.find(cell) is some(id) and paths.known_reach(id) is some(reach) {
    steps = Steps { count: rank(cell, reach) }
    found_block_connects(paths, cell, steps.count)
  } else {
    prove every steps: Steps { not paths.connects(cell, steps.count) } by {
      lost_block_never_connects(paths, cell, steps.count)
    }
  }
}

pub proof fn nothing_floats(paths: Paths) {
  require paths.is_sound() and not paths.is_searching()
  require not paths.has_strays() and not paths.may_have_loose()
  claim every cell: Cell {
    if paths.grid.find(cell) is not none { paths.is_connected(cell) }
  } by {
    found_means_connected(paths, cell)
  }
}

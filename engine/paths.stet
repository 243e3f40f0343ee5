// Finds each standing block's best path to the ground, a small step at a time.
//
// A block's *reach* measures that path, first by its sideways and hanging steps, and then by the
// sideways ones alone, which are its *overhang*. Resting on a block is free, so a column that
// stands on the ground has a reach of 0. A block *leans* on each neighbor that gives it the fewest
// steps. Its *supports* are those that give it its whole reach, and one with no reach is *lost*.
// A path only goes through a heap from top to bottom.
//
// An edit only visits the blocks whose reach it changes, and their neighbors. First, each block
// that has no support left is lost. Then reach spreads back from the blocks that kept theirs, as in
// Dijkstra's algorithm. What's still lost after that has no connection to the ground. Edits may
// come between any two steps.

part grounded

import ./cause { Cause }
import ./cell { Cell, Side, opposite, sides_are_mutual, sides_are_the_touching_cells, touches }
import ./grid { Grid, Id, put_at }
import ./worklists { Agenda, Queue }

// The steps are in the high bits and the overhang in the low ones, so reaches add and compare as
// numbers do.
pub type Reach = Int where 0 <= it < Int.max_value()

const one_step = 1 << 32

// What it adds to a block's reach to lean on that side.
table cost(side: Side) -> Reach {
  :below => 0
  :above => one_step
  else   => one_step + 1
}

pub fn step_count(reach: Reach) -> Int { reach / one_step }

pub fn overhang(reach: Reach) -> Int { reach % one_step }

type Footing {
  reach: Reach?,
  // The reach that it had when it was last lost.
  lost_reach: Reach? = none,
  is_ground: Bool,
  is_heap: Bool,
  // What last took away one of its supports, or gave it a better one.
  cause: Cause,
}

pub type Paths {
  pub readonly grid: Grid = Grid.new(),
  footings: List<Footing> = [],
  // Blocks that have lost a support.
  doubted: Queue = Queue.new(),
  // Lost blocks that haven't looked at their neighbors yet.
  seeking: Queue = Queue.new(),
  // Blocks that a neighbor can give a better reach, in order of that reach.
  offers: Agenda = Agenda.new(),
  // Blocks that have been lost. Most are found again.
  strays: Queue = Queue.new(),
  // Strays that the search didn't find, which are waiting to fall.
  loose: Agenda = Agenda.new(),
}
  claim @footings.size == @grid.id_count()

pub fn Paths.new() -> Paths {
  claim result.is_sound() and result.grid.block_count() == 0

  Paths {}
}

pub fn Paths.reach(self, id: Id) -> Reach? {
  proved require @grid.has(id)

  @footings[id].reach
}

pub fn Paths.cause(self, id: Id) -> Cause {
  proved require @grid.has(id)

  @footings[id].cause
}

pub fn Paths.is_heap(self, id: Id) -> Bool {
  proved require @grid.has(id)

  @footings[id].is_heap
}

// Where a block stood on the paths. A support's rank is less than that of the block that it holds.
pub type Rank = (Reach, i32)

// Returns the rank that a lost block had, or none if it has never had a path to the ground.
pub fn Paths.lost_rank(self, id: Id) -> Rank? {
  proved require @grid.has(id)

  (try @footings[id].lost_reach, @grid.cell(id).y)
}

// Whether the block is part of the ground, or lies directly on the bottom of the world.
pub fn Paths.is_rooted(self, id: Id) -> Bool {
  proved require @grid.has(id)

  @footings[id].is_ground or @grid.cell(id).y == 0
}

// Whether the block passes weight to its neighbor on that side. Rooted blocks pass none, but this
// doesn't test for them.
pub fn Paths.leans(self, id: Id, side: Side) -> Bool {
  proved require @grid.has(id)

  @reach(id) is some(reach)
    and @offer(id, side) is some(offer)
    and step_count(offer) <= step_count(reach)
    and @can_lean(id, side)
}

// Whether the neighbor on that side leans on the block. This is quicker than asking the neighbor,
// whose links are seldom in the cache.
pub inline fn Paths.bears(self, id: Id, side: Side) -> Bool {
  proved require @grid.has(id)
  claim result == (@grid.neighbor(id, side) is some(neighbor) and @leans(neighbor, opposite(side)))

  @grid.neighbor(id, side) is some(neighbor)
    and @reach(neighbor) is some(neighbor_reach)
    and @reach(id) is some(reach)
    and step_count(one_further(reach, opposite(side))) <= step_count(neighbor_reach)
    and (side is :above or not (@is_heap(id) or @is_heap(neighbor)))
}

// Whether `search` has more to do. If it hasn't, every reach is right.
pub fn Paths.is_searching(self) -> Bool {
  not (@doubted.is_empty() and @seeking.is_empty() and @offers.is_empty())
}

// Whether `sift_stray` has more to do.
pub fn Paths.has_strays(self) -> Bool { not @strays.is_empty() }

// Whether `find_loose` has more to do.
pub fn Paths.may_have_loose(self) -> Bool { not @loose.is_empty() }

// Adds a block in an empty cell. It's lost until the search finds it.
pub fn Paths.add(edit self, cell: Cell, is_ground: Bool, is_heap: Bool, cause: Cause) -> Id {
  proved require @is_sound() and @grid.find(cell) is none
  claim @is_sound() and @grid.block_count() == old @grid.block_count() + 1

  id = @grid.add(cell)
  put_at(edit @footings, id, Footing { reach: none, is_ground, is_heap, cause })
  @seeking.add(id)
  @strays.add(id)
  id
}

pub fn Paths.remove(edit self, id: Id, cause: Cause) {
  proved require @is_sound() and @grid.has(id)
  claim @is_sound() and @grid.block_count() == old @grid.block_count() - 1

  @doubt_dependents(id, cause)
  @grid.remove(id)
}

// Turns a block into a heap, which may leave it and its neighbors without a support.
pub fn Paths.crumble(edit self, id: Id, cause: Cause) {
  proved require @is_sound() and @grid.has(id)
  claim @is_sound() and identical(@grid, old @grid)

  @doubt_dependents(id, cause)
  @doubted.add(id)
  @footings[id].is_heap = true
  @footings[id].cause = cause
}

// Takes one step, and returns the block that it gave a new reach, if any.
pub fn Paths.search(edit self) -> Id? {
  proved require @is_sound()
  claim @is_sound() and identical(@grid, old @grid)

  if @doubted.pop() is some(id) {
    if @grid.has(id) and @reach(id) is not none and not @is_held(id) { @lose(id) }
    return none
  }

  if @seeking.pop() is some(id) {
    if @better_reach(id) is some(reach) { @offers.add(id, @grid.cell(id), reach) }
    return none
  }

  (id, turn) = try @offers.pop()
  reach = try @better_reach(id)

  // The neighbor that made the offer has gone, so blocks with better offers go first.
  if reach > turn {
    @offers.add(id, @grid.cell(id), reach)
    return none
  }

  @accept(id, reach)
  id
}

// Takes one step, once the search is over. It takes a block off `strays`, and moves it to `loose`
// if the search didn't find it.
pub fn Paths.sift_stray(edit self) {
  proved require @is_sound()
  claim @is_sound() and identical(@grid, old @grid)

  id = @strays.pop() else return
  if @is_lost(id) { @list_as_loose(id) }
}

// Takes one step, once `strays` is empty. It returns the lowest block in `loose`, or drops it from
// that list if it has gone or been found since.
pub fn Paths.find_loose(edit self) -> Id? {
  proved require @is_sound()
  claim @is_sound() and identical(@grid, old @grid)

  (id, _) = try @loose.pop()
  if not @is_lost(id) { return none }

  // An edit may stop its chunk from taking it, so it stays listed for as long as it stands. It's
  // listed afresh because its id may have been another block's, in another cell, when it was added.
  @list_as_loose(id)
  id
}

fn Paths.is_lost(self, id: Id) -> Bool { @grid.has(id) and @reach(id) is none }

// They all have the same turn, so the lowest comes first.
fn Paths.list_as_loose(edit self, id: Id) {
  proved require @grid.has(id)

  @loose.add(id, @grid.cell(id), 0)
}

// Whether a block is joined to a neighbor on that side in a way that could hold it up. Most offers
// are too poor to take, so it's faster to ask this last.
pub fn Paths.can_lean(self, id: Id, side: Side) -> Bool {
  proved require @grid.has(id)

  neighbor = @grid.neighbor(id, side) else return false
  side is :below or not (@is_heap(id) or @is_heap(neighbor))
}

// Returns the neighbor on that side, if either of the two could hold the other up. A heap means
// nothing to the blocks beside it.
pub fn Paths.joined_neighbor(self, id: Id, side: Side) -> Id? {
  proved require @grid.has(id)

  neighbor = try @grid.neighbor(id, side)
  if side is :above or @can_lean(id, side) { neighbor } else { none }
}

// Returns the reach that a block would have by way of its neighbor on that side, if it can lean
// there.
fn Paths.offer(self, id: Id, side: Side) -> Reach? {
  proved require @grid.has(id)

  one_further(try @reach(try @grid.neighbor(id, side)), side)
}

fn one_further(reach: Reach, side: Side) -> Reach {
  if reach >= Int.max_value() - cost(side) { panic("a path has 2^31 sideways or hanging steps") }
  reach + cost(side)
}

fn Paths.is_supported(self, id: Id, side: Side) -> Bool {
  proved require @grid.has(id)
  claim result == @has_support(id, side)

  @reach(id) is some(reach)
    and @offer(id, side) is some(offer)
    and offer <= reach
    and @can_lean(id, side)
}

fn Paths.is_held(self, id: Id) -> Bool {
  proved require @grid.has(id)
  claim result == @has_hold(id)

  @is_rooted(id) or Side.all.any(side => @is_supported(id, side))
}

// Returns the best reach that a block could have now, if that's better than the one that it has.
fn Paths.better_reach(self, id: Id) -> Reach? {
  claim if @known_reach(id) is none and @can_be_found(id) { result is not none }
  claim if result is some(reach) {
    @grid.has(id) and @is_on_offer(id, reach) and (@known_reach(id) is not some(now) or reach < now)
  }

  if not @grid.has(id) { return none }

  var best: Reach? = if @is_rooted(id) { 0 } else { none }
  for done, side in Side.all {
    invariant if best is some(reach) {
      @is_on_offer(id, reach)
    } else {
      not @has_root(id)
        and every tried: Side { Int(tried) >= done or @reach_beside(id, tried) is none }
    }

    offer = @offer(id, side)
    if is_better(offer, best) and @can_lean(id, side) { best = offer }
  }

  if is_better(best, @reach(id)) { best } else { none }
}

fn is_better(reach: Reach?, other: Reach?) -> Bool {
  reach is some(steps) and (other is not some(other_steps) or steps < other_steps)
}

fn Paths.lose(edit self, id: Id) {
  proved require @grid.has(id)

  @doubt_dependents(id, @cause(id))
  @footings[id].lost_reach = @footings[id].reach.take()
  @seeking.add(id)
  @strays.add(id)
}

fn Paths.doubt_dependents(edit self, id: Id, cause: Cause) {
  proved require @grid.has(id)
  claim identical(self, Paths { ..old self, doubted: @doubted, footings: @footings })
  claim @has_same_reaches(old self)
  claim every other: Id {
    if (old @doubted).has(other) { @doubted.has(other) }
  }

  claim every other: Id, side: Side {
    if (old self).has_support(other, side) and @grid.neighbor(other, side) == id {
      @doubted.has(other)
    }
  }

  proof sides_are_mutual()

  // A lost block supports nothing.
  if @reach(id) is none { return }
  for done, side in Side.all {
    invariant @has_same_reaches(old self)
    invariant every other: Id {
      if (old @doubted).has(other) { @doubted.has(other) }
    }

    invariant every other: Id, toward: Side {
      if (old self).has_support(other, toward) and @grid.neighbor(other, toward) == id {
        Int(opposite(toward)) >= done or @doubted.has(other)
      }
    }

    neighbor = @grid.neighbor(id, side) else continue
    if not @is_supported(neighbor, opposite(side)) { continue }
    @doubted.add(neighbor)
    @footings[neighbor].cause = cause
  }
}

fn Paths.accept(edit self, id: Id, reach: Reach) {
  proved require @grid.has(id)

  // A lost block is moving because of what cut it off, and not because of what finds it.
  if @reach(id) is not none and @offerer(id, reach) is some(support) {
    @footings[id].cause = @cause(support)
  }

  @footings[id].reach = reach
  @offer_to_neighbors(id, reach)
}

// Returns a neighbor that can give a block this reach.
fn Paths.offerer(self, id: Id, reach: Reach) -> Id? {
  proved require @grid.has(id)
  claim if result is some(neighbor) { @grid.has(neighbor) }

  @grid.neighbor(
    id,
    try Side.all.first_where(side => @offer(id, side) == reach and @can_lean(id, side)),
  )
}

fn Paths.offer_to_neighbors(edit self, id: Id, reach: Reach) {
  proved require @grid.has(id)
  claim identical(self, Paths { ..old self, offers: @offers })
  claim every other: Id {
    if (old @offers).has(other) { @offers.has(other) }
  }

  claim every other: Id, side: Side {
    if @known_reach(other) is none and @holder(other, side) == id { @offers.has(other) }
  }

  proof sides_are_mutual()
  for done, side in Side.all {
    invariant every other: Id, toward: Side {
      if @known_reach(other) is none and @holder(other, toward) == id {
        Int(opposite(toward)) >= done or @offers.has(other)
      }
    }

    neighbor = @grid.neighbor(id, side) else continue
    offer = one_further(reach, opposite(side))
    if not is_better(offer, @reach(neighbor)) or not @can_lean(neighbor, opposite(side)) {
      continue
    }

    @offers.add(neighbor, @grid.cell(neighbor), offer)
  }
}

// Passes weight down the paths, and works out each block's stress. weighing.stet has the sums for
// one block.
//
// Blocks are weighed from the top of the paths down, and only if something near them has changed.

import ./blame { Blame, Reading }
import ./cause { Cause }
import ./cell { Side, opposite }
import ./grid { Id, put_at }
import ./material { Material, MaterialId, snap_to_limit }
import ./paths { Paths, overhang, step_count }
import ./weighing { Share, Stance, Weighing }
import ./worklists { Agenda }

pub type Bearing {
  pub readonly material: MaterialId,
  // The weight of whatever the game has resting on it.
  pub readonly burden: F32 = 0,
  // The weight of the rubble that has landed on it.
  pub readonly rubble: F64 = 0,
  // The weight on the block, including its own.
  pub readonly load: F64 = 0,
  // Over 1 is overloaded.
  pub readonly stress: F64 = 0,
  share: Share = Share {},
  // The stress that a blow adds, for each unit of its force.
  stress_per_blow: F64,
}

pub type Loads {
  pub readonly materials: List<Material>,
  bearings: List<Bearing> = [],
  unweighed: Agenda = Agenda.new(),
  pub readonly blame: Blame = Blame.new(),
}
  claim @blame.id_count() == @id_count()
  claim every bearing in @bearings { bearing.material < @materials.size }

pub spec fn Loads.id_count(self) -> Size { @bearings.size }

pub spec fn Loads.stress(self, id: Id) -> F64 { @bearings.get(id)?.stress else 0.0 }

// Whether that's a standing block, and it and its neighbors have bearings.
pub spec fn Loads.knows(self, paths: Paths, id: Id) -> Bool {
  paths.grid.has(id) and @id_count() == paths.grid.id_count()
}

pub fn Loads.new(materials: [Material]) -> Loads { Loads { materials } }

pub fn Loads.bearing(self, id: Id) -> read Bearing {
  proved require id < @id_count()

  @bearings[id]
}

pub fn Loads.material(self, id: Id) -> read Material {
  proved require id < @id_count()

  @materials[@bearings[id].material]
}

// Returns the weight that the block falls with, which is its own and its rubble's. Its burden is
// left behind.
pub fn Loads.weight(self, id: Id) -> F64 {
  proved require id < @id_count()

  F64(@material(id).weight) + @bearings[id].rubble
}

pub fn Loads.stress_under_blow(self, id: Id, force: F64) -> F64 {
  proved require id < @id_count()

  snap_to_limit(@bearings[id].stress + force * @bearings[id].stress_per_blow)
}

pub fn Loads.is_weighing(self) -> Bool { not @unweighed.is_empty() }

pub fn Loads.add(edit self, id: Id, material: MaterialId, cause: Cause) {
  proved require id <= @id_count() and material < @materials.size

  @blame.add(id, cause)
  put_at(edit @bearings, id, Bearing {
    material,
    stress_per_blow: 1.0 / F64(@materials[material].strength),
  })
}

pub fn Loads.add_rubble(edit self, paths: Paths, id: Id, weight: F64, cause: Cause) {
  proved require @knows(paths, id)

  @bearings[id].rubble += weight
  @blame.add_rubble(id, cause, weight)
  @schedule(paths, id)
}

pub fn Loads.clear_rubble(edit self, paths: Paths, id: Id) {
  proved require @knows(paths, id)

  @bearings[id].rubble = 0
  @blame.clear_rubble(id)
  @schedule(paths, id)
}

pub fn Loads.set_burden(edit self, paths: Paths, id: Id, weight: F32) {
  proved require @knows(paths, id)

  if weight == @bearings[id].burden { return }
  @bearings[id].burden = weight
  @schedule(paths, id)
}

// Lists a block to be weighed again. A lost block is left until the search finds it.
fn Loads.schedule(edit self, paths: Paths, id: Id) {
  proved require @knows(paths, id)

  if turn_to_weigh(paths, id) is some(turn) { @unweighed.add(id, paths.grid.cell(id), turn) }
}

// Call this when a block has been given a new reach.
pub fn Loads.mark_new_reach(edit self, paths: Paths, id: Id, cause: Cause) {
  proved require @knows(paths, id)

  @blame.divert(id, cause)
  @schedule(paths, id)
  @mark_neighbors(paths, id, cause)
}

// Call this just before a block becomes a heap, while it's still joined to its neighbors.
pub fn Loads.crumble(edit self, paths: Paths, id: Id, cause: Cause) {
  proved require @knows(paths, id)

  @bearings[id].stress = 0
  @blame.undermine_neighbors(paths, id, cause, is_gone: false)
  @mark_new_reach(paths, id, cause)
}

// Call this just before a block is removed or breaks. One that comes loose holds nothing up.
pub fn Loads.note_removal(edit self, paths: Paths, id: Id, cause: Cause) {
  proved require @knows(paths, id)

  @blame.undermine_neighbors(paths, id, cause, is_gone: true)
  @blame.relieve_supports(paths, id, cause)
}

pub fn Loads.mark_neighbors(edit self, paths: Paths, id: Id, cause: Cause) {
  proved require @knows(paths, id)

  for side in Side.all {
    neighbor = paths.grid.neighbor(id, side) else continue

    // A heap means nothing to the blocks beside it, so neither is blamed for the other's load.
    if side is not :above and not paths.can_lean(id, side) { continue }
    has_leaned = @blame.has_leaned(neighbor, opposite(side))
    if has_leaned or paths.leans(neighbor, opposite(side)) { @blame.divert(neighbor, cause) }
    @schedule(paths, neighbor)
  }
}

// Takes one step, once no block is lost, and returns the block whose stress it changed, if any.
pub fn Loads.weigh_next(edit self, paths: Paths) -> Id? {
  proved require @id_count() == paths.grid.id_count()
  claim if result is some(id) { paths.grid.has(id) }

  changed = if @unweighed.pop() is some((id, turn)) and @take_turn(paths, id, turn) {
    id
  } else {
    none
  }

  // Weighing is the last part of a check.
  if @unweighed.is_empty() { @blame.finish_check() }
  changed
}

// Weighs a block if its turn has really come, and returns whether that changed its stress.
fn Loads.take_turn(edit self, paths: Paths, id: Id, turn: Int) -> Bool {
  proved require @id_count() == paths.grid.id_count()

  if not paths.grid.has(id) { return false }

  // An edit has moved the block down the paths since it was listed.
  if turn_to_weigh(paths, id) != turn {
    @schedule(paths, id)
    return false
  }

  before = @bearings[id]
  weighing = @weigh(paths, id)
  after = @bearing_after(paths, id, weighing)
  @bearings[id] = after
  reading = Reading.of(weighing, after.burden)
  has_news = @blame.judge(paths, id, @materials[after.material], reading, after.stress)
  if has_news or after.share != before.share {
    for side in Side.all {
      support = paths.grid.neighbor(id, side) else continue
      if paths.leans(id, side) { @schedule(paths, support) }
    }
  }

  after.stress != before.stress
}

// A support has fewer steps to the ground than the block that leans on it, or else is lower. So in
// this order, a block comes before all that hold it up.
fn turn_to_weigh(paths: Paths, id: Id) -> Int? {
  proved require paths.grid.has(id)

  reach = try paths.reach(id)
  -((step_count(reach) << 31) + paths.grid.cell(id).y)
}

// Adds up what's on a block, and what holds it up. All that lean on it must have been weighed.
fn Loads.weigh(self, paths: Paths, id: Id) -> Weighing {
  proved require @knows(paths, id)

  strength = F64(@material(id).strength)
  var found = Weighing { stance: @stance(paths, id), load: @weight(id) + F64(@bearings[id].burden) }
  for side in Side.all {
    neighbor = paths.grid.neighbor(id, side) else continue
    is_sideways = side is not :below | :above
    if paths.leans(neighbor, opposite(side)) {
      share = @bearings[neighbor].share
      found.bears[Int(side)] = true
      found.load += share.load * strength
      found.leverage += (share.leverage + if is_sideways { share.load } else { 0.0 }) * strength
    } else if paths.leans(id, side) {
      support = @material(neighbor).strength
      found.supports[Int(side)] = support
      found.support_strength += support
      if is_sideways { found.sideways_strength += support }
    }
  }

  found
}

fn Loads.bearing_after(self, paths: Paths, id: Id, weighing: Weighing) -> Bearing {
  proved require @knows(paths, id) and paths.known_reach(id) is not none

  strength = F64(@material(id).strength)
  reach = paths.reach(id) else never
  Bearing {
    ..@bearings[id],
    load: weighing.load,
    stress: if paths.is_heap(id) { 0 } else { snap_to_limit(weighing.stress(strength)) },
    share: weighing.share(),
    stress_per_blow: weighing.stress_per_blow(strength, overhang(reach)),
  }
}

fn Loads.stance(self, paths: Paths, id: Id) -> Stance {
  proved require @knows(paths, id)

  if @material(id).is_ground { return :ground }
  if paths.is_rooted(id) { return :bottom }
  if paths.reach(id) == 0 { :column } else { :bending(@bending_limit(paths, id)) }
}

// A deep beam is stiffer than a thin one, by the square of its depth. Only the solid blocks
// directly above and below are counted.
fn Loads.bending_limit(self, paths: Paths, id: Id) -> F64 {
  proved require @knows(paths, id)

  depth = 1 + [Side.below, :above].count(side => {
    paths.grid.neighbor(id, side) is some(neighbor) and not paths.is_heap(neighbor)
  })

  F64(@material(id).bending_strength) * F64(depth * depth)
}

// Passes weight down the paths, and works out each block's stress. weighing.stet has the sums for
// one block.
//
// Blocks are weighed from the top of the paths down, and only if something near them has changed.

import ./cell { Side }
import ./grid { Id, put_at }
import ./material { Material, MaterialId, snap_to_limit }
import ./paths { Paths, overhang, step_count }
import ./weighing { Share, Stance, Weighing }
import ./worklists { Agenda }

pub type Bearing {
  pub readonly material: MaterialId,
  // The weight of whatever the game has resting on it.
  pub readonly burden: F32 = 0,
  // The weight of the rubble that has landed on it.
  pub readonly rubble: F64 = 0,
  // The weight on the block, including its own.
  pub readonly load: F64 = 0,
  // Over 1 is overloaded.
  pub readonly stress: F64 = 0,
  share: Share = Share {},
  // The stress that a blow adds, for each unit of its force.
  stress_per_blow: F64,
}

pub type Loads {
  pub readonly materials: List<Material>,
  bearings: List<Bearing> = [],
  unweighed: Agenda = Agenda.new(),
}
  claim every bearing in @bearings { bearing.material < @materials.size }

pub spec fn Loads.id_count(self) -> Size { @bearings.size }

pub spec fn Loads.stress(self, id: Id) -> F64 { @bearings.get(id)?.stress else 0.0 }

// Whether that's a standing block, and it and its neighbors have bearings.
pub spec fn Loads.knows(self, paths: Paths, id: Id) -> Bool {
  paths.grid.has(id) and @id_count() == paths.grid.id_count()
}

pub fn Loads.new(materials: [Material]) -> Loads { Loads { materials } }

pub fn Loads.bearing(self, id: Id) -> read Bearing {
  proved require id < @id_count()

  @bearings[id]
}

pub fn Loads.material(self, id: Id) -> read Material {
  proved require id < @id_count()

  @materials[@bearings[id].material]
}

// Returns the weight that the block falls with, which is its own and its rubble's. Its burden is
// left behind.
pub fn Loads.weight(self, id: Id) -> F64 {
  proved require id < @id_count()

  F64(@material(id).weight) + @bearings[id].rubble
}

pub fn Loads.stress_under_blow(self, id: Id, force: F64) -> F64 {
  proved require id < @id_count()

  snap_to_limit(@bearings[id].stress + force * @bearings[id].stress_per_blow)
}

pub fn Loads.is_weighing(self) -> Bool { not @unweighed.is_empty() }

pub fn Loads.add(edit self, id: Id, material: MaterialId) {
  proved require id <= @id_count() and material < @materials.size

  put_at(edit @bearings, id, Bearing {
    material,
    stress_per_blow: 1.0 / F64(@materials[material].strength),
  })
}

pub fn Loads.add_rubble(edit self, paths: Paths, id: Id, weight: F64) {
  proved require @knows(paths, id)

  @bearings[id].rubble += weight
  @schedule(paths, id)
}

pub fn Loads.clear_rubble(edit self, paths: Paths, id: Id) {
  proved require @knows(paths, id)

  @bearings[id].rubble = 0
  @schedule(paths, id)
}

pub fn Loads.set_burden(edit self, paths: Paths, id: Id, weight: F32) {
  proved require @knows(paths, id)

  if weight == @bearings[id].burden { return }
  @bearings[id].burden = weight
  @schedule(paths, id)
}

// Call this when a block becomes a heap.
pub fn Loads.clear_stress(edit self, id: Id) {
  proved require id < @id_count()

  @bearings[id].stress = 0
}

// Lists a block to be weighed again. A lost block is left until the search finds it.
pub fn Loads.schedule(edit self, paths: Paths, id: Id) {
  proved require @knows(paths, id)

  if turn_to_weigh(paths, id) is some(turn) { @unweighed.add(id, paths.grid.cell(id), turn) }
}

// Lists the neighbors that a block leans on.
pub fn Loads.schedule_supports(edit self, paths: Paths, id: Id) {
  proved require @knows(paths, id)

  for side in Side.all {
    support = paths.grid.neighbor(id, side) else continue
    if paths.leans(id, side) { @schedule(paths, support) }
  }
}

// Takes one step, once no block is lost, and returns a block to weigh now, if it finds one.
pub fn Loads.next_to_weigh(edit self, paths: Paths) -> Id? {
  proved require @id_count() == paths.grid.id_count()
  claim if result is some(id) { paths.grid.has(id) and paths.known_reach(id) is not none }

  (id, turn) = try @unweighed.pop()
  if not paths.grid.has(id) { return none }
  if turn_to_weigh(paths, id) == turn { return id }

  // An edit has moved the block down the paths since it was listed.
  @schedule(paths, id)
  none
}

// A support has fewer steps to the ground than the block that leans on it, or else is lower. So in
// this order, a block comes before all that hold it up.
fn turn_to_weigh(paths: Paths, id: Id) -> Int? {
  proved require paths.grid.has(id)

  reach = try paths.reach(id)
  -((step_count(reach) << 31) + paths.grid.cell(id).y)
}

// Adds up what's on a block, and what holds it up. All that lean on it must have been weighed.
pub inline fn Loads.weigh(self, paths: Paths, id: Id) -> Weighing {
  proved require @knows(paths, id)

  strength = F64(@material(id).strength)
  var found = Weighing { stance: @stance(paths, id), load: @weight(id) + F64(@bearings[id].burden) }
  for side in Side.all {
    neighbor = paths.grid.neighbor(id, side) else continue
    is_sideways = side is not :below | :above
    if paths.bears(id, side) {
      share = @bearings[neighbor].share
      found.bears[Int(side)] = true
      found.load += share.load * strength
      found.leverage += (share.leverage + if is_sideways { share.load } else { 0.0 }) * strength
    } else if paths.leans(id, side) {
      support = @material(neighbor).strength
      found.supports[Int(side)] = support
      found.support_strength += support
      if is_sideways { found.sideways_strength += support }
    }
  }

  found
}

// Brings a block's bearing in line with its weighing. Returns whether its supports now get a
// different share from it.
pub fn Loads.update(edit self, paths: Paths, id: Id, weighing: Weighing) -> Bool {
  proved require @knows(paths, id) and paths.known_reach(id) is not none

  strength = F64(@material(id).strength)
  reach = paths.reach(id) else never
  edit bearing = @bearings[id]
  bearing.load = weighing.load
  bearing.stress = if paths.is_heap(id) { 0 } else { snap_to_limit(weighing.stress(strength)) }
  bearing.stress_per_blow = weighing.stress_per_blow(strength, overhang(reach))
  share_before = replace(edit bearing.share, weighing.share())
  bearing.share != share_before
}

fn Loads.stance(self, paths: Paths, id: Id) -> Stance {
  proved require @knows(paths, id)

  if @material(id).is_ground { return :ground }
  if paths.is_rooted(id) { return :bottom }
  if paths.reach(id) == 0 { :column } else { :bending(@bending_limit(paths, id)) }
}

// A deep beam is stiffer than a thin one, by the square of its depth. Only the solid blocks
// directly above and below are counted.
fn Loads.bending_limit(self, paths: Paths, id: Id) -> F64 {
  proved require @knows(paths, id)

  depth = 1 + [Side.below, :above].count(side => {
    paths.grid.neighbor(id, side) is some(neighbor) and not paths.is_heap(neighbor)
  })

  F64(@material(id).bending_strength) * F64(depth * depth)
}

// Random games, in which a referee checks every rule at once.

import random
import ./draws { Edit, any_burden, any_cell, any_toggle }
import ./helpers { plenty, stone }
import ./referee { Referee, any_referee }

fn toggle_at_random(edit referee: Referee, edit rng: random.Rng, count: Int) {
  for _ in 0..count { referee.apply(any_toggle(edit rng)) }
}

fn burden_at_random(edit referee: Referee, edit rng: random.Rng, count: Int) {
  for _ in 0..count { referee.apply(any_burden(edit rng)) }
}

test "every rule holds, however edits and ticks are mixed" (seed: u64) {
  set_time_limit(120s)
  var rng = random.new(seed), referee = any_referee(edit rng)
  toggle_at_random(edit referee, edit rng, rng.below(90))
  most_work = [5, 30, 200, 1000][rng.below(4)]
  has_burdens = each(false, true)
  for _ in 0..80 {
    if has_burdens { burden_at_random(edit referee, edit rng, rng.below(4)) }
    if rng.below(3) == 0 { toggle_at_random(edit referee, edit rng, 1 + rng.below(3)) }
    if rng.below(8) == 0 { referee.clear_rubble(any_cell(edit rng)) }
    _ = referee.tick(u32(rng.below(most_work)))
  }

  _ = referee.settle(plenty)
}

test "the allowance changes when things happen, and not what happens" (seed: u64) {
  set_time_limit(120s)
  var rng = random.new(seed), fast = any_referee(edit rng), slow = copy fast
  allowance = u32(1 + rng.below(12))
  has_burdens = each(false, true)
  for count in [50, 5, 20] {
    for _ in 0..count {
      var changes: List<Edit> = [any_toggle(edit rng)]
      if has_burdens { changes.push(any_burden(edit rng)) }
      for change in changes {
        fast.apply(change)
        slow.apply(change)
      }
    }

    expect slow.settle(allowance) == fast.settle(plenty)
  }
}

test "every rule holds when many blocks go at once, as in a blast" (seed: u64) {
  set_time_limit(120s)
  var rng = random.new(seed), referee = any_referee(edit rng)
  for _ in 0..6 {
    for _ in 0..40 {
      cell = any_cell(edit rng)
      if not referee.world.is_standing(cell) { referee.apply(:toggle(cell, stone)) }
    }

    _ = referee.settle(plenty)
    for _ in 0..25 {
      cell = any_cell(edit rng)
      if referee.world.is_standing(cell) { referee.apply(:toggle(cell, stone)) }
    }

    _ = referee.settle(plenty)
  }
}

// What blocks are made of. A game gives F32s and the library works in F64s, so no load can
// overflow.

// A material's position in the list that the world was made with.
pub type MaterialId = u32

pub data Material {
  // One block's weight, in any unit.
  weight: F32,
  // The most weight that a block can carry, including its own.
  strength: F32,
  // The most leverage that a block can bear, as weight times cells of overhang.
  bending_strength: F32,
  // How many ticks a block lasts when it's just overloaded. At twice its limit, it lasts half as
  // long.
  endurance: F32,
  // Such a block is part of the ground. It needs no support, and only the player can remove it.
  is_ground: Bool = false,
  // Such a block becomes a heap when it lands or is crushed, where another would become rubble.
  is_heaping: Bool = false,
}

// A heap has to rest on something, and the ground doesn't, so no material is both.
pub fn Material.makes_heaps(self) -> Bool { @is_heaping and not @is_ground }

pub fn Material.is_valid(self) -> Bool {
  is_zero_or_more(@weight)
    and is_positive(@strength)
    and is_positive(@bending_strength)
    and is_positive(@endurance)
}

// A game's numbers, such as 0.1, are already rounded to F32s, and up to three of them meet in one
// ratio. This covers that, and the far smaller rounding of the library's own sums.
const rounding = 2.0 * F64(F32.epsilon())

// Takes a stress or a block's cracks, whose limit is 1, and returns 1 if only rounding keeps it
// from that. Otherwise luck would decide what becomes of a block that's exactly at its limit.
pub fn snap_to_limit(ratio: F64) -> F64 {
  if (ratio - 1.0).abs() <= rounding { 1.0 } else { ratio }
}

pub fn is_overloaded(stress: F64) -> Bool { stress > 1.0 }

pub fn is_positive(number: F32) -> Bool { number.is_finite() and number > 0.0 }

pub fn is_zero_or_more(number: F32) -> Bool { number.is_finite() and number >= 0.0 }

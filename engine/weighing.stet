// The physics of one block: what's on it, what it passes on, and how stressed that leaves it.
//
// A block shares its load among its supports, in proportion to their strength. Each sideways step
// adds that load to its *leverage*, which travels with it until it gets to a column that stands on
// the ground. So the leverage at the root of a beam grows with the square of its length.

// How a block is held up.
pub type Stance =
  // It's part of the ground, and feels no stress.
  | ground
  // It lies on the bottom of the world, which takes its whole load.
  | bottom
  // It's in a column that stands on the ground, where leverage ends.
  | column
  // Its path has a sideways or hanging step. The number is the most leverage that it can bear.
  | bending(F64)

// What a block passes to a support, for each unit of that support's strength.
pub data Share { load: F64 = 0, leverage: F64 = 0 }

// What weighing a block found.
pub data Weighing {
  stance: Stance,
  // The weight on the block, including its own.
  load: F64,
  // The leverage that comes with that load from the blocks that lean on it.
  leverage: F64 = 0,
  // Whether the neighbor on each side leans on it.
  bears: [Bool; 6] = [false; 6],
  // The strength of the neighbor on each side that it leans on, or else 0.
  supports: [F32; 6] = [0; 6],
  // The sum of those, and the sum of the four that are beside it.
  support_strength: F64 = 0,
  sideways_strength: F64 = 0,
}

pub fn Weighing.share(self) -> Share {
  match @stance {
    :ground | :bottom => Share {}
    :column => Share { load: @load / @support_strength }
    :bending(_) => Share {
      load: @load / @support_strength,
      leverage: @leverage / @support_strength,
    }
  }
}

// Returns the stress in a solid block of this strength.
pub fn Weighing.stress(self, strength: F64) -> F64 {
  match @stance {
    :ground => 0
    :bottom | :column => @load / strength
    :bending(limit) => @load / strength + (@leverage + @share().load * @sideways_strength) / limit
  }
}

// Returns the stress that a blow adds, for each unit of its force. A blow acts with the leverage of
// the whole overhang, so the middle of a span is its weak spot.
pub fn Weighing.stress_per_blow(self, strength: F64, overhang: Int) -> F64 {
  :bending(limit) = @stance else return 1.0 / strength
  1.0 / strength + F64(overhang) / limit
}

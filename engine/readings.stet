// What blame keeps of a block's weighing. It's enough to work out where any force on the block
// would go. The numbers needn't be exact, so they're F32s.

import ./cell { Side }
import ./weighing { Weighing }

// Some weight, and the leverage that it has gathered.
pub data Force { load: F32 = 0, leverage: F32 = 0 }

pub fn Force.plus(self, other: Force) -> Force {
  Force { load: @load + other.load, leverage: @leverage + other.leverage }
}

pub fn Force.reversed(self) -> Force { Force { load: -@load, leverage: -@leverage } }

pub fn Force.magnitude(self) -> F32 { @load.abs() + @leverage.abs() }

pub data Reading {
  force: Force = Force {},
  // Whether the neighbor on each side leans on it.
  bears: [Bool; 6] = [false; 6],
  // The part of its load that goes to each side.
  parts: [F32; 6] = [0; 6],
  // The stress that each unit of leverage gives it. This is 0 where leverage ends.
  pliancy: F32 = 0,
  burden: F32 = 0,
}

pub fn Reading.of(weighing: Weighing, burden: F32) -> Reading {
  force = Force { load: F32(weighing.load), leverage: F32(weighing.leverage) }
  var reading = Reading { force, bears: weighing.bears, burden }
  if weighing.stance is :column | :bending(_) {
    for at, strength in weighing.supports {
      reading.parts[at] = F32(F64(strength) / weighing.support_strength)
    }
  }

  if weighing.stance is :bending(limit) { reading.pliancy = F32(1.0 / limit) }
  reading
}

pub fn Reading.leans(self, side: Side) -> Bool { @parts[Int(side)] > 0.0 }

// Returns what the block would pass to that side, of a force that was on it.
pub fn Reading.pass(self, force: Force, side: Side) -> Force {
  part = @parts[Int(side)]
  if part == 0.0 { return Force {} }
  leverage = force.leverage + if side is :below | :above { 0.0 } else { force.load }
  Force { load: force.load * part, leverage: if @pliancy > 0.0 { leverage * part } else { 0.0 } }
}

// Returns what the block passed to that side, of all that was on it.
pub fn Reading.passed(self, side: Side) -> Force { @pass(@force, side) }

// Returns the leverage that a force on the block would have, with the step to its supports.
pub fn Reading.leverage_of(self, force: Force) -> F64 {
  Side.all.sum(side => F64(@pass(force, side).leverage))
}

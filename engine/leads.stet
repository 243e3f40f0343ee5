// The causes that have changed a block's load the most in one check, and how much each has.
// blame.stet says how they're found, and how they become charges.

import ./cause { Cause, count_as_one }
import ./readings { Force }

// The force is negative if the cause has taken weight off.
pub data Lead { cause: Cause, force: Force }

// A step has to stay small, so there's only room for a cart's move, which is two edits, and one
// more.
pub type Leads { pub readonly slots: [Lead?; 3] = [none, none, none] }

pub fn Leads.new() -> Leads { Leads {} }

pub fn Leads.is_empty(self) -> Bool { @slots[0] is none }

pub fn Leads.add(edit self, cause: Cause, force: Force) {
  for edit slot in @slots {
    edit lead = slot else {
      slot = Lead { cause, force }
      return
    }

    if count_as_one(lead.cause, cause) {
      if force.load > lead.force.load and cause.failure != lead.cause.failure { lead.cause = cause }
      lead.force = lead.force.plus(force)
      return
    }
  }

  // The smallest makes way. The heaviest never does, since leverage means nothing to a column.
  forces = [@force(0), @force(1), @force(2), force]
  heaviest = forces.find_max_by(other => other.load)
  var smallest = if heaviest == 3 { 0 } else { 3 }
  for at in 0..3 {
    if at != heaviest and forces[at].magnitude() < forces[smallest].magnitude() { smallest = at }
  }

  if smallest < 3 { @slots[smallest] = Lead { cause, force } }
}

fn Leads.force(self, at: Int) -> Force {
  proved require 0 <= at < 3

  @slots[at]?.force else Force {}
}

// Counts the compositions that the search for a verdict may still make. It can't read the count, so
// a limit can stop it but can't steer it to another answer.

import ../sizechange { Limit }

// None is no limit.
pub type Budget { left: Limit? }

pub data OverBudget {}

pub fn Budget.new(limit: Limit?) -> Budget { Budget { left: limit } }

pub spec fn Budget.is_limited(self) -> Bool { @left is not none }

// This is what's left of `earlier` after that many compositions.
pub spec fn Budget.is_after(self, earlier: Budget, compositions: Int) -> Bool {
  had = earlier.left else return @left is none
  @left is some(left) and left + compositions == had
}

pub spec fn Budget.covers(self, compositions: Int) -> Bool {
  left = @left else return true
  compositions <= left
}

// Pays for one composition.
pub fn Budget.spend(edit self) fails OverBudget {
  left = @left else return
  if left == 0 { fail OverBudget {} }
  @left = left - 1
}

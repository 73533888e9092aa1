// Says what the stated changes mean, in terms of the sizes that arguments really have. The claims
// are written in these terms, which know nothing of graphs or of composing them.

pub module

import ./sizechange { Change }

// The size of each argument of a definition, by position. There's no upper limit.
pub spec data Sizes { values: List<Int> }

// A size is never negative, which is why it can't shrink forever.
pub spec fn Sizes.at(self, position: Int) -> Int {
  claim result >= 0

  max(@values.get(position) else 0, 0)
}

// Whether a caller with the sizes `before` and a callee with the sizes `after` fit these changes.
pub spec fn obeys(changes: [Change], before: Sizes, after: Sizes) -> Bool {
  every change in changes {
    match change.relation {
      :smaller => after.at(change.callee_argument) < before.at(change.caller_argument)
      :no_larger => after.at(change.callee_argument) <= before.at(change.caller_argument)
    }
  }
}

// Says what the stated changes mean, in terms of the sizes that arguments really have. The claims
// are written in these terms, which know nothing of graphs or of composing them.

pub module

import ./sizechange { Change }

// The size of each argument of a definition, by position. There's no upper limit.
pub spec data Sizes { values: List<Int> }

// A size is never negative, which is why it can't shrink forever.
pub spec fn Sizes.at(self, position: Int) -> Int {
  claim result >= 0

  max(@values.get(position) else 0, 0)
}

// Whether a caller with the sizes `before` and a callee with the sizes `after` fit these changes.
pub spec fn obeys(changes: [Change], before: Sizes, after: Sizes) -> Bool {
  every change in changes {
    match change.relation {
      :smaller => after.at(change.callee_argument) < before.at(change.caller_argument)
      :no_larger => after.at(change.callee_argument) <= before.at(change.caller_argument)
    }
  }
}

// One moment in a chain of calls: the definition that's running, and the sizes that it was given.
pub spec data State<Name> { definition: Name, sizes: Sizes }

// The states that a chain of calls goes through, in order.
pub spec data Run<Name> { states: List<State<Name>> }

// Whether the run makes at least one call, and ends just as it began. It can then repeat forever.
pub spec fn Run.is_closed<Name: Equal>(self) -> Bool {
  @states.size >= 2 and @states[0] == @states[@states.size - 1]
}

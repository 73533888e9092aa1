// What a graph's operations mean for real sizes.

part of size_graph

// Any sizes that fit `changes` also fit `weaker`.
pub spec fn entails(changes: [Change], weaker: [Change]) -> Bool {
  opaque
  every before: Sizes {
    every after: Sizes {
      if obeys(changes, before, after) { obeys(weaker, before, after) }
    }
  }
}

// `whole` is true of any call that fits `first`, followed by any that fits `second`.
pub spec fn follows_from(whole: [Change], first: [Change], second: [Change]) -> Bool {
  opaque
  every before: Sizes {
    every middle: Sizes {
      every after: Sizes {
        if obeys(first, before, middle) and obeys(second, middle, after) {
          obeys(whole, before, after)
        }
      }
    }
  }
}

// `whole` says all that `first` and then `second` say about the two ends.
pub spec fn loses_nothing(whole: [Change], first: [Change], second: [Change]) -> Bool {
  opaque
  has_joins(whole, first, second)
}

spec fn has_joins(whole: [Change], first: [Change], second: [Change]) -> Bool {
  every a in first {
    every b in second {
      if a.callee_argument == b.caller_argument {
        any known in whole { says_as_much(known, joined(a, b)) }
      }
    }
  }
}

// Some sizes fit these changes as both the caller's and the callee's.
pub spec fn can_repeat(changes: [Change]) -> Bool {
  any sizes: Sizes { obeys(changes, sizes, sizes) }
}

// Like `obeys`, but what's smaller is smaller by at least `gap`.
pub spec fn obeys_by(changes: [Change], before: Sizes, after: Sizes, gap: Int) -> Bool {
  every change in changes {
    after.at(change.callee_argument) + (if change.relation is :smaller { gap } else { 0 })
      <= before.at(change.caller_argument)
  }
}

spec fn is_joined(change: Change, first: [Change], second: [Change]) -> Bool {
  any a in first {
    any b in second {
      a.callee_argument == b.caller_argument and change == joined(a, b)
    }
  }
}

proof fn lap_of_one(graph: SizeGraph) {
  claim can_repeat(graph.changes) == lap.can_repeat([graph])

  prove every sizes: Sizes {
    if obeys(graph.changes, sizes, sizes) { lap.can_repeat([graph]) }
  } by {
    prove Lap { sizes: [sizes, sizes] }.repeats([graph])
  }
}

// Sizes may be as long as a proof likes, so these list every position that a change could name.
pub spec fn positions() -> [Int] { range_list(0, (1 << 56) + 1) }

// The least size that the caller's argument at `position` can have, if the callee has `after`.
spec fn least_size(changes: [Change], after: Sizes, position: Int) -> Int {
  claim result >= 0
  claim every change in changes {
    if change.caller_argument == position { needed_by(change, after) <= result }
  }

  claim result == 0 or any change in changes {
    change.caller_argument == position and needed_by(change, after) == result
  }

  last = changes.last() else return 0
  others = least_size(changes[..changes.size - 1], after, position)
  if last.caller_argument == position { max(others, needed_by(last, after)) } else { others }
}

spec fn needed_by(change: Change, after: Sizes) -> Int {
  after.at(change.callee_argument) + if change.relation is :smaller { 1 } else { 0 }
}

pub spec fn least_sizes(changes: [Change], after: Sizes) -> Sizes {
  opaque

  claim every position: Size { result.at(position) == least_size(changes, after, position) }

  Sizes { values: positions().map(at => least_size(changes, after, at)) }
}

pub spec fn is_at_least(sizes: Sizes, floor: Int) -> Bool {
  every position: Size { sizes.at(position) >= floor }
}

// Sizes that fit a composed graph, with one more to spare, leave room for a state in the middle.
pub proof fn middle_fits(
  whole: [Change],
  first: [Change],
  second: [Change],
  before: Sizes,
  after: Sizes,
  gap: Int,
) {
  require loses_nothing(whole, first, second), gap >= 0
  require is_at_least(before, gap), obeys_by(whole, before, after, gap + 1)
  claim obeys_by(first, before, least_sizes(second, after), gap)
  claim obeys(second, least_sizes(second, after), after)
}

// The same sizes, with at least `gap` below the smallest and between any two that differ.
pub spec fn spread(sizes: Sizes, gap: Int) -> Sizes {
  opaque

  require gap >= 0
  claim every position: Size { result.at(position) == (sizes.at(position) + 1) * gap }

  Sizes { values: positions().map(at => (sizes.at(at) + 1) * gap) }
}

pub proof fn spread_fits(changes: [Change], sizes: Sizes, gap: Int) {
  require obeys(changes, sizes, sizes), gap >= 0
  claim is_at_least(spread(sizes, gap), gap)
  claim obeys_by(changes, spread(sizes, gap), spread(sizes, gap), gap)
}

// A size-change graph, which holds all that's known about sizes across a call or a chain of calls.

part proofs/size_graph

import ../meaning { Sizes, obeys }
import ../sizechange { Change }

// The changes are sorted by `sort_key`, and there's at most one for each pair of arguments. A graph
// takes no room for an argument that it doesn't mention.
pub type SizeGraph { pub readonly changes: List<Change> }
  claim is_by_caller(@changes)

spec fn is_by_caller(changes: [Change]) -> Bool {
  every j in 0..changes.size {
    every i in 0..j { changes[i].caller_argument <= changes[j].caller_argument }
  }
}

// Of two changes about the same pair of arguments, the strict one comes first.
fn sort_key(change: Change) -> (Size, Size, Bool) {
  (change.caller_argument, change.callee_argument, change.relation is :no_larger)
}

fn says_as_much(change: Change, other: Change) -> Bool {
  change.caller_argument == other.caller_argument
    and change.callee_argument == other.callee_argument
    and (change.relation is :smaller or other.relation is :no_larger)
}

pub spec fn says_all(changes: [Change], others: [Change]) -> Bool {
  every other in others {
    any known in changes { says_as_much(known, other) }
  }
}

pub fn SizeGraph.of(take changes: List<Change>) -> SizeGraph {
  claim every change in result.changes { (old changes).has(change) }
  claim says_all(result.changes, old changes)

  changes.sort_by(sort_key)
  var kept = List<Change>()
  kept.reserve(changes.size)
  for at, change in changes {
    invariant says_all(kept, changes[..at])

    if not (kept.last() is some(last) and says_as_much(last, change)) { kept.push(change) }
  }

  SizeGraph { changes: kept }
}

// Returns the changes that compare something with this argument of the caller.
pub fn SizeGraph.changes_from(self, argument: Size) -> [Change] {
  claim every change in result { @changes.has(change) and change.caller_argument == argument }
  claim every change in @changes {
    if change.caller_argument == argument { result.has(change) }
  }

  start = @changes.partition_point(change => change.caller_argument < argument)
  var end = start
  while end < @changes.size and @changes[end].caller_argument == argument { end += 1 }
  @changes[start..end]
}

pub fn SizeGraph.implies_change(self, change: Change) -> Bool {
  claim result == any known in @changes { says_as_much(known, change) }

  @changes_from(change.caller_argument).any(known => says_as_much(known, change))
}

// Returns an argument of the caller that bounds this one of the callee. Of several, the one in the
// same position is likeliest to be where its value came from.
pub fn SizeGraph.source_of(self, argument: Size) -> Size? {
  if @changes_from(argument).any(change => change.callee_argument == argument) { return argument }
  @changes.first_where(change => change.callee_argument == argument)?.caller_argument
}

// Measures how much the graph says. One that implies another has at least its strength.
pub fn SizeGraph.strength(self) -> Int {
  @changes.size + @changes.count(change => change.relation is :smaller)
}

// Returns the graph of these calls followed by those of `next`.
pub fn SizeGraph.then(self, next: SizeGraph) -> SizeGraph {
  claim follows_from(result.changes, @changes, next.changes)
  claim loses_nothing(result.changes, @changes, next.changes)
  claim every change in result.changes {
    (any first in @changes { first.caller_argument == change.caller_argument })
      and any second in next.changes { second.callee_argument == change.callee_argument }
  }

  var changes = List<Change>()
  changes.reserve(@changes.size)
  for first in @changes {
    for second in next.changes_from(first.callee_argument) { changes.push(joined(first, second)) }
  }

  composed = SizeGraph.of(changes)
  proof joins_follow(composed.changes, @changes, next.changes)
  composed
}

fn joined(first: Change, second: Change) -> Change {
  Change {
    callee_argument: second.callee_argument,
    relation: if first.relation is :smaller { :smaller } else { second.relation },
    caller_argument: first.caller_argument,
  }
}

// For the graph of a cycle of calls, says whether repeating it forever makes some value shrink
// forever. That's so if changes lead from an argument back to itself, and one of them is strict.
// They may take several repetitions to get back, as when arguments swap places.
pub fn SizeGraph.descends(self) -> Bool {
  claim result == not can_repeat(@changes)

  // Every call from a definition to itself is asked this, and most shrink an argument in place.
  for change in @changes {
    if change.relation is :smaller and change.callee_argument == change.caller_argument {
      return true
    }
  }

  // If no strict change leads back to itself, this builds sizes that repeat. For each one it raises
  // all that its target doesn't bound, which makes that change hold and keeps the others true.
  spec var sizes = Sizes { values: [] }
  for at, change in @changes {
    invariant obeys_by(@changes, sizes, sizes, 0) and obeys(@changes[..at], sizes, sizes)

    if change.relation is :no_larger { continue }
    bounded = @bounded_by(change.callee_argument)
    if bounded.has(change.caller_argument) { return true }
    spec sizes = raised_except(sizes, bounded)
  }

  false
}

// Returns this argument, and those that are no larger than it after some number of repetitions.
fn SizeGraph.bounded_by(self, argument: Size) -> Set<Size> {
  claim terminates
  claim result.has(argument)
  claim every change in @changes {
    if result.has(change.caller_argument) { result.has(change.callee_argument) }
  }

  claim every position in result { is_bounded(@changes, position, argument) }

  // `graph.reachable` does this too, but can't be proved to end.
  var bounded = Set.of([argument]), unvisited: List<Size> = [argument]
  while unvisited.pop() is some(from) {
    invariant bounded.has(argument) and every position in unvisited { bounded.has(position) }
    invariant every position in bounded { is_bounded(@changes, position, argument) }
    invariant every change in @changes {
      if bounded.has(change.caller_argument) {
        unvisited.has(change.caller_argument) or bounded.has(change.callee_argument)
      }
    }

    decreases unvisited.size + unreached(@changes, bounded)

    spec work_left = unvisited.size + unreached(@changes, bounded)
    nexts = @changes_from(from)
    for done, next in nexts {
      invariant bounded.has(argument)
        and bounded.has(from)
        and every position in unvisited { bounded.has(position) }
      invariant every position in bounded { is_bounded(@changes, position, argument) }
      invariant every change in nexts[..done] { bounded.has(change.callee_argument) }
      invariant every change in @changes {
        if bounded.has(change.caller_argument) and change.caller_argument != from {
          unvisited.has(change.caller_argument) or bounded.has(change.callee_argument)
        }
      }

      invariant unvisited.size + unreached(@changes, bounded) <= work_left

      spec before = bounded
      if bounded.add(next.callee_argument) {
        proof fewer_are_unreached(@changes, before, bounded, next)
        unvisited.push(next.callee_argument)
      }
    }
  }

  bounded
}

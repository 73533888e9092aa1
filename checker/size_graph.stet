// A size-change graph, which holds all that's known about sizes across a call or a chain of calls.

part proofs/size_graph

import ../meaning { Sizes, obeys }
import ../sizechange { Change }
import ./lap { Lap }

// The changes are sorted by `sort_key`, and there's at most one for each pair of arguments. A graph
// takes no room for an argument that it doesn't mention.
pub type SizeGraph { pub readonly changes: List<Change> }
  claim is_sorted(@changes)

spec fn is_sorted(changes: [Change]) -> Bool {
  every j in 0..changes.size {
    every i in 0..j { sort_key(changes[i]) <= sort_key(changes[j]) }
  }
}

// Of two changes about the same pair of arguments, the strict one comes first.
fn sort_key(change: Change) -> (Size, Size, Bool) {
  (change.caller_argument, change.callee_argument, change.relation is :no_larger)
}

fn is_before(change: Change, other: Change) -> Bool {
  (change.caller_argument, change.callee_argument) < (other.caller_argument, other.callee_argument)
}

fn says_as_much(change: Change, other: Change) -> Bool {
  change.caller_argument == other.caller_argument
    and change.callee_argument == other.callee_argument
    and (change.relation is :smaller or other.relation is :no_larger)
}

pub spec fn says_all(changes: [Change], others: [Change]) -> Bool {
  every other in others {
    any known in changes { says_as_much(known, other) }
  }
}

pub fn SizeGraph.of(take changes: List<Change>) -> SizeGraph {
  claim every change in result.changes { (old changes).has(change) }
  claim says_all(result.changes, old changes)

  changes.sort_by(sort_key)
  var kept = List<Change>()
  kept.reserve(changes.size)
  for at, change in changes {
    invariant says_all(kept, changes[..at])

    if not (kept.last() is some(last) and says_as_much(last, change)) { kept.push(change) }
  }

  // A search keeps thousands of graphs.
  kept.shrink_to_fit()
  SizeGraph { changes: kept }
}

pub inline fn SizeGraph.filter(self, is_kept: pure fn(Change) -> Bool) -> SizeGraph {
  SizeGraph { changes: @changes.filter(is_kept) }
}

// Returns the changes that compare something with this argument of the caller.
pub fn SizeGraph.changes_from(self, argument: Size) -> [Change] {
  claim every change in result { @changes.has(change) and change.caller_argument == argument }
  claim every change in @changes {
    if change.caller_argument == argument { result.has(change) }
  }

  start = @changes.partition_point(change => change.caller_argument < argument)
  var end = start
  while end < @changes.size and @changes[end].caller_argument == argument { end += 1 }
  @changes[start..end]
}

pub fn SizeGraph.implies_change(self, change: Change) -> Bool {
  claim result == any known in @changes { says_as_much(known, change) }

  at = @changes.partition_point(known => is_before(known, change))
  at < @changes.size and says_as_much(@changes[at], change)
}

// Returns the position of the first change of `other` that this graph doesn't imply, or the end. It
// only looks from `start` on, and reads the two graphs side by side.
pub fn SizeGraph.implied_until(self, other: SizeGraph, start: Size) -> Size {
  claim start <= result <= max(start, other.changes.size)
  claim every each in start..result { says_all(@changes, [other.changes[each]]) }
  claim if result < other.changes.size { not says_all(@changes, [other.changes[result]]) }

  first = other.changes.get(start) else return start
  var at = @changes.partition_point(known => is_before(known, first))
  for count in start..other.changes.size {
    change = other.changes[count]
    while at < @changes.size and is_before(@changes[at], change) { at += 1 }
    if not (at < @changes.size and says_as_much(@changes[at], change)) { return count }
  }

  other.changes.size
}

// Returns an argument of the caller that bounds this one of the callee. Of several, the one in the
// same position is likeliest to be where its value came from.
pub fn SizeGraph.source_of(self, argument: Size) -> Size? {
  if @changes_from(argument).any(change => change.callee_argument == argument) { return argument }
  @changes.first_where(change => change.callee_argument == argument)?.caller_argument
}

// Measures how much the graph says. One that implies another has at least its strength.
pub fn SizeGraph.strength(self) -> Int {
  @changes.size + @changes.count(change => change.relation is :smaller)
}

// Clearing more would slow down a small graph that's followed by a large one. It's a prime, so
// evenly spaced arguments get different slots.
const most_slots = 1021

// Returns the graph of these calls followed by those of `next`.
pub fn SizeGraph.then(self, next: SizeGraph) -> SizeGraph {
  claim follows_from(result.changes, @changes, next.changes)
  claim loses_nothing(result.changes, @changes, next.changes)
  claim every change in result.changes {
    (any first in @changes { first.caller_argument == change.caller_argument })
      and any second in next.changes { second.callee_argument == change.callee_argument }
  }

  var changes = List<Change>()
  changes.reserve(@changes.size)

  // If arguments have many bounds, most joins repeat an earlier one. So each is compared with the
  // latest for the same argument of the callee. Arguments may share a slot, which only costs time.
  var latest = List.filled(min(next.changes.size + 1, most_slots), Size(0))
  for done, first in @changes {
    seconds = next.changes_from(first.callee_argument)
    for joins, second in seconds {
      invariant every change in changes { is_joined(change, @changes, next.changes) }
      invariant has_joins(changes, @changes[..done], next.changes)
      invariant has_joins(changes, [first], seconds[..joins])

      change = joined(first, second)
      edit at = latest[change.callee_argument % latest.size]
      if changes.get(at) is some(known) and says_as_much(known, change) { continue }
      at = changes.size
      changes.push(change)
    }
  }

  SizeGraph.of(changes)
}

fn joined(first: Change, second: Change) -> Change {
  Change {
    callee_argument: second.callee_argument,
    relation: if first.relation is :smaller { :smaller } else { second.relation },
    caller_argument: first.caller_argument,
  }
}

// For the graph of a cycle of calls, says whether repeating it forever makes some value shrink
// forever. That's so if changes lead from an argument back to itself, and one of them is strict.
// They may take several repetitions to get back, as when arguments swap places.
pub fn SizeGraph.descends(self) -> Bool {
  claim result == not can_repeat(@changes)

  // Every call from a definition to itself is asked this, and most shrink an argument in place.
  for change in @changes {
    if change.relation is :smaller and change.callee_argument == change.caller_argument {
      return true
    }
  }

  proof lap_of_one(self)
  lap.descends([self])
}

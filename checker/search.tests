// Compares each answer with the one that the search gave before its detours were left out.

import random { Rng }
import ../sizechange { Change, smaller }
import ../tests/systems { random_change, self_call }
import ../tests/textbook { Numbered }
import ./edge { edge_of }

const arity = 3

// Draws a walk that ends where it began. Each call passes on most of its arguments.
fn random_walk(edit rng: Rng) -> List<Numbered> {
  definitions = 2 + rng.below(5)
  stops = List.filled_by(2 + rng.below(11), _ => Int(rng.below(definitions)))
  List.filled_by(stops.size, at => {
    var sources: List<Size> = [0, 1, 2], changes = List<Change>()
    if rng.below(4) == 0 { rng.shuffle(edit sources) }
    for position, source in sources {
      if rng.below(5) > 0 { changes.push(random_change(edit rng, position, source)) }
    }

    Numbered { site: at, caller: stops[at], callee: stops[(at + 1) % stops.size], changes }
  })
}

fn edges_of(calls: [Numbered]) -> List<Edge> {
  calls.map(call => edge_of(call.caller, call.callee, call.changes))
}

// Whether leaving out one detour after another, until none can go, could turn `cycle` into `goal`.
fn can_become(cycle: [Numbered], goal: [Numbered]) -> Bool {
  if not goal.all(call => cycle.has(call)) { return false }
  shorter = textbook.without_one_detour(cycle, arity)
  if not shorter.is_empty() { return shorter.any(each => can_become(each, goal)) }
  any start in 0..cycle.size { cycle[start..] + cycle[..start] == goal }
}

// Returns how many calls were left out.
fn compare(calls: [Numbered], found: [Size], given: [Size]) -> Int {
  (before, after) = (found.map(id => calls[id]), given.map(id => calls[id]))
  expect can_become(before, after)
  expect given.size < found.size or given == found
  found.size - given.size
}

test "any cycle loses its detours as the model's could, and often has several" {
  set_time_limit(120s)
  var rng = random.new(1), shortened = 0, needed = 0
  for _ in 0..1000 {
    calls = random_walk(edit rng)
    if not textbook.is_endless_cycle(calls, arity) { continue }
    all = List.filled_by(calls.size, id => Size(id))
    given = detours.leave_out(edges_of(calls), all)
    if compare(calls, all, given) >= 3 { shortened += 1 }
    if Set.of(given.map(id => calls[id].caller)).size < given.size { needed += 1 }
  }

  expect shortened >= 200 and needed >= 50
}

test "a cycle that has the same calls many times loses its detours as the model's could" {
  set_time_limit(120s)
  var rng = random.new(3), shortened = 0, repeating = 0
  for _ in 0..600 {
    // One call moves each argument along, and the other keeps just one, so it matters how often.
    turns = List.filled_by(arity, at => smaller((at + 1) % arity, than: at))
    source = rng.below(arity)
    picks = List.filled_by(3, _ => random_change(edit rng, rng.below(arity), source))
    calls = [self_call(0, turns), self_call(1, picks)]
    found = List.filled_by(2 + rng.below(6), _ => Size(rng.below(2)))
    if not textbook.is_endless_cycle(found.map(id => calls[id]), arity) { continue }
    given = detours.leave_out(edges_of(calls), found)
    if compare(calls, found, given) > 0 { shortened += 1 }
    if given.size > 2 { repeating += 1 }
  }

  expect shortened >= 100 and repeating >= 5
}

test "a limit that finds a cycle also leaves out its detours, and no other answer changes" {
  set_time_limit(120s)
  var rng = random.new(2), shortened = 0
  for _ in 0..1000 {
    calls = random_walk(edit rng)
    edges = edges_of(calls)
    if edges.any(edge => edge.caller == edge.callee and not edge.graph.descends()) { continue }

    given = find_cycle(edges)
    for limit in 0..Int.max_value() {
      var budget = Budget(limit)
      all = List.filled_by(edges.size, id => Size(id))
      found = groups.find_cycle(edges, all, edit budget) catch _ {
        expect find_cycle_within(edges, limit) fails OverBudget {}
        continue
      }

      for spare in [0, 1, 2, 4, 100] { expect find_cycle_within(edges, limit + spare) == given }
      expect (found is none) == (given is none)
      if compare(calls, found else break, given else break) > 0 { shortened += 1 }
      break
    }
  }

  expect shortened >= 30
}

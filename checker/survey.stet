// Checks each group of definitions alone, and passes each one's standing on to its callers.

part proofs/survey

import ../meaning { Run, State }
import ../sizechange { Limit, Standing }
import ./closure
import ./detours { graphs_of, needs_every_detour }
import ./edge { Edge, allows, can_step, has_loop, is_endless, is_loop, takes }
import ./partition { Partition }
import ./search
import ./size_graph { SizeGraph }

// A group's own answer. A cycle is given by the ids of its edges.
pub type Outcome = accepted | cycle(List<Size>) | gave_up

// What's reported of one group, in terms of the numbers of definitions and edges.
pub data Finding { definitions: List<Size>, outcome: Outcome, standing: Standing, blamed: Size? }

pub spec fn are_declared(edges: [Edge], definition_count: Size) -> Bool {
  every edge in edges {
    edge.caller < definition_count and edge.callee < definition_count
  }
}

pub spec fn arrows_of(edges: [Edge]) -> [(Size, Size)] {
  edges.map(edge => (edge.caller, edge.callee))
}

pub spec fn is_partition_of(partition: Partition, edges: [Edge]) -> Bool {
  partition.is_seated() and partition.follows(arrows_of(edges))
}

pub spec fn is_within(partition: Partition, edge: Edge, group: Int) -> Bool {
  partition.group_of(edge.caller) == group and partition.group_of(edge.callee) == group
}

// `ids` has just the edges that lead from this group, in order.
spec fn are_outgoing(partition: Partition, edges: [Edge], group: Int, ids: [Size]) -> Bool {
  (every at, id in ids {
    edges.get(id) is some(edge)
      and partition.group_of(edge.caller) == group
      and edge.callee < partition.seats.size
      and every earlier in 0..at { ids[earlier] < id }
  })
    and every id, edge in edges {
      if partition.group_of(edge.caller) == group { ids.has(id) }
    }
}

// No loop starts in a group that's accepted, and a cycle is an endless one within its group, with
// no detour to spare.
pub spec fn is_true_of(partition: Partition, edges: [Edge], group: Int, outcome: Outcome) -> Bool {
  opaque
  match outcome {
    :accepted => every ids: List<Size> {
      every run: Run<Size> {
        if is_loop(edges, ids, run) { partition.group_of(run.states[0].definition) != group }
      }
    }
    :cycle(ids) => is_endless(edges, ids) and needs_every_detour(edges, ids) and every id in ids {
      edges.get(id) is some(edge) and is_within(partition, edge, group)
    }
    :gave_up => true
  }
}

// `earlier` has the findings before some group. If the edge leads from that group to one of those,
// this is the standing that it has.
pub spec fn called_standing(partition: Partition, earlier: [Finding], edge: Edge) -> Standing? {
  if partition.group_of(edge.caller) != earlier.size { return none }
  earlier.get(try partition.group_of(edge.callee))?.standing
}

// A standing is the group's own, or else is worse, and the first call to that standing is blamed.
pub spec fn is_blamed(
  partition: Partition,
  edges: [Edge],
  earlier: [Finding],
  outcome: Outcome,
  standing: Standing,
  blamed: Size?,
) -> Bool {
  id = blamed else return standing == own_standing(outcome)
  severity(standing) > severity(own_standing(outcome))
    and id < edges.size
    and called_standing(partition, earlier, edges[id]) == standing
    and every other in 0..id {
      called_standing(partition, earlier, edges[other]) != standing
    }
}

pub spec fn is_standing_of(
  partition: Partition,
  edges: [Edge],
  earlier: [Finding],
  outcome: Outcome,
  standing: Standing,
  blamed: Size?,
) -> Bool {
  opaque
  is_blamed(partition, edges, earlier, outcome, standing, blamed) and every edge in edges {
    severity(called_standing(partition, earlier, edge) else :safe) <= severity(standing)
  }
}

pub spec fn are_findings_of(partition: Partition, edges: [Edge], found: [Finding]) -> Bool {
  found.size <= partition.groups.size and every group, each in found {
    each.definitions == partition.groups[group]
      and is_true_of(partition, edges, group, each.outcome)
      and is_standing_of(partition, edges, found[..group], each.outcome, each.standing, each.blamed)
  }
}

pub spec fn are_right_for(
  partition: Partition,
  definition_count: Int,
  edges: [Edge],
  found: [Finding],
) -> Bool {
  partition.seats.size == definition_count
    and partition.groups.size == found.size
    and is_partition_of(partition, edges)
    and are_findings_of(partition, edges, found)
}

pub spec fn are_right(definition_count: Int, edges: [Edge], found: [Finding]) -> Bool {
  any partition: Partition { are_right_for(partition, definition_count, edges, found) }
}

// Returns a finding for each group, in the report's order.
pub fn findings(definition_count: Size, edges: [Edge], limit: Limit?) -> List<Finding> {
  proved require are_declared(edges, definition_count)
  claim terminates
  claim are_right(definition_count, edges, result)
  claim if limit is none {
    every finding in result { finding.outcome is not :gave_up }
  }

  claim if limit is some(most) { closure.compose.calls.size <= most * result.size }

  partition = Partition.of(definition_count, edges.map(edge => (edge.caller, edge.callee)))
  outgoing = outgoing_edges(partition, edges)
  var found = List<Finding>()
  for group, definitions in partition.groups {
    invariant found.size == group and are_findings_of(partition, edges, found)

    outcome = outcome_of(partition, edges, group, outgoing[group], limit)
    (standing, blamed) = standing_of(partition, edges, found, outgoing[group], outcome)
    found.push(Finding { definitions, outcome, standing, blamed })
  }

  found
}

// Returns the edges that lead from each group, in their original order.
fn outgoing_edges(partition: Partition, edges: [Edge]) -> List<List<Size>> {
  proved require is_partition_of(partition, edges)
  claim result.size == partition.groups.size
  claim every group, ids in result { are_outgoing(partition, edges, group, ids) }

  var outgoing = List.filled(partition.groups.size, List<Size>())
  for id, edge in edges {
    invariant every group, ids in outgoing { are_outgoing(partition, edges[..id], group, ids) }

    outgoing[partition.seats[edge.caller].group].push(id)
  }

  outgoing
}

// Returns the standing of the group that comes after those in `found`, and any edge to blame.
fn standing_of(
  partition: Partition,
  edges: [Edge],
  found: [Finding],
  outgoing: [Size],
  outcome: Outcome,
) -> (Standing, Size?) {
  proved require are_outgoing(partition, edges, found.size, outgoing)
  claim is_standing_of(partition, edges, found, outcome, result.0, result.1)

  // Only a worse standing takes the blame, which leaves it with the first of the worst.
  var standing = own_standing(outcome), blamed: Size? = none
  for done, id in outgoing {
    invariant every each in outgoing[..done] {
      severity(called_standing(partition, found, edges[each]) else :safe) <= severity(standing)
    }

    invariant is_blamed(partition, edges, found, outcome, standing, blamed)

    // A call within the group has no finding yet.
    called = found.get(partition.seats[edges[id].callee].group) else continue
    if severity(called.standing) > severity(standing) {
      standing = called.standing
      blamed = id
    }
  }

  (standing, blamed)
}

pub table own_standing(outcome: Outcome) -> Standing {
  :accepted => :safe
  :gave_up  => :unknown
  :cycle(_) => :may_loop
}

pub table severity(standing: Standing) -> Int {
  :safe     => 0
  :unknown  => 1
  :may_loop => 2
}

// Searches the edges that stay within one group.
fn outcome_of(
  partition: Partition,
  edges: [Edge],
  group: Size,
  outgoing: [Size],
  limit: Limit?,
) -> Outcome {
  proved require is_partition_of(partition, edges) and group < partition.groups.size
  proved require are_outgoing(partition, edges, group, outgoing)
  claim terminates
  claim is_true_of(partition, edges, group, result)
  claim if limit is some(most) {
    closure.compose.calls.size <= most
  } else {
    result is not :gave_up
  }

  claim if limit is some(most) and result is not :cycle(_) { SizeGraph.then.calls.size <= most }

  inner = outgoing.filter(id => partition.seats[edges[id].callee].group == group)

  // The search breaks ties by a definition's number, so each gets the number that it would have if
  // its group were all there was. Otherwise other definitions could change this group's answer.
  alone = inner.map(id => Edge {
    caller: partition.seats[edges[id].caller].position,
    callee: partition.seats[edges[id].callee].position,
    graph: edges[id].graph,
  })

  proof acceptance_holds(partition, edges, group, inner, alone)
  found = search.find_cycle_within(alone, limit) catch _ { return :gave_up }
  cycle = found else return :accepted
  ids = cycle.map(at => inner[at])
  proof cycle_holds(partition, edges, group, inner, alone, cycle, ids)
  proof detours_are_needed(partition, edges, inner, alone, cycle, ids)
  :cycle(ids)
}

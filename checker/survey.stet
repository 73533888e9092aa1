// Checks each group of definitions alone, and passes each one's standing on to its callers.

import ../sizechange { Limit, Standing }
import ./edge { Edge }
import ./partition { Partition }
import ./search

// A group's own answer. A cycle is given by the ids of its edges.
pub type Outcome = accepted | cycle(List<Size>) | gave_up

// What's reported of one group, in terms of the numbers of definitions and edges.
pub data Finding { definitions: List<Size>, outcome: Outcome, standing: Standing, blamed: Size? }

pub spec fn are_declared(edges: [Edge], definition_count: Size) -> Bool {
  every edge in edges {
    edge.caller < definition_count and edge.callee < definition_count
  }
}

// Returns a finding for each group, in the report's order.
pub fn findings(definition_count: Size, edges: [Edge], limit: Limit?) -> List<Finding> {
  proved require are_declared(edges, definition_count)

  partition = Partition.of(definition_count, edges.map(edge => (edge.caller, edge.callee)))
  var outgoing = List.filled(partition.groups.size, List<Size>())
  for id, edge in edges { outgoing[partition.seats[edge.caller].group].push(id) }

  var found = List<Finding>()
  for group, definitions in partition.groups {
    inner = outgoing[group].filter(id => partition.seats[edges[id].callee].group == group)
    outcome = outcome_of(partition, edges, inner, limit)

    // Only a worse standing takes the blame, which leaves it with the first of the worst.
    var standing = own_standing(outcome), blamed: Size? = none
    for id in outgoing[group] {
      called = partition.seats[edges[id].callee].group
      if called != group and severity(found[called].standing) > severity(standing) {
        standing = found[called].standing
        blamed = id
      }
    }

    found.push(Finding { definitions, outcome, standing, blamed })
  }

  found
}

table own_standing(outcome: Outcome) -> Standing {
  :accepted => :safe
  :gave_up  => :unknown
  :cycle(_) => :may_loop
}

table severity(standing: Standing) -> Int {
  :safe     => 0
  :unknown  => 1
  :may_loop => 2
}

// Searches the edges `inner`, which are those within one group.
fn outcome_of(partition: Partition, edges: [Edge], inner: [Size], limit: Limit?) -> Outcome {
  // The search breaks ties by a definition's number, so each gets the number that it would have if
  // its group were all there was. Otherwise other definitions could change this group's answer.
  alone = inner.map(id => Edge {
    caller: partition.seats[edges[id].caller].position,
    callee: partition.seats[edges[id].callee].position,
    graph: edges[id].graph,
  })

  found = search.find_cycle_within(alone, limit) catch _ { return :gave_up }
  cycle = found else return :accepted
  :cycle(cycle.map(at => inner[at]))
}

// Follows up on a few edges that were ruled out. That often frees a neighbor to go, and that the
// next, as when a row can only be worn down from one end. A round of the whole group for each would
// take quadratic time, so this looks again at just a region around the latest. The choice outside
// that region stays as it is, since fewer edges can't make it grow.
//
// The numbers here were found by timing. Whatever they miss is left for the next round.

part of narrowing

// A region starts with room for this many edges, for each one that has just been ruled out.
const reach = 4

// A region may have room for one in this many of the network's edges.
const region_share = 16

// Each edge that's ruled out pays for looking at this many more.
const reward = 64

// A group that loses one edge in this many would last hundreds of rounds.
const slow_rate = 256

// Starting over tries the edges of a region with this much room.
const starting_room = 32

// Starting over is charged as a look at one in this many of the network's edges.
const starting_share = 4

// Several choices may have to take turns, so this many of the latest are kept.
const most_choices = 8

// Whether ruling out this many of a group's edges is too little for a whole round.
pub fn gains_little(ruled_out: Int, whole: Size) -> Bool { ruled_out <= whole / slow_rate }

// Counts the edges that peeling has looked at. `whole` is how many the network had when it began.
type Allowance { whole: Size, spent: Int = 0 }

// Peeling that gains nothing stops at about the cost of one more round.
fn Allowance.is_used_up(self, edges_left: Size) -> Bool {
  @spent >= @whole + reward * (@whole - edges_left)
}

fn Allowance.has_room_for(self, room: Int) -> Bool { 0 < room <= @whole / region_share }

// `removed` has just left the network, and `choice` is what ruled it out.
fn Network.peel(edit self, edges: [Edge], take choice: Choice, take removed: List<Size>) {
  proved require @is_of(edges) and are_ids(edges, removed)
  claim terminates
  claim @is_of(edges) and every id in @ids { (old @ids).has(id) }
  claim if never_grows(edges, (old @ids).keys(), old choice)
      and has_loop(edges, (old @ids).keys()) {
    has_loop(edges, @ids.keys())
  }

  spec was_valid = never_grows(edges, @ids.keys(), choice)
  whole = @ids.size

  // A new choice costs about as much as a round, so it's only worth it if rounds gain very little.
  may_start_over = gains_little(removed.size, whole)
  var allowance = Allowance { whole }
  var choices: List<Choice> = [choice], room: Int = reach * removed.size
  while allowance.has_room_for(room) {
    invariant @is_of(edges) and every id in @ids { (old @ids).has(id) }
    invariant are_ids(edges, removed), 1 <= choices.size <= most_choices
    invariant allowance.whole == whole and allowance.spent >= 0
    invariant if was_valid { none_grows(edges, @ids.keys(), choices) }
    invariant if was_valid and has_loop(edges, (old @ids).keys()) { has_loop(edges, @ids.keys()) }
    decreases (reward + 2) * whole - allowance.spent

    var more = @ruled_out_near(edges, edit choices, removed, room, edit allowance) else return
    if more.is_empty() {
      if not may_start_over { return }
      more.push(@start_over(edges, edit choices, removed) else return)
      allowance.spent += whole / starting_share
    }

    @remove(edges, more)
    room = reach * more.size
    removed.append(more)
  }
}

// Doubles a region around the latest of `removed` until some of its edges can go, and returns
// those. The list is empty if the region got too large first. It's none if the allowance ran out.
fn Network.ruled_out_near(
  edit self,
  edges: [Edge],
  edit choices: List<Choice>,
  removed: [Size],
  first_room: Size,
  edit allowance: Allowance,
) -> List<Size>? {
  proved require @is_of(edges) and are_ids(edges, removed)
  proved require 1 <= choices.size <= most_choices
    and 0 < first_room <= allowance.whole / region_share
  claim terminates
  claim @is_of(edges) and identical(@ids, old @ids)
  claim choices.size == old choices.size and allowance.whole == old allowance.whole
  claim if result is some(found) {
    are_ids(edges, found)
      and old allowance.spent < allowance.spent <= (reward + 2) * allowance.whole
  }

  claim if result is some(found) and none_grows(edges, @ids.keys(), old choices) {
    none_grows(edges, @ids.keys(), choices) and are_ruled_out(edges, @ids.keys(), found)
  }

  var room: Int = first_room
  while not allowance.is_used_up(@ids.size) {
    // However a region's choices are widened and narrowed, no edge lets one grow.
    invariant if none_grows(edges, @ids.keys(), old choices) {
      none_grows(edges, @ids.keys(), choices)
    }

    decreases allowance.whole - room

    region = @region_around(edges, removed, room)
    found = @ruled_out_in(edges, edit choices, region)
    allowance.spent += room * choices.size
    room *= 2
    if not found.is_empty() or not allowance.has_room_for(room) { return found }
  }

  none
}

// Returns the definitions nearest to the latest of these edges, as far as there's room for all
// their own edges. So a busy definition is left out.
fn Network.region_around(self, edges: [Edge], removed: [Size], room: Size) -> Set<Size> {
  proved require @is_of(edges) and are_ids(edges, removed)

  // `reached` is also the queue, since it keeps definitions in the order that they're reached.
  var reached = Set<Size>(), region = Set<Size>(), left = room
  for id in reverse removed.last_items(room / reach) {
    reached.extend([edges[id].caller, edges[id].callee])
  }

  for at in 0..@touching.size {
    if at >= reached.size { break }
    ids = @touching.get(reached.key_at(at)) else continue
    if ids.size > left { continue }
    left -= ids.size
    region.add(reached.key_at(at))
    for id in ids { reached.extend([edges[id].caller, edges[id].callee]) }
  }

  region
}

// Returns the edges that have an end in the region.
fn Network.edges_in(self, region: Set<Size>) -> List<Size> {
  claim every id in result {
    any _, listed in @touching { listed.has(id) }
  }

  claim every definition in region {
    every id: Size {
      if is_listed(@touching, definition, id) { result.has(id) }
    }
  }

  var ids = Set<Size>()
  for definition in region {
    invariant every id in ids {
      any _, listed in @touching { listed.has(id) }
    }

    invariant every each in region {
      every id: Size {
        if is_listed(@touching, each, id) { ids.has(id) or _rest.has(each) }
      }
    }

    ids.extend(@edges_at(definition))
  }

  ids.into_list()
}

// Returns some edges of the region that are in no loop.
fn Network.ruled_out_in(
  edit self,
  edges: [Edge],
  edit choices: List<Choice>,
  region: Set<Size>,
) -> List<Size> {
  proved require @is_of(edges)
  claim @is_of(edges) and identical(@ids, old @ids)
  claim are_ids(edges, result) and choices.size == old choices.size
  claim if none_grows(edges, @ids.keys(), old choices) {
    none_grows(edges, @ids.keys(), choices) and are_ruled_out(edges, @ids.keys(), result)
  }

  nearby = @edges_in(region)
  prove are_near(edges, @ids.keys(), region, nearby)
  one_way = one_way_edges(edges, proof_only(@ids.keys()), region, nearby)
  if not one_way.is_empty() { return one_way }

  // The edges that have gone may have been all that disagreed with a change.
  for id in nearby { @agreed.swap_remove(id) }
  agree(edges, nearby, edit @agreed)
  for at in 0..choices.size {
    invariant if none_grows(edges, @ids.keys(), old choices) {
      none_grows(edges, @ids.keys(), choices)
    }

    @widen(edges, edit choices[at], region, nearby)
    shrinking = @shrinking_edges_in(edges, edit choices[at], region, nearby)
    if not shrinking.is_empty() { return shrinking }
  }

  []
}

// Like `shrinking_edges`, but it only tries the nearby edges, and only narrows the region. An edge
// may fail just because of that, so the rest are still tried.
fn Network.shrinking_edges_in(
  self,
  edges: [Edge],
  edit choice: Choice,
  region: Set<Size>,
  nearby: [Size],
) -> List<Size> {
  proved require @is_of(edges) and every id in nearby { @ids.has(id) }

  spec all = @ids.keys()

  claim every id in result { @ids.has(id) }
  claim if never_grows(edges, all, old choice) {
    never_grows(edges, all, choice) and are_ruled_out(edges, all, result)
  }

  var shrinking = List<Size>()
  for id in nearby {
    if @try_edge(edges, edit choice, id, :within(region)) == :smaller { shrinking.push(id) }
  }

  shrinking
}

// Returns the edges that have no way back, even if all outside the region were one definition.
fn one_way_edges(
  edges: [Edge],
  ids: ProofOnly<[Size]>,
  region: Set<Size>,
  nearby: [Size],
) -> List<Size> {
  proved require are_ids(edges, nearby)
  claim are_ids(edges, result)
  claim if are_near(edges, ids, region, nearby) { are_ruled_out(edges, ids, result) }

  arrows = nearby.map(id => (node_of(region, edges[id].caller), node_of(region, edges[id].callee)))
  ranks = components.ranks(region.size + 1, arrows)
  one_way = nearby.filter(id => {
    ranks[node_of(region, edges[id].caller)] != ranks[node_of(region, edges[id].callee)]
  })

  prove every at, id in nearby {
    arrows[at] == (node_of(region, edges[id].caller), node_of(region, edges[id].callee))
      and rank_of(region, ranks, edges[id].callee) <= rank_of(region, ranks, edges[id].caller)
  }

  prove every id in one_way {
    if are_near(edges, ids, region, nearby) { is_ruled_out(edges, ids, id) }
  } by {
    loops.falling_edge_is_ruled_out(
      edges,
      ids,
      state => rank_of(region, ranks, state.definition),
      id,
    )
  }

  one_way
}

fn node_of(region: Set<Size>, definition: Size) -> Size {
  region.position(definition) else region.size
}

// Gives the region's definitions back all the arguments that the edges now allow them.
fn Network.widen(self, edges: [Edge], edit choice: Choice, region: Set<Size>, nearby: [Size]) {
  proved require @is_of(edges) and every id in nearby { @ids.has(id) }
  claim if are_near(edges, @ids.keys(), region, nearby)
      and never_grows(edges, @ids.keys(), old choice) {
    never_grows(edges, @ids.keys(), choice)
  }

  var earlier = Choice()
  for definition in region {
    invariant every each: Size {
      if earlier.has(each) {
        region.has(each)
          and not choice.has(each)
          and identical(earlier.get(each), (old choice).get(each))
      } else {
        identical(choice.get(each), (old choice).get(each))
      }
    }

    earlier[definition] = choice.swap_remove(definition) else continue
  }

  prove if are_near(edges, @ids.keys(), region, nearby)
      and never_grows(edges, @ids.keys(), old choice) {
    are_settled_except(edges, @ids.keys(), choice, Choice(), none, nearby)
      and are_settled_except(edges, @ids.keys(), choice, earlier, none, [])
  }

  wider = @narrowed(edges, choice, Choice(), nearby, demand: none, :within(region)) else earlier
  overwrite(edit choice, wider)
}

// Looks for a new choice for the whole network, which an edge near the latest of `removed` shrinks.
// It puts that choice first, and returns the edge.
fn Network.start_over(self, edges: [Edge], edit choices: List<Choice>, removed: [Size]) -> Size? {
  proved require @is_of(edges) and are_ids(edges, removed)
  claim if result is some(id) {
    id < edges.size and is_ruled_out(edges, @ids.keys(), id) and 1 <= choices.size <= most_choices
  }

  claim if none_grows(edges, @ids.keys(), old choices) { none_grows(edges, @ids.keys(), choices) }

  for id in @edges_in(@region_around(edges, removed, starting_room)) {
    var choice = Choice()
    if @meet(edges, edit choice, Demand { id, relation: :smaller }, scope: :everywhere) {
      proof strict_edge_is_ruled_out(edges, @ids.keys(), choice, id)
      choices.insert(0, choice)
      choices.truncate(most_choices)
      return id
    }
  }

  none
}

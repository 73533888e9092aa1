// The thorough way to find a measure, which doesn't guess which arguments it's made of. groups.stet
// says when this runs.
//
// Picking one argument of each definition is NP-hard, so this keeps a choice of all that could be
// picked. It drops an argument when some call has no change between that one and the choice at its
// other end. Every call then passes the choice on, so the largest of its sizes never grows. A call
// that passes it on by strict changes alone shrinks that size, and so can't be part of a loop.

part agreement, peeling, proofs/narrowing, proofs/peeling

import ../meaning { Sizes, State }
import ../sizechange { Change, Relation, no_larger }
import ./components
import ./edge { Edge, Pick, all_follow, are_ids, follows, has_loop, has_measure, is_measure }
import ./loops { are_ruled_out, is_ruled_out, loops_remain }

// The positions of some arguments of each definition. One that's left out hasn't been reached yet,
// and could still use any of its arguments.
type Choice = Map<Size, Set<Size>>

// Asks that the edge `id` pass a choice on by just those of its changes that have this relation.
type Demand { id: Size, relation: Relation }

// Which definitions an attempt to meet a demand may narrow.
type Scope =
  // Any of them. If the attempt fails, then no measure in the choice meets the demand.
  | everywhere
  // Just these, which keeps the attempt cheap. It also fails if it would have to narrow another, so
  // it may miss a measure, and its failure shows nothing.
  | within(read Set<Size>)

// The edges of a group that haven't been ruled out yet, and how they join its definitions.
type Network {
  ids: Set<Size>,
  // The ids of the edges that lead from or to each definition.
  touching: Map<Size, Set<Size>>,
  // The edges that have changes to ignore, without those changes.
  agreed: Map<Size, Edge>,
}

// An importer proves each `proved require` again, so this can't be in the proofs folder. What the
// methods need of a choice is an `if` in their claims, since requiring it stops importers'
// releases.
spec fn Network.is_of(self, edges: [Edge]) -> Bool {
  (every id in @ids {
    edges.get(id) is some(edge)
      and is_listed(@touching, edge.caller, id)
      and is_listed(@touching, edge.callee, id)
  })
    and (every definition, listed in @touching {
      every id in listed {
        @ids.has(id)
          and edges.get(id) is some(edge)
          and (definition == edge.caller or definition == edge.callee)
      }
    })
    and are_parts(edges, @agreed)
}

spec fn is_listed(touching: Map<Size, Set<Size>>, definition: Size, id: Size) -> Bool {
  touching.get(definition) is some(listed) and listed.has(id)
}

// Returns the edges of `group`, without those that it rules out. That's at least one, if there's a
// measure.
pub fn remaining_by_narrowing(edges: [Edge], group: [Size]) -> List<Size> {
  proved require are_ids(edges, group)
  claim are_ids(edges, result) and result.size <= group.size
  claim if has_loop(edges, group) { has_loop(edges, result) }
  claim if has_measure(edges, group) { result.size < group.size }

  // An edge that says little leaves few arguments to try. A busy definition is best held to one at
  // a time, since each change to its choice means another look at all its edges.
  var call_counts = Map<Size, Int>()
  for id in group { call_counts.increment(edges[id].callee) }
  entry = group.min_by(id => {
    F64(edges[id].graph.changes.size) / F64(call_counts[edges[id].callee])
  }) else return []

  arguments = Set.of(edges[entry].graph.changes.map(change => change.callee_argument))
  remaining_after_trying(edges, group, edges[entry].callee, arguments.keys())
}

// Returns `ids` without the edges that are ruled out by trying each of these arguments of `start`.
fn remaining_after_trying(
  edges: [Edge],
  ids: [Size],
  start: Size,
  arguments: [Size],
) -> List<Size> {
  proved require are_ids(edges, ids)
  claim terminates
  claim are_ids(edges, result) and result.size <= ids.size
  claim if has_loop(edges, ids) { has_loop(edges, result) }
  claim every pick: Pick {
    if is_measure(edges, ids, pick)
        and pick.positions.get(start) is some(picked)
        and arguments.has(picked) {
      result.size < ids.size
    }
  }

  if arguments.is_empty() { return copy ids }
  var network = Network(edges, ids)
  spec whole = network
  proof loops_remain(edges, ids, network.ids.keys())
  for done, argument in arguments {
    invariant network.is_of(edges) and every id in network.ids { ids.has(id) }
    invariant if has_loop(edges, ids) { has_loop(edges, network.ids.keys()) }
    invariant identical(network, whole) or any id in ids { not network.ids.has(id) }
    invariant every pick: Pick {
      if is_measure(edges, ids, pick)
          and pick.positions.get(start) is some(picked)
          and arguments[..done].has(picked) {
        any id in ids { not network.ids.has(id) }
      }
    }

    var choice = network.seeded(edges, start, argument) else continue
    shrinking = network.shrinking_edges(edges, edit choice)
    if shrinking.is_empty() { continue }
    spec had_loop = has_loop(edges, network.ids.keys())
    network.remove(edges, shrinking)
    prove never_grows(edges, network.ids.keys(), choice)
    prove if had_loop { has_loop(edges, network.ids.keys()) }
    prove not network.ids.has(shrinking[0])
    network.peel(edges, choice, shrinking)
  }

  remaining = ids.filter(id => network.ids.has(id))
  proof loops_remain(edges, network.ids.keys(), remaining)
  remaining
}

fn Network.new(edges: [Edge], ids: [Size]) -> Network {
  proved require are_ids(edges, ids)
  claim result.is_of(edges) and every id: Size { result.ids.has(id) == ids.has(id) }
  claim every pick: Pick {
    if all_follow(edges, ids, pick) { all_spare(edges, result.agreed, pick) }
  }

  var touching = Map<Size, Set<Size>>(), agreed = Map<Size, Edge>()
  for done, id in ids {
    invariant every each in ids[..done] {
      is_listed(touching, edges[each].caller, each)
        and is_listed(touching, edges[each].callee, each)
    }

    invariant every definition, listed in touching {
      every each in listed {
        ids.has(each) and (definition == edges[each].caller or definition == edges[each].callee)
      }
    }

    touching.get_or_insert_by(edges[id].caller, () => Set()).add(id)
    touching.get_or_insert_by(edges[id].callee, () => Set()).add(id)
  }

  agree(edges, ids, edit agreed)
  Network { ids: Set.of(ids), touching, agreed }
}

fn Network.remove(edit self, edges: [Edge], ids: [Size]) {
  proved require @is_of(edges) and are_ids(edges, ids)
  claim @is_of(edges)
  claim every id: Size { @ids.has(id) == ((old @ids).has(id) and not ids.has(id)) }
  claim if are_ruled_out(edges, (old @ids).keys(), ids) and has_loop(edges, (old @ids).keys()) {
    has_loop(edges, @ids.keys())
  }

  for done, id in ids {
    invariant @is_of(edges)
    invariant every each: Size {
      @ids.has(each) == ((old @ids).has(each) and not ids[..done].has(each))
    }

    if not @ids.swap_remove(id) { continue }
    @touching[edges[id].caller].swap_remove(id)
    @touching[edges[id].callee].swap_remove(id)
  }

  proof if are_ruled_out(edges, (old @ids).keys(), ids) {
    loops_remain(edges, (old @ids).keys(), @ids.keys())
  }
}

fn Network.edges_at(self, definition: Size) -> List<Size> {
  claim every id: Size { result.has(id) == is_listed(@touching, definition, id) }

  @touching.get(definition)?.keys() else []
}

// Returns the widest choice that has just this argument of `start`.
fn Network.seeded(self, edges: [Edge], start: Size, argument: Size) -> Choice? {
  proved require @is_of(edges)
  claim if result is some(choice) { never_grows(edges, @ids.keys(), choice) }
  claim every pick: Pick {
    if all_follow(edges, @ids.keys(), pick)
        and all_spare(edges, @agreed, pick)
        and pick.positions.get(start) == argument {
      result is some(choice) and contains(choice, pick)
    }
  }

  (seed, unsure) = (Map.of_pairs([(start, Set.of([argument]))]), @edges_at(start))
  prove are_settled_except(edges, @ids.keys(), Choice(), seed, none, unsure)
  @narrowed(edges, Choice(), seed, unsure, demand: none, scope: :everywhere)
}

// Tries to make each edge in turn shrink the choice, and returns those that do. If the choice has a
// measure in it, there's at least one.
fn Network.shrinking_edges(self, edges: [Edge], edit choice: Choice) -> List<Size> {
  proved require @is_of(edges)

  spec all = @ids.keys()

  claim every id in result { @ids.has(id) }
  claim if never_grows(edges, all, old choice) {
    never_grows(edges, all, choice) and are_ruled_out(edges, all, result)
  }

  claim every pick: Pick {
    if is_measure(edges, all, pick)
        and all_spare(edges, @agreed, pick)
        and contains(old choice, pick) {
      result.size > 0
    }
  }

  var shrinking = List<Size>()
  for at, id in @ids.keys() {
    // However far the choice is narrowed, no edge lets it grow.
    invariant if never_grows(edges, all, old choice) { never_grows(edges, all, choice) }

    // An edge stays ruled out, even if it doesn't shrink what the choice is narrowed to later.
    invariant if never_grows(edges, all, old choice) { are_ruled_out(edges, all, shrinking) }

    // Until an edge is ruled out, no measure has been dropped or has shrunk.
    invariant every pick: Pick {
      if shrinking.size == 0
          and is_measure(edges, all, pick)
          and all_spare(edges, @agreed, pick)
          and contains(old choice, pick) {
        contains(choice, pick)
          and every each in all[..at] { not follows(edges[each], pick, :smaller) }
      }
    }

    match @try_edge(edges, edit choice, id, :everywhere) {
      some(:smaller) => shrinking.push(id)
      some(:no_larger) => {}
      // Every edge has to pass a measure on in one of those ways, so the choice has none left.
      none => break
    }
  }

  shrinking
}

// Narrows the choice until this edge passes it on by its strict changes alone, which rules the edge
// out, or else by its other changes alone. Returns which it was, or none if neither could be done.
fn Network.try_edge(self, edges: [Edge], edit choice: Choice, id: Size, scope: Scope) -> Relation? {
  proved require @is_of(edges) and @ids.has(id)

  spec all = @ids.keys()

  claim if never_grows(edges, all, old choice) {
    never_grows(edges, all, choice) and if result == :smaller { is_ruled_out(edges, all, id) }
  }

  claim every pick: Pick {
    if scope is :everywhere
        and result != :smaller
        and all_follow(edges, all, pick)
        and all_spare(edges, @agreed, pick)
        and contains(old choice, pick) {
      result == :no_larger and contains(choice, pick) and not follows(edges[id], pick, :smaller)
    }
  }

  if @meet(edges, edit choice, Demand { id, relation: :smaller }, scope) {
    prove if never_grows(edges, all, old choice) { is_ruled_out(edges, all, id) } by {
      strict_edge_is_ruled_out(edges, all, choice, id)
    }

    return :smaller
  }

  // Dropping the arguments that rely on this edge's strict changes saves later edges from failing
  // in the same way.
  if @meet(edges, edit choice, Demand { id, relation: :no_larger }, scope) {
    :no_larger
  } else {
    none
  }
}

// Narrows the choice until it meets the demand. If it can't, it returns false and changes nothing.
fn Network.meet(self, edges: [Edge], edit choice: Choice, demand: Demand, scope: Scope) -> Bool {
  proved require @is_of(edges) and @ids.has(demand.id)
  claim result or identical(choice, old choice)
  claim if never_grows(edges, @ids.keys(), old choice) {
    never_grows(edges, @ids.keys(), choice)
      and if result { keeps(edges, demand.id, choice, demand.relation) }
  }

  claim every pick: Pick {
    if scope is :everywhere
        and meets(edges, @ids.keys(), pick, demand)
        and all_spare(edges, @agreed, pick)
        and contains(old choice, pick) {
      result and contains(choice, pick)
    }
  }

  edge = edges[demand.id]
  step =
    @step_of(edges, demand.id, choice.get(edge.caller), choice.get(edge.callee), demand.relation)
  if step is not :narrow(_, _) { return step is :done }

  changed = @narrowed(edges, choice, Choice(), [demand.id], demand, scope) else return false
  overwrite(edit choice, changed)
  true
}

// Narrows a choice until every edge passes it on, which those in `unsure` may not do yet. It leaves
// `base` alone and adds to `changed`, so that an attempt costs no more than the edges it reaches.
fn Network.narrowed(
  self,
  edges: [Edge],
  base: Choice,
  take changed: Choice,
  unsure: [Size],
  demand: Demand?,
  scope: Scope,
) -> Choice? {
  proved require @is_of(edges) and every id in unsure { @ids.has(id) }

  spec all = @ids.keys()
  spec was_settled = are_settled_except(edges, all, base, old changed, demand, unsure)

  claim terminates
  claim if was_settled and result is some(found) {
    are_settled_except(edges, all, base, found, demand, [])
  }

  claim every pick: Pick {
    if scope is :everywhere
        and meets(edges, all, pick, demand)
        and all_spare(edges, @agreed, pick)
        and contains(base, pick)
        and contains(old changed, pick) {
      result is some(found) and contains(found, pick)
    }
  }

  // The nearest edges go first, since most attempts that fail do so close to where they began.
  var waiting = Deque.of(copy unsure)
  while waiting.pop_front() is some(id) {
    invariant every each in waiting.items() { @ids.has(each) }
    invariant if was_settled {
      are_settled_except(edges, all, base, changed, demand, waiting.items())
    }

    invariant every pick: Pick {
      if meets(edges, all, pick, demand)
          and all_spare(edges, @agreed, pick)
          and contains(base, pick)
          and contains(old changed, pick) {
        contains(changed, pick)
      }
    }

    decreases (unchanged_count(@touching, changed), argument_count(changed), waiting.size)

    from = chosen(base, changed, edges[id].caller)
    to = chosen(base, changed, edges[id].callee)
    match @step_of(edges, id, from, to, demanded_of(demand, id)) {
      :done => {}
      :impossible => return none
      :narrow(definition, arguments) => {
        if scope is :within(region) and not region.has(definition) { return none }
        spec before = changed
        changed[definition] = arguments
        proof fewer_are_unchanged(@touching, before, changed, definition)
        push_all(edit waiting, @touching[definition])
      }
    }
  }

  changed
}

fn push_all(edit waiting: Deque<Size>, ids: Set<Size>) {
  claim every id: Size {
    waiting.items().has(id) == ((old waiting).items().has(id) or ids.has(id))
  }

  for id in ids { waiting.push_back(id) }
}

// Like `next_step`, but it ignores the changes that aren't agreed on.
fn Network.step_of(
  self,
  edges: [Edge],
  id: Size,
  from: read Set<Size>?,
  to: read Set<Size>?,
  only: Relation?,
) -> Step {
  proved require are_parts(edges, @agreed) and id < edges.size
  claim if result is :done { passes_on(edges[id], from, to, only) }
  claim if result is :narrow(definition, arguments) {
    (definition == edges[id].caller and is_narrower(arguments, from))
      or (definition == edges[id].callee and is_narrower(arguments, to))
  }

  claim every pick: Pick {
    if follows(edges[id], pick, only)
        and all_spare(edges, @agreed, pick)
        and has_picked(from, pick, edges[id].caller)
        and has_picked(to, pick, edges[id].callee) {
      spares(result, pick)
    }
  }

  next_step(@agreed.get(id) else edges[id], from, to, only)
}

fn chosen(base: Choice, changed: Choice, definition: Size) -> read Set<Size>? {
  changed.get(definition) else base.get(definition)
}

fn overwrite(edit base: Choice, changed: Choice) {
  claim every definition: Size {
    identical(base.get(definition), chosen(old base, changed, definition))
  }

  for definition, arguments in changed { base[definition] = arguments }
}

fn demanded_of(demand: Demand?, id: Size) -> Relation? {
  if demand is some(asked) and asked.id == id { asked.relation } else { none }
}

type Step = done | impossible | narrow(definition: Size, arguments: Set<Size>)

// Says what has to change for this edge to pass `from` on to `to`.
fn next_step(edge: Edge, from: read Set<Size>?, to: read Set<Size>?, only: Relation?) -> Step {
  claim if result is :done { passes_on(edge, from, to, only) }
  claim if result is :narrow(definition, arguments) {
    (definition == edge.caller and is_narrower(arguments, from))
      or (definition == edge.callee and is_narrower(arguments, to))
  }

  claim every pick: Pick {
    if follows(edge, pick, only)
        and has_picked(from, pick, edge.caller)
        and has_picked(to, pick, edge.callee) {
      spares(result, pick)
    }
  }

  // Most definitions are left with one argument, and that needs no new sets.
  if from is some(single) and single.size == 1 and to?.size == 1 {
    changes = edge.graph.changes_from(single.key_at(0))
    return if changes.any(change => leads_into(change, to, only)) { :done } else { :impossible }
  }

  links = links_of(edge, from, to, only)
  if links.is_empty() { return :impossible }

  sources = Set.of(links.map(link => link.caller_argument))
  proof subset_is_smaller(sources, from)
  if from?.size != sources.size { return :narrow(edge.caller, sources) }

  targets = Set.of(links.map(link => link.callee_argument))
  proof subset_is_smaller(targets, to)
  if to?.size != targets.size { return :narrow(edge.callee, targets) }

  :done
}

fn links_of(
  edge: Edge,
  from: read Set<Size>?,
  to: read Set<Size>?,
  only: Relation?,
) -> List<Change> {
  claim every link in result {
    edge.graph.changes.has(link) and is_link(link, from, to, only)
  }

  claim every change in edge.graph.changes {
    if is_link(change, from, to, only) { result.has(change) }
  }

  sources = from else return edge.graph.changes.filter(change => leads_into(change, to, only))
  var links = List<Change>()
  for source in sources {
    invariant every change in edge.graph.changes {
      if is_link(change, from, to, only) { links.has(change) or _rest.has(change.caller_argument) }
    }

    spec earlier = links
    changes = edge.graph.changes_from(source)
    for done, change in changes {
      invariant every each in earlier { links.has(each) }
      invariant every each in changes[..done] {
        if leads_into(each, to, only) { links.has(each) }
      }

      if leads_into(change, to, only) { links.push(change) }
    }
  }

  links
}

fn leads_into(change: Change, to: read Set<Size>?, only: Relation?) -> Bool {
  (only is none or only == change.relation) and (to?.has(change.callee_argument) else true)
}

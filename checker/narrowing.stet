// Finds calls that shrink a measure, without guessing which arguments it's made of.
//
// Picking one argument of each definition is NP-hard, so this keeps a choice of all that could be
// picked. It drops an argument when some call has no change between that one and the choice at its
// other end. Every call then passes the choice on, so the largest of its sizes never grows. A call
// that passes it on by strict changes alone shrinks that size, and so can't be part of a loop.

part proofs/narrowing

import ../meaning { Run, Sizes, State }
import ../sizechange { Change, Relation }
import ./edge { Edge, Pick, allows, are_ids, follows, has_loop, is_loop, is_measure }

// The positions of some arguments of each definition. One that's left out hasn't been reached yet,
// and could still use any of its arguments.
type Choice = Map<Size, Set<Size>>

// Asks that the edge `id` pass a choice on by just those of its changes that have this relation.
type Demand { id: Size, relation: Relation }

// `touching` has the ids of the edges that lead from or to each definition.
type Group { ids: List<Size>, touching: Map<Size, List<Size>> }

// An importer proves each `proved require` again, so this can't be in the proofs folder. What the
// methods need of a choice is an `if` in their claims, since requiring it stops importers'
// releases.
spec fn Group.is_of(self, edges: [Edge]) -> Bool {
  (every id in @ids {
    edges.get(id) is some(edge)
      and is_listed(@touching, edge.caller, id)
      and is_listed(@touching, edge.callee, id)
  })
    and every _, listed in @touching {
      every id in listed { @ids.has(id) }
    }
}

spec fn is_listed(touching: Map<Size, List<Size>>, definition: Size, id: Size) -> Bool {
  touching.get(definition) is some(listed) and listed.has(id)
}

// Returns `ids` without the edges that are ruled out by trying each of these arguments of `start`.
pub fn remaining_edges(edges: [Edge], ids: [Size], start: Size, arguments: [Size]) -> List<Size> {
  proved require are_ids(edges, ids)
  claim terminates
  claim are_ids(edges, result) and result.size <= ids.size
  claim if has_loop(edges, ids) { has_loop(edges, result) }
  claim every pick: Pick {
    if is_measure(edges, ids, pick)
        and pick.positions.get(start) is some(picked)
        and arguments.has(picked) {
      result.size < ids.size
    }
  }

  var group = Group(edges, ids)
  for done, argument in arguments {
    invariant group.is_of(edges) and group.ids.size <= ids.size
    invariant if has_loop(edges, ids) { has_loop(edges, group.ids) }
    invariant group.ids.size < ids.size or group.ids == ids
    invariant every pick: Pick {
      if is_measure(edges, ids, pick)
          and pick.positions.get(start) is some(picked)
          and arguments[..done].has(picked) {
        group.ids.size < ids.size
      }
    }

    seed = Map.of_pairs([(start, Set.of([argument]))])
    prove are_settled_except(edges, group.ids, Choice(), seed, none, group.edges_at(start))
    choice =
      group.narrowed(edges, Choice(), seed, group.edges_at(start), demand: none) else continue
    prove never_grows(edges, group.ids, choice)
    level = group.level_edges(edges, choice)
    proof loops_are_level(edges, group.ids, level)
    if level.size < group.ids.size { group = Group(edges, level) }
  }

  group.ids
}

fn Group.new(edges: [Edge], ids: [Size]) -> Group {
  proved require are_ids(edges, ids)
  claim result.ids == ids and result.is_of(edges)

  var touching = Map<Size, List<Size>>()
  for done, id in ids {
    invariant every each in ids[..done] {
      is_listed(touching, edges[each].caller, each)
        and is_listed(touching, edges[each].callee, each)
    }

    invariant every _, listed in touching {
      every each in listed { ids.has(each) }
    }

    edge = edges[id]
    touching.get_or_insert(edge.caller, []).push(id)
    if edge.callee != edge.caller { touching.get_or_insert(edge.callee, []).push(id) }
  }

  Group { ids, touching }
}

fn Group.edges_at(self, definition: Size) -> [Size] { @touching.get(definition) else return [] }

// Tries to make each edge in turn shrink the choice, and returns those that don't.
fn Group.level_edges(self, edges: [Edge], take choice: Choice) -> List<Size> {
  proved require @is_of(edges)
  claim are_ids(edges, result) and result.size <= @ids.size
  claim if never_grows(edges, @ids, old choice) {
    every id in @ids { result.has(id) or is_ruled_out(edges, @ids, id) }
  }

  claim every pick: Pick {
    if is_measure(edges, @ids, pick) and contains(old choice, pick) { result.size < @ids.size }
  }

  var level = List<Size>()
  for at, id in @ids {
    invariant are_ids(edges, level), level.size <= at

    // However far the choice is narrowed, no edge lets it grow.
    invariant if never_grows(edges, @ids, old choice) { never_grows(edges, @ids, choice) }

    // An edge stays ruled out, even if it doesn't shrink what the choice is narrowed to later.
    invariant if never_grows(edges, @ids, old choice) {
      every each in @ids[..at] { level.has(each) or is_ruled_out(edges, @ids, each) }
    }

    // Until an edge is ruled out, no measure has been dropped or has shrunk.
    invariant every pick: Pick {
      if level.size == at and is_measure(edges, @ids, pick) and contains(old choice, pick) {
        contains(choice, pick)
          and every each in @ids[..at] { not follows(edges[each], pick, :smaller) }
      }
    }

    if @meet(edges, edit choice, Demand { id, relation: :smaller }) {
      prove if never_grows(edges, @ids, old choice) { is_ruled_out(edges, @ids, id) } by {
        strict_edge_is_ruled_out(edges, @ids, choice, id)
      }

      continue
    }

    // No measure in the choice uses this edge's strict changes, then. Dropping the arguments that
    // rely on them saves later edges from failing in the same way.
    if not @meet(edges, edit choice, Demand { id, relation: :no_larger }) {
      return level + @ids[at..]
    }

    level.push(id)
  }

  level
}

// Narrows the choice until it meets the demand. If it can't, it returns false and changes nothing.
fn Group.meet(self, edges: [Edge], edit choice: Choice, demand: Demand) -> Bool {
  proved require @is_of(edges) and @ids.has(demand.id)
  claim result or identical(choice, old choice)
  claim if never_grows(edges, @ids, old choice) {
    never_grows(edges, @ids, choice)
      and if result { keeps(edges, demand.id, choice, demand.relation) }
  }

  claim every pick: Pick {
    if meets(edges, @ids, pick, demand) and contains(old choice, pick) {
      result and contains(choice, pick)
    }
  }

  edge = edges[demand.id]
  step = next_step(edge, choice.get(edge.caller), choice.get(edge.callee), demand.relation)
  if step is not :narrow(_, _) { return step is :done }

  changed = @narrowed(edges, choice, Choice(), [demand.id], demand) else return false
  overwrite(edit choice, changed)
  true
}

// Narrows a choice until every edge passes it on, which those in `unsure` may not do yet. It leaves
// `base` alone and adds to `changed`, so that an attempt costs no more than the edges it reaches.
fn Group.narrowed(
  self,
  edges: [Edge],
  base: Choice,
  take changed: Choice,
  unsure: [Size],
  demand: Demand?,
) -> Choice? {
  proved require @is_of(edges) and every id in unsure { @ids.has(id) }

  spec was_settled = are_settled_except(edges, @ids, base, old changed, demand, unsure)

  claim terminates
  claim if was_settled and result is some(found) {
    are_settled_except(edges, @ids, base, found, demand, [])
  }

  claim every pick: Pick {
    if meets(edges, @ids, pick, demand) and contains(base, pick) and contains(old changed, pick) {
      result is some(found) and contains(found, pick)
    }
  }

  var waiting = copy unsure
  while waiting.pop() is some(id) {
    invariant every each in waiting { @ids.has(each) }
    invariant if was_settled {
      are_settled_except(edges, @ids, base, changed, demand, waiting)
    }

    invariant every pick: Pick {
      if meets(edges, @ids, pick, demand) and contains(base, pick) and contains(old changed, pick) {
        contains(changed, pick)
      }
    }

    decreases (unchanged_count(@touching, changed), argument_count(changed), waiting.size)

    from = chosen(base, changed, edges[id].caller)
    to = chosen(base, changed, edges[id].callee)
    match next_step(edges[id], from, to, demanded_of(demand, id)) {
      :done => {}
      :impossible => return none
      :narrow(definition, arguments) => {
        spec before = changed
        changed[definition] = arguments
        proof fewer_are_unchanged(@touching, before, changed, definition)
        waiting.extend(@edges_at(definition))
      }
    }
  }

  changed
}

fn chosen(base: Choice, changed: Choice, definition: Size) -> read Set<Size>? {
  changed.get(definition) else base.get(definition)
}

fn overwrite(edit base: Choice, changed: Choice) {
  claim every definition: Size {
    identical(base.get(definition), chosen(old base, changed, definition))
  }

  for definition, arguments in changed { base[definition] = arguments }
}

fn demanded_of(demand: Demand?, id: Size) -> Relation? {
  if demand is some(asked) and asked.id == id { asked.relation } else { none }
}

type Step = done | impossible | narrow(definition: Size, arguments: Set<Size>)

// Says what has to change for this edge to pass `from` on to `to`.
fn next_step(edge: Edge, from: read Set<Size>?, to: read Set<Size>?, only: Relation?) -> Step {
  claim if result is :done { passes_on(edge, from, to, only) }
  claim if result is :narrow(definition, arguments) {
    (definition == edge.caller and is_narrower(arguments, from))
      or (definition == edge.callee and is_narrower(arguments, to))
  }

  claim every pick: Pick {
    if follows(edge, pick, only)
        and has_picked(from, pick, edge.caller)
        and has_picked(to, pick, edge.callee) {
      spares(result, pick)
    }
  }

  // Most definitions are left with one argument, and that needs no new sets.
  if from is some(single) and single.size == 1 and to?.size == 1 {
    changes = edge.graph.changes_from(single.key_at(0))
    return if changes.any(change => leads_into(change, to, only)) { :done } else { :impossible }
  }

  links = links_of(edge, from, to, only)
  if links.is_empty() { return :impossible }

  sources = Set.of(links.map(link => link.caller_argument))
  proof subset_is_smaller(sources, from)
  if from?.size != sources.size { return :narrow(edge.caller, sources) }

  targets = Set.of(links.map(link => link.callee_argument))
  proof subset_is_smaller(targets, to)
  if to?.size != targets.size { return :narrow(edge.callee, targets) }

  :done
}

fn links_of(
  edge: Edge,
  from: read Set<Size>?,
  to: read Set<Size>?,
  only: Relation?,
) -> List<Change> {
  claim every link in result {
    edge.graph.changes.has(link) and is_link(link, from, to, only)
  }

  claim every change in edge.graph.changes {
    if is_link(change, from, to, only) { result.has(change) }
  }

  sources = from else return edge.graph.changes.filter(change => leads_into(change, to, only))
  var links = List<Change>()
  for source in sources {
    invariant every change in edge.graph.changes {
      if is_link(change, from, to, only) { links.has(change) or _rest.has(change.caller_argument) }
    }

    spec earlier = links
    changes = edge.graph.changes_from(source)
    for done, change in changes {
      invariant every each in earlier { links.has(each) }
      invariant every each in changes[..done] {
        if leads_into(each, to, only) { links.has(each) }
      }

      if leads_into(change, to, only) { links.push(change) }
    }
  }

  links
}

fn leads_into(change: Change, to: read Set<Size>?, only: Relation?) -> Bool {
  (only is none or only == change.relation) and (to?.has(change.callee_argument) else true)
}

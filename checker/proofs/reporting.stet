// Carries what's proved about numbered findings over to the user's names and calls.

part of sizechange

spec fn is_named<Name, Site>(
  names: [Name],
  calls: [Call<Name, Site>],
  finding: Finding,
  group: Group<Name, Site>,
) -> Bool {
  has_answer = match finding.outcome {
    :accepted => group.own_answer is :accepted
    :cycle(ids) => group.own_answer is :cycle(cycle)
      and if every id in ids { id < calls.size } { is_selection(calls, ids, cycle) }
    :gave_up => group.own_answer is :gave_up
  }

  has_definitions = if every each in finding.definitions { each < names.size } {
    group.definitions.size == finding.definitions.size
      and every at, each in finding.definitions { identical(group.definitions[at], names[each]) }
  }

  has_blame = if finding.blamed is some(id) {
    identical(group.call_to_blame, calls.get(id))
  } else {
    group.call_to_blame is none
  }

  has_answer and has_definitions and has_blame and group.standing == finding.standing
}

// Each place is that of a group which lists the name, and each listed name has a place.
spec fn are_places_in<Name: Key, Site>(
  groups: [Group<Name, Site>],
  places: Map<Name, Size>,
) -> Bool {
  (every name, place in places {
    groups.get(place) is some(group) and group.definitions.has(name)
  })
    and every group in groups {
      every name in group.definitions { places.has(name) }
    }
}

// The report's groups are the partition's.
spec fn is_seated_as<Name: Key, Site>(
  arities: Map<Name, Size>,
  partition: Partition,
  report: Report<Name, Site>,
) -> Bool {
  partition.is_seated()
    and partition.seats.size == arities.size
    and report.groups.size == partition.groups.size
    and are_places_in(report.groups, report.places)
    and every place, members in partition.groups {
      report.groups[place].definitions.size == members.size and every at, number in members {
        arities.position(report.groups[place].definitions[at]) == number
      }
    }
}

spec fn is_placed_as<Name: Key, Site>(
  arities: Map<Name, Size>,
  partition: Partition,
  report: Report<Name, Site>,
) -> Bool {
  every name: Name {
    if arities.position(name) is some(number) {
      report.place_of(name) == partition.group_of(number)
    } else {
      report.place_of(name) is none
    }
  }
}

proof fn places_are_seats<Name: Key, Site>(
  arities: Map<Name, Size>,
  partition: Partition,
  report: Report<Name, Site>,
) {
  require is_seated_as(arities, partition, report)
  claim is_placed_as(arities, partition, report)
  claim meaning.lists_each_once(arities, report)
}

proof fn path_is_route<Name: Key, Site>(
  arities: Map<Name, Size>,
  calls: [Call<Name, Site>],
  edges: [Edge],
  from: Name,
  to: Name,
  from_number: Size,
  to_number: Size,
) {
  require are_edges_of(arities, calls, edges)
  require arities.position(from) == from_number, arities.position(to) == to_number
  require paths.reaches(survey.arrows_of(edges), from_number, to_number)
  claim meaning.can_reach(calls, from, to)

  prove every path: paths.Path {
    if path.joins(survey.arrows_of(edges), from_number, to_number) {
      meaning.can_reach(calls, from, to)
    }
  } by {
    stops = path.nodes.map(node => arities.entry_list().get(node)?.key else from)

    prove meaning.Route { stops }.joins(calls, from, to)
  }
}

proof fn groups_follow_calls<Name: Key, Site>(
  arities: Map<Name, Size>,
  calls: [Call<Name, Site>],
  edges: [Edge],
  partition: Partition,
  report: Report<Name, Site>,
) {
  require are_edges_of(arities, calls, edges), survey.is_partition_of(partition, edges)
  require is_seated_as(arities, partition, report), is_placed_as(arities, partition, report)
  claim meaning.follows_calls(calls, report)

  prove every place, group in report.groups {
    every at, from in group.definitions {
      every other, to in group.definitions { meaning.can_reach(calls, from, to) }
    }
  } by {
    path_is_route(
      arities,
      calls,
      edges,
      from,
      to,
      partition.groups[place][at],
      partition.groups[place][other],
    )
  }
}

proof fn answer_is_true<Name: Key + Copy, Site>(
  arities: Map<Name, Size>,
  calls: [Call<Name, Site>],
  edges: [Edge],
  partition: Partition,
  report: Report<Name, Site>,
  finding: Finding,
  place: Int,
) {
  require are_edges_of(arities, calls, edges),
    calls.size <= 1 << 48,
    0 <= place < report.groups.size
  require meaning.lists_each_once(arities, report), is_placed_as(arities, partition, report)
  require is_named(arities.keys(), calls, finding, report.groups[place])
  require survey.is_true_of(partition, edges, place, finding.outcome)
  claim meaning.has_true_answer(calls, report.groups[place])

  group = report.groups[place]
  if finding.outcome is :cycle(ids) and group.own_answer is :cycle(cycle) {
    endless_edges_repeat(arities, calls, edges, ids, cycle)
    detours_are_needed(arities, calls, edges, ids, cycle)
  } else if finding.outcome is :accepted {
    ids = range_list(0, calls.size).map(id => Size(id))
    prove every name in group.definitions {
      every run: Run<Name> {
        if meaning.is_run_of(calls, run) and run.comes_back() and run.states[0].definition == name {
          run.shrinks()
        }
      }
    } by {
      if not run.shrinks() { loop_unless_shrinking(arities, calls, edges, ids, run) }
    }
  }
}

proof fn standing_is_right<Name: Key + Copy, Site>(
  arities: Map<Name, Size>,
  calls: [Call<Name, Site>],
  edges: [Edge],
  partition: Partition,
  findings: [Finding],
  report: Report<Name, Site>,
  place: Int,
) {
  require are_edges_of(arities, calls, edges), is_placed_as(arities, partition, report)
  require meaning.follows_calls(calls, report)
  require 0 <= place < findings.size, findings.size == report.groups.size
  require every at, each in findings { report.groups[at].standing == each.standing }
  require is_named(arities.keys(), calls, findings[place], report.groups[place])
  require survey.is_standing_of(
    partition,
    edges,
    findings[..place],
    findings[place].outcome,
    findings[place].standing,
    findings[place].blamed,
  )
  claim meaning.has_right_standing(calls, report, place)
  claim meaning.has_right_blame(calls, report, place)

  prove every id, call in calls {
    meaning.standing_beyond(report, place, call)
      == survey.called_standing(partition, findings[..place], edges[id])
  }
}

proof fn report_is_right<Name: Key + Copy, Site>(
  arities: Map<Name, Size>,
  calls: [Call<Name, Site>],
  edges: [Edge],
  findings: [Finding],
  report: Report<Name, Site>,
) {
  require are_edges_of(arities, calls, edges), calls.size <= 1 << 48
  require survey.are_right(arities.size, edges, findings)
  require are_places_in(report.groups, report.places), report.groups.size == findings.size
  require every place, each in findings {
    is_named(arities.keys(), calls, each, report.groups[place])
  }

  claim is_right_report(arities, calls, report)

  prove every partition: Partition {
    if survey.are_right_for(partition, arities.size, edges, findings) {
      is_right_report(arities, calls, report)
    }
  } by {
    places_are_seats(arities, partition, report)
    groups_follow_calls(arities, calls, edges, partition, report)
    prove every place, group in report.groups {
      meaning.has_true_answer(calls, group)
        and meaning.has_right_standing(calls, report, place)
        and meaning.has_right_blame(calls, report, place)
    } by {
      answer_is_true(arities, calls, edges, partition, report, findings[place], place)
      standing_is_right(arities, calls, edges, partition, findings, report, place)
    }
  }
}

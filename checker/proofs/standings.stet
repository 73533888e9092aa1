// Why a standing, which only looks at the groups that one calls directly, is true of all that it
// can reach.

part of laws

// The second definition's group is no later than the first's, and its standing is no worse.
spec fn is_no_worse<Name: Key, Site>(report: Report<Name, Site>, from: Name, to: Name) -> Bool {
  report.place_of(from) is some(above)
    and report.place_of(to) is some(below)
    and below <= above < report.groups.size
    and (report.groups[above].standing is :may_loop
      or report.groups[below].standing is not :may_loop)
    and (report.groups[above].standing is not :safe or report.groups[below].standing is :safe)
}

proof fn route_falls<Name: Key, Site>(
  calls: [Call<Name, Site>],
  report: Report<Name, Site>,
  route: Route<Name>,
  from: Name,
  to: Name,
  at: Int,
) {
  require every call in calls { is_no_worse(report, call.caller, call.callee) }
  require is_no_worse(report, from, from), route.joins(calls, from, to), 0 <= at < route.stops.size
  decreases at
  claim is_no_worse(report, from, route.stops[at])

  if at > 0 { route_falls(calls, report, route, from, to, at - 1) }
}

proof fn reach_falls<Name: Key, Site>(
  arities: Map<Name, Size>,
  calls: [Call<Name, Site>],
  report: Report<Name, Site>,
  from: Name,
  to: Name,
) {
  require is_right_report(arities, calls, report)
  claim if arities.has(from) and can_reach(calls, from, to) { is_no_worse(report, from, to) }

  prove every route: Route<Name> {
    if arities.has(from) and route.joins(calls, from, to) { is_no_worse(report, from, to) }
  } by {
    route_falls(calls, report, route, from, to, route.stops.size - 1)
  }
}

proof fn reaches_by_call<Name: Equal, Site>(
  calls: [Call<Name, Site>],
  from: Name,
  id: Int,
  to: Name,
) {
  require 0 <= id < calls.size
  require can_reach(calls, from, calls[id].caller), can_reach(calls, calls[id].callee, to)
  claim can_reach(calls, from, to)

  prove every first: Route<Name> {
    every second: Route<Name> {
      if first.joins(calls, from, calls[id].caller) and second.joins(calls, calls[id].callee, to) {
        can_reach(calls, from, to)
      }
    }
  } by {
    prove Route { stops: first.stops + second.stops }.joins(calls, from, to)
  }
}

// The group at `cause` has this standing by its own answer, and `name` reaches all of it.
spec fn is_cause<Name: Key, Site>(
  calls: [Call<Name, Site>],
  report: Report<Name, Site>,
  name: Name,
  standing: sizechange.Standing,
  cause: Int,
) -> Bool {
  report.groups.get(cause) is some(group)
    and (if standing is :may_loop {
      group.own_answer is :cycle(_)
    } else {
      group.own_answer is :gave_up
    })
    and every other in group.definitions { can_reach(calls, name, other) }
}

// Each call to blame leads to an earlier group, so following them comes to an end.
proof fn cause_is_reached<Name: Key, Site>(
  arities: Map<Name, Size>,
  calls: [Call<Name, Site>],
  report: Report<Name, Site>,
  name: Name,
  place: Size,
) {
  require is_right_report(arities, calls, report), report.place_of(name) == place
  require place < report.groups.size, report.groups[place].standing is not :safe
  decreases place
  claim any cause in 0..=place {
    is_cause(calls, report, name, report.groups[place].standing, cause)
  }

  group = report.groups[place]
  prove meaning.has_right_blame(calls, report, place)
  if group.call_to_blame is not none {
    id = calls.find_where(call => meaning.standing_beyond(report, place, call) == group.standing)
      else 0
    called = report.place_of(calls[id].callee) else 0
    cause_is_reached(arities, calls, report, calls[id].callee, called)
    prove can_reach(calls, name, calls[id].caller)
    prove every cause in 0..=called {
      if is_cause(calls, report, calls[id].callee, group.standing, cause) {
        is_cause(calls, report, name, group.standing, cause)
      }
    } by {
      prove every other in report.groups[cause].definitions { can_reach(calls, name, other) } by {
        reaches_by_call(calls, name, id, other)
      }
    }
  }
}

proof fn cycle_is_reached<Name: Key, Site>(
  arities: Map<Name, Size>,
  calls: [Call<Name, Site>],
  report: Report<Name, Site>,
  name: Name,
) {
  require is_right_report(arities, calls, report)
  claim if report.place_of(name) is some(place) and report.groups[place].standing is :may_loop {
    any group in report.groups {
      group.own_answer is :cycle(cycle)
        and cycle.size > 0
        and can_reach(calls, name, cycle[0].caller)
        and are_among(cycle, calls)
        and can_repeat_forever(cycle)
    }
  }

  if report.place_of(name) is some(place) and report.groups[place].standing is :may_loop {
    cause_is_reached(arities, calls, report, name, place)
  }
}

proof fn cycle_never_shrinks<Name: Equal, Site>(
  calls: [Call<Name, Site>],
  cycle: [Call<Name, Site>],
) {
  require are_among(cycle, calls), can_repeat_forever(cycle)
  claim cycle.size > 0 and not always_shrinks_at(calls, cycle[0].caller)
}

proof fn standing_is_true<Name: Key, Site>(
  arities: Map<Name, Size>,
  calls: [Call<Name, Site>],
  report: Report<Name, Site>,
  name: Name,
) {
  require is_right_report(arities, calls, report)
  claim if report.place_of(name) is some(place) {
    match report.groups[place].standing {
      :safe => always_shrinks_from(calls, name)
      :may_loop => not always_shrinks_from(calls, name)
      :unknown => any group in report.groups { group.own_answer is :gave_up }
    }
  }

  if report.place_of(name) is some(place) {
    if report.groups[place].standing is :safe {
      prove every other: Name {
        if can_reach(calls, name, other) { always_shrinks_at(calls, other) }
      } by {
        reach_falls(arities, calls, report, name, other)
      }
    } else {
      cause_is_reached(arities, calls, report, name, place)
      cycle_is_reached(arities, calls, report, name)
      prove every group in report.groups {
        if group.own_answer is :cycle(cycle) {
          cycle.size > 0 and not always_shrinks_at(calls, cycle[0].caller)
        }
      } by {
        if group.own_answer is :cycle(cycle) { cycle_never_shrinks(calls, cycle) }
      }
    }
  }
}

proof fn fewer_calls_shrink<Name: Equal, Site>(
  calls: [Call<Name, Site>],
  fewer: [Call<Name, Site>],
  name: Name,
) {
  require are_among(fewer, calls)
  claim if always_shrinks_from(calls, name) { always_shrinks_from(fewer, name) }
}

proof fn all_safe_is_shrinking<Name: Key, Site>(
  arities: Map<Name, Size>,
  calls: [Call<Name, Site>],
  report: Report<Name, Site>,
) {
  require is_right_report(arities, calls, report)
  require every group in report.groups { group.own_answer is not :gave_up }
  claim always_shrinks(calls) == every group in report.groups { group.standing is :safe }

  if always_shrinks(calls) {
    prove every place, group in report.groups { group.standing is :safe } by {
      standing_is_true(arities, calls, report, group.definitions[0])
    }
  } else if every group in report.groups { group.standing is :safe } {
    prove every call in calls { always_shrinks_at(calls, call.caller) }
  }
}

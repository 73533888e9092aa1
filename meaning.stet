// Says what the stated changes mean, in terms of the sizes that arguments really have. The claims
// are written in these terms, which know nothing of graphs or of composing them.

pub module

import ./sizechange { Call, Change, Group, Problem, Report, Standing, Verdict }

// The size of each argument of a definition, by position. There's no upper limit.
pub spec data Sizes { values: List<Int> }

// A size is never negative, which is why it can't shrink forever.
pub spec fn Sizes.at(self, position: Int) -> Int {
  claim result >= 0

  max(@values.get(position) else 0, 0)
}

// Whether a caller with the sizes `before` and a callee with the sizes `after` fit these changes.
pub spec fn obeys(changes: [Change], before: Sizes, after: Sizes) -> Bool {
  every change in changes {
    match change.relation {
      :smaller => after.at(change.callee_argument) < before.at(change.caller_argument)
      :no_larger => after.at(change.callee_argument) <= before.at(change.caller_argument)
    }
  }
}

// One moment in a chain of calls: the definition that's running, and the sizes that it was given.
pub spec data State<Name> { definition: Name, sizes: Sizes }

// The states that a chain of calls goes through, in order.
pub spec data Run<Name> { states: List<State<Name>> }

// Whether the run makes at least one call, and ends just as it began. It can then repeat forever.
pub spec fn Run.is_closed<Name: Equal>(self) -> Bool {
  @states.size >= 2 and @states[0] == @states[@states.size - 1]
}

// Whether the run makes at least one call, and ends in the definition where it began.
pub spec fn Run.comes_back<Name: Equal>(self) -> Bool {
  @states.size >= 2 and @states[0].definition == @states[@states.size - 1].definition
}

// Whether some argument is smaller at the run's end than the one in that position was at its start.
pub spec fn Run.shrinks(self) -> Bool {
  @states.size >= 2 and any position: Size {
    @states[@states.size - 1].sizes.at(position) < @states[0].sizes.at(position)
  }
}

pub spec fn call_allows<Name: Equal, Site>(
  call: Call<Name, Site>,
  from: State<Name>,
  to: State<Name>,
) -> Bool {
  call.caller == from.definition
    and call.callee == to.definition
    and obeys(call.changes, from.sizes, to.sizes)
}

// Whether one of these calls allows each step of the run.
pub spec fn is_run_of<Name: Equal, Site>(calls: [Call<Name, Site>], run: Run<Name>) -> Bool {
  every at in 1..run.states.size {
    any call in calls { call_allows(call, run.states[at - 1], run.states[at]) }
  }
}

// A whole number with no limit. `every n: Int` would only cover 64 bits, and so only a finite
// chain.
pub spec data Unbounded { value: Int }

// One link in a chain: the index of the call that's made, and the sizes that its caller has.
pub spec data Link { call: Int, sizes: Sizes }

pub spec fn leads_to<Name: Equal, Site>(calls: [Call<Name, Site>], link: Link, next: Link) -> Bool {
  calls.get(link.call) is some(call)
    and calls.get(next.call) is some(next_call)
    and call.callee == next_call.caller
    and obeys(call.changes, link.sizes, next.sizes)
}

// Whether `chain(0)` leads to `chain(1)`, that to `chain(2)`, and so on forever.
pub spec fn is_infinite_chain<Name: Equal, Site>(
  calls: [Call<Name, Site>],
  chain: fn(Int) -> Link,
) -> Bool {
  every at: Unbounded {
    if at.value >= 0 { leads_to(calls, chain(at.value), chain(at.value + 1)) }
  }
}

pub spec fn starts_from<Name: Equal, Site>(
  calls: [Call<Name, Site>],
  chain: fn(Int) -> Link,
  definition: Name,
) -> Bool {
  calls.get(chain(0).call) is some(first) and first.caller == definition
}

// Whenever a run of these calls comes back to a definition, one of its arguments is smaller than it
// was. No infinite chain can manage that between every two of its visits, as laws.stet proves.
pub spec fn always_shrinks<Name: Equal, Site>(calls: [Call<Name, Site>]) -> Bool {
  every run: Run<Name> {
    if is_run_of(calls, run) and run.comes_back() { run.shrinks() }
  }
}

// Whether the run makes exactly these calls, in this order.
pub spec fn makes<Name: Equal, Site>(run: Run<Name>, calls: [Call<Name, Site>]) -> Bool {
  run.states.size == calls.size + 1
    and every at, call in calls { call_allows(call, run.states[at], run.states[at + 1]) }
}

// There are sizes for which these calls, made in this order, lead back to the very same sizes.
pub spec fn can_repeat_forever<Name: Equal, Site>(cycle: [Call<Name, Site>]) -> Bool {
  any run: Run<Name> { run.is_closed() and makes(run, cycle) }
}

// Whether the cycle could repeat forever without one of its detours. A detour leaves a definition
// and comes back to it, so it's either the calls in `from..to` or all the others.
pub spec fn has_needless_detour<Name: Equal, Site>(cycle: [Call<Name, Site>]) -> Bool {
  opaque
  any to in 0..cycle.size {
    any from in 0..to {
      cycle[from].caller == cycle[to].caller
        and (can_repeat_forever(cycle[..from] + cycle[to..]) or can_repeat_forever(cycle[from..to]))
    }
  }
}

// Whether `calls[at]` could repeat forever all by itself, and no earlier call could.
pub spec fn is_first_to_loop_alone<Name: Equal, Site>(calls: [Call<Name, Site>], at: Int) -> Bool {
  calls.get(at) is some(call)
    and can_repeat_forever([call])
    and every earlier in calls[..at] { not can_repeat_forever([earlier]) }
}

// A list of argument positions for each definition. The lists needn't be equally long.
pub spec data Order<Name: Key> { lists: Map<Name, List<Size>> }

pub spec fn Order.position(self, definition: Name, entry: Int) -> Size? {
  list = try @lists.get(definition)
  list.get(entry)
}

// Whether the change compares this entry of the callee's list with the same one of the caller's.
pub spec fn Order.compares<Name: Key, Site>(
  self,
  call: Call<Name, Site>,
  change: Change,
  entry: Int,
) -> Bool {
  @position(call.caller, entry) == change.caller_argument
    and @position(call.callee, entry) == change.callee_argument
}

pub spec fn Order.is_kept_by<Name: Key, Site>(self, call: Call<Name, Site>, entry: Int) -> Bool {
  any change in call.changes { @compares(call, change, entry) }
}

pub spec fn Order.is_shrunk_by<Name: Key, Site>(self, call: Call<Name, Site>, entry: Int) -> Bool {
  any change in call.changes {
    @compares(call, change, entry) and change.relation is :smaller
  }
}

// Whether the call states that this entry is smaller, and that all before it are no larger.
pub spec fn Order.descends_at<Name: Key, Site>(self, call: Call<Name, Site>, entry: Int) -> Bool {
  @is_shrunk_by(call, entry) and every earlier in 0..entry { @is_kept_by(call, earlier) }
}

pub spec fn Order.fits<Name: Key, Site>(self, calls: [Call<Name, Site>]) -> Bool {
  every call in calls {
    any entry: Size { @descends_at(call, entry) }
  }
}

// Whether the calls descend in some lexicographic order, whatever else they state.
pub spec fn is_lexicographic<Name: Key, Site>(calls: [Call<Name, Site>]) -> Bool {
  any order: Order<Name> { order.fits(calls) }
}

// What `check` promises of any verdict: that it's true, and that the first call which could repeat
// forever alone is the whole cycle. That lexicographic calls are accepted is claimed separately.
pub spec fn is_right_verdict<Name: Equal, Site>(
  calls: [Call<Name, Site>],
  verdict: Verdict<Name, Site>,
) -> Bool {
  is_true = match verdict {
    :terminates => always_shrinks(calls)
    :may_loop(cycle) => can_repeat_forever(cycle)
      and not has_needless_detour(cycle)
      and every call in cycle {
        any given in calls { identical(call, given) }
      }
  }

  is_true and every at, call in calls {
    if is_first_to_loop_alone(calls, at) { verdict is :may_loop([only]) and identical(only, call) }
  }
}

// Whether `calls[index]` is the first call that doesn't fit, and really has this problem.
pub spec fn is_right_refusal<Name: Key, Site>(
  arities: Map<Name, Size>,
  calls: [Call<Name, Site>],
  index: Size,
  problem: Problem,
) -> Bool {
  index < calls.size
    and has_problem(arities, calls[index], problem)
    and every call in calls[..index] { fits(arities, call) }
}

// Whether the call names only definitions and arguments that exist.
pub spec fn fits<Name: Key, Site>(arities: Map<Name, Size>, call: Call<Name, Site>) -> Bool {
  arities.get(call.caller) is some(caller_arity)
    and arities.get(call.callee) is some(callee_arity)
    and every change in call.changes {
      change.caller_argument < caller_arity and change.callee_argument < callee_arity
    }
}

// Whether the call really mentions the definition or the argument that's said not to exist.
pub spec fn has_problem<Name: Key, Site>(
  arities: Map<Name, Size>,
  call: Call<Name, Site>,
  problem: Problem,
) -> Bool {
  match problem {
    :unknown_caller => not arities.has(call.caller)
    :unknown_callee => not arities.has(call.callee)
    :unknown_caller_argument(position) => arities.get(call.caller) is some(arity)
      and position >= arity
      and any change in call.changes { change.caller_argument == position }
    :unknown_callee_argument(position) => arities.get(call.callee) is some(arity)
      and position >= arity
      and any change in call.changes { change.callee_argument == position }
  }
}

// The definitions that some calls go through, in order, whatever the sizes are.
pub spec data Route<Name> { stops: List<Name> }

pub spec fn Route.joins<Name: Equal, Site>(
  self,
  calls: [Call<Name, Site>],
  from: Name,
  to: Name,
) -> Bool {
  @stops.size > 0
    and @stops[0] == from
    and @stops[@stops.size - 1] == to
    and every at in 1..@stops.size {
      any call in calls { call.caller == @stops[at - 1] and call.callee == @stops[at] }
    }
}

// Whether calls lead from one definition to the other. Each definition can reach itself.
pub spec fn can_reach<Name: Equal, Site>(calls: [Call<Name, Site>], from: Name, to: Name) -> Bool {
  opaque
  any route: Route<Name> { route.joins(calls, from, to) }
}

// Whenever a run from this definition comes back to it, one of its arguments is smaller than it
// was.
pub spec fn always_shrinks_at<Name: Equal, Site>(
  calls: [Call<Name, Site>],
  definition: Name,
) -> Bool {
  opaque
  every run: Run<Name> {
    if is_run_of(calls, run) and run.comes_back() and run.states[0].definition == definition {
      run.shrinks()
    }
  }
}

// That holds of every definition that this one can reach, so no infinite chain starts from it.
pub spec fn always_shrinks_from<Name: Equal, Site>(calls: [Call<Name, Site>], start: Name) -> Bool {
  every definition: Name {
    if can_reach(calls, start, definition) { always_shrinks_at(calls, definition) }
  }
}

// Just the declared definitions have a place, which is that of the one group that lists them.
pub spec fn lists_each_once<Name: Key, Site>(
  arities: Map<Name, Size>,
  report: Report<Name, Site>,
) -> Bool {
  (every name: Name {
    if report.place_of(name) is some(place) {
      arities.has(name) and report.groups.get(place) is some(group) and group.definitions.has(name)
    } else {
      not arities.has(name)
    }
  })
    and every place, group in report.groups {
      group.definitions.size > 0 and every at, name in group.definitions {
        report.place_of(name) == place
          and (at == 0
            or (arities.position(group.definitions[at - 1]) else 0)
              < (arities.position(name) else 0))
      }
    }
}

// A group's definitions can all reach each other, and no call leads to a later group.
pub spec fn follows_calls<Name: Key, Site>(
  calls: [Call<Name, Site>],
  report: Report<Name, Site>,
) -> Bool {
  (every group in report.groups {
    every from in group.definitions {
      every to in group.definitions { can_reach(calls, from, to) }
    }
  })
    and every call in calls {
      report.place_of(call.caller) is some(from)
        and report.place_of(call.callee) is some(to)
        and to <= from
    }
}

pub spec fn has_true_answer<Name: Equal, Site>(
  calls: [Call<Name, Site>],
  group: Group<Name, Site>,
) -> Bool {
  match group.own_answer {
    :accepted => every name in group.definitions { always_shrinks_at(calls, name) }
    :cycle(cycle) => can_repeat_forever(cycle)
      and not has_needless_detour(cycle)
      and every call in cycle {
        group.definitions.has(call.caller) and any given in calls { identical(call, given) }
      }
    :gave_up => true
  }
}

// If the call leads from the group at `place` to another, this is that one's standing.
pub spec fn standing_beyond<Name: Key, Site>(
  report: Report<Name, Site>,
  place: Int,
  call: Call<Name, Site>,
) -> Standing? {
  called = try report.place_of(call.callee)
  if report.place_of(call.caller) != place or called == place { return none }
  report.groups.get(called)?.standing
}

// The group's standing follows from its own answer and the standings of those that it calls.
pub spec fn has_right_standing<Name: Key, Site>(
  calls: [Call<Name, Site>],
  report: Report<Name, Site>,
  place: Int,
) -> Bool {
  group = report.groups.get(place) else return false
  may_loop = group.own_answer is :cycle(_)
    or any call in calls { standing_beyond(report, place, call) == :may_loop }
  is_in_doubt = group.own_answer is :gave_up
    or any call in calls { standing_beyond(report, place, call) == :unknown }
  group.standing == if may_loop { :may_loop } else if is_in_doubt { :unknown } else { :safe }
}

// The group names a call just if it owes its standing to another, and that's its first call to one
// with the same standing.
pub spec fn has_right_blame<Name: Key, Site>(
  calls: [Call<Name, Site>],
  report: Report<Name, Site>,
  place: Int,
) -> Bool {
  group = report.groups.get(place) else return false
  is_owed = (group.standing is :may_loop and group.own_answer is not :cycle(_))
    or (group.standing is :unknown and group.own_answer is :accepted)
  blamed = group.call_to_blame else return not is_owed
  is_owed and any at, call in calls {
    identical(call, blamed)
      and standing_beyond(report, place, call) == group.standing
      and every earlier in 0..at {
        standing_beyond(report, place, calls[earlier]) != group.standing
      }
  }
}

// All that `report_on` promises of a report, whatever its limit.
pub spec fn is_right_report<Name: Key, Site>(
  arities: Map<Name, Size>,
  calls: [Call<Name, Site>],
  report: Report<Name, Site>,
) -> Bool {
  lists_each_once(arities, report)
    and follows_calls(calls, report)
    and every place, group in report.groups {
      has_true_answer(calls, group)
        and has_right_standing(calls, report, place)
        and has_right_blame(calls, report, place)
    }
}

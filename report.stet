// Reports on every definition, where a check stops at the first problem.

part of sizechange

// What a check says of one group alone, given only the calls that stay within it.
pub type OwnAnswer<Name, Site> =
  // The group's own calls can't go on forever, though those of a group that it calls still may.
  | accepted
  // Each of these calls leads to the next, and the last leads to the first. Nothing that was stated
  // stops them from repeating forever. Any detour that they could do without has been left out.
  | cycle(List<Call<Name, Site>>)
  // The limit was too low to tell.
  | gave_up

// Whether a definition can be relied on, given all that it can reach by calls.
pub type Standing =
  // No infinite chain of calls starts from it.
  | safe
  // It reaches no cycle that was found, but its group or one that it reaches gave up.
  | unknown
  // Its group, or one that it reaches, has a cycle.
  | may_loop

// Definitions that can each reach the others by calls, in the order of their declaration.
pub data Group<Name, Site> {
  definitions: List<Name>,
  // Go by this to admit a definition, and not by `own_answer`.
  standing: Standing,
  own_answer: OwnAnswer<Name, Site>,
  // If the group owes its standing to another, this is its first call to one with that standing.
  call_to_blame: Call<Name, Site>?,
}

// Each group comes after all the others that it calls. Whenever several could come next, the one
// whose first definition was declared earliest does.
pub type Report<Name: Key, Site> {
  pub readonly groups: List<Group<Name, Site>>,
  // The position in `groups` of each definition's group.
  places: Map<Name, Size>,
}

fn Report.of<Name: Key + Copy + Owned, Site: Owned>(
  take groups: List<Group<Name, Site>>,
) -> Report<Name, Site> {
  claim identical(result.groups, old groups) and are_places_in(result.groups, result.places)

  var places = Map<Name, Size>()
  for place, group in groups {
    for name in group.definitions { places[name] = place }
  }

  Report { groups, places }
}

// The position of the definition's group, for use in claims.
pub spec fn Report.place_of(self, name: Name) -> Size? { @places.get(name) }

// Returns the definition's group, in constant time, or none if it wasn't declared.
pub fn Report.group_of(self, name: read Name) -> read Group<Name, Site>? {
  claim if @place_of(name) is some(place) {
    identical(result, @groups.get(place))
  } else {
    result is none
  }

  @groups.get(try @places.get(name))
}

// Splits the definitions into groups, and checks each alone. Each group has the whole of `limit` to
// itself, and with none, no group gives up. It fails just as `check` does, before any search.
pub fn report_on<Name: Key + Copy + Owned, Site: Copy + Owned>(
  arities: Map<Name, Size>,
  calls: [Call<Name, Site>],
  limit: Limit? = none,
) -> Report<Name, Site> fails InvalidCall {
  claim terminates
  claim never panics
  claim succeeds == every call in calls { fits(arities, call) }
  claim if fails InvalidCall { index, problem } { is_right_refusal(arities, calls, index, problem) }
  claim if succeeds { is_right_report(arities, calls, result) }
  claim if succeeds and limit is none {
    every group in result.groups { group.own_answer is not :gave_up }
  }

  edges = edges_of(arities, calls)
  findings = survey.findings(arities.size, edges, limit)
  names = arities.keys()
  report = Report.of(findings.map(finding => named_group(names, calls, finding)))
  proof report_is_right(arities, calls, edges, findings, report)
  report
}

// This avoids indexing for the reason that `verdict_of` does.
fn named_group<Name: Copy + Owned, Site: Copy + Owned>(
  names: [Name],
  calls: [Call<Name, Site>],
  finding: Finding,
) -> Group<Name, Site> {
  claim is_named(names, calls, finding, result)

  Group {
    definitions: finding.definitions.filter_map(definition => names.get(definition)),
    standing: finding.standing,
    own_answer: match finding.outcome {
      :accepted => :accepted
      :cycle(ids) => :cycle(ids.filter_map(id => calls.get(id)))
      :gave_up => :gave_up
    },
    call_to_blame: if finding.blamed is some(id) { calls.get(id) } else { none },
  }
}

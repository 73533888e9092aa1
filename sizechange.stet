// Checks that recursive definitions always stop calling each other, by the size-change principle of
// Lee, Jones and Ben-Amram.

pub module

import ./checker/edge { Edge }
import ./checker/groups
import ./checker/size_graph { SizeGraph }

pub type Relation = smaller | no_larger

// Says how one of the callee's arguments compares with one of the caller's. Positions start at 0.
pub data Change { callee_argument: Size, relation: Relation, caller_argument: Size }

// The callee's argument at `position` is strictly smaller than the caller's at `than`.
pub fn smaller(position: Size, than: Size) -> Change {
  Change { callee_argument: position, relation: :smaller, caller_argument: than }
}

// The callee's argument at `position` is no larger than the caller's at `than`.
pub fn no_larger(position: Size, than: Size) -> Change {
  Change { callee_argument: position, relation: :no_larger, caller_argument: than }
}

// A call that one definition may make to another, or to itself. `Name` and `Site` are your own
// identifiers. Nothing is assumed about a pair of arguments that `changes` doesn't mention.
pub data Call<Name, Site> { site: Site, caller: Name, callee: Name, changes: List<Change> }

pub type Verdict<Name, Site> =
  // No infinite chain of calls exists, if the changes are true and values can't shrink forever.
  | terminates
  // Each of these calls leads to the next, and the last leads to the first. Nothing that was stated
  // stops them from repeating forever, though the real program may still terminate.
  | may_loop(List<Call<Name, Site>>)

// The call at `site` names a definition that wasn't given, or an argument that it doesn't have.
pub type InvalidCall<Name, Site> =
  | unknown_definition(site: Site, name: Name)
  | unknown_argument(site: Site, name: Name, position: Size)

// Decides whether these calls always stop. `arities` has each definition's number of arguments. It
// fails for the first call that doesn't fit them.
pub fn check<Name: Key + Copy + Owned, Site: Copy + Owned>(
  arities: Map<Name, Size>,
  calls: [Call<Name, Site>],
) -> Verdict<Name, Site> fails InvalidCall<Name, Site> {
  edges = calls.map(call => edge_of(arities, call))
  ids = List.filled_by(calls.size, id => Size(id))
  cycle = groups.find_cycle(edges, ids) else return :terminates
  :may_loop(cycle.map(id => calls[id]))
}

// A definition's number is its position in `arities`.
fn edge_of<Name: Key + Copy + Owned, Site: Copy + Owned>(
  arities: Map<Name, Size>,
  call: Call<Name, Site>,
) -> Edge fails InvalidCall<Name, Site> {
  caller = arities.position(call.caller) else fail :unknown_definition(call.site, call.caller)
  callee = arities.position(call.callee) else fail :unknown_definition(call.site, call.callee)
  for change in call.changes {
    if change.caller_argument >= arities.value_at(caller) {
      fail :unknown_argument(call.site, call.caller, change.caller_argument)
    }

    if change.callee_argument >= arities.value_at(callee) {
      fail :unknown_argument(call.site, call.callee, change.callee_argument)
    }
  }

  Edge { caller, callee, graph: SizeGraph.of(call.changes) }
}

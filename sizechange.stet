// Checks that recursive definitions always stop calling each other, by the size-change principle of
// Lee, Jones and Ben-Amram.

pub module

pub type Relation = smaller | no_larger

// Says how one of the callee's arguments compares with one of the caller's. Positions start at 0.
pub data Change { callee_argument: Size, relation: Relation, caller_argument: Size }

// The callee's argument at `position` is strictly smaller than the caller's at `than`.
pub fn smaller(position: Size, than: Size) -> Change {
  Change { callee_argument: position, relation: :smaller, caller_argument: than }
}

// The callee's argument at `position` is no larger than the caller's at `than`.
pub fn no_larger(position: Size, than: Size) -> Change {
  Change { callee_argument: position, relation: :no_larger, caller_argument: than }
}

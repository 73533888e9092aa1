// The size-change test as the 2001 paper gives it, which shares no code with the package. It
// composes graphs in every way, and asks each idempotent cycle for an argument that descends.

import sizechange { Call }

pub type Numbered = Call<Int, Int>

const unknown = 0
const at_most = 1
const strict = 2

// `cells[a][b]` says how the callee's argument b compares with the caller's argument a.
data Matrix { caller: Int, callee: Int, cells: List<List<Int>> }

fn matrix_of(call: Numbered, width: Size) -> Matrix {
  var cells = List.filled(width, List.filled(width, unknown))
  for change in call.changes {
    edit cell = cells[change.caller_argument][change.callee_argument]
    cell = max(cell, if change.relation is :smaller { strict } else { at_most })
  }

  Matrix { caller: call.caller, callee: call.callee, cells }
}

fn product(first: Matrix, second: Matrix) -> Matrix {
  width = first.cells.size
  var cells = List.filled(width, List.filled(width, unknown))
  for a in 0..width {
    for b in 0..width {
      for c in 0..width {
        (left, right) = (first.cells[a][b], second.cells[b][c])
        if left != unknown and right != unknown { cells[a][c] = max(cells[a][c], max(left, right)) }
      }
    }
  }

  Matrix { caller: first.caller, callee: second.callee, cells }
}

fn is_counterexample(matrix: Matrix) -> Bool {
  matrix.caller == matrix.callee
    and product(matrix, matrix) == matrix
    and every a, row in matrix.cells { row[a] != strict }
}

// Returns every product of these matrices.
fn closure_of(given: [Matrix]) -> List<Matrix> {
  var all = copy given, seen = Set.of(given), at = 0
  while at < all.size {
    for next in given {
      if all[at].callee != next.caller { continue }
      longer = product(all[at], next)
      if seen.add(longer) { all.push(longer) }
    }

    at += 1
  }

  all
}

// No definition may have more than `width` arguments.
pub fn accepts(calls: [Numbered], width: Size) -> Bool {
  not closure_of(calls.map(call => matrix_of(call, width))).any(is_counterexample)
}

// Whether these calls form a cycle whose repetition guarantees no descent.
pub fn is_endless_cycle(cycle: [Numbered], width: Size) -> Bool {
  var whole = matrix_of(cycle.first() else return false, width)
  for call in cycle[1..] {
    if whole.callee != call.caller { return false }
    whole = product(whole, matrix_of(call, width))
  }

  closure_of([whole]).any(is_counterexample)
}

// Returns each cycle that could still repeat forever with one detour left out of this one.
pub fn without_one_detour(cycle: [Numbered], width: Size) -> List<List<Numbered>> {
  var shorter = List<List<Numbered>>()
  for start in 0..cycle.size {
    turned = cycle[start..] + cycle[..start]
    for length in 1..cycle.size {
      is_detour = turned[0].caller == turned[length - 1].callee
      if is_detour and is_endless_cycle(turned[length..], width) {
        shorter.push(copy turned[length..])
      }
    }
  }

  shorter
}

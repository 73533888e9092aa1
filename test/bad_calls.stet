// Draws long rows that have one bad call. Wherever it is, and however far from it the search
// starts, the cycle has to be that call and the one that answers it, and has to come quickly.

import random { Rng }
import sizechange { Change, no_larger, smaller }
import ./answers { WrongVerdict, cycle_sites }
import ./shapes { row_of }

// Passes on every argument, in some order, and shrinks them all if `is_strict`.
fn moves(edit rng: Rng, arity: Size, is_strict: Bool) -> List<Change> {
  var sources = List.filled_by(arity, at => Size(at))
  rng.shuffle(edit sources)
  List.filled_by(arity, at => {
    if is_strict { smaller(at, than: sources[at]) } else { no_larger(at, than: sources[at]) }
  })
}

fn main() {
  var rng = random.new(1)
  for draw in 0..12 {
    arity = 1 + rng.below(3)
    out = moves(edit rng, arity, is_strict: true)
    back = moves(edit rng, arity, is_strict: rng.below(2) == 0)
    var system = row_of(40_000, arity, out, back)
    bad = [0, rng.below(system.calls.size), system.calls.size - 1][draw % 3]
    system.calls[bad].changes.clear()
    system.reorder(edit rng)

    title = "call {bad} of a row with {arity.with_noun("argument", "arguments")} is bad"
    sites = cycle_sites(title, system)
    if sites.size != 2 or not sites.all(site => site / 2 == bad / 2) { fail WrongVerdict { title } }
  }
}

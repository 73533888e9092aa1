// Draws what two calls say, and repeats them across a large system. Whatever they say and however
// they're listed, the answer has to come quickly, and be that of a small system of the same calls.

import random { Rng }
import sizechange { Change, check, no_larger, smaller }
import ./answers { WrongVerdict, quick_answer }
import ./shapes { System, dispatcher_of, row_of }

// Argument 0 is usually kept, so there's often a measure, and the other changes obscure it.
fn random_changes(edit rng: Rng, arity: Size) -> List<Change> {
  var changes = List.filled_by(1 + rng.below(2 * arity), _ => {
    (position, than) = (rng.below(arity), rng.below(arity))
    if than != position and rng.below(2) == 0 {
      smaller(position, than)
    } else {
      no_larger(position, than)
    }
  })

  if rng.below(4) > 0 { changes.push(no_larger(0, than: 0)) }
  changes
}

fn expect_same(title: Str, take large: System, small: System, edit rng: Rng) {
  large.reorder(edit rng)
  answer = quick_answer(title, large)
  at_zero = quick_answer("{title}, at limit 0", large, limit: 0)
  is_right = (answer is :accepted) == (check(small.arities(), small.calls) is :terminates)
  if not is_right or (at_zero != answer and at_zero is not :gave_up) { fail WrongVerdict { title } }
}

fn dispatchers() {
  var rng = random.new(1)
  for draw in 0..40 {
    arity = 2 + draw % 2
    (out, back) = (random_changes(edit rng, arity), random_changes(edit rng, arity))
    (large, small) = (dispatcher_of(30_001, arity, out, back), dispatcher_of(2, arity, out, back))
    expect_same("dispatcher {draw}", large, small, edit rng)
  }
}

// These are long enough that quadratic time can't pass.
fn rows() {
  var rng = random.new(2)
  for draw in 0..60 {
    arity = 2 + draw % 3
    (out, back) = (random_changes(edit rng, arity), random_changes(edit rng, arity))
    (large, small) = (row_of(10_000, arity, out, back), row_of(20, arity, out, back))
    expect_same("row {draw}", large, small, edit rng)
  }
}

fn main() {
  dispatchers()
  rows()
}

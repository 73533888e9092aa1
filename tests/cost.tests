// Systems with many arguments that a user could well have. A search through every combination of
// their calls would run into a test's time limit.

import random { Rng }
import sizechange { Call, Change, check, check_within, no_larger, smaller }
import ../test/shapes { rotation_and_swap }
import ./systems { verdict_without_search }

// A rule that uses up some of one argument, may raise another, and leaves the rest alone.
fn rule(arity: Size, used: Size, raised: Size) -> List<Change> {
  List
    .filled_by(arity, at => if at == used { smaller(at, at) } else { no_larger(at, at) })
    .filter(change => change.callee_argument != raised)
}

test "thirty rules that each turn their own input into their own output are accepted" {
  calls = List.filled_by(30, site => {
    Call { site, caller: 0, callee: 0, changes: rule(60, used: 2 * site, raised: 2 * site + 1) }
  })

  expect verdict_without_search(Map.of_pairs([(0, Size(60))]), calls) is :terminates
}

// Definition 0 keeps its fuel in argument 12, and calls 1 in two ways that shuffle its other
// arguments. Definition 1 keeps the fuel in argument 0, and calls 0 back.
fn fueled_shuffle() -> List<Call<Int, Int>> {
  burns: List<Change> = [smaller(0, than: 12)]
  (rotates, swaps) = rotation_and_swap(12, (at, source) => no_larger(at + 1, than: source))
  moves_back = List.filled_by(13, at => no_larger(at, than: (at + 1) % 13))
  [
    Call { site: 0, caller: 0, callee: 1, changes: burns + rotates },
    Call { site: 1, caller: 0, callee: 1, changes: burns + swaps },
    Call { site: 2, caller: 1, callee: 0, changes: moves_back },
  ]
}

const fueled_arities: Map<Int, Size> = Map.of_pairs([(0, 13), (1, 13)])

test "fuel is followed to another position, where it has a second bound" {
  var calls = fueled_shuffle()
  calls[0].changes.push(no_larger(0, than: 0))
  expect verdict_without_search(fueled_arities, calls) is :terminates
}

test "fuel is followed when every call gives it a second bound, in any order of the calls" {
  var calls = fueled_shuffle()
  calls[0].changes.push(no_larger(0, than: 0))
  calls[1].changes.push(no_larger(0, than: 0))
  calls[2].changes.push(no_larger(12, than: 12))
  calls.swap(0, each(0..3))
  calls.swap(1, each(1..3))
  expect verdict_without_search(fueled_arities, calls) is :terminates
}

const variable_count = 50

// Each definition has the same variables, and `positions[definition]` says where it keeps them.
data Program { positions: List<List<Size>>, calls: List<Call<Int, Int>> = [] }

// Adds a call whose changes are about variables, and not positions.
fn Program.add(edit self, caller: Int, callee: Int, changes: [Change]) {
  placed = changes.map(change => Change {
    ..change,
    callee_argument: @positions[callee][change.callee_argument],
    caller_argument: @positions[caller][change.caller_argument],
  })

  @calls.push(Call { site: @calls.size, caller, callee, changes: placed })
}

fn Program.arities(self) -> Map<Int, Size> {
  Map.of_pairs(List.filled_by(@positions.size, name => (Int(name), Size(variable_count))))
}

// Each call shrinks one variable and keeps the earlier ones. Of the later ones it overwrites one,
// may swap two, and may give one a second bound.
fn lexicographic_program(edit rng: Rng) -> Program {
  definitions = 1 + rng.below(4)
  var program = Program {
    positions: List.filled_by(definitions, _ => {
      var order = List.filled_by(variable_count, at => Size(at))
      rng.shuffle(edit order)
      order
    }),
  }

  for used in 0..variable_count - 1 {
    later = List.filled_by(5, _ => Size(used + 1 + rng.below(variable_count - used - 1)))
    var changes = rule(variable_count, used, raised: later[0])
    if rng.below(4) == 0 {
      for edit change in changes {
        if change.callee_argument == later[1] { change.caller_argument = later[2] }
        if change.callee_argument == later[2] { change.caller_argument = later[1] }
      }
    }

    if rng.below(4) == 0 { changes.push(no_larger(later[3], than: later[4])) }
    program.add(rng.below(definitions), rng.below(definitions), changes)
  }

  rng.shuffle(edit program.calls)
  program
}

test "calls that descend in lexicographic order are accepted quickly" (seed: u64) {
  var rng = random.new(seed)
  program = lexicographic_program(edit rng)
  expect verdict_without_search(program.arities(), program.calls) is :terminates
}

test "they still need no search when every call says much more" (seed: u64) {
  set_time_limit(120s)
  var rng = random.new(seed), program = lexicographic_program(edit rng)
  for edit call in program.calls {
    for at in 0..variable_count {
      if rng.below(2) == 0 { call.changes.push(no_larger(at, than: at)) }
      if rng.below(8) == 0 {
        call.changes.push(smaller(at, than: rng.below(variable_count)))
      }
    }
  }

  expect check_within(program.arities(), program.calls, 0) is :decided(:terminates)
}

test "two rules that feed each other are found quickly among them" (seed: u64) {
  var rng = random.new(seed), program = lexicographic_program(edit rng)
  definition = rng.below(program.positions.size)
  first = rng.below(variable_count - 1)
  second = first + 1 + rng.below(variable_count - first - 1)
  program.add(definition, definition, rule(variable_count, used: first, raised: second))
  program.add(definition, definition, rule(variable_count, used: second, raised: first))
  expect check(program.arities(), program.calls) is :may_loop(_)
}

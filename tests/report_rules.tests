// Compares reports on many systems of calls with a slow model, which follows README.md's words.

import random { Rng }
import sizechange { Group, Limit, OwnAnswer, check, check_within, report_on }
import ./systems { System, random_system }
import ./textbook { Numbered }

data Program { arities: Map<Int, Size>, calls: List<Numbered> }

// Draws a few systems and links them by more calls. It declares their definitions in any order.
fn random_program(edit rng: Rng) -> Program {
  var declared = List<(Int, Size)>(), calls = List<Numbered>()
  for _ in 0..1 + rng.below(4) {
    (system, first) = (random_system(edit rng), declared.size)
    for name, arity in system.arities { declared.push((first + name, arity)) }
    for call in system.calls {
      calls.push(Numbered { ..call, caller: first + call.caller, callee: first + call.callee })
    }
  }

  for _ in 0..rng.below(declared.size + 1) {
    // Most lead to an earlier system, so that they don't merge all the groups into one.
    caller = rng.below(declared.size)
    callee = rng.below(if rng.below(8) == 0 { declared.size } else { caller + 1 })
    if caller != callee {
      calls.push(Numbered { site: calls.size, caller, callee, changes: [] })
    }
  }

  rng.shuffle(edit declared)
  rng.shuffle(edit calls)
  Program { arities: Map.of_pairs(declared), calls }
}

// Returns the definition, and all that calls lead to from it.
fn Program.reached_from(self, definition: Int) -> Set<Int> {
  var reached = Set.of([definition])
  while @calls.first_where(call => reached.has(call.caller) and not reached.has(call.callee))
      is some(call) {
    reached.add(call.callee)
  }

  reached
}

fn Program.plain_groups(self) -> List<List<Int>> {
  names = @arities.keys()
  reached = Map.of(names, name => (name, @reached_from(name)))
  var groups = List<List<Int>>(), listed = Set<Int>()
  while names.first_where(name => {
    not listed.has(name)
      and reached[name].all(other => listed.has(other) or reached[other].has(name))
  }) is some(first) {
    group = names.filter(name => reached[first].has(name) and reached[name].has(first))
    listed.extend(group)
    groups.push(group)
  }

  groups
}

fn Program.answer_alone(self, group: [Int], limit: Limit?) -> OwnAnswer<Int, Int> {
  arities = @arities.filter((name, _) => group.has(name))
  calls = @calls.filter(call => group.has(call.caller) and group.has(call.callee))
  answer = if limit is some(most) {
    check_within(arities, calls, most)
  } else {
    :decided(check(arities, calls))
  }

  match answer {
    :decided(:terminates) => :accepted
    :decided(:may_loop(cycle)) => :cycle(cycle)
    :gave_up => :gave_up
  }
}

fn Program.plain_report(self, limit: Limit?) -> List<Group<Int, Int>> {
  @plain_groups()
    .map(group => Group { definitions: group, own_answer: @answer_alone(group, limit) })
}

const limits: List<Limit?> = [0, 1, 2, 4, 8, 30, none]

test "a report is just what the model gives, at each limit" {
  set_time_limit(120s)
  var rng = random.new(1)
  for _ in 0..1000 {
    program = random_program(edit rng)
    for limit in limits {
      expect report_on(program.arities, program.calls, limit).groups == program.plain_report(limit)
    }
  }
}

// Compares reports on many systems of calls with a slow model, which follows README.md's words.

import random { Rng }
import sizechange { Group, Limit, OwnAnswer, Standing, check, check_within, report_on }
import ./systems { System, random_system }
import ./textbook { Numbered }

data Program { arities: Map<Int, Size>, calls: List<Numbered> }

// Draws a few systems and links them by more calls. It declares their definitions in any order.
fn random_program(edit rng: Rng) -> Program {
  var declared = List<(Int, Size)>(), calls = List<Numbered>()
  for _ in 0..1 + rng.below(4) {
    (system, first) = (random_system(edit rng), declared.size)
    for name, arity in system.arities { declared.push((first + name, arity)) }
    for call in system.calls {
      calls.push(Numbered { ..call, caller: first + call.caller, callee: first + call.callee })
    }
  }

  for _ in 0..rng.below(declared.size + 1) {
    // Most lead to an earlier system, so that they don't merge all the groups into one.
    caller = rng.below(declared.size)
    callee = rng.below(if rng.below(8) == 0 { declared.size } else { caller + 1 })
    if caller != callee {
      calls.push(Numbered { site: calls.size, caller, callee, changes: [] })
    }
  }

  rng.shuffle(edit declared)
  rng.shuffle(edit calls)
  Program { arities: Map.of_pairs(declared), calls }
}

// Returns the definition, and all that calls lead to from it.
fn Program.reached_from(self, definition: Int) -> Set<Int> {
  var reached = Set.of([definition])
  while @calls.first_where(call => reached.has(call.caller) and not reached.has(call.callee))
      is some(call) {
    reached.add(call.callee)
  }

  reached
}

fn Program.plain_groups(self) -> List<List<Int>> {
  names = @arities.keys()
  reached = Map.of(names, name => (name, @reached_from(name)))
  var groups = List<List<Int>>(), listed = Set<Int>()
  while names.first_where(name => {
    not listed.has(name)
      and reached[name].all(other => listed.has(other) or reached[other].has(name))
  }) is some(first) {
    group = names.filter(name => reached[first].has(name) and reached[name].has(first))
    listed.extend(group)
    groups.push(group)
  }

  groups
}

fn Program.answer_alone(self, group: [Int], limit: Limit?) -> OwnAnswer<Int, Int> {
  arities = @arities.filter((name, _) => group.has(name))
  calls = @calls.filter(call => group.has(call.caller) and group.has(call.callee))
  answer = if limit is some(most) {
    check_within(arities, calls, most)
  } else {
    :decided(check(arities, calls))
  }

  match answer {
    :decided(:terminates) => :accepted
    :decided(:may_loop(cycle)) => :cycle(cycle)
    :gave_up => :gave_up
  }
}

fn Program.plain_report(self, limit: Limit?) -> List<Group<Int, Int>> {
  groups = @plain_groups()
  var answers = Map<Int, OwnAnswer<Int, Int>>()
  for group in groups {
    answer = @answer_alone(group, limit)
    for name in group { answers[name] = answer }
  }

  standings = Map.of(@arities.keys(), name => {
    (name, plain_standing(@reached_from(name).map(other => answers[other])))
  })

  groups.map(group => {
    (own_answer, standing) = (answers[group[0]], standings[group[0]])
    is_owed = (standing is :may_loop and own_answer is not :cycle(_))
      or (standing is :unknown and own_answer is :accepted)
    to_blame = @calls.filter(call => {
      is_owed
        and group.has(call.caller)
        and not group.has(call.callee)
        and standings[call.callee] == standing
    })

    Group { definitions: group, standing, own_answer, call_to_blame: to_blame.first() }
  })
}

fn plain_standing(reached: [OwnAnswer<Int, Int>]) -> Standing {
  if reached.any(answer => answer is :cycle(_)) { return :may_loop }
  if reached.any(answer => answer is :gave_up) { :unknown } else { :safe }
}

fn Program.groups_at(self, limit: Limit?) -> List<Group<Int, Int>> {
  report_on(@arities, @calls, limit).groups
}

const limits: List<Limit?> = [0, 1, 2, 4, 8, 30, none]

test "a report is just what the model gives, and every kind of group is common" {
  set_time_limit(120s)
  var rng = random.new(1), kinds = Map<(Standing, Bool, Bool), Int>()
  for _ in 0..1000 {
    program = random_program(edit rng)
    for limit in limits {
      groups = program.groups_at(limit)
      expect groups == program.plain_report(limit)
      for group in groups {
        kinds.increment((group.standing, group.own_answer is :gave_up, group.call_to_blame is none))
      }
    }
  }

  // One kind is safe, two are unknown, and three may loop.
  expect kinds.size == 6 and kinds.all((_, count) => count >= 20)
}

test "a higher limit keeps each answer and standing that was known" (seed: u64) {
  var rng = random.new(seed)
  program = random_program(edit rng)
  for at in 1..limits.size {
    (lower, higher) = (program.groups_at(limits[at - 1]), program.groups_at(limits[at]))
    for place, group in lower {
      expect group.own_answer is :gave_up or group.own_answer == higher[place].own_answer
      expect group.standing is :unknown or group.standing == higher[place].standing
    }
  }
}

test "with no limit, all groups are safe exactly when `check` accepts" (seed: u64) {
  var rng = random.new(seed)
  program = random_program(edit rng)
  expect program.groups_at(none).all(group => group.standing is :safe)
    == (check(program.arities, program.calls) is :terminates)
}

test "the order of the calls changes no group, and with no limit no standing" (seed: u64) {
  var rng = random.new(seed), program = random_program(edit rng)
  standings = program.groups_at(none).map(group => (group.definitions, group.standing))
  rng.shuffle(edit program.calls)
  expect program.groups_at(none).map(group => (group.definitions, group.standing)) == standings
  expect program.groups_at(0).map(group => group.definitions) == standings.map(each => each.0)
}

test "each definition is found in its group, and the calls to blame lead to a cause" (seed: u64) {
  var rng = random.new(seed)
  program = random_program(edit rng)
  report = report_on(program.arities, program.calls, limits[rng.below(limits.size)])
  expect report.group_of(program.arities.size) is none
  for group in report.groups {
    for name in group.definitions { expect report.group_of(name) == group }

    var cause = group
    for _ in report.groups {
      call = cause.call_to_blame else break
      cause = report.group_of(call.callee) else panic("a callee has no group")
    }

    expect match group.standing {
      :safe => cause == group
      :unknown => cause.own_answer is :gave_up
      :may_loop => cause.own_answer is :cycle(_)
    }
  }
}

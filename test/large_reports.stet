// Reports on large systems of several shapes, and prints how long each takes.

import sizechange { Call, Change, Group, no_larger, report_on, smaller }

const count = 100_000

type Numbered = Call<Int, Int>

data WrongReport { title: Text }

// Definitions are numbered from 0, and have one argument. Each one's group is asked for by name,
// and has to be at the place that `expected` gives, and be just what it says.
fn expect_report(title: Str, calls: [Numbered], expected: fn(Int) -> (Int, Group<Int, Int>)) {
  arities = Map.of_pairs(List.filled_by(count, name => (Int(name), Size(1))))
  start = Clock.monotonic()
  report = report_on(arities, calls)
  for name in 0..count {
    (place, group) = expected(name)
    if report.group_of(name) != group or report.groups.get(place) != group {
      fail WrongReport { title }
    }
  }

  if report.groups.size != count { fail WrongReport { title } }
  Console.print("{(Clock.monotonic() - start).ms()} ms: {title}")
}

fn call(caller: Int, callee: Int, take changes: List<Change> = []) -> Numbered {
  Call { site: caller, caller, callee, changes }
}

fn safe(name: Int) -> Group<Int, Int> {
  Group { definitions: [name], standing: :safe, own_answer: :accepted, call_to_blame: none }
}

fn looping(take repeats: Numbered) -> Group<Int, Int> {
  Group { ..safe(repeats.caller), standing: :may_loop, own_answer: :cycle([repeats]) }
}

fn blaming(take blamed: Numbered) -> Group<Int, Int> {
  Group { ..safe(blamed.caller), standing: :may_loop, call_to_blame: blamed }
}

fn chains() {
  last = count - 1
  links = List.filled_by(last, name => call(name, name + 1))
  spins = call(last, last, [no_larger(0, than: 0)])
  expect_report("a chain of 100,000 that ends in a loop", links + [spins], name => {
    (last - name, if name == last { looping(spins) } else { blaming(links[name]) })
  })

  descends = call(last, last, [smaller(0, than: 0)])
  expect_report("the same with descent", links + [descends], name => (last - name, safe(name)))
}

fn fans() {
  fan_out = List.filled_by(count - 1, name => call(0, name + 1))
  expect_report("one definition that calls 99,999", fan_out, name => {
    ((name - 1).floor_mod(count), safe(name))
  })

  fan_in = List.filled_by(count, name => call(name, 0))
  expect_report("99,999 that call one loop", fan_in, name => {
    (name, if name == 0 { looping(fan_in[0]) } else { blaming(fan_in[name]) })
  })
}

// All share one group, which would be slow to compare 100,000 times.
fn ring() {
  title = "a ring of 100,000"
  names = List.filled_by(count, name => Int(name))
  calls = names.map(name => call(name, (name + 1) % count, [smaller(0, than: 0)]))
  start = Clock.monotonic()
  report = report_on(Map.of(names, name => (name, Size(1))), calls)
  is_right = report.groups == [Group { ..safe(0), definitions: names }]
    and names.all(name => report.group_of(name)?.standing == :safe)
  if not is_right { fail WrongReport { title } }
  Console.print("{(Clock.monotonic() - start).ms()} ms: {title}")
}

fn main() {
  chains()
  fans()
  ring()
}

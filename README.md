# sizechange
Will these recursive definitions always stop calling each other? For each call, you say which of the callee's arguments are smaller than, or no larger than, which of the caller's. This package either proves that no infinite chain of calls exists, or returns a cycle of your calls in which nothing has to shrink. It uses the size-change principle of Lee, Jones and Ben-Amram, so it handles mutual recursion, lexicographic orders and arguments that swap places.

Add it to a Stet program with `stet add DIR local/sizechange`, where DIR is this folder.

```stet
import local/sizechange { Call, check, no_larger, smaller }

fn main() {
  // interleave(x :: xs, ys) = x :: interleave(ys, xs)
  arities: Map<Text, Size> = Map.of_pairs([("interleave", 2)])
  calls: List<Call<Text, Text>> = [
    Call {
      site: "lists.ml:2",
      caller: "interleave",
      callee: "interleave",
      changes: [no_larger(0, than: 1), smaller(1, than: 0)],
    },
  ]

  match check(arities, calls) {
    :terminates => Console.print("it terminates")
    :may_loop(cycle) => Console.print("it may loop at {cycle.map(call => call.site).join(", ")}")
  }
}
```

That prints `it terminates`. With `no_larger` in place of `smaller`, it prints `it may loop at lists.ml:2`. demo/main.stet has more examples.

| Name | What it is |
|-|-|
| `smaller(1, than: 0)` | The callee's argument 1 is strictly smaller than the caller's argument 0. Positions start at 0. |
| `no_larger(1, than: 0)` | The same, but the two may be equal. |
| `Call<Name, Site>` | A call and its changes. A name can be any type that a Map takes as a key, and a site can be any data that you own. Leave out the changes that you don't know. |
| `check(arities, calls)` | Returns the verdict. `arities` gives each definition's number of arguments. |
| `:terminates` | No infinite chain exists, if your changes are true and your values can't shrink forever. |
| `:may_loop(cycle)` | Each of these calls leads to the next, and the last to the first. Nothing that you stated stops them from repeating, though the real program may still terminate. It has no detour that it could do without. |
| `check_within(arities, calls, limit)` | Returns `:decided(verdict)`, or `:gave_up` if the limit was too low. |
| `report_on(arities, calls, limit)` | Returns a report on every definition. The limit may be left out. |
| `InvalidCall { index, problem }` | Either check, or `report_on`, fails with this if `calls[index]` names a definition or an argument that doesn't exist. |

## What a cycle leaves out
A detour is a stretch of a cycle, short of the whole, that leaves a definition and comes back to it. It may run over the end of the list to its start. If the other calls could repeat forever without it, it's left out, and so on until none can go. So if eval calls itself on the way round, but eval and apply would loop anyway, you get just the two calls between them.

That goes for every cycle, with or without a limit, and in a report. The calls that remain keep their order, and the same input always gives the same cycle. It may not be the shortest in your system, and it still visits a definition twice if it has to.

## Limiting the work
`check` has no limit, and two calls can make it use up your memory. If you check whatever a user types, use `check_within`. In the program above:

```stet
match sizechange.check_within(arities, calls, limit: 10_000) {
  :decided(:terminates) => Console.print("it terminates")
  :decided(:may_loop(cycle)) => Console.print("it may loop at {cycle[0].site}")
  :gave_up => Console.print("it's too hard to tell")
}
```

The limit is an Int from 0 up. It's how many times two size-change graphs may be composed in the search for a verdict, and if one more is needed, the answer is `:gave_up`. That says nothing about whether the calls stop.
- Any other answer is just what `check` gives, cycle included. Every higher limit gives it too, and a high enough limit always does.
- No clock is read, so the same input and limit always give the same answer. Reordering calls or adding changes may change whether it gives up.
- Limit 0 is enough for a refusal, for calls with no cycle, for a lexicographic order and for a call that could repeat forever alone.
- Leaving out a cycle's detours doesn't count toward the limit, and never makes it give up. That work is polynomial in the cycle's size (see "Cost"). A check that accepts or gives up has no such work.
- A limit can only cut a check short, so it never makes one slower.
- Time and memory grow at most polynomially with the limit and the size of the input.

**For an editor, try 10,000.** These all give up at that limit. The memory is the whole process's.

| Calls | Time | Memory |
|-|-|-|
| Two that put 12 arguments in every order | 20 ms | 4 MB |
| The same with 30 arguments | 40 ms | 6 MB |
| The same with 100 arguments | 100 ms | 19 MB |
| 25 rules that swap their 100 arguments in pairs | 50 ms | 8 MB |

In those, each argument has one bound. It costs more if they have many, as sorted values do. Here two calls put 12 arguments in every order, and both also state these bounds among the rest.

| Each other argument is no larger than | Arguments | Changes in a call | Time | Memory |
|-|-|-|-|-|
| Itself and the next | 100 | 187 | 0.7 s | 180 MB |
| Itself and all after it | 30 | 183 | 0.2 s | 26 MB |
| | 70 | 1,723 | 2 s | 240 MB |
| | 100 | 3,928 | 8 s | 530 MB |
| Every one of them | 30 | 336 | 0.5 s | 50 MB |
| | 100 | 7,756 | 40 s | 1 GB |

**Memory grows with the limit times the number of changes in a composed graph.** The search may keep a graph for each composition, at 17 bytes a change. A composed graph can have more changes than any call, up to the square of the number of arguments, and composing one can take time in proportion to the cube. So lower the limit if you expect that many bounds: at 1,000, the last row takes 3.5 s and 110 MB.

## Reporting on every definition
A check gives one answer for everything. To admit the good definitions in a file, and mark each bad one and all that rely on it, use `report_on`.

```stet
import local/sizechange { Call, no_larger, report_on, smaller }

fn main() {
  arities: Map<Text, Size> = Map.of_pairs([("main", 0), ("spin", 1), ("len", 1)])
  calls: List<Call<Text, Text>> = [
    Call { site: "line 1", caller: "main", callee: "len", changes: [] },
    Call { site: "line 2", caller: "main", callee: "spin", changes: [] },
    Call { site: "line 3", caller: "spin", callee: "spin", changes: [no_larger(0, than: 0)] },
    Call { site: "line 4", caller: "len", callee: "len", changes: [smaller(0, than: 0)] },
  ]

  report = report_on(arities, calls, limit: 10_000)
  for group in report.groups {
    names = group.definitions.join(", ")
    match group.standing {
      :safe => Console.print("{names}: safe")
      :unknown => Console.print("{names}: too hard to tell")
      :may_loop => Console.print("{names}: may loop")
    }

    if group.own_answer is :cycle(cycle) { Console.print("  it repeats at {cycle[0].site}") }
    if group.call_to_blame is some(call) { Console.print("  it calls {call.callee} at {call.site}") }
  }

  if report.group_of("len")?.standing == :safe { Console.print("len can be admitted") }
}
```

That prints:

```
spin: may loop
  it repeats at line 3
len: safe
main: may loop
  it calls spin at line 2
len can be admitted
```

Two definitions are in one group exactly when each can reach the other by calls. Each group comes after all the others that it calls. Whenever several could come next, the one whose first definition was declared earliest does.

| Name | What it is |
|-|-|
| `report.group_of(name)` | The definition's group, found in constant time, or none if it wasn't declared. |
| `group.definitions` | Its definitions, in the order of their declaration in `arities`. |
| `group.standing` | `:may_loop` if it or a group that it can reach has a cycle. Otherwise `:unknown` if one of those gave up, and otherwise `:safe`. **Go by this to admit a definition.** |
| `group.own_answer` | `:accepted`, `:cycle(calls)` or `:gave_up`. It's just what a check gives for these definitions alone and the calls among them. An accepted group may still call one that loops, as `main` does above. |
| `group.call_to_blame` | If it may loop with no cycle of its own, or is unknown though it was accepted, this is your first call from it to another group with the same standing. Otherwise it's none. Following these calls leads to a group with a cycle, or one that gave up. |

**A limit is for each group,** and not for the whole report. What one group leaves unused isn't passed on, so a file with many costly groups can take the limit's time for each. A limit may turn a standing into `:unknown`, but never into anything else. With no limit, no group gives up, and every group is checked in full, even after a loop was found in another.

Apart from checking each group, time and memory grow about in proportion to the input. A report on a chain of 100,000 definitions takes 0.1 s and under 60 MB.

## Cost
Calls that descend in lexicographic order are accepted with no search, whatever else they state. In such an order, each definition has an equally long list of its arguments, in any positions, and each call states that one entry is smaller and that all before it are no larger. 500 rules that each use up their own input take under 0.1 s, and so do 30,000 random calls among 10,000 definitions. If each of those rules feeds the next, they take 1.5 s. An order takes longer to find if its arguments move and have several bounds: with random bounds added, those 30,000 calls took from 0.1 s to 9 s.

A dispatcher with 30,000 handlers takes 0.1 s, and a row of 2,000 definitions that call their neighbors takes 0.02 s, even if it needs an entry of the order for each. With two arguments, no way to state their calls that was tried, in any of four orders, took over half a second. No limit bounds the search for an order, and some other shapes still take quadratic time, as a row can if each definition also calls itself or the one after next.

If any call from a definition to itself could repeat forever alone, the first such call in your list is the whole cycle, with no search.

The calls that neither rule settles get a full search. Its worst case is exponential in the number of arguments, and `check` puts no limit on it.
- Calls that put 8 arguments in every possible order take 0.1 s. With 9 they take 2 s, and with 10 about 35 s and 1.4 GB.
- If the rules above swap their arguments in pairs on every call, 12 of them take 0.2 s, and 18 take 30 s.
- With such swaps, definitions that call each other at random take 0.5 s for 1,000 and 100 s for 10,000. A ring of 100,000 takes 0.2 s. A row of 20,000 with two arguments takes up to 2 s, and one of 100,000 up to 8 s.
- A loop of two or more calls may still wait until a slow search of other calls has finished, or make `check_within` give up. If the two are in different groups, `report_on` with a limit finds that loop.

Leaving out detours isn't limited, but takes time and memory that are polynomial in the cycle's size, which is its calls and their changes. It goes round the cycle until nothing more can go, with a try or two for each two visits to the same definition.
- A row of 100,000 with one bad call at its end takes 0.4 s, though the search finds a cycle with tens of thousands of nested detours.
- A ring of 100,000 with one detour takes 0.1 s in all, and with 100,000 detours under 1 s. A cycle of 100 different calls from one definition to itself, with 100 arguments, takes 0.5 s.
- A cycle that needs one call 2,309 times over takes 0.1 s, and 4,997 times with 152 arguments about 1 s. A limit makes no difference to these times.

## What's proved
The proofs are about real runs, in which each argument has a size that's a natural number, and each call obeys its stated changes (meaning.stet).

Both checks and `report_on` always finish, and never panic, within the limits under "Where the proofs stop". `smaller` and `no_larger` mean just what the first table says.

Of a check:
- If calls are accepted, no infinite chain of them exists. Whenever a run comes back to a definition, one of its arguments is smaller than it was.
- Calls that always shrink something in that way are never rejected.
- A returned cycle is made of your calls, and could repeat forever without any size changing from one round to the next. With any one detour left out, it couldn't.
- Reordering calls doesn't change whether they're accepted, rejected or refused, though it may change the cycle. Adding changes, or making them strict, never turns acceptance into rejection.
- `check` fails exactly when a call names a definition or an argument that doesn't exist. It reports the first such call, and a problem that this call really has.
- Valid calls that descend in lexicographic order are accepted, and no graphs are composed.
- If the calls are valid and one could repeat forever alone, the first such call is the whole cycle, and no graphs are composed.
- `check_within` refuses the same call as `check`, and all of the above holds of any verdict that it gives. So it never accepts what `check` rejects, or the reverse.
- In `check_within`, the search for a verdict composes no more graphs than the limit. Any others are composed to leave out a cycle's detours, so if it accepts or gives up there are none. Once the limit refuses a composition, the answer is `:gave_up`. It never gives up on a lexicographic order, or on a call that could repeat forever alone.

Of a report:
- It's refused exactly when `check` refuses, and for the same call.
- Each declared definition is in just one group, which `group_of` returns, and any other name has none. Two share a group exactly when each can reach the other. A group lists them in the order of their declaration, and comes after all that it calls.
- If a definition is safe, no infinite chain of calls starts from it.
- If it may loop, your calls lead from it to a reported cycle. Each cycle is made of your calls within its group, and could repeat forever, but not with any one detour left out.
- A group's standing is the worst of what its own answer says and the standings of those that it calls. It names a call to blame just when it owes its standing to another, and that's its first call to another group with the same standing.
- A limit may turn a standing into unknown, but never into anything else. No group's search for a verdict composes more graphs than the limit.
- With no limit, no group gives up, reordering calls changes no standing, and all groups are safe exactly when `check` accepts.

They all hold for names and sites of any type. `stet prove` proves them for texts, numbers and records (proved.stet). slow/any_identifiers.sh proves them for every type, and takes about four minutes, so run it after changing a claim or any generic code. The counts of compositions are the exception: they're proved for those three kinds, and of the code that every type shares (checker/search.stet and checker/survey.stet). To use a rule in a proof of your own, cite it from laws.stet.

`stet add` takes about a minute, since it proves that the package can't panic. It also counts 10 loops that "may not terminate", because it doesn't look at their proofs. Those are all proved, so a program that says `must terminate` can use the package.

## Where the proofs stop
- They count compositions, and not time or memory, so a large enough system can still use up either. A limit isn't a time limit: a larger graph takes longer to compose, and looking for an order and leaving out detours don't count.
- They only show that a limit is enough in two cases: a lexicographic order and a call that could repeat forever alone, and only for `check_within`. That nothing else gives up needlessly, in a check or a report, is only tested.
- If your names are of a recursive type, a very deep one can use up the stack when it's hashed or compared, which is a panic. A million levels worked, and ten million didn't. Stet refuses such a type in code that says `must not panic`.
- Sizes are natural numbers. That the verdict also holds for other orders in which values can't shrink forever is the paper's theorem, and isn't proved here.
- Nothing checks that the changes that you state are true of your program.

## What's only tested
- That `check_within` returns the very same cycle as `check`, that it only gives up when its search needs one more composition, that higher limits keep an answer, and that calls with no cycle are accepted at limit 0. Both checks run one search, which can't read the limit.
- That a cycle is what's left of the one that the search found, in the same order, and is just that one if no detour can go. Also that leaving out detours changes nothing about when a check gives up. checker/search.tests compares these with a slow model, and with the search alone at each limit.
- That a group's own answer is the very one that a check gives for that group alone, in its cycle and in when it gives up, and so that higher limits keep it. Also which group goes first when several could, and that reordering calls doesn't change that. tests/report_rules.tests compares 7,000 reports with those of a slow model, which calls both checks.
- That a report's time and memory grow about in proportion to the input. test/large_reports.stet runs chains, fans and a ring of 100,000 definitions.
- That the search is quick, that a limit keeps its time and memory small, and that leaving out detours is polynomial. It splits the definitions into the smallest groups and skips the chains that it needn't extend, and the verdict would be the same if it did less of either. tests/cost.tests draws systems with 50 arguments, the groups are compared with a plain search's, and test/large.stet runs large systems. test/rows.stet, dispatchers.stet and long_cycles.stet hold rows, dispatchers and tight limits to a deadline, and many_bounds.stet reads the peak memory too. That a limit never slows a check follows from the search being unable to read it, and isn't proved of time itself.
- That a library which imports this one and says `must not panic` can be released, and so can a program that says `must terminate`. slow/importer.sh takes about two minutes, so run it after changing a claim, a `proved require` or any generic code.
- That meaning.stet agrees with the paper. Verdicts and cycles are compared with the textbook algorithm's on about 10,000 small systems.
- The wording of an `InvalidCall`'s message.

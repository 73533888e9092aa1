# sizechange
This package tells you whether recursive definitions always stop calling each other. A proof assistant can vet its functions with it, and a rule engine can check that its rules can't trigger each other forever.

For each call, you say which of the callee's arguments are smaller than, or no larger than, which of the caller's. The package either proves that no infinite chain of calls exists, or returns a cycle of your calls in which nothing has to shrink. It uses the size-change principle of Lee, Jones and Ben-Amram, so it handles mutual recursion, lexicographic orders and arguments that swap places.

## Which function to call
- Call `check` for one verdict on input that you trust. It has no limit, and two calls can make it use up your memory.
- Call `check_within` for one verdict on whatever a user types. It gives up at a limit that you set.
- Call `report_on` to admit the good definitions in a file and mark the bad ones, since a check stops at its first cycle. It can take a limit too.

## Checking calls
Add the package to a Stet program with `stet add DIR local/sizechange`, where DIR is this folder. Then put this in src/main.stet, and run it with `stet run src/main.stet`.

```stet
import local/sizechange { Call, check, no_larger, smaller }

fn main() {
  // interleave(x :: xs, ys) = x :: interleave(ys, xs)
  arities: Map<Text, Size> = Map.of_pairs([("interleave", 2)])
  calls: List<Call<Text, Text>> = [
    Call {
      site: "lists.ml:2",
      caller: "interleave",
      callee: "interleave",
      changes: [no_larger(0, than: 1), smaller(1, than: 0)],
    },
  ]

  match check(arities, calls) {
    :terminates => Console.print("it terminates")
    :may_loop(cycle) => Console.print("it may loop at {cycle.map(call => call.site).join(", ")}")
  }
}
```

That prints `it terminates`. With `no_larger` in place of `smaller`, it prints `it may loop at lists.ml:2`. demo/main.stet has more examples.

- `arities` gives each definition's number of arguments. A name can be any type that a Map takes as a key, and a site can be any data that you own.
- `smaller(1, than: 0)` says that the callee's argument 1 is strictly smaller than the caller's argument 0, and `no_larger` lets them be equal. Positions start at 0. Leave out the changes that you don't know.
- `:terminates` means that no infinite chain exists, if your changes are true and your values can't shrink forever.
- `:may_loop(cycle)` lists calls that each lead to the next, and the last to the first. Nothing that you stated stops them from repeating, though the real program may still terminate.
- All three functions fail with `InvalidCall { index, problem }` if `calls[index]` names a definition or an argument that doesn't exist.

No cycle has a detour that it could do without. A detour is a stretch of the cycle that leaves a definition and comes back to it, and it may run over the end of the list. So if eval calls itself on the way round, but eval and apply would loop anyway, you get just the two calls between them, in their order. The same input always gives the same cycle. It may not be the shortest, and it visits a definition twice if it has to.

## Limiting the work
To limit the example, replace its `match` with this one.

```stet
match sizechange.check_within(arities, calls, limit: 10_000) {
  :decided(:terminates) => Console.print("it terminates")
  :decided(:may_loop(cycle)) => Console.print("it may loop at {cycle[0].site}")
  :gave_up => Console.print("it's too hard to tell")
}
```

A size-change graph holds what's known about a chain of calls, and the search for a verdict composes them. The limit, an Int from 0 up, is how many times it may do that. If it needs one more, the answer is `:gave_up`, which says nothing about whether the calls stop.
- Any other answer is just what `check` gives, cycle included. Every higher limit gives it too, and a high enough limit always does.
- The same input and limit always give the same answer. Reordering calls or adding changes may change whether it gives up.
- Limit 0 is enough for a refusal, for calls with no cycle, for a lexicographic order and for a call that could repeat forever alone.
- A limit never makes a check slower, and time and memory grow at most polynomially with the limit and the size of the input.

**For an editor, try 10,000.** In each row below, two calls put some arguments in every order, and the check gives up at that limit. The memory is the whole process's.

| Arguments in every order | Other arguments | Time | Memory |
|-|-|-|-|
| 12 | None | 20 ms | 4 MB |
| 30 | None | 40 ms | 6 MB |
| 100 | None | 100 ms | 19 MB |
| 12 | 88, each no larger than itself and the next | 0.7 s | 180 MB |
| 12 | 18, each no larger than itself and all after it | 0.2 s | 26 MB |
| 12 | 58 of that kind | 2 s | 240 MB |
| 12 | 88 of that kind | 8 s | 530 MB |
| 12 | 18, each no larger than all 18 | 0.5 s | 50 MB |
| 12 | 88, each no larger than all 88 | 40 s | 1 GB |

25 rules that swap their 100 arguments in pairs give up in 50 ms and 8 MB.

**Lower the limit if arguments have many bounds,** as sorted values do. At 1,000, the last row takes 3.5 s and 110 MB. The search may keep a graph for each composition, at 17 bytes a change. A graph can have as many changes as the square of the number of arguments, and composing one can take time in proportion to the cube.

## Reporting on every definition

```stet
import local/sizechange { Call, no_larger, report_on, smaller }

fn main() {
  arities: Map<Text, Size> = Map.of_pairs([("main", 0), ("spin", 1), ("len", 1)])
  calls: List<Call<Text, Text>> = [
    Call { site: "line 1", caller: "main", callee: "len", changes: [] },
    Call { site: "line 2", caller: "main", callee: "spin", changes: [] },
    Call { site: "line 3", caller: "spin", callee: "spin", changes: [no_larger(0, than: 0)] },
    Call { site: "line 4", caller: "len", callee: "len", changes: [smaller(0, than: 0)] },
  ]

  report = report_on(arities, calls, limit: 10_000)
  for group in report.groups {
    names = group.definitions.join(", ")
    match group.standing {
      :safe => Console.print("{names}: safe")
      :unknown => Console.print("{names}: too hard to tell")
      :may_loop => Console.print("{names}: may loop")
    }

    if group.own_answer is :cycle(cycle) { Console.print("  it repeats at {cycle[0].site}") }
    if group.call_to_blame is some(call) { Console.print("  it calls {call.callee} at {call.site}") }
  }

  if report.group_of("len")?.standing == :safe { Console.print("len can be admitted") }
}
```

That prints:

```
spin: may loop
  it repeats at line 3
len: safe
main: may loop
  it calls spin at line 2
len can be admitted
```

Two definitions are in one group exactly when each can reach the other by calls. Each group comes after all the others that it calls. Whenever several could come next, the one whose first definition was declared earliest does.
- `report.group_of(name)` finds a definition's group in constant time, or returns none if it wasn't declared.
- `group.definitions` lists its definitions in the order of `arities`.
- `group.standing` is `:may_loop` if it or a group that it can reach has a cycle. Otherwise it's `:unknown` if one of those gave up, and `:safe` if none did. **Go by this to admit a definition.**
- `group.own_answer` is `:accepted`, `:cycle(calls)` or `:gave_up`, just as a check would answer for that group alone. An accepted group may still call one that loops, as `main` does.
- `group.call_to_blame` is set if the group may loop with no cycle of its own, or is unknown though it was accepted. It's your first call from there to another group with the same standing. Following these calls leads to a group with a cycle, or one that gave up.

**Each group has the whole limit to itself,** and no more, so a file with many costly groups can take the limit's time for each. A limit may turn a standing into `:unknown`, but never into anything else. If you leave it out, every group is checked in full, even after a loop was found, which can take far longer than `check`.

## Cost
**Two kinds of input need no search, and are usually quick.**
- Calls that descend in lexicographic order are accepted, whatever else they state. In such an order, each definition has an equally long list of its arguments, in any positions. Each call states that one entry is smaller, and that all before it are no larger. 30,000 such calls among 10,000 definitions take about 0.1 s.
- If any call from a definition to itself could repeat forever alone, the first such call is the whole cycle.

Apart from checking each group, a report's time and memory grow about in proportion to the input. A chain of 100,000 definitions takes 0.1 s and under 60 MB.

**Other calls may need the full search, which can be very slow.** Its worst case is exponential in the number of arguments. Two calls that put 8 arguments in every order take 0.1 s, but with 10 they take 35 s and 1.4 GB. Many definitions can be slow too. If they call each other at random and swap their arguments in pairs, 1,000 take 0.5 s and 10,000 take 100 s.

A loop of two or more calls may have to wait for a slow search of other calls, or make `check_within` give up. If the two are in different groups, `report_on` with a limit finds the loop.

**No limit stops these two jobs.**
- Looking for an order takes longer if arguments change position and have several bounds, and then 30,000 calls can take 9 s. Some shapes take quadratic time, as a row of definitions can if each calls its neighbors, and also itself or the one after next.
- Leaving out a cycle's detours never makes a check give up, and takes time and memory that are polynomial in the cycle's calls and their changes. A ring of 100,000 definitions with a detour at each takes about 1 s.

## What's proved
The proofs are about real runs, in which each argument's size is a natural number, and each call obeys its stated changes (meaning.stet). `smaller` and `no_larger` mean just what this page says. All three functions always finish, and never panic, except as "Where the proofs stop" says.

These are proved of a check:
- If calls are accepted, no infinite chain of them exists. Whenever a run comes back to a definition, one of its arguments is smaller than it was. Calls that always shrink something in that way are never rejected.
- A returned cycle is made of your calls, and could repeat forever without any size changing from one round to the next. With any one detour left out, it couldn't.
- Reordering calls doesn't change whether they're accepted, rejected or refused, though it may change the cycle. Adding changes, or making them strict, never turns acceptance into rejection.
- `check` fails exactly when a call names a definition or an argument that doesn't exist. It reports the first such call, and a problem that this call really has.
- Valid calls that descend in lexicographic order are accepted. If the calls are valid and one could repeat forever alone, the first such call is the whole cycle. In both cases `check` composes no graphs, and `check_within` never gives up.
- `check_within` refuses the same call as `check`, and all of this holds of any verdict that it gives. So it never accepts what `check` rejects, or the reverse.
- Its search for a verdict composes no more graphs than the limit, and once the limit refuses one, the answer is `:gave_up`. Any others are composed to leave out detours, so if it accepts or gives up there are none.

These are proved of a report:
- It's refused exactly when `check` refuses, and for the same call.
- Each declared definition is in just one group, which `group_of` returns, and any other name has none. Two share a group exactly when each can reach the other. A group lists them in the order of their declaration, and comes after all that it calls.
- If a definition is safe, no infinite chain of calls starts from it.
- If it may loop, your calls lead from it to a reported cycle. Each cycle is made of your calls within its group, and could repeat forever, but not with any one detour left out.
- Each group's standing follows from its own answer and the standings of those that it calls, and its call to blame is the one that this page describes.
- A limit may turn a standing into unknown, but never into anything else. No group's search for a verdict composes more graphs than the limit.
- With no limit, no group gives up, reordering calls changes no standing, and all groups are safe exactly when `check` accepts.

These hold for names and sites of any type. The counts of compositions are the exception, and are proved for texts, numbers and records, and of the code that every type shares. To use a rule in a proof of your own, cite it from laws.stet.

`stet add` takes about a minute, since it proves that the package can't panic. It also counts 12 loops that "may not terminate", because it doesn't look at their proofs. Those are all proved, so a program that says `must terminate` can use the package.

## Where the proofs stop
- They count compositions, and not time or memory, so a large enough system can still use up either. A limit isn't a time limit.
- They only show that a limit is enough for a lexicographic order and for a call that could repeat forever alone, and only in `check_within`.
- If your names are of a recursive type, a very deep one can use up the stack when it's hashed or compared, which is a panic. A million levels worked, and ten million didn't. Stet refuses such a type in code that says `must not panic`.
- The paper shows that the verdict holds for any order in which values can't shrink forever. Here it's only proved for natural numbers.
- Nothing checks that the changes that you state are true of your program.

## What's only tested
- `check_within` returns the very same cycle as `check`, higher limits keep an answer, and calls with no cycle are accepted at limit 0. Neither it nor a report gives up unless the search needs one more composition.
- A cycle is what's left of the one that the search found, in the same order, and is just that one if no detour can go. Leaving out detours doesn't change when a check gives up.
- A group's own answer is the very one that a check gives for it alone, so higher limits keep it. Which group goes first when several could is only tested too, as is that reordering calls doesn't change it. 7,000 reports are compared with a slow model's.
- Nothing about time or memory is proved, including that a limit never slows a check. The scripts in test/ hold large inputs to a deadline, and one reads the peak memory.
- meaning.stet agrees with the paper. Verdicts and cycles are compared with the textbook algorithm's on about 10,000 small systems.
- A library that imports this one and says `must not panic` can be released, and so can a program that says `must terminate`.
- The wording of an `InvalidCall`'s message is only tested.

## Changing the package
Run `stet prove --thorough`, and then `stet test --thorough --scripts`. The top of checker/groups.stet explains how the search works. Two slower scripts have to be run by hand.
- Run slow/any_identifiers.sh after changing a claim or any generic code. It proves the claims for every type of name and site, where `stet prove` covers texts, numbers and records. It takes about five minutes.
- Run slow/importer.sh after changing a claim, a `proved require` or any generic code. It releases a library and two programs that import this package, and takes about three minutes.

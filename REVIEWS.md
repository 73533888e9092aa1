# Reviews
The bugs below have been fixed, and their inputs are in test/freezes.stet and test/many_bounds.stet. A loop can still wait behind a slow search, as README.md says.

## 2027-01-07, at 7c30d78
One bug, which is about time. No wrong answer and no panic was found. Times are from an optimized build, and "before" is 0f9c755, the last commit before detours were left out. `a < b` is `smaller(a, than: b)`.

### Bug: a row of definitions with one bad call takes half an hour to reject
**Input.** Definitions 0 to n - 1 are declared in order, with one argument each. For each i from 1 up, i - 1 calls i and then i calls i - 1, each with `0 < 0`. The very last call has no changes.

```stet
count = 100_000
arities = Map.of_pairs(List.filled_by(count, name => (Int(name), Size(1))))
var calls = List<Call<Int, Int>>()
for at in 1..count {
  calls.push(Call { site: calls.size, caller: at - 1, callee: at, changes: [smaller(0, than: 0)] })
  calls.push(Call { site: calls.size, caller: at, callee: at - 1, changes: [smaller(0, than: 0)] })
}
calls[calls.size - 1].changes.clear()
verdict = check(arities, calls)
```

**The right answer** is the cycle of the last two calls, in a few seconds at most. The ticket asks that of 100,000 definitions in its case 8. README.md's "Cost" gives under 1 s for 100,000 detours, and says that there's one try for each two visits to a definition. The cycle that's found here visits none more than twice.

**What it did.** It gave that cycle, but its time grows at least with the square of n.

| Definitions | `check` now | Before |
|-|-|-|
| 4,000 | 1.4 s | |
| 20,000 | 24 s | 0.05 s |
| 100,000 | 30 minutes | 0.25 s |

`report_on` is as slow: 38 s for 20,000, where it took 0.06 s. The limit that README.md suggests for an editor doesn't prevent it. With 2,000 definitions of 10 arguments, and `j < j` for each argument, `check_within` and `report_on` take 3 s at limit 10,000. With 30 arguments, `check_within` takes 14 s. Each took under 0.03 s before.

### For the owner to decide: a limit can make a check hundreds of times slower than no limit
This is the gap that NOTES.md asks about first. It's worse than README.md says, which is up to 13 s, and only if "next to nothing" of the limit is left. It happens at the suggested limit of 10,000, so an editor can freeze for a minute. All of these gave a cycle.

| Input | The search needs | Limit | Time | With room to spare | Before |
|-|-|-|-|-|-|
| A row of 2,300 and back | 9,225 | 10,000 or 10,100 | 27 s | 0.1 s with no limit | 0.02 s |
| `dials([49, 102])` of test/large.stet, which is two calls | 9,994 | 10,000 | about 60 s | 1.7 s with no limit | 0.5 s |
| `dials([2, 3, 5, 7, 11])` by way of a second definition | 6,927 | 6,927 | 188 s | 0.1 s at 7,027 | 0.03 s at 10,000 |

- The row is like `there_and_back` of test/large.stet, with 10 arguments that each definition keeps in a random order of its own. Every call shrinks them all, except that the first pair of calls only mentions five, and the last pair the other five. Here 775 of the limit is left, and 100 more doesn't help.
- In the last, the turning call goes to a second definition, which calls back with `j <= j` for every argument.
- README.md's own example, `dials([2, 3, 5, 7, 11])`, took 38 s at limit 4,618, the least that finds its cycle. Other checks were running at the time.

Letting the detours be tried with compositions beyond the limit, as NOTES.md offers, is about this gap. The bug above needs no limit at all.

### What else was tried, and was right
- 20,000 drawn systems of up to 8 definitions, with mixed arities, swaps and repeated changes, against a textbook checker written apart from this project. About 6,900 were rejected. Each verdict matched, and each cycle could repeat and had no needless detour.
- The same systems at ten limits from 0 to the largest Int. Each gave up or gave just what `check` does, and no higher limit lost an answer.
- Their reports, with no limit and at 3: groups, order, standings, blame, and each group's own answer against a check of that group alone.
- No definitions, no arguments, 2^56 arguments, each kind of invalid call, an invalid call after one that loops, empty and look-alike names, and a NaN as a site.
- A hub with 100,000 handlers, rings that have to be gone round several times, a cycle of 30,030 calls, and README.md's three samples.

## 2027-01-07, second review, at 7d68ec9
Three bugs, one about memory and two about time. No wrong answer and no panic was found. The first review looked at detours, so this one looked at calls that have no cycle to shorten, and at importing the package. The first review's bug is still open, and none of these needs a detour.

Figures are from an optimized program that imports the package, often with another check running beside it. `a < b` is `smaller(a, than: b)`, and `a <= b` is `no_larger(a, than: b)`.

### Bug 1: two calls take gigabytes at the limit suggested for an editor
**Input.** One definition calls itself in two ways, which put its first 12 arguments in every order. Both also state that each of the other arguments is no larger than itself and all those after it, as when sorted values are passed on.

```stet
arity: Size = 50
var rotates = List.filled_by(12, at => smaller(at, than: (at + 1) % 12))
var swaps = List.filled_by(12, at => smaller(at, than: if at < 2 { 1 - at } else { at }))
for at in 12..arity {
  for later in at..arity {
    rotates.push(no_larger(at, than: later))
    swaps.push(no_larger(at, than: later))
  }
}

calls: List<Call<Int, Int>> = [
  Call { site: 0, caller: 0, callee: 0, changes: rotates },
  Call { site: 1, caller: 0, callee: 0, changes: swaps },
]
answer = check_within(Map.of_pairs([(0, arity)]), calls, limit: 10_000)
```

**The right answer** is to give up or accept, in memory that an editor can spare. README.md offers `check_within` for "whatever a user types", because with `check` "two calls can make it use up your memory". At this limit it gives 95 MB and 170 ms for two calls of 100 arguments, and doesn't say that this depends on each argument having just one bound. The growth is polynomial, as promised, but two calls can still use up the host's memory, which is what the limit was added to prevent (the ticket in c6f77fe).

**What it did.** It gave up, at this cost. `report_on` took as much for 50 arguments.

| Arguments | Changes in all | Time | Memory |
|-|-|-|-|
| 30 | 366 | 0.5 s | 290 MB |
| 50 | 1,506 | 6 s | 1.8 GB |
| 70 | 3,446 | 30 s | 5.7 GB |
| 100 | 7,856 | I stopped it after 50 s | over 12 GB |

- With 100 arguments, even limit 1,000 took 7 s and 1.9 GB.
- Two bounds for each argument are enough. With only `i <= i` and `i <= i + 1` from argument 12 on, 100 arguments took 1.3 GB. With only `i <= i`, they took 83 MB.
- With `i <= j` for every pair from argument 12 on, 30 arguments took 1 GB, and 50 took 8 GB.

### Bug 2: a row of 2,000 definitions takes two minutes to accept, and no limit stops it
**Input.** Definitions 0 to n - 1 are declared in order, with two arguments each. For each i from 1 up, these two calls are listed:
- i - 1 calls i with `0 <= 0`, `0 < 1` and `1 < 0`.
- i calls i - 1 with `0 <= 0`, `0 < 1` and `1 < 1`.

**The right answer** is acceptance, in well under a second. SPEC.md allows a cost that's exponential in the number of arguments, but there are only two. The checker itself gave that answer at once at 3c77789, and still does if the second call's `0 <= 0` is left out.

**What it did.** It accepted them, but its time grows about with the cube of n.

| Definitions | `check` | Without that one change | At 3c77789 |
|-|-|-|-|
| 500 | 2.3 s | 8 ms | 8 ms |
| 1,000 | 19 s | 19 ms | 16 ms |
| 2,000 | 133 s | 42 ms | 34 ms |

For 1,000 definitions, `check_within` took 17 s at limit 0 and at 10,000, and so did `report_on` at 10,000. With the calls listed in reverse `check` took 1.1 s, and shuffled, 0.3 s. It isn't a lone case: of all 6,561 ways to state the two calls, 166 took 0.1 s or more for a row of 300, where most took under 5 ms.

### Bug 3: a dispatcher with 30,000 handlers takes four minutes to accept, though every call shrinks
**Input.** Definition 0 is a dispatcher, and 1 to n are its handlers. All have two arguments. For each handler in turn, these two calls are listed:
- The dispatcher passes it a list and that list's tail, with `0 <= 0` and `1 < 0`.
- It calls back with a part of the tail, with `0 <= 0` and `0 < 1`.

**The right answer** is acceptance, in a second or so. This is a lexicographic order of one entry, which is the dispatcher's argument 0 and each handler's argument 1. README.md's "Cost" gives under 0.1 s for 30,000 such calls among 10,000 definitions, and at worst 8 s when arguments move and have several bounds.

**What it did.** It accepted them, but its time grows with the square of n.

| Handlers | `check` | Without the `0 <= 0` of the call back |
|-|-|-|
| 3,000 | 2.6 s | 2 ms |
| 10,000 | 32 s | 8 ms |
| 30,000 | 249 s | 25 ms |

For 10,000 handlers, `check_within` took about as long at limit 0 and at 10,000, and so did `report_on` at 10,000. Its cause may not be bug 2's: with `0 <= 1` in place of `0 < 1`, 10,000 handlers take about 20 s both now and at 3c77789.

### For the owner to decide: a loop of two calls can still wait behind a slow search
README.md names this gap, and the ticket in c6f77fe allowed it. Take `shuffles(12)` of test/large.stet, and two other definitions that call each other with `0 <= 0`. If their calls are listed last, the cycle comes at once. If they're listed first, `check_within` gives up at 10,000, and I stopped `check` after 40 s and 3.6 GB. `report_on` finds the loop either way at limit 10,000, so README.md could point there.

### What else was tried, and was right
- About 15,000 drawn systems of 1,000 definitions, built to descend in lexicographic order, with extra bounds. They were rows, rings, hubs, trees, ladders and random calls, and a third had their arguments moved. All were accepted at limit 0.
- Rules that feed each other, with the calls and the arguments in both orders, and in circles of up to 100. Up to 50,000 calls from one definition to itself gave up at limit 10,000 within 2 s.
- Names that are optionals (including none), lists, tuples, variants and the ends of Int, and 100,000 names that differ only in their high bits. Sites that are `()`, Maps, Frozen values and records that hold a function.
- Arities in a Map whose entries had been removed and replaced, and the four messages of an `InvalidCall`.
- `stet add` into a new project, and slow/importer.sh and slow/any_identifiers.sh, which the gate doesn't run. All passed.

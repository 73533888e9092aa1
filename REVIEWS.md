# Reviews

## 2027-01-07, at 7c30d78
One bug, which is about time. No wrong answer and no panic was found. Times are from an optimized build, and "before" is 0f9c755, the last commit before detours were left out. `a < b` is `smaller(a, than: b)`.

### Bug: a row of definitions with one bad call takes half an hour to reject
**Input.** Definitions 0 to n - 1 are declared in order, with one argument each. For each i from 1 up, i - 1 calls i and then i calls i - 1, each with `0 < 0`. The very last call has no changes.

```stet
count = 100_000
arities = Map.of_pairs(List.filled_by(count, name => (Int(name), Size(1))))
var calls = List<Call<Int, Int>>()
for at in 1..count {
  calls.push(Call { site: calls.size, caller: at - 1, callee: at, changes: [smaller(0, than: 0)] })
  calls.push(Call { site: calls.size, caller: at, callee: at - 1, changes: [smaller(0, than: 0)] })
}
calls[calls.size - 1].changes.clear()
verdict = check(arities, calls)
```

**The right answer** is the cycle of the last two calls, in a few seconds at most. The ticket asks that of 100,000 definitions in its case 8. README.md's "Cost" gives under 1 s for 100,000 detours, and says that there's one try for each two visits to a definition. The cycle that's found here visits none more than twice.

**What it did.** It gave that cycle, but its time grows at least with the square of n.

| Definitions | `check` now | Before |
|-|-|-|
| 4,000 | 1.4 s | |
| 20,000 | 24 s | 0.05 s |
| 100,000 | 30 minutes | 0.25 s |

`report_on` is as slow: 38 s for 20,000, where it took 0.06 s. The limit that README.md suggests for an editor doesn't prevent it. With 2,000 definitions of 10 arguments, and `j < j` for each argument, `check_within` and `report_on` take 3 s at limit 10,000. With 30 arguments, `check_within` takes 14 s. Each took under 0.03 s before.

### For the owner to decide: a limit can make a check hundreds of times slower than no limit
This is the gap that NOTES.md asks about first. It's worse than README.md says, which is up to 13 s, and only if "next to nothing" of the limit is left. It happens at the suggested limit of 10,000, so an editor can freeze for a minute. All of these gave a cycle.

| Input | The search needs | Limit | Time | With room to spare | Before |
|-|-|-|-|-|-|
| A row of 2,300 and back | 9,225 | 10,000 or 10,100 | 27 s | 0.1 s with no limit | 0.02 s |
| `dials([49, 102])` of test/large.stet, which is two calls | 9,994 | 10,000 | about 60 s | 1.7 s with no limit | 0.5 s |
| `dials([2, 3, 5, 7, 11])` by way of a second definition | 6,927 | 6,927 | 188 s | 0.1 s at 7,027 | 0.03 s at 10,000 |

- The row is like `there_and_back` of test/large.stet, with 10 arguments that each definition keeps in a random order of its own. Every call shrinks them all, except that the first pair of calls only mentions five, and the last pair the other five. Here 775 of the limit is left, and 100 more doesn't help.
- In the last, the turning call goes to a second definition, which calls back with `j <= j` for every argument.
- README.md's own example, `dials([2, 3, 5, 7, 11])`, took 38 s at limit 4,618, the least that finds its cycle. Other checks were running at the time.

Letting the detours be tried with compositions beyond the limit, as NOTES.md offers, is about this gap. The bug above needs no limit at all.

### What else was tried, and was right
- 20,000 drawn systems of up to 8 definitions, with mixed arities, swaps and repeated changes, against a textbook checker written apart from this project. About 6,900 were rejected. Each verdict matched, and each cycle could repeat and had no needless detour.
- The same systems at ten limits from 0 to the largest Int. Each gave up or gave just what `check` does, and no higher limit lost an answer.
- Their reports, with no limit and at 3: groups, order, standings, blame, and each group's own answer against a check of that group alone.
- No definitions, no arguments, 2^56 arguments, each kind of invalid call, an invalid call after one that loops, empty and look-alike names, and a NaN as a site.
- A hub with 100,000 handlers, rings that have to be gone round several times, a cycle of 30,030 calls, and README.md's three samples.

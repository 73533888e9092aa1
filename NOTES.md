# Notes

## Open questions about the spec
None.

## Rules that must always hold
1. If my definitions are accepted, they can't call each other forever.
2. If they're rejected, I get a real cycle of my own calls, and nothing that I stated stops it from repeating forever.
3. Definitions that always descend are accepted, even when their arguments swap places.
4. The order in which I list my calls doesn't change the verdict.
5. Saying more about sizes never turns acceptance into rejection.
6. A mistake in a name or an argument's position is reported, and never gets a verdict.
7. Given enough time, memory and stack, I never get a crash. Unless I set a limit, I always get a verdict or that report.
8. Calls that descend in lexicographic order are accepted with no search, whatever else I state about them.
9. If any of my calls could repeat forever alone, the first of them is the whole cycle, with no search.
10. A limit may cost me a verdict, but never gives me a different one.
11. With a limit, no more graphs are composed than I allowed.

## Other rules that a user would notice
- Every call counts, whether or not anything reaches it. There's no entry point.
- Calls may share a site, so a cycle holds whole calls and not just their sites.
- A change may be repeated. If a pair of arguments is stated both ways, the strict one counts.
- The first invalid call in the list is the one that's reported, even if an earlier call loops.
- The same input always gives the same cycle, but it may not be the shortest, and it may have a call more than once. Reordering the calls or the definitions can give another cycle.

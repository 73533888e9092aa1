# Notes

## Open questions about the spec
None.

## Rules that must always hold
1. If my definitions are accepted, they can't call each other forever.
2. If they're rejected, I get a real cycle of my own calls, and nothing that I stated stops it from repeating forever.
3. Definitions that always descend are accepted, even when their arguments swap places.
4. The order in which I list my calls doesn't change the verdict.
5. Saying more about sizes never turns acceptance into rejection.
6. A mistake in a name or an argument's position is reported, and never gets a verdict or a report.
7. Given enough time, memory and stack, I never get a crash. Unless I set a limit, I'm always told of that mistake or given a verdict.
8. Calls that descend in lexicographic order are accepted with no search, whatever else I state about them.
9. If any of my calls could repeat forever alone, the first of them is the whole cycle, with no search.
10. With any limit, I either get the very answer that I'd get with none, or I'm told that it gave up.
11. The search for a verdict never composes more graphs than my limit: in a whole check, or for each group of a report. Only leaving out a cycle's detours may go beyond it, and that work is polynomial in the cycle's size.
12. In a report, a group's own answer is just what a check of that group alone gives, so rules 1 to 10 hold of each group.
13. If a definition is reported safe, no infinite chain of calls starts from it.
14. If it's reported that a definition may loop, my own calls lead from it to a reported cycle, and nothing that I stated stops that cycle from repeating forever.
15. A limit may turn a standing into unknown, but never into anything else.
16. Following the calls to blame always leads to a group with a cycle, or one that gave up.
17. Reordering my calls never changes a report's groups or their order. With no limit, it changes no standing either.
18. No cycle that I'm given has a detour that it could do without.
19. Leaving out detours changes no answer, apart from which calls a cycle lists.
20. Setting a limit never makes a check or a report much slower than it is with none.

## Other rules that a user would notice
- Every call counts, whether or not anything reaches it. There's no entry point.
- Calls may share a site, so a cycle holds whole calls and not just their sites.
- A change may be repeated. If a pair of arguments is stated both ways, the strict one counts.
- The first invalid call in the list is the one that's reported, even if an earlier call loops.
- The same input always gives the same cycle, but it may not be the shortest, and it may have a call more than once. Reordering the calls or the definitions can give another cycle.
- Limit 0 is only promised for what README.md lists. Some other calls are accepted at limit 0 too, but which ones may change from one version to the next.
- A cycle can do without a detour if the calls that remain could still repeat forever. Detours are judged one at a time, so two that could only go together both stay.
- A limit that's enough to find a cycle is enough to leave out its detours.
- A report searches every group, even one that calls a group with a cycle. So with no limit it can take far longer than `check`, which stops at its first cycle.
- A group's cycle needn't be the one that `check` gives for the whole list.

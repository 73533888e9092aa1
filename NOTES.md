# Notes

## Open questions about the spec
None.

## Rules that must always hold
1. If my definitions are accepted, they can't call each other forever. If a definition is reported safe, no infinite chain of calls starts from it.
2. Any cycle that I'm given is a real cycle of my own calls, nothing that I stated stops it from repeating forever, and it has no detour that it could do without. I get one whenever my definitions are rejected. If it's reported that a definition may loop, my own calls lead from it to one in the report.
3. Definitions that always descend are accepted, even when their arguments swap places.
4. The order in which I list my calls never changes the verdict, a report's groups or their order. With no limit, it changes no standing either.
5. Saying more about sizes never turns acceptance into rejection.
6. A mistake in a name or an argument's position is reported, and never gets a verdict or a report.
7. Given enough time, memory and stack, I never get a crash. Unless I set a limit, I'm always told of that mistake or given a verdict.
8. Two kinds of calls need no search. Those that descend in lexicographic order are accepted, whatever else I state about them. If any call could repeat forever alone, the first of them is the whole cycle.
9. A limit can only cut the work short. I either get the very answer or standing that I'd get with none, or I'm told that it gave up or is unknown, and it's never much slower than with none.
10. The search for a verdict never composes more graphs than my limit: in a whole check, or for each group of a report. Only leaving out a cycle's detours may go beyond it, and that work is polynomial in the cycle's size.
11. In a report, a group's own answer is just what a check of that group alone gives, so the rules for a check hold of each group.
12. Following the calls to blame always leads to a group with a cycle, or one that gave up.

## Other rules that a user would notice
- Every call counts, whether or not anything reaches it. There's no entry point.
- Calls may share a site, so a cycle holds whole calls, with their changes just as they were stated.
- A change may be repeated. If a pair of arguments is stated both ways, the strict one counts.
- If a call has several mistakes, the first is reported. The caller comes first, then the callee, and then each change in turn, with the caller's argument before the callee's.
- A cycle may have a call more than once. Reordering the definitions can give another cycle, as reordering the calls can.
- Detours are judged one at a time, so two that could only go together both stay.
- A group's cycle needn't be the one that `check` gives for the whole list.
- Limit 0 is only promised for what README.md lists. Some other calls are accepted at limit 0 too, but which ones may change from one version to the next.

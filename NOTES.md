# Notes

## Open questions about the spec
- **Do definitions have to be declared?** The spec only speaks of calls. Here the caller also gives each definition's number of arguments, and a call that names anything else is refused. Otherwise a misspelled callee would look like a definition that calls nothing, and a loop would be accepted.
- **May two calls have the same site?** The spec doesn't say. Here they may, since one site can reach several definitions, or shrink different arguments in different cases. So a cycle holds whole calls, and not just their sites.
- **Should a caller be able to limit the work?** The spec allows exponential cost, and has only two verdicts. Here there's no limit, so two calls that shuffle 10 arguments take 30 s and 2 GB, and a few more arguments use up the host's memory. That matters if strangers write the definitions. A limit would need a third answer, such as "gave up".
- **Should a cycle be as short as it can be?** The spec leaves the choice to the builder. Here it may include calls that aren't to blame: a circle of 8 rules that also feeds 30 harmless ones comes back as 38 calls. Trimming it would cost more time on each rejection.

## Rules that must always hold
1. If my definitions are accepted, they can't call each other forever.
2. If they're rejected, I get a real cycle of my own calls, and nothing that I stated stops it from repeating forever.
3. Definitions that always descend are accepted, even when their arguments swap places.
4. The order in which I list my calls doesn't change the verdict.
5. Saying more about sizes never turns acceptance into rejection.
6. A mistake in a name or an argument's position is reported, and never gets a verdict.
7. Given enough time, memory and stack, I always get a verdict or that report, and never a crash.
8. Calls that descend in lexicographic order are accepted with no search, whatever else I state about them.
9. If any of my calls could repeat forever alone, the first of them is the whole cycle, with no search.

## Other rules that a user would notice
- Every call counts, whether or not anything reaches it. There's no entry point.
- A change may be repeated. If a pair of arguments is stated both ways, the strict one counts.
- The first invalid call in the list is the one that's reported, even if an earlier call loops.
- The same input always gives the same cycle, but it may not be the shortest, and it may have a call more than once. Reordering the calls or the definitions can give another cycle.

# Notes

## Open questions about the spec
- Can the indicators of one panel have different numbers of states? SPEC.md says "a prime number of states", so they all share one prime.
- Is a switch's cost paid once, or for each press? It's paid for each press, so that with the default cost of 1 the cheapest answer has the fewest presses.
- Does "a switch that every solution needs" mean one that every *cheapest* solution presses? It's taken as written: no solution at any cost leaves it alone.
- Should a caller be able to limit the work before the search? It always runs to its end, so that every call gets a solution or an obstacle. A row of 10,000 lights, with a switch for each pair of neighbors and a dearer one for each light, takes 4 seconds and 2.8 GB. A limit would need a new refusal.
- Should the search treat identical switches as one? It tries their combinations, so ten of them that have to turn one dial of 101 states by 50 give the right cost, but as `:best_found`. SPEC.md allows that.

## Rules that must always hold
1. If I make the presses that I'm given, the panel shows exactly my target.
2. If I'm told that my target is impossible, it is, and I get a weighted sum of indicators that no switch changes and that differs between my start and my target.
3. An answer is only called cheapest if the search finished, and then no way to reach my target costs less.
4. The cost that I'm told is what those presses cost.
5. The number of solutions is exact, and a switch is listed as needed exactly when every solution presses it, even if the search was cut short.
6. A description that makes no sense is refused with the reason, and never gets an answer.
7. Whatever I pass, I get an answer or a refusal, and my program doesn't panic or loop forever.
8. The search does no more work than about the `max_steps` that I allow, and doesn't give up while any of them are left.

## Other rules
- Pressing a switch `states` times does nothing, so lists of presses that differ only in that way count as one solution.
- A switch that does nothing or costs nothing still counts toward the number of solutions.
- If several solutions are cheapest, it isn't specified which is returned.
- A negative cost is refused, since pressing that switch `states` times more would always be cheaper.
- A panel is refused if pressing every switch `states - 1` times would cost more than an Int holds.
- A reading that's out of range is refused and not wrapped, but an effect's steps are wrapped.
- A puzzle that has just one solution needs no search, so it's called cheapest even if `max_steps` is 0.

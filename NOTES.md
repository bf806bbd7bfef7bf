# Notes

## Open questions about the spec
- Is a dearer cut-short answer a fair price for speed, on a large board whose cells' states have different prime factors? The order that keeps such a board quick gives the search a worse start than taking its switches row by row would. A 100 by 100 checkerboard of 2 and 3 states comes out about a quarter dearer, and boards with 2 to 10 states about four times. Most other boards come out cheaper. The ticket asks for the speed, so that's what they get.

## Rules that must always hold
1. If I make the presses that I'm given, the panel shows exactly my target, and no switch is pressed as often as its period.
2. If I'm told that my target is impossible, it is, and I get a weighted sum of indicators that no press changes, even when indicators wrap, and that differs between my start and my target.
3. An answer is only called cheapest if the search finished, and then no way to reach my target costs less.
4. The cost that I'm told is what those presses cost.
5. The number of solutions is exact, and a switch is listed as needed exactly when every solution presses it, even if the search was cut short.
6. A description that makes no sense is refused with the reason, and never gets an answer.
7. Whatever I pass, I get an answer or a refusal, and my program doesn't panic or loop forever.
8. The search does no more work than about the `max_steps` that I allow, and doesn't give up while any of them are left.
9. If I give no budget, I'm never told that I'm over one. A budget changes only the kind of outcome, and only if the answer costs more than it.
10. If the presses that I'm given cost more than my budget, the kind of outcome tells me so, and I needn't compare the numbers myself.
11. If I'm given a shortfall, no way to reach my target fits my budget, and that's the least that the budget has to rise by.
12. If the search is cut short and its best presses cost more than my budget, I get `:best_found_over_budget`, with those presses and no shortfall.
13. However I number the cells or list the switches of a large board, with mixed states or with cheaper switches for its rows and columns, I get my answer in about the same time and memory.
14. The puzzles that README.md's table calls cheapest are called cheapest, and none in that table takes much longer than it says.

## Other rules
- SPEC.md says that the number of states is prime, but it may be any number from 2 to 2^31 - 1, and each indicator may have its own.
- A switch that does nothing or costs nothing still counts toward the number of solutions.
- If several solutions are cheapest, or several sums rule out a target, it isn't specified which is returned.
- A negative cost is refused, since pressing that switch for another period would always be cheaper.
- A panel is refused if pressing every switch `cycle - 1` times would cost more than an Int holds, even if their periods are shorter.
- A list of states is refused for its first number that's below 2 or above 2^31 - 1, before its cycle is looked at.
- A reading that's out of range is refused and not wrapped, but an effect's steps are wrapped.
- A negative budget is refused even if the target is impossible, but a bad start, target or `max_steps` is refused first.
- A puzzle that has just one solution needs no search, so it's called cheapest even if `max_steps` is 0.
- Identical switches aren't treated as one. The search tries their combinations, so ten of them that have to turn one dial of 101 states by 50 give the right cost, but as `:best_found`.

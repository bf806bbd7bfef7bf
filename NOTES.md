# Notes

## Rules that must always hold
1. If I make the presses that I'm given, the panel shows exactly my target, at the cost that I'm told, and no switch is pressed as often as its period.
2. If I'm told that my target is impossible, it is, and I get a weighted sum of indicators that no press changes, even when indicators wrap, and that differs between my start and my target.
3. An answer is only called cheapest if the search finished, and then no way to reach my target costs less.
4. The number of solutions is exact, and a switch is listed as needed exactly when every solution presses it, even if the search was cut short.
5. Whatever I pass, I get an answer or a refusal, and my program doesn't panic or loop forever. A description that makes no sense is always refused, with the reason.
6. The search does no more work than about the `max_steps` that I allow, and doesn't give up while any of them are left.
7. A budget changes only the kind of outcome, and I'm told that I'm over it exactly when I gave one and my presses cost more. If the search finished, no way to reach my target fits, and I get the least that the budget has to rise by. If it was cut short, I get `:best_found_over_budget`, with its best presses and no shortfall.
8. However I number the cells or list the switches of a large board, with mixed states or with cheaper switches for its rows and columns, I get my answer in about the same time and memory. That comes before how cheap a cut-short answer is.

## Other rules
- A switch that does nothing or costs nothing still counts toward the number of solutions.
- If several solutions are cheapest, or several sums rule out a target, it isn't specified which is returned.
- A negative cost is refused, since pressing that switch for another period would always be cheaper.
- A panel is refused if pressing every switch `cycle - 1` times would cost more than an Int holds, even if their periods are shorter.
- A list of states is refused for its first number that's below 2 or above 2^31 - 1, before its cycle is looked at.
- An effect's steps are wrapped at its indicator's number of states, and one switch's effects on the same indicator add up.
- Identical switches aren't treated as one. The search tries their combinations, so ten of them that have to turn one dial of 101 states by 50 give the right cost, but as `:best_found`.

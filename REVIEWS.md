# Reviews

## 2027-01-08, at 1f3ec2b
I found one bug, which is about time, and no wrong answer or panic.

### What I tried
All of it went through a built program that imports the package.
- 3,000 small prime, composite and mixed panels, against a separate exact solver. They had ties, free and idle switches, repeated effects, and the largest steps and costs. Each was solved with a small limit and the largest, at budgets of 0, 2^63 - 1, the cheapest cost and one either side of it. Every answer was right.
- Refusals at the edges of the states, cycle, costs, limit and budget, and several faults at once.
- 300 panels with the limit doubling from 1 to 2^24. More steps never gave a dearer answer, or lost `:cheapest`.
- Targets built from known presses, on locks, large dials, rings and boards of up to 200 by 200. I varied the states, the costs and the order of the switches, and compared the times.

### Bug: a large mixed board takes minutes if its switches are listed row by row
**Input.** Lights Out on 200 by 200, with the switches of `grid(200)` in bench/main.stet. Use `Panel.mixed`, and give cell (x, y) 2 states if x + y is even and 4 if it's odd. Start from all 0, take the target that one press of switch 0 gives, and call `solve` with `max_steps: 0`.

**Right answer.** That one press, in seconds. The same board takes 15 s when only the list of switches is reversed, and 2 s when every cell has 4 states. README.md shows a board of this size, and says that a cycle that isn't prime usually takes 2 to 10 times as long. It does warn of cubic time at worst, but its slow example has states up to 2^30, and here the cycle is 4.

**What it did.** It gave that press after 209 s.

It's worse with 2, 4 and 6 states. For each cell in turn, set r to `r * 48271 % (2^31 - 1)`, starting from 1, and give it `[2, 4, 6][r % 3]` states. The rest is as above. These are single runs, in seconds, with other jobs running.

| Side | Row by row | Switches reversed | Switches shuffled | 12 states in every cell |
|-:|-:|-:|-:|-:|
| 100 | 10 | 0.9 | 0.9 | 0.2 |
| 150 | 141 | 7.5 | 7.6 | 1.1 |
| 200 | 810 | 30 | 27 | 4.5 |

### For the owner to decide
README.md or NOTES.md names each of these gaps, and each could hurt a user.
1. **Should the memory that's used before the search have a limit?** Take a row of 10,000 lamps, with a switch for each lamp and one for each pair of neighbors, and `max_steps: 0`. If all cost 1, it takes 0.01 s. If the single switches cost 2, it takes 5 s and 2.8 GB. With 5,000 lamps it takes 0.7 GB, so 30,000 would need about 25 GB. I stopped that one at 4.5 GB. The caller gets no refusal.
2. **Should a search that's cut short do better?** Take Lights Out on 20 by 20, with 2 states where x + y is even and 3 elsewhere. Make the target from all 0 by pressing the ten switches 0, 41, 82 and so on, and give a budget of 10. The answer is `:best_found_over_budget` at cost 229, and still 223 with ten times the default steps. That's true as documented, but the designer doesn't learn that the level can be won.
3. **Should identical switches be treated as one?** NOTES.md's ten switches that turn a dial of 101 by 50 give `:best_found_over_budget` at a budget of 49. So even this small puzzle gets no shortfall, which is the number that the ticket's designer wants.

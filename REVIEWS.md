# Reviews

## 2027-01-08, at 1f3ec2b
I found one bug, which is about time, and no wrong answer or panic.

### What I tried
All of it went through a built program that imports the package.
- 3,000 small prime, composite and mixed panels, against a separate exact solver. They had ties, free and idle switches, repeated effects, and the largest steps and costs. Each was solved with a small limit and the largest, at budgets of 0, 2^63 - 1, the cheapest cost and one either side of it. Every answer was right.
- Refusals at the edges of the states, cycle, costs, limit and budget, and several faults at once.
- 300 panels with the limit doubling from 1 to 2^24. More steps never gave a dearer answer, or lost `:cheapest`.
- Targets built from known presses, on locks, large dials, rings and boards of up to 200 by 200. I varied the states, the costs and the order of the switches, and compared the times.

### Bug: a large mixed board takes minutes if its switches are listed row by row
**Input.** Lights Out on 200 by 200, with the switches of `grid(200)` in bench/main.stet. Use `Panel.mixed`, and give cell (x, y) 2 states if x + y is even and 4 if it's odd. Start from all 0, take the target that one press of switch 0 gives, and call `solve` with `max_steps: 0`.

**Right answer.** That one press, in seconds. The same board takes 15 s when only the list of switches is reversed, and 2 s when every cell has 4 states. README.md shows a board of this size, and says that a cycle that isn't prime usually takes 2 to 10 times as long. It does warn of cubic time at worst, but its slow example has states up to 2^30, and here the cycle is 4.

**What it did.** It gave that press after 209 s.

It's worse with 2, 4 and 6 states. For each cell in turn, set r to `r * 48271 % (2^31 - 1)`, starting from 1, and give it `[2, 4, 6][r % 3]` states. The rest is as above. These are single runs, in seconds, with other jobs running.

| Side | Row by row | Switches reversed | Switches shuffled | 12 states in every cell |
|-:|-:|-:|-:|-:|
| 100 | 10 | 0.9 | 0.9 | 0.2 |
| 150 | 141 | 7.5 | 7.6 | 1.1 |
| 200 | 810 | 30 | 27 | 4.5 |

### For the owner to decide
README.md or NOTES.md names each of these gaps, and each could hurt a user.
1. **Should the memory that's used before the search have a limit?** Take a row of 10,000 lamps, with a switch for each lamp and one for each pair of neighbors, and `max_steps: 0`. If all cost 1, it takes 0.01 s. If the single switches cost 2, it takes 5 s and 2.8 GB. With 5,000 lamps it takes 0.7 GB, so 30,000 would need about 25 GB. I stopped that one at 4.5 GB. The caller gets no refusal.
2. **Should a search that's cut short do better?** Take Lights Out on 20 by 20, with 2 states where x + y is even and 3 elsewhere. Make the target from all 0 by pressing the ten switches 0, 41, 82 and so on, and give a budget of 10. The answer is `:best_found_over_budget` at cost 229, and still 223 with ten times the default steps. That's true as documented, but the designer doesn't learn that the level can be won.
3. **Should identical switches be treated as one?** NOTES.md's ten switches that turn a dial of 101 by 50 give `:best_found_over_budget` at a budget of 49. So even this small puzzle gets no shortfall, which is the number that the ticket's designer wants.

## 2027-01-08, at cdd56b3
I looked where the review above didn't. I found a second bug about time and memory, and no wrong answer or panic. The code hasn't changed since that review, so its bug is still open too.

### What I tried
All of it went through a program that imports the package.
- 400 panels with 10 to 30 switches on up to four indicators, mostly mixed, against a shortest-path search over the readings. The presses, costs, counts, needed switches and 123 obstacles were all right. So were a count of 93,000 digits and README.md's three examples.
- Large panels of other shapes, many of them with the indicators renumbered: tori, long thin boards, knight's, king's and hexagonal moves, dominoes, ladders, stars, a shared counter of presses, and switches for a row, a column or the whole board.
- Dials that turn both ways, a clock, coins, and panels of a million switches.
- 300 panels of up to five unrelated puzzles, some with easy parts added, with the limit rising by 3% at a time. Each finished in under twice the steps that its parts need alone.

### Bug: a board of lamps takes minutes and gigabytes if its cells are numbered row by row
Unlike the bug above, this has 2 states everywhere, and the switches stay in one order. Only the indicators' numbers differ.

**Input.** Lights Out on 200 by 200, by `Panel.new` with 2 states, where cell (x, y) is indicator `200 * y + x`. Take the switches of `grid(200)` in bench/main.stet, at a cost of 2 each. After them add 200 that each flip a whole row, and then 200 that each flip a whole column, at a cost of 1 each. Start from all 0, take the target that one press of switch 0 gives, and call `solve` with `max_steps: 0`.

**Right answer.** That one press, at cost 2, in seconds. The same puzzle takes 3.8 s and 0.4 GB when each indicator i is renamed `39_999 - i`. README.md does warn of cubic time and quadratic memory at worst. But it also says "You needn't number the indicators to suit it", and that their numbering "makes little difference to the time". Here it makes over 100 times the difference, and the slow numbering is the usual one.

**What it did.** It had no answer after 380 s, when it passed 5 GB and I stopped it.

It also shows on a smaller board, and without the switches for rows. These are single runs, with up to two other jobs running.

| Side | Added switches | Cells numbered row by row | In reverse |
|-:|-|-:|-:|
| 150 | rows and columns | 90 s, 1.7 GB | 1.3 s, 0.2 GB |
| 200 | rows and columns | over 380 s and 5 GB | 3.8 s, 0.4 GB |
| 150 | columns | 17 s, 0.8 GB | 1.3 s, 0.1 GB |
| 200 | columns | 68 s, 2.3 GB | 4.5 s, 0.3 GB |
| 250 | columns | 201 s, 5.5 GB | 11 s, 0.5 GB |

With the cells numbered row by row and every cost 1, the input above takes 13 s.

### For the owner to decide
README.md promises nothing in these cases, but each could hurt a user.
1. **Should more steps ever give a worse answer?** They can, though the review above saw none when it doubled the limit. Take `grid(9)` with 4 states, from all 0 to all 1, with a budget of 100. With 900 steps it gives `:best_found` at cost 93, and with 1,000 it gives `:best_found_over_budget` at 109. Or take `grid(11)` with 2 states, and the target that one press of switch 0 gives. That's `:cheapest` with 390 steps and with 400, but `:best_found` with 395. Of my 300 panels, 76 got dearer at some rise, and 19 lost `:cheapest`. README.md advises allowing more steps, and doesn't warn of this.
2. **Should the default limit hold the time closer to a second?** README.md says that it takes "over 3" seconds if a million switches are linked, and I saw 11 to 17. Give 2 lamps a million switches for lamp 0, at random costs from 1 to 100, one for both at 10^9, and one for lamp 1 at 2 * 10^9. From [0, 0] to [0, 1] takes 14 s with no other job running, against 2.3 s with `max_steps: 0`.
3. **The question about memory above has two more ordinary cases,** both with 2 states and `max_steps: 0`. 20,000 lamps that each have a switch of cost 1, with one free switch for them all, have just two solutions, but take 5.7 s and 3 GB. If that switch costs 1, they take 0.01 s. And a row of 50,000 lamps, with a switch for each two neighbors and for each three, all of cost 1, passed 5 GB in 12 s, when I stopped it.

# The scripts
These hold the built package to limits on time and memory, and `stet test --scripts` runs them. The times are the processor's, and leave room for a slow machine, so only bench/main.stet shows a small slowdown.

| Script | What it solves | Limit for each puzzle |
|-|-|-|
| default_limit.stet | 40 linked switches, and a million, until the default steps run out | 15 s, and 45 s |
| composite_states_are_quick.stet | Boards of 100 by 100, with one number of states that isn't prime | 10 s |
| mixed_states_are_quick.stet | Mixed boards of 100 by 100, in six orders | 2 s and 80 MB |
| | The same, with sides of 150 and 200 | 10 s and 400 MB |
| master_switch.stet | Up to 100,000 lamps, with a free master switch or ten cheap floors | 2 s and 150 MB |
| rows_and_columns.stet | A board of 100 by 100 with cheaper rows and columns, in three numberings | 2 s and 120 MB |
| | 200 by 200, with just the columns | 15 s and 500 MB |
| | 200 by 200, with both | 20 s and 800 MB |
| wide_switches.stet | Random panels of 10,000 indicators with a few wide switches, in several pricings and orders | 2 s and 100 MB |
| same_time_in_any_switch_order.stet | Dominoes and random mixed boards, with their switches listed in four orders | 5 s and 120 MB. The slowest order may take 4 times the fastest, plus 300 ms. |
| same_time_in_any_indicator_order.stet | A star, a tree, a cascade and a coil of 10,000 lights, in three numberings | The slowest may take 4 times the fastest, plus 200 ms. |

In support/, limits.stet measures the work, workload.stet rearranges and solves a puzzle, and wiring.stet has the layouts of switches that the tests and the benchmark use too.

// Large puzzles for the scripts, and limits on what solving them may take.

import toggles { Outcome, Panel, Switch }
import unix { Process }

// Every reading starts at 0.
pub data Puzzle { name: Text, states: List<Int>, switches: List<Switch>, target: List<Int> }

// The time is the processor's, so a busy machine adds little. The memory is the script's peak so
// far, so a script's smaller limits have to come first.
pub data Limit { time: Duration, megabytes: Int }

pub fn Puzzle.solve_within(
  self,
  limit: Limit,
  max_steps: Int = toggles.default_max_steps,
  budget: Int = Int.max_value(),
) -> Outcome {
  began = usage().time
  start = List.filled(@states.size, 0)
  outcome = Panel.mixed(@states, @switches).solve(start, @target, max_steps, budget)
  (time, megabytes) = (usage().time - began, usage().megabytes)
  report = "{@name}: {time} of {limit.time}, and {megabytes} MB of {limit.megabytes}"
  if time > limit.time or megabytes > limit.megabytes { fail Fault { report } }
  Console.print(report)
  outcome
}

pub fn Puzzle.check(self, is_right: Bool) {
  if not is_right { fail Fault { report: "{@name}: the answer is wrong" } }
}

pub data Fault { report: Text }

fn usage() -> Limit {
  :ok(user, kernel, peak) = Process.resource_usage() else panic("the usage isn't known")
  Limit { time: Duration.from_ms((user + kernel) / 1000), megabytes: peak / 1_000_000 }
}

// Returns a switch for some indicators that are evenly spaced.
pub fn line(first: Int, count: Size, spacing: Int, cost: Int) -> Switch {
  Switch.advancing(List.filled_by(count, at => first + at * spacing), cost)
}

// Returns a switch for each lamp.
pub fn singles(lamps: Size, cost: Int) -> List<Switch> {
  List.filled_by(lamps, lamp => Switch.advancing([lamp], cost))
}

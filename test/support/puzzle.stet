// Large puzzles for the scripts, and limits on what solving them may take.

import big
import random
import toggles { Outcome, Panel, Switch }
import unix { Process }
import ./wiring { renumbered }

// Every reading starts at 0.
pub data Puzzle { name: Text, states: List<Int>, switches: List<Switch>, target: List<Int> }

// The time is the processor's, so a busy machine adds little. The memory is the script's peak so
// far, so a script's smaller limits have to come first.
pub data Limit { time: Duration, megabytes: Int }

pub fn Puzzle.solve_within(
  self,
  limit: Limit,
  max_steps: Int = toggles.default_max_steps,
  budget: Int = Int.max_value(),
) -> Outcome {
  began = usage().time
  start = List.filled(@states.size, 0)
  outcome = Panel.mixed(@states, @switches).solve(start, @target, max_steps, budget)
  (time, megabytes) = (usage().time - began, usage().megabytes)
  report = "{@name}: {time} of {limit.time}, and {megabytes} MB of {limit.megabytes}"
  if time > limit.time or megabytes > limit.megabytes { fail Fault { report } }
  Console.print(report)
  outcome
}

pub fn Puzzle.check(self, is_right: Bool) {
  if not is_right { fail Fault { report: "{@name}: the answer is wrong" } }
}

pub data Fault { report: Text }

pub fn usage() -> Limit {
  :ok(user, kernel, peak) = Process.resource_usage() else panic("the usage isn't known")
  Limit { time: Duration.from_ms((user + kernel) / 1000), megabytes: peak / 1_000_000 }
}

// The target is what one press of the first switch gives.
pub fn Puzzle.of_one_press(name: Str, states: [Int], switches: [Switch]) -> Puzzle {
  target = Panel.mixed(states, switches[..1]).press(List.filled(states.size, 0), [1])
  Puzzle { name, states, switches, target }
}

pub type Order = forward | reversed | shuffled | evens_first

fn Order.numbers(self, count: Size, edit rng: random.Rng) -> List<Int> {
  var numbers = List.filled_by(count, number => Int(number))
  match self {
    :forward => {}
    :reversed => numbers.reverse()
    :shuffled => rng.shuffle(edit numbers)
    :evens_first => numbers.sort_by(number => number % 2)
  }

  numbers
}

// Returns the same puzzle, with its indicators renumbered and its switches listed in another order.
pub fn Puzzle.arranged(self, numbering: Order, listing: Order) -> Puzzle {
  var rng = random.new(@switches.size), states = copy @states, target = copy @target
  numbers = numbering.numbers(@states.size, edit rng)
  for indicator, number in numbers {
    (states[number], target[number]) = (@states[indicator], @target[indicator])
  }

  listed = listing.numbers(@switches.size, edit rng).map(number => @switches[number])
  switches = renumbered(listed, numbers)
  name = "{@name}, numbered {numbering.name} and listed {listing.name}"
  Puzzle { name, states, switches, target }
}

// Solves it with no search, checks the presses and the count, and returns the needed switches.
pub fn Puzzle.needed_within(self, limit: Limit, solutions: big.Nat) -> List<Switch> {
  :best_found(solution) = @solve_within(limit, max_steps: 0) else panic("it has many solutions")
  start = List.filled(@states.size, 0)
  @check(Panel.mixed(@states, @switches).press(start, solution.presses) == @target)
  @check(solution.solution_count == solutions)
  solution.needed.map(number => @switches[number])
}

pub fn power(base: u64, exponent: Size) -> big.Nat { big.Nat.from_u64(base).pow(exponent) }

pub fn pick<T: Copy>(choices: [T], edit rng: random.Rng) -> T { choices[rng.below(choices.size)] }

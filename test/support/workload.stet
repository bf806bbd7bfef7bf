// Large puzzles for the scripts to rearrange, and to solve within a limit.

import big
import random
import toggles { Outcome, Panel, Switch }
import ./limits { Fault, Limit }
import ./wiring { renumbered }

// A puzzle with a name for its reports. Every reading starts at 0.
pub data Workload { name: Text, states: List<Int>, switches: List<Switch>, target: List<Int> }

pub fn Workload.solve_within(
  self,
  limit: Limit,
  max_steps: Int = toggles.default_max_steps,
  budget: Int = Int.max_value(),
) -> Outcome {
  start = List.filled(@states.size, 0)
  limit.enforce(
    @name,
    () => Panel.mixed(@states, @switches).solve(start, @target, max_steps, budget),
  )
}

pub fn Workload.check(self, is_right: Bool) {
  if not is_right { fail Fault { report: "{@name}: the answer is wrong" } }
}

// The target is what one press of the first switch gives.
pub fn Workload.of_one_press(name: Str, states: [Int], switches: [Switch]) -> Workload {
  target = Panel.mixed(states, switches[..1]).press(List.filled(states.size, 0), [1])
  Workload { name, states, switches, target }
}

pub type Order = forward | reversed | shuffled | evens_first

// Returns the numbers below `count`, in this order.
pub fn Order.numbers(self, count: Size, edit rng: random.Rng) -> List<Int> {
  var numbers = List.filled_by(count, number => Int(number))
  match self {
    :forward => {}
    :reversed => numbers.reverse()
    :shuffled => rng.shuffle(edit numbers)
    :evens_first => numbers.sort_by(number => number % 2)
  }

  numbers
}

// Returns the same puzzle, with its indicators renumbered and its switches listed in another order.
pub fn Workload.arranged(self, numbering: Order, listing: Order) -> Workload {
  var rng = random.new(@switches.size), states = copy @states, target = copy @target
  numbers = numbering.numbers(@states.size, edit rng)
  for indicator, number in numbers {
    (states[number], target[number]) = (@states[indicator], @target[indicator])
  }

  listed = listing.numbers(@switches.size, edit rng).map(number => @switches[number])
  switches = renumbered(listed, numbers)
  name = "{@name}, numbered {numbering.name} and listed {listing.name}"
  Workload { name, states, switches, target }
}

// Solves it with no search, checks the presses and the count, and returns the needed switches.
pub fn Workload.needed_within(self, limit: Limit, solutions: big.Nat) -> List<Switch> {
  :best_found(solution) = @solve_within(limit, max_steps: 0) else panic("it has many solutions")
  start = List.filled(@states.size, 0)
  @check(Panel.mixed(@states, @switches).press(start, solution.presses) == @target)
  @check(solution.solution_count == solutions)
  solution.needed.map(number => @switches[number])
}

pub fn power(base: u64, exponent: Size) -> big.Nat { big.Nat.from_u64(base).pow(exponent) }

pub fn pick<T: Copy>(choices: [T], edit rng: random.Rng) -> T { choices[rng.below(choices.size)] }

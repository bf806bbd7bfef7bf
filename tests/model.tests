// A slow solver that tries every list of presses. It's written from the spec, and calls nothing of
// the package's.

import random
import toggles { Effect, Obstacle, Switch }

pub data Puzzle { states: Int, switches: List<Switch>, start: List<Int>, target: List<Int> }

pub fn Puzzle.readings_after(self, presses: [Int]) -> List<Int> {
  var readings = copy @start
  for number, switch in @switches {
    for effect in switch.effects {
      advanced = readings[effect.indicator] + presses[number] * effect.steps
      readings[effect.indicator] = advanced.floor_mod(@states)
    }
  }

  readings
}

pub fn Puzzle.cost_of(self, presses: [Int]) -> Int {
  var cost = 0
  for number, switch in @switches { cost += switch.cost * presses[number] }
  cost
}

pub fn Puzzle.all_solutions(self) -> List<List<Int>> {
  var solutions = List<List<Int>>()
  for code in 0..@states.pow(@switches.size) {
    presses = List.filled_by(@switches.size, place => code / @states.pow(place) % @states)
    if @readings_after(presses) == @target { solutions.push(presses) }
  }

  solutions
}

// Whether no switch changes the obstacle's sum, and it has the two different values that it says.
pub fn Puzzle.is_ruled_out_by(self, obstacle: Obstacle) -> Bool {
  weights = obstacle.weights
  weights.size == @start.size
    and weights.all(weight => 0 <= weight < @states)
    and @switches.all(switch => {
      switch.effects.sum(effect => effect.steps * weights[effect.indicator]) % @states == 0
    })
    and obstacle.start_sum == weighted_sum(weights, @start) % @states
    and obstacle.target_sum == weighted_sum(weights, @target) % @states
    and obstacle.start_sum != obstacle.target_sum
}

fn weighted_sum(weights: [Int], readings: [Int]) -> Int {
  var sum = 0
  for indicator, reading in readings { sum += weights[indicator] * reading }
  sum
}

// Returns a puzzle that's small enough for `all_solutions`. It may have no switches or indicators,
// switches that do nothing or cost nothing, ties, and repeated or backward effects.
pub fn random_puzzle(seed: Int) -> Puzzle {
  var rng = random.new(u64(seed))
  (states, most_switches) = [(2, 10), (2, 10), (3, 6), (5, 4), (11, 3)][rng.below(5)]
  indicators = rng.below(most_switches)
  most_effects = if indicators == 0 { 0 } else { 1 + rng.below(5) }
  (least_cost, cost_spread) = [(1, 1), (0, 3), (1, 20)][rng.below(3)]
  switch_count = max(rng.below(most_switches + 1), rng.below(most_switches + 1))
  switches = List.filled_by(switch_count, _ => Switch {
    effects: List.filled_by(rng.below(most_effects + 1), _ => Effect {
      indicator: rng.below(indicators),
      steps: rng.below(3 * states) - states,
    }),
    cost: least_cost + rng.below(cost_spread),
  })

  start = List.filled_by(indicators, _ => Int(rng.below(states)))
  target = List.filled_by(indicators, _ => Int(rng.below(states)))
  puzzle = Puzzle { states, switches, start, target }
  if rng.below(3) == 0 { return puzzle }
  presses = List.filled_by(switch_count, _ => Int(rng.below(states)))
  Puzzle { ..puzzle, target: puzzle.readings_after(presses) }
}

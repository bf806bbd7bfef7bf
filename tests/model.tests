// A slow solver that tries every list of presses. It's written from the spec, and calls nothing of
// the package's.

import random
import toggles { Effect, Obstacle, Switch }

pub data Puzzle {
  cycle: Int,
  states: List<Int>,
  switches: List<Switch>,
  start: List<Int>,
  target: List<Int>,
}

pub fn Puzzle.readings_after(self, presses: [Int]) -> List<Int> {
  var readings = copy @start
  for number, switch in @switches {
    for effect in switch.effects {
      advanced = readings[effect.indicator] + presses[number] * effect.steps
      readings[effect.indicator] = advanced.floor_mod(@states[effect.indicator])
    }
  }

  readings
}

pub fn Puzzle.cost_of(self, presses: [Int]) -> Int {
  var cost = 0
  for number, switch in @switches { cost += switch.cost * presses[number] }
  cost
}

pub fn Puzzle.periods(self) -> List<Int> {
  List.filled_by(@switches.size, number => {
    var presses = List.filled(@switches.size, 0)
    presses[number] = 1
    while @readings_after(presses) != @start { presses[number] += 1 }
    if presses[number] == 1 { @cycle } else { presses[number] }
  })
}

pub fn Puzzle.all_solutions(self) -> List<List<Int>> {
  periods = @periods()
  var solutions = List<List<Int>>(), presses = List.filled(periods.size, 0)
  loop {
    if @readings_after(presses) == @target { solutions.push(presses) }
    for number, period in periods {
      presses[number] = (presses[number] + 1) % period
      if presses[number] > 0 { break }
    }

    if presses.all(count => count == 0) { return solutions }
  }
}

// The least that the budget has to rise by for one of these solutions to fit it.
pub fn Puzzle.shortfall(self, solutions: [List<Int>], budget: Int) -> Int? {
  solutions.map(presses => max(@cost_of(presses) - budget, 0)).min()
}

// Whether no press or wrap changes the obstacle's sum, and it has the two values that it says.
pub fn Puzzle.is_ruled_out_by(self, obstacle: Obstacle) -> Bool {
  weights = obstacle.weights
  weights.size == @start.size
    and (every i, weight in weights { 0 <= weight < @cycle and weight * @states[i] % @cycle == 0 })
    and @switches.all(switch => {
      switch.effects.sum(effect => effect.steps * weights[effect.indicator]) % @cycle == 0
    })
    and obstacle.start_sum == weighted_sum(weights, @start) % @cycle
    and obstacle.target_sum == weighted_sum(weights, @target) % @cycle
    and obstacle.start_sum != obstacle.target_sum
}

fn weighted_sum(weights: [Int], readings: [Int]) -> Int {
  var sum = 0
  for indicator, reading in readings { sum += weights[indicator] * reading }
  sum
}

pub type Kind = prime | composite | mixed

// Returns a puzzle that's small enough for `all_solutions`. It may have no switches or indicators,
// switches that do nothing or cost nothing, ties, and repeated or backward effects.
pub fn random_puzzle(kind: Kind, seed: Int) -> Puzzle {
  var rng = random.new(u64(seed))
  (most_states, most_switches) = match kind {
    :prime => [(2, 10), (2, 10), (3, 6), (5, 4), (11, 3)][rng.below(5)]
    :composite | :mixed => [(4, 6), (6, 5), (8, 4), (9, 4), (12, 4), (30, 3), (36, 3)][rng.below(7)]
  }

  indicators = rng.below(most_switches) + Int(kind == :mixed)
  divisors = List.filled_by(most_states, n => n + 2).filter(n => most_states % n == 0)
  states = List.filled_by(indicators, _ => {
    if kind == :mixed { divisors[rng.below(divisors.size)] } else { most_states }
  })

  var cycle = states.max() else most_states
  while states.any(each => cycle % each != 0) { cycle += 1 }

  most_effects = if indicators == 0 { 0 } else { 1 + rng.below(5) }
  (least_cost, cost_spread) = [(1, 1), (0, 3), (1, 20)][rng.below(3)]
  switch_count = max(rng.below(most_switches + 1), rng.below(most_switches + 1))
  switches = List.filled_by(switch_count, _ => Switch {
    effects: List.filled_by(rng.below(most_effects + 1), _ => Effect {
      indicator: rng.below(indicators),
      steps: rng.below(3 * cycle) - cycle,
    }),
    cost: least_cost + rng.below(cost_spread),
  })

  start = states.map(each => Int(rng.below(each)))
  target = states.map(each => Int(rng.below(each)))
  puzzle = Puzzle { cycle, states, switches, start, target }
  if rng.below(3) == 0 { return puzzle }
  presses = List.filled_by(switch_count, _ => Int(rng.below(cycle)))
  Puzzle { ..puzzle, target: puzzle.readings_after(presses) }
}

// Puzzles of hundreds of switches, made by joining ones that are small enough for the model.

import big
import random
import toggles { Effect, Switch }
import ./helpers { cheapest, panel_of }
import ./model { Puzzle }

// A puzzle, and what the answers to its parts say about it.
type Joined { puzzle: Puzzle, count: big.Nat, needed: List<Int> = [], least_cost: Int = 0 }

fn joined_at_random(edit rng: random.Rng, kind: model.Kind, cycle: Int) -> Joined {
  puzzle = Puzzle { cycle, states: [], switches: [], start: [], target: [] }
  var joined = Joined { puzzle, count: big.Nat.from_u64(1) }
  while joined.puzzle.switches.size < 700 {
    part = model.random_puzzle(kind, rng.below(1 << 30))
    if part.cycle == cycle { joined.add_if_solvable(part) }
  }

  joined
}

fn Joined.add_if_solvable(edit self, part: Puzzle) {
  all = part.all_solutions()
  @least_cost += all.map(presses => part.cost_of(presses)).min() else return
  @count = @count.mul(big.Nat.from_u64(u64(all.size)))
  offset = @puzzle.start.size
  for number, switch in part.switches {
    if all.all(presses => presses[number] > 0) { @needed.push(@puzzle.switches.size) }
    effects = switch.effects.map(each => Effect { ..each, indicator: offset + each.indicator })
    @puzzle.switches.push(Switch { ..switch, effects })
  }

  @puzzle.states.extend(part.states)
  @puzzle.start.extend(part.start)
  @puzzle.target.extend(part.target)
}

// Has one indicator also count all that another does, geared so that it wraps when the other does.
// The solutions stay the same, but the elimination now has to find the parts.
fn tangle(edit puzzle: Puzzle, from: Size, to: Size) {
  states = puzzle.states[to]
  gear = states / states.gcd(puzzle.states[from])
  puzzle.start[to] = (puzzle.start[to] + gear * puzzle.start[from]) % states
  puzzle.target[to] = (puzzle.target[to] + gear * puzzle.target[from]) % states
  for edit switch in puzzle.switches {
    steps = switch.effects.sum(effect => if effect.indicator == from { effect.steps } else { 0 })
    if steps != 0 {
      switch.effects.push(Effect { indicator: to, steps: gear * steps % states })
    }
  }
}

test "a joined puzzle has the count, the needed switches and the cost that its parts give it" {
  cycle = each(2, 3, 5, 11, 4, 6, 8, 12)
  kind: model.Kind = if cycle is 2 | 3 | 5 | 11 { :prime } else { :mixed }
  var rng = random.new(u64(each(0..3)))
  joined = joined_at_random(edit rng, kind, cycle)
  var puzzle = copy joined.puzzle
  indicators = puzzle.start.size
  for _ in 0..2 * indicators {
    from = rng.below(indicators)
    tangle(edit puzzle, from, (from + 1 + rng.below(indicators - 1)) % indicators)
  }

  panel = panel_of(kind, puzzle)
  :best_found(first) = panel.solve(puzzle.start, puzzle.target, 0) else panic("it took no steps")
  best = cheapest(panel.solve(puzzle.start, puzzle.target))
  expect best.cost == joined.least_cost and not joined.needed.is_empty()
  for solution in [first, best] {
    expect puzzle.readings_after(solution.presses) == puzzle.target
    expect solution.solution_count == joined.count and solution.needed == joined.needed
  }
}

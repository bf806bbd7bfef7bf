// Solving small puzzles, by hand and against the model.

import random
import toggles { Obstacle, OutOfRange, Outcome, Panel, Switch, WrongSize }
import ./helpers { cheapest, panel_of, solution_of, with_master }
import ./model { Kind, Puzzle }

test "README's three dials" {
  panel = Panel.new(3, 3, [
    Switch.advancing([0, 1]),
    Switch.advancing([1, 2]),
    Switch.advancing([2], cost: 2),
    Switch.advancing([0, 2]),
  ])

  expect cheapest(panel.solve([0, 0, 0], [1, 0, 0]))
    == solution_of([2, 1, 0, 2], cost: 5, count: 3, needed: [])
}

test "a puzzle with one solution needs all the switches that it presses" {
  switches = [Switch.advancing([0, 1], cost: 4), Switch.advancing([1]), Switch.advancing([2])]
  solution = cheapest(Panel.new(3, 3, switches).solve([0, 1, 2], [2, 1, 2]))
  expect solution.presses == [2, 1, 0] and solution.cost == 9
  expect "{solution.solution_count}" == "1" and solution.needed == [0, 1]
}

test "switches that flip two lights can't change whether an odd number are on" {
  panel = Panel.new(2, 3, [Switch.advancing([0, 1]), Switch.advancing([1, 2])])
  expect panel.solve([0, 0, 0], [0, 1, 0])
    == :impossible(Obstacle { weights: [1, 1, 1], start_sum: 0, target_sum: 1 })
}

test "a dear switch is used exactly when it saves money" {
  expect cheapest(with_master(5).solve([0, 0, 0], [1, 1, 1])).presses == [0, 0, 0, 1]
  expect cheapest(with_master(7).solve([0, 0, 0], [1, 1, 1])).presses == [1, 1, 1, 0]
}

test "an answer isn't called cheapest if the search was cut short, even if it is" {
  outcome = with_master(each(5, 7)).solve([0, 0, 0], [1, 1, 1], max_steps: 0)
  expect outcome is :best_found(solution) and solution.presses == [1, 1, 1, 0]
}

test "a large prime is no trouble if the answer is small" {
  panel = Panel.new(
    toggles.max_states,
    2,
    [[0, 0, 1], [0, 1, 1]].map(lights => Switch.advancing(lights)) + [Switch.advancing([0])],
  )
  solution = cheapest(panel.solve([0, 0], [3, 1]))
  expect solution.presses == [1, 0, 1]
  expect solution.solution_count.to_u64() == u64(toggles.max_states)
}

test "a panel may have no switches, or no indicators" {
  expect cheapest(Panel.new(2, 0, []).solve([], [])).presses == []
  expect cheapest(Panel.new(7, 1, []).solve([3], [3])).cost == 0
  expect Panel.new(7, 1, []).solve([3], [4])
    == :impossible(Obstacle { weights: [1], start_sum: 3, target_sum: 4 })
}

test "the start and the target have to suit the panel" {
  panel = Panel.new(3, 2, [Switch.advancing([0])])
  expect panel.solve([0, 0], [0]) fails :wrong_size(WrongSize {
    input: :target,
    size: 1,
    expected: 2,
  })

  expect panel.solve([-1, 0], [0, 0]) fails :out_of_range(OutOfRange {
    input: :start,
    index: 0,
    value: -1,
  })

  expect panel.solve([0, 0], [0, 3]) fails :out_of_range(OutOfRange {
    input: :target,
    index: 1,
    value: 3,
  })
}

test "the cycle, the periods and pressing agree with the model" {
  kind = each(Kind.all)
  var rng = random.new(1)
  for seed in 0..2000 {
    puzzle = model.random_puzzle(kind, seed)
    panel = panel_of(kind, puzzle)
    expect panel.cycle() == puzzle.cycle and panel.periods() == puzzle.periods()
    presses = puzzle.switches.map(_ => Int(rng.below(puzzle.cycle)))
    expect panel.press(puzzle.start, presses) == puzzle.readings_after(presses)
  }
}

fn expect_agrees(puzzle: Puzzle, all: [List<Int>], outcome: Outcome) {
  match outcome {
    :impossible(obstacle) => expect all.is_empty() and puzzle.is_ruled_out_by(obstacle)
    :cheapest(solution) | :best_found(solution) => {
      expect all.has(solution.presses)
      expect solution.cost == puzzle.cost_of(solution.presses)
      expect solution.solution_count.to_u64() == u64(all.size)
      switches = List.filled_by(puzzle.switches.size, switch => Int(switch))
      expect solution.needed == switches.filter(switch => all.all(presses => presses[switch] > 0))
    }
    :over_budget(_) | :best_found_over_budget(_) => panic("there's no budget")
  }

  if outcome is :cheapest(solution) {
    expect all.all(presses => puzzle.cost_of(presses) >= solution.cost)
  }
}

test "random puzzles agree with the model" {
  kind = each(Kind.all)
  for seed in 0..2000 {
    puzzle = model.random_puzzle(kind, seed)
    all = puzzle.all_solutions()
    panel = panel_of(kind, puzzle)
    outcome = panel.solve(puzzle.start, puzzle.target)
    expect outcome is not :best_found(_)
    expect_agrees(puzzle, all, outcome)

    // Wherever the search is cut short, all that it says is still true, and it has done no harm.
    unsearched = panel.solve(puzzle.start, puzzle.target, max_steps: 0)
    for max_steps in [0, 1, 3, 10, 30, 100, 300, Int.max_value()] {
      limited = panel.solve(puzzle.start, puzzle.target, max_steps)
      expect_agrees(puzzle, all, limited)
      if limited is :best_found(found) and unsearched is :best_found(first) {
        expect found.cost <= first.cost
      }

      if all.size == 1 or max_steps == Int.max_value() { expect limited is not :best_found(_) }
    }
  }
}

test "a budget changes only the kind of outcome, and its shortfall agrees with the model" {
  kind = each(Kind.all)
  for seed in 0..500 {
    puzzle = model.random_puzzle(kind, seed)
    all = puzzle.all_solutions()
    least = puzzle.shortfall(all, budget: 0) else 0
    panel = panel_of(kind, puzzle)
    for max_steps in [0, 10, 100, toggles.default_max_steps] {
      plain = panel.solve(puzzle.start, puzzle.target, max_steps)
      for budget in [0, max(least - 1, 0), least, least + 1, 2 * least, Int.max_value()] {
        outcome = panel.solve(puzzle.start, puzzle.target, max_steps, budget)
        match plain {
          :cheapest(solution) if solution.cost > budget => expect outcome is :over_budget(over)
            and over.solution == solution
            and over.shortfall == puzzle.shortfall(all, budget)
          :best_found(solution) if solution.cost > budget =>
            expect outcome == :best_found_over_budget(solution)
          else => expect outcome == plain
        }
      }
    }
  }
}

// The costs are as large as a panel may have, so any sum that the search gets wrong overflows.
test "the largest costs give the same answers as small ones" {
  kind = each(Kind.all)
  for seed in 0..300 {
    small = model.random_puzzle(kind, seed)
    dearest = (small.cycle - 1) * small.switches.sum(switch => switch.cost)
    scale = Int.max_value() / max(dearest, 1)
    switches = small.switches.map(switch => Switch { ..switch, cost: switch.cost * scale })
    puzzle = Puzzle { ..small, switches }
    outcome = panel_of(kind, puzzle).solve(puzzle.start, puzzle.target)
    expect outcome is not :best_found(_)
    expect_agrees(puzzle, puzzle.all_solutions(), outcome)
  }
}

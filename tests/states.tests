// Small puzzles whose numbers of states aren't prime, with answers that were worked out by hand.

import toggles { Effect, Obstacle, OutOfRange, Panel, Switch }
import ./helpers { cheapest, lamp_and_dials, lock, lock_switches, solution_of }
import ./model { Puzzle }

// Returns a switch with an effect on indicator 0 for each of these numbers of steps.
fn turning(effects: [Int]) -> Switch {
  Switch { effects: effects.map(steps => Effect { indicator: 0, steps }) }
}

test "a switch is needed even if solutions press it different numbers of times" {
  panel = Panel.new(4, 1, [turning([1]), turning([2])])
  expect panel.periods() == [4, 2]
  expect cheapest(panel.solve([0], [3])) == solution_of([1, 1], cost: 2, count: 2, needed: [0])
}

test "a switch that changes nothing multiplies the solutions by the cycle" {
  panel = Panel.new(4, 1, [turning([1]), turning([2]), turning([1, 3])])
  expect panel.periods() == [4, 2, 4]
  expect cheapest(panel.solve([0], [3])) == solution_of([1, 1, 0], cost: 2, count: 8, needed: [0])
}

test "short periods can leave one solution, which is cheapest without a step" {
  panel = Panel.new(6, 1, [turning([2]), turning([3])])
  outcome = panel.solve([0], [1], each(0, toggles.default_max_steps))
  expect cheapest(outcome) == solution_of([2, 1], cost: 3, count: 1, needed: [0, 1])
}

test "a lock with four dials of 10" {
  (switches, start) = (lock_switches(), List.filled(4, 0))
  expect cheapest(lock().solve(start, [3, 7, 9, 5]))
    == solution_of([3, 4, 5, 0], cost: 26, count: 10, needed: [])

  puzzle = Puzzle { cycle: 10, states: [10; 4], switches, start, target: [5, 0, 0, 0] }
  :impossible(obstacle) = lock().solve(start, puzzle.target) else panic("the lock opened")
  expect puzzle.is_ruled_out_by(obstacle) and obstacle.start_sum == 0 and obstacle.target_sum == 5
}

test "2^30 states aren't tried one by one" {
  panel = Panel.new(1 << 30, 1, [turning([6])])
  expect panel.periods() == [1 << 29]
  expect cheapest(panel.solve([0], [2]))
    == solution_of([178_956_971], cost: 178_956_971, count: 1, needed: [0])
  expect panel.solve([0], [1])
    == :impossible(Obstacle { weights: [536_870_912], start_sum: 0, target_sum: 536_870_912 })
}

test "dials of 4 and 6 each wrap at their own number" {
  panel = Panel.mixed([4, 6], [Switch.advancing([0, 1])])
  expect panel.cycle() == 12 and panel.periods() == [12]
  expect cheapest(panel.solve([0, 0], [3, 1])) == solution_of([7], cost: 7, count: 1, needed: [0])
  expect panel.solve([0, 0], [1, 0])
    == :impossible(Obstacle { weights: [6, 6], start_sum: 0, target_sum: 6 })
  expect panel.solve([0, 0], [4, 0]) fails :out_of_range(OutOfRange {
    input: :target,
    index: 0,
    value: 4,
  })

  expect panel.press([0, 0], [11]) == [3, 5]
  expect panel.press([0, 0], [12]) fails :out_of_range(OutOfRange {
    input: :presses,
    index: 0,
    value: 12,
  })
}

test "a cycle near the limit gives exact answers" {
  panel = Panel.mixed(
    [46_340, 46_341],
    [Switch.advancing([0]), Switch.advancing([1]), Switch.advancing([0, 1])],
  )
  expect panel.periods() == [46_340, 46_341, 2_147_441_940]
  expect panel.press([0, 0], [0, 0, 2_147_441_939]) == [46_339, 46_340]
  outcome = panel.solve([0, 0], [46_339, 46_340])
  expect cheapest(outcome)
    == solution_of([0, 1, 46_339], cost: 46_340, count: 2_147_441_940, needed: [])
}

test "README's lamp and two dials" {
  panel = lamp_and_dials()
  expect panel.cycle() == 12 and panel.periods() == [4, 12, 2]
  expect cheapest(panel.solve([0, 0, 0], [1, 3, 1]))
    == solution_of([2, 1, 1], cost: 4, count: 2, needed: [1, 2])
}

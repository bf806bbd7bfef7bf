// Describing a panel, and pressing its switches.

import toggles { Effect, OutOfRange, Panel, PanelError, Switch, UnknownIndicator, WrongSize }

test "presses advance the indicators, which wrap around" {
  panel = Panel.new(3, 3, [Switch.advancing([0, 1]), Switch.advancing([1, 2])])
  expect panel.press([0, 0, 0], [0, 0]) == [0, 0, 0]
  expect panel.press([0, 0, 0], [1, 0]) == [1, 1, 0]
  expect panel.press([2, 0, 1], [2, 2]) == [1, 1, 0]
}

test "steps may be any number, and effects on one indicator add up" {
  effects: List<Effect> = [
    Effect { indicator: 0, steps: -1 },
    Effect { indicator: 1, steps: 4 },
    Effect { indicator: 1, steps: 13 },
    Effect { indicator: 2, steps: Int.min_value() },
  ]

  expect Panel.new(5, 3, [Switch { effects }]).press([0, 0, 0], [1]) == [4, 2, 2]
}

test "the largest prime doesn't overflow" {
  last = toggles.max_states - 1
  panel = Panel.new(last + 1, 1, [Switch { effects: [Effect { indicator: 0, steps: last }] }])
  expect panel.press([last], [last]) == [0]
}

test "the number of states has to be in range" {
  states = each(Int.min_value(), -3, 0, 1)
  expect Panel.new(states, 1, []) fails :too_few_states(states)
  expect Panel.new(2_147_483_659, 1, []) fails :too_many_states(2_147_483_659)
}

test "an effect has to name an indicator" {
  indicator = each(-1, 2)
  expect Panel.new(2, 2, [
    Switch.advancing([0]),
    Switch.advancing([1, indicator]),
  ]) fails :unknown_indicator(UnknownIndicator { switch: 1, indicator })
}

test "costs can't be negative, or too large to add up" {
  free = Switch.advancing([0], cost: 0)
  half = Switch.advancing([0], cost: Int.max_value() / 2)
  expect Panel.new(2, 1, [free, Switch.advancing([0], cost: -1)]) fails :negative_cost(1)
  expect Panel.new(2, 1, [half, half, free]).press([0], [1, 0, 0]) == [1]
  expect Panel.new(2, 1, [half, half, half]) fails :costs_too_large
  expect Panel.new(5, 1, [half]) fails :costs_too_large
}

test "readings and presses have to suit the panel" {
  panel = Panel.new(3, 2, [Switch.advancing([0])])
  expect panel.press([0], [0]) fails :wrong_size(WrongSize { input: :start, size: 1, expected: 2 })
  expect panel.press([0, 0], []) fails :wrong_size(WrongSize {
    input: :presses,
    size: 0,
    expected: 1,
  })

  expect panel.press([0, 3], [0]) fails :out_of_range(OutOfRange {
    input: :start,
    index: 1,
    value: 3,
  })

  expect panel.press([0, 0], [-1]) fails :out_of_range(OutOfRange {
    input: :presses,
    index: 0,
    value: -1,
  })
}

fn refusal_of_panel(states: Int, switches: [Switch], indicators: Int = 1) -> Text {
  _ = Panel.new(states, indicators, switches) catch e { return "{e}" }
  "accepted"
}

test "each refusal of a description says what's wrong" {
  plain = Switch.advancing([0])
  expect refusal_of_panel(1, []) == "an indicator needs at least 2 states, and can't have 1"
  expect refusal_of_panel(1 << 31, []) == "2147483648 states is more than the limit of 2147483647"
  expect refusal_of_panel(2, [], indicators: -1) == "a panel can't have -1 indicators"
  expect refusal_of_panel(2, [Switch.advancing([7])])
    == "switch 0 affects indicator 7, which doesn't exist"
  expect refusal_of_panel(2, [plain, Switch.advancing([0], cost: -5)])
    == "switch 1 has a negative cost"
  expect refusal_of_panel(2, [plain, Switch.advancing([0], cost: Int.max_value())])
    == "the costs are so large that an answer's total might not fit in an Int"
}

fn refusal_of_solve(
  panel: Panel,
  start: [Int],
  target: [Int],
  max_steps: Int = 0,
  budget: Int = 0,
) -> Text {
  _ = panel.solve(start, target, max_steps, budget) catch e { return "{e}" }
  "accepted"
}

fn refusal_of_press(panel: Panel, start: [Int], presses: [Int]) -> Text {
  _ = panel.press(start, presses) catch e { return "{e}" }
  "accepted"
}

test "each refusal of an argument says which it is, and what's wrong" {
  panel = Panel.new(3, 2, [Switch.advancing([0])])
  expect refusal_of_solve(panel, [0], [0, 0]) == "the size of start is 1, and should be 2"
  expect refusal_of_solve(panel, [0, 0], [0, 0, 0]) == "the size of target is 3, and should be 2"
  expect refusal_of_press(panel, [0, 0], []) == "the size of presses is 0, and should be 1"
  expect refusal_of_solve(panel, [-1, 0], [0, 0])
    == "start[0] is -1, which isn't one of that indicator's states"
  expect refusal_of_solve(panel, [0, 0], [0, 3])
    == "target[1] is 3, which isn't one of that indicator's states"
  expect refusal_of_press(panel, [0, 0], [4])
    == "presses[0] is 4, and has to be from 0 to the panel's cycle less one"
  expect refusal_of_solve(panel, [0, 0], [0, 0], -1) == "max_steps is -1, and can't be negative"
  expect refusal_of_solve(panel, [0, 0], [0, 0], budget: -2)
    == "budget is -2, and can't be negative"
}

test "a negative number of indicators or steps is refused" {
  number = each(-1, Int.min_value())
  expect Panel.new(2, number, []) fails :bad_indicator_count(number)
  panel = Panel.new(2, 1, [Switch.advancing([0])])
  expect panel.solve([0], [1], number) fails :negative_max_steps(number)
}

expect Panel.new(2, Int.max_value(), []) fails :bad_indicator_count(Int.max_value())

test "a list of states is refused for its own reason" {
  expect Panel.mixed([], []) fails :no_states
  expect Panel.mixed([4, 1], []) fails :too_few_states(1)
  expect Panel.mixed([46_341, 46_342, Int.min_value()], []) fails :too_few_states(Int.min_value())
  expect Panel.mixed([2, Int.max_value()], []) fails :too_many_states(Int.max_value())
  expect Panel.mixed([46_341, 46_342], []) fails :cycle_too_long
  expect Panel.mixed([2_147_483_647, 2_147_483_646, 2_147_483_645], []) fails :cycle_too_long
  expect "{PanelError.no_states}" == "the list of states is empty"
  expect "{PanelError.cycle_too_long}"
    == "the states' least common multiple is more than the limit of 2147483647"
}

test "a list of states is refused for its first bad number" {
  expect Panel.mixed([1 << 31, 1], []) fails :too_many_states(2_147_483_648)
  expect Panel.mixed([1, 1 << 31], []) fails :too_few_states(1)
}

test "the cycle is the one number of states, or the list's least common multiple" {
  expect Panel.new(10, 0, []).cycle() == 10
  expect Panel.mixed([4, 6, 4, 2], []).cycle() == 12
  expect Panel.mixed([46_340, 46_341], []).cycle() == 2_147_441_940
  expect Panel.mixed([toggles.max_states; 3], []).cycle() == toggles.max_states
}

test "a mixed panel's switches are checked too, and their costs go by the cycle" {
  most = Int.max_value() / 5
  expect Panel.mixed([2, 3], [Switch.advancing([0], most)]).periods() == [2]
  expect Panel.mixed([2, 3], [Switch.advancing([0], most + 1)]) fails :costs_too_large
  expect Panel.mixed([2, 3], [Switch.advancing([0], -1)]) fails :negative_cost(0)
  expect Panel.mixed([2, 3], [Switch.advancing([2])]) fails :unknown_indicator(_)
}

test "a panel with one number of states takes no memory for its indicators" {
  expect Panel.new(6, 1 << 50, [Switch.advancing([7, 1 << 49, 7, 1 << 49])]).periods() == [3]
}

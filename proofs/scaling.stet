// Why the scaled panel, on which everything wraps at the cycle, behaves as the caller's does.

part of toggles

// Whether the states' common multiples are just the multiples of the cycle.
spec fn spans_common_multiples(cycle: Int, states: [Int]) -> Bool {
  every number: Int {
    is_common_multiple(number, states) == vanishes(number, cycle)
  }
}

proof fn cycle_grows(states: [Int], done: Size, cycle: Divisor, next: Modulus) {
  require done < states.size, states[done] == next, spans_common_multiples(cycle, states[..done])

  spec longer = cycle * modular.order(cycle % next, next)
  claim spans_common_multiples(longer, states[..done + 1])
  claim every number in 1..longer { not is_common_multiple(number, states) }

  prove every number: Int {
    is_common_multiple(number, states[..done + 1]) == vanishes(number, longer)
  } by {
    modular.order_of_steps(number, cycle, 1, next)
  }
}

spec fn Indicators.scales(self, indicator: Int, number: Int, scaled: Int) -> Bool {
  0 <= indicator < @count and vanishes(number * @scale_of(indicator) - scaled, @cycle)
}

spec fn Indicators.scales_all(self, numbers: [Int], scaled: [Int]) -> Bool {
  numbers.size == @count
    and scaled.size == @count
    and are_below(scaled, @cycle)
    and every i, number in numbers { @scales(i, number, scaled[i]) }
}

spec fn Indicators.scales_effects(self, effects: [Effect], column: [Term]) -> Bool {
  column.size == effects.size and every at, effect in effects {
    column[at].index == effect.indicator
      and @scales(effect.indicator, effect.steps, column[at].amount)
  }
}

spec fn Indicators.scales_panel(self, switches: [Switch], scaled: Matrix) -> Bool {
  scaled.modulus == @cycle
    and scaled.height == @count
    and scaled.columns.size == switches.size
    and every number, column in scaled.columns {
      @scales_effects(switches[number].effects, column)
        and period.is_period(entry(scaled.periods, number), column, @cycle)
    }
}

proof fn wrap_together(indicators: Indicators, i: Int, number: Int, scaled: Int) {
  require indicators.scales(i, number, scaled)
  claim vanishes(scaled, indicators.cycle) == vanishes(number, indicators.states_of(i))

  modular.vanish_together(number * indicators.scale_of(i), scaled, indicators.cycle)
}

proof fn steps_are_scaled(indicators: Indicators, effects: [Effect], column: [Term], i: Int) {
  require indicators.scales_effects(effects, column), 0 <= i < indicators.count
  claim indicators.scales(i, steps_on(effects, i), amount_at(column, i))

  last = effects.size - 1
  if last >= 0 {
    steps_are_scaled(indicators, effects[..last], column[..last], i)
  }
}

proof fn effect_is_scaled(panel: Panel, presses: [Int], i: Int, size: Int) {
  require 0 <= i < panel.indicators.count, 0 <= size <= panel.costs.size
  claim panel.indicators.scales(
    i,
    inner(presses, panel.row(i), size),
    inner(presses, panel.matrix.row(i), size),
  )

  if size > 0 {
    effect_is_scaled(panel, presses, i, size - 1)
    steps_are_scaled(
      panel.indicators,
      panel.switches[size - 1].effects,
      panel.matrix.columns[size - 1],
      i,
    )
  }
}

proof fn idle_together(panel: Panel, switch: Size, presses: Int) {
  require switch < panel.costs.size

  spec column = panel.matrix.columns[switch]
  claim panel.is_idle(switch, presses) == period.is_idle(column, presses, panel.cycle())

  prove every i in 0..panel.indicators.count {
    vanishes(presses * entry(panel.row(i), switch), panel.states_of(i))
      == vanishes(presses * amount_at(column, i), panel.cycle())
  } by {
    steps_are_scaled(panel.indicators, panel.switches[switch].effects, column, i)
    wrap_together(
      panel.indicators,
      i,
      presses * entry(panel.row(i), switch),
      presses * amount_at(column, i),
    )
  }
}

proof fn period_is_unscaled(panel: Panel, switch: Size) {
  require switch < panel.costs.size
  claim panel.is_period(switch, panel.matrix.periods[switch])

  (column, cycle) = (panel.matrix.columns[switch], panel.cycle())
  prove period.is_period(panel.matrix.periods[switch], column, cycle)
  prove every presses: Int {
    panel.is_idle(switch, presses) == period.is_idle(column, presses, cycle)
  } by {
    idle_together(panel, switch, presses)
  }
}

proof fn reading_is_unscaled(indicators: Indicators, i: Int, number: Int, scaled: Residue) {
  require indicators.scales(i, number, scaled), scaled < indicators.cycle

  spec reading = scaled / indicators.scale_of(i)
  claim 0 <= reading < indicators.states_of(i)
    and vanishes(number - reading, indicators.states_of(i))

  scale = indicators.scale_of(i)
  modular.vanishes_by_divisor(number * scale - scaled, indicators.cycle, scale)
  wrap_together(indicators, i, number - reading, 0)
}

proof fn readings_are_unscaled(
  panel: Panel,
  start: [Int],
  scaled_start: [Int],
  presses: [Int],
  scaled_readings: [Residue],
  readings: [Int],
) {
  spec indicators = panel.indicators

  require indicators.scales_all(start, scaled_start),
    scaled_readings.size == scaled_start.size,
    readings.size == scaled_readings.size,
    are_below(scaled_readings, indicators.cycle)
  require every i in 0..scaled_readings.size {
    vanishes(
      scaled_start[i] + panel.matrix.effect(presses, i) - scaled_readings[i],
      indicators.cycle,
    )
  }

  require every i, reading in readings { reading == scaled_readings[i] / indicators.scale_of(i) }

  claim panel.accepts(readings) and panel.leads_to(start, presses, readings)

  prove every i, reading in readings {
    0 <= reading < panel.states_of(i)
      and vanishes(
        start[i] + inner(presses, panel.row(i), panel.costs.size) - reading,
        panel.states_of(i),
      )
  } by {
    effect_is_scaled(panel, presses, i, panel.costs.size)
    reading_is_unscaled(
      indicators,
      i,
      start[i] + inner(presses, panel.row(i), panel.costs.size),
      scaled_readings[i],
    )
  }
}

proof fn reach_together(
  panel: Panel,
  start: [Int],
  scaled_start: [Int],
  target: [Int],
  scaled_target: [Int],
  presses: [Int],
) {
  require panel.indicators.scales_all(start, scaled_start),
    panel.indicators.scales_all(target, scaled_target)
  claim panel.reaches(start, presses, target)
    == panel.matrix.reaches(scaled_start, presses, scaled_target)

  prove every i in 0..panel.indicators.count {
    vanishes(
      entry(start, i) + inner(presses, panel.row(i), panel.costs.size) - entry(target, i),
      panel.states_of(i),
    )
      == vanishes(
        entry(scaled_start, i) + panel.matrix.effect(presses, i) - entry(scaled_target, i),
        panel.matrix.modulus,
      )
  } by {
    effect_is_scaled(panel, presses, i, panel.costs.size)
    prove panel.indicators.scales(i, start[i], scaled_start[i])
      and panel.indicators.scales(i, target[i], scaled_target[i])
    wrap_together(
      panel.indicators,
      i,
      start[i] + inner(presses, panel.row(i), panel.costs.size) - target[i],
      scaled_start[i] + panel.matrix.effect(presses, i) - scaled_target[i],
    )
  }
}

// A weighted sum is the same whether it's the weights that are scaled, or the steps or readings.
proof fn steps_weigh_the_same(
  indicators: Indicators,
  effects: [Effect],
  column: [Term],
  solver_weights: [Int],
  weights: [Int],
) {
  require indicators.scales_effects(effects, column), indicators.scales_all(solver_weights, weights)
  claim vanishes(
    weighted_steps(effects, weights) - matrix.dot(column, solver_weights),
    indicators.cycle,
  )

  last = effects.size - 1
  if last >= 0 {
    steps_weigh_the_same(indicators, effects[..last], column[..last], solver_weights, weights)
    i = effects[last].indicator
    scale_moves_over(
      indicators,
      i,
      effects[last].steps,
      column[last].amount,
      solver_weights[i],
      weights[i],
    )
  }
}

proof fn readings_weigh_the_same(
  indicators: Indicators,
  readings: [Int],
  scaled: [Int],
  solver_weights: [Int],
  weights: [Int],
  size: Int,
) {
  require indicators.scales_all(readings, scaled),
    indicators.scales_all(solver_weights, weights),
    size <= indicators.count
  claim vanishes(
    inner(readings, weights, size) - inner(scaled, solver_weights, size),
    indicators.cycle,
  )

  last = size - 1
  if last >= 0 {
    readings_weigh_the_same(indicators, readings, scaled, solver_weights, weights, last)
    scale_moves_over(
      indicators,
      last,
      readings[last],
      scaled[last],
      solver_weights[last],
      weights[last],
    )
  }
}

proof fn scale_moves_over(
  indicators: Indicators,
  i: Int,
  a: Int,
  scaled_a: Int,
  b: Int,
  scaled_b: Int,
) {
  require indicators.scales(i, a, scaled_a), indicators.scales(i, b, scaled_b)
  claim vanishes(a * scaled_b - scaled_a * b, indicators.cycle)
}

// The solver's weights rule out the caller's target once they're scaled.
proof fn weights_are_scaled(
  panel: Panel,
  start: [Int],
  scaled_start: [Residue],
  target: [Int],
  scaled_target: [Residue],
  solver_weights: [Residue],
  weights: [Residue],
) {
  spec (indicators, cycle, size) = (panel.indicators, panel.cycle(), panel.indicators.count)

  require indicators.scales_all(start, scaled_start),
    indicators.scales_all(target, scaled_target),
    indicators.scales_all(solver_weights, weights)
  require equations.rules_out(panel.matrix, solver_weights, scaled_start, scaled_target)

  claim panel.rules_out(weights, start, target)
  claim every presses: List<Int> { not panel.reaches(start, presses, target) } by {
    reach_together(panel, start, scaled_start, target, scaled_target, presses)
    if panel.matrix.reaches(scaled_start, presses, scaled_target) {
      matrix.conserved_sum_is_kept(
        panel.matrix, scaled_start, presses, scaled_target, solver_weights,
      )
    }
  }

  readings_weigh_the_same(indicators, start, scaled_start, solver_weights, weights, size)
  readings_weigh_the_same(indicators, target, scaled_target, solver_weights, weights, size)
  modular.vanish_together(
    inner(start, weights, size) - inner(target, weights, size),
    inner(scaled_start, solver_weights, size) - inner(scaled_target, solver_weights, size),
    cycle,
  )
  prove inner(start, weights, size) % cycle != inner(target, weights, size) % cycle
  prove every i, weight in weights { vanishes(weight * panel.states_of(i), cycle) } by {
    wrap_together(
      indicators,
      i,
      solver_weights[i] * indicators.states_of(i),
      weight * indicators.states_of(i),
    )
  }

  prove every number, switch in panel.switches {
    vanishes(weighted_steps(switch.effects, weights), cycle)
  } by {
    steps_weigh_the_same(
      indicators,
      switch.effects,
      panel.matrix.columns[number],
      solver_weights,
      weights,
    )
  }
}

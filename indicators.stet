// How many states each indicator has.
//
// The solver has one modulus for them all, which is the cycle. So each indicator is *scaled* to fit
// it: in a cycle of 12, one step of a dial of 4 counts as 3.

part of toggles

type Indicators {
  count: Size,
  cycle: Modulus,
  states: List<Modulus>?,  // This is none if each has as many states as the cycle.
}
  claim if @states is some(states) { states.size == @count and is_common_multiple(@cycle, states) }

fn Indicators.uniform(states: Int, count: Int) -> Indicators fails PanelError {
  cycle = checked_states(states)
  size = Size.of(count) else fail :bad_indicator_count(count)
  Indicators { count: size, cycle, states: none }
}

fn Indicators.mixed(numbers: [Int]) -> Indicators fails PanelError {
  states = numbers.map(number => checked_states(number))
  var cycle = states.first() else fail :no_states
  for each in states {
    cycle = Modulus.of(cycle * modular.order(cycle % each, each)) else fail :cycle_too_long
  }

  Indicators { count: states.size, cycle, states }
}

fn checked_states(states: Int) -> Modulus fails PanelError {
  if states > max_states { fail :too_many_states(states) }
  if states < 2 { fail :too_few_states(states) }
  states
}

fn Indicators.states_of(self, indicator: Size) -> Modulus {
  if @states is some(states) { states[indicator] } else { @cycle }
}

fn Indicators.scale_of(self, indicator: Size) -> Divisor {
  if @states is some(states) { @cycle / states[indicator] } else { 1 }
}

// Multiplies a number by an indicator's scale, and wraps it around at the cycle.
fn Indicators.scaled(self, indicator: Size, number: Int) -> Residue {
  number.floor_mod(@states_of(indicator)) * @scale_of(indicator)
}

// This turns the caller's readings into the solver's, and the solver's weights into the caller's.
fn Indicators.all_scaled(self, numbers: [Residue]) -> List<Residue> {
  List.filled_by(numbers.size, indicator => @scaled(indicator, numbers[indicator]))
}

fn Indicators.all_unscaled(self, readings: [Residue]) -> List<Int> {
  List.filled_by(readings.size, indicator => readings[indicator] / @scale_of(indicator))
}

fn Indicators.column_of(self, effects: [Effect]) -> List<Term> {
  effects.map(effect => Term {
    index: effect.indicator,
    amount: @scaled(effect.indicator, effect.steps),
  })
}

// The claims are written in terms of these definitions, which are never compiled.

spec fn is_common_multiple(number: Int, states: [Int]) -> Bool {
  every each in states { vanishes(number, each) }
}

// Whether this is the least common multiple of the states.
pub spec fn is_cycle(cycle: Int, states: [Int]) -> Bool {
  cycle > 0
    and is_common_multiple(cycle, states)
    and every smaller in 1..cycle { not is_common_multiple(smaller, states) }
}

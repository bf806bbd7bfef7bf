// How many states each indicator has.
//
// The solver has one modulus for them all, which is the cycle. So each indicator is *scaled* to fit
// it: in a cycle of 12, one step of a dial of 4 counts as 3.

part of toggles

type Indicators {
  count: Size,
  cycle: Modulus,
  states: List<Modulus>?,  // This is none if each has as many states as the cycle.
}
  claim if @states is some(states) { states.size == @count and is_common_multiple(@cycle, states) }

fn Indicators.uniform(states: Int, count: Int) -> Indicators fails PanelError {
  claim succeeds == is_description(states, count, [])
  claim if succeeds {
    result.cycle == states and result.count == count and result.states is none
  }

  claim if fails error {
    error != :costs_too_large and is_fault_of_description(error, states, count, [])
  }

  cycle = checked_states(states)
  size = Size.of(count) else fail :bad_indicator_count(count)
  Indicators { count: size, cycle, states: none }
}

fn Indicators.mixed(numbers: [Int]) -> Indicators fails PanelError {
  claim if succeeds {
    numbers.size > 0
      and is_cycle(result.cycle, numbers)
      and result.states is some(states)
      and states == numbers
  }

  claim if fails error { is_fault_of_states(error, numbers) }
  claim never panics
  claim terminates

  states = numbers.map(number => checked_states(number))
  if states.is_empty() { fail :no_states }
  var cycle: Divisor = 1
  for done, each in states {
    // The cycle is the least common multiple of the states so far.
    invariant spans_common_multiples(cycle, numbers[..done])

    longer = cycle * modular.order(cycle % each, each)
    proof cycle_grows(numbers, done, cycle, each)
    cycle = Divisor.of(longer) else fail :cycle_too_long
  }

  Indicators { count: states.size, cycle, states }
}

fn checked_states(states: Int) -> Modulus fails PanelError {
  if states > max_states { fail :too_many_states(states) }
  if states < 2 { fail :too_few_states(states) }
  states
}

fn Indicators.states_of(self, indicator: Size) -> Modulus {
  require indicator < @count

  if @states is some(states) { states[indicator] } else { @cycle }
}

fn Indicators.scale_of(self, indicator: Size) -> Divisor {
  require indicator < @count
  claim result * @states_of(indicator) == @cycle
  claim never panics

  if @states is some(states) { @cycle / states[indicator] } else { 1 }
}

// Multiplies a number by an indicator's scale, and wraps it around at the cycle.
fn Indicators.scaled(self, indicator: Size, number: Int) -> Residue {
  proved require indicator < @count
  claim @scales(indicator, number, result) and result < @cycle
  claim never panics

  wrapped = number.floor_mod(@states_of(indicator))
  wrapped * @scale_of(indicator)
}

// This turns the caller's readings into the solver's, and the solver's weights into the caller's.
fn Indicators.all_scaled(self, numbers: [Int]) -> List<Residue> {
  proved require numbers.size == @count
  claim @scales_all(numbers, result)
  claim never panics

  List.filled_by(numbers.size, indicator => @scaled(indicator, numbers[indicator]))
}

fn Indicators.all_unscaled(self, readings: [Residue]) -> List<Int> {
  proved require readings.size == @count
  claim result.size == @count
    and every i, reading in result { reading == readings[i] / @scale_of(i) }
  claim never panics

  List.filled_by(readings.size, indicator => readings[indicator] / @scale_of(indicator))
}

fn Indicators.column_of(self, effects: [Effect]) -> List<Term> {
  proved require every effect in effects { 0 <= effect.indicator < @count }
  claim @scales_effects(effects, result) and matrix.fits(result, @count, @cycle)
  claim never panics

  effects.map(effect => Term {
    index: effect.indicator,
    amount: @scaled(effect.indicator, effect.steps),
  })
}

// The claims are written in terms of these definitions, which are never compiled.

spec fn is_common_multiple(number: Int, states: [Int]) -> Bool {
  every each in states { vanishes(number, each) }
}

// Whether this is the least common multiple of the states.
pub spec fn is_cycle(cycle: Int, states: [Int]) -> Bool {
  cycle > 0
    and is_common_multiple(cycle, states)
    and every smaller in 1..cycle { not is_common_multiple(smaller, states) }
}

// Whether what a refusal says is true of this list.
spec fn is_fault_of_states(error: PanelError, states: [Int]) -> Bool {
  match error {
    :no_states => states.size == 0
    :too_few_states(number) => states.has(number) and number < 2
    :too_many_states(number) => states.has(number) and number > max_states
    :cycle_too_long => every number in 1..max_states + 1 { not is_common_multiple(number, states) }
    else => false
  }
}

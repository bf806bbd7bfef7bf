// Describing a panel, and pressing its switches.

part of toggles

// The most states that an indicator can have, and the longest cycle, which is 2^31 - 1.
pub const max_states = modular.max_modulus

// One press advances this indicator by `steps`. A negative number turns it backward.
pub data Effect { indicator: Int, steps: Int = 1 }

// The cost is paid for each press. Effects on the same indicator add up.
pub data Switch { effects: List<Effect>, cost: Int = 1 }

// Returns a switch that advances each of these indicators by one step.
pub fn Switch.advancing(indicators: [Int], cost: Int = 1) -> Switch {
  claim result.cost == cost and result.effects.size == indicators.size
  claim every at, effect in result.effects {
    effect.indicator == indicators[at] and effect.steps == 1
  }

  Switch { effects: indicators.map(indicator => Effect { indicator }), cost }
}

// Some switches, and the indicators that they affect. Each indicator counts up from 0, and wraps
// around to 0 at its number of states.
pub type Panel {
  indicators: Indicators,
  matrix: Matrix,
  costs: List<Int>,
  switches: ProofOnly<List<Switch>>,
}
  claim @matrix.is_valid() and search.are_costs(@matrix, @costs)
  claim @costs == @switches.map(switch => switch.cost)
    and @indicators.scales_panel(@switches, @matrix)

// Why a description isn't a panel.
pub type PanelError =
  | too_few_states(Int)
  | too_many_states(Int)
  | bad_indicator_count(Int)
  | unknown_indicator(UnknownIndicator)
  | negative_cost(Size)  // This holds the switch's number.
  | costs_too_large
  | no_states
  | cycle_too_long

pub data UnknownIndicator { switch: Size, indicator: Int }

PanelError is Shown {
  fn text(self) -> Text {
    match self {
      :too_few_states(states) => "an indicator needs at least 2 states, and can't have {states}"
      :too_many_states(states) => "{states} states is more than the limit of {max_states}"
      :bad_indicator_count(count) => "a panel can't have {count} indicators"
      :unknown_indicator(unknown) =>
        "switch {unknown.switch} affects indicator {unknown.indicator}, which doesn't exist"
      :negative_cost(switch) => "switch {switch} has a negative cost"
      :costs_too_large => "the costs are so large that an answer's total might not fit in an Int"
      :no_states => "the list of states is empty"
      :cycle_too_long => "the states' least common multiple is more than the limit of {max_states}"
    }
  }
}

// Names an argument that has a number for each indicator, or for each switch.
pub type Input = start | target | presses

// Why an argument of `solve` or `press` is refused.
pub type InputError =
  | wrong_size(WrongSize)
  | out_of_range(OutOfRange)
  | negative_max_steps(Int)
  | negative_budget(Int)

pub data WrongSize { input: Input, size: Size, expected: Size }
pub data OutOfRange { input: Input, index: Size, value: Int }

InputError is Shown {
  fn text(self) -> Text {
    match self {
      :wrong_size(wrong) =>
        "the size of {wrong.input.name} is {wrong.size}, and should be {wrong.expected}"
      :out_of_range(bad) if bad.input == :presses =>
        "presses[{bad.index}] is {bad.value}, and has to be from 0 to the panel's cycle less one"
      :out_of_range(bad) =>
        "{bad.input.name}[{bad.index}] is {bad.value}, which isn't one of that indicator's states"
      :negative_max_steps(steps) => "max_steps is {steps}, and can't be negative"
      :negative_budget(budget) => "budget is {budget}, and can't be negative"
    }
  }
}

// Describes a panel whose indicators all have the same number of states, from 2 to `max_states`.
// `indicators` has to be a size, each effect has to name one of the indicators, and no cost can be
// negative. The cost of pressing every switch `states - 1` times has to fit in an Int.
pub fn Panel.new(states: Int, indicators: Int, switches: [Switch]) -> Panel fails PanelError {
  claim succeeds == is_description(states, indicators, switches)
  claim if succeeds { result.is_described_by(states, indicators, switches) }
  claim if fails error { is_fault_of_description(error, states, indicators, switches) }
  claim never panics
  claim terminates

  Panel.wired(Indicators.uniform(states, indicators), switches)
}

// Describes a panel with a number of states for each indicator. The list can't be empty, and its
// least common multiple takes the place of `states` in the rules of `Panel.new`.
pub fn Panel.mixed(states: [Int], switches: [Switch]) -> Panel fails PanelError {
  claim succeeds == is_mixed_description(states, switches)
  claim if succeeds { result.is_described_by_mixed(states, switches) }
  claim if fails error { is_fault_of_mixed(error, states, switches) }
  claim never panics
  claim terminates

  indicators = Indicators.mixed(states)
  prove every cycle: Int {
    if is_cycle(cycle, states) { cycle == indicators.cycle }
  }

  Panel.wired(indicators, switches)
}

fn Panel.wired(take indicators: Indicators, switches: [Switch]) -> Panel fails PanelError {
  claim succeeds == is_description(old indicators.cycle, old indicators.count, switches)
  claim if succeeds {
    result.indicators == old indicators and result.switches == switches
  }

  claim if fails error {
    is_fault_of_description(error, old indicators.cycle, old indicators.count, switches)
  }

  claim never panics
  claim terminates

  (cycle, count) = (indicators.cycle, indicators.count)
  var columns = List<List<Term>>(), costs = List<Int>(), dearest = 0
  for number, switch in switches {
    invariant dearest == (cycle - 1) * switches[..number].sum(each => each.cost)
    invariant every each in switches[..number] { each.suits(count) }
    invariant columns.size == number and every at, column in columns {
      indicators.scales_effects(switches[at].effects, column) and matrix.fits(column, count, cycle)
    }

    if switch.effects.first_where(effect => not (0 <= effect.indicator < count)) is some(bad) {
      fail :unknown_indicator(UnknownIndicator { switch: number, indicator: bad.indicator })
    }

    if switch.cost < 0 { fail :negative_cost(number) }
    prove switches[..number].sum(each => each.cost) + switch.cost
      <= switches.sum(each => max(each.cost, 0))
    most = switch.cost.checked_mul(cycle - 1) else fail :costs_too_large
    dearest = dearest.checked_add(most) else fail :costs_too_large
    columns.push(indicators.column_of(switch.effects))
    costs.push(switch.cost)
  }

  Panel {
    indicators,
    matrix: Matrix.new(cycle, count, columns),
    costs,
    switches: proof_only(switches),
  }
}

// Returns the panel's one number of states, or the least common multiple of its list.
pub fn Panel.cycle(self) -> Int { @indicators.cycle }

// Returns each switch's period. That's the fewest presses, one or more, that leave every reading as
// it was, except that a switch which changes nothing has the cycle as its period.
pub fn Panel.periods(self) -> List<Int> {
  claim result.size == @costs.size and result == @matrix.periods
  claim every switch, period in result { @is_period(switch, period) } by {
    period_is_unscaled(self, switch)
  }

  claim never panics

  copy @matrix.periods
}

// Returns the readings after each switch has been pressed as often as `presses` says, which is from
// 0 to `cycle - 1` times, whatever its period. The order of the presses makes no difference.
pub fn Panel.press(self, start: [Int], presses: [Int]) -> List<Int> fails InputError {
  claim succeeds
    == (@accepts(start) and presses.size == @costs.size and are_below(presses, @cycle()))
  claim if succeeds { @accepts(result) and @leads_to(start, presses, result) }
  claim if fails error {
    @is_fault_of(error, :start, start, @indicators.count)
      or @is_fault_of(error, :presses, presses, @costs.size)
  }

  claim never panics
  claim terminates

  @check_readings(:start, start)
  @readings_after(start, @checked_presses(presses))
}

fn Panel.readings_after(self, start: [Int], presses: [Residue]) -> List<Int> {
  proved require start.size == @indicators.count, presses.size == @costs.size
  claim @accepts(result) and @leads_to(start, presses, result)
  claim never panics

  scaled_start = @indicators.all_scaled(start)
  scaled_readings = @matrix.apply(scaled_start, presses)
  readings = @indicators.all_unscaled(scaled_readings)
  proof readings_are_unscaled(self, start, scaled_start, presses, scaled_readings, readings)
  readings
}

fn Panel.check_readings(self, input: Input, readings: [Int]) fails InputError {
  proved require input is :start | :target
  claim succeeds == @accepts(readings)
  claim if fails error { @is_fault_of(error, input, readings, @indicators.count) }

  check_size(input, readings.size, expected: @indicators.count)
  for index, value in readings {
    check_range(input, index, value, @indicators.states_of(index))
  }
}

fn Panel.checked_presses(self, presses: [Int]) -> List<Residue> fails InputError {
  claim succeeds == (presses.size == @costs.size and are_below(presses, @cycle()))
  claim if succeeds { result == presses }
  claim if fails error { @is_fault_of(error, :presses, presses, @costs.size) }

  check_size(:presses, presses.size, expected: @costs.size)
  for index, value in presses { check_range(:presses, index, value, @cycle()) }
  presses.map(count => Residue(count))
}

fn check_size(input: Input, size: Size, expected: Size) fails InputError {
  if size != expected { fail :wrong_size(WrongSize { input, size, expected }) }
}

fn check_range(input: Input, index: Size, value: Int, limit: Int) fails InputError {
  if not (0 <= value < limit) { fail :out_of_range(OutOfRange { input, index, value }) }
}

// The claims are written in terms of these definitions, which are never compiled.

spec fn Switch.suits(self, indicators: Int) -> Bool {
  @cost >= 0 and every effect in @effects { 0 <= effect.indicator < indicators }
}

pub spec fn is_description(states: Int, indicators: Int, switches: [Switch]) -> Bool {
  2 <= states <= max_states
    and 0 <= indicators <= Size.largest()
    and (every switch in switches { switch.suits(indicators) })
    and (states - 1) * switches.sum(switch => switch.cost) <= Int.max_value()
}

// Whether what a refusal says is true of this description.
pub spec fn is_fault_of_description(
  error: PanelError,
  states: Int,
  indicators: Int,
  switches: [Switch],
) -> Bool {
  match error {
    :too_few_states(number) => number == states and states < 2
    :too_many_states(number) => number == states and states > max_states
    :bad_indicator_count(count) => count == indicators and not (0 <= count <= Size.largest())
    :unknown_indicator(unknown) => unknown.switch < switches.size
      and not (0 <= unknown.indicator < indicators)
      and any effect in switches[unknown.switch].effects { effect.indicator == unknown.indicator }
    :negative_cost(switch) => switch < switches.size and switches[switch].cost < 0
    :costs_too_large => (states - 1) * switches.sum(switch => max(switch.cost, 0)) > Int.max_value()
    :no_states | :cycle_too_long => false
  }
}

pub spec fn is_mixed_description(states: [Int], switches: [Switch]) -> Bool {
  states.size > 0 and (every each in states { 2 <= each <= max_states }) and any cycle: Int {
    is_cycle(cycle, states) and is_description(cycle, states.size, switches)
  }
}

pub spec fn is_fault_of_mixed(error: PanelError, states: [Int], switches: [Switch]) -> Bool {
  is_fault_of_states(error, states) or any cycle: Int {
    is_cycle(cycle, states) and is_fault_of_description(error, cycle, states.size, switches)
  }
}

// Whether what a refusal says is true of this argument, which should have `size` numbers.
pub spec fn Panel.is_fault_of(
  self,
  error: InputError,
  input: Input,
  values: [Int],
  size: Int,
) -> Bool {
  match error {
    :wrong_size(wrong) => wrong.input == input
      and wrong.size == values.size
      and wrong.expected == size
      and values.size != size
    :out_of_range(bad) => bad.input == input
      and values.size == size
      and bad.index < values.size
      and bad.value == values[bad.index]
      and not (0 <= bad.value < if input == :presses { @cycle() } else { @states_of(bad.index) })
    :negative_max_steps(_) | :negative_budget(_) => false
  }
}

spec fn steps_on(effects: [Effect], indicator: Int) -> Int {
  effects.sum(effect => if effect.indicator == indicator { effect.steps } else { 0 })
}

// Whether the panel has just the indicators and the switches that were described.
pub spec fn Panel.is_described_by(self, states: Int, indicators: Int, switches: [Switch]) -> Bool {
  @cycle() == states
    and @indicators.count == indicators
    and @switches == switches
    and every i in 0..indicators { @states_of(i) == states }
}

pub spec fn Panel.is_described_by_mixed(self, states: [Int], switches: [Switch]) -> Bool {
  is_cycle(@cycle(), states)
    and @indicators.count == states.size
    and @switches == switches
    and every i, each in states { @states_of(i) == each }
}

pub spec fn Panel.states_of(self, indicator: Int) -> Int {
  if @indicators.states is some(states) { entry(states, indicator) } else { @cycle() }
}

// Whether there's a reading for each indicator, and each is one of that indicator's states.
pub spec fn Panel.accepts(self, readings: [Int]) -> Bool {
  readings.size == @indicators.count
    and every i, reading in readings { 0 <= reading < @states_of(i) }
}

// How far one press of each switch advances this indicator, as the caller described it.
spec fn Panel.row(self, indicator: Int) -> [Int] {
  @switches.map(switch => steps_on(switch.effects, indicator))
}

// Whether this many presses of a switch leave every reading as it was.
spec fn Panel.is_idle(self, switch: Int, presses: Int) -> Bool {
  every i in 0..@indicators.count { vanishes(presses * entry(@row(i), switch), @states_of(i)) }
}

pub spec fn Panel.is_period(self, switch: Int, period: Int) -> Bool {
  if @is_idle(switch, 1) { return period == @cycle() }
  period > 0
    and @is_idle(switch, period)
    and every fewer in 1..period { not @is_idle(switch, fewer) }
}

// Whether these presses turn the start into the target, as each indicator wraps at its own number.
pub spec fn Panel.leads_to(self, start: [Int], presses: [Int], target: [Int]) -> Bool {
  every i in 0..@indicators.count {
    vanishes(
      entry(start, i) + inner(presses, @row(i), @costs.size) - entry(target, i),
      @states_of(i),
    )
  }
}

// Whether they're a solution, which also presses each switch fewer times than its period.
pub spec fn Panel.reaches(self, start: [Int], presses: [Int], target: [Int]) -> Bool {
  @matrix.allows(presses) and @leads_to(start, presses, target)
}

pub spec fn Panel.cost_of(self, presses: [Int]) -> Int { inner(presses, @costs, @costs.size) }

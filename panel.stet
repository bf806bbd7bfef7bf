// Describing a panel, and pressing its switches.

part of toggles

// The most states that an indicator can have, which is 2^31 - 1.
pub const max_states = modular.max_modulus

// One press advances this indicator by `steps`. A negative number turns it backward.
pub data Effect { indicator: Int, steps: Int = 1 }

// The cost is paid for each press. Effects on the same indicator add up.
pub data Switch { effects: List<Effect>, cost: Int = 1 }

// Returns a switch that advances each of these indicators by one step.
pub fn Switch.advancing(indicators: [Int], cost: Int = 1) -> Switch {
  claim result.cost == cost and result.effects.size == indicators.size
  claim every at, effect in result.effects {
    effect.indicator == indicators[at] and effect.steps == 1
  }

  Switch { effects: indicators.map(indicator => Effect { indicator }), cost }
}

// Some switches, and the indicators that they affect. Each indicator shows a reading from 0 to
// `states - 1`, and then wraps around to 0.
pub type Panel { matrix: Matrix, costs: List<Int> }
  claim @matrix.is_valid() and search.are_costs(@matrix, @costs)

// Why a description isn't a panel.
pub type PanelError =
  | too_few_states(Int)
  | too_many_states(Int)
  | bad_indicator_count(Int)
  | unknown_indicator(UnknownIndicator)
  | negative_cost(Size)  // This holds the switch's number.
  | costs_too_large

pub data UnknownIndicator { switch: Size, indicator: Int }

PanelError is Shown {
  fn text(self) -> Text {
    match self {
      :too_few_states(states) => "an indicator needs at least 2 states, and can't have {states}"
      :too_many_states(states) => "{states} states is more than the limit of {max_states}"
      :bad_indicator_count(count) => "a panel can't have {count} indicators"
      :unknown_indicator(unknown) =>
        "switch {unknown.switch} affects indicator {unknown.indicator}, which doesn't exist"
      :negative_cost(switch) => "switch {switch} has a negative cost"
      :costs_too_large => "the costs are so large that an answer's total might not fit in an Int"
    }
  }
}

// Names an argument that has a number for each indicator, or for each switch.
pub type Input = start | target | presses

// Why an argument of `solve` or `press` is refused.
pub type InputError = wrong_size(WrongSize) | out_of_range(OutOfRange) | negative_max_steps(Int)

pub data WrongSize { input: Input, size: Size, expected: Size }
pub data OutOfRange { input: Input, index: Size, value: Int }

InputError is Shown {
  fn text(self) -> Text {
    match self {
      :wrong_size(wrong) =>
        "the size of {wrong.input.name} is {wrong.size}, and should be {wrong.expected}"
      :out_of_range(bad) =>
        "{bad.input.name}[{bad.index}] is {bad.value}, which isn't one of the panel's states"
      :negative_max_steps(steps) => "max_steps is {steps}, and can't be negative"
    }
  }
}

// Checks a description. `states` has to be in range, `indicators` has to be a size, each effect has
// to name one of the indicators, and no cost can be negative. The cost of pressing every switch
// `states - 1` times has to fit in an Int.
pub fn Panel.new(states: Int, indicators: Int, switches: [Switch]) -> Panel fails PanelError {
  claim succeeds == is_description(states, indicators, switches)
  claim if succeeds { result.is_described_by(states, indicators, switches) }
  claim if fails error { is_fault_of_description(error, states, indicators, switches) }
  claim never panics
  claim terminates

  if states > max_states { fail :too_many_states(states) }
  if states < 2 { fail :too_few_states(states) }
  height = Size.of(indicators) else fail :bad_indicator_count(indicators)

  var columns = List<List<Term>>(), costs = List<Int>(), dearest = 0
  for number, switch in switches {
    invariant dearest == (states - 1) * switches[..number].sum(each => each.cost)
    invariant every each in switches[..number] { each.suits(indicators) }

    if switch.effects.first_where(effect => not (0 <= effect.indicator < indicators)) is some(bad) {
      fail :unknown_indicator(UnknownIndicator { switch: number, indicator: bad.indicator })
    }

    if switch.cost < 0 { fail :negative_cost(number) }
    prove switches[..number].sum(each => each.cost) + switch.cost
      <= switches.sum(each => max(each.cost, 0))
    most = switch.cost.checked_mul(states - 1) else fail :costs_too_large
    dearest = dearest.checked_add(most) else fail :costs_too_large
    columns.push(column_of(switch.effects, states))
    costs.push(switch.cost)
  }

  Panel { matrix: Matrix.new(states, height, columns), costs }
}

fn column_of(effects: [Effect], states: Modulus) -> List<Term> {
  claim is_column_of(result, effects, states) and result.size == effects.size
  claim every at, term in result { term.index == effects[at].indicator and term.amount < states }

  var column = List<Term>()
  for at, effect in effects {
    invariant is_column_of(column, effects[..at], states)

    column.push(Term { index: effect.indicator, amount: effect.steps.floor_mod(states) })
  }

  column
}

// Returns the readings after each switch has been pressed as often as `presses` says, which is from
// 0 to `states - 1` times. The order of the presses makes no difference.
pub fn Panel.press(self, start: [Int], presses: [Int]) -> List<Int> fails InputError {
  claim succeeds
    == (@accepts(start) and presses.size == @costs.size and are_below(presses, @matrix.modulus))
  claim if succeeds { @accepts(result) and @reaches(start, presses, result) }
  claim if fails error {
    @is_fault_of(error, :start, start, @matrix.height)
      or @is_fault_of(error, :presses, presses, @costs.size)
  }

  claim never panics
  claim terminates

  readings = @residues(:start, start, @matrix.height)
  counts = @residues(:presses, presses, @costs.size)
  @matrix.apply(readings, counts)
}

fn Panel.residues(self, input: Input, values: [Int], size: Size) -> List<Residue> fails InputError {
  claim succeeds == (values.size == size and are_below(values, @matrix.modulus))
  claim if succeeds { result == values }
  claim if fails error { @is_fault_of(error, input, values, size) }

  if values.size != size {
    fail :wrong_size(WrongSize { input, size: values.size, expected: size })
  }

  if values.find_where(value => not (0 <= value < @matrix.modulus)) is some(index) {
    fail :out_of_range(OutOfRange { input, index, value: values[index] })
  }

  values.map(value => Residue(value))
}

// The claims are written in terms of these definitions, which are never compiled.

spec fn Switch.suits(self, indicators: Int) -> Bool {
  @cost >= 0 and every effect in @effects { 0 <= effect.indicator < indicators }
}

pub spec fn is_description(states: Int, indicators: Int, switches: [Switch]) -> Bool {
  2 <= states <= max_states
    and 0 <= indicators <= Size.largest()
    and (every switch in switches { switch.suits(indicators) })
    and (states - 1) * switches.sum(switch => switch.cost) <= Int.max_value()
}

// Whether what a refusal says is true of this description.
pub spec fn is_fault_of_description(
  error: PanelError,
  states: Int,
  indicators: Int,
  switches: [Switch],
) -> Bool {
  match error {
    :too_few_states(number) => number == states and states < 2
    :too_many_states(number) => number == states and states > max_states
    :bad_indicator_count(count) => count == indicators and not (0 <= count <= Size.largest())
    :unknown_indicator(unknown) => unknown.switch < switches.size
      and not (0 <= unknown.indicator < indicators)
      and any effect in switches[unknown.switch].effects { effect.indicator == unknown.indicator }
    :negative_cost(switch) => switch < switches.size and switches[switch].cost < 0
    :costs_too_large => (states - 1) * switches.sum(switch => max(switch.cost, 0)) > Int.max_value()
  }
}

// Whether what a refusal says is true of this argument, which should have `size` numbers.
pub spec fn Panel.is_fault_of(
  self,
  error: InputError,
  input: Input,
  values: [Int],
  size: Int,
) -> Bool {
  match error {
    :wrong_size(wrong) => wrong.input == input
      and wrong.size == values.size
      and wrong.expected == size
      and values.size != size
    :out_of_range(bad) => bad.input == input
      and bad.index < values.size
      and bad.value == values[bad.index]
      and not (0 <= bad.value < @matrix.modulus)
    :negative_max_steps(_) => false
  }
}

spec fn steps_on(effects: [Effect], indicator: Int) -> Int {
  effects.sum(effect => if effect.indicator == indicator { effect.steps } else { 0 })
}

spec fn is_column_of(column: [Term], effects: [Effect], states: Int) -> Bool {
  every indicator: Int {
    vanishes(steps_on(effects, indicator) - matrix.amount_at(column, indicator), states)
  }
}

// Whether each of the panel's switches costs and does what the description says.
pub spec fn Panel.is_described_by(self, states: Int, indicators: Int, switches: [Switch]) -> Bool {
  @matrix.modulus == states
    and @matrix.height == indicators
    and @costs == switches.map(switch => switch.cost)
    and every number, column in @matrix.columns {
      is_column_of(column, switches[number].effects, states)
    }
}

// Whether there's a reading for each indicator, and each is one of the states.
pub spec fn Panel.accepts(self, readings: [Int]) -> Bool {
  readings.size == @matrix.height and are_below(readings, @matrix.modulus)
}

// Whether these presses, of 0 to `states - 1` for each switch, turn the start into the target.
pub spec fn Panel.reaches(self, start: [Int], presses: [Int], target: [Int]) -> Bool {
  @matrix.reaches(start, presses, target)
}

pub spec fn Panel.cost_of(self, presses: [Int]) -> Int { inner(presses, @costs, @costs.size) }

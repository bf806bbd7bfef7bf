// Draws large panels of narrow switches with a few wide ones. Whatever they cost, and however
// they're numbered and listed, the wide ones mustn't make the elimination slow or large.

import random
import toggles { Switch }
import ./support/limits { Limit }
import ./support/workload { Order, Workload, pick }
import ./support/wiring { grid, line, singles }

const side = 100
const lamps = side * side

// Each takes under 0.2 s and 50 MB. A copy of one wide switch for each lamp would take 800 MB.
const limit = Limit { time: 2s, megabytes: 100 }

type Shape = lamps | dials | chain | board
type Pricing = equal | two_prices | rising | falling | random

fn Shape.switches(self) -> List<Switch> {
  match self {
    :lamps | :dials => singles(lamps, cost: 1)
    :chain => List.filled_by(lamps - 1, lamp => Switch.advancing([lamp, lamp + 1]))
    :board => grid(side)
  }
}

fn Pricing.cost(self, switch: Size, edit rng: random.Rng) -> Int {
  match self {
    :equal => 2
    :two_prices => 1 + rng.below(2)
    :rising => 2 + switch
    :falling => 2 + lamps - switch
    :random => rng.below(100)
  }
}

fn draw(shape: Shape, pricing: Pricing, edit rng: random.Rng) -> Workload {
  var switches = shape.switches()
  for number, edit switch in switches { switch.cost = pricing.cost(number, edit rng) }
  for _ in 0..rng.between(1, 8) {
    spacing = rng.between(1, 3)
    count = rng.between(lamps / 10, lamps / spacing)
    switches.push(line(rng.between(0, lamps - count * spacing), count, spacing, rng.below(3)))
  }

  states = List.filled_by(lamps, _ => if shape == :dials { rng.between(2, 4) } else { 2 })
  Workload.of_one_press("{shape.name}, {pricing.name}", states, switches)
}

fn main() {
  var rng = random.new(1)
  for shape in Shape.all {
    for pricing in Pricing.all {
      for numbering in Order.all {
        workload = draw(shape, pricing, edit rng).arranged(numbering, pick(Order.all, edit rng))
        workload.check(workload.solve_within(limit, max_steps: 0) is not :impossible(_))
      }
    }
  }
}

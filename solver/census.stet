// What the moves say about all the solutions at once: how many there are, and which switches they
// all press.

import big
import ./elimination { Move }
import ./matrix { Matrix }
import ./modular { Divisor, Residue }
import ./plan { Plan }

// Each move multiplies the number of solutions by the counts that it can bring its spare switch to.
pub fn solution_count(matrix: Matrix, plan: Plan) -> big.Nat {
  product(plan.levels.map(level => choices(matrix, level.move)))
}

fn choices(matrix: Matrix, move: Move) -> Divisor { matrix.periods[move.spare] / move.stride }

// Multiplies by halves, since taking one factor at a time would take quadratic time.
fn product(factors: [Divisor]) -> big.Nat {
  first = factors.first() else return big.Nat.from_u64(1)
  if factors.all(factor => factor == first) {
    return big.Nat.from_u64(u64(first)).pow(factors.size)
  }

  half = factors.size / 2
  product(factors[..half]).mul(product(factors[half..]))
}

// Starts from any solution. A switch can be left alone if its count is a multiple of its spacing.
pub fn needed_switches(matrix: Matrix, plan: Plan, presses: [Residue]) -> List<Int> {
  spacings = spacings_of(matrix, plan)
  List
    .filled_by(presses.size, switch => Int(switch))
    .filter(switch => presses[switch] % spacings[switch] != 0)
}

// Returns how far apart each switch's counts are, over all the solutions. That's the greatest
// common divisor of its period and what each move adds to it.
fn spacings_of(matrix: Matrix, plan: Plan) -> List<Divisor> {
  var spacings = matrix.periods.map(period => Divisor(period))
  for level in plan.levels {
    for term in level.move.presses {
      if spacings[term.index] == 1 { continue }
      spacings[term.index] = modular.gcd(term.amount, spacings[term.index]).divisor
    }
  }

  spacings
}

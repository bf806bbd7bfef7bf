// What the moves say about all the solutions at once: how many there are, and which switches they
// all press.

part proofs/census

import big
import ./basis { choices, is_basis, is_move, is_tidy, product_of }
import ./elimination { Move }
import ./matrix { Matrix, Term, amount_at, entry, term_is_alone }
import ./modular { Divisor, Residue, vanishes }
import ./plan { Plan }

// Each move multiplies the number of solutions by the counts that it can bring its spare switch to.
pub fn solution_count(matrix: Matrix, plan: Plan) -> big.Nat {
  proved require plan.suits(matrix)
  claim result.value() == product_of(plan.moves().map(move => choices(matrix, move)))
  claim plan.levels.size == 0 or result.value() > 1
  claim never panics except ["deep recursion"]

  factors = plan.levels.map(level => strides_per_period(matrix, level.move))
  prove factors == plan.moves().map(move => choices(matrix, move))
  proof product_exceeds_one(factors)
  product(factors)
}

fn strides_per_period(matrix: Matrix, move: Move) -> Divisor {
  proved require is_move(matrix, move)
  claim result == choices(matrix, move) and result > 1
  claim never panics

  matrix.periods[move.spare] / move.stride
}

// Multiplies by halves, since taking one factor at a time would take quadratic time.
fn product(factors: [Divisor]) -> big.Nat {
  decreases factors.size
  claim result.value() == product_of(factors)

  proof equal_factors_make_power(factors)
  first = factors.first() else return big.Nat.from_u64(1)
  if factors.all(factor => factor == first) {
    return big.Nat.from_u64(u64(first)).pow(factors.size)
  }

  half = factors.size / 2
  proof product_splits(factors, half)
  product(factors[..half]).mul(product(factors[half..]))
}

// Starts from any solution. A switch can be left alone if its count is a multiple of its spacing.
pub fn needed_switches(matrix: Matrix, plan: Plan, presses: [Residue]) -> List<Int> {
  proved require plan.suits(matrix), matrix.allows(presses)
  claim every switch in result {
    0 <= switch < presses.size and not matrix.can_avoid(switch, presses)
  }

  claim every switch in 0..presses.size { matrix.can_avoid(switch, presses) or result.has(switch) }
  claim every at in 1..result.size { result[at - 1] < result[at] }
  claim never panics

  spacings = spacings_of(matrix, plan)
  prove every switch, count in presses {
    matrix.can_avoid(switch, presses) == (count % spacings[switch] == 0)
  } by {
    spacing_decides(matrix, plan.moves(), spacings, presses, switch)
  }

  List
    .filled_by(presses.size, switch => Int(switch))
    .filter(switch => presses[switch] % spacings[switch] != 0)
}

// Returns how far apart each switch's counts are, over all the solutions. That's the greatest
// common divisor of its period and what each move adds to it.
fn spacings_of(matrix: Matrix, plan: Plan) -> List<Divisor> {
  proved require plan.suits(matrix)
  claim are_reached(matrix, result)
    and every move in plan.moves() { are_spaced(move.presses, result) }
  claim never panics

  var spacings = matrix.periods.map(period => Divisor(period))
  for done, level in plan.levels {
    invariant are_reached(matrix, spacings)

    for at, term in level.move.presses {
      invariant are_reached(matrix, spacings) and are_spaced(level.move.presses[..at], spacings)
      invariant every number in 0..done { are_spaced(plan.levels[number].move.presses, spacings) }

      if spacings[term.index] == 1 { continue }
      spec wider = spacings
      spacings[term.index] = modular.gcd(term.amount, spacings[term.index]).divisor
      proof spacing_is_narrowed(matrix, level.move, at, wider, spacings)
    }
  }

  spacings
}

// Checks that a large board of mixed states is quick, however it's numbered and listed.

import big
import ./support/limits { Limit }
import ./support/workload { Order, Workload, power }
import ./support/wiring { grid }

fn checkerboard(side: Size, odd_states: Int) -> Workload {
  states = List.filled_by(side * side, cell => [2, odd_states][(cell % side + cell / side) % 2])
  Workload.of_one_press("side {side}, with 2 and {odd_states} states", states, grid(side))
}

fn speckled(side: Size) -> Workload {
  var number = 1
  states = List.filled_by(side * side, _ => {
    number = number * 48_271 % ((1 << 31) - 1)
    [2, 4, 6][number % 3]
  })

  Workload.of_one_press("side {side}, with 2, 4 and 6 states", states, grid(side))
}

// No switch is needed but perhaps the corner's, which is the one that flips just the target.
fn check_board(board: Workload, solutions: big.Nat, needs_corner: Bool, limit: Limit) {
  for numbering in [Order.forward, :shuffled] {
    for listing in [Order.forward, :reversed, :shuffled] {
      workload = board.arranged(numbering, listing)
      needed = workload.needed_within(limit, solutions)
      readings =
        needed.map(switch => switch.effects.map(effect => workload.target[effect.indicator]))
      workload.check(if needs_corner { readings == [[1, 1, 1]] } else { needed.is_empty() })
    }
  }
}

fn main() {
  // These take under 0.3 s and 40 MB.
  small = Limit { time: 2s, megabytes: 80 }
  check_board(checkerboard(100, 4), power(2, 5000), needs_corner: true, limit: small)
  check_board(checkerboard(100, 3), power(6, 5000), needs_corner: false, limit: small)
  check_board(speckled(100), power(2, 5287).mul(power(3, 5317)), needs_corner: true, limit: small)

  // These take under 2 s and 250 MB.
  large = Limit { time: 10s, megabytes: 400 }
  solutions = power(2, 11_995).mul(power(3, 11_967))
  check_board(speckled(150), solutions, needs_corner: true, limit: large)
  check_board(checkerboard(200, 4), power(2, 20_000), needs_corner: true, limit: large)
}

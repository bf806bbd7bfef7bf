// Checks that Lights Out with cheaper switches for whole lines is quick in any numbering.

import ./support/limits { Limit }
import ./support/workload { Order, Workload, power }
import ./support/wiring { grid, line }

fn check_board(side: Size, has_rows: Bool, limit: Limit) {
  rows = List.filled_by(side, y => line(side * y, side, spacing: 1, cost: 1))
  columns = List.filled_by(side, x => line(x, side, spacing: side, cost: 1))
  lines = if has_rows { rows + columns } else { columns }
  name = "a board of side {side} with {lines.size} cheap lines"
  board = Workload.of_one_press(name, List.filled(side * side, 2), grid(side, cost: 2) + lines)
  for numbering in [Order.forward, :reversed, :shuffled] {
    workload = board.arranged(numbering, listing: :forward)
    workload.check(workload.needed_within(limit, solutions: power(2, lines.size)).is_empty())
  }
}

// The largest takes about 3 s and 500 MB. The small one is there to fail early.
fn main() {
  check_board(100, has_rows: true, Limit { time: 2s, megabytes: 120 })
  check_board(200, has_rows: false, Limit { time: 15s, megabytes: 500 })
  check_board(200, has_rows: true, Limit { time: 20s, megabytes: 800 })
}

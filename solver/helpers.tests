// What the tests of several of these modules use.

import ./matrix { Matrix, Term }

// There are few of these, so that generated switches often share one.
pub type Light = Int where 0 <= it < 8

// Returns the matrix of some switches that each flip a list of lights.
pub fn wired(height: Size, switches: [List<Size>]) -> Matrix {
  columns = switches.map(lights => lights.map(index => Term { index, amount: 1 }))
  Matrix.new(2, height, columns)
}

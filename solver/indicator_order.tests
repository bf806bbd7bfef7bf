import ./helpers { Light, wired }

test "a shared indicator comes late, and one that no switch affects comes first" {
  star = wired(5, [[0, 1], [0, 2], [0, 3], [0]])
  expect sparsest_first(star, [1; 4]) == [4, 1, 2, 3, 0]
  expect Numbering.new(star, [1; 4]).places == [4, 1, 2, 3, 0]
}

test "a chain is followed from one end" {
  chain = wired(5, [[3, 0], [0, 4], [4, 2], [2, 1], [3]])
  expect sparsest_first(chain, [1; 5]) == [1, 2, 4, 0, 3]
  expect Numbering.new(chain, [1; 5]).places == [3, 0, 1, 4, 2]
}

test "among equals, the indicator with the dearest switch comes first" {
  lamps = wired(3, [[0], [1], [2], [0, 1, 2]])
  expect sparsest_first(lamps, [1, 3, 2, 0]) == [1, 2, 0]
}

test "each indicator is listed once" (switches: List<(List<Light>, Int)>) {
  matrix = wired(8, switches.map(((lights, _)) => lights.map(light => Size(light))))
  order = sparsest_first(matrix, switches.map(((_, cost)) => cost))
  expect order.sorted() == [0, 1, 2, 3, 4, 5, 6, 7]
}

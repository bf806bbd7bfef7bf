import ./helpers { Light, wired }

test "a small panel's switches go by cost, then by effects, and then as they were listed" {
  expect cheapest_first(wired(3, [[1, 2], [0], [0], [0, 1, 2]]), [1, 1, 1, 0]) == [3, 1, 2, 0]
}

test "on a large panel, leaders go before the others of their cost, which go backward" {
  matrix = wired(max_small_panel, [[0], [1], [2, 3], [0, 1, 2], [1, 2, 3]])
  expect cheapest_first(matrix, [2, 2, 2, 0, 1]) == [3, 4, 2, 1, 0]
}

test "cheaper switches go first on a large panel too" (switches: List<(List<Light>, Bool)>) {
  idle = List.filled(1025, List<Size>())
  matrix = wired(1024, switches.map(((lights, _)) => lights.map(light => Size(light))) + idle)
  costs = switches.map(((_, is_dear)) => Int(is_dear)) + List.filled(idle.size, 1)
  expect cheapest_first(matrix, costs).map(switch => costs[switch]).is_sorted()
}

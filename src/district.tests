import ./samples { district_of, tower_row }

test "towers are ranked by how many are behind them" {
  rows = [tower_row("A", 0), tower_row("B", 0, "A"), tower_row("C", 0, "B"), tower_row("D", 0, "A")]
  expect district_of(rows, "depot,A,60").ranks() == [[2], [1, 3], [0]]
}

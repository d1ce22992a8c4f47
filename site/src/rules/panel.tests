test "a chain runs out along one row and back by the next" {
  cells = Panel(:standard, 3, 5).chain_cells(1).map(cell => (cell.x, cell.y))
  expect cells.size == 18
  expect [cells[0], cells[8], cells[9], cells[17]] == [(3, 7), (11, 7), (11, 8), (3, 8)]
}

test "a turned panel's chains run across the boat" {
  panel = Panel(:large, 3, 5, is_turned: true)
  cells = panel.chain_cells(2).map(cell => (cell.x, cell.y))
  expect panel.area() == Area { left: 3, top: 5, right: 9, bottom: 15 }
  expect [cells[0], cells[9], cells[10], cells[19]] == [(7, 5), (7, 14), (8, 14), (8, 5)]
}

expect Model.all.map(model => model.cell_count()) == [32, 36, 48, 60]

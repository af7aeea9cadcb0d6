import ./helpers { algebra_2, tiny_board }

test "a double takes two cells, and a second unplaced section takes another row" {
  grid = Grid(tiny_board([1, 3]))
  expect grid.rows == [
    Row { teacher: 0, cells: [2, none, 0, 0, none] },
    Row { teacher: 1, cells: [none, none, none, none, 1] },
    Row { teacher: 2, cells: [3, none, none, none, none] },
    Row { teacher: 2, cells: [4, none, none, none, none] },
  ]
  expect grid.cell_of(algebra_2) == Cell { row: 3, column: 0 } and grid.first_row_of(2) == 2
}

test "the cursor crosses a double in one step, and stops at the edges" {
  grid = Grid(tiny_board([1]))
  expect grid.step(Cell { row: 0, column: 2 }, 0, 1) == Cell { row: 0, column: 4 }
  expect grid.step(Cell { row: 0, column: 3 }, 0, -1) == Cell { row: 0, column: 1 }
  expect grid.step(Cell { row: 1, column: 0 }, 10, -1) == Cell { row: 3, column: 0 }
}

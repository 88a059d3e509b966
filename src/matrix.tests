fn matrix_of(rows: [List<u8>]) -> Matrix {
  Matrix { height: rows.size, width: rows[0].size, cells: rows.join([]) }
}

test "a product, worked by hand" {
  product = matrix_of([[1, 1], [2, 0]]).times(matrix_of([[3, 0, 0x80], [5, 0, 0x80]]))
  expect product == matrix_of([[6, 0, 0], [6, 0, 0x1d]])
  expect product.nonzero_columns() == [0, 2]
}

test "columns can be copied out and put back" {
  var matrix = matrix_of([[1, 2, 3], [4, 5, 6]])
  matrix.set_columns(0, matrix.columns(1, 3))
  expect matrix == matrix_of([[2, 3, 3], [5, 6, 6]])
}

// With so few values, rows often depend on each other.
type Cell = u8 where it < 3

test "the pivots' columns give back the whole matrix" (cells: [Cell; 20]) {
  original = Matrix { height: 4, width: 5, cells: cells.map(cell => u8(cell)) }
  var reduced = copy original, basis = Matrix.zeros(4, 4)
  for pivot in reduced.reduce() {
    expect first_nonzero(reduced.row(pivot.row)) == pivot.column
    for row in 0..4 {
      expect reduced.row(row)[pivot.column] == Int(row == pivot.row)
      basis.row(row)[pivot.row] = original.row(row)[pivot.column]
    }
  }

  expect basis.times(reduced) == original
}

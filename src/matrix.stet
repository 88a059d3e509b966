// Matrices over GF(256). Shards are one too, with a row for each shard, so work is done a whole row
// at a time, which covers many columns with each instruction.
import ./field

pub type Matrix { pub readonly height: Size, pub readonly width: Size, cells: List<u8> }

pub fn Matrix.zeros(height: Size, width: Size) -> Matrix {
  Matrix { height, width, cells: List.filled(height * width, u8(0)) }
}

pub fn Matrix.row(self, index: Size) -> edit [u8] { @cells[index * @width..(index + 1) * @width] }

pub fn Matrix.column(self, index: Size) -> List<u8> {
  List.filled_by(@height, row => @row(row)[index])
}

// Returns a copy of the columns from `start` up to `end`.
pub fn Matrix.columns(self, start: Size, end: Size) -> Matrix {
  var cells = List<u8>()
  cells.reserve(@height * (end - start))
  for index in 0..@height { cells.extend(@row(index)[start..end]) }
  Matrix { height: @height, width: end - start, cells }
}

pub fn Matrix.set_columns(edit self, start: Size, columns: Matrix) {
  require columns.height == @height

  for index in 0..@height {
    @row(index)[start..start + columns.width].copy_from(columns.row(index))
  }
}

pub fn Matrix.is_zero(self) -> Bool { first_nonzero(@cells) == @cells.size }

pub fn Matrix.nonzero_columns(self) -> List<Size> {
  var merged = List.filled(@width, u8(0))
  for index in 0..@height { merge_bits(edit merged, @row(index)) }

  var columns = List<Size>()
  for column in first_nonzero(merged)..@width {
    if merged[column] != 0 { columns.push(column) }
  }

  columns
}

pub fn Matrix.times(self, other: Matrix) -> Matrix {
  require @width == other.height

  var product = Matrix.zeros(@height, other.width)
  for index in 0..@height {
    for inner, factor in @row(index) {
      field.add_scaled(edit product.row(index), other.row(inner), factor)
    }
  }

  product
}

// A cell that's 1, with only zeros before it in its row and in the rest of its column.
pub data Pivot { row: Size, column: Size }

// Does Gauss-Jordan elimination, without reordering the rows. Each row ends up with a pivot or as
// zeros. The pivots' columns, as they were before, are a basis for all of the columns.
pub fn Matrix.reduce(edit self) -> List<Pivot> {
  var pivots = List<Pivot>(), unit_row = List.filled(@width, u8(0))
  for row in 0..@height {
    column = first_nonzero(@row(row))
    if column == @width { continue }

    unit_row.fill(0)
    field.add_scaled(edit unit_row, @row(row), field.divide(1, @row(row)[column]))
    for other in 0..@height {
      factor = @row(other)[column]
      field.add_scaled(edit @row(other), unit_row, factor)
    }

    @row(row).copy_from(unit_row)
    pivots.push(Pivot { row, column })
  }

  pivots
}

simd fn merge_bits(edit target: [u8], source: [u8]) {
  require target.size == source.size

  for i, byte in source { target[i] |= byte }
}

// Returns the size if every byte is zero.
simd fn first_nonzero(bytes: [u8]) -> Size {
  for i, byte in bytes {
    if byte != 0 { return i }
  }

  bytes.size
}

// Matrices over GF(256). Shards are one too, with a row for each shard, so work is done a whole row
// at a time, which covers many columns with each instruction.
import ./field

pub type Matrix { pub readonly height: Size, pub readonly width: Size, cells: List<u8> }
  claim @cells.size == @height * @width

// The claims speak of a matrix through these three.
pub spec fn Matrix.at(self, row: Int, column: Int) -> u8 {
  @cells.get(row * @width + column) else 0
}

pub spec fn Matrix.across(self, row: Int) -> [u8] {
  opaque

  claim result.size == @width
  claim every column in 0..@width { result[column] == @at(row, column) }

  range_list(0, @width).map(column => @at(row, column))
}

pub spec fn Matrix.down(self, column: Int) -> [u8] {
  opaque

  claim result.size == @height
  claim every row in 0..@height { result[row] == @at(row, column) }

  range_list(0, @height).map(row => @at(row, column))
}

pub spec fn Matrix.has_shape_of(self, other: Matrix) -> Bool {
  @height == other.height and @width == other.width
}

pub spec fn Matrix.is_zero_in(self, column: Int) -> Bool {
  every row in 0..@height { @at(row, column) == 0 }
}

pub spec fn is_rising(columns: [Size]) -> Bool {
  every later in 0..columns.size {
    every earlier in 0..later { columns[earlier] < columns[later] }
  }
}

pub fn Matrix.zeros(height: Size, width: Size) -> Matrix {
  claim result.height == height and result.width == width
  claim every row: Int {
    every column: Int { result.at(row, column) == 0 }
  }

  Matrix { height, width, cells: List.filled(height * width, u8(0)) }
}

pub fn Matrix.row(self, index: Size) -> edit [u8] { @cells[index * @width..(index + 1) * @width] }

pub fn Matrix.column(self, index: Size) -> List<u8> {
  claim result == @down(index)

  List.filled_by(@height, row => @row(row)[index])
}

pub inline fn Matrix.set(edit self, row: Size, column: Size, value: u8) {
  claim @has_shape_of(old self)
  claim every r in 0..@height {
    every c in 0..@width {
      @at(r, c) == if r == row and c == column { value } else { (old self).at(r, c) }
    }
  }

  @row(row)[column] = value
}

pub inline fn Matrix.set_row(edit self, row: Size, bytes: [u8]) {
  claim @has_shape_of(old self)
  claim every r in 0..@height {
    every c in 0..@width {
      @at(r, c) == if r == row { bytes[c] } else { (old self).at(r, c) }
    }
  }

  @row(row).copy_from(bytes)
}

pub fn Matrix.set_column(edit self, index: Size, bytes: [u8]) {
  require index < @width, bytes.size == @height
  claim @has_shape_of(old self)
  claim every column in 0..@width {
    @down(column) == if column == index { bytes } else { (old self).down(column) }
  }

  for row, byte in bytes {
    invariant every r in 0..@height {
      every c in 0..@width {
        @at(r, c) == if r < row and c == index { bytes[r] } else { (old self).at(r, c) }
      }
    }

    @set(row, index, byte)
  }
}

// Returns a copy of the columns from `start` up to `end`.
pub fn Matrix.columns(self, start: Size, end: Size) -> Matrix {
  require start <= end <= @width
  claim result.height == @height and result.width == end - start
  claim every column in 0..result.width { result.down(column) == @down(start + column) }

  var cells = List<u8>()
  cells.reserve(@height * (end - start))
  for index in 0..@height {
    invariant cells.size == index * (end - start)
    invariant every row in 0..index {
      every column in 0..end - start {
        cells.get(row * (end - start) + column) == @at(row, start + column)
      }
    }

    cells.extend(@row(index)[start..end])
  }

  Matrix { height: @height, width: end - start, cells }
}

pub fn Matrix.set_columns(edit self, start: Size, columns: Matrix) {
  require columns.height == @height
  claim @has_shape_of(old self)
  claim every column in 0..@width {
    @down(column)
      == if start <= column < start + columns.width {
        columns.down(column - start)
      } else {
        (old self).down(column)
      }
  }

  for index in 0..@height {
    invariant every row in 0..@height {
      every column in 0..@width {
        @at(row, column)
          == if row < index and start <= column < start + columns.width {
            columns.at(row, column - start)
          } else {
            (old self).at(row, column)
          }
      }
    }

    @row(index)[start..start + columns.width].copy_from(columns.row(index))
  }
}

pub fn Matrix.is_zero(self) -> Bool {
  claim result == every column in 0..@width { @is_zero_in(column) }

  first = first_nonzero(@cells)
  prove if first < @cells.size {
    first / @width < @height
      and @at(first / @width, first % @width) != 0
      and not @is_zero_in(first % @width)
  }

  first == @cells.size
}

pub fn Matrix.nonzero_columns(self) -> List<Size> {
  claim is_rising(result) and every column in result { column < @width }
  claim every column in 0..@width { result.has(column) == not @is_zero_in(column) }

  var merged = List.filled(@width, u8(0))
  for index in 0..@height {
    invariant every column in 0..@width {
      (merged[column] == 0) == every row in 0..index { @at(row, column) == 0 }
    }

    merge_bits(edit merged, @row(index))
  }

  var columns = List<Size>()
  for column in first_nonzero(merged)..@width {
    invariant is_rising(columns) and every done in columns { done < column }
    invariant every done in 0..column { columns.has(done) == (merged[done] != 0) }

    if merged[column] != 0 { columns.push(column) }
  }

  columns
}

pub fn Matrix.times(self, other: Matrix) -> Matrix {
  require @width == other.height
  claim result.height == @height and result.width == other.width
  claim every row in 0..@height {
    every column in 0..other.width {
      result.at(row, column) == field.dot(@across(row), other.down(column), @width)
    }
  }

  var product = Matrix.zeros(@height, other.width)
  for index in 0..@height {
    proof row_holds(self, index)
    other.add_rows_to(edit product.row(index), @row(index))
  }

  product
}

// Fills `sums`, which starts as zeros, with the sum of the rows, each times its factor.
inline fn Matrix.add_rows_to(self, edit sums: [u8], factors: [u8]) {
  proved require sums.size == @width and factors.size == @height
  proved require every sum in sums { sum == 0 }
  claim every column in 0..@width { sums[column] == field.dot(factors, @down(column), @height) }

  for index, factor in factors {
    invariant every column in 0..@width { sums[column] == field.dot(factors, @down(column), index) }

    field.add_scaled(edit sums, @row(index), factor)
  }
}

// A cell that's 1, with only zeros before it in its row and in the rest of its column.
pub data Pivot { row: Size, column: Size }

// Does Gauss-Jordan elimination, without reordering the rows. Each row ends up with a pivot or as
// zeros. The pivots' columns, as they were before, are a basis for all of the columns.
pub fn Matrix.reduce(edit self) -> List<Pivot> {
  var pivots = List<Pivot>(), unit_row = List.filled(@width, u8(0))
  for row in 0..@height {
    column = first_nonzero(@row(row))
    if column == @width { continue }

    unit_row.fill(0)
    field.add_scaled(edit unit_row, @row(row), field.divide(1, @row(row)[column]))
    for other in 0..@height {
      factor = @row(other)[column]
      field.add_scaled(edit @row(other), unit_row, factor)
    }

    @row(row).copy_from(unit_row)
    pivots.push(Pivot { row, column })
  }

  pivots
}

simd fn merge_bits(edit target: [u8], source: [u8]) {
  require target.size == source.size
  claim every i in 0..source.size {
    (target[i] == 0) == ((old target)[i] == 0 and source[i] == 0)
  }

  for i, byte in source { target[i] |= byte }
}

// Returns the size if every byte is zero.
simd fn first_nonzero(bytes: [u8]) -> Size {
  claim result <= bytes.size and (result == bytes.size or bytes[result] != 0)
  claim every i in 0..result { bytes[i] == 0 }

  for i, byte in bytes {
    if byte != 0 { return i }
  }

  bytes.size
}

pub proof fn row_holds(matrix: Matrix, index: Size) {
  require index < matrix.height
  claim matrix.row(index) == matrix.across(index)
}

// Follows the span of the latest few columns: all of the columns that are combinations of them.
import ./field

// Its vector is a combination of the column that's numbered `oldest` and later ones.
type Row { vector: List<u8>, oldest: Int }

// Each row is all zeros, or has its first nonzero byte at its own index. The rows are made of the
// latest columns that will do, so those that use none before some column are a basis for the
// columns from there on. A column that's too old then never has to be taken out.
pub type SlidingSpan { length: Size, column_count: Int = 0, rows: List<Row> }

// Follows the latest `length` columns, each of which has `height` bytes.
pub fn SlidingSpan.new(height: Size, length: Size) -> SlidingSpan {
  unused = Row { vector: List.filled(height, u8(0)), oldest: Int.min_value() }
  SlidingSpan { length, rows: List.filled(height, unused) }
}

// Adds a column, lets the oldest go, and returns whether that changed the span.
pub fn SlidingSpan.slide(edit self, take column: List<u8>) -> Bool {
  leaving = @column_count - @length
  rank_before = @rank_from(leaving)
  @add(column)
  rank_with_both = @rank_from(leaving)
  rank_before < rank_with_both or @rank_from(leaving + 1) < rank_with_both
}

fn SlidingSpan.rank_from(self, first: Int) -> Int { @rows.count(row => row.oldest >= first) }

fn SlidingSpan.add(edit self, take column: List<u8>) {
  var rest = Row { vector: column, oldest: @column_count }
  @column_count += 1
  for lead, edit row in @rows {
    if rest.vector[lead] == 0 { continue }
    if row.oldest < rest.oldest { swap(edit row, edit rest) }
    factor = field.divide(rest.vector[lead], row.vector[lead])
    field.add_scaled(edit rest.vector, row.vector, factor)
  }
}

part of rows

// Values in three different columns are counted separately. This goes by induction on `end`.
proof fn counts_three_values(reader: Reader, cells: [Text], end: Int) {
  require 0 <= end <= cells.size

  claim if has_three_number_columns(reader.columns) {
    count_values(cells[..end])
      >= Int(reader.has_value(cells[..end], :x))
        + Int(reader.has_value(cells[..end], :y))
        + Int(reader.has_value(cells[..end], :rotation))
  }

  if end > 0 { counts_three_values(reader, cells, end - 1) }
}

import ./board { Board, Reading, lay_out }
import ./packages { SizeTable }
import ./rows { Row, read_rows }
import ./sheet { Sheet }
import ./standard_packages { standard_entries }

pub const standard_sizes = SizeTable(standard_entries)

pub fn rows_of(text: Str) -> List<Row> {
  sheet = Sheet.from_text(text)
  read_rows(sheet, sheet.format.likely_columns())
}

// Lays out a file that's in millimeters.
pub fn board_of(text: Str) -> Board {
  lay_out(rows_of(text), standard_sizes, Reading { unit: :millimeter })
}

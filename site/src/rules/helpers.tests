import ./board { Board, Reading, lay_out }
import ./packages { SizeTable }
import ./rows { Row, Rows, read_rows }
import ./sheet { Sheet }
import ./standard_packages { standard_entries }
import ./units { Unit }

pub const standard_sizes = SizeTable(standard_entries)

pub const headings = "Ref,Package,X,Y,Rot,Side"

fn read_text(text: Str) -> Rows {
  sheet = Sheet.from_text(text)
  read_rows(sheet, sheet.format.likely_columns())
}

pub fn rows_of(text: Str) -> List<Row> { read_text(text).all }

// Each row's X, or the reason that it has none.
pub fn outcomes(text: Str) -> List<Text> {
  rows_of(text).map(row => match row.content {
    :part(part) => part.x.to_fixed(3)
    :flawed(flaw) => flaw.reason()
  })
}

// The one unit that a file's drawn rows may state.
pub fn kept_unit_of(text: Str) -> Unit? { read_text(text).kept_unit }

// Lays out a file that's in millimeters.
pub fn board_of(text: Str) -> Board {
  lay_out(rows_of(text), standard_sizes, Reading { unit: :millimeter })
}

// Two sound rows, in no stated unit.
pub const top_rows = "R1,0603,10,5,0,top\nR2,0603,50,25,0,top"

// The same rows, as they're saved in millimeters.
pub const saved_top: List<Text> = [
  "R1,0603,10.0000,5.0000,0.0000,top", "R2,0603,50.0000,25.0000,0.0000,top",
]

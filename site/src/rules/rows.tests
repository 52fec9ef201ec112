import ./helpers { headings, outcomes, rows_of }
import ./layout_helpers { Layout, shuffled }

test "a part reads back from a file of any separator" (x: i32, y: i32, degrees: i16, side: Side) {
  part = Part {
    line: 2,
    name: "R1",
    package: "R 0603",
    x: F64(x) / 100.0,
    y: F64(y) / 100.0,
    degrees: F64(degrees),
    side,
  }

  mark = each(",", ";", "\t", " ")
  text = "Side,Rot,Y,X,Package,Ref\n{side.name},{degrees},{part.y},{part.x},\"R 0603\",R1"
  expect rows_of(text.replace(",", mark)).map(row => row.content) == [:part(part)]
}

test "each kind of flaw has its reason" {
  (row, reason) = each(
    ("R1,\"0603,1,2,0,top", "A quotation mark isn't closed."),
    ("R1,0603,1,5,2,0,top", "It has 7 cells, and the file has 6 columns."),
    ("Total", "It has 1 cell, and the file has 6 columns."),
    ("R1,0603,1,2,,top", "Its rotation is blank."),
    ("R1,0603,1,#REF!,0,top", "Its Y position, “#REF!”, can't be read as a number."),
    ("R1,0603,1,2,0,inner", "Its side, “inner”, is neither top nor bottom."),
  )
  expect outcomes("{headings}\n{row}\nR2,0603,7,2,0,top,,") == [reason, "7.000"]
}

test "a side isn't assumed until someone gives it" {
  sheet = Sheet.from_text("R1,0603,1,2,0")
  columns = sheet.format.likely_columns()
  expect read_rows(sheet, columns).all[0].content == :flawed(:no_column(:side))
  rows = read_rows(sheet, Columns { ..columns, only_side: :bottom }).all
  expect rows[0].content is :part(part) and part.side == :bottom
}

test "a row is read whatever its name, and wherever the headings are" {
  row = "{each("R1", "FID1", "TP1", "MH1", "DNP", "#REF!", "")},0603,7,2,0,top"
  expect outcomes("{row}\n{headings}\n{row}") == ["7.000", "7.000"]
}

test "any name and package give a part" (name: Text, package: Text, is_above: Bool) {
  quoted = [name, package].map(
    cell => "\"{cell.replace("\"", "\"\"").replace("\n", " ").replace("\r", " ")}\""
  )
  row = "{quoted.join(",")},7,2,0,top"
  expect outcomes(if is_above { "{row}\n{headings}" } else { "{headings}\n{row}" }) == ["7.000"]
}

test "a row's cells and the file's columns are counted in one style" {
  expect outcomes("{headings}{",Note".repeat(1194)}\nR1,0603,1,2,0,top{",x".repeat(1094)}")
    == ["It has 1,100 cells, and the file has 1,200 columns."]
}

test "a row keeps its name, whatever is wrong with another of its cells" (seed: u64) {
  for mark in [",", ";", "\t", " "] {
    layout = Layout { order: shuffled(seed), mark }
    for at, column in layout.order {
      if column == :name { continue }
      for damage in ["\"\"", "?", "#REF!", "\"7", "7\""] {
        var cells = layout.cells(1)
        cells[at] = damage
        expect rows_of("{layout.headings()}\n{cells.join(mark)}").map(row => row.name) == ["Q1"]
      }
    }
  }
}

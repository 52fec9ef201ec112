// Rows whose cells may have slipped into the wrong columns.
import ./helpers { headings, outcomes, rows_of }
import ./layout_helpers { Column, Layout, is_part, is_part_or_listed, shuffled }

test "a spare separator after the headings doesn't make every row short" {
  expect outcomes("{headings},\nR1,0603,7,2,0,top") == ["7.000"]
}

test "a row from Protel may end in a comment of several words" {
  expect outcomes(
    "Designator Footprint Mid X Mid Y TB Rotation Comment\nR1 0603 7mil 2mil T 90 10k 1%"
  ) == ["7.000"]
}

test "a spare separator doesn't hide a row whose cells are shifted" {
  file = each(
    "Ref,Side,Package,X,Y,Rot,Description\nR1,top,0603,7,2,0,\nR2,top,RES,0603,10,20,90,",
    "Ref,Side,Package,X,Y,Rot,\nR1,top,0603,7,2,0,\nR2,top,0603,10,5,20,90",
    "Ref Side Package X Y Rot Comment\nR1 top 0603 7 2 0 10k 1%\nR2 top RES 0603 10 20 90 10k",
  )
  expect outcomes(file)
    == ["7.000", "It has extra cells, so some may have slipped into the wrong columns."]
}

test "a row with extra cells is read where nothing can have slipped" {
  file = each(
    "Ref,Side,Package,X,Y,Rot,Description\nR1,top,0603,7,2,0,\nR2,top,0603,7,2,0,Resistor,",
    "Ref,Side,Package,X,Y,Rot,\nR1,top,0603,7,2,0,\nR2,top,0603,7,2,0,DNP",
    "Ref,Side,Package,X,Y,Rot,\nR1,top,0603,7,2,0,100\nR2,top,0603,7,2,0,220",
    "Ref,Package,X,Y,Rot,Side,Pins\nR1,0603,7,2,0,top,2\nR2,0603,7,2,0,top,2,",
    "Ref Package X Y TB Rot Comment\nR1 0603 7 2 T 0\nR2 0603 7 2 T 0 100 ohm",
  )
  expect outcomes(file) == ["7.000", "7.000"]
}

// A row that has a separator in the middle of one cell.
fn broken_row(layout: Layout, number: Int, broken: Column) -> Text {
  var cells = layout.cells(number)
  cells.insert(layout.order.find(broken) else panic("it has that column"), "7")
  "{cells.join(layout.mark)}{layout.row_end}"
}

fn expect_only_broken_row_lost(layout: Layout, broken: Str) {
  rows = rows_of([layout.headings(), layout.row(1), broken, layout.row(3)].join("\n"))
  expect is_part(rows[0], 1) and is_part(rows[2], 3)
  expect is_part_or_listed(rows[1], 2)
}

test "a row with a separator inside a cell is never drawn as some other part" (seed: u64) {
  for mark in [",", ";", "\t"] {
    for (heading_end, row_end) in [("", ""), (mark, ""), ("", mark), (mark, mark)] {
      for remark in ["", "10k", "100"] {
        layout = Layout { order: shuffled(seed), mark, remark, heading_end, row_end }
        for broken in Column.all {
          expect_only_broken_row_lost(layout, broken_row(layout, 2, broken))
        }
      }
    }
  }
}

test "a slipped row isn't misread once a spreadsheet has padded the others to its length" (
  seed: u64,
) {
  layout = Layout { order: shuffled(seed), mark: ",", heading_end: ",", row_end: "," }
  for broken in Column.all {
    expect_only_broken_row_lost(layout, broken_row(layout, 2, broken).trim_suffix(","))
  }
}

test "a package of two words isn't misread where a comment may have any number" (seed: u64) {
  // A package that's last can't be told from the comment after it.
  order = shuffled(seed).filter(column => column != :remark and column != :rotation)
  layout = Layout { order: order + [Column.rotation, :remark], mark: " ", remark: "10k 1%" }
  expect_only_broken_row_lost(layout, broken_row(layout, 2, :package))
}

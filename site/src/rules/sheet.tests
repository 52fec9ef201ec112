import ./columns { Field }
import ./helpers { outcomes, rows_of }
import ./layout_helpers { Layout, is_part, is_part_or_listed, shuffled }

// The columns of the name, package, X, Y, rotation and side, with -1 for one that wasn't found.
fn positions(sheet: Sheet) -> List<Int> {
  Field.all.map(field => sheet.format.likely_columns().positions.get(field) else -1)
}

test "KiCad's headings are found among its comments" {
  sheet = Sheet.from_text("""
    ## Side : All
    # Ref  Val  Package  PosX  PosY  Rot  Side
    R1     10k  0603     1.0   2.0   90   top

    ## End
    """)
  expect positions(sheet) == [0, 2, 3, 4, 5, 6]
  expect sheet.rows.map(line => line.number) == [3]
  expect sheet.notes.map(note => (note.line.number, note.kind))
    == [(1, :preamble), (2, :headings), (5, :comment)]
}

test "Protel's middle is preferred to its other positions" {
  sheet =
    Sheet.from_text("Designator Footprint Ref X Ref Y Mid X Mid Y Pad X Pad Y TB Rotation Comment")
  expect positions(sheet) == [0, 1, 4, 5, 9, 8]
}

test "a name headed Ref isn't joined to the X after it" {
  expect positions(Sheet.from_text("Ref X Y Rot Side")) == [0, -1, 1, 2, 3, 4]
}

test "Altium's headings are found below a preamble that uses some of their words" {
  sheet = Sheet.from_text("""
    This lists the x and y of every part on each side of the board
    "Designator","Comment","Layer","Footprint","Center-X(mm)","Center-Y(mm)","Rotation"
    """)
  expect positions(sheet) == [0, 3, 4, 5, 6, 2]
}

test "Chinese headings are read" {
  expect positions(Sheet.from_text("层\t位号\t封装\tX坐标（毫米）\tY坐标\t角度"))
    == [1, 2, 3, 4, 5, 0]
}

test "a file with no headings is taken in the usual order, whatever ends its lines" {
  mark = each(",", ";", "\t", "  ", ", ")
  line = ["R1", "0603", "1", "2", "0", "top"].join(mark)
  sheet = Sheet.from_text([line, line].join(each("\n", "\r\n", "\r")))
  expect positions(sheet) == [0, 1, 2, 3, 4, 5]
  expect sheet.rows.map(row => row.number) == [1, 2]
}

test "repeated headings and empty cells aren't rows, but a broken line is" {
  sheet = Sheet.from_text("Ref,X,Y\nR1,1,2\n,,\nRef,X,Y\n\"R2,1,2\nR3,1,2")
  expect sheet.rows.map(line => line.number) == [2, 5, 6]
  expect sheet.notes.map(note => note.kind) == [:headings, :empty, :headings]
}

test "any text can be opened" (text: Text) { _ = positions(Sheet.from_text(text)) }

// What each line that isn't blank was taken for.
fn kinds(text: Str) -> List<Text> {
  sheet = Sheet.from_text(text)
  rows = sheet.rows.map(line => (line.number, Text("row")))
  notes = sheet.notes.map(note => (note.line.number, Text(note.kind.name)))
  (rows + notes).sorted().map(((_, kind)) => kind)
}

test "a component's row is a row above the headings or below, whatever its name" {
  name = each("R1", "FID1", "#REF!", "#N/A", "#R1", "# R1", "//R1", "Total", "Ref", "电1")
  row = "{name},SOT-23,10,5,0,top"
  text = "{row}\nRef,Package,X,Y,Rot,Side\n{row}".replace(",", each(",", ";", "\t", " "))
  expect kinds(text) == ["row", "headings", "row"]
}

test "a damaged row doesn't pass for a preamble or a comment" {
  row = each(
    "R1,SOT-23,10,5,,top",
    "R1,SOT-23,?,,,",
    "R1,SOT-23,10mm,5mm,R90",
    "R1,\"SOT-23,10,5,0,top",
    "R1\tSOT-23\t10,5\t5,5\t0",
    "R1 SOT-23 10 ? 0 top",
  )
  expect kinds("{row}\nRef,Package,X,Y,Rot,Side\n#{row}") == ["row", "headings", "row"]
}

test "a spreadsheet's error doesn't start a comment" {
  error = each("#REF!", "#N/A", "#NAME?", "#VALUE!", "#DIV/0!", "#NUM!", "#NULL!")
  expect kinds("Ref,Package,X,Y,Rot,Side\n{error},,,,,") == ["headings", "row"]
}

test "what exporters write around their rows is still a note" {
  expect kinds("""
    ### Footprint positions - created on Fri 08 Jan 2027 10:14:42 ###
    ### Printed by KiCad version 8.0
    ## Unit = mm, Angle = deg.
    ## Side : top
    # Ref Val Package PosX PosY Rot Side
    ## End
    """)
    == ["preamble", "preamble", "preamble", "preamble", "headings", "comment"]

  // A spreadsheet pads every line to the same number of cells.
  expect kinds("Pick and Place,,,,,\nRevision:,2,,,,\nRef,Package,X,Y,Rot,Side\n # Top,,,,,")
    == ["preamble", "preamble", "headings", "comment"]
}

test "a file with no headings has no line of them" {
  expect kinds("#\nR1 0603 1 2 0 top") == ["comment", "row"]
}

test "a title that names a few columns isn't taken for the headings" {
  title = each("Pick and place: X, Y, rotation, side", "Component X Y Report")
  expect kinds("{title}\nRef,Package,X,Y,Rot,Side\nR1,0603,1,2,0,top")
    == ["preamble", "headings", "row"]
}

test "the # before indented headings isn't a column" {
  expect positions(Sheet.from_text("  # Ref Package X Y Rot Side")) == [0, 1, 2, 3, 4, 5]
}

test "headings between tabs aren't split at spaces to find one more" {
  expect positions(Sheet.from_text("Ref\tPCB Footprint\tX\tY\tRot\tSide")) == [0, -1, 2, 3, 4, 5]
}

test "the headings are found below a title that has a few of their words" (seed: u64) {
  title = shuffled(seed +% 1).first_items(4).map(column => Text(column.heading))
  for mark in [",", ";", "\t", " "] {
    layout = Layout { order: shuffled(seed), mark }
    for title_mark in [", ", "; ", "\t", " "] {
      rows = rows_of([title.join(title_mark), layout.headings(), layout.row(1)].join("\n"))
      expect rows.last() is some(row) and is_part(row, 1)
    }
  }
}

test "headings may be written as a comment, however it starts" (seed: u64) {
  for mark in [",", ";", "\t", " "] {
    layout = Layout { order: shuffled(seed), mark }
    for start in ["#", "# ", "## ", "  # "] {
      expect rows_of("{start}{layout.headings()}\n{layout.row(1)}") is [row] and is_part(row, 1)
    }
  }
}

test "with no headings, one odd row doesn't change how the others are split" {
  file = each(
    "R1, 0603, 7.0, 2.0, 0, top\nR2, 0603, 1,5, 2, 0, top\nR3, 0603, 7, 2, 0, top",
    "R1;0603;7,0;2,5;0,0;top\nR2;1,5;2,5;0,0;top\nR3;0603;7,0;2,5;0,0;top",
  )
  expect outcomes(file) is ["7.000", _, "7.000"]
}

test "with no headings, decimal commas between spaces aren't separators" {
  expect outcomes("R1 0603 7,0 2,5 0,0 top") == ["7.000"]
}

type Oddity = extra_cell | missing_cell | spare_separator | title | date

test "with no headings, the sound rows are read whatever odd line is among them" {
  mark = each(",", ", ", ",\t", ";", "; ", "\t", " ")
  fraction = each("", ".0", if mark.has(',') { ".00" } else { ",0" })
  [first, second, third] = [1, 2, 3].map(
    n => "Q{n}|0603|{10 + n}{fraction}|{20 + n}{fraction}|90{fraction}|bottom"
  ) else panic("there are three")
  odd = match each(Oddity.all) {
    :extra_cell => second.replace("0603", "0603|7")
    :missing_cell => second.replace("0603|", "")
    :spare_separator => "{second}|"
    :title => "These are on the other side"
    :date => "Checked by us 08 01 2027"
  }

  rows = rows_of([first, odd, third].join("\n").replace("|", mark))
  expect is_part(rows[0], 1) and is_part(rows[2], 3)
  expect is_part_or_listed(rows[1], 2)
}

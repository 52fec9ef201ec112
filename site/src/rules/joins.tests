// Whether a joined file's headings match those that the columns are read by.
import sim
import test_tabs
import ../page_helpers {
  confirm, listing_of, open_dropped, open_rows, positions_file, saved_positions, text_of,
}
import ./helpers { headings, outcomes, rows_of, saved_top, top_rows }
import ./layout_helpers { Column, Layout, is_part, is_part_or_listed, shuffled }
import ./rows { read_rows }

test "a second file's rows aren't read by the first's headings" {
  second = "{each("", "# ")}Ref,Package,Rot,X,Y,Side\nR2,0603,90,10,20,bottom"
  expect outcomes("{headings}\nR1,0603,7,2,0,top\n{second}").last()
    == "It's under the headings on line 3, which are in another order. Open that file by itself."
}

test "a second file's rows are listed if a likelier heading for a column is elsewhere" {
  first = "Name,Package,X,Y,Rot,Side,Note"
  expect outcomes("{first}\n{first.replace("Note", "Designator")}\n10k,0603,7,2,0,top,R1").last()
    == "It's under the headings on line 2, which are in another order. Open that file by itself."
}

test "a comment that names a few columns doesn't start a second file" {
  expect outcomes("{headings}\n# X, Y, rotation\nR1,0603,7,2,0,top") == ["7.000"]
}

test "of files that are joined, no part is drawn by another's headings" (seed: u64) {
  for mark in [",", ";", "\t", " "] {
    for start in ["", "# "] {
      first = Layout { order: shuffled(seed), mark }
      second = Layout { order: shuffled(seed +% 1), mark }
      lines: List<Text> = [
        first.headings(),
        first.row(1),
        "{start}{second.headings()}",
        second.row(2),
        "{start}{first.headings().upper_ascii()}",
        first.row(3),
      ]
      rows = rows_of(lines.join("\n")).filter(row => row.line.number % 2 == 0)
      expect is_part(rows[0], 1) and is_part(rows[2], 3)
      expect is_part_or_listed(rows[1], 2)
    }
  }
}

// Words that the page knows to mean the same, and words that it doesn't know.
table Wording | headings: Str {
  usual       | "Ref,Package,X,Y,Rot,Side,Comment"
  shouted     | "REF,PACKAGE,X,Y,ROT,SIDE,COMMENT"
  altium      | "Designator,Footprint,Center-X,Center-Y,Rotation,Layer,Description"
  chinese     | "位号,封装,X坐标,Y坐标,角度,层,备注"
  strange     | "Item,Case,Coord(X),Coord(Y),Theta,Face,Remark"
  stranger    | "Id,Body,East,North,Turn,Surface,Note"
}

// A wording for each column. Three of those that are read are known, as headings need.
fn any_wordings() -> List<Wording> {
  known = shuffled(u64(Sim.below(1000))).filter(column => column != :remark).first_items(3)
  Column.all.map(
    column => sim.one_of(if known.has(column) { Wording.all[..4] } else { Wording.all[..] })
  )
}

fn Layout.worded(self, wordings: [Wording]) -> Text {
  @order
    .map(column => Text(wordings[Int(column)].headings.split(',').list()[Int(column)]))
    .join(@mark)
}

fn Layout.with_swap(self, one: Column, other: Column) -> Layout {
  var order = @order
  order.swap(Int(one), Int(other))
  Layout { ..self, order }
}

test "a joined file is drawn just if each column that's read is known to be the same" (
  seed: u64,
  one: Column,
  other: Column,
) {
  for mark in [",", ";", "\t", " "] {
    first = Layout { order: shuffled(seed), mark }
    for second in [
      first,
      first.with_swap(one, other),
      Layout { order: shuffled(seed +% 1), mark },
    ] {
      wordings = any_wordings()
      known = wordings[..6].count(wording => wording is not (:strange | :stranger))

      // Between spaces, a line of mostly unknown words is a sentence.
      if mark == " " and known < 4 { continue }
      start = sim.one_of(["", "# ", "\u{feff}"])
      lines = [first.headings(), first.row(1), start + second.worded(wordings), second.row(2)]
      rows = rows_of(lines.join("\n"))
      expect rows is [above, .., _] and is_part(above, 1)
      if second.order == first.order and known == 6 {
        expect rows.last() is some(row) and is_part(row, 2)
      } else {
        expect rows.last()?.content is some(:flawed(flaw)) and flaw.reason().contains("line 3")
      }
    }
  }
}

test "with columns chosen by hand, a joined file is drawn just if its strange headings match" (
  seed: u64,
  one: Column,
  other: Column,
) {
  first = Layout { order: shuffled(seed), mark: "," }
  second = first.with_swap(one, other)
  wordings = any_wordings()
  reworded = second.worded(wordings)
  lines = [first.worded(wordings), first.row(1), reworded.upper_ascii(), second.row(2)]
  positions = Map.of(Field.all, field => {
    (field, first.order.find(Column.all[Int(field)]) else panic("it has that column"))
  })

  rows = read_rows(Sheet.from_text(lines.join("\n")), Columns { positions }).all
  expect rows is [above, .., below]
    and is_part(above, 1)
    and (if one == other { is_part(below, 2) } else { below.content is :flawed(_) })
}

test "no part is drawn by another's headings if the strange ones come first" (seed: u64) {
  first = Layout { order: shuffled(seed), mark: "," }
  second = Layout { order: shuffled(seed +% 1), mark: "," }
  rows = rows_of(
    [first.worded(any_wordings()), first.row(1), second.headings(), second.row(2)].join("\n")
  )
  expect rows.all(row => is_part(row, 1) or is_part_or_listed(row, 2))
}

test "a damaged row isn't taken for headings, even if it has their words" (seed: u64) {
  for mark in [",", ";", "\t", " "] {
    layout = Layout { order: shuffled(seed), mark }
    for _ in 0..10 {
      damaged = layout.order.map(column => if column == :name {
        Text(sim.one_of(["U1", "LED12", "TP3"]))
      } else {
        Text(sim.one_of(["?", "n/a", "#REF!", "SOT-23", column.heading, column.heading]))
      })

      rows = rows_of([layout.headings(), damaged.join(mark), layout.row(1)].join("\n"))
      expect rows.last() is some(row) and is_part(row, 1)
    }
  }
}

// On the page.

test "rows under headings that the page doesn't know aren't saved by the first file's"
    with test_tabs {
  (second, row) = each(
    ("Ref,Package,Theta,X Coord,Y Coord,Side", "C1,0603,90,15,5,bottom"),
    ("Ref,Package,X Coord,Y Coord,Theta,Side", "C1,0603,15,5,90,bottom"),
  )
  tab = open_rows([top_rows, second, row])
  confirm(tab, "Millimeters")
  expect saved_positions(tab) == positions_file(saved_top)
  expect listing_of(tab, 5)
    == "It's under the headings on line 4, which don't match those that the columns are read by. "
      + "Open that file by itself."
}

test "rows under headings that mean the same are saved, and so are those under a damaged row"
    with test_tabs {
  tab = open_rows([
    top_rows.replace("\n", "\nU1,SOT-23,?,?,?,?\n"),
    "Designator,Footprint,Mid X,Mid Y,Rotation,Layer",
    "C1,0603,15,5,90,bottom",
  ])
  confirm(tab, "Millimeters")
  expect saved_positions(tab)
    == positions_file(saved_top + [Text("C1,0603,15.0000,5.0000,90.0000,bottom")])
  expect listing_of(tab, 3) == "U1 Its X position, “?”, can't be read as a number."
}

test "if a later file's headings name more columns, it's the earlier file that's listed"
    with test_tabs {
  tab = open_dropped("Ref,Package,X,Y,Theta,Side\n{top_rows}\n{headings}\nC1,0603,15,5,90,bottom")
  expect text_of(tab, ".part") == "C1"
  expect text_of(tab, "#undrawn .verdict").starts_with("Outlines are drawn for 1 of 4 rows.")
  expect listing_of(tab, 1) == "Ref Its X position, “X”, can't be read as a number."
  for line in [2, 3] {
    expect listing_of(tab, line)
      == "It's under the headings on line 1, which don't match those that the columns are read by. "
        + "Open that file by itself."
  }
}

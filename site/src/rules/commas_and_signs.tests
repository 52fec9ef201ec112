// How a number's comma is read, given the rest of its file and any sign before it.
import test_tabs { css }
import ../page_helpers { confirm, open_with, positions_file, saved_positions, text_of }
import ./helpers { headings, outcomes, rows_of }

test "1,250 is read only where the file shows that its commas are decimal" {
  doubtful = "R1\t0603\t1,250\t2\t0\ttop"
  expect outcomes(doubtful) == ["Its X position, “1,250”, can't be read as a number."]
  expect outcomes("{doubtful}\nR2\t0603\t3\t2,5\t0\ttop") == ["1.250", "3.000"]
  expect outcomes(doubtful.replace("\t", ";")) == ["1.250"]
}

test "1,250 is 1.25 between semicolons, if no position has a point" {
  read = rows_of("Ref;Package;X;Y;Rot;Side\nR1;0603;1,250;5,500;0;top\nR2;0603;20,500;15,000;0;top")
  expect read.map(row => row.content) is [:part(first), :part(second)]
    and [first.x, first.y, second.x, second.y] == [1.25, 5.5, 20.5, 15.0]
}

test "a comma that can't mark thousands is decimal, even in a file that writes 500.5" {
  (cell, x) = each(("0,250", "0.250"), ("1,25", "1.250"))
  expect outcomes("""
    Ref;Package;X;Y;Rot;Side
    R1;0603;{cell};500.5;0;top
    R2;0603;900.5;900;0;top
    R3;0603;700;900;0;top
    """)
    == [x, "900.500", "700.000"]
}

// Writes a file between semicolons again with another separator, and with each cell in quotes.
fn with_mark(file: Str, mark: Str) -> Text {
  file.lines().map(line => "\"{line.replace(";", "\"{mark}\"")}\"").join("\n")
}

type Whole = Int where 0 <= it <= 9_999_999

test "where points are decimal, a part is drawn in its true place or not at all" (
  sizes: List<Whole>,
  is_y: Bool,
) {
  for size in sizes.first_items(3) + [999, 1000, 999_999] {
    for (sign, number) in [("", size), ("+", size), ("-", -size)] {
      for unit in ["", "mil", " mm"] {
        cell = "{sign}{size.with_commas()}{unit}"
        position = if is_y { "7{unit};{cell}" } else { "{cell};7{unit}" }

        // The rotation's comma makes commas decimal, whatever the separator is.
        file = "Ref;X;Y;Rot;Side\nQ1;{position};0;top\nQ2;2{unit};0.5{unit};22,5;top"
        for mark in [",", ";", "\t", " "] {
          match rows_of(with_mark(file, mark))[0].content {
            :part(part) => expect (if is_y { part.y } else { part.x }) == F64(number)
            :flawed(_) => expect size >= 1000
          }
        }
      }
    }
  }
}

fn is_first_row_doubted(rows: Str) -> Bool {
  match rows_of("Ref;Package;X;Y;Rot;Side\n{rows}")[0].content {
    :part(_) => false
    :flawed(flaw) => flaw.reason().contains("may mark thousands")
  }
}

test "a position is doubted just if it has up to three digits, a comma and three more" {
  (whole, may_be_thousands) =
    each(("", false), ("0", false), ("1", true), ("00", true), ("120", true), ("1200", false))
  fraction = each("", "25", "250", "000", "2500", "2e1")
  cell = "{each("", "-", "+")}{whole},{fraction}"
  expect is_first_row_doubted("R1;0603;{cell};0.5;0;top")
    == (may_be_thousands and fraction is "250" | "000")
}

test "a decimal point counts in the X or Y of any row, and nowhere else" {
  (other, counts) = each(
    ("R2;0603;.5;2;0;top", true),
    ("R2;0603;1;-2.5mm;0;top", true),
    ("R2;0603;1,250.5;2;0;top", true),
    ("R2;0603;1.5;2;;top", true),
    ("R2;\"0603;1.5;2;0;top", true),
    ("#R2;0603;1.5;2;0;top", true),
    ("R2.1;0.5;1;2;22.5;top", false),
    ("R2;0603;n.a.;2;0;top", false),
    ("R2;0603;1.250,5;2;0;top", false),
    ("# Version 1.5", false),
  )
  expect is_first_row_doubted("R1;{each("0603", "USB")};1,250;2;0;top\n{other}") == counts
}

test "a rotation isn't doubted, and a row with another flaw keeps that reason" {
  expect not is_first_row_doubted(
    each(
      "R1;0603;1;2.5;22,500;top",
      "R1;0603;1,250;2.5;;top",
      "R1;0603;1,250;2.5;0;inner",
      "R1;0603;1,250;2.5mm;0;top",
    )
  )
}

test "a sign changes nothing but the sign of its own number" {
  whole = each("", "0", "00", "1", "12", "123", "1234")
  number = "{whole}{each("", ",5", ",25", ",250", ",2500", ".250", ",250.5")}{each("", "mm")}"
  (before, after) = each(("", ";5;0"), ("5;", ";0"), ("5;5;", ""))
  for mark in [",", ";", "\t", " "] {
    [plain, plus, minus] = ["", "+", "-"].map(sign => {
      file = "Ref;X;Y;Rot;Side\nQ1;{before}{sign}{number}{after};top\nQ2;1,250;5;0;top"
      rows_of(with_mark(file, mark)).map(row => match row.content {
        :part(part) => some([part.x.abs(), part.y.abs(), part.degrees.abs()])
        :flawed(_) => none
      })
    }) else panic("there are three")

    expect plus == plain and minus == plain
  }
}

// On the page.

test "1,250 isn't drawn at 1.25 in a file that writes 500.5" with test_tabs {
  tab = open_with("""
    Ref;Package;X;Y;Rot;Side
    R1;0603;1,250;500.5;0;top
    R2;0603;900.5;900;0;top
    R3;0603;700;900;0;top
    """)
  expect text_of(tab, ".part") == "R2 | R3"
  expect text_of(tab, "#undrawn .verdict").starts_with("Outlines are drawn for 2 of 3 rows.")
  expect text_of(tab, "#undrawn tbody tr > *")
    == "2 | R1 | The comma in its X position, “1,250”, may mark thousands, since the file also has decimal points."
}

test "a plus sign doesn't decide whether a comma is decimal" with test_tabs {
  (first, saved) = each(
    ("+123,456", "R3 10.0000"),
    ("-123,456", "R3 10.0000"),
    ("+0,250", "R1 0.2500, R2 1.2500, R3 10.0000"),
    ("-0,250", "R1 -0.2500, R2 1.2500, R3 10.0000"),
  )
  rows = "R1;0603;{first};5;0;top\nR2;0603;1,250;5;0;top\nR3;0603;10;5;0;top"
  tab = open_with("{headings.replace(",", ";")}\n{rows}".replace(";", "\t"))
  confirm(tab, "Millimeters")
  lines = saved.split_text(", ").map(it => "{it.replace(" ", ",0603,")},5.0000,0.0000,top")
  expect saved_positions(tab) == positions_file(lines)
  expect tab.count(css("#undrawn tbody tr")) == 3 - lines.size
}

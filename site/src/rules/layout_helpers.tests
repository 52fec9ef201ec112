// Writes files of known parts in many layouts, and checks what's read from them.
import random
import ./cells { Side }
import ./rows { Row }

pub table Column | heading: Str {
  name           | "Ref"
  package        | "Package"
  x              | "X"
  y              | "Y"
  rotation       | "Rot"
  side           | "Side"
  remark         | "Comment"
}

// How a file is written. `heading_end` and `row_end` are "" or a spare separator.
pub data Layout {
  order: List<Column>,
  mark: Text,
  remark: Text = "10k",
  heading_end: Text = "",
  row_end: Text = "",
}

pub fn shuffled(seed: u64) -> List<Column> {
  var order: List<Column> = Column.all.map(column => column), dice = random.new(seed)
  dice.shuffle(edit order)
  order
}

pub fn Layout.headings(self) -> Text {
  "{@order.map(column => Text(column.heading)).join(@mark)}{@heading_end}"
}

// The cells of the part with this number.
pub fn Layout.cells(self, number: Int) -> List<Text> {
  @order.map(column => match column {
    :name => Text("Q{number}")
    :package => Text("0603")
    :x => "{10 + number}"
    :y => "{20 + number}"
    :rotation => Text("90")
    :side => Text("bottom")
    :remark => Text(@remark)
  })
}

pub fn Layout.row(self, number: Int) -> Text { "{@cells(number).join(@mark)}{@row_end}" }

pub fn is_part(row: Row, number: Int) -> Bool {
  row.content is :part(part)
    and (part.name, part.package, part.side) == ("Q{number}", "0603", Side.bottom)
    and (part.x, part.y, part.degrees) == (F64(10 + number), F64(20 + number), 90.0)
}

pub fn is_part_or_listed(row: Row, number: Int) -> Bool {
  is_part(row, number) or row.content is :flawed(_)
}

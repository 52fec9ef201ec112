// Which column holds what.
import ./cells { Side }

pub table Field | label: Str | noun: Str {
  reference     | "Name"     | "name"
  package       | "Package"  | "package"
  x             | "X"        | "X position"
  y             | "Y"        | "Y position"
  rotation      | "Rotation" | "rotation"
  side          | "Side"     | "side"
}

// Columns count from 0. `only_side` is for a file that has no column for the side.
pub data Columns { positions: Map<Field, Int> = Map(), only_side: Side? = none }

pub fn Columns.gives(self, field: Field) -> Bool {
  @positions.has(field) or (field == :side and @only_side is not none)
}

// Returns none if the field has no column, or the line ends before it.
pub fn Columns.cell(self, cells: [Text], field: Field) -> Str? {
  try cells.get(try @positions.get(field))
}

pub fn Columns.field_at(self, position: Int) -> Field? {
  Field.all.first_where(field => @positions.get(field) == position)
}

// The likeliest heading comes first. Altium's "Ref X" and "Pad X" aren't here, since they aren't
// the middle of the part.
table headings_for(field: Field) -> Str {
  :reference => "designator refdes reference referencedesignator ref 位号 元件位号 name part component"
  :package   => "footprint package packagename pattern symname 封装 封装名称"
  :x         => "midx centerx centrex posx positionx locationx symx xpos xloc x x坐标 坐标x 中心x"
  :y         => "midy centery centrey posy positiony locationy symy ypos yloc y y坐标 坐标y 中心y"
  :rotation  => "rotation rot angle orientation orient symrotate 角度 旋转 旋转角度"
  :side      => "side layer tb boardside 层 板层 图层 板面 面"
}

// "Center-X (mm)" becomes "centerx".
fn plain_heading(heading: Str) -> Text {
  without_marks(heading.cut('(').0.cut('[').0.cut_text("（").0)
}

// A joined file may bring its byte-order mark along.
pub fn without_marks(heading: Str) -> Text {
  var plain = heading.lower_ascii()
  for mark in [" ", "-", "_", ".", "#", "\u{feff}"] { plain = plain.replace(mark, "") }
  plain
}

pub fn Columns.from_headings(headings: [Text]) -> Columns {
  plain = headings.map(heading => plain_heading(heading))
  var columns = Columns {}
  for field in Field.all {
    for wanted in headings_for(field).words() {
      position = plain.find_where(heading => heading == wanted) else continue
      columns.positions[field] = position
      break
    }
  }

  columns
}

// What's assumed of a file that has no headings.
pub fn Columns.in_usual_order(count: Int) -> Columns {
  fields = Field.all.filter(field => Int(field) < count)
  Columns { positions: Map.of(fields, field => (field, Int(field))) }
}

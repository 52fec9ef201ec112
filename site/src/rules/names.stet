// What the parts' names say.
import unicode
import ./rows { Row }

pub type Kind = chip | capacitor | resistor | diode | other

// Goes by the letters before the number, so C12 is a capacitor, and the connector CN1 isn't.
pub fn kind_of(name: Str) -> Kind {
  end = name.bytes.find_where(byte => byte.is_digit()) else return :other
  match name[..end].upper_ascii() {
    "U" | "IC" => :chip
    "C" => :capacitor
    "R" => :resistor
    "D" | "LED" => :diode
    else => :other
  }
}

// The rows that share a name. `name` is spelled as the first of them has it.
pub data Repeat { key name: Text, rows: List<Row> }

pub fn Repeat.lines(self) -> List<Int> { @rows.map(row => row.line.number) }

// A name repeats whatever its case, on either side, and even if a row can't be drawn.
pub fn find_repeats(rows: [Row]) -> List<Repeat> {
  claim every repeat in result { repeat.rows.size >= 2 }

  var by_name = Map<Text, Repeat>()
  for row in rows {
    if row.name.is_empty() { continue }
    by_name.get_or_insert(unicode.name_key(row.name), Repeat { name: row.name, rows: [] }).rows
      .push(row)
  }

  by_name.values().filter(repeat => repeat.rows.size >= 2)
}

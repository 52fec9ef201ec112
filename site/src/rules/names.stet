// What the parts' names say.
import unicode
import ./rows { Row }

pub type Kind = chip | capacitor | resistor | diode | other

// Goes by the letters before the number, so C12 is a capacitor, and the connector CN1 isn't.
pub fn kind_of(name: Str) -> Kind {
  end = name.bytes.find_where(byte => byte.is_digit()) else return :other
  match name[..end].upper_ascii() {
    "U" | "IC" => :chip
    "C" => :capacitor
    "R" => :resistor
    "D" | "LED" => :diode
    else => :other
  }
}

// The rows that share a name. `name` is spelled as the first of them has it.
pub data Repeat { key name: Text, rows: List<Row> }

pub fn Repeat.lines(self) -> List<Int> { @rows.map(row => row.line.number) }

// A name repeats whatever its case, on either side, and even if a row can't be drawn.
pub fn find_repeats(rows: [Row]) -> List<Repeat> {
  claim every repeat in result { repeat.rows.size >= 2 }

  // A repeat has just the rows of its name, and no name that's on two rows is missed.
  claim every repeat in result {
    identical(repeat.rows, rows_named(rows, unicode.name_key(repeat.name)))
  }

  claim every row in rows {
    key = unicode.name_key(row.name)
    if rows_named(rows, key).size >= 2 {
      result.any(repeat => unicode.name_key(repeat.name) == key)
    }
  }

  var by_name = Map<Text, Repeat>()
  for done, row in rows {
    invariant every key, repeat in by_name { key == unicode.name_key(repeat.name) }
    invariant every key: Text { by_name.has(key) or rows_named(rows[..done], key).size == 0 }
    invariant every key, repeat in by_name { identical(repeat.rows, rows_named(rows[..done], key)) }

    if row.name.is_empty() { continue }
    by_name.get_or_insert(unicode.name_key(row.name), Repeat { name: row.name, rows: [] }).rows
      .push(row)
  }

  by_name.values().filter(repeat => repeat.rows.size >= 2)
}

spec fn rows_named(rows: [Row], key: Str) -> [Row] {
  rows.filter(row => not row.name.is_empty() and unicode.name_key(row.name) == key)
}

// What the parts' names say.

pub type Kind = chip | capacitor | resistor | diode | other

// Goes by the letters before the number, so C12 is a capacitor, and the connector CN1 isn't.
pub fn kind_of(name: Str) -> Kind {
  end = name.bytes.find_where(byte => byte.is_digit()) else return :other
  match name[..end].upper_ascii() {
    "U" | "IC" => :chip
    "C" => :capacitor
    "R" => :resistor
    "D" | "LED" => :diode
    else => :other
  }
}

// The units that a file's positions may be in.

pub table Unit | label: Str    | symbol: Str | millimeters: F64 {
  millimeter   | "Millimeters" | "mm"        | 1.0
  inch         | "Inches"      | "in"        | 25.4
  mil          | "Mils"        | "mil"       | 0.0254
}

// `word` is in lower case.
pub table unit_called(word: Str) -> Unit? {
  "mm" or "millimeters" or "millimetres" or "毫米" => :millimeter
  "in" or "inch" or "inches" or "英寸" => :inch
  "mil" or "mils" or "thou"            => :mil
  else                                 => none
}

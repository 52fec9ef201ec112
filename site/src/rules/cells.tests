test "a quoted cell keeps its separators" {
  expect split(`R1, "10k, 1%" ,0603,`, :commas) == ["R1", "10k, 1%", "0603", ""]
  expect split(`  R1   "10k 1%" ""  0603 `, :spaces) == ["R1", "10k 1%", "", "0603"]
  expect split("J1\t0.1\" header\t\t电容", :tabs) == ["J1", "0.1\" header", "", "电容"]
}

test "a quote that isn't closed is refused" {
  expect split(`"R1,0603`, each(Separator.all)) is none
}

test "a position may name its unit" {
  expect read_measure("-12.5") == Measure { number: -12.5, unit: none }
  expect read_measure("492 MIL") == Measure { number: 492.0, unit: :mil }
  expect read_measure("1,5mm", has_decimal_comma: true)
    == Measure { number: 1.5, unit: :millimeter }
}

test "what isn't plainly a position is refused" {
  expect read_measure(each("", "mm", "12cm", "1O.5", "1,250", "NaN", "inf", "1e300", "十二"))
    is none
}

test "a comma is known to be decimal only where it can't mark thousands" {
  expect ["12,5", "-0,125", "1234,567", "3,25mm"].all(cell => shows_decimal_comma(cell))
  expect not ["1,250", "-123,456", "1,234.5", "12.5", "a,b"].any(cell => shows_decimal_comma(cell))
}

test "rotations and sides are read as the common tools write them" {
  expect ["90", "90.0°", "R90"].all(cell => read_degrees(cell) == 90.0)
  expect read_degrees("MR90") is none
  expect ["Top", "T", "Top Layer", "顶层"].all(cell => read_side(cell) == Side.top)
  expect ["bottom", "B", "BottomLayer", "底层"].all(cell => read_side(cell) == Side.bottom)
  expect read_side("inner") is none and read_side("2") is none
}

test "no text makes a reader panic" (text: Text, separator: Separator) {
  _ = split(text, separator)
  _ = shows_decimal_comma(text)
  _ = shows_decimal_point(text)
  _ = may_mark_thousands(text)
  _ = read_degrees(text)
}

test "each word for a side means that side, in any case" {
  (side, words) = each(
    (Side.top, "Top,T,TopLayer,Top Layer,Top Side,Front,F,F.Cu,顶层,顶面,正面"),
    (Side.bottom, "Bottom,Bot,B,BottomLayer,Bottom Side,Back,B.Cu,底层,底面,背面,反面"),
  )
  word = each(words.split(',').list())
  expect read_side(each(Text(word), word.lower_ascii(), word.upper_ascii())) == side
}

test "each word for a unit means that unit" {
  (unit, words) = each(
    (Unit.millimeter, "mm millimeters millimetres 毫米"),
    (Unit.inch, "in inch inches 英寸"),
    (Unit.mil, "mil mils thou"),
  )
  expect unit_called(each(words.words().list())) == unit
}

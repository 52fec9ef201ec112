// Puts a phrase in each place where a file may mention its units.
fn hints_from(phrase: Str) -> List<Unit?> {
  files: List<Text> = [
    "Ref,X ({phrase}),Y ({phrase})",
    "Ref,X [{phrase}],Y [{phrase}]",
    "Units: {phrase}\nRef,X,Y",
    "Units used:,{phrase},\nRef,X,Y",
    "## Unit = {phrase}, Angle = deg.\nRef,X,Y",
  ]
  files.map(text => {
    sheet = Sheet.from_text(text)
    hinted_unit(sheet, sheet.format.likely_columns())
  })
}

fn each_word() -> (Unit, Text) {
  (unit, words) = each(
    (Unit.millimeter, "mm MM millimeters 毫米"),
    (Unit.inch, "in inch Inches 英寸"),
    (Unit.mil, "mil mils thou"),
  )
  (unit, each(words.words().list()))
}

test "a unit is found wherever it's mentioned, with or without “in”" {
  (unit, word) = each_word()
  expect hints_from("{each("", "in ", "In ")}{word}").all(hint => hint == unit)
}

test "a fraction of a unit is never taken for that unit" {
  (_, word) = each_word()
  phrase = each("0.001 _", "1/1000 _", "_/100", "_ x 1000", "tenths of a _", "in 0.1 _")
  expect hints_from(phrase.replace("_", word)).all(hint => hint is none)
}

test "“in” before any other word isn't a unit" {
  expect hints_from(each("in stock", "in production", "in microns")).all(hint => hint is none)
}

// Which words in a file count as a mention of its unit.
import sim
import test_tabs
import ../page_helpers { open_with, text_of, unit_mentioned }
import ./helpers { headings, kept_unit_of, rows_of }

test "a file's own mention of its units is found" {
  expect kept_unit_of("## Unit = inches, Angle = deg.\n{headings}") == Unit.inch
  expect kept_unit_of("Units used: mil\n{headings}") == Unit.mil
  expect kept_unit_of("Ref,Center-X(mm),Center-Y(mm)") == Unit.millimeter
  expect kept_unit_of("R1,0603,1mil,2mil,0,top") == Unit.mil
  expect kept_unit_of("500 units in this order\n{headings}\nR1,0603,1,2,0,top") is none
}

test "“in mm” doesn't mean inches" {
  expect kept_unit_of(each("Ref,X (in mm),Y (in mm)", "Units: in mm\n{headings}"))
    == Unit.millimeter
}

test "a thousandth of an inch isn't an inch" {
  expect kept_unit_of("Ref,X (0.001 inch),Y (0.001 inch)") != Unit.inch
}

// Puts a phrase in each place where a file may mention its units.
fn units_from(phrase: Str) -> List<Unit?> {
  files: List<Text> = [
    "Ref,X ({phrase}),Y ({phrase})",
    "Ref,X [{phrase}],Y [{phrase}]",
    "Units: {phrase}\nRef,X,Y",
    "Units used:,{phrase},\nRef,X,Y",
    "## Unit = {phrase}, Angle = deg.\nRef,X,Y",
    "Ref,X ({phrase}.),Y ({phrase}.)",
    "Ref,X（单位：{phrase}）,Y（单位：{phrase}）",
    "Units: {phrase}. Revision 2\nRef,X,Y",
    "Board 1 (Unit: {phrase}) 2027\nRef,X,Y",
    "\"Units: {phrase}\" 2027\nRef X Y",
    "Units used:;\"{phrase}\";;\nRef;X;Y",
    "设计单位：华强，单位：{phrase}，角度：度\nRef,X,Y",
  ]
  files.map(text => kept_unit_of(text))
}

fn each_word() -> (Unit, Text) {
  (unit, words) = each(
    (Unit.millimeter, "mm MM millimeters 毫米"),
    (Unit.inch, "in inch Inches 英寸"),
    (Unit.mil, "mil mils thou"),
  )
  (unit, each(words.words().list()))
}

test "a unit is found wherever it's mentioned, with or without “in”" {
  (unit, word) = each_word()
  expect units_from("{each("", "in ", "In ")}{word}").all(found => found == unit)
}

test "a fraction of a unit is never taken for that unit" {
  (_, word) = each_word()
  phrase = each("0.001 _", "1/1000 _", "_/100", "_ x 1000", "tenths of a _", "in 0.1 _", "_ x .001")
  expect units_from(phrase.replace("_", word)).all(found => found is none)
}

test "“in” before any other word isn't a unit" {
  expect units_from(each("in stock", "in production", "in microns")).all(found => found is none)
}

const wrappers: List<Text> = [
  "_",
  `"_"`,
  "'_'",
  "“_”",
  "(_)",
  "[_]",
  "\{_}",
  "<_>",
  "（_）",
  "【_】",
  "「_」",
]

// A line that mentions a unit, with `_` in the unit's place. `mark` is the file's separator.
fn any_mention(mark: Str) -> Text {
  start = sim.one_of(["", "# ", "## "])
  label = sim.one_of(["Unit", "UNITS", "Units used", "单位", "坐标单位"])
  colon = sim.one_of([":", ": ", " = ", "：", " ： ", "：\u{3000}", "＝"])
  stop = sim.one_of(["", ".", "。"])
  wrapper = sim.one_of(wrappers)
  mention = sim.one_of([
    wrapper.replace("_", "{label}{colon}_{stop}"),
    wrapper.replace("_", "{label}{colon}_") + stop,
    "{label}{colon}{wrapper}{stop}",
  ])
  "{start}{mention}{mark.repeat(Sim.below(7))}"
}

test "however it's punctuated, a mention is evidence, and keeps another unit's rows out" (
  first: Unit,
  second: Unit,
) {
  for mark in [",", ";", "\t", " "] {
    for _ in 0..10 {
      mention = any_mention(mark)
      part = "Ref,Package,X,Y,Rot,Side\nR1,0603,1,2,0,top\n".replace(",", mark)
      files = [first, second].map(unit => "{mention.replace("_", unit.symbol)}\n{part}")
      expect (mention, kept_unit_of(files[0])) == (mention, some(first))

      drawn = rows_of(files.join("")).filter(row => row.content is :part(_))
      expect (mention, drawn.map(row => row.line.number))
        == (mention, if first == second { [3, 6] } else { [3] })
    }
  }
}

test "a unit that's mentioned in Chinese is evidence on the page" with test_tabs {
  tab = open_with("# 单位：毫米\nRef,Package,X,Y,Rot,Side\nR1,0603,10,5,0,top\nR2,0603,50,25,0,top")
  expect unit_mentioned(tab) == "millimeters"
  expect text_of(tab, "#units-label") == "Millimeters, inferred"
}

// Reads the unit that a line or a heading mentions.
import ./units { Unit, unit_called }

// Only the word after a colon or an equals sign counts, or "a unit with mil spec parts" would. Each
// "unit" is tried, since 单位 can also mean a company.
pub fn unit_stated_in(line: Str) -> Unit? {
  for rest in line.lower_ascii().replace("单位", "unit").split_text("unit")[1..] {
    plain = plainly_punctuated(rest)
    after_colon = plain.cut(':').1 else continue
    phrase = after_colon.split(',').list().first_where(part => not part.is_blank()) else continue
    if unit_called(unit_words(phrase).first() else continue) is some(unit) { return unit }
  }

  none
}

pub fn first_unit_in(heading: Str) -> Unit? {
  plain = plainly_punctuated(heading.lower_ascii()).replace(",", " ").replace(":", " ")
  unit_words(plain).filter_map(word => unit_called(word)).first()
}

// Whatever ends a phrase becomes a comma, and whatever opens one becomes a space.
fn plainly_punctuated(text: Str) -> Text {
  var plain = ""
  for character in text.chars {
    match character {
      '=' | '：' | '＝' => plain.add(":")
      ',' | ';' | '\t' | '，' | '；' | '。' => plain.add(" , ")
      ')' | ']' | '}' | '>' | '）' | '】' | '」' | '”' | '’' => plain.add(" , ")
      '(' | '[' | '{' | '<' | '（' | '【' | '「' | '“' | '‘' | '\u{3000}' => plain.add(" ")
      '\'' => plain.add("\"")
      else => plain.push_char(character)
    }
  }

  // These end a phrase only before a space, since a point may be decimal, and a quote may open one.
  "{plain} ".replace("\" ", " , ").replace("\"", " ").replace(". ", " , ")
}

// The words of a phrase that may name its unit. "0.001 inch" and "tenths of a mil" have none, and
// "in" means inches only at the end.
fn unit_words(phrase: Str) -> List<Str> {
  words = phrase.words().list()
  if phrase.bytes.any(byte => byte.is_digit()) or words.has("of") { return [] }
  words.filter(word => word != "in" or words.last() == "in")
}

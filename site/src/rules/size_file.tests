const top = "Package,Along X,Along Y,Same as,Swapped"

fn faults_in(lines: Str) -> List<Text> {
  :bad_lines(bad_lines) = read_sizes("{top}\n{lines}") else return []
  bad_lines.map(bad => "{bad.line}: {bad.reason}")
}

const kinds: List<Entry> = [
  Entry { name: "0603", width: 0.001, height: 1000.0 },
  Entry { name: "插座, 2P", link: Link { name: "JST", is_swapped: true } },
  Entry { name: "603", link: Link { name: "0603" } },
  Entry { name: "HALF", height: 8.94 },
  Entry { name: "=1+1" },
]

test "a table is written with its mark and headings, and no name can run as a formula" {
  expect write_sizes(kinds).split_text("\r\n").list() == [
    "\u{feff}{top}",
    "0603,0.001,1000,,",
    `"插座, 2P",,,JST,yes`,
    "603,,,0603,",
    "HALF,,8.94,,",
    `"'=1+1","","","",""`,
    "",
  ]
  expect read_sizes(write_sizes(kinds)) == :entries(kinds)
}

test "blank lines, spaces and case don't matter, however the lines end" {
  end = each("\n", "\r\n", "\r")
  lines = [
    "\u{feff}",
    `"package", along x,ALONG Y,Same as,Swapped`,
    " \u{3000}",
    " A , 1 ,.5,,",
    `B,,, "a" ,Yes`,
  ]
  expect read_sizes(lines.join(end)) == :entries([
    Entry { name: "A", width: 1.0, height: 0.5 },
    Entry { name: "B", link: Link { name: "a", is_swapped: true } },
  ])
}

test "other headings are refused" {
  text = each(
    "",
    "\u{feff}",
    "A,1,1,,",
    "Ref,Package,X,Y,Rot,Side",
    "{top},Note",
    "\"{top}",
    "Package,Along Y,Along X,Same as,Swapped",
    top.replace(",", ";"),
  )
  expect read_sizes("{text}\n") == :other_headings
}

test "each bad line is listed with its own reason" {
  limits = "A length is from 0.001 to 1000 mm, with at most three decimals."
  expect faults_in(
    "A,1,1,,\nB,0,1,,\nC,1,1,0603,\na,2,2,,\n,1,1,,\nD,1.0005,1,,\nE,,,0603,maybe\nF,1,1,,yes\nG,1,1"
  )
    == [
      "3: Its length along X is “0”. {limits}",
      "4: It has both a length and a link.",
      "5: “a” is already on line 2.",
      "6: Its package has no name.",
      "7: Its length along X is “1.0005”. {limits}",
      "8: Swapped is “maybe”, and has to be “yes” or blank.",
      "9: Swapped is “yes”, but it has no link.",
      "10: It has 3 cells, and needs five.",
    ]
  expect faults_in(
    "\n\"A,1,1,,\nB,1,1000.001,,\nb,1,1,,\nC,,1,A,\nD,1,1,,,\nE\n,,,,\nF,\"1,5\",1,,\nG,1,1,,"
  )
    == [
      "3: A quotation mark isn't closed.",
      "4: Its length along Y is “1000.001”. {limits}",
      "5: “b” is already on line 4.",
      "6: It has both a length and a link.",
      "7: It has 6 cells, and needs five.",
      "8: It has 1 cell, and needs five.",
      "9: Its package has no name.",
      "10: Its length along X is “1,5”. {limits}",
    ]
}

// Whatever CSV, a spreadsheet or trimming might treat specially.
table Piece  | text: Str {
  letter     | "a"
  chinese    | "插"
  digits     | "06"
  comma      | ","
  semicolon  | ";"
  quote      | "\""
  apostrophe | "'"
  equals     | "="
  plus       | "+"
  minus      | "-"
  at         | "@"
  hash       | "#"
  space      | " "
  tab        | "\t"
  backslash  | "\\"
  mark       | "\u{feff}"
}

type Content = lengths(Length?, Length?) | link(List<Piece>, Bool)

fn spelled(pieces: [Piece]) -> Text {
  name = Text(unicode.trim(pieces.map(piece => piece.text).join("")))
  if name.is_empty() { "blank" } else { name }
}

test "an exported table comes back the same" (lines: List<(List<Piece>, Content)>) {
  entries = Map
    .of(
      lines,
      ((pieces, content)) => (
        key_of(spelled(pieces)),
        match content {
          :lengths(width, height) => Entry { name: spelled(pieces), width, height }
          :link(other, is_swapped) => Entry {
            name: spelled(pieces),
            link: Link { name: spelled(other), is_swapped },
          }
        },
      ),
    )
    .values()
  expect read_sizes(write_sizes(entries)) == :entries(entries)
}

test "every name of up to four odd pieces comes back the same" {
  set_time_limit(120s)
  (first, second) = (each(Piece.all), each(Piece.all))
  for third in Piece.all {
    for fourth in Piece.all {
      name = spelled([first, second, third, fourth])
      entries: List<Entry> = [Entry { name, link: Link { name } }]
      expect read_sizes(write_sizes(entries)) == :entries(entries)
    }
  }
}

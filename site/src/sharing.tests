import test_tabs { BrowserTab, css }
import ./page_helpers {
  add_customer, choose, give_size, open_sizes, paste, saved_by, saved_name, saved_report,
  section_of, show_sizes, size_shown, text_of,
}

with test_tabs

const top = "Package,Along X,Along Y,Same as,Swapped"

const board = """
  Ref,Package,X,Y,Rot,Side
  J1,USB-C,0,0,0,top
  J2,"插座, 2P",20,0,0,top
  J3,HALF,0,20,0,top
  J4,HDR,20,20,0,top
  J5,A,40,20,0,top
  """

fn import_sizes(tab: BrowserTab, contents: [u8]) {
  tab.add_file("sizes.csv", "text/csv", contents)
  tab.type(css("#packages input[type=file]"), "sizes.csv")
}

fn export_sizes(tab: BrowserTab) -> List<u8> { saved_by(tab, "Export").body }

fn exported(lines: [Str]) -> List<u8> {
  concat(["\u{feff}{top}\r\n", lines.map(line => "{line}\r\n").join("")])
}

test "an import replaces and adds lines, and its export comes back the same" {
  gbk: List<u8> = [0xb2, 0xe5, 0xd7, 0xf9]
  socket = each(concat(["插座"]), gbk)
  tab = open_sizes(board)
  give_size(tab, "A", "1", "2")
  add_customer(tab, "Acme")
  give_size(tab, "USB-C", "9", "7")
  give_size(tab, "HDR", "5", "2.5")
  import_sizes(tab, concat([
    "{top}\nusb-c,8.94,7.3,,\n\"",
    socket,
    ", 2P\",,,JST,yes\nJST,6,4.5,,\nHALF,3,,,",
  ]))
  expect tab.is_visible("sizes.csv was imported into Acme's table: 3 lines added, 1 replaced.")
  expect ["usb-c", "插座, 2P", "HALF", "HDR"].map(name => size_shown(tab, name))
    == ["8.94 by 7.3", "4.5 by 6", "3 by blank", "5 by 2.5"]
  expect text_of(tab, ".part.cross") == "J3"

  file = export_sizes(tab)
  expect saved_name(tab) == "Acme package sizes.csv"
  expect file == exported([
    "HDR,5,2.5,,",
    "usb-c,8.94,7.3,,",
    `"插座, 2P",,,JST,yes`,
    "JST,6,4.5,,",
    "HALF,3,,,",
  ])

  add_customer(tab, "Kyoto")
  expect export_sizes(tab) == exported([])
  import_sizes(tab, file)
  expect tab.is_visible("sizes.csv was imported into Kyoto's table: 5 lines added, 0 replaced.")
  expect export_sizes(tab) == file

  choose(tab, "No customer")
  expect export_sizes(tab) == exported(["A,1,2,,"])
}

test "with no customer, an import goes in the engineer's table, where a standard name is new" {
  tab = open_sizes(board)
  import_sizes(tab, "{top}\n0603,1.6,0.8,,".bytes)
  expect tab.is_visible("sizes.csv was imported into your own table: 1 line added, 0 replaced.")
  tab.reload()
  show_sizes(tab)
  expect export_sizes(tab) == exported(["0603,1.6,0.8,,"])
}

test "a file with bad lines changes nothing, and each of them is listed" {
  tab = open_sizes(board)
  if each(false, true) { add_customer(tab, "Acme") }
  before = saved_report(tab)
  import_sizes(
    tab,
    "{top}\nA,1,1,,\nB,0,1,,\nC,1,1,0603,\na,2,2,,\n,1,1,,\nD,1.0005,1,,\nE,,,0603,maybe\nF,1,1,,yes\nG,1,1".bytes,
  )
  expect text_of(tab, "#rejection .verdict") == "8 lines are bad, so nothing was changed."
  expect text_of(tab, "#rejection tbody tr > :first-child") == "3 | 4 | 5 | 6 | 7 | 8 | 9 | 10"
  reasons = tab.texts(css("#rejection tbody tr > :last-child"))
  expect Set.of(reasons).size == 8 and reasons[2] == "“a” is already on line 2."
  tab.click("Close")
  expect saved_report(tab) == before and export_sizes(tab) == exported([])
}

test "a placement file, or one that's over a placement file's limits, isn't imported" {
  set_time_limit(120s)
  (contents, reason) = each(
    (Text(board), "Its headings have to be {top}."),
    ("{top}\nA,1,1,,{"\n".repeat(20_000)}", "It has over 20,000 lines."),
    ("{top}\nA,1,1,,{" ".repeat(2_000_000)}", "It's over 2 MB."),
  )
  tab = open_sizes(board)
  add_customer(tab, "Acme")
  before = saved_report(tab)
  import_sizes(tab, contents.bytes)
  expect tab.is_visible("sizes.csv wasn't imported. {reason}")
  expect saved_report(tab) == before and export_sizes(tab) == exported([])
}

test "an import that can't be stored says so, and none of it outlasts a reload" {
  tab = open_sizes(board)
  has_customer = each(false, true)
  if has_customer { add_customer(tab, "Acme") }
  give_size(tab, "A", "1", "2")
  tab.set_storage_full(true)
  import_sizes(tab, "{top}\nA,3,3,,\nB,4,4,,".bytes)
  expect tab.has_text(css("body"), "Your changes couldn't be saved on this device.")
  tab.reload()
  show_sizes(tab)
  if has_customer { choose(tab, "Acme") }
  expect export_sizes(tab) == exported(["A,1,2,,"])
}

test "a table that has outgrown one file is exported in full, with a warning" {
  set_time_limit(120s)
  tab = open_sizes(board)
  add_customer(tab, "Acme")
  for letter in ["M", "N"] {
    import_sizes(tab, "{top}\n{letter.repeat(1_000_000)},1,1,,".bytes)
  }

  expect export_sizes(tab).size > 2_000_000
  expect tab.is_visible(
    "Acme package sizes.csv was saved, but has to be split before it's imported. It's over 2 MB."
  )
}

test "each of 5,000 packages in one chain of links has its outline" {
  set_time_limit(180s)
  tab = open_sizes(board)
  links = List.filled_by(4999, i => "N{i + 1},,,N{i + 2},\n")
  import_sizes(tab, "{top}\n{links.join("")}N5000,2,1,,".bytes)
  expect tab.is_visible(
    "sizes.csv was imported into your own table: 5,000 lines added, 0 replaced."
  )
  paste(
    tab,
    List.filled_by(5000, i => "U{i},N{i + 1},{i % 100 * 3},{i / 100 * 3},0,top\n").join(""),
  )
  packages = section_of(tab, "Packages")
  expect packages.size == 5000 and packages.all(line => line.contains(": 2 × 1 mm, "))
  expect tab.count(css(".part.body")) == 5000
}

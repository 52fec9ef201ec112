import test_tabs { BrowserTab, TabStorageArea, css, open_tab, wait }
import ./page_helpers {
  add_customer, drop, enter, make_same_as, open_dropped, open_sizes, open_with, outline_of,
  show_sizes, text_of,
}

with test_tabs

test "a dropped file is drawn, each part on its own side, at its position and rotation" {
  tab = open_dropped("R1,1206,10,20,0,top\nC1,1206,40,5,90,bottom", name: "board.csv")
  expect text_of(tab, "#file-name") == "board.csv"
  expect text_of(tab, "#side-top .part") == "R1" and text_of(tab, "#side-bottom .part") == "C1"
  expect outline_of(tab, 1) == "M8.4,-19.2 11.6,-19.2 11.6,-20.8 8.4,-20.8Z"
  expect outline_of(tab, 2) == "M40.8,-3.4 40.8,-6.6 39.2,-6.6 39.2,-3.4Z"
  expect tab.attribute(css("#side-top .far-side"), "d") == outline_of(tab, 2)
}

test "a file may be in UTF-8, UTF-16, GBK or Latin-1" {
  rest = ",0603,1,2,0,top"
  var utf16 = List<u8>(), big_endian = List<u8>()
  for unit in "\u{feff}电1{rest}".to_utf16() { utf16.put_le16(unit) }
  for unit in "\u{feff}电4{rest}".to_utf16() { big_endian.put_be16(unit) }
  gbk: List<u8> = [0xb5, 0xe7, '2']
  latin1: List<u8> = [0xb5]
  files = [
    (utf16, "电1"),
    (concat([gbk, rest]), "电2"),
    (concat([latin1, rest]), "µ"),
    (concat(["\u{feff}电3", rest]), "电3"),
    (big_endian, "电4"),
  ]

  tab = open_tab("/")
  for (bytes, name) in files {
    drop(tab, "board.csv", bytes)
    expect text_of(tab, ".part") == name
  }
}

test "a file that can't be used is refused, and the open one stays" {
  (contents, reason) = each(
    ("PK\u{3}\u{4}\0\0", "It isn't text. If it's a spreadsheet, save it as CSV."),
    (" \n", "It's empty."),
  )
  tab = open_dropped("R1,0603,1,2,0,top", name: "board.csv")
  drop(tab, "bad", contents.bytes)
  expect tab.is_visible("bad wasn't opened. {reason}")
  expect text_of(tab, "#file-name") == "board.csv"
}

test "a huge file is refused" {
  set_time_limit(120s)
  tab = open_dropped("R1,0603,1,2,0,top", name: "board.csv")
  drop(tab, "huge", "x".repeat(2_000_001).bytes)
  expect tab.is_visible("huge wasn't opened. It's over 2 MB.")
  expect text_of(tab, "#file-name") == "board.csv"
}

test "dropping two files says that only one was opened" {
  tab = open_tab("/")
  for name in ["top.csv", "bottom.csv"] { tab.add_file(name, "text/csv", "R1,0603,1,2,0,top") }
  tab.drop_files(css(".app"), ["top.csv", "bottom.csv"])
  expect tab.is_visible("Only top.csv was opened. To see two files as one, paste both.")
}

test "rows can be pasted, and a sample brought back" {
  tab = open_tab("/")
  tab.click("Paste rows")
  expect tab.is_disabled("Inspect")
  tab.type("Rows to inspect", "R7\t0603\t1\t2\t0\ttop")
  tab.click("Inspect")
  expect text_of(tab, ".part") == "R7"
  tab.click("Samples")
  tab.click("Sample: a motor driver from KiCad")
  expect text_of(tab, "#units-label") == "Inches, inferred"
}

test "a paste of too many lines is refused, and kept to be shortened" {
  tab = open_with("x\n".repeat(20_001))
  expect tab.is_visible("Pasted text wasn't opened. It has over 20,000 lines.")
    and tab.is_visible("Inspect")
}

test "20,000 lines are opened and one more is refused, however they end" {
  set_time_limit(120s)
  ends = each("\n\n", "\r\n\r\n", "\r\r", "\r \n")
  most = "R1,0603,1,2,0,top{ends.repeat(10_000)}"
  tab = open_tab("/")
  drop(tab, "most", most.bytes)
  drop(tab, "more", "{most}x".bytes)
  expect text_of(tab, "#file-name") == "most"
  expect tab.is_visible("more wasn't opened. It has over 20,000 lines.")
}

test "a paste has the same limit on its size as a file" {
  set_time_limit(120s)
  tab = open_with("x".repeat(2_000_001))
  expect tab.is_visible("Pasted text wasn't opened. It's over 2 MB.")
}

test "nothing is stored of a file but the packages that are given a size" {
  tab = open_tab("/")
  tab.click("Paste rows")
  tab.paste("Rows to inspect", "SECRET1,USB,1,2,0,top\nJ2,SECRET2,9,2,0,top")
  wait(10s)
  expect not all_stored(tab).contains("SECRET")

  tab.click("Inspect")
  show_sizes(tab)
  enter(tab, "USB along X", "8")
  tab.click("Save positions")
  tab.reload()
  expect all_stored(tab).contains("USB") and not all_stored(tab).contains("SECRET")
}

test "a customer's record has only their name and their lines" {
  tab = open_sizes("SECRET1,603,1,2,0,top\nJ2,SECRET2,9,2,0,top")
  add_customer(tab, " Acme ")
  make_same_as(tab, "603", "0603")
  tab.reload()
  expect tab.stored_file("customers/acme")?.text()
    == `{"name":"Acme","entries":[{"name":"603","link":{"name":"0603","is_swapped":false}}]}`
  expect not all_stored(tab).contains("SECRET")
}

fn all_stored(tab: BrowserTab) -> Text {
  TabStorageArea.all
    .flat_map(area => tab.stored_keys(area).filter_map(key => tab.stored(area, key)))
    .join("\n")
}

import test_tabs { BrowserTab, css, wait }
import ../page_helpers { enter, open_sizes, open_with, outline_of, paste, show_sizes, text_of }

with test_tabs

const with_socket =
  "R1,2512,10,10,0,top\nJ1,USB,16,10,0,top\nJ2,usb,40,30,0,top\nR2,2512,40,10,0,top"

test "an unknown package has no outline until both of its sizes are given" {
  tab = open_sizes(with_socket)
  expect text_of(tab, "#packages tbody tr > :nth-child(-n+2)") == "USB | 2 | 2512 | 2"
  expect text_of(tab, "[role=tab] .badge") == "1 missing"
  enter(tab, "USB along X", "8")
  expect text_of(tab, ".part.cross") == "J1 | J2" and text_of(tab, ".part.colliding") == ""
  expect text_of(tab, "#packages td .badge") == "No size | Yours | Standard"

  enter(tab, "USB along Y", "6")
  expect outline_of(tab, 2) == "M12,-7 20,-7 20,-13 12,-13Z"
  expect text_of(tab, ".part.cross") == "" and text_of(tab, ".part.colliding") == "J1 | R1"
  expect text_of(tab, "#packages td .badge") == "Yours | Standard"
}

const refusal =
  "USB along Y: This isn't valid. A length is from 0.001 to 1000 mm, with at most three decimals."

test "a refusal still says what's allowed once the field has been left" {
  tab = open_sizes(with_socket)
  tab.type("USB along Y", "0")
  tab.press("tab")
  expect text_of(tab, "#refusals .alert > span") == refusal and tab.value("USB along Y") == ""
}

test "what isn't a size is refused, with the limits" {
  tab = open_sizes(with_socket)
  enter(tab, "USB along X", "8")
  enter(tab, "USB along Y", each("0", "-2", "six", "5000", "1.0005"))
  expect text_of(tab, ".part.cross") == "J1 | J2"
  expect text_of(tab, "#refusals .alert > span") == refusal

  enter(tab, "USB along Y", "6")
  expect text_of(tab, ".part.cross") == "" and text_of(tab, "#refusals") == ""
}

test "a standard size can be swapped, cleared and brought back" {
  tab = open_sizes(with_socket)
  tab.click("Swap X and Y of 2512")
  expect ["X", "Y"].map(axis => tab.value("2512 along {axis}").to_float()) == [3.2, 6.3]
  expect outline_of(tab, 1) == "M8.4,-6.85 11.6,-6.85 11.6,-13.15 8.4,-13.15Z"
  enter(tab, "2512 along X", "")
  expect text_of(tab, ".part.body") == ""
  tab.click("Reset 2512")
  expect outline_of(tab, 1) == "M6.85,-8.4 13.15,-8.4 13.15,-11.6 6.85,-11.6Z"
}

test "two tabs share their sizes, which outlast a reload" {
  (first, second) = (open_sizes(with_socket), open_sizes(with_socket))
  first.type("USB along X", "8")
  enter(second, "USB along Y", "6")
  first.press("enter")
  first.reload()
  paste(first, with_socket)
  expect [first, second].all(tab => outline_of(tab, 2) == "M12,-7 20,-7 20,-13 12,-13Z")
}

test "new sizes can change inferred units, but not confirmed ones" {
  (confirms, label) = each((false, "Inches, inferred"), (true, "Millimeters, confirmed"))
  tab = open_with(with_socket)
  if confirms { tab.click("Confirm millimeters") }
  show_sizes(tab)
  enter(tab, "USB along X", "100")
  enter(tab, "USB along Y", "100")
  expect text_of(tab, "#units-label") == label
}

test "packages that the file doesn't use are listed on request" {
  tab = open_sizes(with_socket)
  tab.type("Search packages", "dpak")
  wait(1s)
  expect text_of(tab, "#packages .name") == ""
  tab.click("Include those not in this file")
  expect text_of(tab, "#packages .name") == "DPAK"
}

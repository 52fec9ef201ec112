import test_tabs { css }
import ../page_helpers { open_with, outline_of, text_of }

with test_tabs

test "a file with no side is drawn once the engineer says which it is" {
  tab = open_with("R1,2512,10,10,0\nR2,2512,30,20,0")
  guessed = "With no headings, the columns were taken as name, package, X, Y and rotation."
  expect text_of(tab, ".alert span") == "No column was found for: side. {guessed}"
  expect text_of(tab, ".part") == "" and tab.count(css("#undrawn tbody tr")) == 2
  expect tab.count(css(".no-parts", text: "No row could be placed. Findings has the reasons.")) == 2
  tab.click("Check the columns")
  tab.type("Every part is on", "Bottom")
  expect text_of(tab, "#side-bottom .part") == "R1 | R2"
  expect text_of(tab, ".no-parts") == "No parts are placed on this side."
  tab.click("Findings")
  expect text_of(tab, ".alert span") == guessed
}

test "choosing another column redraws the board, and the units need confirming again" {
  tab = open_with("R1,2512,10,10,0,top,50\nR2,2512,30,20,0,top,70")
  expect tab.is_visible(
    "With no headings, the columns were taken as name, package, X, Y, rotation and side."
  )
  tab.click("Confirm millimeters")
  tab.click("File")
  tab.type("X", "Column 7")
  expect outline_of(tab, 1) == "M46.85,-8.4 53.15,-8.4 53.15,-11.6 46.85,-11.6Z"
  expect text_of(tab, "#units-label") == "Millimeters, inferred"
}

test "a file that's all on one line doesn't offer a column for each of its cells" {
  tab = open_with(`{"ref":"R1","x":1.5,"y":2.5},`.repeat(300))
  tab.click("Check the columns")
  expect tab.count(css(".fields > :first-child option")) == 201
}

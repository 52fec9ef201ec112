import test_tabs { BrowserTab, css }
import ../page_helpers { open_with, outline_of, text_of }

with test_tabs

// The two crosses span 10 to 50 mm along X, and 0 to 20 mm along Y.
const framed = "# Unit = mm\nR1,1206,20,10,90,top\nJ1,USB,10,0,0,top\nJ2,USB,50,20,0,top"

test "the drawing frames the parts with a margin, from either side" {
  tab = open_with(framed)
  expect tab.attribute(css("#side-top"), "viewBox") == "8 -22 44 24"
  tab.click("Turn over")
  expect tab.attribute(css("#side-top"), "viewBox") == "-52 -22 44 24"
}

test "the grid's lines are as far apart as its caption says" {
  tab = open_with(framed)
  expect text_of(tab, "#figure-top figcaption .end") == "10 mm grid"
  grid = tab.attribute(css("#side-top .grid"), "d") else panic("there's a grid")
  expect grid.contains("M20,") and grid.contains("M30,") and not grid.contains("M25,")
  expect grid.contains(",-10 ") and grid.contains(",-20 ") and not grid.contains(",-15 ")
}

test "a quarter turn brings the marked edge to the bottom, and a cross is at its part's position" {
  tab = open_with(framed)
  expect tab.attribute(css(".part .edge"), "d") == "M19.2,-8.4 20.8,-8.4"
  expect tab.attribute(css("[data-line='4']"), "transform")?.starts_with("translate(50,-20)")
    == true
}

test "each thumbnail shows its own unit or flip" {
  tab = open_with("{framed}\nC1,1206,15,5,0,bottom")
  expect tab.attribute(css("[data-unit=inch] .dots.on-bottom"), "d") == "M381,-127h0"
  expect tab.attribute(css("[data-flip=left_right] .dots.on-bottom"), "d") == "M45,-5h0"
  expect tab.attribute(css("[data-flip=left_right] .on-bottom:not(.dots)"), "d")
    == "M43.4,-4.2 46.6,-4.2 46.6,-5.8 43.4,-5.8Z"
}

test "a cross is drawn on its own side" {
  tab = open_with("{framed}\nJ3,USB,15,5,0,bottom")
  expect text_of(tab, "#side-top .cross") == "J1 | J2"
    and text_of(tab, "#side-bottom .cross") == "J3"
}

test "a name is at the middle of its part, and runs along it" {
  expect open_with(framed).attribute(css(".body text"), "transform")
    == "translate(20,-10) rotate(-90) scale(0.112)"
}

// A path's points, whichever way round it goes. Y points down.
fn points_of(path: Str) -> List<Text> {
  path.trim_prefix("M").trim_suffix("Z").words().list().map(point => Text(point)).sorted()
}

// The ends of the mark that's drawn for a line of the file.
fn mark_of(tab: BrowserTab, line: Int) -> List<Text> {
  points_of(tab.attribute(css(".stage [data-line='{line}'] .edge"), "d") else panic("it has one"))
}

test "a diode that's rotated from below has its mark at the same end, whichever way it's seen" {
  tab = open_with("""
    Ref,Package,X,Y,Rot,Side
    R1,0603,0,0,0,top
    R2,0603,30,20,0,top
    D1,SOD-123,10,10,0,bottom
    D2,SOD-123,20,10,90,bottom
    """)

  // Unticked and from above, D1's is on its left and D2's is at its bottom.
  expect mark_of(tab, 4) == ["8.15,-10.8", "8.15,-9.2"]
  expect mark_of(tab, 5) == ["19.2,-8.15", "20.8,-8.15"]

  // So they are when ticked and from below, where the centers are at -10 and -20.
  tab.click("Underside rotations are as seen from below")
  tab.click("Turn over")
  expect mark_of(tab, 4) == ["-11.85,-10.8", "-11.85,-9.2"]
  expect mark_of(tab, 5) == ["-19.2,-8.15", "-20.8,-8.15"]

  // Turned back, D1's is on its right.
  tab.click("Turn over")
  expect mark_of(tab, 4) == ["11.85,-10.8", "11.85,-9.2"]
  expect mark_of(tab, 5) == ["19.2,-8.15", "20.8,-8.15"]
}

// All that's drawn for a line of the file: its corners, its mark and where its name is.
fn look_of(tab: BrowserTab, line: Int) -> (List<Text>, List<Text>, Text?) {
  outline = outline_of(tab, line) else panic("it has an outline")
  name = tab.attribute(css(".stage [data-line='{line}'] text"), "transform")
  (points_of(outline), mark_of(tab, line), name)
}

test "seen from where its rotation is measured, an underside part looks as a top part does" {
  set_time_limit(120s)
  (package, is_from_below) = (each("SOD-123", "SOT-23"), each(false, true))
  angles = [0, 30, 45, 90, 135, 180, 200, 270, -60, 405]

  // Each pair lands on one spot, since turning the board over negates X.
  sign = if is_from_below { "-" } else { "" }
  pairs = angles.map(
    angle => "D1,{package},10mm,5mm,{angle},top\nD2,{package},{sign}10mm,5mm,{angle},bottom"
  )
  tab = open_with(pairs.join("\n"))
  if is_from_below { tab.click("Underside rotations are as seen from below") }
  tops = List.filled_by(angles.size, i => look_of(tab, 2 * i + 1))
  if is_from_below { tab.click("Turn over") }
  for i, angle in angles { expect (angle, look_of(tab, 2 * i + 2)) == (angle, tops[i]) }
}

test "the rotations checkbox leaves the top side's marks alone" {
  tab = open_with("{framed}\nC1,1206,15,5,0,bottom")
  before = look_of(tab, 2)
  tab.click("Underside rotations are as seen from below")
  expect look_of(tab, 2) == before
}

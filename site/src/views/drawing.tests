import test_tabs { BoundingBox, BrowserTab, css, wait }
import ../page_helpers { confirm, open_dropped, open_with, outline_of, text_of }
import ../rules/helpers { headings }

with test_tabs

// The two crosses span 10 to 50 mm along X, and 0 to 20 mm along Y.
const framed = "# Unit = mm\nR1,1206,20,10,90,top\nJ1,USB,10,0,0,top\nJ2,USB,50,20,0,top"

test "the drawing frames the parts with a margin, from either side" {
  tab = open_with(framed)
  expect tab.attribute(css("#side-top"), "viewBox") == "8 -22 44 24"
  tab.click("Turn over")
  expect tab.attribute(css("#side-top"), "viewBox") == "-52 -22 44 24"
}

test "the grid's lines are as far apart as its caption says" {
  tab = open_with(framed)
  expect text_of(tab, "#figure-top figcaption .end") == "10 mm grid"
  grid = tab.attribute(css("#side-top .grid"), "d") else panic("there's a grid")
  expect grid.contains("M20,") and grid.contains("M30,") and not grid.contains("M25,")
  expect grid.contains(",-10 ") and grid.contains(",-20 ") and not grid.contains(",-15 ")
}

test "a quarter turn brings the marked edge to the bottom, and a cross is at its part's position" {
  tab = open_with(framed)
  expect tab.attribute(css(".part .edge"), "d") == "M19.2,-8.4 20.8,-8.4"
  expect tab.attribute(css("[data-line='4']"), "transform")?.starts_with("translate(50,-20)")
    == true
}

test "each thumbnail shows its own unit or flip" {
  tab = open_with("{framed}\nC1,1206,15,5,0,bottom")
  expect tab.attribute(css("[data-unit=inch] .dots.on-bottom"), "d") == "M381,-127h0"
  expect tab.attribute(css("[data-flip=left_right] .dots.on-bottom"), "d") == "M45,-5h0"
  expect tab.attribute(css("[data-flip=left_right] .on-bottom:not(.dots)"), "d")
    == "M43.4,-4.2 46.6,-4.2 46.6,-5.8 43.4,-5.8Z"
}

test "a cross is drawn on its own side" {
  tab = open_with("{framed}\nJ3,USB,15,5,0,bottom")
  expect text_of(tab, "#side-top .cross") == "J1 | J2"
    and text_of(tab, "#side-bottom .cross") == "J3"
}

test "a name is at the middle of its part, and runs along it" {
  expect open_with(framed).attribute(css(".body text"), "transform")
    == "translate(20,-10) rotate(-90) scale(0.112)"
}

// A path's points, whichever way round it goes. Y points down.
fn points_of(path: Str) -> List<Text> {
  path.trim_prefix("M").trim_suffix("Z").words().list().map(point => Text(point)).sorted()
}

// The ends of the mark that's drawn for a line of the file.
fn mark_of(tab: BrowserTab, line: Int) -> List<Text> {
  points_of(tab.attribute(css(".stage [data-line='{line}'] .edge"), "d") else panic("it has one"))
}

test "a diode that's rotated from below has its mark at the same end, whichever way it's seen" {
  tab = open_with("""
    Ref,Package,X,Y,Rot,Side
    R1,0603,0,0,0,top
    R2,0603,30,20,0,top
    D1,SOD-123,10,10,0,bottom
    D2,SOD-123,20,10,90,bottom
    """)

  // Unticked and from above, D1's is on its left and D2's is at its bottom.
  expect mark_of(tab, 4) == ["8.15,-10.8", "8.15,-9.2"]
  expect mark_of(tab, 5) == ["19.2,-8.15", "20.8,-8.15"]

  // So they are when ticked and from below, where the centers are at -10 and -20.
  tab.click("Underside rotations are as seen from below")
  tab.click("Turn over")
  expect mark_of(tab, 4) == ["-11.85,-10.8", "-11.85,-9.2"]
  expect mark_of(tab, 5) == ["-19.2,-8.15", "-20.8,-8.15"]

  // Turned back, D1's is on its right.
  tab.click("Turn over")
  expect mark_of(tab, 4) == ["11.85,-10.8", "11.85,-9.2"]
  expect mark_of(tab, 5) == ["19.2,-8.15", "20.8,-8.15"]
}

// All that's drawn for a line of the file: its corners, its mark and where its name is.
fn look_of(tab: BrowserTab, line: Int) -> (List<Text>, List<Text>, Text?) {
  outline = outline_of(tab, line) else panic("it has an outline")
  name = tab.attribute(css(".stage [data-line='{line}'] text"), "transform")
  (points_of(outline), mark_of(tab, line), name)
}

test "seen from where its rotation is measured, an underside part looks as a top part does" {
  set_time_limit(120s)
  (package, is_from_below) = (each("SOD-123", "SOT-23"), each(false, true))
  angles = [0, 30, 45, 90, 135, 180, 200, 270, -60, 405]

  // Each pair lands on one spot, since turning the board over negates X.
  sign = if is_from_below { "-" } else { "" }
  pairs = angles.map(
    angle => "D1,{package},10mm,5mm,{angle},top\nD2,{package},{sign}10mm,5mm,{angle},bottom"
  )
  tab = open_with(pairs.join("\n"))
  if is_from_below { tab.click("Underside rotations are as seen from below") }
  tops = List.filled_by(angles.size, i => look_of(tab, 2 * i + 1))
  if is_from_below { tab.click("Turn over") }
  for i, angle in angles { expect (angle, look_of(tab, 2 * i + 2)) == (angle, tops[i]) }
}

test "the checkbox leaves the top side's marks alone" {
  tab = open_with("{framed}\nC1,1206,15,5,0,bottom")
  before = look_of(tab, 2)
  tab.click("Underside rotations are as seen from below")
  expect look_of(tab, 2) == before
}

const close_pair = """
  Ref,Package,X,Y,Rot,Side
  R1,0603,0,0,0,top
  R2,0603,300,200,0,top
  C1,0402,150,100,0,top
  C2,0402,150.5,100,0,top
  """

fn zoom_in_on_pair(crosses: Str) -> BrowserTab {
  tab = open_with("{close_pair}\n{crosses}")
  confirm(tab, "Millimeters")
  tab.click("Show C1 and C2")
  wait(1s)
  tab
}

// Clicks a position on the top side, and returns the name of what's then picked.
fn pick_at(tab: BrowserTab, x: F64, y: F64) -> Text {
  tab.point_at(css("#side-top"), x, -y)
  tab.pointer_down()
  tab.pointer_up()
  wait(1s)
  text_of(tab, "#picked strong")
}

test "a cross doesn't hide the collision that's zoomed in on, or take its clicks" {
  set_time_limit(120s)
  tab = zoom_in_on_pair("TP1,TestPoint,153,100,0,top")
  cross = tab.bounding_box(css(".cross"))
  expect not tab.bounding_boxes(css(".colliding .outline")).any(box => box.overlaps(cross))
  expect [149.75, 150.75, 153.0].map(x => pick_at(tab, x, 100.0)) == ["C1", "C2", "TP1"]
}

test "zooming in parts crosses that are close together" {
  set_time_limit(120s)
  xs = [147.0, 148.2, 149.4, 150.6, 151.8, 153.0]
  tab = zoom_in_on_pair(List.filled_by(6, i => "D{i + 1},TestPoint,{xs[i]},102,0,top").join("\n"))
  boxes = tab.bounding_boxes(css(".cross"))
  for i, x in xs {
    expect boxes.count(box => box.overlaps(boxes[i])) == 1
    expect pick_at(tab, x, 102.0) == "D{i + 1}"
  }
}

// The arms of the cross on line 7, its name, and the area that takes its clicks.
fn pieces_of_cross(tab: BrowserTab) -> List<BoundingBox> {
  ["path", "text", "circle"].map(tag => tab.bounding_box(css("[data-line='7'] {tag}")))
}

fn center_of(box: BoundingBox) -> (F64, F64) { (box.x + box.width / 2.0, box.y + box.height / 2.0) }

test "however the board is zoomed, a cross keeps its size on the screen and its position" {
  set_time_limit(180s)
  more = "\nTP,TestPoint,20,20,0,top".repeat(each(0, 600))
  tab = open_with("{close_pair}\nR3,0402,151,99,0,top\nTP1,TestPoint,151,99,0,top{more}")
  tab.click("Millimeters")
  wait(1s)
  whole = pieces_of_cross(tab)
  var last_width = tab.bounding_box(css("[data-line='6'] .outline")).width
  for step in ["Zoom in", "-15", "-70", "Show C1 and C2", "25", "Zoom out", "-400", "900"] {
    if step.to_float() is some(turn) {
      tab.scroll_by(css("#side-top"), 0.0, turn)
    } else {
      tab.click(
        if step.starts_with("Zoom") { css("#figure-top [aria-label='{step}']") } else { step }
      )
    }

    wait(1s)

    // R3 is on the same spot, and shows that each step did zoom.
    outline = tab.bounding_box(css("[data-line='6'] .outline"))
    expect not outline.width.is_near(last_width, 0.01)
    last_width = outline.width

    pieces = pieces_of_cross(tab)
    for i, piece in pieces {
      expect piece.width.is_near(whole[i].width, 0.2) and piece.height.is_near(whole[i].height, 0.2)
    }

    (center, position) = (center_of(pieces[0]), center_of(outline))
    expect center.0.is_near(position.0, 0.2) and center.1.is_near(position.1, 0.2)
  }
}

test "a large board's crosses follow a button at once, and small turns of the wheel at a pause" {
  set_time_limit(120s)
  tab = open_with(
    "{close_pair}\nTP1,TestPoint,153,100,0,top{"\nTP,TestPoint,9,9,0,top".repeat(600)}"
  )
  tab.click("Millimeters")
  cross = css("[data-line='6']")
  whole = tab.attribute(cross, "transform")
  tab.click(css("#figure-top [aria-label='Zoom in']"))
  doubled = tab.attribute(cross, "transform")
  expect doubled != whole
  for _ in 0..3 {
    tab.scroll_by(css("#side-top"), 0.0, -10.0)
    expect tab.attribute(cross, "transform") == doubled
  }

  wait(1s)
  expect tab.attribute(cross, "transform") != doubled
}

// Opens the cross TP1, on line 2, beside a grid of this many outlines.
fn open_grid(outlines: Int) -> BrowserTab {
  grid = List.filled_by(outlines, i => "R{i},0603,{i % 50 * 3}mm,{i / 50 * 3}mm,0,top\n")
  open_dropped("{headings}\nTP1,TestPoint,-5mm,0mm,0,top\n{grid.join("")}")
}

test "a cross waits for a pause in the zoom only on a board of over 500 parts, crosses included" {
  set_time_limit(120s)
  (outlines, is_at_once) = each((499, true), (500, false))
  tab = open_grid(outlines)
  cross = css("[data-line='2']")
  whole = tab.attribute(cross, "transform")
  tab.scroll_by(css("#side-top"), 0.0, -10.0)
  expect (tab.attribute(cross, "transform") != whole) == is_at_once
  wait(1s)
  expect tab.attribute(cross, "transform") != whole
}

test "outlines lose their names only if there are over 2,000, and a cross keeps its own" {
  set_time_limit(120s)
  (outlines, named) = each((2000, 2000), (2001, 0))
  tab = open_grid(outlines)
  expect tab.count(css(".body")) == outlines and tab.count(css(".body text")) == named
  expect text_of(tab, ".cross text") == "TP1"
}

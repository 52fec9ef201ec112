// Zooming, and what a large board gives up to stay quick.
import test_tabs { BoundingBox, BrowserTab, css, wait }
import ../page_helpers { confirm, open_dropped, open_with, text_of }
import ../rules/helpers { headings }

with test_tabs

const close_pair = """
  Ref,Package,X,Y,Rot,Side
  R1,0603,0,0,0,top
  R2,0603,300,200,0,top
  C1,0402,150,100,0,top
  C2,0402,150.5,100,0,top
  """

fn zoom_in_on_pair(crosses: Str) -> BrowserTab {
  tab = open_with("{close_pair}\n{crosses}")
  confirm(tab, "Millimeters")
  tab.click("Show C1 and C2")
  wait(1s)
  tab
}

// Clicks a position on the top side, and returns the name of what's then picked.
fn pick_at(tab: BrowserTab, x: F64, y: F64) -> Text {
  tab.point_at(css("#side-top"), x, -y)
  tab.pointer_down()
  tab.pointer_up()
  wait(1s)
  text_of(tab, "#picked strong")
}

test "a cross doesn't hide the collision that's zoomed in on, or take its clicks" {
  set_time_limit(120s)
  tab = zoom_in_on_pair("TP1,TestPoint,153,100,0,top")
  cross = tab.bounding_box(css(".cross"))
  expect not tab.bounding_boxes(css(".colliding .outline")).any(box => box.overlaps(cross))
  expect [149.75, 150.75, 153.0].map(x => pick_at(tab, x, 100.0)) == ["C1", "C2", "TP1"]
}

test "zooming in separates crosses that are close together" {
  set_time_limit(120s)
  xs = [147.0, 148.2, 149.4, 150.6, 151.8, 153.0]
  tab = zoom_in_on_pair(List.filled_by(6, i => "D{i + 1},TestPoint,{xs[i]},102,0,top").join("\n"))
  boxes = tab.bounding_boxes(css(".cross"))
  for i, x in xs {
    expect boxes.count(box => box.overlaps(boxes[i])) == 1
    expect pick_at(tab, x, 102.0) == "D{i + 1}"
  }
}

// The arms of the cross on line 7, its name, and the area that takes its clicks.
fn pieces_of_cross(tab: BrowserTab) -> List<BoundingBox> {
  ["path", "text", "circle"].map(tag => tab.bounding_box(css("[data-line='7'] {tag}")))
}

fn center_of(box: BoundingBox) -> (F64, F64) { (box.x + box.width / 2.0, box.y + box.height / 2.0) }

test "however the board is zoomed, a cross keeps its size on the screen and its position" {
  set_time_limit(180s)
  more = "\nTP,TestPoint,20,20,0,top".repeat(each(0, 600))
  tab = open_with("{close_pair}\nR3,0402,151,99,0,top\nTP1,TestPoint,151,99,0,top{more}")
  tab.click("Millimeters")
  wait(1s)
  whole = pieces_of_cross(tab)
  var last_width = tab.bounding_box(css("[data-line='6'] .outline")).width
  for step in ["Zoom in", "-15", "-70", "Show C1 and C2", "25", "Zoom out", "-400", "900"] {
    if step.to_float() is some(turn) {
      tab.scroll_by(css("#side-top"), 0.0, turn)
    } else {
      tab.click(
        if step.starts_with("Zoom") { css("#figure-top [aria-label='{step}']") } else { step }
      )
    }

    wait(1s)

    // R3 is on the same spot, and shows that each step did zoom.
    outline = tab.bounding_box(css("[data-line='6'] .outline"))
    expect not outline.width.is_near(last_width, 0.01)
    last_width = outline.width

    pieces = pieces_of_cross(tab)
    for i, piece in pieces {
      expect piece.width.is_near(whole[i].width, 0.2) and piece.height.is_near(whole[i].height, 0.2)
    }

    (center, position) = (center_of(pieces[0]), center_of(outline))
    expect center.0.is_near(position.0, 0.2) and center.1.is_near(position.1, 0.2)
  }
}

test "a large board's crosses follow a button at once, and small turns of the wheel at a pause" {
  set_time_limit(120s)
  tab = open_with(
    "{close_pair}\nTP1,TestPoint,153,100,0,top{"\nTP,TestPoint,9,9,0,top".repeat(600)}"
  )
  tab.click("Millimeters")
  cross = css("[data-line='6']")
  whole = tab.attribute(cross, "transform")
  tab.click(css("#figure-top [aria-label='Zoom in']"))
  doubled = tab.attribute(cross, "transform")
  expect doubled != whole
  for _ in 0..3 {
    tab.scroll_by(css("#side-top"), 0.0, -10.0)
    expect tab.attribute(cross, "transform") == doubled
  }

  wait(1s)
  expect tab.attribute(cross, "transform") != doubled
}

// Opens the cross TP1, on line 2, beside a grid of this many outlines.
fn open_grid(outlines: Int) -> BrowserTab {
  grid = List.filled_by(outlines, i => "R{i},0603,{i % 50 * 3}mm,{i / 50 * 3}mm,0,top\n")
  open_dropped("{headings}\nTP1,TestPoint,-5mm,0mm,0,top\n{grid.join("")}")
}

test "a cross waits for a pause in the zoom only on a board of over 500 parts, crosses included" {
  set_time_limit(120s)
  (outlines, is_at_once) = each((499, true), (500, false))
  tab = open_grid(outlines)
  cross = css("[data-line='2']")
  whole = tab.attribute(cross, "transform")
  tab.scroll_by(css("#side-top"), 0.0, -10.0)
  expect (tab.attribute(cross, "transform") != whole) == is_at_once
  wait(1s)
  expect tab.attribute(cross, "transform") != whole
}

test "outlines lose their names only if there are over 2,000, and a cross keeps its own" {
  set_time_limit(120s)
  (outlines, named) = each((2000, 2000), (2001, 0))
  tab = open_grid(outlines)
  expect tab.count(css(".body")) == outlines and tab.count(css(".body text")) == named
  expect text_of(tab, ".cross text") == "TP1"
}

test "a very large board is drawn in full, and names the parts that collide" {
  set_time_limit(120s)
  grid = List.filled_by(2500, i => "R{i},0603,{i % 50 * 3},{i / 50 * 3},0,top\n")
  tab = open_with("{grid.join("")}C1,0603,147,147.5,0,top")
  expect tab.count(css(".part")) == 2501 and text_of(tab, ".part text") == "R2499 | C1"
}

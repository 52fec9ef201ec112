import test_tabs { css, wait }
import ../page_helpers { open_with, outline_of, paste, text_of }

with test_tabs

// R2 hits R1 only because it's turned, by 0.8 + 1.6 - 2 mm. C1 is right under them both.
const clashing = """
  R1,1206,10,10,0,top
  R2,1206,10,12,90,top
  C1,1206,10,10,0,bottom
  C2,1206,40,30,0,bottom
  C3,1206,42.5,30,0,bottom
  r1,1206,42,30,0,top
  J1,USB,10,10,0,top
  """

test "collisions are listed deepest first, and marked in the drawing, but never across sides" {
  tab = open_with(clashing)
  expect text_of(tab, "#collisions .verdict")
    == "4 parts collide, in 2 pairs. 1 row has no outline, and couldn't be checked."
  expect text_of(tab, "#collisions b") == "C2 and C3 | R1 and R2"
  expect text_of(tab, "#collisions small") == "Bottom side, 0.700 mm deep | Top side, 0.400 mm deep"
  expect text_of(tab, ".part.colliding") == "R1 | R2 | C2 | C3"
}

test "a heap's list says that it's cut short, and every part in it is marked" {
  tab = open_with("R,0603,1,1,0,top\n".repeat(30))
  expect text_of(tab, "#collisions .verdict")
    == "30 parts collide. Only 200 of the pairs are listed."
  expect tab.count(css(".part.colliding")) == 30
}

test "repeated names are listed with their lines, and marked in the drawing" {
  tab = open_with(clashing)
  expect text_of(tab, "#repeats b, #repeats small") == "R1 | Lines 1 (top), 6 (top)"
  expect text_of(tab, ".part.repeated") == "R1 | r1"
}

test "pressing a collision picks its parts and zooms in on them, until another file is opened" {
  set_time_limit(120s)
  tab = open_with(clashing)
  target = css("[data-line='4'] .outline")
  before = tab.bounding_box(target)
  tab.click("Show C2 and C3")
  wait(1s)
  expect text_of(tab, ".part.picked") == "C2 | C3"
  expect tab.bounding_box(target).width > 2.0 * before.width
  expect tab.bounding_box(target).overlaps(tab.bounding_box(css("#figure-bottom")))

  paste(tab, clashing)
  wait(1s)
  expect text_of(tab, ".part.picked") == ""
  expect tab.bounding_box(target).width.is_near(before.width, 0.5)
}

test "clicking a part shows its row" {
  tab = open_with(clashing)
  tab.point_at(css("[data-line='6']"), 8.0, 8.0)
  tab.pointer_down()
  tab.pointer_up()
  expect text_of(tab, "#picked li") == "r1 · line 6 · X 42, Y 30, 0° · 1206"
}

test "turning the board over mirrors the drawing, and says so" {
  tab = open_with(clashing)
  expect text_of(tab, "figcaption .count")
    == "4 parts, seen from above | 3 parts, seen through the board"
  tab.click("Turn over")
  expect text_of(tab, "figcaption .count")
    == "4 parts, seen through the board | 3 parts, seen from below"
  expect outline_of(tab, 3) == "M-8.4,-9.2 -11.6,-9.2 -11.6,-10.8 -8.4,-10.8Z"
}

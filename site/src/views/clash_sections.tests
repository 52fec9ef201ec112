import test_tabs { BrowserTab, css, wait }
import ../page_helpers { open_with, outline_of, paste, saved_report, text_of }

with test_tabs

// R2 hits R1 only because it's turned, by 0.8 + 1.6 - 2 mm. C1 is right under them both.
const clashing = """
  R1,1206,10,10,0,top
  R2,1206,10,12,90,top
  C1,1206,10,10,0,bottom
  C2,1206,40,30,0,bottom
  C3,1206,42.5,30,0,bottom
  r1,1206,42,30,0,top
  J1,USB,10,10,0,top
  """

test "collisions are listed deepest first, and marked in the drawing, but never across sides" {
  tab = open_with(clashing)
  expect text_of(tab, "#collisions .verdict")
    == "4 parts collide, in 2 pairs. 1 row has no outline, and couldn't be checked."
  expect text_of(tab, "#collisions b") == "C2 and C3 | R1 and R2"
  expect text_of(tab, "#collisions small") == "Bottom side, 0.700 mm deep | Top side, 0.400 mm deep"
  expect text_of(tab, ".part.colliding") == "R1 | R2 | C2 | C3"
}

test "a heap's list says that it's cut short, and every part in it is marked" {
  tab = open_with("R,0603,1,1,0,top\n".repeat(30))
  expect text_of(tab, "#collisions .verdict")
    == "30 parts collide. Only 200 of the pairs are listed."
  expect tab.count(css(".part.colliding")) == 30
}

test "repeated names are listed with their lines, and marked in the drawing" {
  tab = open_with(clashing)
  expect text_of(tab, "#repeats b, #repeats small") == "R1 | Lines 1 (top), 6 (top)"
  expect text_of(tab, ".part.repeated") == "R1 | r1"
}

test "pressing a collision picks its parts and zooms in on them, until another file is opened" {
  set_time_limit(120s)
  tab = open_with(clashing)
  target = css("[data-line='4'] .outline")
  before = tab.bounding_box(target)
  tab.click("Show C2 and C3")
  wait(1s)
  expect text_of(tab, ".part.picked") == "C2 | C3"
  expect tab.bounding_box(target).width > 2.0 * before.width
  expect tab.bounding_box(target).overlaps(tab.bounding_box(css("#figure-bottom")))

  paste(tab, clashing)
  wait(1s)
  expect text_of(tab, ".part.picked") == ""
  expect tab.bounding_box(target).width.is_near(before.width, 0.5)
}

test "clicking a part shows its row" {
  tab = open_with(clashing)
  tab.point_at(css("[data-line='6']"), 8.0, 8.0)
  tab.pointer_down()
  tab.pointer_up()
  expect text_of(tab, "#picked li") == "r1 · line 6 · X 42, Y 30, 0° · 1206"
}

test "turning the board over mirrors the drawing, and says so" {
  tab = open_with(clashing)
  expect text_of(tab, "figcaption .count")
    == "4 parts, seen from above | 3 parts, seen through the board"
  tab.click("Turn over")
  expect text_of(tab, "figcaption .count")
    == "4 parts, seen through the board | 3 parts, seen from below"
  expect outline_of(tab, 3) == "M-8.4,-9.2 -11.6,-9.2 -11.6,-10.8 -8.4,-10.8Z"
}

const from_below = "Underside rotations are as seen from below"

// C1 and C2 lie side by side, and end to end if they're turned the other way.
const slanted = """
  Ref,Package,X,Y,Rot,Side
  R1,0603,0,0,0,top
  R2,0603,30,20,0,top
  C1,1206,10,10,45,bottom
  C2,1206,11.5,8.5,45,bottom
  """

// What's under Collisions, after a check that the report has the same words.
fn findings_of(tab: BrowserTab) -> List<Text> {
  titles = tab.texts(css("#collisions b"))
  details = tab.texts(css("#collisions small"))
  shown =
    tab.texts(css("#collisions p")) + List.filled_by(titles.size, i => "{titles[i]}: {details[i]}")
  expect saved_report(tab).contains("\nCollisions: {shown.join("\n  ")}\n\n")
  shown
}

test "the page says how many parts would start or stop colliding with the other rotations" {
  tab = open_with(slanted)
  expect findings_of(tab) == [
    "No outlines collide.",
    "With underside rotations seen from below, 2 parts would start to collide and none would stop.",
  ]
  expect text_of(tab, ".part.colliding") == "" and tab.texts(css("#summary b"))[1] == "0"

  tab.click(from_below)
  expect findings_of(tab) == [
    "2 parts collide, in 1 pair.",
    "With underside rotations seen from above, none would start to collide and 2 parts would stop.",
    "C1 and C2: Bottom side, 1.079 mm deep",
  ]
}

test "the other rotations are pointed out even if as many parts would collide either way" {
  tab = open_with("{slanted}\nC3,1206,20,10,45,bottom\nC4,1206,21.5,11.5,45,bottom")
  expect findings_of(tab) == [
    "2 parts collide, in 1 pair.",
    "With underside rotations seen from below, 2 parts would start to collide and 2 parts would stop.",
    "C3 and C4: Bottom side, 1.079 mm deep",
  ]
  expect text_of(tab, ".part.colliding") == "C3 | C4"
}

test "the other rotations aren't pointed out if the same parts collide either way" {
  tab = open_with(slanted.replace(",45,", ",90,"))
  for _ in 0..2 {
    expect findings_of(tab)
      == ["2 parts collide, in 1 pair.", "C1 and C2: Bottom side, 0.100 mm deep"]
    tab.click(from_below)
  }
}

test "the other rotations are tried in the unit and the flip in use" {
  tab = open_with(slanted)
  tab.click("X negated")
  expect text_of(tab, "#collisions .alert")
    == "With underside rotations seen from below, none would start to collide and 2 parts would stop."
  tab.click("Inches")
  expect findings_of(tab) == ["No outlines collide."]
}

test "a part that would start to collide is counted even if the list of pairs is cut short" {
  tab = open_with("{slanted}{"\nR,0603,0,0,0,top".repeat(30)}")
  tab.click("Millimeters")
  expect findings_of(tab)[..2] == [
    "31 parts collide. Only 200 of the pairs are listed.",
    "With underside rotations seen from below, 2 parts would start to collide and none would stop.",
  ]
}

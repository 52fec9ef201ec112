import test_tabs
import ../page_helpers { open_with, outline_of, paste, text_of }

with test_tabs

// The middle of the top is (50, 30), so a flip from left to right takes X = 75 to U1's 25.
const flipped = """
  R1,2512,10,10,0,top
  R2,2512,90,50,0,top
  U1,LQFP-48,25,20,0,top
  C1,1206,75,20,0,bottom
  C2,1206,75,22,0,bottom
  C3,1206,75,18,0,bottom
  R3,1206,50,30,90,bottom
  """

test "a mirrored underside is pointed out with its counts, and is flipped only on request" {
  tab = open_with(flipped)
  expect text_of(tab, "#mirroring .verdict")
    == "“Flipped in X” puts 3 of 3 underside capacitors beneath a chip, against 0 as written."
  expect text_of(tab, "[data-flip=as_written] b") == "4 of 4 | 0 of 3"
  expect text_of(tab, "[data-flip=negate_x] b") == "0 of 4 | 0 of 3"
  expect text_of(tab, ".best b") == "4 of 4 | 3 of 3"
  expect outline_of(tab, 4) == "M73.4,-19.2 76.6,-19.2 76.6,-20.8 73.4,-20.8Z"

  tab.click("Flipped in X")
  expect outline_of(tab, 4) == "M23.4,-19.2 26.6,-19.2 26.6,-20.8 23.4,-20.8Z"
  expect text_of(tab, "figcaption .badge") == "Flipped in X"
  expect text_of(tab, "#mirroring .badge") == "Looks mirrored"

  paste(tab, flipped)
  expect tab.is_checked("As written")
}

test "a negated X is explained by the area" {
  tab = open_with("R1,2512,10,10,0,top\nR2,2512,40,30,0,top\nR3,2512,-20,20,0,bottom")
  expect text_of(tab, "#mirroring .verdict")
    == "“X negated” puts 1 of 1 underside parts within the top side's area, against 0 as written."
}

test "rotations from below turn the underside's parts the other way" {
  tab = open_with(flipped)
  expect outline_of(tab, 7) == "M50.8,-28.4 50.8,-31.6 49.2,-31.6 49.2,-28.4Z"
  tab.click("Underside rotations are as seen from below")
  expect outline_of(tab, 7) == "M49.2,-31.6 49.2,-28.4 50.8,-28.4 50.8,-31.6Z"
}

test "a one-sided board offers no flips" {
  tab = open_with("R1,0603,1,1,0,top")
  expect text_of(tab, "#mirroring .badge") == "Not compared" and not tab.is_visible("As written")
}

test "a flip that brings in all but one part isn't denied" {
  underside = [30, 35, 40, 45, 70].map(x => "R{x},0603,-{x},20,0,bottom")
  tab = open_with("R1,2512,10,10,0,top\nR2,2512,50,30,0,top\n{underside.join("\n")}")
  expect text_of(tab, "[data-flip=negate_x] b") == "4 of 5 | 0 of 0"
  expect text_of(tab, "#mirroring .verdict")
    == "Most of the underside lies outside the top side's area. “X negated” brings in 4 of 5 parts, so it may be mirrored, but that's too few to be sure."
}

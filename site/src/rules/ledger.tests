import ./helpers { rows_of }
import ./packages { Entry, Link }

test "a cross's reason says whether its links loop, or where they end" {
  links = [
    ("P1", "P2"), ("P2", "P3"), ("L1", "L2"), ("L2", "L1"), ("INTO", "L1"), ("H1", "HALF"),
  ].map(((name, other)) => Entry { name, link: Link { name: other } })
  sizes = SizeTable(links + [Entry { name: "HALF", width: 3.0 }])
  (package, lack) = each(
    ("P1", "leads to “P3”, which has no size"),
    ("H1", "leads to “HALF”, which has no size"),
    ("L1", "leads to links that loop"),
    ("INTO", "leads to links that loop"),
    ("half", "has no size in the table"),
    ("P3", "has no size in the table"),
  )
  board = lay_out(rows_of("U1,{package},0,0,0,top"), sizes, Reading { unit: :millimeter })
  expect list_undrawn(board, sizes).map(listing => listing.reason)
    == ["“{package}” {lack}, so a cross marks its position."]
}

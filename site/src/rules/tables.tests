import ./packages { Dimensions, Link }

test "the first table with a line decides, even if that gives no size" {
  standard = ["A", "B", "C"].map(name => Entry { name, width: 1.0, height: 1.0 })
  own = ["a", "b"].map(name => Entry { name, width: 2.0, height: 2.0 })
  tables = Tables([Entry { name: " A" }], own, standard)
  (name, source, width): (Str, Source?, F64?) =
    each(("A", :customer, none), ("B", :own, 2.0), ("C", :standard, 1.0), ("D", none, none))
  expect tables.source_of(name) == source
  expect tables.sizes.size_of(name).map(size => F64(size.width.units) / 1000.0) == width
}

test "a link in the engineer's table leads to the customer's line" {
  own: List<Entry> = [
    Entry { name: "P1", link: Link { name: "P2" } },
    Entry { name: "P2", width: 4.0, height: 2.0 },
  ]
  tables = Tables([Entry { name: "P2", width: 5.0, height: 3.0 }], own, [])
  expect tables.sizes.size_of("P1") == Dimensions { width: 5.0, height: 3.0 }
}

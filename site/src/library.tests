import ./rules/packages { Dimensions }

table Spelling         | text: Str | package: Int {
  chip                 | "R0603"   | 0
  chip_in_lower_case   | "r0603"   | 0
  socket               | "USB"     | 1
  socket_in_lower_case | "usb"     | 1
  other_socket         | "USB-C"   | 2
}

test "edits agree with a plain list of three packages" (edits: List<(Spelling, Change)>) {
  first: List<(Length?, Length?)> = [(1.6, 0.8), (none, none), (none, none)]
  var edited = OwnSizes {}, model = copy first
  for (spelling, how) in edits {
    edited.apply(spelling.text, how)
    (width, height) = model[spelling.package]
    model[spelling.package] = match how {
      :width(length) => (length, height)
      :height(length) => (width, length)
      :swap => (height, width)
      :reset => first[spelling.package]
    }
  }

  found = SizeTable(standard_entries + edited.entries)
  for spelling in Spelling.all {
    expected: Dimensions? = match model[spelling.package] {
      (some(width), some(height)) => Dimensions { width, height }
      else => none
    }

    expect found.size_of(spelling.text) == expected
  }
}

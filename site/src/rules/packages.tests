import ./standard_packages { standard_entries }

test "a name matches whatever its case and the spaces around it" {
  expect SizeTable(standard_entries).size_of(" sot-23 ") == Dimensions { width: 2.4, height: 2.9 }
}

test "a name that only resembles a known one has no size" {
  name = each("", "603", "0603X4", "R_Array_0603", "SOT-23-8", "QFN-32", "QFN-48_7x7mm")
  expect SizeTable(standard_entries).size_of(name) is none
}

test "a metric 0603 is not an 0603" {
  sizes = SizeTable(standard_entries)
  expect sizes.size_of("R_0201_0603Metric") == Dimensions { width: 0.6, height: 0.3 }
  expect sizes.size_of("0603") == Dimensions { width: 1.6, height: 0.8 }
}

test "a half-filled entry has no size, even where it replaces a standard one" {
  expect SizeTable(standard_entries + [Entry { name: "0603", width: 2.0 }]).size_of("0603") is none
}

test "no standard name is listed twice" {
  expect SizeTable(standard_entries).entries.size == standard_entries.size
}

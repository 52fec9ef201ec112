import ./standard_packages { standard_entries }

test "a name matches whatever its case and the spaces around it" {
  expect SizeTable(standard_entries).size_of(" sot-23 ") == Dimensions { width: 2.4, height: 2.9 }
}

test "a name that only resembles a known one has no size" {
  name = each("", "603", "0603X4", "R_Array_0603", "SOT-23-8", "QFN-32", "QFN-48_7x7mm")
  expect SizeTable(standard_entries).size_of(name) is none
}

test "a metric 0603 is not an 0603" {
  sizes = SizeTable(standard_entries)
  expect sizes.size_of("R_0201_0603Metric") == Dimensions { width: 0.6, height: 0.3 }
  expect sizes.size_of("0603") == Dimensions { width: 1.6, height: 0.8 }
}

test "a half-filled entry has no size, even where it replaces a standard one" {
  expect SizeTable(standard_entries + [Entry { name: "0603", width: 2.0 }]).size_of("0603") is none
}

test "no standard name is listed twice" {
  expect SizeTable(standard_entries).entries.size == standard_entries.size
}

fn same_as(name: Str, other: Str, is_swapped: Bool = false) -> Entry {
  Entry { name, link: Link { name: other, is_swapped } }
}

test "two swaps cancel out" {
  sizes = SizeTable(standard_entries + [same_as("P1", " p2", true), same_as("P2", "1206", true)])
  expect sizes.size_of("P1") == Dimensions { width: 3.2, height: 1.6 }
  expect sizes.size_of("P2") == Dimensions { width: 1.6, height: 3.2 }
}

test "a link to itself doesn't reach the line that it replaces" {
  sizes = SizeTable(standard_entries + [same_as("0603", "0603")])
  expect sizes.size_of("0603") is none and sizes.end_of("0603") is none
}

test "a chain of 20,000 links is followed in either order, and so is a loop as long" {
  links = List.filled_by(19_999, i => same_as("N{i}", "N{i + 1}", true))
  for lines in [links, links.reversed()] {
    chain = SizeTable(lines + [Entry { name: "N19999", width: 2.0, height: 1.0 }])
    expect every i in 0..20_000 {
      chain.size_of("N{i}")?.width == if i % 2 == 1 { 2.0 } else { 1.0 }
    }

    ring = SizeTable(lines + [same_as("N19999", "N5000")])
    expect every i in 0..20_000 { ring.end_of("N{i}") is none }
  }
}

// There are few names, so that links often meet and loop.
type Name = a | b | c | d
type Content = lengths(Length?, Length?) | link(Name, Bool)

test "every lookup agrees with following the links one by one" (lines: List<(Name, Content)>) {
  sizes = SizeTable(lines.map(((name, content)) => match content {
    :lengths(width, height) => Entry { name: name.name, width, height }
    :link(other, is_swapped) => same_as(name.name, other.name.upper_ascii(), is_swapped)
  }))

  for name in Name.all {
    var at = name, swaps = 0, end: Name? = none, expected: Dimensions? = none
    for _ in 0..=Name.all.size {
      content = lines.last_where(line => line.0 == at)?.1 else Content.lengths(none, none)
      if content is :link(other, is_swapped) {
        at = other
        swaps += Int(is_swapped)
        continue
      }

      end = at
      if content is :lengths(some(x), some(y)) {
        (width, height) = if swaps % 2 == 0 { (x, y) } else { (y, x) }
        expected = Dimensions { width, height }
      }
    }

    expect sizes.size_of(name.name) == expected
    expect sizes.end_of(name.name).map(link => Name.from_name(link.name.lower_ascii()))
      == end.map(it => some(it))
  }
}

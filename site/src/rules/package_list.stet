// The table of package sizes, as it's shown beside a file.
import fields
import text_search
import ./packages { Entry, Length, Link, SizeTable, key_of }
import ./rows { Row }

pub table Source | label: Str {
  missing        | "No size"
  own            | "Yours"
  standard       | "Standard"
}

pub data PackageLine {
  key name: Text,
  parts: Int = 0,
  width: Length?,
  height: Length?,
  link: Link?,
  source: Source,
}

pub PackageLine is fields.Fields

// Lists the file's packages and the table's. Those with no standard size come first, since they
// need attention. Editing a size never changes the order, so no line moves while it's being filled
// in.
pub fn list_packages(rows: [Row], sizes: SizeTable, standard: SizeTable) -> List<PackageLine> {
  var lines = Map<Text, PackageLine>()
  for key, entry in sizes.entries { lines[key] = line_for(entry, sizes, standard) }
  for row in rows {
    :part(part) = row.content else continue
    key = key_of(part.package)
    if key.is_empty() { continue }
    lines.get_or_insert(key, line_for(Entry { name: part.package }, sizes, standard)).parts += 1
  }

  lines.values().sorted_by(line => (standard.entries.has(key_of(line.name)), key_of(line.name)))
}

// The packages whose names have what was typed. One that's called just that comes first.
pub fn search_packages(lines: [PackageLine], typed: Str, other_than: Str) -> List<PackageLine> {
  (wanted, unwanted) = (key_of(typed), key_of(other_than))
  lines
    .filter(
      line => key_of(line.name) != unwanted and text_search.contains(key_of(line.name), wanted)
    )
    .sorted_by(line => key_of(line.name) != wanted)
}

fn line_for(entry: Entry, sizes: SizeTable, standard: SizeTable) -> PackageLine {
  (width, height) = sizes.lengths_shown(entry.name)
  source: Source = if width is none or height is none {
    :missing
  } else if standard.entry_for(entry.name) == entry {
    :standard
  } else {
    :own
  }

  PackageLine { name: entry.name, width, height, link: entry.link, source }
}

// The table of package sizes, as it's shown beside a file.
import fields
import ./packages { Entry, Length, SizeTable, key_of }
import ./rows { Row }

pub table Source | label: Str {
  missing        | "No size"
  own            | "Yours"
  standard       | "Standard"
}

pub data PackageLine {
  key name: Text,
  parts: Int = 0,
  width: Length?,
  height: Length?,
  source: Source,
}

pub PackageLine is fields.Fields

// Lists the file's packages and the table's. Those with no standard size come first, since they
// need attention. Editing a size never changes the order, so no line moves while it's being filled
// in.
pub fn list_packages(rows: [Row], sizes: SizeTable, standard: SizeTable) -> List<PackageLine> {
  var lines = Map<Text, PackageLine>()
  for key, entry in sizes.entries { lines[key] = line_for(entry, standard) }
  for row in rows {
    :part(part) = row.content else continue
    key = key_of(part.package)
    if key.is_empty() { continue }
    lines.get_or_insert(key, line_for(Entry { name: part.package }, standard)).parts += 1
  }

  lines.values().sorted_by(line => (standard.entries.has(key_of(line.name)), key_of(line.name)))
}

fn line_for(entry: Entry, standard: SizeTable) -> PackageLine {
  PackageLine {
    name: entry.name,
    width: entry.width,
    height: entry.height,
    source: source_of(entry, standard),
  }
}

fn source_of(entry: Entry, standard: SizeTable) -> Source {
  if entry.width is none or entry.height is none { return :missing }
  if standard.entry_for(entry.name) == entry { :standard } else { :own }
}

// The table of package sizes, as it's shown beside a file.
import fields
import text_search
import ./packages { Entry, Length, Link, key_of }
import ./rows { Row }
import ./standard_packages { standard_entries }
import ./tables { Source, Tables }

const standard = Map.of(standard_entries, entry => (key_of(entry.name), entry))

pub data PackageLine {
  key name: Text,
  parts: Int = 0,
  width: Length?,
  height: Length?,
  link: Link?,
  source: Source?,
  repeats_standard: Bool,
}

pub PackageLine is fields.Fields

// Lists the file's packages and the tables'. Those with no standard size come first, since they
// need attention. Editing a size never changes the order, so no line moves while it's being filled
// in.
pub fn list_packages(rows: [Row], tables: Tables) -> List<PackageLine> {
  var lines = Map<Text, PackageLine>()
  for key, entry in tables.sizes.entries { lines[key] = line_for(entry, tables) }
  for row in rows {
    :part(part) = row.content else continue
    key = key_of(part.package)
    if key.is_empty() { continue }
    lines.get_or_insert(key, line_for(Entry { name: part.package }, tables)).parts += 1
  }

  lines.values().sorted_by(line => (standard.has(key_of(line.name)), key_of(line.name)))
}

// The packages whose names have what was typed. One that's called just that comes first.
pub fn search_packages(lines: [PackageLine], typed: Str, other_than: Str) -> List<PackageLine> {
  (wanted, unwanted) = (key_of(typed), key_of(other_than))
  lines
    .filter(
      line => key_of(line.name) != unwanted and text_search.contains(key_of(line.name), wanted)
    )
    .sorted_by(line => key_of(line.name) != wanted)
}

fn line_for(entry: Entry, tables: Tables) -> PackageLine {
  (width, height) = tables.sizes.lengths_shown(entry.name)
  PackageLine {
    name: entry.name,
    width,
    height,
    link: entry.link,
    source: tables.source_of(entry.name),
    repeats_standard: standard.get(key_of(entry.name)) == entry,
  }
}

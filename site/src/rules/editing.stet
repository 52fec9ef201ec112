// Changes to the lines of one table.
import ./packages { Entry, Length, Link, SizeTable, key_of }

pub type Change = width(Length?) | height(Length?) | same_as(Link) | swap | reset

// `beneath` has the lines of the tables that are looked in after this one.
pub fn apply(edit entries: List<Entry>, beneath: [Entry], name: Str, how: Change) {
  // No other package's line is lost, changed or added.
  claim every entry: Entry {
    key_of(entry.name) == key_of(name) or entries.has(entry) == (old entries).has(entry)
  }

  claim if how is :reset { entries.all(entry => key_of(entry.name) != key_of(name)) }

  changed = changed_line(SizeTable(beneath + entries), name, how)
  entries.retain(other => key_of(other.name) != key_of(name))
  if changed is some(entry) { entries.push(entry) }
}

// Replaces the lines that have the same names as imported ones, and keeps the rest. Returns how
// many were replaced.
pub fn merge(edit entries: List<Entry>, imported: [Entry]) -> Int {
  claim entries.size == (old entries).size + imported.size - result
  claim every entry: Entry {
    is_replaced = imported.any(other => key_of(other.name) == key_of(entry.name))
    entries.has(entry) == (imported.has(entry) or ((old entries).has(entry) and not is_replaced))
  }

  size_before = entries.size
  keys = Set.of(imported.map(entry => key_of(entry.name)))
  entries.retain(entry => not keys.has(key_of(entry.name)))
  replaced = size_before - entries.size
  entries.extend(imported)
  replaced
}

fn changed_line(sizes: SizeTable, name: Str, how: Change) -> Entry? {
  line = sizes.entry_for(name) else Entry { name }
  (width, height) = sizes.lengths_shown(name)
  match (how, line.link) {
    (:width(length), _) => Entry { name: line.name, width: length, height, link: none }
    (:height(length), _) => Entry { name: line.name, width, height: length, link: none }
    (:same_as(link), _) => Entry { name: line.name, link }
    (:swap, some(link)) => Entry {
      name: line.name,
      link: Link { ..link, is_swapped: not link.is_swapped },
    }
    (:swap, none) => Entry { name: line.name, width: height, height: width, link: none }
    (:reset, _) => none
  }
}

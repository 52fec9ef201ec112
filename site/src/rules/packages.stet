// The table of package sizes, which is the only place that a size can come from.
import json { Json }
import unicode

pub type Millimeters = Decimal(3)
pub type Length = Millimeters where 0 < it <= 1000, "A size is more than 0 and at most 1000 mm."

// A package's extent along X and along Y, when its rotation is 0.
pub data Dimensions { width: Length, height: Length }

// One line of the table. Someone may have filled in only half of it.
pub data Entry { name: Text, width: Length? = none, height: Length? = none }
pub Entry is Json

pub fn to_float(length: Length) -> F64 { F64(length.units) / 1000.0 }

// Names match if they differ only in case, or in the spaces around them. Anything looser would be
// a guess, since SOT-23-5 isn't a SOT-23, and R_0201_0603Metric isn't an 0603.
pub fn key_of(name: Str) -> Text { unicode.name_key(name) }

pub type SizeTable { pub readonly entries: Map<Text, Entry> }
  claim every key, entry in @entries { key == key_of(entry.name) }

// A later entry replaces an earlier one of the same name.
pub fn SizeTable.new(entries: [Entry]) -> SizeTable {
  claim every _, entry in result.entries { entries.has(entry) }
  claim every entry in entries { result.entries.has(key_of(entry.name)) }
  claim every i, entry in entries {
    is_replaced = any later in i + 1..entries.size {
      key_of(entries[later].name) == key_of(entry.name)
    }

    is_replaced or result.entries.get(key_of(entry.name)) == entry
  }

  var by_key = Map<Text, Entry>()
  for entry in entries { by_key[key_of(entry.name)] = entry }
  SizeTable { entries: by_key }
}

pub fn SizeTable.entry_for(self, name: Str) -> Entry? { @entries.get(key_of(name)) }

// The table has a line for this very name, on which both of these lengths are written. The names
// aren't compared by `key_of`, so that a looser one would be refused.
pub spec fn SizeTable.lists(self, name: Str, size: Dimensions) -> Bool {
  @entries.get(key_of(name)) is some(entry)
    and unicode.name_key(entry.name) == unicode.name_key(name)
    and entry.width == size.width
    and entry.height == size.height
}

pub fn SizeTable.size_of(self, name: Str) -> Dimensions? {
  claim if result is some(size) { @lists(name, size) }
  claim if result is none {
    every size: Dimensions { not @lists(name, size) }
  }

  entry = try @entry_for(name)
  Dimensions { width: try entry.width, height: try entry.height }
}

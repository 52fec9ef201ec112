// The engineer's own package sizes, which are kept in this browser and override the standard ones.
import json { Json }
import storage
import ./rules/packages { Entry, Length, SizeTable, key_of }
import ./rules/standard_packages { standard_entries }

data OwnSizes { entries: List<Entry> = [] }
OwnSizes is Json

pub type Change = width(Length?) | height(Length?) | swap | reset

pub const standard = SizeTable(standard_entries)

live own = storage.slot("package-sizes", OwnSizes {})

pub live sizes = SizeTable(standard_entries + @own.value.entries)

pub fn change(name: Str, how: Change) { @own.change(it => it.apply(name, how)) }

fn OwnSizes.apply(edit self, name: Str, how: Change) {
  var entry = SizeTable(standard_entries + @entries).entry_for(name) else Entry { name }
  @entries.retain(other => key_of(other.name) != key_of(name))
  match how {
    :width(length) => entry.width = length
    :height(length) => entry.height = length
    :swap => (entry.width, entry.height) = (entry.height, entry.width)
    :reset => return
  }

  @entries.push(entry)
}

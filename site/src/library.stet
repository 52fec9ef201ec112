// The engineer's own package sizes, which are kept in this browser and override the standard ones.
import json { Json }
import storage
import ./rules/editing { Change, apply }
import ./rules/packages { Entry, SizeTable }
import ./rules/standard_packages { standard_entries }

data OwnSizes { entries: List<Entry> = [] }
OwnSizes is Json

pub const standard = SizeTable(standard_entries)

live own = storage.slot("package-sizes", OwnSizes {})

pub live sizes = SizeTable(standard_entries + @own.value.entries)

pub fn change(name: Str, how: Change) {
  @own.change(it => apply(edit it.entries, standard_entries, name, how))
}

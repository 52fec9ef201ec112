// The three tables that a package is looked up in.
import unicode
import ./packages { Entry, SizeTable, key_of }

pub type Source = customer | own | standard

pub type Tables { pub readonly sizes: SizeTable, sources: Map<Text, Source> }

pub fn Tables.new(customer: [Entry], own: [Entry], standard: [Entry]) -> Tables {
  // The first table with a line for a name decides, even if that line gives no size.
  claim every name: Text {
    (line, source) = (result.sizes.entry_for(name), result.source_of(name))
    if line_in(customer, name) is some(entry) {
      line == entry and source == Source.customer
    } else if line_in(own, name) is some(entry) {
      line == entry and source == Source.own
    } else if line_in(standard, name) is some(entry) {
      line == entry and source == Source.standard
    } else {
      line is none and source is none
    }
  }

  var sources = Map<Text, Source>()
  for entry in standard { sources[key_of(entry.name)] = :standard }
  for entry in own { sources[key_of(entry.name)] = :own }
  for entry in customer { sources[key_of(entry.name)] = :customer }
  Tables { sizes: SizeTable(standard + own + customer), sources }
}

// Whose line decides a package's size. Returns none if no table has one.
pub fn Tables.source_of(self, name: Str) -> Source? { @sources.get(key_of(name)) }

spec fn line_in(entries: [Entry], name: Str) -> Entry? {
  entries.last_where(entry => unicode.name_key(entry.name) == unicode.name_key(name))
}

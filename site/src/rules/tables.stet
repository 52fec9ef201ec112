// The three tables that a package is looked up in.
import unicode
import ./packages { Entry, SizeTable, key_of }

pub type Source = customer | own | standard

pub type Tables { pub readonly sizes: SizeTable, customer_keys: Set<Text>, own_keys: Set<Text> }

pub fn Tables.new(customer: [Entry], own: [Entry], standard: [Entry]) -> Tables {
  // The first table with a line for a name decides, even if that line gives no size.
  claim every key, entry in result.sizes.entries {
    if has_line(customer, key) {
      customer.has(entry) and result.source_at(key) == Source.customer
    } else if has_line(own, key) {
      own.has(entry) and result.source_at(key) == Source.own
    } else {
      standard.has(entry) and result.source_at(key) == Source.standard
    }
  }

  claim every key: Text {
    result.sizes.entries.has(key)
      == (has_line(customer, key) or has_line(own, key) or has_line(standard, key))
  }

  (customer_keys, own_keys) = (keys_of(customer), keys_of(own))
  beneath = without(without(standard, own_keys) + own, customer_keys)
  Tables { sizes: SizeTable(beneath + customer), customer_keys, own_keys }
}

fn keys_of(entries: [Entry]) -> Set<Text> {
  claim every key: Text { result.has(key) == has_line(entries, key) }

  var keys = Set<Text>()
  for entry in entries { keys.add(key_of(entry.name)) }
  keys
}

fn without(entries: [Entry], keys: Set<Text>) -> List<Entry> {
  claim every entry in result { entries.has(entry) and not keys.has(key_of(entry.name)) }
  claim every entry in entries { keys.has(key_of(entry.name)) or result.has(entry) }

  entries.filter(entry => not keys.has(key_of(entry.name)))
}

// Whose line decides a package's size. Returns none if no table has one.
pub fn Tables.source_of(self, name: Str) -> Source? { @source_at(key_of(name)) }

fn Tables.source_at(self, key: Str) -> Source? {
  if @customer_keys.has(key) { return :customer }
  if @own_keys.has(key) { return :own }
  if @sizes.entries.has(key) { :standard } else { none }
}

spec fn has_line(entries: [Entry], key: Str) -> Bool {
  any entry in entries { unicode.name_key(entry.name) == key }
}

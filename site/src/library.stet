// The engineer's own package sizes and each customer's, which are kept in this browser.
import json { Json }
import storage
import unicode
import ./rules/editing { Change, apply, merge }
import ./rules/packages { Entry, key_of }
import ./rules/standard_packages { standard_entries }
import ./rules/tables { Tables }

data OwnSizes { entries: List<Entry> = [] }
OwnSizes is Json

data Customer { name: Text, entries: List<Entry> = [] }
Customer is Json

live own = storage.slot("package-sizes", OwnSizes {})

// Each is under the key of their name. One table can have megabytes, which is too much for a slot.
live customers = storage.records<Customer>("customers", on.outside_change: forget_if_deleted())

// This isn't saved, so a reload leaves nobody chosen.
var chosen_key: Text? = none

live chosen: Customer? = if @chosen_key is some(key) { @customers.all.get(key) } else { none }

pub live is_loading = @customers.is_loading
pub live customer_names = @customers.all.map((_, it) => it.name).sorted_by(name => key_of(name))
pub live customer: Text? = @chosen?.name
pub live tables = Tables(@chosen?.entries else [], @own.value.entries, standard_entries)
pub live sizes = @tables.sizes

pub fn choose(name: Text?) { @chosen_key = name.map(it => key_of(it)) }

// Adds a customer and chooses them, or else returns the reason for refusing.
pub fn add_customer(name: Str) -> Text? {
  key = key_of(name)
  if key.is_empty() { return "A customer needs a name." }
  if @customers.all.get(key) is some(other) { return "{other.name} is already a customer." }
  @customers.set(key, Customer { name: unicode.trim(name) })
  @chosen_key = key
  none
}

pub fn delete_customer(name: Str) {
  @customers.remove(key_of(name))
  forget_if_deleted()
}

// Otherwise a new customer of the same name would be chosen unasked.
fn forget_if_deleted() {
  if @chosen is none { @chosen_key = none }
}

// `owner` is a customer's name, or none for the engineer. The caller says whose table it showed,
// since a field may send its text just after the choice has changed.
pub fn change(owner: Text?, name: Str, how: Change) {
  if owner is some(customer_name) {
    beneath = standard_entries + @own.value.entries
    @customers.change(key_of(customer_name), it => apply(edit it.entries, beneath, name, how))
  } else {
    @own.change(it => apply(edit it.entries, standard_entries, name, how))
  }
}

// Returns none if there's no such customer.
pub fn entries_of(owner: Text?) -> List<Entry>? {
  name = owner else return @own.value.entries
  @customers.all.get(key_of(name))?.entries
}

// Returns how many lines were replaced, or none if there's no such customer.
pub fn import_entries(owner: Text?, imported: [Entry]) -> Int? {
  name = owner else return @own.change(it => merge(edit it.entries, imported))
  var replaced: Int? = none
  @customers.change(key_of(name), it => replaced = merge(edit it.entries, imported))
  replaced
}

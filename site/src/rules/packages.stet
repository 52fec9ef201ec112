// The table of package sizes, which is the only place that a size can come from.
import json { Json }
import unicode

pub type Millimeters = Decimal(3)
pub type Length = Millimeters where 0 < it <= 1000, "A size is more than 0 and at most 1000 mm."

pub const length_limits: Str = "A length is from 0.001 to 1000 mm, with at most three decimals."

// A package's extent along X and along Y, when its rotation is 0.
pub data Dimensions { width: Length, height: Length }

// The other package that one is the same as.
pub data Link { name: Text, is_swapped: Bool = false }
pub Link is Json

// One line of the table. Someone may have filled in only half of it.
pub data Entry { name: Text, width: Length? = none, height: Length? = none, link: Link? = none }
  where link is none or (width is none and height is none)

pub Entry is Json

pub fn to_float(length: Length) -> F64 { F64(length.units) / 1000.0 }

// Names match if they differ only in case, or in the spaces around them. Anything looser would be
// a guess, since SOT-23-5 isn't a SOT-23, and R_0201_0603Metric isn't an 0603.
pub fn key_of(name: Str) -> Text { unicode.name_key(name) }

// Where a chain of links ends, and how many links it has.
data Chain { end: Link, steps: Int }

// `chains` has one for each line whose links don't loop, so that no lookup has to follow them.
pub type SizeTable { pub readonly entries: Map<Text, Entry>, chains: Map<Text, Chain> }
  claim every key, entry in @entries { key == key_of(entry.name) }

// A later entry replaces an earlier one of the same name.
pub fn SizeTable.new(entries: [Entry]) -> SizeTable {
  claim every _, entry in result.entries { entries.has(entry) }
  claim every entry in entries { result.entries.has(key_of(entry.name)) }
  claim every i, entry in entries {
    is_replaced = any later in i + 1..entries.size {
      key_of(entries[later].name) == key_of(entry.name)
    }

    is_replaced or result.entries.get(key_of(entry.name)) == entry
  }

  var by_key = Map<Text, Entry>()
  for entry in entries { by_key[key_of(entry.name)] = entry }
  SizeTable { chains: follow_links(by_key), entries: by_key }
}

// Follows each link only once, however many chains share it.
fn follow_links(entries: Map<Text, Entry>) -> Map<Text, Chain> {
  var chains = Map<Text, Chain>(), seen = Set<Text>()
  for start, _ in entries {
    var path = List<Text>(), at = start
    while link_at(entries, at) is some(link) and not seen.has(at) {
      seen.add(at)
      path.push(at)
      at = key_of(link.name)
    }

    // Each chain is built on the next one's, so if the path ran into a loop, none is.
    for key in reverse path {
      if chain_from(key, entries, chains) is some(chain) { chains[key] = chain }
    }
  }

  chains
}

fn link_at(entries: Map<Text, Entry>, key: Str) -> read Link? { (try entries.get(key)).link }

fn chain_from(key: Str, entries: Map<Text, Entry>, chains: Map<Text, Chain>) -> Chain? {
  link = try link_at(entries, key)
  next = key_of(link.name)
  if link_at(entries, next) is none { return Chain { end: link, steps: 1 } }
  rest = try chains.get(next)
  Chain {
    end: Link { name: rest.end.name, is_swapped: rest.end.is_swapped != link.is_swapped },
    steps: rest.steps + 1,
  }
}

pub fn SizeTable.entry_for(self, name: Str) -> Entry? { @entries.get(key_of(name)) }

// The package that a name's links lead to, which is itself if it isn't a link. Returns none if
// they loop.
pub fn SizeTable.end_of(self, name: Str) -> Link? {
  key = key_of(name)
  if link_at(@entries, key) is none { return Link { name } }
  (try @chains.get(key)).end
}

// This very name leads, by some number of links, to a line on which both lengths are written.
pub spec fn SizeTable.lists(self, name: Str, size: Dimensions) -> Bool {
  any steps: Int { leads_to(@entries, name, size.width, size.height, steps) }
}

// The names aren't compared by `key_of`, so that a looser one would be refused.
spec fn leads_to(
  entries: Map<Text, Entry>,
  name: Str,
  width: Length,
  height: Length,
  steps: Int,
) -> Bool {
  entry = entries.get(key_of(name)) else return false
  if unicode.name_key(entry.name) != unicode.name_key(name) { return false }
  link = entry.link else return steps == 0 and entry.width == width and entry.height == height
  if steps <= 0 { return false }
  if link.is_swapped {
    return leads_to(entries, link.name, height, width, steps - 1)
  }

  leads_to(entries, link.name, width, height, steps - 1)
}

pub fn SizeTable.size_of(self, name: Str) -> Dimensions? {
  claim if result is some(size) { @lists(name, size) }
  claim if result is none {
    every size: Dimensions { not @lists(name, size) }
  }

  key = key_of(name)
  entry = try @entries.get(key)
  if entry.link is none { return written_on(entry) }
  end = (try @chains.get(key)).end
  size = try written_on(try @entries.get(key_of(end.name)))
  if end.is_swapped { Dimensions { width: size.height, height: size.width } } else { size }
}

// A half-filled line shows the length that it has, but a link shows both or neither.
pub fn SizeTable.lengths_shown(self, name: Str) -> (Length?, Length?) {
  entry = @entries.get(key_of(name)) else return (none, none)
  if entry.link is none { return (entry.width, entry.height) }
  size = @size_of(name)
  (size?.width, size?.height)
}

fn written_on(entry: Entry) -> Dimensions? {
  Dimensions { width: try entry.width, height: try entry.height }
}

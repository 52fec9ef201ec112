// The table of package sizes, which is the only place that a size can come from.
import json { Json }
import unicode

part proofs/packages

pub type Millimeters = Decimal(3)
pub type Length = Millimeters where 0 < it <= 1000, "A size is more than 0 and at most 1000 mm."

pub const length_limits: Str = "A length is from 0.001 to 1000 mm, with at most three decimals."

// A package's extent along X and along Y, when its rotation is 0.
pub data Dimensions { width: Length, height: Length }

// The other package that one is the same as.
pub data Link { name: Text, is_swapped: Bool = false }
pub Link is Json

// One line of the table. Someone may have filled in only half of it.
pub data Entry { name: Text, width: Length? = none, height: Length? = none, link: Link? = none }
  where link is none or (width is none and height is none)

pub Entry is Json

pub fn to_float(length: Length) -> F64 { F64(length.units) / 1000.0 }

// Names match if they differ only in case, or in the spaces around them. Anything looser would be
// a guess, since SOT-23-5 isn't a SOT-23, and R_0201_0603Metric isn't an 0603.
pub fn key_of(name: Str) -> Text { unicode.name_key(name) }

// Where a chain of links ends, and how many links it has.
data Chain { end: Link, steps: Int } where steps >= 1

// `chains` has one for each line whose links don't loop, so that no lookup has to follow them.
pub type SizeTable { pub readonly entries: Map<Text, Entry>, chains: Map<Text, Chain> }
  claim every key, entry in @entries { key == unicode.name_key(entry.name) }
  claim every key: Text { is_settled(key, @entries, @chains) }

// A later entry replaces an earlier one of the same name.
pub fn SizeTable.new(entries: [Entry]) -> SizeTable {
  claim every _, entry in result.entries { entries.has(entry) }
  claim every entry in entries { result.entries.has(key_of(entry.name)) }
  claim every i, entry in entries {
    is_replaced = any later in i + 1..entries.size {
      key_of(entries[later].name) == key_of(entry.name)
    }

    is_replaced or result.entries.get(key_of(entry.name)) == entry
  }

  var by_key = Map<Text, Entry>()
  for entry in entries { by_key[key_of(entry.name)] = entry }
  chains = follow_links(by_key)
  SizeTable { entries: by_key, chains }
}

// Follows each link only once, however many chains share it.
fn follow_links(entries: Map<Text, Entry>) -> Map<Text, Chain> {
  claim every key: Text { is_settled(key, entries, result) }

  var chains = Map<Text, Chain>(), seen = Set<Text>()
  for start, _ in entries {
    invariant every key, _ in entries {
      _rest.has(key) or link_at(entries, key) is none or seen.has(key)
    }

    invariant every key, _ in chains { seen.has(key) and is_settled(key, entries, chains) }

    // A link that's been seen and has no chain leads to another such link, so it loops.
    invariant every key in seen {
      chains.has(key)
        or (next_key(entries, key) is some(next) and seen.has(next) and not chains.has(next))
    }

    (path, stop) = walk(entries, start, edit seen)
    has_looped = seen.has(stop) and not chains.has(stop)
    if not has_looped { add_chains(entries, path, stop, edit chains) }
  }

  chains
}

// Returns the links from `start` that hadn't been seen, and the key that comes after them.
fn walk(entries: Map<Text, Entry>, start: Str, edit seen: Set<Text>) -> (List<Text>, Text) {
  claim every key: Text { seen.has(key) == ((old seen).has(key) or result.0.has(key)) }
  claim every key in result.0 { not (old seen).has(key) }
  claim is_path(entries, result.0, result.1)
  claim every key in result.0 {
    next_key(entries, key) is some(next) and (next == result.1 or result.0.has(next))
  }

  claim link_at(entries, result.1) is none or seen.has(result.1)
  claim link_at(entries, start) is none or seen.has(start)

  var path = List<Text>(), at = Text(start)
  while link_at(entries, at) is some(link) and not seen.has(at) {
    invariant at == start or seen.has(start)

    seen.add(at)
    path.push(at)
    at = key_of(link.name)
  }

  (path, at)
}

// Goes back along a path that doesn't loop, and builds each chain on the next one's.
fn add_chains(entries: Map<Text, Entry>, path: [Text], stop: Str, edit chains: Map<Text, Chain>) {
  proved require is_path(entries, path, stop)
  proved require link_at(entries, stop) is none or chains.has(stop)
  proved require every key, _ in chains { is_settled(key, entries, chains) }
  claim every key, _ in chains { is_settled(key, entries, chains) }
  claim every key: Text { chains.has(key) == ((old chains).has(key) or path.has(key)) }

  for i, key in reverse path {
    invariant every other, _ in chains { is_settled(other, entries, chains) }
    invariant every other: Text {
      chains.has(other) == ((old chains).has(other) or path[i..].has(other))
    }

    link = link_at(entries, key) else panic("a path has only links")
    var chain = Chain { end: link, steps: 1 }
    if chains.get(key_of(link.name)) is some(rest) {
      end = Link { name: rest.end.name, is_swapped: rest.end.is_swapped != link.is_swapped }
      chain = Chain { end, steps: rest.steps + 1 }
    }

    chains[key] = chain
  }
}

fn link_at(entries: Map<Text, Entry>, key: Str) -> read Link? { (try entries.get(key)).link }

pub fn SizeTable.entry_for(self, name: Str) -> Entry? { @entries.get(key_of(name)) }

// The package that a name's links lead to, which is itself if it isn't a link. Returns none if
// they loop.
pub fn SizeTable.end_of(self, name: Str) -> Link? {
  key = key_of(name)
  if link_at(@entries, key) is none { return Link { name } }
  (try @chains.get(key)).end
}

// This very name leads, by some number of links, to a line on which both lengths are written.
pub spec fn SizeTable.lists(self, name: Str, size: Dimensions) -> Bool {
  any steps: Int { leads_to(@entries, name, size.width, size.height, steps) }
}

spec fn leads_to(
  entries: Map<Text, Entry>,
  name: Str,
  width: Length,
  height: Length,
  steps: Int,
) -> Bool {
  key = exact_key(name) else return false
  entry = entries.get(key) else return false
  link = entry.link else return steps == 0 and entry.width == width and entry.height == height
  if steps <= 0 { return false }
  if link.is_swapped {
    return leads_to(entries, link.name, height, width, steps - 1)
  }

  leads_to(entries, link.name, width, height, steps - 1)
}

// The claims don't compare names by `key_of`, so that a looser one would be refused. This is
// optional only so that a recursive spec can call it.
fn exact_key(name: Str) -> Text? { unicode.name_key(name) }

pub fn SizeTable.size_of(self, name: Str) -> Dimensions? {
  claim if result is some(size) { @lists(name, size) }
  claim if result is none {
    every size: Dimensions { not @lists(name, size) }
  }

  proof chains_give_listed_sizes(self, name)

  key = key_of(name)
  entry = try @entries.get(key)
  if entry.link is none { return written_on(entry) }
  end = (try @chains.get(key)).end
  size = try written_on(try @entries.get(key_of(end.name)))
  if end.is_swapped { Dimensions { width: size.height, height: size.width } } else { size }
}

// A half-filled line shows the length that it has, but a link shows both or neither.
pub fn SizeTable.lengths_shown(self, name: Str) -> (Length?, Length?) {
  entry = @entries.get(key_of(name)) else return (none, none)
  if entry.link is none { return (entry.width, entry.height) }
  size = @size_of(name)
  (size?.width, size?.height)
}

fn written_on(entry: Entry) -> Dimensions? {
  Dimensions { width: try entry.width, height: try entry.height }
}

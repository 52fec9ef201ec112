part of packages

spec fn next_key(entries: Map<Text, Entry>, key: Str) -> Text? {
  link = try link_at(entries, key)
  if not (unicode.name_key(link.name) returns _) { return none }
  unicode.name_key(link.name)
}

spec fn is_path(entries: Map<Text, Entry>, path: [Text], stop: Str) -> Bool {
  every i, key in path { next_key(entries, key) == (path.get(i + 1) else stop) }
}

// A key has the chain that follows from the next one's, or none if that link has none.
spec fn is_settled(key: Str, entries: Map<Text, Entry>, chains: Map<Text, Chain>) -> Bool {
  link = link_at(entries, key) else return not chains.has(key)
  if not (unicode.name_key(link.name) returns _) { return false }
  next = unicode.name_key(link.name)
  if link_at(entries, next) is none { return chains.get(key) == Chain { end: link, steps: 1 } }
  rest = chains.get(next) else return not chains.has(key)
  chains.get(key) is some(chain)
    and chain.end.name == rest.end.name
    and chain.end.is_swapped == (rest.end.is_swapped != link.is_swapped)
    and chain.steps == rest.steps + 1
}

spec fn SizeTable.steps_from(self, name: Str) -> Int {
  key = exact_key(name) else return 0
  @chains.get(key)?.steps else 0
}

spec fn SizeTable.chain_gives(self, name: Str, width: Length, height: Length) -> Bool {
  key = exact_key(name) else return false
  entry = @entries.get(key) else return false
  if entry.link is none { return entry.width == width and entry.height == height }
  chain = @chains.get(key) else return false
  last_key = exact_key(chain.end.name) else return false
  last = @entries.get(last_key) else return false
  if chain.end.is_swapped {
    last.width == height and last.height == width
  } else {
    last.width == width and last.height == height
  }
}

// A chain gives the same lengths as following its links one by one. This goes by induction on
// `steps`.
proof fn chain_agrees(table: SizeTable, name: Str, width: Length, height: Length, steps: Int) {
  claim leads_to(table.entries, name, width, height, steps)
    == (steps == table.steps_from(name) and table.chain_gives(name, width, height))
  decreases max(steps, 0)

  if exact_key(name) is some(key) and link_at(table.entries, key) is some(link) {
    prove is_settled(key, table.entries, table.chains)
    if steps > 0 {
      chain_agrees(table, link.name, width, height, steps - 1)
      chain_agrees(table, link.name, height, width, steps - 1)
    }
  }
}

proof fn chains_give_listed_sizes(table: SizeTable, name: Str) {
  claim every size: Dimensions {
    table.lists(name, size) == table.chain_gives(name, size.width, size.height)
  }

  prove every size: Dimensions {
    table.lists(name, size) == table.chain_gives(name, size.width, size.height)
  } by {
    chain_agrees(table, name, size.width, size.height, table.steps_from(name))
    prove every steps: Int {
      not leads_to(table.entries, name, size.width, size.height, steps)
        or table.chain_gives(name, size.width, size.height)
    } by {
      chain_agrees(table, name, size.width, size.height, steps)
    }
  }
}

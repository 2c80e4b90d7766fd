// The terms that claims about a Memory are written in.

part of memory

// Whether the name is in memory at all.
pub spec fn Memory.has(self, name: Str) -> Bool { @recent.has(name) or @older.has(name) }

pub spec fn Memory.recent_size(self) -> Int { @recent.size }

pub spec fn Memory.older_size(self) -> Int { @older.size }

pub spec fn Memory.is_recent(self, name: Str) -> Bool { @recent.has(name) }

// How many names are held. A name can be held twice.
pub spec fn Memory.names_held(self) -> Int { @recent_size() + @older_size() }

// The fields that are pushing this one out of memory.
pub spec fn Memory.seen_since(self, name: Str) -> SpecSet<Text> {
  opaque

  claim every other: Text {
    result.has(other) == (@is_recent(other) and not @is_recent(name))
  }

  claim @is_recent(name) or result.size() == @recent_size()

  if @is_recent(name) { SpecSet<Text>() } else { SpecSet.of(@recent.keys()) }
}

// This is `before` with one more sighting, whose name is now recent.
internal spec fn Memory.has_noted(self, before: Memory, name: Str, types: TypeSet) -> Bool {
  @recent_size() <= before.recent_size() + 1
    and @older_size() == before.older_size()
    and (every other: Text, each: ColumnType {
      is_counted = other == name and types[Int(each)]
      @count(other, each) == before.count(other, each) + if is_counted { 1 } else { 0 }
    })
    and every other: Text {
      @is_recent(other) == (other == name or before.is_recent(other))
        and @has(other) == (other == name or before.has(other))
    }
}

// This is `before` with fewer than `memory` recent names. It has only lost a name if that many
// others had been seen since.
internal spec fn Memory.has_aged(self, before: Memory, memory: Int) -> Bool {
  @recent_size() < memory
    and @older_size() <= max(before.older_size(), before.recent_size())
    and (every name: Text, each: ColumnType {
      is_stale = not before.is_recent(name) and before.seen_since(name).size() >= memory
      @count(name, each) == before.count(name, each) or (@count(name, each) == 0 and is_stale)
    })
    and (every name: Text { before.seen_since(name).has_all(@seen_since(name)) })
    and every name: Text { before.has(name) or not @has(name) }
}

// Only sightings of other fields push this one toward aging out, and one of its own starts it
// afresh. Its counts don't fall until there have been `memory` such fields.
pub spec fn Memory.ages(
  self,
  before: Memory,
  name: Str,
  sighted: SpecSet<Text>,
  memory: Int,
) -> Bool {
  since = if sighted.has(name) { SpecSet<Text>() } else { before.seen_since(name).union(sighted) }
  since.has_all(@seen_since(name)) and every each: ColumnType {
    @count(name, each) >= before.count(name, each) or since.size() >= memory
  }
}

internal proof fn noting_then_aging_out(
  before: Memory,
  noted: Memory,
  after: Memory,
  sighted: SpecSet<Text>,
  memory: Int,
) {
  require every name: Text {
    noted.is_recent(name) == (sighted.has(name) or before.is_recent(name))
  }

  require every name: Text, each: ColumnType { noted.count(name, each) >= before.count(name, each) }
  require after.has_aged(noted, memory)

  claim every name: Text { after.ages(before, name, sighted, memory) } by {
    at_most = if sighted.has(name) {
      SpecSet<Text>()
    } else {
      before.seen_since(name).union(sighted)
    }

    prove at_most.has_all(noted.seen_since(name))
  }
}

// Counts how often one source has sent each field that needs a column, or a wider one, in bounded
// memory.

import arrays
import ./cell { ColumnType }

must only panic explicitly

const type_count = ColumnType.all.size

// For each column type, whether a sighting counts for it.
internal type TypeSet = [Bool; type_count]

internal fn types_where(is_counted: fn(ColumnType) -> Bool) -> TypeSet {
  arrays.map(ColumnType.all, is_counted)
}

// For each column type, how many of a field's values have counted for it. Toward a new column, a
// value counts for every type that holds it. So a stray "n/a" is no help to a column of numbers,
// but a stray fraction can decide its type: 0.5, 1 and 2 are three for float64, and two for int32.
type Tally = [Size; type_count]

// A field moves to `recent` whenever it's seen, and `older` is dropped when `recent` fills up. So a
// flood of one-off names ages out, and doesn't keep out a field that's still being sent.
internal type Memory { recent: Map<Text, Tally> = Map(), older: Map<Text, Tally> = Map() }

internal fn Memory.new() -> Memory { Memory {} }

internal fn Memory.count(self, name: Str, column_type: ColumnType) -> Size {
  @tally(name)[Int(column_type)]
}

// Counts one sighting for each of these types.
internal fn Memory.note(edit self, name: Str, types: TypeSet) {
  claim every other: Text, each: ColumnType {
    @count(other, each)
      == (old self).count(other, each) + if other == name and types[Int(each)] { 1 } else { 0 }
  }

  claim every other: Text {
    @is_recent(other) == (other == name or (old self).is_recent(other))
  }

  claim every other: Text { @has(other) == (other == name or (old self).has(other)) }
  claim @recent_size() <= (old self).recent_size() + 1 and @older_size() == (old self).older_size()

  var tally = @tally(name)
  for column_type in ColumnType.all {
    if types[Int(column_type)] { tally[Int(column_type)] += 1 }
  }

  @recent[name] = tally
}

// Call this only between records. Otherwise a record with more fields than `memory` would push out
// its own sightings, and none of its fields could ever be admitted.
internal fn Memory.age_out(edit self, memory: Int) {
  claim every name: Text, each: ColumnType {
    @count(name, each) == (old self).count(name, each)
      or (@count(name, each) == 0
        and not (old self).is_recent(name)
        and (old self).recent_names().size() >= memory)
  }

  claim every name: Text {
    if @has(name) { (old self).has(name) }
  }

  claim if memory > 0 { @recent_size() < memory }
  claim @older_size() <= max((old self).older_size(), (old self).recent_size())

  if @recent.size >= memory { @older = replace(edit @recent, Map()) }
}

fn Memory.tally(self, name: Str) -> Tally {
  @recent.get(name) else @older.get(name) else [0; type_count]
}

// Whether the name is in memory at all.
internal spec fn Memory.has(self, name: Str) -> Bool { @recent.has(name) or @older.has(name) }

internal spec fn Memory.recent_size(self) -> Int { @recent.size }

internal spec fn Memory.older_size(self) -> Int { @older.size }

internal spec fn Memory.is_recent(self, name: Str) -> Bool { @recent.has(name) }

internal spec fn Memory.recent_names(self) -> SpecSet<Text> {
  claim result.size() == @recent.size

  SpecSet.of(@recent.keys())
}

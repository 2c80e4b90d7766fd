// Counts how often one source has sent each field that needs a column, or a wider one, in bounded
// memory.

part memory_specs

import ./cell { ColumnType }
import ./policy { Positive }

must only panic explicitly

const type_count = ColumnType.all.size

// For each column type, whether a sighting counts for it.
internal type TypeSet = [Bool; type_count]

internal fn types_where(is_counted: fn(ColumnType) -> Bool) -> TypeSet {
  var types = [false; type_count]
  for column_type in ColumnType.all { types[Int(column_type)] = is_counted(column_type) }
  types
}

// For each column type, how many of a field's values have counted for it. Toward a new column, a
// value counts for every type that holds it. So a stray "n/a" is no help to a column of numbers,
// but a stray fraction can decide its type: 0.5, 1 and 2 are three for float64, and two for int32.
type Tally = [Size; type_count]

// A field moves to `recent` whenever it's seen, and `older` is dropped when `recent` fills up. So a
// flood of one-off names ages out, and doesn't keep out a field that's still being sent.
pub type Memory { recent: Map<Text, Tally> = Map(), older: Map<Text, Tally> = Map() }

internal fn Memory.new() -> Memory { Memory {} }

pub fn Memory.count(self, name: Str, column_type: ColumnType) -> Size {
  @tally(name)[Int(column_type)]
}

// Counts one sighting for each of these types.
internal fn Memory.note(edit self, name: Str, types: TypeSet) {
  claim @has_noted(old self, name, types)

  var tally = @tally(name)
  for column_type in ColumnType.all {
    if types[Int(column_type)] { tally[Int(column_type)] += 1 }
  }

  @recent[name] = tally
}

// Call this only between records. Otherwise a record with more fields than `memory` would push out
// its own sightings, and none of its fields could ever be admitted.
internal fn Memory.age_out(edit self, memory: Positive) {
  claim @has_aged(old self, memory)

  if @recent.size >= memory { @older = replace(edit @recent, Map()) }
}

fn Memory.tally(self, name: Str) -> Tally {
  @recent.get(name) else @older.get(name) else [0; type_count]
}

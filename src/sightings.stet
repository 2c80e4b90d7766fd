// Decides which of a record's fields are sightings, and keeps them for every source.

part sightings_specs

import ./cell { ColumnType, has_type }
import ./column { Columns, would_widen }
import ./memory { Memory, TypeSet, noting_then_aging_out, types_where }
import ./policy { Policy, Positive }
import ./record { Record, Value }

must only panic explicitly

// What a sighting counts toward: a new column, or a wider one.
pub type Goal = column | widening

data Sighting { goal: Goal, types: TypeSet }

// The fields that an accepted record put in its overflow, with all that decides which of them are
// sightings. `columns` has that record's changes already.
pub data Overflow { policy: read Policy, columns: read Columns, source: Str, fields: read Record }

// A source has a memory for each goal, so that neither kind of sighting counts as the other, or
// pushes it out.
pub type Sightings { by_goal: [Map<Text, Memory>; Goal.all.size] }

internal fn Sightings.new() -> Sightings { Sightings { by_goal: [Map(), Map()] } }

internal fn Sightings.count(
  self,
  goal: Goal,
  source: Str,
  name: Str,
  column_type: ColumnType,
) -> Size {
  claim result == @memory_of(goal, source).count(name, column_type)

  @by_goal[Int(goal)].get(source)?.count(name, column_type) else 0
}

internal fn Sightings.forget_source(edit self, source: Str) {
  claim @is_stranger(source) and @remembers_others_as(old self, source)
  claim if (old self).is_stranger(source) { identical(self, old self) }

  for goal in Goal.all { @by_goal[Int(goal)].swap_remove(source) }
}

// Counts an accepted record's sightings, and then lets its source's stale ones age out.
internal fn Sightings.note(edit self, overflow: Overflow) {
  claim @has_noted(old self, overflow)

  if not overflow.fields.is_empty() { @add_all(overflow) }  // Most records have no overflow.
  spec added = self
  @age_out(overflow.source, overflow.policy.memory)
  proof adding_then_aging_out_notes(old self, added, self, overflow)
}

fn Sightings.add_all(edit self, overflow: Overflow) {
  claim @has_added(old self, overflow, overflow.fields.size)

  limit = overflow.limit_on_new_fields()
  var new_fields = 0
  for name, value in overflow.fields {
    spec done = overflow.fields.size - _rest.size()

    invariant @has_added(old self, overflow, done)
    invariant new_fields == overflow.candidates_among(done)

    sighting = overflow.sighting_of(name, value) else continue
    if sighting.goal == :column {
      prove (new_fields < limit) == overflow.is_early(name)
      new_fields += 1
      if new_fields > limit { continue }
    }

    @add(overflow.source, name, sighting)
  }
}

fn Sightings.add(edit self, source: Str, name: Str, sighting: Sighting) {
  claim @remembers_others_as(old self, source)
  claim every goal: Goal {
    before = (old self).memory_of(goal, source)
    after = @memory_of(goal, source)
    if goal == sighting.goal {
      after.has_noted(before, name, sighting.types)
    } else {
      identical(after, before)
    }
  }

  @by_goal[Int(sighting.goal)].get_or_insert(source, Memory.new()).note(name, sighting.types)
}

fn Sightings.age_out(edit self, source: Str, memory: Positive) {
  claim @remembers_others_as(old self, source)
  claim every goal: Goal {
    @memory_of(goal, source).has_aged((old self).memory_of(goal, source), memory)
  }

  for goal in Goal.all {
    if edit @by_goal[Int(goal)].get(source) is some(each) { each.age_out(memory) }
  }
}

// How many of the fields can be sightings toward new columns. Memory is only freed between records,
// so one record mustn't bring too many names. But it may bring one for each column that its source
// may add, or a record that there's quota for could starve.
fn Overflow.limit_on_new_fields(self) -> Int { max(@policy.memory, @policy.quota_of(@source)) }

// What a field counts for, if it comes early enough in its record.
fn Overflow.sighting_of(self, name: Str, value: Value) -> Sighting? {
  claim every goal: Goal, each: ColumnType {
    @counts_for(goal, name, value, each)
      == (result is some(sighting) and sighting.goal == goal and sighting.types[Int(each)])
  }

  claim if result is some(sighting) {
    any each: ColumnType { sighting.types[Int(each)] }
  }

  if not has_type(value) { return none }

  if @columns.get(name) is some(column) {
    wider = try column.wider_type(value)
    return Sighting { goal: :widening, types: types_where(each => each == wider) }
  }

  if name.size > @policy.max_name { return none }
  Sighting { goal: :column, types: types_where(each => each.holds(value)) }
}

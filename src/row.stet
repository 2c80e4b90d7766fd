// The stored form of a record, and the way back from it.

import ./cell { Cell }
import ./closing { close_objects }
import ./record { Record, Value }

must only panic explicitly

// A column that has no cell here is NULL in this row. `opened` has the full names of the objects
// whose members are stored as fields, in the record's order, each before those inside it.
pub data Row { cells: Map<Text, Cell> = Map(), overflow: Record = Map(), opened: List<Text> = [] }

// Returns a field's value, wherever it's stored, or else an opened object, which takes a pass over
// the whole row.
pub fn Row.get(self, name: Str) -> Value? {
  if @field(name) is some(value) { return value }
  if not @opened.has(name) { return none }

  part = Row {
    cells: @cells.filter((other, _) => other.starts_with(name)),
    overflow: @overflow.filter((other, _) => other.starts_with(name)),
    opened: @opened.filter(other => other.starts_with(name)),
  }

  part.rebuild().get(name)
}

internal fn Row.field(self, name: Str) -> Value? {
  if @cells.get(name) is some(cell) { cell.value() } else { @overflow.get(name) }
}

// Returns the original record. It needs no schema, so a row's age doesn't matter.
pub fn Row.rebuild(self) -> Record {
  claim if @opened.is_empty() { @stores(result) }

  var fields = copy @overflow
  for name, cell in @cells { fields[name] = cell.value() }
  close_objects(fields, @opened)
}

pub spec fn Row.stores(self, fields: Record) -> Bool {
  every name: Text { identical(@field(name), fields.get(name)) }
}

// The stored form of a record, and the way back from it.

import ./cell { Cell }
import ./closing { close_objects, is_rebuilt }
import ./opening { Flat, Object, layout_ignores_other_names }
import ./record { Record, Value }

must only panic explicitly

// A column that has no cell here is NULL in this row. `opened` has the full names of the objects
// whose members are stored as fields, in the record's order, each before those inside it.
pub data Row { cells: Map<Text, Cell> = Map(), overflow: Record = Map(), opened: List<Text> = [] }

// Returns a field's value, wherever it's stored, or else an opened object, which takes a pass over
// the whole row.
pub fn Row.get(self, name: Str) -> Value? {
  claim if @field(name) is not none or not @opened.has(name) { identical(result, @field(name)) }

  if @field(name) is some(value) { return value }
  if not @opened.has(name) { return none }

  part = Row {
    cells: @cells.filter((other, _) => other.starts_with(name)),
    overflow: @overflow.filter((other, _) => other.starts_with(name)),
    opened: @opened.filter(other => other.starts_with(name)),
  }

  part.rebuild().get(name)
}

internal fn Row.field(self, name: Str) -> Value? {
  if @cells.get(name) is some(cell) { cell.value() } else { @overflow.get(name) }
}

// Returns the original record. It needs no schema, so a row's age doesn't matter.
pub fn Row.rebuild(self) -> Record {
  claim if @opened.is_empty() { @stores(result) }
  claim every sent: Object {
    if @is_from(sent) { is_rebuilt(sent, result) }
  }

  var fields = copy @overflow
  for name, cell in @cells { fields[name] = cell.value() }
  prove @stores(fields)
  prove every flat: Flat, sent: Object {
    if @holds(flat) and flat.lays_out(sent) { Flat { fields, opened: @opened }.lays_out(sent) }
  } by {
    layout_ignores_other_names(flat, Flat { fields, opened: @opened }, sent)
  }

  close_objects(fields, @opened)
}

pub spec fn Row.stores(self, fields: Record) -> Bool {
  every name: Text { identical(@field(name), fields.get(name)) }
}

// The row has just the fields and the opened names that the rules give this record.
internal spec fn Row.is_from(self, sent: Object) -> Bool {
  opaque

  sent.prefix == "" and any flat: Flat { @holds(flat) and flat.lays_out(sent) }
}

internal spec fn Row.holds(self, flat: Flat) -> Bool {
  @stores(flat.fields) and @opened == flat.opened
}

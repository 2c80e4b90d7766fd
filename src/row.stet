// The stored form of a record, and the way back from it.

import ./cell { Cell }
import ./record { Record, Value }

must only panic explicitly

// A column that has no cell here is NULL in this row.
pub data Row { cells: Map<Text, Cell> = Map(), overflow: Record = Map() }

// Returns a field's value, wherever it's stored.
pub fn Row.get(self, name: Str) -> Value? {
  if @cells.get(name) is some(cell) { cell.value() } else { @overflow.get(name) }
}

// Returns the original record. It needs no schema, so a row's age doesn't matter.
pub fn Row.rebuild(self) -> Record {
  claim @stores(result)

  var record = copy @overflow
  for name, cell in @cells { record[name] = cell.value() }
  record
}

pub spec fn Row.stores(self, record: Record) -> Bool {
  every name: Text { identical(@get(name), record.get(name)) }
}

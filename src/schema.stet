// The live schema, which decides where each field of a record goes.

import ./cell { Cell, ColumnType }
import ./column { Change, Columns, apply, can_apply, change_to, is_changed_by }
import ./record { Record, Value }
import ./row { Row }

must only panic explicitly

pub type Schema { pub readonly columns: Columns }
  claim every method {
    every row: Row {
      if (old self).is_valid(row) { @is_valid(row) }
    }
  }

// Make the changes, which are by column name, and then store the row. `reasons` says why each field
// of the row's overflow is there.
pub data Accepted {
  changes: Map<Text, Change> = Map(),
  row: Row = Row {},
  reasons: Map<Text, Reason> = Map(),
}

pub type Reason =
  | untyped     // No type holds the value: it's null, or a number that would be rounded.
  | conflict    // The field's column can't hold the value, even by widening.
  | unfamiliar  // The field has no column yet.

type Placement = cell(Cell) | overflow(Reason)

pub fn Schema.new(take columns: Columns = Map()) -> Schema {
  claim identical(result.columns, old columns)

  Schema { columns }
}

// Whether each of a row's cells has a column that it fits in, and no field is stored twice.
pub fn Schema.is_valid(self, row: Row) -> Bool {
  row.cells.all((name, cell) => {
    column = @columns.get(name) else return false
    cell.column_type().fits_in(column.column_type) and not row.overflow.has(name)
  })
}

// Works out how to store a record, and grows the schema to suit.
pub fn Schema.accept(edit self, record: Record) -> Accepted {
  claim result.row.stores(record) and @is_valid(result.row) and matches(result.row, @columns)
  claim can_apply(old @columns, result.changes)
  claim is_changed_by(old @columns, @columns, result.changes)

  accepted = @examine(record)
  apply(edit @columns, accepted.changes)
  accepted
}

// Returns what `accept` would, without changing anything.
pub fn Schema.examine(self, record: Record) -> Accepted {
  claim result.row.stores(record) and result.suits(@columns)

  var accepted = Accepted {}
  for name, value in record {
    invariant accepted.suits(@columns)
    invariant every other: Text {
      identical(accepted.row.get(other), if _rest.has(other) { none } else { record.get(other) })
    }

    match @place(name, value) {
      :cell(cell) => {
        if change_to(@columns, name, cell.column_type()) is some(change) {
          accepted.changes[name] = change
        }

        accepted.row.cells[name] = cell
      }
      :overflow(reason) => {
        accepted.row.overflow[name] = value
        accepted.reasons[name] = reason
      }
    }
  }

  accepted
}

fn Schema.place(self, name: Str, value: Value) -> Placement {
  if not ColumnType.all.any(each => each.holds(value)) { return :overflow(:untyped) }

  if @columns.get(name) is some(column) {
    cell = column.column_type.cell_or_wider(value) else return :overflow(:conflict)
    return :cell(cell)
  }

  :overflow(:unfamiliar)
}

// Each cell has exactly its column's type, so it can be inserted without a cast.
pub spec fn matches(row: Row, columns: Columns) -> Bool {
  every name, cell in row.cells { columns.get(name)?.column_type == cell.column_type() }
}

// The changes are just those that the row's cells need, and no field is stored twice.
pub spec fn Accepted.suits(self, columns: Columns) -> Bool {
  can_apply(columns, @changes) and every name: Text {
    if @row.cells.get(name) is some(cell) {
      @changes.get(name) == change_to(columns, name, cell.column_type())
        and not @row.overflow.has(name)
    } else {
      not @changes.has(name)
    }
  }
}

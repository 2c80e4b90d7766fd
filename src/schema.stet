// The live schema, which decides where each field of a record goes.

import ./cell { Cell, ColumnType, has_type }
import ./column { Change, Columns, apply, can_apply, change_to, is_changed_by }
import ./policy { Policy }
import ./record { Record, Value }
import ./row { Row }
import ./sightings { Sightings }

must only panic explicitly

pub type Schema {
  pub readonly policy: Policy,
  pub readonly columns: Columns,
  seen: Map<Text, Sightings> = Map(),  // By source.
}
  claim every method {
    every row: Row {
      if (old self).is_valid(row) { @is_valid(row) }
    }
  }

// Make the changes, which are by column name, and then store the row. `reasons` says why each field
// of the row's overflow is there.
pub data Accepted {
  changes: Map<Text, Change> = Map(),
  row: Row = Row {},
  reasons: Map<Text, Reason> = Map(),
}

pub type Reason =
  | untyped     // No type holds the value: it's null, or a number that would be rounded.
  | conflict    // The field's column can't hold the value, even by widening.
  | unfamiliar  // The source hasn't sent the field often enough yet.

type Placement = cell(Cell) | overflow(Reason)

pub fn Schema.new(take policy: Policy, take columns: Columns = Map()) -> Schema {
  claim identical(result.columns, old columns)

  Schema { policy, columns }
}

// Whether each of a row's cells has a column that it fits in, and no field is stored twice.
pub fn Schema.is_valid(self, row: Row) -> Bool {
  row.cells.all((name, cell) => {
    column = @columns.get(name) else return false
    cell.column_type().fits_in(column.column_type) and not row.overflow.has(name)
  })
}

// How many times a source is remembered to have sent a field, before it had a column, with a value
// that this type holds.
pub fn Schema.sightings(self, source: Str, name: Str, column_type: ColumnType) -> Size {
  @seen.get(source)?.count(name, column_type) else 0
}

// Works out how to store a record, and grows the schema to suit.
pub fn Schema.accept(edit self, source: Str, record: Record) -> Accepted {
  claim result.row.stores(record) and @is_valid(result.row) and matches(result.row, @columns)
  claim can_apply(old @columns, result.changes)
  claim is_changed_by(old @columns, @columns, result.changes)

  accepted = @examine(source, record)
  apply(edit @columns, accepted.changes)
  @note_sightings(source, accepted.row.overflow)
  accepted
}

// Returns what `accept` would, without changing anything.
pub fn Schema.examine(self, source: Str, record: Record) -> Accepted {
  claim result.row.stores(record) and result.suits(@columns)

  var accepted = Accepted {}
  for name, value in record {
    invariant accepted.suits(@columns)
    invariant every other: Text {
      identical(accepted.row.get(other), if _rest.has(other) { none } else { record.get(other) })
    }

    match @place(source, name, value) {
      :cell(cell) => {
        if change_to(@columns, name, cell.column_type()) is some(change) {
          accepted.changes[name] = change
        }

        accepted.row.cells[name] = cell
      }
      :overflow(reason) => {
        accepted.row.overflow[name] = value
        accepted.reasons[name] = reason
      }
    }
  }

  accepted
}

fn Schema.place(self, source: Str, name: Str, value: Value) -> Placement {
  if not has_type(value) { return :overflow(:untyped) }

  if @columns.get(name) is some(column) {
    cell = column.column_type.cell_or_wider(value) else return :overflow(:conflict)
    return :cell(cell)
  }

  for column_type in ColumnType.all {
    if @is_familiar(source, name, column_type) and column_type.cell_for(value) is some(cell) {
      return :cell(cell)
    }
  }

  :overflow(:unfamiliar)
}

// Whether one more sighting would be enough.
fn Schema.is_familiar(self, source: Str, name: Str, column_type: ColumnType) -> Bool {
  @sightings(source, name, column_type) + 1 >= @policy.sightings
}

fn Schema.note_sightings(edit self, source: Str, overflow: Record) {
  for name, value in overflow {
    if has_type(value) and not @columns.has(name) {
      @seen.get_or_insert(source, Sightings.new()).note(name, value)
    }
  }

  if edit @seen.get(source) is some(sightings) { sightings.forget_stale(@policy.memory) }
}

// Each cell has exactly its column's type, so it can be inserted without a cast.
pub spec fn matches(row: Row, columns: Columns) -> Bool {
  every name, cell in row.cells { columns.get(name)?.column_type == cell.column_type() }
}

// The changes are just those that the row's cells need, and no field is stored twice.
pub spec fn Accepted.suits(self, columns: Columns) -> Bool {
  can_apply(columns, @changes) and every name: Text {
    if @row.cells.get(name) is some(cell) {
      @changes.get(name) == change_to(columns, name, cell.column_type())
        and not @row.overflow.has(name)
    } else {
      not @changes.has(name)
    }
  }
}

// A table's columns, and the changes that are made to them.

import ./cell { ColumnType }

must only panic explicitly

pub data Column { column_type: ColumnType }

// A table's columns by name, in the order that they were added.
pub type Columns = Map<Text, Column>

// What the caller has to do to one column, and the type that it has afterward.
pub type Change = add(ColumnType) | widen(ColumnType)

// Returns the change that gives a column this type, if one is needed.
internal fn change_to(columns: Columns, name: Str, wanted: ColumnType) -> Change? {
  column = columns.get(name) else return :add(wanted)
  if column.column_type == wanted { none } else { :widen(wanted) }
}

internal fn apply(edit columns: Columns, changes: Map<Text, Change>) {
  proved require can_apply(columns, changes)

  claim is_changed_by(old columns, columns, changes)

  for name, change in changes {
    match change {
      :add(column_type) => columns[name] = Column { column_type }
      :widen(column_type) => columns[name].column_type = column_type
    }
  }
}

// Only new names are added, and only existing columns are widened, each to a type that's wider.
pub spec fn can_apply(columns: Columns, changes: Map<Text, Change>) -> Bool {
  every name, change in changes {
    match change {
      :add(_) => not columns.has(name)
      :widen(wider) => columns.get(name) is some(column) and column.column_type.widens_to(wider)
    }
  }
}

// The changes are the whole difference between two sets of columns.
pub spec fn is_changed_by(before: Columns, after: Columns, changes: Map<Text, Change>) -> Bool {
  every name: Text {
    match changes.get(name) {
      some(:add(column_type)) => after.get(name) == Column { column_type }
      some(:widen(column_type)) => after.get(name) == Column { column_type }
      none => after.get(name) == before.get(name)
    }
  }
}

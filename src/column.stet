// A table's columns, and the changes that are made to them.

import ./cell { ColumnType }
import ./record { Value }

must only panic explicitly

// `added_by` is the source whose quota the column counts against, or none if the caller declared
// it.
pub data Column { column_type: ColumnType, added_by: Text? = none }

// A table's columns by name, in the order that they were added.
pub type Columns = Map<Text, Column>

// What the caller has to do to one column, and the type that it has afterward.
pub type Change = add(ColumnType) | widen(ColumnType)

// Returns the change that gives a column this type, if one is needed.
internal fn change_to(columns: Columns, name: Str, wanted: ColumnType) -> Change? {
  column = columns.get(name) else return :add(wanted)
  if column.column_type == wanted { none } else { :widen(wanted) }
}

// The type that the column would have to widen to, to hold this value.
internal fn Column.wider_type(self, value: Value) -> ColumnType? {
  claim every each: ColumnType { (result == each) == would_widen(value, self, each) }

  needed = try @column_type.cell_or_wider(value)?.column_type()
  if needed == @column_type { none } else { needed }
}

// Makes a source's changes, and returns how many columns that added.
internal fn apply(edit columns: Columns, source: Str, changes: Map<Text, Change>) -> Size {
  proved require can_apply(columns, changes)

  claim is_changed_by(old columns, columns, source, changes) and result == additions(changes)
  claim columns.size == (old columns).size + result
  claim every other: Text {
    count_added_by(columns, other)
      == count_added_by(old columns, other) + if other == source { result } else { 0 }
  }

  var added = 0
  for name, change in changes {
    invariant every other: Text {
      if _rest.has(other) {
        columns.get(other) == (old columns).get(other)
      } else {
        is_change((old columns).get(other), columns.get(other), source, changes.get(other))
      }
    }

    invariant columns.size == (old columns).size + added
    invariant added
      == changes.values()[..changes.size - _rest.size()].count(each => each is :add(_))
    invariant every other: Text {
      count_added_by(columns, other)
        == count_added_by(old columns, other) + if other == source { added } else { 0 }
    }

    match change {
      :add(column_type) => {
        columns[name] = Column { column_type, added_by: source }
        added += 1
      }
      :widen(column_type) => columns[name].column_type = column_type
    }
  }

  added
}

// The column can't hold the value, and this is the narrowest type it can widen to that does.
pub spec fn would_widen(value: Value, column: Column, wider: ColumnType) -> Bool {
  current = column.column_type
  not current.holds(value)
    and current.widens_to(wider)
    and wider.holds(value)
    and every each: ColumnType {
      not (current.widens_to(each) and each.holds(value)) or Int(wider) <= Int(each)
    }
}

// Only new names are added, and only existing columns are widened, each to a type that's wider.
pub spec fn can_apply(columns: Columns, changes: Map<Text, Change>) -> Bool {
  every name, change in changes {
    match change {
      :add(_) => not columns.has(name)
      :widen(wider) => columns.get(name) is some(column) and column.column_type.widens_to(wider)
    }
  }
}

// The changes are the whole difference between two sets of columns.
pub spec fn is_changed_by(
  before: Columns,
  after: Columns,
  source: Str,
  changes: Map<Text, Change>,
) -> Bool {
  every name: Text {
    is_change(before.get(name), after.get(name), source, changes.get(name))
  }
}

spec fn is_change(before: Column?, after: Column?, source: Str, change: Change?) -> Bool {
  match change {
    some(:add(column_type)) => after == Column { column_type, added_by: source }
    some(:widen(column_type)) => before is some(column)
      and after == Column { ..column, column_type }
    none => after == before
  }
}

pub spec fn count_added_by(columns: Columns, source: Str) -> Int {
  columns.values().count(column => column.added_by == source)
}

pub spec fn additions(changes: Map<Text, Change>) -> Int {
  changes.values().count(change => change is :add(_))
}

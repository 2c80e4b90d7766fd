// What it means for a record's fields to be placed rightly.

part of schema

// The changes are just those that the row's cells need, no field is stored twice, and no opened
// object is also a field.
pub spec fn Accepted.suits(self, columns: Columns) -> Bool {
  can_apply(columns, @changes)
    and (every name in @row.opened { not @row.cells.has(name) and not @row.overflow.has(name) })
    and every name: Text {
      if @row.cells.get(name) is some(cell) {
        @changes.get(name) == change_to(columns, name, cell.column_type())
          and not @row.overflow.has(name)
      } else {
        not @changes.has(name)
      }
    }
}

// No column is added that takes the table past `max_columns`.
pub spec fn Schema.can_take(self, changes: Map<Text, Change>) -> Bool {
  additions(changes) == 0 or @policy.has_room_for(@columns.size + additions(changes))
}

// No column is added or widened early, no new one has a long name, and no value is diverted without
// a true reason.
pub spec fn Schema.justifies(self, source: Str, accepted: Accepted) -> Bool {
  has_quota = additions(accepted.changes) < @quota_left(source)
  has_room = @policy.has_room_for(@columns.size + additions(accepted.changes) + 1)
  (every name, change in accepted.changes {
    match change {
      :add(column_type) => @could_add(name) and @is_due(source, name, column_type)
      :widen(column_type) => @is_due(source, name, column_type)
    }
  })
    and every name, value in accepted.row.overflow {
      accepted.reasons.get(name) is some(reason)
        and @is_reason(source, name, value, reason, has_quota, has_room)
    }
}

spec fn Schema.is_due(self, source: Str, name: Str, column_type: ColumnType) -> Bool {
  @sightings(source, name, column_type) >= @policy.sightings - 1
}

spec fn Schema.is_reason(
  self,
  source: Str,
  name: Str,
  value: Value,
  reason: Reason,
  has_quota: Bool,
  has_room: Bool,
) -> Bool {
  is_due = any each: ColumnType { each.holds(value) and @is_due(source, name, each) }
  match reason {
    :untyped => every each: ColumnType { not each.holds(value) }
    :conflict => @columns.get(name) is some(column)
      and (any each: ColumnType { each.holds(value) })
      and every each: ColumnType { not (column.column_type.fits_in(each) and each.holds(value)) }
    :unfamiliar => @could_add(name) and not is_due and any each: ColumnType { each.holds(value) }
    :over_quota => @could_add(name) and is_due and not has_quota
    :too_wide => @columns.get(name) is some(column) and any each: ColumnType {
      would_widen(value, column, each) and not @is_due(source, name, each)
    }
    :long_name => not @columns.has(name)
      and name.size > @policy.max_name
      and any each: ColumnType { each.holds(value) }
    :table_full => @could_add(name) and is_due and has_quota and not has_room
  }
}

// The field has no column, and its name is short enough for one.
pub spec fn Schema.could_add(self, name: Str) -> Bool {
  not @columns.has(name) and name.size <= @policy.max_name
}

// Each cell has the narrowest type that it could, so no column is added or made wider than it has
// to be. And only a diverted field has a reason.
pub spec fn Schema.is_minimal(self, source: Str, fields: Record, accepted: Accepted) -> Bool {
  opaque

  (every name, cell in accepted.row.cells {
    fields.get(name) is some(value) and @is_narrowest(source, name, value, cell.column_type())
  }) and every name, _ in accepted.reasons { accepted.row.overflow.has(name) }
}

spec fn Schema.is_narrowest(
  self,
  source: Str,
  name: Str,
  value: Value,
  chosen: ColumnType,
) -> Bool {
  every each: ColumnType {
    is_allowed = if @columns.get(name) is some(column) {
      column.column_type.fits_in(each)
    } else {
      @is_due(source, name, each)
    }

    not (is_allowed and each.holds(value)) or Int(chosen) <= Int(each)
  }
}

// The overflow's fields are in the record's order, which decides the ones that are sightings.
pub spec fn keeps_order(overflow: Record, names: [Text]) -> Bool {
  opaque

  overflow.keys() == names.filter(name => overflow.has(name))
}

proof fn one_more_keeps_order(before: Record, after: Record, fields: Record, name: Text) {
  require not before.has(name)
  require after.keys() == before.keys() or after.keys() == before.keys() + [name]

  claim every at in 0..fields.size {
    if fields.keys()[at] == name and keeps_order(before, fields.keys()[..at]) {
      keeps_order(after, fields.keys()[..at + 1])
    }
  } by {
    if fields.keys()[at] == name {
      done = fields.keys()[..at]
      prove not done.has(name)
      filter_same(done, each => before.has(each), each => after.has(each))
      filter_join(done, [name], each => after.has(each))
    }
  }
}

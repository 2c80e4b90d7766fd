// Decides where each of a record's fields goes: to a cell, or to the overflow for some reason.

part of schema

type Placement = cell(Cell) | overflow(Reason)

fn Schema.place_all(self, source: Str, fields: Record) -> Accepted {
  claim result.row.stores(fields) and result.suits(@columns)
  claim additions(result.changes) <= @quota_left(source)
  claim @can_take(result.changes)
  claim @justifies(source, result)
  claim @is_minimal(source, fields, result)
  claim keeps_order(result.row.overflow, fields.keys())
  claim result.row.opened.is_empty()

  var accepted = Accepted {}, quota_left = @quota_left(source), table_size = @columns.size
  for name, value in fields {
    invariant accepted.suits(@columns)
    invariant @justifies(source, accepted)
    invariant @is_minimal(source, fields, accepted)
    invariant quota_left + additions(accepted.changes) == @quota_left(source)
    invariant table_size == @columns.size + additions(accepted.changes)
    invariant @can_take(accepted.changes)
    invariant keeps_order(accepted.row.overflow, fields.keys()[..fields.size - _rest.size()])
    invariant every other: Text {
      identical(accepted.row.field(other), if _rest.has(other) { none } else { fields.get(other) })
    }

    spec overflow = accepted.row.overflow
    is_full = @policy.max_columns is some(max_columns) and table_size >= max_columns
    match @place(source, name, value, has_quota: quota_left > 0, has_room: not is_full) {
      :cell(cell) => {
        if change_to(@columns, name, cell.column_type()) is some(change) {
          if change is :add(_) {
            quota_left -= 1
            table_size += 1
          }

          accepted.changes[name] = change
        }

        accepted.row.cells[name] = cell
      }
      :overflow(reason) => {
        accepted.row.overflow[name] = value
        accepted.reasons[name] = reason
      }
    }

    proof one_more_keeps_order(overflow, accepted.row.overflow, fields, name)
  }

  accepted
}

fn Schema.place(
  self,
  source: Str,
  name: Str,
  value: Value,
  has_quota: Bool,
  has_room: Bool,
) -> Placement {
  claim if result is :cell(cell) { identical(cell.value(), value) }
  claim if result is :cell(cell) {
    if @columns.get(name) is some(column) {
      column.column_type.fits_in(cell.column_type())
    } else {
      has_quota and has_room and name.size <= @policy.max_name
    }
  }

  claim if result is :cell(cell) and @columns.get(name)?.column_type != cell.column_type() {
    @is_due(source, name, cell.column_type())
  }

  claim if result is :cell(cell) { @is_narrowest(source, name, value, cell.column_type()) }
  claim if result is :overflow(reason) {
    @is_reason(source, name, value, reason, has_quota, has_room)
  }

  if not has_type(value) { return :overflow(:untyped) }

  if @columns.get(name) is some(column) {
    cell = column.column_type.cell_or_wider(value) else return :overflow(:conflict)
    fits = cell.column_type() == column.column_type
    if fits or @is_familiar(:widening, source, name, cell.column_type()) { return :cell(cell) }
    return :overflow(:too_wide)
  }

  if name.size > @policy.max_name { return :overflow(:long_name) }

  for column_type in ColumnType.all {
    if column_type.cell_for(value) is some(cell)
        and @is_familiar(:column, source, name, column_type) {
      if not has_quota { return :overflow(:over_quota) }
      return if has_room { :cell(cell) } else { :overflow(:table_full) }
    }
  }

  :overflow(:unfamiliar)
}

// Whether one more sighting would be enough.
fn Schema.is_familiar(self, goal: Goal, source: Str, name: Str, column_type: ColumnType) -> Bool {
  @seen.count(goal, source, name, column_type) + 1 >= @policy.sightings
}

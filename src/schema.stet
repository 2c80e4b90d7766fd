// The live schema, which accepts or rejects each record, and grows to suit those that it accepts.

part placing, placing_specs, schema_specs

import ./cell { Cell, ColumnType, has_type }
import ./column {
  Change, Column, Columns, additions, apply, can_apply, change_to, count_added_by, is_changed_by,
  would_widen,
}
import ./memory { Memory }
import ./opening { Flat, Object, depth_zero_opens_nothing, fields_of, open_objects }
import ./policy { Policy }
import ./record { Record, Value }
import ./row { Row }
import ./sightings { Goal, Overflow, Sightings }

must only panic explicitly

pub type Schema {
  pub readonly policy: Policy,
  pub readonly columns: Columns,
  seen: Sightings = Sightings.new(),
  added: Map<Text, Size>,  // By source. This saves counting the columns for each record.
}
  claim every source: Text { count_added_by(@columns, source) <= @policy.quota_of(source) }
  claim every source: Text {
    count_added_by(@columns, source) == (@added.get(source) else 0)
  }
  claim every source: Text, name: Text {
    if @memory_of(:column, source).has(name) { name.size <= @policy.max_name }
  }
  claim every source: Text, name: Text {
    if @memory_of(:widening, source).has(name) { @columns.has(name) }
  }
  claim every method {
    @columns.size == (old @columns).size or @policy.has_room_for(@columns.size)
  }
  claim every method {
    every row: Row {
      if (old self).is_valid(row) { @is_valid(row) }
    }
  }

// Make the changes, which are by column name, and then store the row. `reasons` says why each field
// of the row's overflow is there. `unopened` has the full names of the objects that the policy
// would have opened, but that are stored as one value, so that their members' columns have no
// cells.
pub data Accepted {
  changes: Map<Text, Change> = Map(),
  row: Row = Row {},
  reasons: Map<Text, Reason> = Map(),
  unopened: List<Text> = [],
}

pub type Reason =
  | untyped     // No type holds the value: it's null, or a number that would be rounded.
  | conflict    // The field's column can't hold the value, even by widening.
  | unfamiliar  // The source hasn't sent the field often enough yet.
  | over_quota  // The field would get a column, but the source has used up its quota.
  | too_wide    // The source hasn't needed a wider column often enough yet.
  | long_name   // The field has no column, and its name is too long for a new one.
  | table_full  // The field would get a column, and its source has quota, but there's no room.

// A record would have put more fields in the overflow than the policy allows. `overflow` is how
// many of them count toward the limit.
pub data Rejected { overflow: Size, max_overflow: Size }

pub Rejected is Shown {
  fn text(self) -> LogLine {
    "{@overflow} of the record's fields would overflow, and max_overflow is {@max_overflow}"
  }
}

// A policy allows a source fewer columns than it has already added.
pub data QuotaTooLow { source: Text }

pub QuotaTooLow is Shown {
  fn text(self) -> LogLine {
    "{@source} has already added more columns than its quota allows"
  }
}

// To carry on after a restart, or under another policy, pass the columns that the table has now.
// They still count against their sources' quotas. Sightings start again from zero.
pub fn Schema.new(take policy: Policy, take columns: Columns = Map()) -> Schema fails QuotaTooLow {
  claim succeeds == every source: Text {
    count_added_by(old columns, source) <= (old policy).quota_of(source)
  }

  claim if succeeds {
    identical(result.policy, old policy) and identical(result.columns, old columns)
  }

  claim if succeeds {
    every goal: Goal, source: Text, name: Text, each: ColumnType {
      result.memory_of(goal, source).count(name, each) == 0
    }
  }

  claim if succeeds {
    every goal: Goal, source: Text { result.memory_of(goal, source).names_held() == 0 }
  }

  claim if succeeds {
    every source: Text { result.is_stranger(source) }
  }

  var added = Map<Text, Size>()
  for at, column in columns.values() {
    invariant every source: Text {
      (added.get(source) else 0) == columns.values()[..at].count(each => each.added_by == source)
    }

    if column.added_by is some(source) { added.get_or_insert(source, 0) += 1 }
  }

  for source, count in added {
    if count > policy.quota_of(source) { fail QuotaTooLow { source } }
  }

  Schema { policy, columns, added }
}

// How many more columns a source may add.
pub fn Schema.quota_left(self, source: Str) -> Size {
  claim result == @policy.quota_of(source) - count_added_by(@columns, source)

  @policy.quota_of(source) - (@added.get(source) else 0)
}

// Whether each of a row's cells has a column that it fits in, no field is stored twice, and no
// opened object is also a field.
pub fn Schema.is_valid(self, row: Row) -> Bool {
  // The other claims are written in terms of this function, so it mustn't let a bad row through.
  claim if result {
    every name, cell in row.cells {
      @columns.get(name) is some(column)
        and column.column_type.holds(cell.value())
        and not row.overflow.has(name)
    }
  }

  claim if result {
    every name in row.opened { not row.cells.has(name) and not row.overflow.has(name) }
  }

  if row.opened.any(name => row.cells.has(name) or row.overflow.has(name)) { return false }

  row.cells.all((name, cell) => {
    column = @columns.get(name) else return false
    cell.column_type().fits_in(column.column_type) and not row.overflow.has(name)
  })
}

// How many times a source is remembered to have sent a field with a value that this type holds.
// Once the field has a column, the count starts again, and is of values that were too wide for it
// and would have widened it to this type.
pub fn Schema.sightings(self, source: Str, name: Str, column_type: ColumnType) -> Size {
  spec memory = @memory_of(if @columns.has(name) { :widening } else { :column }, source)

  claim result == memory.count(name, column_type)

  @seen.count(if @columns.has(name) { :widening } else { :column }, source, name, column_type)
}

// Works out how to store a record, and grows the schema to suit. If storing it can fail, use
// `accept_with`.
pub fn Schema.accept(edit self, source: Str, record: Record) -> Accepted fails Rejected {
  spec fields = fields_of(old @policy, record)

  claim fails == (old self).rejects(source, record)
  claim if fails { identical(self, old self) } else { @follows(old self, source, fields, result) }
  claim if succeeds { identical(result, (old self).examine(source, record)) }
  claim if succeeds { @has_noted(old self, source, result.row.overflow) }

  @accept_with(source, record, _ => {})
}

// Like `accept`, but first calls `save` to make the changes and store the row. If that fails, the
// schema stays as it was, so it never has a column that the table lacks.
pub fn Schema.accept_with<E>(
  edit self,
  source: Str,
  record: Record,
  save: fn(Accepted) fails E,
) -> Accepted fails Rejected | E {
  spec fields = fields_of(old @policy, record)

  claim if fails { identical(self, old self) } else { @follows(old self, source, fields, result) }
  claim if succeeds { identical(result, (old self).examine(source, record)) }
  claim if succeeds { @has_noted(old self, source, result.row.overflow) }

  accepted = @examine(source, record)

  // No more fields can count than have overflowed. Testing that first spares an ordinary record the
  // count, which looks up a column for each null.
  if @policy.max_overflow is some(max_overflow) and accepted.reasons.size > max_overflow {
    overflow = @counted_overflow(source, accepted)
    if overflow > max_overflow { fail Rejected { overflow, max_overflow } }
  }

  save(accepted)
  @commit(source, accepted)
  accepted
}

// Drops all of a source's sightings, and frees their memory. Its columns stay, and still count
// against its quota, or it could add any number of them by being forgotten in between.
pub fn Schema.forget_source(edit self, source: Str) {
  claim @is_stranger(source)
  claim every name: Text, each: ColumnType { @sightings(source, name, each) == 0 }
  claim identical(@policy, old @policy) and identical(@columns, old @columns)
  claim every each: Text { @quota_left(each) == (old self).quota_left(each) }
  claim @remembers_others_as(old self, source)
  claim every other: Text, name: Text, each: ColumnType {
    other == source or @sightings(other, name, each) == (old self).sightings(other, name, each)
  }

  claim if (old self).is_stranger(source) { identical(self, old self) }

  @seen.forget_source(source)
}

// How many of a record's fields count toward `max_overflow`. Those that may yet earn a column, or a
// wider one, don't. Otherwise a record with enough of them would be rejected forever. An
// untyped one is spared too, if it has a column or could be given one, since nulls are ordinary.
fn Schema.counted_overflow(self, source: Str, accepted: Accepted) -> Size {
  proved require additions(accepted.changes) <= @quota_left(source)

  claim result == @excess(source, accepted)

  spare_quota = @quota_left(source) - accepted.changes.count((_, change) => change is :add(_))
  var counted = 0, sharing_allowance = 0
  for name, reason in accepted.reasons {
    match reason {
      :too_wide => {}
      :untyped if @columns.has(name) => {}
      :untyped if name.size <= @policy.max_name => sharing_allowance += 1
      :unfamiliar | :table_full => sharing_allowance += 1
      :untyped | :conflict | :over_quota | :long_name => counted += 1
    }
  }

  counted + max(sharing_allowance - spare_quota, 0)
}

// Says where each field would go, without changing anything. It ignores `max_overflow`, so it can
// explain why a record was rejected.
pub fn Schema.examine(self, source: Str, record: Record) -> Accepted {
  spec fields = fields_of(@policy, record)

  claim result.row.stores(fields) and result.suits(@columns)
  claim additions(result.changes) <= @quota_left(source)
  claim @can_take(result.changes)
  claim @justifies(source, result)
  claim @is_minimal(source, fields, result)
  claim keeps_order(result.row.overflow, fields.keys())
  claim result.row.is_from(Object.of(@policy, record))

  // This saves copying the record.
  if @policy.depth == 0 {
    proof depth_zero_opens_nothing(@policy, record)
    return @place_all(source, record)
  }

  flat = open_objects(@policy, record)
  var accepted = @place_all(source, flat.fields)
  accepted.row.opened = flat.opened
  accepted.unopened = flat.unopened
  accepted
}

// All that a record changes in a schema is changed here, and it can't fail partway.
fn Schema.commit(edit self, source: Str, accepted: Accepted) {
  proved require can_apply(@columns, accepted.changes) and @can_take(accepted.changes)
  proved require additions(accepted.changes) <= @quota_left(source)

  claim is_changed_by(old @columns, @columns, source, accepted.changes)
  claim @quota_left(source) == (old self).quota_left(source) - additions(accepted.changes)
  claim @columns.size == (old @columns).size + additions(accepted.changes)
  claim every other: Text {
    other == source or count_added_by(@columns, other) == count_added_by(old @columns, other)
  }

  claim if accepted.suits(old @columns) {
    matches(accepted.row, @columns) and @is_valid(accepted.row)
  }

  claim @has_noted(old self, source, accepted.row.overflow)

  count = apply(edit @columns, source, accepted.changes)
  if count > 0 { @added.get_or_insert(source, 0) += count }
  @seen.note(Overflow { policy: @policy, columns: @columns, source, fields: accepted.row.overflow })
}

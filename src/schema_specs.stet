// The terms that a Schema's claims are written in.

part of schema

pub spec fn Schema.rejects(self, source: Str, record: Record) -> Bool {
  @policy.max_overflow is some(limit) and @excess(source, @examine(source, record)) > limit
}

// The fields that count toward `max_overflow`. Those that share the allowance only do beyond the
// quota that would be left.
pub spec fn Schema.excess(self, source: Str, accepted: Accepted) -> Int {
  claim if additions(accepted.changes) <= @quota_left(source) { result <= accepted.reasons.size }

  spare_quota = @quota_left(source) - additions(accepted.changes)
  reasons = accepted.reasons.entry_list()
  reasons.count(each => @always_counts(each.key, each.value))
    + max(reasons.count(each => @shares_allowance(each.key, each.value)) - spare_quota, 0)
}

spec fn Schema.always_counts(self, name: Str, reason: Reason) -> Bool {
  reason is :conflict | :over_quota | :long_name
    or (reason == :untyped and not @columns.has(name) and name.size > @policy.max_name)
}

spec fn Schema.shares_allowance(self, name: Str, reason: Reason) -> Bool {
  reason is :unfamiliar | :table_full or (reason == :untyped and @could_add(name))
}

// This schema is what `before` became by accepting a record with these fields, and `accepted` says
// all that changed.
pub spec fn Schema.follows(
  self,
  before: Schema,
  source: Str,
  fields: Record,
  accepted: Accepted,
) -> Bool {
  accepted.row.stores(fields)
    and @is_valid(accepted.row)
    and matches(accepted.row, @columns)
    and can_apply(before.columns, accepted.changes)
    and is_changed_by(before.columns, @columns, source, accepted.changes)
    and @quota_left(source) == before.quota_left(source) - additions(accepted.changes)
    and @columns.size == before.columns.size + additions(accepted.changes)
    and before.justifies(source, accepted)
    and identical(@policy, before.policy)
}

// Each cell has exactly its column's type, so it can be inserted without a cast.
pub spec fn matches(row: Row, columns: Columns) -> Bool {
  every name, cell in row.cells { columns.get(name)?.column_type == cell.column_type() }
}

// Whether a record has this field, with a value that the type holds.
pub spec fn sends(record: Record, name: Str, column_type: ColumnType) -> Bool {
  record.get(name) is some(value) and column_type.holds(value)
}

// Whether a record has this field, with a value that would widen its column to this type.
pub spec fn needs(record: Record, columns: Columns, name: Str, wider: ColumnType) -> Bool {
  record.get(name) is some(value)
    and columns.get(name) is some(column)
    and would_widen(value, column, wider)
}

// The column can't hold the value, and this is the narrowest type it can widen to that does.
spec fn would_widen(value: Value, column: Column, wider: ColumnType) -> Bool {
  current = column.column_type
  not current.holds(value)
    and current.widens_to(wider)
    and wider.holds(value)
    and every each: ColumnType {
      not (current.widens_to(each) and each.holds(value)) or Int(wider) <= Int(each)
    }
}

// What a sighting counts toward. A source has a memory for each, and both follow the same rules.
pub spec type Goal = column | widening

spec fn Schema.memory_of(self, goal: Goal, source: Str) -> Memory? {
  match goal {
    :column => @seen.get(source)
    :widening => @seen_too_wide.get(source)
  }
}

// The source has no memory of either kind, not even an empty one.
pub spec fn Schema.is_stranger(self, source: Str) -> Bool {
  @memory_of(:column, source) is none and @memory_of(:widening, source) is none
}

// Every other source has the same sightings as before, and each is just as near to aging out.
pub spec fn Schema.remembers_others_as(self, before: Schema, source: Str) -> Bool {
  every goal: Goal, other: Text {
    other == source or identical(@memory_of(goal, other), before.memory_of(goal, other))
  }
}

pub spec fn Schema.count(self, goal: Goal, source: Str, name: Str, column_type: ColumnType) -> Int {
  @memory_of(goal, source)?.count(name, column_type) else 0
}

// How many of one record's fields can be sightings toward new columns.
pub spec fn most_sightings(policy: Policy, source: Str) -> Int {
  max(policy.memory, policy.quota_of(source))
}

// The field would be a sighting toward a new column, if it came early enough in its record.
pub spec fn is_candidate(policy: Policy, columns: Columns, name: Str, value: Value) -> Bool {
  not columns.has(name)
    and name.size <= policy.max_name
    and any each: ColumnType { each.holds(value) }
}

// How many of a record's first fields are candidates.
pub spec fn candidates_among(policy: Policy, columns: Columns, record: Record, first: Int) -> Int {
  record.entry_list()[..first.clamp(0, record.size)]
    .count(each => is_candidate(policy, columns, each.key, each.value))
}

// The candidates ahead of this one haven't used up the record's sightings.
pub spec fn is_early(
  policy: Policy,
  columns: Columns,
  source: Str,
  record: Record,
  name: Str,
) -> Bool {
  opaque

  record.keys().find(name) is some(at)
    and candidates_among(policy, columns, record, at) < most_sightings(policy, source)
}

// Whether a record's field is a sighting for this type.
pub spec fn Schema.is_sighting(
  self,
  goal: Goal,
  source: Str,
  record: Record,
  name: Str,
  column_type: ColumnType,
) -> Bool {
  record.get(name) is some(value)
    and @counts_for(
      goal,
      name,
      value,
      column_type,
      is_early(@policy, @columns, source, record, name),
    )
}

spec fn Schema.counts_for(
  self,
  goal: Goal,
  name: Str,
  value: Value,
  column_type: ColumnType,
  has_place: Bool,
) -> Bool {
  match goal {
    :column => has_place and @could_add(name) and column_type.holds(value)
    :widening => @columns.get(name) is some(column) and would_widen(value, column, column_type)
  }
}

// Each of the record's sightings was counted once, for this source alone. Any other count is as it
// was, unless it's this source's and has aged out.
pub spec fn Schema.has_counted(self, before: Schema, source: Str, record: Record) -> Bool {
  opaque

  every goal: Goal, other: Text, name: Text, each: ColumnType {
    earlier = before.count(goal, other, name, each)
    count = @count(goal, other, name, each)
    if other == source and @is_sighting(goal, source, record, name, each) {
      count == earlier + 1
    } else {
      count == earlier or (other == source and count == 0)
    }
  }
}

// Noting this overflow only aged a field out if `memory` others have been seen since.
// proved.stet turns this into a promise about what the source sent.
pub spec fn Schema.aged_out_only_stale(
  self,
  before: Schema,
  source: Str,
  overflow: Record,
) -> Bool {
  opaque

  (every goal: Goal, name: Text {
    @ages(before, goal, source, name, @sighted_in(goal, source, overflow))
  })
    and every goal: Goal, other: Text {
      other == source or identical(@memory_of(goal, other), before.memory_of(goal, other))
    }
}

// Only sightings of other fields push this one toward being forgotten, and one of its own starts it
// afresh. Its counts don't fall until there have been `memory` such fields.
pub spec fn Schema.ages(
  self,
  before: Schema,
  goal: Goal,
  source: Str,
  name: Str,
  sighted: SpecSet<Text>,
) -> Bool {
  since = if sighted.has(name) {
    SpecSet<Text>()
  } else {
    before.seen_since(goal, source, name).union(sighted)
  }

  since.has_all(@seen_since(goal, source, name)) and every each: ColumnType {
    @count(goal, source, name, each) >= before.count(goal, source, name, each)
      or since.size() >= @policy.memory
  }
}

// The fields that are a sighting for some type.
pub spec fn Schema.sighted_in(self, goal: Goal, source: Str, record: Record) -> SpecSet<Text> {
  opaque

  claim every name: Text {
    result.has(name) == any each: ColumnType { @is_sighting(goal, source, record, name, each) }
  }

  SpecSet.of(record.keys())
    .filter(name => any each: ColumnType { @is_sighting(goal, source, record, name, each) })
}

// The fields that are pushing this one out of its source's memory.
pub spec fn Schema.seen_since(self, goal: Goal, source: Str, name: Str) -> SpecSet<Text> {
  opaque

  claim every other: Text {
    result.has(other) == (@is_recent(goal, source, other) and not @is_recent(goal, source, name))
  }

  claim if @memory_of(goal, source) is some(sightings) and not sightings.is_recent(name) {
    result.size() == sightings.recent_names().size()
  }

  if @memory_of(goal, source) is some(sightings) and not sightings.is_recent(name) {
    sightings.recent_names()
  } else {
    SpecSet<Text>()
  }
}

spec fn Schema.remembers(self, goal: Goal, source: Str, name: Str) -> Bool {
  @memory_of(goal, source) is some(sightings) and sightings.has(name)
}

spec fn Schema.is_recent(self, goal: Goal, source: Str, name: Str) -> Bool {
  @memory_of(goal, source) is some(sightings) and sightings.is_recent(name)
}

// How many names are held for a source's sightings. A name can be held twice.
pub spec fn Schema.names_held(self, goal: Goal, source: Str) -> Int {
  @recent_size(goal, source) + @older_size(goal, source)
}

// Noting this overflow left the source fewer than `memory` recent names. Its older ones only grew
// if the recent ones replaced them.
pub spec fn Schema.stays_bounded(self, before: Schema, source: Str, overflow: Record) -> Bool {
  opaque

  every goal: Goal {
    noted = match goal {
      :column => min(overflow.size, most_sightings(@policy, source))
      :widening => overflow.size
    }

    @recent_size(goal, source) < @policy.memory
      and @older_size(goal, source)
        <= max(before.older_size(goal, source), before.recent_size(goal, source) + noted)
  }
}

pub spec fn Schema.recent_size(self, goal: Goal, source: Str) -> Int {
  if @memory_of(goal, source) is some(sightings) { sightings.recent_size() } else { 0 }
}

pub spec fn Schema.older_size(self, goal: Goal, source: Str) -> Int {
  if @memory_of(goal, source) is some(sightings) { sightings.older_size() } else { 0 }
}

proof fn noting_then_aging_out(
  before: Schema,
  noted: Schema,
  after: Schema,
  goal: Goal,
  source: Str,
  name: Str,
  sighted: SpecSet<Text>,
) {
  require every field: Text {
    noted.is_recent(goal, source, field)
      == (sighted.has(field) or before.is_recent(goal, source, field))
  }

  require noted.seen_since(goal, source, name).has_all(after.seen_since(goal, source, name))
  require every each: ColumnType {
    after.count(goal, source, name, each) >= before.count(goal, source, name, each)
      or noted.seen_since(goal, source, name).size() >= after.policy.memory
  }

  claim after.ages(before, goal, source, name, sighted)

  since = noted.seen_since(goal, source, name)
  at_most = if sighted.has(name) {
    SpecSet<Text>()
  } else {
    before.seen_since(goal, source, name).union(sighted)
  }

  prove at_most.has_all(since)
}

pub proof fn subset_is_no_larger(few: SpecSet<Text>, many: SpecSet<Text>) {
  claim if many.has_all(few) { few.size() <= many.size() }
}

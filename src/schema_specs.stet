// The terms for a Schema's claims about rejecting a record, accepting it, and what's remembered.

part of schema

pub spec fn Schema.rejects(self, source: Str, record: Record) -> Bool {
  @policy.max_overflow is some(limit) and @excess(source, @examine(source, record)) > limit
}

// The fields that count toward `max_overflow`. Those that share the allowance only do beyond the
// quota that would be left.
pub spec fn Schema.excess(self, source: Str, accepted: Accepted) -> Int {
  claim if additions(accepted.changes) <= @quota_left(source) { result <= accepted.reasons.size }

  spare_quota = @quota_left(source) - additions(accepted.changes)
  reasons = accepted.reasons.entry_list()
  reasons.count(each => @always_counts(each.key, each.value))
    + max(reasons.count(each => @shares_allowance(each.key, each.value)) - spare_quota, 0)
}

spec fn Schema.always_counts(self, name: Str, reason: Reason) -> Bool {
  reason is :conflict | :over_quota | :long_name
    or (reason == :untyped and not @columns.has(name) and name.size > @policy.max_name)
}

spec fn Schema.shares_allowance(self, name: Str, reason: Reason) -> Bool {
  reason is :unfamiliar | :table_full or (reason == :untyped and @could_add(name))
}

// This schema is what `before` became by accepting a record with these fields, and `accepted` says
// all that changed.
pub spec fn Schema.follows(
  self,
  before: Schema,
  source: Str,
  fields: Record,
  accepted: Accepted,
) -> Bool {
  accepted.row.stores(fields)
    and @is_valid(accepted.row)
    and matches(accepted.row, @columns)
    and can_apply(before.columns, accepted.changes)
    and is_changed_by(before.columns, @columns, source, accepted.changes)
    and @quota_left(source) == before.quota_left(source) - additions(accepted.changes)
    and @columns.size == before.columns.size + additions(accepted.changes)
    and before.justifies(source, accepted)
    and identical(@policy, before.policy)
}

// Each cell has exactly its column's type, so it can be inserted without a cast.
pub spec fn matches(row: Row, columns: Columns) -> Bool {
  every name, cell in row.cells { columns.get(name)?.column_type == cell.column_type() }
}

// What's remembered of a source's sightings toward a goal.
pub spec fn Schema.memory_of(self, goal: Goal, source: Str) -> Memory {
  @seen.memory_of(goal, source)
}

// These three are as in sightings_specs.stet, for claims that can't see `seen`.
pub spec fn Schema.has_noted(self, before: Schema, source: Str, overflow: Record) -> Bool {
  @seen.has_noted(before.seen, Overflow {
    policy: @policy,
    columns: @columns,
    source,
    fields: overflow,
  })
}

pub spec fn Schema.is_stranger(self, source: Str) -> Bool { @seen.is_stranger(source) }

pub spec fn Schema.remembers_others_as(self, before: Schema, source: Str) -> Bool {
  @seen.remembers_others_as(before.seen, source)
}

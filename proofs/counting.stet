// Lemmas for the four laws about when a column is added or widened. They tie a schema's counts to
// what a source really sent.

part of proved

proof fn only_a_sighting_is_counted(
  before: Schema,
  after: Schema,
  goal: Goal,
  source: Str,
  accepted: Accepted,
  name: Str,
  column_type: ColumnType,
) {
  require after.has_noted(before, source, accepted.row.overflow)

  claim after.memory_of(goal, source).count(name, column_type)
    <= before.memory_of(goal, source).count(name, column_type)
      + if overflow_of(after, source, accepted).is_sighting(goal, name, column_type) {
        1
      } else {
        0
      }
}

proof fn sightings_match_reasons(
  before: Schema,
  after: Schema,
  source: Str,
  fields: Record,
  accepted: Accepted,
) {
  require after.follows(before, source, fields, accepted) and accepted.suits(before.columns)

  claim every name: Text {
    overflow_of(after, source, accepted).sighted(:column).has(name)
      == unfamiliar_fields(after, source, accepted).has(name)
  }

  claim every name: Text {
    overflow_of(after, source, accepted).sighted(:widening).has(name)
      == too_wide_fields(accepted).has(name)
  }

  prove every name, _ in accepted.row.overflow {
    after.columns.get(name) == before.columns.get(name)
  }
}

proof fn accepting_ages(
  before: Schema,
  after: Schema,
  goal: Goal,
  source: Str,
  name: Str,
  accepted: Accepted,
) {
  require after.has_noted(before, source, accepted.row.overflow)

  spec sighted = overflow_of(after, source, accepted).sighted(goal)
  claim after.memory_of(goal, source)
    .ages(before.memory_of(goal, source), name, sighted, after.policy.memory)
}

proof fn sent_field_is_added_or_counted(
  before: Schema,
  after: Schema,
  source: Str,
  fields: Record,
  accepted: Accepted,
  name: Str,
  column_type: ColumnType,
) {
  require after.follows(before, source, fields, accepted) and accepted.suits(before.columns)
  require after.has_noted(before, source, accepted.row.overflow)

  spec count = before.memory_of(:column, source).count(name, column_type) + 1
  spec is_still_new = sends(fields, name, column_type) and after.could_add(name)
  claim if is_still_new {
    count < after.policy.sightings or not could_grow(after, source)
  }

  claim if is_still_new and overflow_of(after, source, accepted).is_early(name) {
    after.memory_of(:column, source).count(name, column_type) == count
      and unfamiliar_fields(after, source, accepted).has(name)
  }
}

proof fn only_a_needed_widening_is_made(
  schema: Schema,
  source: Str,
  record: Record,
  name: Str,
  wider: ColumnType,
) {
  claim if schema.examine(source, record) returns accepted
      and accepted.changes.get(name) == :widen(wider) {
    needs(fields_of(schema.policy, record), schema.columns, name, wider)
  }
}

proof fn needed_widening_is_made_or_awaited(
  schema: Schema,
  source: Str,
  record: Record,
  name: Str,
  wider: ColumnType,
) {
  claim if needs(fields_of(schema.policy, record), schema.columns, name, wider)
      and schema.examine(source, record) returns accepted {
    if schema.memory_of(:widening, source).count(name, wider) + 1 >= schema.policy.sightings {
      accepted.changes.get(name) == :widen(wider)
    } else {
      not accepted.changes.has(name)
        and accepted.row.overflow.has(name)
        and accepted.reasons.get(name) == :too_wide
    }
  }

  fields = fields_of(schema.policy, record)
  if needs(fields, schema.columns, name, wider)
      and schema.examine(source, record) returns accepted {
    prove identical(accepted.row.get(name), fields.get(name))
    prove schema.sightings(source, name, wider)
      == schema.memory_of(:widening, source).count(name, wider)
  }
}

proof fn subset_is_no_larger(few: SpecSet<Text>, many: SpecSet<Text>) {
  claim if many.has_all(few) { few.size() <= many.size() }
}

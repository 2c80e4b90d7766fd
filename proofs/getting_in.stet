// Lemmas for the two laws about records that are never rejected.

part of proved

proof fn no_field_that_fits_counts(schema: Schema, source: Str, record: Record) {
  spec fields = fields_of(schema.policy, record)

  require fits(fields, schema.columns)

  claim if schema.examine(source, record) returns accepted { schema.excess(source, accepted) == 0 }

  if schema.examine(source, record) returns accepted {
    prove every name, _ in accepted.reasons {
      accepted.row.overflow.has(name)
        and identical(accepted.row.overflow.get(name), fields.get(name))
    }

    prove every name, reason in accepted.reasons { reason == :untyped and schema.columns.has(name) }
  }
}

// Each field has a column that holds its value, or else has been counted every time that it was
// sent, and there's quota and room left for all of those.
spec fn is_on_course(schema: Schema, source: Str, fields: Record, sent: Int) -> Bool {
  needed = without_columns(schema, fields).size()
  needed <= schema.quota_left(source)
    and schema.policy.has_room_for(schema.columns.size + needed)
    and every name, value in fields {
      if schema.columns.get(name) is some(column) {
        column.column_type.holds(value)
      } else {
        name.size <= schema.policy.max_name
          and sent < schema.policy.sightings
          and (any each: ColumnType { each.holds(value) })
          and every each: ColumnType {
            if each.holds(value) { schema.memory_of(:column, source).count(name, each) >= sent }
          }
      }
    }
}

spec fn without_columns(schema: Schema, fields: Record) -> SpecSet<Text> {
  opaque

  claim every name: Text {
    result.has(name) == (fields.has(name) and not schema.columns.has(name))
  }

  claim result.size() <= fields.size

  SpecSet.of(fields.keys()).filter(name => not schema.columns.has(name))
}

proof fn no_field_on_course_counts(schema: Schema, source: Str, record: Record, sent: Int) {
  spec fields = fields_of(schema.policy, record)

  require is_on_course(schema, source, fields, sent)

  claim if schema.examine(source, record) returns accepted {
    schema.excess(source, accepted) == 0
      and additions(accepted.changes) + accepted.reasons.size
        <= without_columns(schema, fields).size()
      and every _, reason in accepted.reasons { reason == :unfamiliar }
  }

  if schema.examine(source, record) returns accepted {
    changed = SpecSet.of(accepted.changes.keys())
    diverted = SpecSet.of(accepted.reasons.keys())
    prove every name, _ in accepted.changes { fields.has(name) and not schema.columns.has(name) }
    prove every name, reason in accepted.reasons {
      fields.has(name) and not schema.columns.has(name) and not accepted.changes.has(name)
    }

    prove changed.size() == accepted.changes.size and diverted.size() == accepted.reasons.size
    prove not changed.has_any(diverted)
    prove changed.union(diverted).size() == changed.size() + diverted.size()
    subset_is_no_larger(changed.union(diverted), without_columns(schema, fields))
    prove additions(accepted.changes) + accepted.reasons.size <= schema.quota_left(source)
    prove every _, reason in accepted.reasons { reason == :unfamiliar }
  }
}

proof fn accepting_keeps_the_course(
  before: Schema,
  after: Schema,
  source: Str,
  fields: Record,
  accepted: Accepted,
  sent: Int,
) {
  require is_on_course(before, source, fields, sent)
  require after.follows(before, source, fields, accepted)
    and after.has_noted(before, source, accepted.row.overflow)
  require accepted.suits(before.columns)
  require additions(accepted.changes) + accepted.reasons.size
    <= without_columns(before, fields).size()
  require every _, reason in accepted.reasons { reason == :unfamiliar }

  claim is_on_course(after, source, fields, sent + 1)

  diverted = SpecSet.of(accepted.reasons.keys())
  prove every name, _ in fields {
    if not after.columns.has(name) {
      accepted.row.overflow.has(name) and accepted.reasons.get(name) == :unfamiliar
    }
  }

  prove diverted.size() == accepted.reasons.size
  prove diverted.has_all(SpecSet.of(accepted.row.overflow.keys()))
  subset_is_no_larger(SpecSet.of(accepted.row.overflow.keys()), diverted)
  prove accepted.row.overflow.size <= after.policy.quota_of(source)
  prove every name, _ in accepted.row.overflow {
    overflow_of(after, source, accepted).is_early(name)
  }

  prove diverted.has_all(without_columns(after, fields))
  subset_is_no_larger(without_columns(after, fields), diverted)
  prove every name, value in fields {
    if after.columns.get(name) is some(column) { column.column_type.holds(value) }
  }

  prove after.policy.has_room_for(after.columns.size + without_columns(after, fields).size())
  prove every name, value in fields {
    every each: ColumnType {
      if not after.columns.has(name) and each.holds(value) {
        overflow_of(after, source, accepted).is_sighting(:column, name, each)
          and after.memory_of(:column, source).count(name, each) >= sent + 1
      }
    }
  }
}

// Laws about what `save` is given, a restart, and a whole stream of records, in which any source
// may be forgotten at any point. This file is only here for its proofs.
//
// Each `pub fn` is a law, and the terms that it's stated in follow it. proofs/streams.stet defines
// a stream, and the other two parts have the lemmas. Promises about a single call are claims on
// that call, in src/.

part proofs/counting, proofs/getting_in, proofs/streams

import ./src/cell { ColumnType }
import ./src/closing { is_rebuilt }
import ./src/column { Columns, additions, count_added_by, would_widen }
import ./src/opening { Object, fields_of, open_objects }
import ./src/policy { Policy }
import ./src/record { Record }
import ./src/row { Row }
import ./src/schema { Accepted, Rejected, Schema }
import ./src/sightings { Goal, Overflow }

// ## Rows

// Whatever follows a record, its row is still valid and still rebuilds it.
pub fn rows_outlast_growth(edit schema: Schema, first: Arrival, later: [Step]) -> Row? {
  claim if result is some(row) { schema.is_valid(row) }
  claim if result is some(row) and row.rebuild() returns rebuilt {
    is_rebuilt(Object.of(old schema.policy, first.record), rebuilt)
  }

  claim if result is some(row) and old schema.policy.depth == 0 and row.rebuild() returns rebuilt {
    every name: Text { identical(rebuilt.get(name), first.record.get(name)) }
  }

  accepted = try receive(edit schema, first)
  for step in later {
    invariant schema.is_valid(accepted.row)

    _ = take_step(edit schema, step, first.source)
  }

  accepted.row
}

// ## Adding columns

// A column is only added once its source has really sent the field often enough, with values that
// the column's type holds. This counts the accepted records since the source was last forgotten,
// and doesn't rely on the schema's counts.
pub fn no_column_is_added_early(
  policy: Policy,
  columns: Columns,
  source: Str,
  name: Str,
  column_type: ColumnType,
  stream: [Step],
) -> ProofOnly<Bool> {
  claim if succeeds { result }

  var schema = Schema.new(policy, columns)
  spec var sent = 0
  spec var was_early = false
  for step in stream {
    invariant identical(schema.policy, policy)
    invariant schema.memory_of(:column, source).count(name, column_type) <= sent
    invariant not was_early

    spec sent = if step.forgets(source) { 0 } else { sent }
    spec before = schema
    Received { fields, accepted, .. } = take_step(edit schema, step, source) else continue

    // The count only rose if this record has the field.
    proof only_a_sighting_is_counted(before, schema, :column, source, accepted, name, column_type)
    spec sent += if sends(fields, name, column_type) { 1 } else { 0 }
    spec was_early =
      was_early or (accepted.changes.get(name) == :add(column_type) and sent < policy.sightings)
  }

  proof_only(not was_early)
}

// Whether a record has this field, with a value that the type holds.
spec fn sends(fields: Record, name: Str, column_type: ColumnType) -> Bool {
  fields.get(name) is some(value) and column_type.holds(value)
}

// A field that has been sent often enough has a column, unless its name is too long, its source has
// no quota left or the table is full. Each time but the last, it has to be early enough in its
// record to be a sighting. Its sightings only lapse if the source sends `memory` other unfamiliar
// fields between two of them, or is itself forgotten.
pub fn no_column_is_added_late(
  edit schema: Schema,
  source: Str,
  name: Str,
  column_type: ColumnType,
  stream: [Step],
) -> ProofOnly<Bool> {
  claim result

  spec policy = schema.policy
  spec var sent = 0
  spec var since = SpecSet<Text>()  // The unfamiliar fields that were sent since this one last was.
  spec var was_late = false
  for step in stream {
    invariant identical(schema.policy, policy)
    invariant schema.columns.has(name)
      or schema.memory_of(:column, source).count(name, column_type) >= sent
    invariant sent == 0
      or schema.columns.has(name)
      or since.has_all(schema.memory_of(:column, source).seen_since(name))
    invariant not was_late

    spec sent = if step.forgets(source) { 0 } else { sent }
    spec before = schema
    Received { fields, accepted, .. } = take_step(edit schema, step, source) else continue
    spec unfamiliar = unfamiliar_fields(schema, source, accepted)

    // The schema noted just those fields, so any that pushed this one out were really sent.
    spec sighted = overflow_of(schema, source, accepted).sighted(:column)
    proof sightings_match_reasons(before, schema, source, fields, accepted)
    proof accepting_ages(before, schema, :column, source, name, accepted)
    proof subset_is_no_larger(
      before.memory_of(:column, source).seen_since(name).union(sighted),
      since.union(unfamiliar),
    )

    spec since = if unfamiliar.has(name) { SpecSet<Text>() } else { since.union(unfamiliar) }
    spec is_sent = sends(fields, name, column_type) and name.size <= policy.max_name
    spec is_due = is_sent and sent + 1 >= policy.sightings and could_grow(schema, source)
    spec is_counted = is_sent and overflow_of(schema, source, accepted).is_early(name)
    spec sent = if is_counted { sent + 1 } else if since.size() < policy.memory { sent } else { 0 }

    proof sent_field_is_added_or_counted(
      before, schema, source, fields, accepted, name, column_type,
    )

    spec was_late = was_late or (is_due and not schema.columns.has(name))
  }

  proof_only(not was_late)
}

// The fields that were diverted for want of a column, and came early enough to be sightings.
spec fn unfamiliar_fields(after: Schema, source: Str, accepted: Accepted) -> SpecSet<Text> {
  SpecSet.of(accepted.row.overflow.keys()).filter(name => {
    accepted.reasons.get(name) is some(:unfamiliar | :over_quota | :table_full)
      and overflow_of(after, source, accepted).is_early(name)
  })
}

spec fn overflow_of(after: Schema, source: Str, accepted: Accepted) -> Overflow {
  Overflow { policy: after.policy, columns: after.columns, source, fields: accepted.row.overflow }
}

spec fn could_grow(schema: Schema, source: Str) -> Bool {
  schema.quota_left(source) > 0 and schema.policy.has_room_for(schema.columns.size + 1)
}

// ## Widening columns

// A column only widens once one source has really sent enough values that needed the wider type,
// since the field has had its column. This too counts the accepted records since the source was
// last forgotten.
pub fn no_column_widens_early(
  policy: Policy,
  columns: Columns,
  source: Str,
  name: Str,
  wider: ColumnType,
  stream: [Step],
) -> ProofOnly<Bool> {
  claim if succeeds { result }

  var schema = Schema.new(policy, columns)
  spec var sent = 0
  spec var was_early = false
  for step in stream {
    // The schema never counts more than was sent, so it can't think that a widening is due early.
    invariant schema.memory_of(:widening, source).count(name, wider) <= sent
    invariant not was_early

    spec sent = if step.forgets(source) { 0 } else { sent }
    spec before = schema
    Received { record, fields, accepted } = take_step(edit schema, step, source) else continue
    spec is_sent = needs(fields, before.columns, name, wider)
    prove if needs(fields, schema.columns, name, wider) { is_sent }

    // The count only rose if this record needs the wider type.
    proof only_a_sighting_is_counted(before, schema, :widening, source, accepted, name, wider)
    proof only_a_needed_widening_is_made(before, source, record, name, wider)

    spec sent += if is_sent { 1 } else { 0 }
    spec was_early =
      was_early or (accepted.changes.get(name) == :widen(wider) and sent < policy.sightings)
  }

  proof_only(not was_early)
}

// Whether a record has this field, with a value that would widen its column to this type.
spec fn needs(fields: Record, columns: Columns, name: Str, wider: ColumnType) -> Bool {
  fields.get(name) is some(value)
    and columns.get(name) is some(column)
    and would_widen(value, column, wider)
}

// The record that makes it that many widens the column, whatever quota its source has. The count
// only lapses if the source sends `memory` other too-wide fields between two such values, or is
// itself forgotten.
pub fn no_column_widens_late(
  edit schema: Schema,
  source: Str,
  name: Str,
  wider: ColumnType,
  stream: [Step],
) -> ProofOnly<Bool> {
  claim result

  spec policy = schema.policy
  spec var sent = 0
  spec var since = SpecSet<Text>()  // The too-wide fields that were sent since this one last was.
  spec var was_late = false
  for step in stream {
    invariant schema.memory_of(:widening, source).count(name, wider) >= sent
    invariant sent == 0 or since.has_all(schema.memory_of(:widening, source).seen_since(name))

    // The schema never counts less than was sent, so it can't miss a widening that's due.
    invariant not was_late

    spec sent = if step.forgets(source) { 0 } else { sent }
    spec before = schema
    Received { record, fields, accepted } = take_step(edit schema, step, source) else continue
    spec too_wide = too_wide_fields(accepted)

    // The schema noted just those fields, so any that pushed this one out were really sent.
    spec sighted = overflow_of(schema, source, accepted).sighted(:widening)
    proof sightings_match_reasons(before, schema, source, fields, accepted)
    proof accepting_ages(before, schema, :widening, source, name, accepted)
    proof subset_is_no_larger(
      before.memory_of(:widening, source).seen_since(name).union(sighted),
      since.union(too_wide),
    )

    spec is_sent = needs(fields, before.columns, name, wider)
    spec has_widened = accepted.changes.get(name) == :widen(wider)
    proof needed_widening_is_made_or_awaited(before, source, record, name, wider)
    prove if is_sent and not has_widened {
      overflow_of(schema, source, accepted).is_sighting(:widening, name, wider)
    }

    spec was_late = was_late or (is_sent and sent + 1 >= policy.sightings and not has_widened)
    spec since = if too_wide.has(name) { SpecSet<Text>() } else { since.union(too_wide) }
    spec sent = if has_widened or since.size() >= policy.memory {
      0
    } else if is_sent {
      sent + 1
    } else {
      sent
    }
  }

  proof_only(not was_late)
}

spec fn too_wide_fields(accepted: Accepted) -> SpecSet<Text> {
  SpecSet.of(accepted.row.overflow.keys()).filter(name => accepted.reasons.get(name) == :too_wide)
}

// ## Quotas and restarts

// This counts what the caller is told to add, and doesn't rely on the schema's own bookkeeping.
// What's left is exact, so a source isn't denied any of its quota either. Being forgotten gives
// none of it back.
pub fn additions_stay_within_quota(
  edit schema: Schema,
  source: Str,
  stream: [Step],
) -> ProofOnly<Bool> {
  claim result

  spec quota = schema.policy.quotas.get(source) else schema.policy.quota
  spec var added = count_added_by(schema.columns, source)
  for step in stream {
    invariant added == count_added_by(schema.columns, source)

    // Neither a record nor forgetting changes this sum.
    invariant added + schema.quota_left(source) == quota

    Received { accepted, .. } = take_step(edit schema, step, source) else continue
    spec added += additions(accepted.changes)
  }

  proof_only(added <= quota and schema.quota_left(source) == quota - added)
}

// A restart from the saved columns keeps every row valid and refills no quota. It's only refused
// under a policy that lowers some source's quota.
pub fn restart_keeps_rows_and_quotas(schema: Schema, policy: Policy) -> Schema? {
  claim if result is some(restarted) {
    every row: Row { restarted.is_valid(row) == schema.is_valid(row) }
  }

  claim every source: Text {
    used = schema.policy.quota_of(source) - schema.quota_left(source)
    if result is some(restarted) {
      restarted.quota_left(source) == policy.quota_of(source) - used
    }
  }

  claim result is not none
    or any source: Text { policy.quota_of(source) < schema.policy.quota_of(source) }

  Schema.new(policy, schema.columns) catch _ { return none }
}

// ## Rejecting and saving

pub type Outcome = accepted(Accepted) | rejected | not_saved

// Returns how the call ended, and all that `save` was given. A claim on `accept_with` can't see
// that, and it's what changes the caller's table.
pub fn rejected_records_are_never_saved(
  edit schema: Schema,
  arrival: Arrival,
) -> (Outcome, List<Accepted>) {
  claim (result.0 is :rejected) == (old schema).rejects(arrival.source, arrival.record)
  claim match result.0 {
    :rejected => result.1.is_empty()
    :not_saved => arrival.save_fails and result.1.size == 1
    :accepted(accepted) =>
      not arrival.save_fails and result.1.size == 1 and identical(result.1[0], accepted)
  }

  var given = List<Accepted>()
  accepted = schema.accept_with(arrival.source, arrival.record, each => {
    given.push(each)
    if arrival.save_fails { fail NotSaved {} }
  }) catch failure {
    return (if failure is Rejected(_) { :rejected } else { :not_saved }, given)
  }

  (:accepted(accepted), given)
}

// A sender that keeps to the table's columns loses no record, whatever the policy's limits are.
pub fn a_record_that_fits_gets_in(edit schema: Schema, source: Str, record: Record) {
  proved require fits(fields_of(schema.policy, record), schema.columns)

  claim succeeds

  proof no_field_that_fits_counts(schema, source, record)
  _ = schema.accept(source, record)
}

// Each field has a column, and its value is null or fits there.
spec fn fits(fields: Record, columns: Columns) -> Bool {
  every name, value in fields {
    columns.get(name) is some(column) and (value is :null or column.column_type.holds(value))
  }
}

// If a lone source keeps sending a record of new fields, and has quota and room for them all, it's
// never rejected, whatever `max_overflow` is. Each field has its column after `sightings` records,
// however small `memory` is.
pub fn a_steady_record_gets_in(edit schema: Schema, source: Str, record: Record, times: Size) {
  spec fields = fields_of(old schema.policy, record)

  proved require fields.size <= schema.quota_left(source)
  proved require schema.policy.has_room_for(schema.columns.size + fields.size)
  proved require every name, value in fields {
    schema.could_add(name) and any each: ColumnType { each.holds(value) }
  }

  claim succeeds
  claim times < schema.policy.sightings or every name, _ in fields { schema.columns.has(name) }

  for sent in 0..times {
    // A record that's on course isn't rejected, and accepting it keeps it on course.
    invariant is_on_course(schema, source, fields, sent)

    spec before = schema
    proof no_field_on_course_counts(schema, source, record, sent)
    accepted = schema.accept(source, record)
    proof accepting_keeps_the_course(before, schema, source, fields, accepted, sent)
  }
}

// ## Memory

// However many names a source floods it with, a schema holds fewer than twice `memory` of them,
// beyond one record's overflow. That goes for fields that need a column, and again for those that
// need a wider one. Once the source is forgotten, it holds none until the source sends again.
pub fn a_flood_takes_bounded_memory(
  policy: Policy,
  columns: Columns,
  source: Str,
  stream: [Step],
) -> ProofOnly<Bool> {
  claim if succeeds { result }

  var schema = Schema.new(policy, columns)
  spec var widest = 0
  spec var is_gone = true  // It has had no record accepted since it was last forgotten, or at all.
  for step in stream {
    invariant every goal: Goal { schema.memory_of(goal, source).recent_size() < policy.memory }
    invariant every goal: Goal {
      schema.memory_of(goal, source).older_size() < policy.memory + widest
    }

    invariant not is_gone or schema.is_stranger(source)

    spec widest = if step.forgets(source) { 0 } else { widest }
    spec is_gone = is_gone or step.forgets(source)
    Received { accepted, .. } = take_step(edit schema, step, source) else continue
    spec widest = max(widest, accepted.row.overflow.size)
    spec is_gone = false
  }

  proof_only(
    every goal: Goal {
      held = schema.memory_of(goal, source).names_held()
      if is_gone { held == 0 } else { held < 2 * policy.memory + widest }
    }
  )
}

// However wide a source's records are, the policy alone bounds how many of its unfamiliar names a
// schema holds.
pub fn the_policy_bounds_unfamiliar_names(
  policy: Policy,
  columns: Columns,
  source: Str,
  stream: [Step],
) -> ProofOnly<Bool> {
  claim if succeeds { result }

  var schema = Schema.new(policy, columns)
  spec quota = policy.quotas.get(source) else policy.quota
  for step in stream {
    invariant schema.memory_of(:column, source).recent_size() < policy.memory
    invariant schema.memory_of(:column, source).older_size() < 2 * policy.memory + quota

    _ = take_step(edit schema, step, source)
  }

  proof_only(schema.memory_of(:column, source).names_held() < 3 * policy.memory + quota)
}

// Runs generated streams through the package, a plain model of its rules, and a stand-in for the
// caller's database.

import accrete {
  Accepted, Cell, Change, Column, ColumnType, Columns, Policy, QuotaTooLow, Reason, Record,
  Rejected, Row, Schema,
}
import json
import random
import ./helpers { NotSaved }
import ./saved_row { SavedRow }

table Sample | text: Str              | held_by: Str {
  small      | "7"                    | "int32 int64 float64"
  large      | "5000000000"           | "int64 float64"
  id         | "9007199254740993"     | "int64"
  fraction   | "0.1"                  | "float64"
  flag       | "true"                 | "bool"
  word       | `"7"`                  | "text"
  list       | "[7]"                  | "json"
  pair       | `{"x":7,"y":null}`     | "json"
  single     | `{"x":0.1}`            | "json"
  huge       | "18446744073709551615" | ""
  null       | "null"                 | ""
}

type Source = web | app
type Name = a | b | c | d | e | f | gg | hhh | a_dot_x
type Few = Int where 0 <= it <= 3
type Levels = Int where 0 <= it <= 1  // src/opening.tests has deeper objects.
type Several = Int where 1 <= it <= 4
type TableSize = Int where 0 <= it <= 7
data Arrival { source: Source, fields: Map<Name, Sample>, save_fails: Bool }
data Outcome { changes: Map<Text, Change> = Map(), reasons: Map<Text, Reason> = Map() }

// A policy with numbers so small that a stream reaches them. With no `memory` or `max_name`, it has
// the default.
data Limits {
  sightings: Several,
  quota: Few,
  quotas: Map<Source, Few>,
  max_columns: TableSize?,
  max_overflow: Few?,
  memory: Several?,
  max_name: Several?,
  depth: Levels,
  whole: List<Name>,
}

type Step = arrive(Arrival) | restart(Limits) | forget_source(Source)

fn Limits.policy(self) -> Policy {
  var policy = Policy { sightings: @sightings, quota: @quota, max_overflow: @max_overflow }
  for source, quota in @quotas { policy.quotas[source.name] = quota }
  if @memory is some(memory) { policy.memory = memory }
  if @max_name is some(max_name) { policy.max_name = max_name }
  policy.max_columns = @max_columns
  policy.depth = @depth
  policy.whole = Set.of(@whole.map(name => name.text()))
  policy
}

fn Limits.quota_of(self, source: Source) -> Size { @quotas.get(source) else @quota }

// How many of one record's fields can be sightings toward new columns.
fn Limits.most_sightings(self, source: Source) -> Size {
  max(@memory else 10_000, @quota_of(source))
}

fn Sample.types(self) -> List<ColumnType> { @held_by.words().filter_map(ColumnType.from_name) }

fn Sample.members(self) -> List<(Text, Sample)> {
  match self {
    :pair => [("x", :small), ("y", :null)]
    :single => [("x", :fraction)]
    else => []
  }
}

fn Name.text(self) -> Text { @name.replace("_dot_", ".") }

const full_names = Name.all.flat_map(name => ["", ".x", ".y"].map(end => name.text() + end))

// The objects that the limits would have opened, if nothing were beside them.
fn Arrival.openable_under(self, limits: Limits) -> List<Text> {
  openable = @fields.keys().filter(name => {
    limits.depth > 0
      and not @fields[name].members().is_empty()
      and not limits.whole.has(name)
      and name.text().size < (limits.max_name else 256)
  })

  openable.map(name => name.text())
}

fn Arrival.opened_under(self, limits: Limits) -> List<Text> {
  @openable_under(limits).filter(name => not (name == "a" and @fields.has(:a_dot_x)))
}

fn Arrival.fields_under(self, limits: Limits) -> Map<Text, Sample> {
  @fields_with(@opened_under(limits))
}

fn Arrival.fields_with(self, opened: [Text]) -> Map<Text, Sample> {
  var fields = Map<Text, Sample>()
  for name, sample in @fields {
    if opened.has(name.text()) {
      for (own_name, member) in sample.members() { fields["{name.text()}.{own_name}"] = member }
    } else {
      fields[name.text()] = sample
    }
  }

  fields
}

fn Arrival.json(self) -> Text {
  "\{{@fields.map((name, sample) => "\"{name.text()}\":{sample.text}").join(",")}\}"
}

// A value that was diverted for want of a column, or of a wider one. `at` is its record's place in
// the history.
data Sighting {
  at: Int,
  source: Source,
  name: Text,
  counts_for: List<ColumnType>,
  had_column: Bool,
  has_aged_out: Bool = false,
}

// It keeps no counts, and searches all that it has seen instead.
type Model {
  limits: Limits,
  history: List<Arrival> = [],
  seen: List<Sighting> = [],  // Since the last restart, or since their source was forgotten.
  columns: Map<Text, ColumnType>,
  adders: List<Source> = [],
}

fn Model.accept(edit self, arrival: Arrival) -> Outcome {
  @history.push(arrival)
  var outcome = Outcome {}, new_fields = List<(Text, List<ColumnType>)>()
  for name, sample in arrival.fields_under(@limits) {
    types = sample.types()
    if types.is_empty() {
      outcome.reasons[name] = :untyped
    } else if @columns.get(name) is some(current) {
      if current == :int32 and sample is :large | :id | :fraction {
        if @sightings(arrival.source, name, types[0]) + 1 >= @limits.sightings {
          @columns[name] = types[0]
          outcome.changes[name] = :widen(types[0])
        } else {
          outcome.reasons[name] = :too_wide
          @note(arrival.source, name, [types[0]])
        }
      } else if not types.has(current) {
        outcome.reasons[name] = :conflict
      }
    } else if @limits.max_name is some(max_name) and name.size > max_name {
      outcome.reasons[name] = :long_name
    } else {
      due = types.filter(each => @sightings(arrival.source, name, each) + 1 >= @limits.sightings)
      if due.is_empty() {
        outcome.reasons[name] = :unfamiliar
      } else if @quota_left(arrival.source) == 0 {
        outcome.reasons[name] = :over_quota
      } else if @limits.max_columns is some(most) and @columns.size >= most {
        outcome.reasons[name] = :table_full
      } else {
        @columns[name] = due[0]
        @adders.push(arrival.source)
        outcome.changes[name] = :add(due[0])
      }

      if not @columns.has(name) { new_fields.push((name, types)) }
    }
  }

  for (name, types) in new_fields.first_items(@limits.most_sightings(arrival.source)) {
    @note(arrival.source, name, types)
  }

  outcome
}

fn Model.note(edit self, source: Source, name: Str, counts_for: [ColumnType]) {
  @seen.push(Sighting {
    at: @history.size,
    source,
    name,
    counts_for,
    had_column: @columns.has(name),
  })
}

fn Model.quota_left(self, source: Source) -> Int {
  @limits.quota_of(source) - @adders.count(each => each == source)
}

// Call this once the record's columns have been added.
fn Model.counted_overflow(self, source: Source, outcome: Outcome) -> Size {
  var counted = 0, spare_quota = @quota_left(source)
  for name, reason in outcome.reasons {
    if reason == :too_wide or (reason == :untyped and @columns.has(name)) { continue }

    name_fits = name.size <= (@limits.max_name else 256)
    has_allowance = reason is :unfamiliar | :table_full or (reason == :untyped and name_fits)
    if has_allowance and spare_quota > 0 { spare_quota -= 1 } else { counted += 1 }
  }

  counted
}

// Whether a sighting is this source's, and of the kind that this field needs now.
fn Model.is_alike(self, sighting: Sighting, source: Source, name: Str) -> Bool {
  sighting.source == source and sighting.had_column == @columns.has(name)
}

fn Model.remembered(self, source: Source, name: Str) -> List<Sighting> {
  @seen.filter(
    each => each.name == name and @is_alike(each, source, name) and not each.has_aged_out
  )
}

fn Model.sightings(self, source: Source, name: Str, column_type: ColumnType) -> Int {
  @remembered(source, name).count(each => each.counts_for.has(column_type))
}

// A policy says when a field may age out, and not when it must. So the model drops what the schema
// has dropped, after checking that it was allowed to.
fn Model.age_out(edit self, source: Source, name: Str) {
  latest = @remembered(source, name).last()?.at else return
  since = @seen.filter(each => each.at > latest and @is_alike(each, source, name))
  expect Set.of(since.map(each => each.name)).size >= @limits.policy().memory

  for edit each in @seen {
    if each.source == source and each.name == name { each.has_aged_out = true }
  }
}

// Like a strict database, it takes only cells of their column's exact type, casts the ones that it
// has when a column widens, and keeps the overflow and the opened names as JSON text.
type Database { columns: Columns, rows: List<SavedRow> = [] }

fn Database.save(edit self, source: Str, accepted: Accepted) {
  for name, change in accepted.changes {
    match change {
      :add(column_type) =>
        expect @columns.put(name, Column { column_type, added_by: source }) is none
      :widen(wider) => {
        expect @columns[name].column_type == :int32 and wider is :int64 | :float64
        @columns[name].column_type = wider
        for edit row in @rows {
          if row.cells.get(name) is some(:int32(n)) {
            row.cells[name] = if wider == :int64 { :int64(n) } else { :float64(F64(n)) }
          }
        }
      }
    }
  }

  expect accepted.row.cells.all(
    (name, cell) => @columns.get(name)?.column_type == cell.column_type()
  )
  @rows.push(SavedRow.of(accepted.row))
}

// The rarer things that a stream can reach.
type Event =
  | rejection
  | excused_overflow
  | long_name
  | too_wide
  | widening
  | earned_widening
  | own_quota_used_up
  | table_full
  | wide_record
  | aged_out
  | too_wide_aged_out
  | restart
  | refused_restart
  | member_added
  | member_over_quota
  | depth_lowered
  | source_forgotten
  | too_wide_source_forgotten
  | forgotten_with_columns

// The events that an accepted record reached.
fn Outcome.events(self, limits: Limits, source: Source, record: Record) -> List<Event> {
  var events = List<Event>()
  for name, change in @changes {
    match change {
      :add(_) => if not record.has(name) { events.push(:member_added) }
      :widen(_) => {
        events.push(:widening)
        if limits.sightings > 1 { events.push(:earned_widening) }
      }
    }
  }

  for name, reason in @reasons {
    match reason {
      :long_name => events.push(:long_name)
      :table_full => events.push(:table_full)
      :too_wide => events.push(:too_wide)
      :over_quota => {
        if limits.quotas.has(source) { events.push(:own_quota_used_up) }
        if not record.has(name) { events.push(:member_over_quota) }
      }
      :untyped | :conflict | :unfamiliar => {}
    }
  }

  new_fields = @reasons.count((_, reason) => reason is :unfamiliar | :over_quota | :table_full)
  if new_fields > limits.most_sightings(source) { events.push(:wide_record) }
  if limits.max_overflow is some(limit) and @reasons.size > limit { events.push(:excused_overflow) }
  events
}

type Run {
  schema: Schema,
  model: Model,
  database: Database,
  rows: List<Row> = [],
  reached: Set<Event> = Set(),
}

fn Run.arrive(edit self, arrival: Arrival) {
  source = arrival.source.name
  record = accrete.parse_record(arrival.json())
  var next = copy @model
  outcome = next.accept(arrival)
  examined = @schema.examine(source, record)
  expect Outcome { changes: examined.changes, reasons: examined.reasons } == outcome
  expect examined.row.opened == arrival.opened_under(@model.limits)
  expect examined.unopened
    == arrival.openable_under(@model.limits).filter(name => not examined.row.opened.has(name))

  overflow = next.counted_overflow(arrival.source, outcome)
  if @model.limits.max_overflow is some(max_overflow) and overflow > max_overflow {
    expect @schema.accept_with(
      source,
      record,
      each => @database.save(source, each),
    ) fails Rejected { overflow, max_overflow }
    @reached.add(:rejection)
  } else if arrival.save_fails {
    expect @schema.accept_with(source, record, _ => fail NotSaved {}) fails NotSaved {}
  } else {
    expect @schema.accept_with(source, record, each => @database.save(source, each)) == examined
    if @model.limits.max_columns is some(most) {
      expect @database.columns.size <= max(most, @model.columns.size)
    }

    @rows.push(examined.row)
    @model = next
    @reached.extend(outcome.events(@model.limits, arrival.source, record))
  }
}

// Only what the database has survives. If the new limits are refused, the old schema carries on.
fn Run.restart(edit self, limits: Limits) {
  next = Model { ..@model, limits, seen: [] }
  over = Source.all.filter(source => next.quota_left(source) < 0)
  if not over.is_empty() {
    expect Schema.new(limits.policy(), @database.columns) fails QuotaTooLow { .. }
    _ = Schema.new(limits.policy(), @database.columns) catch refusal {
      expect over.any(source => source.name == refusal.source)
    }

    @reached.add(:refused_restart)
  } else {
    @schema = Schema.new(limits.policy(), @database.columns)
    @model = next
    @reached.add(:restart)
    if limits.depth == 0 and @rows.any(row => not row.opened.is_empty()) {
      @reached.add(:depth_lowered)
    }
  }
}

// The model keeps its `adders`, since no source may ever add more columns than its quota.
fn Run.forget_source(edit self, source: Source) {
  for each in @model.seen {
    if each.source == source and not each.has_aged_out {
      @reached.add(if each.had_column { :too_wide_source_forgotten } else { :source_forgotten })
    }
  }

  if @model.adders.has(source) { @reached.add(:forgotten_with_columns) }

  @schema.forget_source(source.name)
  @model.seen.retain(each => each.source != source)
}

fn Run.compare(edit self) {
  expect @database.rows.size == @model.history.size and @database.columns == @schema.columns
  for source in Source.all {
    expect @schema.quota_left(source.name) == @model.quota_left(source)
    for name in full_names {
      counts = ColumnType.all.map(each => @schema.sightings(source.name, name, each))
      if counts.all(count => count == 0) { @model.age_out(source, name) }
      remembered = @model.remembered(source, name)
      expect counts
        == ColumnType.all.map(each => remembered.count(seen => seen.counts_for.has(each)))
    }
  }

  for each in @model.seen {
    if each.has_aged_out {
      @reached.add(if each.had_column { :too_wide_aged_out } else { :aged_out })
    }
  }
}

// The table begins with an int32 column for each name that's declared.
fn check_stream(limits: Limits, declared: [Name], stream: [Step]) -> Set<Event> {
  columns = Map.of(declared, name => (name.text(), Column { column_type: :int32 }))
  var run = Run {
    schema: Schema.new(limits.policy(), columns),
    model: Model { limits, columns: Map.of(declared, name => (name.text(), ColumnType.int32)) },
    database: Database { columns },
  }

  for step in stream {
    match step {
      :arrive(arrival) => run.arrive(arrival)
      :restart(next) => run.restart(next)
      :forget_source(source) => run.forget_source(source)
    }

    run.compare()
  }

  for at, arrival in run.model.history {
    // Growth never makes a record overflow more than it did, if it's sent again. But a new
    // policy may open other objects, and so give it other fields.
    fields = arrival.fields_under(run.model.limits)
    again = run.schema.examine(arrival.source.name, accrete.parse_record(arrival.json()))
    expect run.rows[at].cells.all((name, _) => again.row.cells.has(name) == fields.has(name))

    for row in [run.rows[at], run.database.rows[at].load()] {
      expect run.schema.is_valid(row)
      expect json.normalize(accrete.encode_record(row.rebuild())) == json.normalize(arrival.json())
      stored = arrival.fields_with(row.opened)
      for name in full_names.filter(each => not row.opened.has(each)) {
        expect (row.get(name)?.json() else "") == (stored.get(name)?.text else "")
      }

      for name, sample in arrival.fields {
        expect row.get(name.text()) is some(value) and json.normalize(value.json()) == sample.text
      }
    }
  }

  run.reached
}

test "any stream agrees with the model, and is rebuilt from the database" (
  limits: Limits,
  declared: List<Name>,
  stream: List<Step>,
) {
  _ = check_stream(limits, declared, stream)
}

fn random_limits(edit rng: random.Rng) -> Limits {
  Limits {
    sightings: 1 + rng.below(4),
    quota: 1 + rng.below(3),
    quotas: Map.of(Source.all.filter(_ => rng.below(2) == 0), source => (source, rng.below(4))),
    max_columns: if rng.below(3) == 0 { rng.below(8) } else { none },
    max_overflow: if rng.below(3) > 0 { 3 } else { none },
    memory: if rng.below(3) > 0 { 1 + rng.below(4) } else { none },
    max_name: if rng.below(3) > 0 { 1 + rng.below(4) } else { none },
    depth: min(rng.below(4), 1),
    whole: Name.all.filter(_ => rng.below(8) == 0),
  }
}

// One name is sent more often, and is mostly an object, so that its members are seen often enough
// to earn columns.
fn random_sample(edit rng: random.Rng, name: Name) -> Sample {
  if name == :a and rng.below(3) > 0 {
    return if rng.below(2) == 0 { :pair } else { :single }
  }

  Sample.all[rng.below(1 + rng.below(Sample.all.size))]
}

fn random_step(edit rng: random.Rng) -> Step {
  if rng.below(25) == 0 { return :restart(random_limits(edit rng)) }
  if rng.below(25) == 0 {
    return :forget_source(Source.all[rng.below(Source.all.size)])
  }

  :arrive(Arrival {
    source: Source.all[rng.below(Source.all.size)],
    fields: Map.of(
      Name.all.filter(name => rng.below(3) < if name == :a { 2 } else { 1 }),
      name => (name, random_sample(edit rng, name)),
    ),
    save_fails: rng.below(10) == 0,
  })
}

fn check_long_stream(seed: Size) -> Set<Event> {
  var rng = random.new(seed)
  limits = random_limits(edit rng)
  declared = if rng.below(2) == 0 { Name.all.filter(_ => rng.below(4) > 0) } else { [] }
  check_stream(limits, declared, List.filled_by(80, _ => random_step(edit rng)))
}

// Generated streams are mostly too short to admit a field and then widen it.
test "long streams do too" { _ = check_long_stream(each(0..200)) }

test "each of the rarer events is in at least a fifth of the long streams" {
  runs = List.filled_by(30, seed => check_long_stream(seed))
  expect Event.all.filter(event => runs.count(reached => reached.has(event)) < 6) == []
}

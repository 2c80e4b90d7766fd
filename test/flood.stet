// Runs very large inputs through an optimized build: floods of names, wide records, large objects
// and many sources.
import accrete { Policy, Record, Row, Schema, Value }
import json
import /tests/saved_row { reloaded }

// A record of fields that are named for consecutive ids.
fn numbered_fields(first: Int, count: Int) -> Record {
  members = List.filled_by(count, i => "\"user_{first + i}\":{i}")
  accrete.parse_record("\{{members.join(",")}\}")
}

fn send(edit schema: Schema, source: Str, record: Record) {
  if schema.accept(source, record).row.rebuild() != record { panic("a record wasn't rebuilt") }
}

// Names of 32 KB once made a schema hold over 600 MB.
fn flood_with_long_names() {
  var schema = Schema.new(Policy { sightings: 3, quota: 0 })
  padding = "n".repeat(32_768)
  for i in 0..20_000 {
    name = "{i}{padding}"
    send(edit schema, "careless", Map.of_pairs([(name, Value.bool(true))]))
    if schema.sightings("careless", name, :bool) > 0 { panic("a long name was remembered") }
  }
}

fn send_a_million_names_at_once() {
  var schema = Schema.new(Policy { sightings: 3, quota: 9 })
  record = accrete.parse_record(object_of(1_000_000, i => "\"n{i}\":1"))
  accepted = schema.accept("careless", record)
  if accepted.reasons.count((_, reason) => reason == :unfamiliar) != 1_000_000 {
    panic("every field should be unfamiliar")
  }

  if not schema.is_valid(accepted.row) or accepted.row.rebuild() != record {
    panic("a very wide record wasn't rebuilt")
  }

  for i in 0..1_000_000 {
    if schema.sightings("careless", "n{i}", :int32) != if i < 10_000 { 1 } else { 0 } {
      panic("just the earliest `memory` names should have a sighting")
    }
  }
}

// With no overflow allowed, one very wide record still earns its columns, and then widens them all.
fn grow_a_wide_table() {
  var schema = Schema.new(Policy { sightings: 3, quota: 100_000, max_overflow: 0 })
  whole = numbered_fields(0, 100_000)
  for _ in 0..3 { send(edit schema, "honest", whole) }

  halves = Map.of(whole.keys(), name => (name, Value.number(accrete.Number.from_float(0.5))))
  for _ in 0..3 { send(edit schema, "honest", halves) }
  if schema.columns.count((_, column) => column.column_type == :float64) != 100_000 {
    panic("every field should have a column that has widened")
  }
}

// Returns the row, after checking that it can be stored, loaded and rebuilt.
fn send_nested(policy: Policy, text: Str) -> Row {
  var schema = Schema.new(policy)
  loaded = reloaded(schema.accept("nester", accrete.parse_record(text)).row)
  if not schema.is_valid(loaded) { panic("a loaded row isn't valid") }
  if json.normalize(accrete.encode_record(loaded.rebuild())) != json.normalize(text) {
    panic("a nested record wasn't rebuilt")
  }

  loaded
}

fn object_of(count: Size, member: fn(Int) -> Text) -> Text {
  "\{{List.filled_by(count, i => member(i)).join(",")}\}"
}

fn open_large_objects() {
  policy = Policy { sightings: 1, quota: 50_000, depth: 16 }
  wide = object_of(100_000, i => "\"m{i}\":{i}")
  deep = send_nested(policy, `{"k":`.repeat(16) + wide + `}`.repeat(16))
  if deep.cells.size != 50_000 {
    panic("the members should have used just their source's quota")
  }

  // A dot in each name makes every one of them a possible clash for the others.
  many = send_nested(policy, object_of(100_000, i => "\"o.{i}\":\{\"x\":{i}\}"))
  if many.opened.size != 100_000 { panic("every small object should have been opened") }

  dots = ".".repeat(1_000_000)
  dotted = send_nested(Policy { ..policy, max_name: 4_000_000 }, "\{\"{dots}\":\{\"{dots}\":1\}\}")
  if dotted.opened != [dots] { panic("a name of dots should have been opened") }
}

// No policy opens objects this deep, but a caller may load anything.
fn rebuild_an_odd_row() {
  row = Row { opened: List.filled_by(5000, i => ".".repeat(i)) }
  if accrete.encode_record(row.rebuild()) != `{"":`.repeat(5000) + `{}` + `}`.repeat(5000) {
    panic("a very deep row wasn't rebuilt")
  }
}

// This would take minutes if forgetting one source took a pass over the others.
fn forget_many_sources() {
  var schema = Schema.new(Policy { sightings: 3, quota: 9 })
  sources = List.filled_by(100_000, i => "source {i}")
  for source in sources { send(edit schema, source, accrete.parse_record(`{"x":1}`)) }

  for source in sources {
    if schema.sightings(source, "x", :int32) != 1 { panic("a source lost its sighting early") }
    schema.forget_source(source)
  }

  if sources.any(source => schema.sightings(source, "x", :int32) > 0) {
    panic("a forgotten source still has a sighting")
  }
}

// If they weren't forgotten, these sources would make a schema hold about 800 MB.
fn forget_sources_as_they_go() {
  var schema = Schema.new(Policy { sightings: 3, quota: 9 })
  for trial in 0..1000 {
    source = "trial {trial}"
    record = numbered_fields(trial * 5000, 5000)
    _ = schema.accept(source, record)
    if record.any((name, _) => schema.sightings(source, name, :int32) != 1) {
      panic("a one-off name wasn't counted")
    }

    schema.forget_source(source)
    if record.any((name, _) => schema.sightings(source, name, :int32) > 0) {
      panic("a forgotten source's name is still counted")
    }
  }
}

fn flood_with_one_off_names(edit schema: Schema) {
  for round in 0..1000 {
    send(edit schema, "careless", numbered_fields(round * 1000, 1000))
    send(edit schema, "honest", accrete.parse_record("\{\"page\":\"/\",\"ms\":{round}.5\}"))
  }

  if schema.columns.keys() != ["page", "ms"] { panic("only the honest fields should have columns") }
}

fn repeat_a_wide_record(edit schema: Schema) {
  earlier_columns = schema.columns.size
  wide = numbered_fields(0, 100_000)
  for _ in 0..4 { send(edit schema, "careless", wide) }
  if schema.columns.size != earlier_columns + schema.policy.quota {
    panic("the careless source should have added just its quota")
  }
}

// These share a schema, so that the wide record arrives in a memory that has been flooded.
fn run_a_careless_source_beside_an_honest_one() {
  var schema = Schema.new(Policy { sightings: 3, quota: 50 })
  flood_with_one_off_names(edit schema)
  repeat_a_wide_record(edit schema)
}

fn main() {
  flood_with_long_names()
  send_a_million_names_at_once()
  grow_a_wide_table()
  open_large_objects()
  rebuild_an_odd_row()
  forget_many_sources()
  forget_sources_as_they_go()
  run_a_careless_source_beside_an_honest_one()
}

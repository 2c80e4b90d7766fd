// Runs a careless sender at full size through an optimized build, beside an honest one.
import accrete { Policy, Record, Schema, Value }

// A record of fields that are named for consecutive ids.
fn numbered_fields(first: Int, count: Int) -> Record {
  members = List.filled_by(count, i => "\"user_{first + i}\":{i}")
  accrete.parse_record("\{{members.join(",")}\}")
}

fn send(edit schema: Schema, source: Str, record: Record) {
  if schema.accept(source, record).row.rebuild() != record { panic("a record wasn't rebuilt") }
}

// Names of 32 KB once made a schema hold over 600 MB.
fn flood_with_long_names() {
  var schema = Schema.new(Policy { sightings: 3, quota: 0 })
  padding = "n".repeat(32_768)
  for i in 0..20_000 {
    name = "{i}{padding}"
    send(edit schema, "careless", Map.of_pairs([(name, Value.bool(true))]))
    if schema.sightings("careless", name, :bool) > 0 { panic("a long name was remembered") }
  }
}

// With no overflow allowed, one very wide record still earns its columns, and then widens them all.
fn grow_a_wide_table() {
  var schema = Schema.new(Policy { sightings: 3, quota: 100_000, max_overflow: 0 })
  whole = numbered_fields(0, 100_000)
  for _ in 0..3 { send(edit schema, "honest", whole) }

  halves = Map.of(whole.keys(), name => (name, Value.number(accrete.Number.from_float(0.5))))
  for _ in 0..3 { send(edit schema, "honest", halves) }
  if schema.columns.count((_, column) => column.column_type == :float64) != 100_000 {
    panic("every field should have a column that has widened")
  }
}

fn main() {
  flood_with_long_names()
  grow_a_wide_table()

  var schema = Schema.new(Policy { sightings: 3, quota: 50 })

  // A million names that never repeat.
  for round in 0..1000 {
    send(edit schema, "careless", numbered_fields(round * 1000, 1000))
    send(edit schema, "honest", accrete.parse_record("\{\"page\":\"/\",\"ms\":{round}.5\}"))
  }

  if schema.columns.keys() != ["page", "ms"] { panic("only the honest fields should have columns") }

  // One very wide record that does repeat.
  wide = numbered_fields(0, 100_000)
  for _ in 0..4 { send(edit schema, "careless", wide) }
  if schema.columns.size != 2 + 50 {
    panic("the careless source should have added just its quota")
  }
}

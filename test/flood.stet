// Runs a careless sender at full size through an optimized build, beside an honest one.
import accrete { Policy, Record, Schema }

// A record of fields that are named for consecutive ids.
fn numbered_fields(first: Int, count: Int) -> Record {
  members = List.filled_by(count, i => "\"user_{first + i}\":{i}")
  accrete.parse_record("\{{members.join(",")}\}")
}

fn send(edit schema: Schema, source: Str, record: Record) {
  if schema.accept(source, record).row.rebuild() != record { panic("a record wasn't rebuilt") }
}

fn main() {
  var schema = Schema.new(Policy { sightings: 3, quota: 50 })

  // A million names that never repeat.
  for round in 0..1000 {
    send(edit schema, "careless", numbered_fields(round * 1000, 1000))
    send(edit schema, "honest", accrete.parse_record("\{\"page\":\"/\",\"ms\":{round}.5\}"))
  }

  if schema.columns.keys() != ["page", "ms"] { panic("only the honest fields should have columns") }

  // One very wide record that does repeat.
  wide = numbered_fields(0, 100_000)
  for _ in 0..4 { send(edit schema, "careless", wide) }
  if schema.columns.size != 2 + 50 {
    panic("the careless source should have added just its quota")
  }
}

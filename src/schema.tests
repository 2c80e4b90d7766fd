import ./sightings { sources_in }

// A caller only sees counts, so this looks at what's held.
test "sources that are forgotten one after another leave nothing behind" {
  columns: Columns = Map.of_pairs([("n", Column { column_type: :int32 })])
  var schema = Schema.new(Policy { sightings: 3, quota: 9, memory: 20 }, columns)
  for trial in 0..100 {
    source = "trial {trial}"
    _ = schema.accept(source, Map.of_pairs([("n", Value.parse("0.5"))]))
    for i in 0..50 {
      _ = schema.accept(source, Map.of_pairs([("{trial} {i}", Value.bool(true))]))
    }

    expect Goal.all.all(goal => sources_in(schema.seen, goal) == [source])

    schema.forget_source(source)
    expect Goal.all.all(goal => sources_in(schema.seen, goal) == []) and schema.added.is_empty()
  }
}

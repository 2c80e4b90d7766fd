import ./tests/helpers { NotSaved, declared, send, usual }

test "a value that fits its column needs no change" {
  var schema = Schema.new(usual, declared(:int64, ["n"]))
  accepted = send(edit schema, `{"n":7}`)
  expect accepted.row.cells["n"] == :int64(7)
  expect accepted.changes.is_empty() and accepted.row.overflow.is_empty()
}

test "what no column holds goes to the overflow, with the reason" {
  var schema = Schema.new(usual, declared(:int32, ["n"]))
  text = `{"n":"seven","note":null,"extra":1}`
  accepted = send(edit schema, text)
  expect encode_record(accepted.row.overflow) == text and accepted.changes.is_empty()
  expect accepted.reasons.values() == [:conflict, :untyped, :unfamiliar]
}

test "a null isn't confused with a field that wasn't sent" {
  var schema = Schema.new(usual, declared(:int32, ["n"]))
  text = each(`{"n":null}`, `{}`)
  expect encode_record(send(edit schema, text).row.rebuild()) == text
}

test "a row is invalid if a cell has no column, is too wide, or is also in the overflow" {
  var row = Row {}
  row.cells["n"] = :int64(1)
  expect Schema.new(usual, declared(:int64, ["n"])).is_valid(row)
  expect not Schema.new(usual, declared(:int64, ["other"])).is_valid(row)
  expect not Schema.new(usual, declared(each(:int32, :float64, :text), ["n"])).is_valid(row)

  row.overflow["n"] = :null
  expect not Schema.new(usual, declared(:int64, ["n"])).is_valid(row)
}

test "a row is invalid if one of its opened names is also a field" {
  schema = Schema.new(usual, declared(:int32, ["a"]))
  cells: Map<Text, Cell> = Map.of_pairs([("a", :int32(3))])
  expect schema.is_valid(Row { cells, opened: ["b"] })
  expect not schema.is_valid(Row { cells, opened: ["b", "a"] })
  expect not schema.is_valid(Row { overflow: parse_record(`{"b":null}`), opened: ["b"] })
}

test "a record can use up a quota, and its other new fields go to the overflow" {
  var schema = Schema.new(Policy { sightings: 1, quota: 2 })
  accepted = send(edit schema, `{"a":1,"b":2,"c":3}`)
  expect accepted.changes.keys() == ["a", "b"] and accepted.reasons["c"] == :over_quota
  expect schema.quota_left("web") == 0 and schema.quota_left("app") == 2
}

test "a source with no quota can still use and widen the columns that others add" {
  var schema = Schema.new(Policy { sightings: 1, quota: 0, quotas: Map.of_pairs([("app", 1)]) })
  expect send(edit schema, `{"n":1}`).reasons["n"] == :over_quota
  expect send(edit schema, `{"n":1}`, "app").changes["n"] == :add(:int32)
  expect send(edit schema, `{"n":1.5}`).changes["n"] == :widen(:float64)
  expect schema.columns["n"] == Column { column_type: :float64, added_by: "app" }
}

test "a restart doesn't refill a quota, and can't set one below what's been used" {
  var schema = Schema.new(Policy { sightings: 1, quota: 2 })
  accepted = send(edit schema, `{"a":1,"b":2}`)
  restarted = Schema.new(schema.policy, schema.columns)
  expect restarted.quota_left("web") == 0 and restarted.is_valid(accepted.row)
  expect Schema.new(Policy { ..schema.policy, quota: 5 }, schema.columns).quota_left("web") == 3
  expect Schema.new(Policy { ..schema.policy, quota: 1 }, schema.columns) fails QuotaTooLow {
    source: "web",
  }
}

test "a record with too much overflow is rejected, and changes nothing" {
  var schema = Schema.new(Policy { sightings: 2, quota: 2, max_overflow: 2 })
  for text in [`{"n":1}`, `{"n":2,"m":1}`, `{"n":0.5}`] { _ = send(edit schema, text) }
  before = copy schema

  // It would have widened n, admitted m and counted a sighting of each of the others.
  expect send(edit schema, `{"n":1.5,"m":2,"a":1,"b":1,"c":1}`) fails Rejected {
    overflow: 3,
    max_overflow: 2,
  }

  expect schema.columns == before.columns and schema.quota_left("web") == 1
  expect schema.sightings("web", "m", :int32) == 1 and schema.sightings("web", "a", :int32) == 0
  expect schema.sightings("web", "n", :float64) == 1

  expect send(edit schema, `{"n":1.5,"m":2,"a":1,"b":1}`).changes.values()
    == [:widen(:float64), :add(:int32)]
}

test "new fields don't count toward max_overflow while there's quota for them" {
  text = `{"a":1,"b":1,"c":1,"d":1}`
  var schema = Schema.new(Policy { sightings: 3, quota: 4, max_overflow: 0 })
  for _ in 0..2 {
    expect send(edit schema, text).reasons.values() == [Reason.unfamiliar; 4]
  }

  expect send(edit schema, text).changes.values() == [Change.add(:int32); 4]

  var short = Schema.new(Policy { ..schema.policy, quota: 3 })
  for _ in 0..3 {
    expect send(edit short, text) fails Rejected { overflow: 1, max_overflow: 0 }
  }
}

test "a record's own new columns leave less quota for its unfamiliar fields" {
  var schema = Schema.new(Policy { sightings: 2, quota: 2, max_overflow: 0 })
  _ = send(edit schema, `{"a":1}`)
  expect send(edit schema, each(`{"a":1,"b":1,"c":1}`, `{"c":1,"b":1,"a":1}`)) fails Rejected {
    overflow: 1,
    max_overflow: 0,
  }

  accepted = send(edit schema, `{"a":1,"b":1}`)
  expect accepted.changes["a"] == :add(:int32) and accepted.reasons["b"] == :unfamiliar
}

test "spare quota doesn't excuse a conflict, or a null with a long name" {
  var schema = Schema.new(Policy { sightings: 2, quota: 10, max_overflow: 1, max_name: 3 })
  for _ in 0..2 { _ = send(edit schema, `{"n":1}`) }
  expect send(edit schema, `{"n":"one","note":null,"new":1}`) fails Rejected {
    overflow: 2,
    max_overflow: 1,
  }
}

test "an untyped field that has a column never counts toward max_overflow" {
  columns: Columns =
    Map.of_pairs([("t", Column { column_type: :float64 }), ("u", Column { column_type: :text })])

  var schema = Schema.new(Policy { sightings: 3, quota: 0, max_overflow: 0 }, columns)
  for text in [`{"t":null,"u":null}`, `{"t":0.10000000000000001}`] {
    accepted = send(edit schema, text)
    expect encode_record(accepted.row.overflow) == text
    expect accepted.reasons == Map.of(parse_record(text).keys(), name => (name, Reason.untyped))
  }

  for text in [`{"t":"x","u":null}`, `{"t":null,"v":null}`] {
    expect send(edit schema, text) fails Rejected { overflow: 1, max_overflow: 0 }
  }
}

test "an untyped field with no column shares the spare quota, if its name fits" {
  var schema = Schema.new(Policy { sightings: 3, quota: 2, max_overflow: 0, max_name: 4 })
  steady = `{"a":null,"b":1}`
  expect send(edit schema, steady).reasons.values() == [:untyped, :unfamiliar]
  expect ColumnType.all.all(each => schema.sightings("web", "a", each) == 0)

  for text in [`{"a":null,"b":1,"c":null}`, `{"vwxyz":null}`] {
    expect send(edit schema, text) fails Rejected { overflow: 1, max_overflow: 0 }
  }

  expect send(edit schema, steady).changes.is_empty()
  expect send(edit schema, steady).changes == Map.of_pairs([("b", :add(:int32))])
  expect send(edit schema, `{"a":null,"b":null,"c":null}`) fails Rejected {
    overflow: 1,
    max_overflow: 0,
  }
}

test "a rejected record never reaches the caller's table" {
  var schema = Schema.new(Policy { sightings: 1, quota: 1, max_overflow: 0 })
  var saved = List<Accepted>()

  // Saving it would have added a column for a.
  record = parse_record(`{"a":1,"b":2}`)
  expect schema.accept_with("web", record, each => saved.push(each)) fails Rejected { .. }
  expect saved.is_empty()
}

test "if the caller can't make a change, it's asked for again with the next record" {
  var schema = Schema.new(Policy { sightings: 1, quota: 1 })
  record = parse_record(`{"n":1}`)
  expect schema.accept_with("web", record, _ => fail NotSaved {}) fails NotSaved {}
  expect schema.columns.is_empty() and schema.quota_left("web") == 1

  var saved = List<Accepted>()
  accepted = schema.accept_with("web", record, each => saved.push(each))
  expect saved == [accepted] and accepted.changes["n"] == :add(:int32)
}

test "a deeply nested cell is loaded back as it was stored" {
  var schema = Schema.new(usual, declared(:json, ["n"]))
  value = "[".repeat(99) + each(`{"x":1,"x":2}`, `["\u00e9"]`) + "]".repeat(99)
  cell = send(edit schema, "\{\"n\":{value}\}").row.cells["n"]
  expect Value.parse(cell.value().json()) == cell.value()
}

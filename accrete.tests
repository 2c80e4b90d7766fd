import ./tests/helpers { NotSaved, declared, send, usual }

test "a value that fits its column needs no change" {
  var schema = Schema.new(usual, declared(:int64, ["n"]))
  accepted = send(edit schema, `{"n":7}`)
  expect accepted.row.cells["n"] == :int64(7)
  expect accepted.changes.is_empty() and accepted.row.overflow.is_empty()
}

test "a column widens once, and its earlier rows stay valid" {
  var schema = Schema.new(usual, declared(:int32, ["n"]))
  first = send(edit schema, `{"n":7}`)
  for _ in 0..2 {
    expect send(edit schema, `{"n":7.5}`).reasons["n"] == :too_wide
  }

  expect send(edit schema, `{"n":7.5}`).changes["n"] == :widen(:float64)
  expect send(edit schema, `{"n":8.5}`).changes.is_empty()
  expect schema.is_valid(first.row) and first.row.rebuild() == parse_record(`{"n":7}`)
}

test "a widening is earned by one source, for one type, and never counts toward max_overflow" {
  policy = Policy { sightings: 3, quota: 5, max_overflow: 0 }
  var schema = Schema.new(policy, declared(:int32, ["id"]))
  strays = [("other", "0.5"), ("app", "3000000000"), ("app", "3000000001"), ("app", "0.5")]
  for (source, id) in strays {
    stray = send(edit schema, "\{\"id\":{id}\}", source)
    expect stray.reasons["id"] == :too_wide and stray.changes.is_empty()
  }

  expect schema.sightings("app", "id", :int64) == 2 and schema.sightings("app", "id", :float64) == 1

  accepted = send(edit schema, `{"id":9007199254740993}`, "app")
  expect accepted.changes["id"] == :widen(:int64)
  expect accepted.row.cells["id"] == :int64(9007199254740993)

  expect schema.examine("app", parse_record(`{"id":0.5}`)).reasons["id"] == :conflict
  expect send(edit schema, `{"id":0.5}`, "app") fails Rejected { overflow: 1, max_overflow: 0 }
}

test "a widening needs no quota, and its sightings are lost on a restart" {
  var schema = Schema.new(Policy { sightings: 2, quota: 0 }, declared(:int32, ["price"]))
  expect send(edit schema, `{"price":2.5}`, "guest").reasons["price"] == :too_wide
  expect send(edit schema, `{"price":7}`, "guest").row.cells["price"] == :int32(7)

  var restarted = Schema.new(schema.policy, schema.columns)
  expect send(edit schema, `{"price":-0}`, "guest").changes["price"] == :widen(:float64)
  expect send(edit restarted, `{"price":-0}`, "guest").reasons["price"] == :too_wide
}

test "what was sent before a field had its column doesn't help to widen it" {
  var schema = Schema.new(Policy { sightings: 2, quota: 5 })
  expect send(edit schema, `{"n":0.5}`, "b").reasons["n"] == :unfamiliar
  _ = send(edit schema, `{"n":1}`, "a")
  expect send(edit schema, `{"n":1}`, "a").changes["n"] == :add(:int32)

  // The 1 that "a" sent first was a sighting for float64 too.
  source = each("a", "b")
  expect send(edit schema, `{"n":0.5}`, source).reasons["n"] == :too_wide
  expect send(edit schema, `{"n":0.5}`, source).changes["n"] == :widen(:float64)
}

test "a value in a rejected record doesn't help to widen a column" {
  policy = Policy { sightings: 2, quota: 5, max_overflow: 0 }
  var schema = Schema.new(policy, declared(:int32, ["n", "m"]))
  expect send(edit schema, `{"n":0.5,"m":"one"}`) fails Rejected { overflow: 1, max_overflow: 0 }
  expect send(edit schema, `{"n":0.5}`).reasons["n"] == :too_wide
}

test "unfamiliar and too-wide fields don't push each other out of memory" {
  var schema = Schema.new(Policy { sightings: 2, quota: 5, memory: 1 }, declared(:int32, ["n"]))
  for text in [`{"new":1}`, `{"n":0.5}`] { _ = send(edit schema, text) }
  expect send(edit schema, `{"new":1}`).changes["new"] == :add(:int32)
  for i in 0..3 { _ = send(edit schema, "\{\"junk {i}\":1\}") }
  expect send(edit schema, `{"n":0.5}`).changes["n"] == :widen(:float64)
}

test "a flood of too-wide fields is forgotten, though not within one record" {
  names = ["a", "b", "c", "d", "e", "f"]
  var schema = Schema.new(Policy { sightings: 2, quota: 0, memory: 2 }, declared(:int32, names))
  for name in names { _ = send(edit schema, "\{\"{name}\":0.5\}") }
  expect names.map(name => schema.sightings("web", name, :float64)) == [0, 0, 0, 0, 1, 1]

  text = `{"a":0.5,"b":0.5,"c":0.5,"d":0.5}`
  _ = send(edit schema, text)
  expect send(edit schema, text).changes.keys() == ["a", "b", "c", "d"]
}

test "what no column holds goes to the overflow, with the reason" {
  var schema = Schema.new(usual, declared(:int32, ["n"]))
  text = `{"n":"seven","note":null,"extra":1}`
  accepted = send(edit schema, text)
  expect encode_record(accepted.row.overflow) == text and accepted.changes.is_empty()
  expect accepted.reasons.values() == [:conflict, :untyped, :unfamiliar]
}

test "a null isn't confused with a field that wasn't sent" {
  var schema = Schema.new(usual, declared(:int32, ["n"]))
  text = each(`{"n":null}`, `{}`)
  expect encode_record(send(edit schema, text).row.rebuild()) == text
}

test "a row is invalid if a cell has no column, is too wide, or is also in the overflow" {
  var row = Row {}
  row.cells["n"] = :int64(1)
  expect Schema.new(usual, declared(:int64, ["n"])).is_valid(row)
  expect not Schema.new(usual, declared(:int64, ["other"])).is_valid(row)
  expect not Schema.new(usual, declared(each(:int32, :float64, :text), ["n"])).is_valid(row)

  row.overflow["n"] = :null
  expect not Schema.new(usual, declared(:int64, ["n"])).is_valid(row)
}

test "a row is invalid if one of its opened names is also a field" {
  schema = Schema.new(usual, declared(:int32, ["a"]))
  cells: Map<Text, Cell> = Map.of_pairs([("a", :int32(3))])
  expect schema.is_valid(Row { cells, opened: ["b"] })
  expect not schema.is_valid(Row { cells, opened: ["b", "a"] })
  expect not schema.is_valid(Row { overflow: parse_record(`{"b":null}`), opened: ["b"] })
}

// Sends each value as the field n, and returns the change that each one caused.
fn changes_for(values: [Str]) -> List<Change?> {
  var schema = Schema.new(Policy { sightings: 3, quota: 10 })
  values.map(value => send(edit schema, "\{\"n\":{value}\}").changes.get("n"))
}

test "a field is admitted at its third sighting, with the narrowest type that holds all three" {
  expect changes_for(["1", "2", "3", "4"]) == [none, none, :add(:int32), none]
  expect changes_for(["1.5", "2", "3"]) == [none, none, :add(:float64)]
  expect changes_for(["1", "5000000000", "3"]) == [none, none, :add(:int64)]
  expect changes_for(["[]", `{"a":1}`, "[2]"]) == [none, none, :add(:json)]
}

test "a stray value or a null neither counts nor decides a column's type" {
  stray = each(`"n/a"`, "null")
  expect changes_for([stray, "1", "2", "3"]) == [none, none, none, :add(:int32)]
  expect changes_for(["1", "2", stray, "3"]) == [none, none, none, :add(:int32)]
}

test "sightings are counted for each source, and a column is shared by all" {
  var schema = Schema.new(Policy { sightings: 2, quota: 10 })
  for source in ["web", "app"] {
    expect send(edit schema, `{"n":1}`, source).changes.is_empty()
  }

  expect send(edit schema, `{"n":2}`, "app").changes["n"] == :add(:int32)
  expect send(edit schema, `{"n":3}`, "kiosk").row.cells["n"] == :int32(3)
}

test "a record with more fields than the policy's memory still gets them admitted" {
  var schema = Schema.new(Policy { sightings: 3, quota: 10, memory: 1 })
  text = `{"a":1,"b":2,"c":3,"d":4}`
  for _ in 0..2 { _ = send(edit schema, text) }
  expect send(edit schema, text).changes.keys() == ["a", "b", "c", "d"]
}

test "only a record's earliest new fields are sightings, as many as `memory` or the quota" {
  text = `{"n":null,"a":1,"b":1,"c":1}`
  names = ["a", "b", "c"]
  var schema = Schema.new(Policy { sightings: 3, quota: 1, memory: 2 })
  expect send(edit schema, text).reasons.values()
    == [:untyped, :unfamiliar, :unfamiliar, :unfamiliar]
  expect names.map(name => schema.sightings("web", name, :int32)) == [1, 1, 0]

  var roomy = Schema.new(Policy { ..schema.policy, quota: 3 })
  _ = send(edit roomy, text)
  expect names.map(name => roomy.sightings("web", name, :int32)) == [1, 1, 1]

  _ = send(edit roomy, text)
  expect send(edit roomy, text).changes.keys() == ["a", "b", "c"]
}

test "a field that's too late to be a sighting can still get its column, or a wider one" {
  var schema = Schema.new(Policy { sightings: 2, quota: 1, memory: 1 }, declared(:int32, ["n"]))
  _ = send(edit schema, `{"z":1}`)
  expect send(edit schema, `{"a":1,"b":1,"z":1,"n":0.5}`).changes.keys() == ["z"]
  expect ["a", "b", "n"].map(name => schema.sightings("web", name, :float64)) == [1, 0, 1]
}

test "a record's sightings go by its source's whole quota, and a new column takes none of them" {
  policy = Policy { sightings: 2, quota: 0, quotas: Map.of_pairs([("web", 2)]), memory: 1 }
  var schema = Schema.new(policy)
  _ = send(edit schema, `{"z":1}`)
  expect send(edit schema, `{"z":1,"a":1,"b":1,"c":1}`).changes.keys() == ["z"]
  expect ["a", "b", "c"].map(name => schema.sightings("web", name, :int32)) == [1, 1, 0]

  _ = send(edit schema, `{"d":1,"e":1,"f":1}`)
  expect ["d", "e", "f"].map(name => schema.sightings("web", name, :int32)) == [1, 1, 0]
}

test "one source's flood erases only its own sightings" {
  var schema = Schema.new(Policy { sightings: 2, quota: 10, memory: 5 })
  for source in ["web", "careless"] { _ = send(edit schema, `{"n":1}`, source) }
  for i in 0..10 { _ = send(edit schema, "\{\"junk {i}\":1\}", "careless") }
  expect schema.sightings("careless", "n", :int32) == 0
    and schema.sightings("web", "n", :int32) == 1
}

test "a schema remembers fewer than twice `memory` fields, beyond one record's worth" {
  memory = each(1, 5, 20)
  width = each(1, 3, 30)
  quota = each(0, 10)
  var schema = Schema.new(Policy { sightings: 2, quota, memory }), names = List<Text>()
  while names.size < 100 {
    fresh = List.filled_by(width, i => "junk {names.size + i}")
    _ = schema.accept("web", Map.of(fresh, name => (name, Value.bool(true))))
    names.extend(fresh)
    expect names.count(name => schema.sightings("web", name, :bool) > 0) <= 2 * (memory - 1) + width
  }
}

test "by default, a field outlasts 9,999 others, and may not outlast 10,000" {
  var schema = Schema.new(Policy { sightings: 2, quota: 10 })
  for i in 0..19_999 {
    _ = schema.accept("web", Map.of_pairs([("{i}", Value.bool(true))]))
  }

  expect schema.sightings("web", "9999", :bool) == 1

  _ = send(edit schema, `{"one more":true}`)
  expect schema.sightings("web", "9999", :bool) == 0
}

test "a new name may have max_name bytes, and a longer one counts toward max_overflow" {
  text = `{"abcd":1,"abcde":1,"éé":1,"ééa":1,"vwxyz":null}`
  var schema = Schema.new(Policy { sightings: 1, quota: 5, max_name: 4 })
  accepted = send(edit schema, text)
  expect accepted.changes == Map.of_pairs([("abcd", :add(:int32)), ("éé", :add(:int32))])
  expect accepted.reasons
    == Map.of_pairs([("abcde", :long_name), ("ééa", :long_name), ("vwxyz", :untyped)])

  var strict = Schema.new(Policy { ..schema.policy, max_overflow: 2 })
  expect send(edit strict, text) fails Rejected { overflow: 3, max_overflow: 2 }
}

test "a column that's passed in is used and widened, however long its name" {
  sightings = each(1, 2)
  var schema = Schema.new(Policy { sightings, quota: 5, max_name: 4 }, declared(:int32, ["abcde"]))
  for _ in 1..sightings {
    expect send(edit schema, `{"abcde":2.5}`).reasons["abcde"] == :too_wide
  }

  accepted = send(edit schema, `{"abcde":2.5}`)
  expect accepted.changes["abcde"] == :widen(:float64)
  expect accepted.row.cells["abcde"] == :float64(2.5)
}

test "by default a name may have 256 bytes, and a longer one is never a sighting" {
  var schema = Schema.new(Policy { sightings: 2, quota: 5 })
  longest = "n".repeat(256)
  too_long = "n".repeat(257)
  text = "\{\"{longest}\":1,\"{too_long}\":1\}"
  expect send(edit schema, text).reasons.values() == [:unfamiliar, :long_name]

  second = send(edit schema, text)
  expect second.changes[longest] == :add(:int32) and second.reasons[too_long] == :long_name
  expect ColumnType.all.all(each => schema.sightings("web", too_long, each) == 0)
}

test "long names don't push other fields out of memory" {
  var schema = Schema.new(Policy { sightings: 2, quota: 5, memory: 1, max_name: 4 })
  _ = send(edit schema, `{"n":1}`)
  for i in 0..3 { _ = send(edit schema, "\{\"junk {i}\":1\}") }
  expect send(edit schema, `{"n":1}`).changes["n"] == :add(:int32)
}

test "a record can use up a quota, and its other new fields go to the overflow" {
  var schema = Schema.new(Policy { sightings: 1, quota: 2 })
  accepted = send(edit schema, `{"a":1,"b":2,"c":3}`)
  expect accepted.changes.keys() == ["a", "b"] and accepted.reasons["c"] == :over_quota
  expect schema.quota_left("web") == 0 and schema.quota_left("app") == 2
}

test "a source with no quota can still use and widen the columns that others add" {
  var schema = Schema.new(Policy { sightings: 1, quota: 0, quotas: Map.of_pairs([("app", 1)]) })
  expect send(edit schema, `{"n":1}`).reasons["n"] == :over_quota
  expect send(edit schema, `{"n":1}`, "app").changes["n"] == :add(:int32)
  expect send(edit schema, `{"n":1.5}`).changes["n"] == :widen(:float64)
  expect schema.columns["n"] == Column { column_type: :float64, added_by: "app" }
}

test "a restart doesn't refill a quota, and can't set one below what's been used" {
  var schema = Schema.new(Policy { sightings: 1, quota: 2 })
  accepted = send(edit schema, `{"a":1,"b":2}`)
  restarted = Schema.new(schema.policy, schema.columns)
  expect restarted.quota_left("web") == 0 and restarted.is_valid(accepted.row)
  expect Schema.new(Policy { ..schema.policy, quota: 5 }, schema.columns).quota_left("web") == 3
  expect Schema.new(Policy { ..schema.policy, quota: 1 }, schema.columns) fails QuotaTooLow {
    source: "web",
  }
}

test "a record with too much overflow is rejected, and changes nothing" {
  var schema = Schema.new(Policy { sightings: 2, quota: 2, max_overflow: 2 })
  for text in [`{"n":1}`, `{"n":2,"m":1}`, `{"n":0.5}`] { _ = send(edit schema, text) }
  before = copy schema

  // It would have widened n, admitted m and counted a sighting of each of the others.
  expect send(edit schema, `{"n":1.5,"m":2,"a":1,"b":1,"c":1}`) fails Rejected {
    overflow: 3,
    max_overflow: 2,
  }

  expect schema.columns == before.columns and schema.quota_left("web") == 1
  expect schema.sightings("web", "m", :int32) == 1 and schema.sightings("web", "a", :int32) == 0
  expect schema.sightings("web", "n", :float64) == 1

  expect send(edit schema, `{"n":1.5,"m":2,"a":1,"b":1}`).changes.values()
    == [:widen(:float64), :add(:int32)]
}

test "new fields don't count toward max_overflow while there's quota for them" {
  text = `{"a":1,"b":1,"c":1,"d":1}`
  var schema = Schema.new(Policy { sightings: 3, quota: 4, max_overflow: 0 })
  for _ in 0..2 {
    expect send(edit schema, text).reasons.values() == [Reason.unfamiliar; 4]
  }

  expect send(edit schema, text).changes.values() == [Change.add(:int32); 4]

  var short = Schema.new(Policy { ..schema.policy, quota: 3 })
  for _ in 0..3 {
    expect send(edit short, text) fails Rejected { overflow: 1, max_overflow: 0 }
  }
}

test "a record's own new columns leave less quota for its unfamiliar fields" {
  var schema = Schema.new(Policy { sightings: 2, quota: 2, max_overflow: 0 })
  _ = send(edit schema, `{"a":1}`)
  expect send(edit schema, each(`{"a":1,"b":1,"c":1}`, `{"c":1,"b":1,"a":1}`)) fails Rejected {
    overflow: 1,
    max_overflow: 0,
  }

  accepted = send(edit schema, `{"a":1,"b":1}`)
  expect accepted.changes["a"] == :add(:int32) and accepted.reasons["b"] == :unfamiliar
}

test "spare quota doesn't excuse a conflict, or a null with a long name" {
  var schema = Schema.new(Policy { sightings: 2, quota: 10, max_overflow: 1, max_name: 3 })
  for _ in 0..2 { _ = send(edit schema, `{"n":1}`) }
  expect send(edit schema, `{"n":"one","note":null,"new":1}`) fails Rejected {
    overflow: 2,
    max_overflow: 1,
  }
}

test "an untyped field that has a column never counts toward max_overflow" {
  columns: Columns =
    Map.of_pairs([("t", Column { column_type: :float64 }), ("u", Column { column_type: :text })])

  var schema = Schema.new(Policy { sightings: 3, quota: 0, max_overflow: 0 }, columns)
  for text in [`{"t":null,"u":null}`, `{"t":0.10000000000000001}`] {
    accepted = send(edit schema, text)
    expect encode_record(accepted.row.overflow) == text
    expect accepted.reasons == Map.of(parse_record(text).keys(), name => (name, Reason.untyped))
  }

  for text in [`{"t":"x","u":null}`, `{"t":null,"v":null}`] {
    expect send(edit schema, text) fails Rejected { overflow: 1, max_overflow: 0 }
  }
}

test "an untyped field with no column shares the spare quota, if its name fits" {
  var schema = Schema.new(Policy { sightings: 3, quota: 2, max_overflow: 0, max_name: 4 })
  steady = `{"a":null,"b":1}`
  expect send(edit schema, steady).reasons.values() == [:untyped, :unfamiliar]
  expect ColumnType.all.all(each => schema.sightings("web", "a", each) == 0)

  for text in [`{"a":null,"b":1,"c":null}`, `{"vwxyz":null}`] {
    expect send(edit schema, text) fails Rejected { overflow: 1, max_overflow: 0 }
  }

  expect send(edit schema, steady).changes.is_empty()
  expect send(edit schema, steady).changes == Map.of_pairs([("b", :add(:int32))])
  expect send(edit schema, `{"a":null,"b":null,"c":null}`) fails Rejected {
    overflow: 1,
    max_overflow: 0,
  }
}

test "a rejected record never reaches the caller's table" {
  var schema = Schema.new(Policy { sightings: 1, quota: 1, max_overflow: 0 })
  var saved = List<Accepted>()

  // Saving it would have added a column for a.
  record = parse_record(`{"a":1,"b":2}`)
  expect schema.accept_with("web", record, each => saved.push(each)) fails Rejected { .. }
  expect saved.is_empty()
}

test "if the caller can't make a change, it's asked for again with the next record" {
  var schema = Schema.new(Policy { sightings: 1, quota: 1 })
  record = parse_record(`{"n":1}`)
  expect schema.accept_with("web", record, _ => fail NotSaved {}) fails NotSaved {}
  expect schema.columns.is_empty() and schema.quota_left("web") == 1

  var saved = List<Accepted>()
  accepted = schema.accept_with("web", record, each => saved.push(each))
  expect saved == [accepted] and accepted.changes["n"] == :add(:int32)
}

test "a deeply nested cell is loaded back as it was stored" {
  var schema = Schema.new(usual, declared(:json, ["n"]))
  value = "[".repeat(99) + each(`{"x":1,"x":2}`, `["\u00e9"]`) + "]".repeat(99)
  cell = send(edit schema, "\{\"n\":{value}\}").row.cells["n"]
  expect Value.parse(cell.value().json()) == cell.value()
}

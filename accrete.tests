fn with_column(name: Str, column_type: ColumnType) -> Schema {
  var columns = Columns()
  columns[name] = Column { column_type }
  Schema.new(Policy { sightings: 3, quota: 10 }, columns)
}

fn send(edit live: Schema, text: Str, source: Str = "web") -> Accepted {
  sent = parse_record(text)
  accepted = live.accept(source, sent)
  expect live.is_valid(accepted.row) and accepted.row.rebuild() == sent
  accepted
}

test "a value that fits its column needs no change" {
  var live = with_column("n", :int64)
  accepted = send(edit live, `{"n":7}`)
  expect accepted.row.cells["n"] == :int64(7)
  expect accepted.changes.is_empty() and accepted.row.overflow.is_empty()
}

test "a column widens once, and its earlier rows stay valid" {
  var live = with_column("n", :int32)
  first = send(edit live, `{"n":7}`)
  for _ in 0..2 {
    expect send(edit live, `{"n":7.5}`).reasons["n"] == :too_wide
  }

  expect send(edit live, `{"n":7.5}`).changes["n"] == :widen(:float64)
  expect send(edit live, `{"n":8.5}`).changes.is_empty()
  expect live.is_valid(first.row) and first.row.rebuild() == parse_record(`{"n":7}`)
}

fn with_int32_columns(policy: Policy, names: [Str]) -> Schema {
  Schema.new(policy, Map.of(names, name => (Text(name), Column { column_type: :int32 })))
}

test "a widening is earned by one source, for one type, and never counts toward max_overflow" {
  var live = with_int32_columns(Policy { sightings: 3, quota: 5, max_overflow: 0 }, ["id"])
  strays = [("other", "0.5"), ("app", "3000000000"), ("app", "3000000001"), ("app", "0.5")]
  for (source, id) in strays {
    stray = send(edit live, "\{\"id\":{id}\}", source)
    expect stray.reasons["id"] == :too_wide and stray.changes.is_empty()
  }

  expect live.sightings("app", "id", :int64) == 2 and live.sightings("app", "id", :float64) == 1

  accepted = send(edit live, `{"id":9007199254740993}`, "app")
  expect accepted.changes["id"] == :widen(:int64)
  expect accepted.row.cells["id"] == :int64(9007199254740993)

  expect live.examine("app", parse_record(`{"id":0.5}`)).reasons["id"] == :conflict
  expect send(edit live, `{"id":0.5}`, "app") fails Rejected { overflow: 1, max_overflow: 0 }
}

test "a widening needs no quota, and its sightings are lost on a restart" {
  var live = with_int32_columns(Policy { sightings: 2, quota: 0 }, ["price"])
  expect send(edit live, `{"price":2.5}`, "guest").reasons["price"] == :too_wide
  expect send(edit live, `{"price":7}`, "guest").row.cells["price"] == :int32(7)

  var restarted = Schema.new(live.policy, live.columns)
  expect send(edit live, `{"price":-0}`, "guest").changes["price"] == :widen(:float64)
  expect send(edit restarted, `{"price":-0}`, "guest").reasons["price"] == :too_wide
}

test "what was sent before a field had its column doesn't help to widen it" {
  var live = Schema.new(Policy { sightings: 2, quota: 5 })
  expect send(edit live, `{"n":0.5}`, "b").reasons["n"] == :unfamiliar
  _ = send(edit live, `{"n":1}`, "a")
  expect send(edit live, `{"n":1}`, "a").changes["n"] == :add(:int32)

  // The 1 that "a" sent first was a sighting for float64 too.
  source = each("a", "b")
  expect send(edit live, `{"n":0.5}`, source).reasons["n"] == :too_wide
  expect send(edit live, `{"n":0.5}`, source).changes["n"] == :widen(:float64)
}

test "a value in a rejected record doesn't help to widen a column" {
  var live = with_int32_columns(Policy { sightings: 2, quota: 5, max_overflow: 0 }, ["n", "m"])
  expect send(edit live, `{"n":0.5,"m":"one"}`) fails Rejected { overflow: 1, max_overflow: 0 }
  expect send(edit live, `{"n":0.5}`).reasons["n"] == :too_wide
}

test "unfamiliar and too-wide fields don't push each other out of memory" {
  var live = with_int32_columns(Policy { sightings: 2, quota: 5, memory: 1 }, ["n"])
  for text in [`{"new":1}`, `{"n":0.5}`] { _ = send(edit live, text) }
  expect send(edit live, `{"new":1}`).changes["new"] == :add(:int32)
  for i in 0..3 { _ = send(edit live, "\{\"junk {i}\":1\}") }
  expect send(edit live, `{"n":0.5}`).changes["n"] == :widen(:float64)
}

test "a flood of too-wide fields is forgotten, though not within one record" {
  names = ["a", "b", "c", "d", "e", "f"]
  var live = with_int32_columns(Policy { sightings: 2, quota: 0, memory: 2 }, names)
  for name in names { _ = send(edit live, "\{\"{name}\":0.5\}") }
  expect names.map(name => live.sightings("web", name, :float64)) == [0, 0, 0, 0, 1, 1]

  text = `{"a":0.5,"b":0.5,"c":0.5,"d":0.5}`
  _ = send(edit live, text)
  expect send(edit live, text).changes.keys() == ["a", "b", "c", "d"]
}

test "what no column holds goes to the overflow, with the reason" {
  var live = with_column("n", :int32)
  text = `{"n":"seven","note":null,"extra":1}`
  accepted = send(edit live, text)
  expect encode_record(accepted.row.overflow) == text and accepted.changes.is_empty()
  expect accepted.reasons.values() == [:conflict, :untyped, :unfamiliar]
}

test "a null isn't confused with a field that wasn't sent" {
  var live = with_column("n", :int32)
  text = each(`{"n":null}`, `{}`)
  expect encode_record(send(edit live, text).row.rebuild()) == text
}

test "a row is invalid if a cell has no column, is too wide, or is also in the overflow" {
  var row = Row {}
  row.cells["n"] = :int64(1)
  expect with_column("n", :int64).is_valid(row)
  expect not with_column("other", :int64).is_valid(row)
  expect not with_column("n", each(:int32, :float64, :text)).is_valid(row)

  row.overflow["n"] = :null
  expect not with_column("n", :int64).is_valid(row)
}

test "a row is invalid if one of its opened names is also a field" {
  live = with_column("a", :int32)
  cells: Map<Text, Cell> = Map.of_pairs([("a", :int32(3))])
  expect live.is_valid(Row { cells, opened: ["b"] })
  expect not live.is_valid(Row { cells, opened: ["b", "a"] })
  expect not live.is_valid(Row { overflow: parse_record(`{"b":null}`), opened: ["b"] })
}

// Sends each value as the field n, and returns the change that each one caused.
fn changes_for(values: [Str]) -> List<Change?> {
  var live = Schema.new(Policy { sightings: 3, quota: 10 })
  values.map(value => send(edit live, "\{\"n\":{value}\}").changes.get("n"))
}

test "a field is admitted at its third sighting, with the narrowest type that holds all three" {
  expect changes_for(["1", "2", "3", "4"]) == [none, none, :add(:int32), none]
  expect changes_for(["1.5", "2", "3"]) == [none, none, :add(:float64)]
  expect changes_for(["1", "5000000000", "3"]) == [none, none, :add(:int64)]
  expect changes_for(["[]", `{"a":1}`, "[2]"]) == [none, none, :add(:json)]
}

test "a stray value or a null neither counts nor decides a column's type" {
  stray = each(`"n/a"`, "null")
  expect changes_for([stray, "1", "2", "3"]) == [none, none, none, :add(:int32)]
  expect changes_for(["1", "2", stray, "3"]) == [none, none, none, :add(:int32)]
}

test "sightings are counted for each source, and a column is shared by all" {
  var live = Schema.new(Policy { sightings: 2, quota: 10 })
  for source in ["web", "app"] { expect send(edit live, `{"n":1}`, source).changes.is_empty() }
  expect send(edit live, `{"n":2}`, "app").changes["n"] == :add(:int32)
  expect send(edit live, `{"n":3}`, "kiosk").row.cells["n"] == :int32(3)
}

test "a record with more fields than the policy's memory still gets them admitted" {
  var live = Schema.new(Policy { sightings: 3, quota: 10, memory: 1 })
  text = `{"a":1,"b":2,"c":3,"d":4}`
  for _ in 0..2 { _ = send(edit live, text) }
  expect send(edit live, text).changes.keys() == ["a", "b", "c", "d"]
}

test "only a record's earliest new fields are sightings, as many as `memory` or the quota" {
  text = `{"n":null,"a":1,"b":1,"c":1}`
  names = ["a", "b", "c"]
  var live = Schema.new(Policy { sightings: 3, quota: 1, memory: 2 })
  expect send(edit live, text).reasons.values() == [:untyped, :unfamiliar, :unfamiliar, :unfamiliar]
  expect names.map(name => live.sightings("web", name, :int32)) == [1, 1, 0]

  var roomy = Schema.new(Policy { ..live.policy, quota: 3 })
  _ = send(edit roomy, text)
  expect names.map(name => roomy.sightings("web", name, :int32)) == [1, 1, 1]

  _ = send(edit roomy, text)
  expect send(edit roomy, text).changes.keys() == ["a", "b", "c"]
}

test "a field that's too late to be a sighting can still get its column, or a wider one" {
  var live = with_int32_columns(Policy { sightings: 2, quota: 1, memory: 1 }, ["n"])
  _ = send(edit live, `{"z":1}`)
  expect send(edit live, `{"a":1,"b":1,"z":1,"n":0.5}`).changes.keys() == ["z"]
  expect ["a", "b", "n"].map(name => live.sightings("web", name, :float64)) == [1, 0, 1]
}

test "a record's sightings go by its source's whole quota, and a new column takes none of them" {
  policy = Policy { sightings: 2, quota: 0, quotas: Map.of_pairs([("web", 2)]), memory: 1 }
  var live = Schema.new(policy)
  _ = send(edit live, `{"z":1}`)
  expect send(edit live, `{"z":1,"a":1,"b":1,"c":1}`).changes.keys() == ["z"]
  expect ["a", "b", "c"].map(name => live.sightings("web", name, :int32)) == [1, 1, 0]

  _ = send(edit live, `{"d":1,"e":1,"f":1}`)
  expect ["d", "e", "f"].map(name => live.sightings("web", name, :int32)) == [1, 1, 0]
}

test "one source's flood erases only its own sightings" {
  var live = Schema.new(Policy { sightings: 2, quota: 10, memory: 5 })
  for source in ["web", "careless"] { _ = send(edit live, `{"n":1}`, source) }
  for i in 0..10 { _ = send(edit live, "\{\"junk {i}\":1\}", "careless") }
  expect live.sightings("careless", "n", :int32) == 0 and live.sightings("web", "n", :int32) == 1
}

test "a schema remembers fewer than twice `memory` fields, beyond one record's worth" {
  memory = each(1, 5, 20)
  width = each(1, 3, 30)
  quota = each(0, 10)
  var live = Schema.new(Policy { sightings: 2, quota, memory }), names = List<Text>()
  while names.size < 100 {
    fresh = List.filled_by(width, i => "junk {names.size + i}")
    _ = live.accept("web", Map.of(fresh, name => (name, Value.bool(true))))
    names.extend(fresh)
    expect names.count(name => live.sightings("web", name, :bool) > 0) <= 2 * (memory - 1) + width
  }
}

test "by default, a field outlasts 9,999 others, and may not outlast 10,000" {
  var live = Schema.new(Policy { sightings: 2, quota: 10 })
  for i in 0..19_999 {
    _ = live.accept("web", Map.of_pairs([("{i}", Value.bool(true))]))
  }

  expect live.sightings("web", "9999", :bool) == 1

  _ = send(edit live, `{"one more":true}`)
  expect live.sightings("web", "9999", :bool) == 0
}

test "a new name may have max_name bytes, and a longer one counts toward max_overflow" {
  text = `{"abcd":1,"abcde":1,"éé":1,"ééa":1,"vwxyz":null}`
  var live = Schema.new(Policy { sightings: 1, quota: 5, max_name: 4 })
  accepted = send(edit live, text)
  expect accepted.changes == Map.of_pairs([("abcd", :add(:int32)), ("éé", :add(:int32))])
  expect accepted.reasons
    == Map.of_pairs([("abcde", :long_name), ("ééa", :long_name), ("vwxyz", :untyped)])

  var strict = Schema.new(Policy { ..live.policy, max_overflow: 2 })
  expect send(edit strict, text) fails Rejected { overflow: 3, max_overflow: 2 }
}

test "a column that's passed in is used and widened, however long its name" {
  sightings = each(1, 2)
  var live = with_int32_columns(Policy { sightings, quota: 5, max_name: 4 }, ["abcde"])
  for _ in 1..sightings {
    expect send(edit live, `{"abcde":2.5}`).reasons["abcde"] == :too_wide
  }

  accepted = send(edit live, `{"abcde":2.5}`)
  expect accepted.changes["abcde"] == :widen(:float64)
  expect accepted.row.cells["abcde"] == :float64(2.5)
}

test "by default a name may have 256 bytes, and a longer one is never a sighting" {
  var live = Schema.new(Policy { sightings: 2, quota: 5 })
  longest = "n".repeat(256)
  too_long = "n".repeat(257)
  text = "\{\"{longest}\":1,\"{too_long}\":1\}"
  expect send(edit live, text).reasons.values() == [:unfamiliar, :long_name]

  second = send(edit live, text)
  expect second.changes[longest] == :add(:int32) and second.reasons[too_long] == :long_name
  expect ColumnType.all.all(each => live.sightings("web", too_long, each) == 0)
}

test "long names don't push other fields out of memory" {
  var live = Schema.new(Policy { sightings: 2, quota: 5, memory: 1, max_name: 4 })
  _ = send(edit live, `{"n":1}`)
  for i in 0..3 { _ = send(edit live, "\{\"junk {i}\":1\}") }
  expect send(edit live, `{"n":1}`).changes["n"] == :add(:int32)
}

test "a record can use up a quota, and its other new fields go to the overflow" {
  var live = Schema.new(Policy { sightings: 1, quota: 2 })
  accepted = send(edit live, `{"a":1,"b":2,"c":3}`)
  expect accepted.changes.keys() == ["a", "b"] and accepted.reasons["c"] == :over_quota
  expect live.quota_left("web") == 0 and live.quota_left("app") == 2
}

test "a source with no quota can still use and widen the columns that others add" {
  var live = Schema.new(Policy { sightings: 1, quota: 0, quotas: Map.of_pairs([("app", 1)]) })
  expect send(edit live, `{"n":1}`).reasons["n"] == :over_quota
  expect send(edit live, `{"n":1}`, "app").changes["n"] == :add(:int32)
  expect send(edit live, `{"n":1.5}`).changes["n"] == :widen(:float64)
  expect live.columns["n"] == Column { column_type: :float64, added_by: "app" }
}

test "a restart doesn't refill a quota, and can't set one below what's been used" {
  var live = Schema.new(Policy { sightings: 1, quota: 2 })
  accepted = send(edit live, `{"a":1,"b":2}`)
  restarted = Schema.new(live.policy, live.columns)
  expect restarted.quota_left("web") == 0 and restarted.is_valid(accepted.row)
  expect Schema.new(Policy { ..live.policy, quota: 5 }, live.columns).quota_left("web") == 3
  expect Schema.new(Policy { ..live.policy, quota: 1 }, live.columns) fails QuotaTooLow {
    source: "web",
  }
}

test "a record with too much overflow is rejected, and changes nothing" {
  var live = Schema.new(Policy { sightings: 2, quota: 2, max_overflow: 2 })
  for text in [`{"n":1}`, `{"n":2,"m":1}`, `{"n":0.5}`] { _ = send(edit live, text) }
  before = copy live

  // It would have widened n, admitted m and counted a sighting of each of the others.
  expect send(edit live, `{"n":1.5,"m":2,"a":1,"b":1,"c":1}`) fails Rejected {
    overflow: 3,
    max_overflow: 2,
  }

  expect live.columns == before.columns and live.quota_left("web") == 1
  expect live.sightings("web", "m", :int32) == 1 and live.sightings("web", "a", :int32) == 0
  expect live.sightings("web", "n", :float64) == 1

  expect send(edit live, `{"n":1.5,"m":2,"a":1,"b":1}`).changes.values()
    == [:widen(:float64), :add(:int32)]
}

test "new fields don't count toward max_overflow while there's quota for them" {
  text = `{"a":1,"b":1,"c":1,"d":1}`
  var live = Schema.new(Policy { sightings: 3, quota: 4, max_overflow: 0 })
  for _ in 0..2 {
    expect send(edit live, text).reasons.values() == [Reason.unfamiliar; 4]
  }

  expect send(edit live, text).changes.values() == [Change.add(:int32); 4]

  var short = Schema.new(Policy { ..live.policy, quota: 3 })
  for _ in 0..3 {
    expect send(edit short, text) fails Rejected { overflow: 1, max_overflow: 0 }
  }
}

test "a record's own new columns leave less quota for its unfamiliar fields" {
  var live = Schema.new(Policy { sightings: 2, quota: 2, max_overflow: 0 })
  _ = send(edit live, `{"a":1}`)
  expect send(edit live, each(`{"a":1,"b":1,"c":1}`, `{"c":1,"b":1,"a":1}`)) fails Rejected {
    overflow: 1,
    max_overflow: 0,
  }

  accepted = send(edit live, `{"a":1,"b":1}`)
  expect accepted.changes["a"] == :add(:int32) and accepted.reasons["b"] == :unfamiliar
}

test "spare quota doesn't excuse a conflict, or a null with a long name" {
  var live = Schema.new(Policy { sightings: 2, quota: 10, max_overflow: 1, max_name: 3 })
  for _ in 0..2 { _ = send(edit live, `{"n":1}`) }
  expect send(edit live, `{"n":"one","note":null,"new":1}`) fails Rejected {
    overflow: 2,
    max_overflow: 1,
  }
}

test "an untyped field that has a column never counts toward max_overflow" {
  columns: Columns =
    Map.of_pairs([("t", Column { column_type: :float64 }), ("u", Column { column_type: :text })])

  var live = Schema.new(Policy { sightings: 3, quota: 0, max_overflow: 0 }, columns)
  for text in [`{"t":null,"u":null}`, `{"t":0.10000000000000001}`] {
    accepted = send(edit live, text)
    expect encode_record(accepted.row.overflow) == text
    expect accepted.reasons == Map.of(parse_record(text).keys(), name => (name, Reason.untyped))
  }

  for text in [`{"t":"x","u":null}`, `{"t":null,"v":null}`] {
    expect send(edit live, text) fails Rejected { overflow: 1, max_overflow: 0 }
  }
}

test "an untyped field with no column shares the spare quota, if its name fits" {
  var live = Schema.new(Policy { sightings: 3, quota: 2, max_overflow: 0, max_name: 4 })
  usual = `{"a":null,"b":1}`
  expect send(edit live, usual).reasons.values() == [:untyped, :unfamiliar]
  expect ColumnType.all.all(each => live.sightings("web", "a", each) == 0)

  for text in [`{"a":null,"b":1,"c":null}`, `{"vwxyz":null}`] {
    expect send(edit live, text) fails Rejected { overflow: 1, max_overflow: 0 }
  }

  expect send(edit live, usual).changes.is_empty()
  expect send(edit live, usual).changes == Map.of_pairs([("b", :add(:int32))])
  expect send(edit live, `{"a":null,"b":null,"c":null}`) fails Rejected {
    overflow: 1,
    max_overflow: 0,
  }
}

test "a rejected record never reaches the caller's table" {
  var live = Schema.new(Policy { sightings: 1, quota: 1, max_overflow: 0 })
  var saved = List<Accepted>()

  // Saving it would have added a column for a.
  record = parse_record(`{"a":1,"b":2}`)
  expect live.accept_with("web", record, each => saved.push(each)) fails Rejected { .. }
  expect saved.is_empty()
}

data TableLocked {}

test "if the caller can't make a change, it's asked for again with the next record" {
  var live = Schema.new(Policy { sightings: 1, quota: 1 })
  record = parse_record(`{"n":1}`)
  expect live.accept_with("web", record, _ => fail TableLocked {}) fails TableLocked {}
  expect live.columns.is_empty() and live.quota_left("web") == 1

  var saved = List<Accepted>()
  accepted = live.accept_with("web", record, each => saved.push(each))
  expect saved == [accepted] and accepted.changes["n"] == :add(:int32)
}

test "a deeply nested cell is loaded back as it was stored" {
  var live = with_column("n", :json)
  value = "[".repeat(99) + each(`{"x":1,"x":2}`, `["\u00e9"]`) + "]".repeat(99)
  cell = send(edit live, "\{\"n\":{value}\}").row.cells["n"]
  expect Value.parse(cell.value().json()) == cell.value()
}

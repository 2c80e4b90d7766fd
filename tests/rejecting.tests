// Which fields count toward `max_overflow`, and what becomes of a record with too many.

import accrete { Change, Column, ColumnType, Columns, Policy, Reason, Rejected, Schema }
import ./helpers { changes, eager, send }

test "a record with too much overflow is rejected, and changes nothing" {
  var schema = Schema.new(Policy { sightings: 2, quota: 2, max_overflow: 2 })
  for text in [`{"n":1}`, `{"n":2,"m":1}`, `{"n":0.5}`] { _ = send(edit schema, text) }
  before = copy schema

  // It would have widened n, admitted m and counted a sighting of each of the others.
  expect send(edit schema, `{"n":1.5,"m":2,"a":1,"b":1,"c":1}`) fails Rejected {
    overflow: 3,
    max_overflow: 2,
  }

  expect schema.columns == before.columns and schema.quota_left("web") == 1
  expect schema.sightings("web", "m", :int32) == 1 and schema.sightings("web", "a", :int32) == 0
  expect schema.sightings("web", "n", :float64) == 1

  expect send(edit schema, `{"n":1.5,"m":2,"a":1,"b":1}`).changes.values()
    == [:widen(:float64), :add(:int32)]
}

test "new fields don't count toward max_overflow while there's quota for them" {
  text = `{"a":1,"b":1,"c":1,"d":1}`
  var schema = Schema.new(Policy { sightings: 3, quota: 4, max_overflow: 0 })
  for _ in 0..2 {
    expect send(edit schema, text).reasons.values() == [Reason.unfamiliar; 4]
  }

  expect send(edit schema, text).changes.values() == [Change.add(:int32); 4]

  var short = Schema.new(Policy { ..schema.policy, quota: 3 })
  for _ in 0..3 {
    expect send(edit short, text) fails Rejected { overflow: 1, max_overflow: 0 }
  }
}

test "a record's own new columns leave less quota for its unfamiliar fields" {
  var schema = Schema.new(Policy { sightings: 2, quota: 2, max_overflow: 0 })
  _ = send(edit schema, `{"a":1}`)
  expect send(edit schema, each(`{"a":1,"b":1,"c":1}`, `{"c":1,"b":1,"a":1}`)) fails Rejected {
    overflow: 1,
    max_overflow: 0,
  }

  accepted = send(edit schema, `{"a":1,"b":1}`)
  expect accepted.changes["a"] == :add(:int32) and accepted.reasons["b"] == :unfamiliar
}

test "spare quota doesn't excuse a conflict, or a null with a long name" {
  var schema = Schema.new(Policy { sightings: 2, quota: 10, max_overflow: 1, max_name: 3 })
  for _ in 0..2 { _ = send(edit schema, `{"n":1}`) }
  expect send(edit schema, `{"n":"one","note":null,"new":1}`) fails Rejected {
    overflow: 2,
    max_overflow: 1,
  }
}

test "an untyped field that has a column never counts toward max_overflow" {
  columns: Columns =
    Map.of_pairs([("t", Column { column_type: :float64 }), ("u", Column { column_type: :text })])

  var schema = Schema.new(Policy { sightings: 3, quota: 0, max_overflow: 0 }, columns)
  for text in [`{"t":null,"u":null}`, `{"t":0.10000000000000001}`] {
    accepted = send(edit schema, text)
    expect accrete.encode_record(accepted.row.overflow) == text
    expect accepted.reasons
      == Map.of(accrete.parse_record(text).keys(), name => (name, Reason.untyped))
  }

  for text in [`{"t":"x","u":null}`, `{"t":null,"v":null}`] {
    expect send(edit schema, text) fails Rejected { overflow: 1, max_overflow: 0 }
  }
}

test "an untyped field with no column shares the spare quota, if its name fits" {
  var schema = Schema.new(Policy { sightings: 3, quota: 2, max_overflow: 0, max_name: 4 })
  steady = `{"a":null,"b":1}`
  expect send(edit schema, steady).reasons.values() == [:untyped, :unfamiliar]
  expect ColumnType.all.all(each => schema.sightings("web", "a", each) == 0)

  for text in [`{"a":null,"b":1,"c":null}`, `{"vwxyz":null}`] {
    expect send(edit schema, text) fails Rejected { overflow: 1, max_overflow: 0 }
  }

  expect send(edit schema, steady).changes.is_empty()
  expect send(edit schema, steady).changes == Map.of_pairs([("b", :add(:int32))])
  expect send(edit schema, `{"a":null,"b":null,"c":null}`) fails Rejected {
    overflow: 1,
    max_overflow: 0,
  }
}

test "a member's column excuses its null, but not its object's" {
  var schema = Schema.new(Policy { ..eager, quota: 1, max_overflow: 0, depth: 1 })
  expect changes(send(edit schema, `{"a":{"b":1}}`)) == "a.b as int32"
  for text in [`{"a":{"b":null}}`, `{"a.b":null}`] {
    expect send(edit schema, text).reasons == Map.of_pairs([("a.b", :untyped)])
  }

  for text in [`{"a":null}`, `{"a":{}}`] {
    expect send(edit schema, text) fails Rejected { overflow: 1, max_overflow: 0 }
  }
}

// How an int32 column comes to be widened.

import accrete { Policy, Rejected, Schema }
import ./helpers { declared, send, usual }

test "a column widens once, and its earlier rows stay valid" {
  var schema = Schema.new(usual, declared(:int32, ["n"]))
  first = send(edit schema, `{"n":7}`)
  for _ in 0..2 {
    expect send(edit schema, `{"n":7.5}`).reasons["n"] == :too_wide
  }

  expect send(edit schema, `{"n":7.5}`).changes["n"] == :widen(:float64)
  expect send(edit schema, `{"n":8.5}`).changes.is_empty()
  expect schema.is_valid(first.row) and first.row.rebuild() == accrete.parse_record(`{"n":7}`)
}

test "a widening is earned by one source, for one type, and never counts toward max_overflow" {
  policy = Policy { sightings: 3, quota: 5, max_overflow: 0 }
  var schema = Schema.new(policy, declared(:int32, ["id"]))
  strays = [("other", "0.5"), ("app", "3000000000"), ("app", "3000000001"), ("app", "0.5")]
  for (source, id) in strays {
    stray = send(edit schema, "\{\"id\":{id}\}", source)
    expect stray.reasons["id"] == :too_wide and stray.changes.is_empty()
  }

  expect schema.sightings("app", "id", :int64) == 2 and schema.sightings("app", "id", :float64) == 1

  accepted = send(edit schema, `{"id":9007199254740993}`, "app")
  expect accepted.changes["id"] == :widen(:int64)
  expect accepted.row.cells["id"] == :int64(9007199254740993)

  expect schema.examine("app", accrete.parse_record(`{"id":0.5}`)).reasons["id"] == :conflict
  expect send(edit schema, `{"id":0.5}`, "app") fails Rejected { overflow: 1, max_overflow: 0 }
}

test "a widening needs no quota, and its sightings are lost on a restart" {
  var schema = Schema.new(Policy { sightings: 2, quota: 0 }, declared(:int32, ["price"]))
  expect send(edit schema, `{"price":2.5}`, "guest").reasons["price"] == :too_wide
  expect send(edit schema, `{"price":7}`, "guest").row.cells["price"] == :int32(7)

  var restarted = Schema.new(schema.policy, schema.columns)
  expect send(edit schema, `{"price":-0}`, "guest").changes["price"] == :widen(:float64)
  expect send(edit restarted, `{"price":-0}`, "guest").reasons["price"] == :too_wide
}

test "what was sent before a field had its column doesn't help to widen it" {
  var schema = Schema.new(Policy { sightings: 2, quota: 5 })
  expect send(edit schema, `{"n":0.5}`, "b").reasons["n"] == :unfamiliar
  _ = send(edit schema, `{"n":1}`, "a")
  expect send(edit schema, `{"n":1}`, "a").changes["n"] == :add(:int32)

  // The 1 that "a" sent first was a sighting for float64 too.
  source = each("a", "b")
  expect send(edit schema, `{"n":0.5}`, source).reasons["n"] == :too_wide
  expect send(edit schema, `{"n":0.5}`, source).changes["n"] == :widen(:float64)
}

test "a value in a rejected record doesn't help to widen a column" {
  policy = Policy { sightings: 2, quota: 5, max_overflow: 0 }
  var schema = Schema.new(policy, declared(:int32, ["n", "m"]))
  expect send(edit schema, `{"n":0.5,"m":"one"}`) fails Rejected { overflow: 1, max_overflow: 0 }
  expect send(edit schema, `{"n":0.5}`).reasons["n"] == :too_wide
}

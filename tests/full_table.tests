// Tables that have no room for another column.

import accrete { Accepted, Policy, Reason, Rejected, Schema }
import ./helpers { NotSaved, changes, declared, eager, expect_rebuilt, send }

fn save_without_room(accepted: Accepted) {
  if accepted.changes.any((_, change) => change is :add(_)) { fail NotSaved {} }
}

test "a full table loses no events, and its columns still widen" {
  policy = Policy { sightings: 3, quota: 9, max_columns: 2, max_overflow: 0 }
  var schema = Schema.new(policy, declared(:int32, ["x", "y"]))
  text = `{"x":1,"z":1}`
  for sent in 0..1000 {
    accepted = schema.accept_with("web", accrete.parse_record(text), save_without_room)
    reason: Reason = if sent < 2 { :unfamiliar } else { :table_full }
    expect accepted.changes.is_empty() and accepted.reasons == Map.of_pairs([("z", reason)])
    expect_rebuilt(schema, accepted.row, text)
  }

  expect schema.quota_left("web") == 9 and schema.sightings("web", "z", :int32) == 1000

  for _ in 0..2 {
    expect send(edit schema, `{"x":0.5}`).reasons["x"] == :too_wide
  }

  expect send(edit schema, `{"x":0.5}`).changes["x"] == :widen(:float64)
}

test "the earliest fields get the last of a table's room, and a used-up quota is named first" {
  var schema = Schema.new(Policy { sightings: 1, quota: 2, max_columns: 3 })
  first = send(edit schema, `{"p":1,"q":1,"r":1}`, "a")
  expect first.changes.keys() == ["p", "q"] and first.reasons == Map.of_pairs([("r", :over_quota)])

  text = `{"s":1,"t":1,"u":1}`
  var strict = Schema.new(Policy { ..schema.policy, max_overflow: 0 }, schema.columns)
  expect send(edit strict, text, "b") fails Rejected { overflow: 1, max_overflow: 0 }
  expect strict.columns.keys() == ["p", "q"]

  second = send(edit schema, text, "b")
  expect second.changes.keys() == ["s"] and schema.quota_left("b") == 1
  expect second.reasons == Map.of_pairs([("t", :table_full), ("u", :table_full)])
  expect send(edit schema, `{"r":1}`, "a").reasons["r"] == :over_quota
}

test "a schema may start with more columns than max_columns, and then adds none" {
  text = `{"x":1,"y":2,"z":3}`
  policy = Policy { sightings: 1, quota: 9, max_columns: 1 }
  var schema = Schema.new(policy, declared(:int32, ["x", "y"]))
  accepted = send(edit schema, text)
  expect accepted.row.cells.keys() == ["x", "y"] and accepted.reasons["z"] == :table_full

  schema = Schema.new(Policy { ..policy, max_columns: 3 }, schema.columns)
  expect send(edit schema, text).changes == Map.of_pairs([("z", :add(:int32))])

  schema = Schema.new(Policy { ..policy, max_columns: 0 })
  expect send(edit schema, text).reasons.values() == [Reason.table_full; 3]
}

test "an opened object takes no room in a table" {
  var schema = Schema.new(Policy { ..eager, depth: 1, max_columns: 2 })
  accepted = send(edit schema, `{"p":{"x":1,"y":2,"z":3},"q":4}`)
  expect accepted.row.opened == ["p"] and changes(accepted) == "p.x as int32, p.y as int32"
  expect accepted.reasons == Map.of_pairs([("p.z", :table_full), ("q", :table_full)])
  expect schema.quota_left("web") == 7 and schema.sightings("web", "q", :int32) == 1
}

test "a failed save takes no room in a table, and forgetting a source frees none" {
  var schema = Schema.new(Policy { ..eager, max_columns: 1 })
  record = accrete.parse_record(`{"x":1}`)
  expect schema.accept_with("a", record, _ => fail NotSaved {}) fails NotSaved {}
  expect changes(send(edit schema, `{"y":1}`, "b")) == "y as int32"
  schema.forget_source("b")

  expect send(edit schema, `{"x":1}`, "a").reasons["x"] == :table_full
  expect schema.quota_left("a") == 9
}

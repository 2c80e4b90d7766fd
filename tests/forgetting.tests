// Sources that are forgotten, and what stays afterward.

import accrete { Accepted, Change, Column, Policy, Reason, Schema }
import json

const usual = Policy { sightings: 3, quota: 9 }

fn send(edit schema: Schema, source: Str, text: Str) -> Accepted {
  schema.accept(source, accrete.parse_record(text))
}

fn sightings_of_x(schema: Schema, sources: [Str]) -> List<Size> {
  sources.map(source => schema.sightings(source, "x", :int32))
}

test "a forgotten source's sightings start over, and another's still count" {
  var schema = Schema.new(usual)
  for source in ["a", "a", "b", "b"] { _ = send(edit schema, source, `{"x":1}`) }
  schema.forget_source("a")

  expect sightings_of_x(schema, ["a", "b"]) == [0, 2]
  expect send(edit schema, "a", `{"x":1}`).reasons["x"] == :unfamiliar
  expect send(edit schema, "b", `{"x":1}`).changes["x"] == :add(:int32)
}

test "its sightings toward a widening start over too" {
  var schema = Schema.new(usual, Map.of_pairs([("n", Column { column_type: :int32 })]))
  for _ in 0..2 { _ = send(edit schema, "a", `{"n":0.5}`) }
  schema.forget_source("a")

  for _ in 0..2 {
    expect send(edit schema, "a", `{"n":0.5}`).reasons["n"] == :too_wide
  }

  expect send(edit schema, "a", `{"n":0.5}`).changes["n"] == :widen(:float64)
}

test "its columns and rows stay, and others may use and widen the columns" {
  var schema = Schema.new(Policy { ..usual, sightings: 1, depth: 1 })
  text = `{"p":{"q":1},"r":"x"}`
  row = send(edit schema, "a", text).row
  schema.forget_source("a")

  expect schema.columns.map((name, column) => "{name} {column.column_type.name}")
    == ["p.q int32", "r text"]
  expect schema.is_valid(row)
  expect json.normalize(accrete.encode_record(row.rebuild())) == json.normalize(text)

  accepted = send(edit schema, "b", `{"p":{"q":2.5},"r":"y"}`)
  expect accepted.changes == Map.of_pairs([("p.q", :widen(:float64))])
  expect accepted.row.cells == Map.of_pairs([("p.q", :float64(2.5)), ("r", :text("y"))])
  expect schema.quota_left("b") == 9
}

test "only the source with that exact name is forgotten, if there is one" {
  var schema = Schema.new(usual)
  sources: List<Str> = ["web", "Web", "web.eu", ""]
  for source in sources + sources { _ = send(edit schema, source, `{"x":1}`) }

  for source in ["web", "web", "app"] { schema.forget_source(source) }
  expect sightings_of_x(schema, sources) == [0, 2, 2, 2]

  schema.forget_source("")
  expect sightings_of_x(schema, sources) == [0, 2, 2, 0]
}

test "sightings that had begun to age out of memory are forgotten too" {
  var schema = Schema.new(Policy { ..usual, memory: 2 })
  text = `{"x":1,"y":1,"z":1}`
  for _ in 0..2 { _ = send(edit schema, "a", text) }
  schema.forget_source("a")

  for _ in 0..2 {
    expect send(edit schema, "a", text).reasons.values() == [Reason.unfamiliar; 3]
  }

  expect send(edit schema, "a", text).changes.values() == [Change.add(:int32); 3]
}

test "a forgotten source keeps its entry in quotas" {
  var schema = Schema.new(Policy { ..usual, sightings: 2, quotas: Map.of_pairs([("a", 0)]) })
  for _ in 0..2 {
    expect send(edit schema, "a", `{"x":1}`).reasons["x"] == :unfamiliar
    expect send(edit schema, "a", `{"x":1}`).reasons["x"] == :over_quota
    schema.forget_source("a")
  }
}

test "forgetting a source doesn't refill its quota, so a restart takes the same columns" {
  var schema = Schema.new(Policy { sightings: 1, quota: 2 })
  _ = send(edit schema, "a", `{"x":1}`)
  schema.forget_source("a")
  expect schema.quota_left("a") == 1

  accepted = send(edit schema, "a", `{"y":1,"z":1}`)
  expect accepted.changes.keys() == ["y"] and accepted.reasons["z"] == :over_quota
  expect Schema.new(schema.policy, schema.columns).quota_left("a") == 0
}

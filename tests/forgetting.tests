// Sources that are forgotten, and what stays afterward.

import accrete { Change, Policy, Reason, Schema }
import ./helpers { declared, expect_rebuilt, send, usual }

fn sightings_of_x(schema: Schema, sources: [Str]) -> List<Size> {
  sources.map(source => schema.sightings(source, "x", :int32))
}

test "a forgotten source's sightings start over, and another's still count" {
  var schema = Schema.new(usual)
  for source in ["a", "a", "b", "b"] { _ = send(edit schema, `{"x":1}`, source) }
  schema.forget_source("a")

  expect sightings_of_x(schema, ["a", "b"]) == [0, 2]
  expect send(edit schema, `{"x":1}`, "a").reasons["x"] == :unfamiliar
  expect send(edit schema, `{"x":1}`, "b").changes["x"] == :add(:int32)
}

test "its sightings toward a widening start over too" {
  var schema = Schema.new(usual, declared(:int32, ["n"]))
  for _ in 0..2 { _ = send(edit schema, `{"n":0.5}`, "a") }
  schema.forget_source("a")

  for _ in 0..2 {
    expect send(edit schema, `{"n":0.5}`, "a").reasons["n"] == :too_wide
  }

  expect send(edit schema, `{"n":0.5}`, "a").changes["n"] == :widen(:float64)
}

test "its columns and rows stay, and others may use and widen the columns" {
  var schema = Schema.new(Policy { ..usual, sightings: 1, depth: 1 })
  text = `{"p":{"q":1},"r":"x"}`
  row = send(edit schema, text, "a").row
  schema.forget_source("a")

  expect schema.columns.map((name, column) => "{name} {column.column_type.name}")
    == ["p.q int32", "r text"]
  expect_rebuilt(schema, row, text)

  accepted = send(edit schema, `{"p":{"q":2.5},"r":"y"}`, "b")
  expect accepted.changes == Map.of_pairs([("p.q", :widen(:float64))])
  expect accepted.row.cells == Map.of_pairs([("p.q", :float64(2.5)), ("r", :text("y"))])
  expect schema.quota_left("b") == 9
}

test "only the source with that exact name is forgotten, if there is one" {
  var schema = Schema.new(usual)
  sources: List<Str> = ["web", "Web", "web.eu", ""]
  for source in sources + sources { _ = send(edit schema, `{"x":1}`, source) }

  for source in ["web", "web", "app"] { schema.forget_source(source) }
  expect sightings_of_x(schema, sources) == [0, 2, 2, 2]

  schema.forget_source("")
  expect sightings_of_x(schema, sources) == [0, 2, 2, 0]
}

test "sightings that had begun to age out of memory are forgotten too" {
  var schema = Schema.new(Policy { ..usual, memory: 2 })
  text = `{"x":1,"y":1,"z":1}`
  for _ in 0..2 { _ = send(edit schema, text, "a") }
  schema.forget_source("a")

  for _ in 0..2 {
    expect send(edit schema, text, "a").reasons.values() == [Reason.unfamiliar; 3]
  }

  expect send(edit schema, text, "a").changes.values() == [Change.add(:int32); 3]
}

test "a forgotten source keeps its entry in quotas" {
  var schema = Schema.new(Policy { ..usual, sightings: 2, quotas: Map.of_pairs([("a", 0)]) })
  for _ in 0..2 {
    expect send(edit schema, `{"x":1}`, "a").reasons["x"] == :unfamiliar
    expect send(edit schema, `{"x":1}`, "a").reasons["x"] == :over_quota
    schema.forget_source("a")
  }
}

test "forgetting a source doesn't refill its quota, so a restart takes the same columns" {
  var schema = Schema.new(Policy { sightings: 1, quota: 2 })
  _ = send(edit schema, `{"x":1}`, "a")
  schema.forget_source("a")
  expect schema.quota_left("a") == 1

  accepted = send(edit schema, `{"y":1,"z":1}`, "a")
  expect accepted.changes.keys() == ["y"] and accepted.reasons["z"] == :over_quota
  expect Schema.new(schema.policy, schema.columns).quota_left("a") == 0
}

// Which of a wide record's fields are sightings, and when sightings age out.

import accrete { ColumnType, Policy, Reason, Schema, Value }
import ./helpers { changes, declared, send }

test "a record with more fields than the policy's memory still gets them admitted" {
  var schema = Schema.new(Policy { sightings: 3, quota: 10, memory: 1 })
  text = `{"a":1,"b":2,"c":3,"d":4}`
  for _ in 0..2 { _ = send(edit schema, text) }
  expect send(edit schema, text).changes.keys() == ["a", "b", "c", "d"]
}

test "only a record's earliest new fields are sightings, as many as `memory` or the quota" {
  text = `{"n":null,"a":1,"b":1,"c":1}`
  names = ["a", "b", "c"]
  var schema = Schema.new(Policy { sightings: 3, quota: 1, memory: 2 })
  expect send(edit schema, text).reasons.values()
    == [:untyped, :unfamiliar, :unfamiliar, :unfamiliar]
  expect names.map(name => schema.sightings("web", name, :int32)) == [1, 1, 0]

  var roomy = Schema.new(Policy { ..schema.policy, quota: 3 })
  _ = send(edit roomy, text)
  expect names.map(name => roomy.sightings("web", name, :int32)) == [1, 1, 1]

  _ = send(edit roomy, text)
  expect send(edit roomy, text).changes.keys() == ["a", "b", "c"]
}

test "a field that's too late to be a sighting can still get its column, or a wider one" {
  var schema = Schema.new(Policy { sightings: 2, quota: 1, memory: 1 }, declared(:int32, ["n"]))
  _ = send(edit schema, `{"z":1}`)
  expect send(edit schema, `{"a":1,"b":1,"z":1,"n":0.5}`).changes.keys() == ["z"]
  expect ["a", "b", "n"].map(name => schema.sightings("web", name, :float64)) == [1, 0, 1]
}

test "a record's sightings go by its source's whole quota, and a new column takes none of them" {
  policy = Policy { sightings: 2, quota: 0, quotas: Map.of_pairs([("web", 2)]), memory: 1 }
  var schema = Schema.new(policy)
  _ = send(edit schema, `{"z":1}`)
  expect send(edit schema, `{"z":1,"a":1,"b":1,"c":1}`).changes.keys() == ["z"]
  expect ["a", "b", "c"].map(name => schema.sightings("web", name, :int32)) == [1, 1, 0]

  _ = send(edit schema, `{"d":1,"e":1,"f":1}`)
  expect ["d", "e", "f"].map(name => schema.sightings("web", name, :int32)) == [1, 1, 0]
}

test "one source's flood erases only its own sightings" {
  var schema = Schema.new(Policy { sightings: 2, quota: 10, memory: 5 })
  for source in ["web", "careless"] { _ = send(edit schema, `{"n":1}`, source) }
  for i in 0..10 { _ = send(edit schema, "\{\"junk {i}\":1\}", "careless") }
  expect schema.sightings("careless", "n", :int32) == 0
    and schema.sightings("web", "n", :int32) == 1
}

test "a schema remembers fewer than twice `memory` fields, beyond one record's worth" {
  memory = each(1, 5, 20)
  width = each(1, 3, 30)
  quota = each(0, 10)
  var schema = Schema.new(Policy { sightings: 2, quota, memory }), names = List<Text>()
  while names.size < 100 {
    fresh = List.filled_by(width, i => "junk {names.size + i}")
    _ = schema.accept("web", Map.of(fresh, name => (name, Value.bool(true))))
    names.extend(fresh)
    expect names.count(name => schema.sightings("web", name, :bool) > 0) <= 2 * (memory - 1) + width
  }
}

test "by default, a field outlasts 9,999 others, and may not outlast 10,000" {
  var schema = Schema.new(Policy { sightings: 2, quota: 10 })
  for i in 0..19_999 {
    _ = schema.accept("web", Map.of_pairs([("{i}", Value.bool(true))]))
  }

  expect schema.sightings("web", "9999", :bool) == 1

  _ = send(edit schema, `{"one more":true}`)
  expect schema.sightings("web", "9999", :bool) == 0
}

test "unfamiliar and too-wide fields don't push each other out of memory" {
  var schema = Schema.new(Policy { sightings: 2, quota: 5, memory: 1 }, declared(:int32, ["n"]))
  for text in [`{"new":1}`, `{"n":0.5}`] { _ = send(edit schema, text) }
  expect send(edit schema, `{"new":1}`).changes["new"] == :add(:int32)
  for i in 0..3 { _ = send(edit schema, "\{\"junk {i}\":1\}") }
  expect send(edit schema, `{"n":0.5}`).changes["n"] == :widen(:float64)
}

test "a flood of too-wide fields ages out, though not within one record" {
  names = ["a", "b", "c", "d", "e", "f"]
  var schema = Schema.new(Policy { sightings: 2, quota: 0, memory: 2 }, declared(:int32, names))
  for name in names { _ = send(edit schema, "\{\"{name}\":0.5\}") }
  expect names.map(name => schema.sightings("web", name, :float64)) == [0, 0, 0, 0, 1, 1]

  text = `{"a":0.5,"b":0.5,"c":0.5,"d":0.5}`
  _ = send(edit schema, text)
  expect send(edit schema, text).changes.keys() == ["a", "b", "c", "d"]
}

test "a field that always comes too late in its record has no sightings, until it comes early" {
  var schema = Schema.new(Policy { sightings: 2, quota: 1, memory: 2 })
  for text in [`{"a":1,"b":1,"z":1}`, `{"c":1,"d":1,"z":1}`, `{"e":1,"f":1,"z":1}`] {
    expect send(edit schema, text).reasons.values() == [Reason.unfamiliar; 3]
  }

  expect ColumnType.all.all(each => schema.sightings("web", "z", each) == 0)

  expect send(edit schema, `{"z":1,"g":1,"h":1}`).reasons.values() == [Reason.unfamiliar; 3]
  expect changes(send(edit schema, `{"i":1,"j":1,"z":1}`)) == "z as int32"
}

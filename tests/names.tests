// Which names can have columns.

import accrete { ColumnType, Policy, Rejected, Schema }
import ./helpers { changes, declared, eager, send }

test "a new name may have max_name bytes, and a longer one counts toward max_overflow" {
  text = `{"abcd":1,"abcde":1,"éé":1,"ééa":1,"vwxyz":null}`
  var schema = Schema.new(Policy { sightings: 1, quota: 5, max_name: 4 })
  accepted = send(edit schema, text)
  expect accepted.changes == Map.of_pairs([("abcd", :add(:int32)), ("éé", :add(:int32))])
  expect accepted.reasons
    == Map.of_pairs([("abcde", :long_name), ("ééa", :long_name), ("vwxyz", :untyped)])

  var strict = Schema.new(Policy { ..schema.policy, max_overflow: 2 })
  expect send(edit strict, text) fails Rejected { overflow: 3, max_overflow: 2 }
}

test "a column that's passed in is used and widened, however long its name" {
  sightings = each(1, 2)
  var schema = Schema.new(Policy { sightings, quota: 5, max_name: 4 }, declared(:int32, ["abcde"]))
  for _ in 1..sightings {
    expect send(edit schema, `{"abcde":2.5}`).reasons["abcde"] == :too_wide
  }

  accepted = send(edit schema, `{"abcde":2.5}`)
  expect accepted.changes["abcde"] == :widen(:float64)
  expect accepted.row.cells["abcde"] == :float64(2.5)
}

test "by default a name may have 256 bytes, and a longer one is never a sighting" {
  var schema = Schema.new(Policy { sightings: 2, quota: 5 })
  longest = "n".repeat(256)
  too_long = "n".repeat(257)
  text = "\{\"{longest}\":1,\"{too_long}\":1\}"
  expect send(edit schema, text).reasons.values() == [:unfamiliar, :long_name]

  second = send(edit schema, text)
  expect second.changes[longest] == :add(:int32) and second.reasons[too_long] == :long_name
  expect ColumnType.all.all(each => schema.sightings("web", too_long, each) == 0)
}

test "long names don't push other fields out of memory" {
  var schema = Schema.new(Policy { sightings: 2, quota: 5, memory: 1, max_name: 4 })
  _ = send(edit schema, `{"n":1}`)
  for i in 0..3 { _ = send(edit schema, "\{\"junk {i}\":1\}") }
  expect send(edit schema, `{"n":1}`).changes["n"] == :add(:int32)
}

test "a name or a text may hold a NUL, and names that differ in case are different" {
  var schema = Schema.new(eager)
  accepted = send(edit schema, `{"a\u0000b":"x\u0000","A":1,"a":2}`)
  expect changes(accepted) == "a\0b as text, A as int32, a as int32"
  expect schema.columns.keys() == ["a\0b", "A", "a"]
  expect accepted.row.cells["a\0b"] == :text("x\0")
}

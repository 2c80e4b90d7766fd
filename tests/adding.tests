// How a field earns its column, and which type that gets.

import accrete { Change, Policy, Schema }
import ./helpers { changes, send, usual }

// Sends each value as the field n, and returns the change that each one caused.
fn changes_for(values: [Str]) -> List<Change?> {
  var schema = Schema.new(Policy { sightings: 3, quota: 10 })
  values.map(value => send(edit schema, "\{\"n\":{value}\}").changes.get("n"))
}

test "a field is admitted at its third sighting, with the narrowest type that holds all three" {
  expect changes_for(["1", "2", "3", "4"]) == [none, none, :add(:int32), none]
  expect changes_for(["1.5", "2", "3"]) == [none, none, :add(:float64)]
  expect changes_for(["1", "5000000000", "3"]) == [none, none, :add(:int64)]
  expect changes_for(["[]", `{"a":1}`, "[2]"]) == [none, none, :add(:json)]
}

test "a stray value or a null neither counts nor decides a column's type" {
  stray = each(`"n/a"`, "null")
  expect changes_for([stray, "1", "2", "3"]) == [none, none, none, :add(:int32)]
  expect changes_for(["1", "2", stray, "3"]) == [none, none, none, :add(:int32)]
}

test "sightings are counted for each source, and a column is shared by all" {
  var schema = Schema.new(Policy { sightings: 2, quota: 10 })
  for source in ["web", "app"] {
    expect send(edit schema, `{"n":1}`, source).changes.is_empty()
  }

  expect send(edit schema, `{"n":2}`, "app").changes["n"] == :add(:int32)
  expect send(edit schema, `{"n":3}`, "kiosk").row.cells["n"] == :int32(3)
}

test "a column's type goes by its first values, and later ones may conflict for good" {
  var schema = Schema.new(usual)
  for text in [`{"id":0.5,"t":3000000000.0}`, `{"id":1,"t":3000000001.0}`] {
    expect changes(send(edit schema, text)) == ""
  }

  expect changes(send(edit schema, `{"id":2,"t":3000000002.0}`)) == "id as float64, t as int64"
  for _ in 0..4 {
    expect send(edit schema, `{"id":9007199254740993,"t":3000000002.5}`).reasons
      == Map.of_pairs([("id", :conflict), ("t", :conflict)])
  }
}

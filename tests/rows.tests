// What goes in a row, and when a row is valid.

import accrete { Cell, Row, Schema, Value }
import ./helpers { declared, send, usual }

test "a value that fits its column needs no change" {
  var schema = Schema.new(usual, declared(:int64, ["n"]))
  accepted = send(edit schema, `{"n":7}`)
  expect accepted.row.cells["n"] == :int64(7)
  expect accepted.changes.is_empty() and accepted.row.overflow.is_empty()
}

test "what no column holds goes to the overflow, with the reason" {
  var schema = Schema.new(usual, declared(:int32, ["n"]))
  text = `{"n":"seven","note":null,"extra":1}`
  accepted = send(edit schema, text)
  expect accrete.encode_record(accepted.row.overflow) == text and accepted.changes.is_empty()
  expect accepted.reasons.values() == [:conflict, :untyped, :unfamiliar]
}

test "a null isn't confused with a field that wasn't sent" {
  var schema = Schema.new(usual, declared(:int32, ["n"]))
  text = each(`{"n":null}`, `{}`)
  expect accrete.encode_record(send(edit schema, text).row.rebuild()) == text
}

test "a row is invalid if a cell has no column, is too wide, or is also in the overflow" {
  var row = Row {}
  row.cells["n"] = :int64(1)
  expect Schema.new(usual, declared(:int64, ["n"])).is_valid(row)
  expect not Schema.new(usual, declared(:int64, ["other"])).is_valid(row)
  expect not Schema.new(usual, declared(each(:int32, :float64, :text), ["n"])).is_valid(row)

  row.overflow["n"] = :null
  expect not Schema.new(usual, declared(:int64, ["n"])).is_valid(row)
}

test "a row is invalid if one of its opened names is also a field" {
  schema = Schema.new(usual, declared(:int32, ["a"]))
  cells: Map<Text, Cell> = Map.of_pairs([("a", :int32(3))])
  expect schema.is_valid(Row { cells, opened: ["b"] })
  expect not schema.is_valid(Row { cells, opened: ["b", "a"] })
  expect not schema.is_valid(Row { overflow: accrete.parse_record(`{"b":null}`), opened: ["b"] })
}

test "a deeply nested cell is loaded back as it was stored" {
  var schema = Schema.new(usual, declared(:json, ["n"]))
  value = "[".repeat(99) + each(`{"x":1,"x":2}`, `["\u00e9"]`) + "]".repeat(99)
  cell = send(edit schema, "\{\"n\":{value}\}").row.cells["n"]
  expect Value.parse(cell.value().json()) == cell.value()
}

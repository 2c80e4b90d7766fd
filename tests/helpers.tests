// What the tests in this folder share.

import accrete { Accepted, Column, ColumnType, Columns, Policy, Row, Schema }
import json
import ./saved_row { reloaded }

pub const usual = Policy { sightings: 3, quota: 9 }
pub const eager = Policy { sightings: 1, quota: 9 }

// What a `save` fails with.
pub data NotSaved {}

// Columns of one type, which no source added.
pub fn declared(column_type: ColumnType, names: [Str]) -> Columns {
  Map.of(names, name => (Text(name), Column { column_type }))
}

// Has the schema accept a record, and checks its row.
pub fn send(edit schema: Schema, text: Str, source: Str = "web") -> Accepted {
  accepted = schema.accept(source, accrete.parse_record(text))
  expect_rebuilt(schema, accepted.row, text)
  accepted
}

// The row is valid and rebuilds its record, both as it is and once it's been stored and loaded.
pub fn expect_rebuilt(schema: Schema, row: Row, text: Str) {
  for each in [row, reloaded(row)] {
    expect schema.is_valid(each)
    expect json.normalize(accrete.encode_record(each.rebuild())) == json.normalize(text)

    // Only an opened object may come back as different text.
    if each.opened.is_empty() { expect each.rebuild() == accrete.parse_record(text) }
  }
}

// The changes in order, as "a as int32" for a new column and "a to int64" for a wider one.
pub fn changes(accepted: Accepted) -> Text {
  accepted.changes
    .map((name, change) => match change {
      :add(column_type) => "{name} as {column_type.name}"
      :widen(column_type) => "{name} to {column_type.name}"
    })
    .join(", ")
}

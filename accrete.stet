// A schema that grows safely as unfamiliar records arrive. Make a Schema from a Policy, and pass
// each record to its `accept` or `accept_with`, which say what to change and what to store.

pub module

import json
import ./src/cell
import ./src/column
import ./src/memory
import ./src/number
import ./src/policy
import ./src/record as records
import ./src/row
import ./src/schema
import ./src/sightings

pub type Record = records.Record
pub type Value = records.Value
pub type Nested = records.Nested
pub type Number = number.Number
pub type Finite = number.Finite
pub type ColumnType = cell.ColumnType
pub type Cell = cell.Cell
pub type Row = row.Row
pub type Column = column.Column
pub type Columns = column.Columns
pub type Change = column.Change
pub type Policy = policy.Policy
pub type Positive = policy.Positive
pub type Depth = policy.Depth
pub type Schema = schema.Schema
pub type Accepted = schema.Accepted
pub type Reason = schema.Reason
pub type Rejected = schema.Rejected
pub type QuotaTooLow = schema.QuotaTooLow

// Only claims use these.
pub type Goal = sightings.Goal
pub type Memory = memory.Memory

// Reads a JSON object as a record. No number is rounded. Fails on half a surrogate pair, or on a
// name that's repeated in the record or in a value's first 99 levels.
pub fn parse_record(text: [u8]) -> Record fails json.Error { records.parse_record(text) }

// Writes a record, or a row's overflow, as a JSON object that `parse_record` reads back.
pub fn encode_record(record: Record) -> Text { records.encode_record(record) }

// Reads a row's `opened`. Fails on anything but a JSON list of strings of valid Unicode.
pub fn parse_opened(text: [u8]) -> List<Text> fails json.Error { records.parse_opened(text) }

// Writes a row's `opened` as a JSON list of strings that `parse_opened` reads back.
pub fn encode_opened(opened: [Text]) -> Text { records.encode_opened(opened) }

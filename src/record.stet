// Records as they arrive, and their JSON.

import json
import ./number { Number }

must only panic explicitly

// A record's fields, by name. Where there isn't quota, room or memory for them all, the earliest
// come first.
pub type Record = Map<Text, Value>

pub type Value = null | bool(Bool) | number(Number) | text(Text) | nested(Nested)

// A list or an object, kept whole as JSON text.
pub type Nested { pub readonly text: Text }

pub Nested is Equal

// How many levels of a value are parsed. Deeper ones are kept as they were written, and aren't
// checked for repeated names. It's counted from the value, and not from the record around it, so
// that a cell which is loaded by itself reads just as it did when it arrived.
const value_depth = 99

// Reads a JSON object as a record.
pub fn parse_record(text: [u8]) -> Record fails json.Error {
  document = parse_exactly(text, value_depth + 1)
  var record = Record()
  for member in document.root().entries() { record[member.name] = value_of(member.value) }
  record
}

// Reads any JSON value. This is how to make a nested one.
pub fn Value.parse(text: [u8]) -> Value fails json.Error {
  value_of(parse_exactly(text, value_depth).root())
}

// Writes a record, or a row's overflow, as a JSON object that `parse_record` reads back.
pub fn encode_record(record: Record) -> Text {
  members = record.map((name, value) => "{json.quote(name)}:{value.json()}")
  "\{{members.join(",")}\}"
}

// Returns none unless this is an object, and each member's value can be read by itself. That reads
// one level deeper than the object was read, and may find a repeated name there.
internal fn Value.members(self) -> Record? {
  :nested(nested) = self else return none
  if not nested.text.starts_with("\{") { return none }
  parse_record(nested.text) catch _ { return none }
}

// Whether this is an object that isn't empty, even if its members can't be read. An empty one is
// always just `{}`, however it was sent, since `value_of` writes what it parsed with no spaces.
internal fn Value.has_members(self) -> Bool {
  self is :nested(nested) and nested.text.starts_with("\{") and nested.text != `{}`
}

internal fn Value.object(members: Record) -> Value {
  :nested(Nested { text: encode_record(members) })
}

// Reads a row's `opened`, which is a JSON list of strings.
pub fn parse_opened(text: [u8]) -> List<Text> fails json.Error {
  parse_exactly(text, 1).root().items().map(item => item.text())
}

pub fn encode_opened(opened: [Text]) -> Text {
  "[{opened.map(name => json.quote(name)).join(",")}]"
}

pub fn Value.json(self) -> Text {
  match self {
    :null => "null"
    :bool(flag) => "{flag}"
    :number(number) => number.text()
    :text(text) => json.quote(text)
    :nested(nested) => nested.text
  }
}

// The parser would silently turn half a surrogate pair into U+FFFD, and then the record that was
// sent couldn't be rebuilt.
fn parse_exactly(text: [u8], max_depth: Int) -> json.Doc {
  document = json.parse_with(text, json.Options { max_depth, keep_deeper_raw: true })
  if json.has_lone_surrogate(text) { fail document.root().error("has half a surrogate pair") }
  document
}

fn value_of(node: json.Node) -> Value {
  match node.value() {
    :null => :null
    :bool(flag) => :bool(flag)
    :number(digits) => :number(Number.parse(digits) else panic("the parser checked this number"))
    :text(text) => :text(text)
    :list(_) | :object(_) => :nested(Nested { text: node.json() })
    :missing | :raw => panic("a document's root and its members are always parsed")
  }
}

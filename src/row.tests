import ./record { encode_record, parse_record }

fn loaded(overflow: Str, opened: List<Text>) -> Row {
  Row { overflow: parse_record(overflow), opened }
}

fn rebuilt(overflow: Str, opened: List<Text>) -> Text {
  encode_record(loaded(overflow, opened).rebuild())
}

test "the opened names decide a field's nesting" {
  fields = `{"a.b.c":1}`
  expect rebuilt(fields, []) == fields
  expect rebuilt(fields, ["a"]) == `{"a":{"b.c":1}}`
  expect rebuilt(fields, ["a.b"]) == `{"a.b":{"c":1}}`
  expect rebuilt(fields, ["a", "a.b"]) == `{"a":{"b":{"c":1}}}`
}

test "a name may be empty, or only begin like an opened one" {
  expect rebuilt(`{"..":1}`, [""]) == `{"":{".":1}}`
  expect rebuilt(`{"..":1}`, ["."]) == `{".":{"":1}}`
  expect rebuilt(`{"..":1}`, ["", "."]) == `{"":{"":{"":1}}}`
  expect rebuilt(`{"éb.c":1,"é.é":2}`, ["é"]) == `{"éb.c":1,"é":{"é":2}}`
}

test "a row gives a member or an opened object by its full name" {
  var row = loaded(`{"a.b.c":null,"a.kept":{"x":1},"ab":2}`, ["a", "a.b"])
  row.cells["a.b.d"] = :int32(7)
  expect row.get("a.b.c") == :null and row.get("a.b.d")?.json() == "7"
  expect row.get("a.b")?.json() == `{"c":null,"d":7}`
  expect row.get("a")?.json() == `{"kept":{"x":1},"b":{"c":null,"d":7}}`
  expect row.get(each("a.", "b", "a.kept.x")) is none
}

test "opened names may be out of order, repeated, empty of members, or also fields" {
  expect rebuilt(`{"a.b.c":1}`, ["a.b", "a", "a.b"]) == `{"a":{"b":{"c":1}}}`
  expect rebuilt(`{}`, ["a", "a.b"]) == `{"a":{"b":{}}}`
  expect rebuilt(`{"a":1,"a.b":2}`, ["a"]) == `{"a":1,"a.b":2}`
  expect loaded(`{"a":1,"a.b":2}`, ["a"]).get("a")?.json() == "1"
}

table Letter | text: Str {
  dot        | "."
  plain      | "a"
  wide       | "é"
}

fn spell(letters: [Letter]) -> Text { letters.first_items(4).map(each => each.text).join("") }

test "any row is rebuilt as readable JSON, with each of its values once" (
  cells: List<List<Letter>>,
  overflow: List<List<Letter>>,
  opened: List<List<Letter>>,
) {
  row = Row {
    cells: Map.of(cells, name => (spell(name), Cell.bool(true))),
    overflow: Map.of(overflow, name => (spell(name), Value.bool(true))),
    opened: opened.map(name => spell(name)),
  }

  text = encode_record(row.rebuild())
  expect parse_record(text) == row.rebuild()
  expect text.count("true") == Set.of(row.cells.keys() + row.overflow.keys()).size
  expect row.rebuild().all((name, value) => row.get(name) == value)
  expect row.opened.all(name => row.get(name) is some(value) and text.contains(value.json()))
}

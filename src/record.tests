test "each kind of value is read and written" {
  text = `{"a":null,"b":true,"c":1.5,"d":"é\n","e":[1.0,{"x":2}],"":18446744073709551615}`
  record = parse_record(text)
  expect record["a"] == :null and record["b"] == :bool(true)
  expect record["c"] == :number(Number.from_float(1.5)) and record["d"] == :text("é\n")
  expect record["e"] == :nested(Nested { text: `[1.0,{"x":2}]` })
  expect encode_record(record) == text
}

test "digits in quotes stay text" {
  expect Value.parse(`"9007199254740993"`) == :text("9007199254740993")
}

test "what isn't a JSON object is refused" {
  expect parse_record(each("", "[]", "1", "null", `{"a":`)) fails json.Error { .. }
}

test "JSON that can't be read without loss is refused" {
  expect parse_record(each(`{"a":1,"a":2}`, `{"a":"\ud83d"}`, `{"\ud83d":1}`)) fails json.Error {
    ..,
  }

  expect Value.parse(`"\ud83d\ude00"`) == :text("😀")
}

test "so is JSON with such a fault in a nested value, or that isn't UTF-8" {
  expect parse_record(each(`{"a":{"x":1,"\u0078":2}}`, `{"a":["\ud83d"]}`)) fails json.Error { .. }
  expect parse_record(concat([`{"a":"`, [0xff], `"}`])) fails json.Error { .. }
}

test "a nested value's numbers aren't rounded" {
  text = `{"a":[1e400,-0,0.10000000000000001,{"id":18446744073709551615}]}`
  expect encode_record(parse_record(text)) == text
}

test "a deeply nested value is kept whole" {
  text = `{"a":` + "[".repeat(50_000) + "]".repeat(50_000) + `}`
  expect encode_record(parse_record(text)) == text
}

test "any JSON object survives being read and written" (members: List<(Text, json.Sample)>) {
  text = json.Sample.object(members).tree().json()
  record = parse_record(text)
  expect json.normalize(encode_record(record)) == json.normalize(text)
  expect parse_record(encode_record(record)) == record
}

// Spellings that a reader might refuse or rewrite, which json.Sample never has.
table Odd      | text: Str {
  plain        | `"x"`
  escaped      | `"\u0078"`
  slash        | `"\/"`
  pair         | `"\ud83d\ude00"`
  half_of_pair | `"\ud83d"`
}

type Depth = Int where 0 <= it <= 20_000

fn nested_in(open: Str, close: Str, depth: Int, inner: Str) -> Text {
  open.repeat(depth) + inner + close.repeat(depth)
}

// A field arrives inside a record, but a json cell is stored and loaded by itself.
test "a value reads the same alone as in a record, and reads back, at any depth" (
  members: List<(Odd, Odd)>,
  far: Depth,
) {
  inner =
    "\{{members.first_items(3).map(((name, value)) => "{name.text} : {value.text}").join(", ")}\}"
  for depth in List.filled_by(150, i => i) + [far] {
    for text in [nested_in("[", "]", depth, inner), nested_in(`{"k":`, "}", depth, inner)] {
      alone: Value? = Value.parse(text) catch _ { none }
      record: Record? = parse_record("\{\"a\":{text}\}") catch _ { none }
      expect alone == record?.get("a")
      if record is some(sent) {
        expect Value.parse(sent["a"].json()) == sent["a"]
        expect parse_record(encode_record(sent)) == sent
      }
    }
  }
}

test "a repeated name is refused in a value's first 99 levels, and kept below them" {
  twice = `{"x":1,"x":2}`
  expect Value.parse(nested_in("[", "]", 98, twice)) fails json.Error { cause: :duplicate_name, .. }

  deeper = nested_in("[", "]", 99, twice)
  expect Value.parse(deeper).json() == deeper
}

test "a list of names is written as JSON" {
  expect encode_opened([]) == "[]"
  expect encode_opened(["a", "", "é\"\n"]) == `["a","","é\"\n"]`
  expect parse_opened(` [ "\u0061", "a" ] `) == ["a", "a"]
}

test "any list of names is read back" (names: List<Text>) {
  expect parse_opened(encode_opened(names)) == names
}

test "what isn't a list of strings is refused" {
  for text in ["", "null", "\{\}", `"a"`, `["a"`, `["a",]`, `["a"] []`] {
    expect parse_opened(text) fails json.Error { .. }
  }

  for item in ["1", "null", "true", `["a"]`, `{"a":"b"}`, `"\ud83d"`] {
    expect parse_opened("[\"a\",{item}]") fails json.Error { .. }
  }

  expect parse_opened(concat([`["`, [0xff], `"]`])) fails json.Error { .. }
}

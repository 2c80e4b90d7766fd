fn with_column(name: Str, column_type: ColumnType) -> Schema {
  var columns = Columns()
  columns[name] = Column { column_type }
  Schema.new(columns)
}

fn send(edit live: Schema, text: Str) -> Accepted { live.accept(parse_record(text)) }

test "a value that fits its column needs no change" {
  var live = with_column("n", :int64)
  accepted = send(edit live, `{"n":7}`)
  expect accepted.row.cells["n"] == :int64(7)
  expect accepted.changes.is_empty() and accepted.row.overflow.is_empty()
}

test "a column widens once, and its earlier rows stay valid" {
  var live = with_column("n", :int32)
  first = send(edit live, `{"n":7}`)
  expect send(edit live, `{"n":7.5}`).changes["n"] == :widen(:float64)
  expect send(edit live, `{"n":8.5}`).changes.is_empty()
  expect live.is_valid(first.row) and first.row.rebuild() == parse_record(`{"n":7}`)
}

test "what no column holds goes to the overflow, with the reason" {
  var live = with_column("n", :int32)
  text = `{"n":"seven","note":null,"extra":1}`
  accepted = send(edit live, text)
  expect encode_record(accepted.row.overflow) == text and accepted.changes.is_empty()
  expect accepted.reasons.values() == [:conflict, :untyped, :unfamiliar]
}

test "a null isn't confused with a field that wasn't sent" {
  var live = with_column("n", :int32)
  text = each(`{"n":null}`, `{}`)
  expect encode_record(send(edit live, text).row.rebuild()) == text
}

test "a row is invalid if a cell has no column, is too wide, or is also in the overflow" {
  var row = Row {}
  row.cells["n"] = :int64(1)
  expect with_column("n", :int64).is_valid(row)
  expect not with_column("other", :int64).is_valid(row)
  expect not with_column("n", each(:int32, :float64, :text)).is_valid(row)

  row.overflow["n"] = :null
  expect not with_column("n", :int64).is_valid(row)
}

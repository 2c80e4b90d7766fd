fn stored(column: ColumnType, text: Str) -> Cell? { column.cell_or_wider(Value.parse(text)) }

test "an int32 column widens only when it has to" {
  expect stored(:int32, "2147483647") == :int32(2147483647)
  expect stored(:int32, "-2147483648") == :int32(-2147483648)
  expect stored(:int32, "2.0") == :int32(2)
  expect stored(:int32, "2147483648") == :int64(2147483648)
  expect stored(:int32, "2.5") == :float64(2.5)
}

test "int64 and float64 columns take only what they hold exactly" {
  expect stored(:int64, "2.5") is none
  expect stored(:float64, "9007199254740992") == :float64(9007199254740992.0)
  expect stored(:float64, "9007199254740993") is none
}

test "no value is turned into another kind" {
  expect stored(:text, each("1", "true", "[]")) is none
  expect stored(:int32, each(`"1"`, "true", "[1]")) is none
  expect stored(:bool, each(`"true"`, "1")) is none
  expect stored(:json, each(`"[]"`, "1")) is none
}

test "no column holds a null, or a number that it would round" {
  expect stored(each(ColumnType.all), each("null", "18446744073709551615", "1e999")) is none
}

test "any cell has the same value in each type that it fits in" (cell: Cell) {
  for wider in ColumnType.all {
    if cell.column_type().fits_in(wider) {
      expect wider.cell_for(cell.value())?.value() == cell.value()
    }
  }
}

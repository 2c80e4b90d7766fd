import ./record { Value }

const just_bool = types_where(each => each == :bool)

test "a value counts for each type that holds it" {
  var seen = Memory.new()
  for text in ["1", "1.5", "5000000000", `"one"`] {
    seen.note("n", types_where(each => each.holds(Value.parse(text))))
  }

  expect ColumnType.all.map(column_type => seen.count("n", column_type)) == [0, 1, 2, 3, 1, 0]
  expect seen.count("other", :int32) == 0
}

test "a flood of names takes bounded memory, and a steady field keeps its count" {
  memory = 20
  width = each(1, 7, 100)
  var seen = Memory.new()
  for round in 0..200 {
    seen.note("steady", just_bool)
    for i in 0..width { seen.note("junk {round} {i}", just_bool) }
    seen.age_out(memory)
    expect seen.recent.size + seen.older.size < 2 * memory + width + 1
  }

  expect seen.count("steady", :bool) == 200 and seen.count("junk 0 0", :bool) == 0
}

test "a field is remembered until `memory` others have been seen since" {
  memory = 5
  earlier = each(0..12)
  var seen = Memory.new()
  for i in 0..earlier + memory {
    seen.note("field {i}", just_bool)
    seen.age_out(memory)
  }

  expect seen.count("field {earlier}", :bool) == 1
}

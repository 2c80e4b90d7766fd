// The types that a column can have, the values that each holds, and which widens to which.

import ./number { Finite, Number }
import ./record { Nested, Value }

must only panic explicitly

// Where several types would do, the earliest is chosen.
pub type ColumnType = bool | int32 | int64 | float64 | text | json

// A value in the form that its column stores it.
pub type Cell = bool(Bool) | int32(i32) | int64(Int) | float64(Finite) | text(Text) | json(Nested)

// Whether a column can change to the other type. An int64 doesn't widen to a float64, which would
// round large ids. Nothing widens to text, where 1 could no longer be told from "1".
pub fn ColumnType.widens_to(self, other: ColumnType) -> Bool {
  claim if result {
    every value: Value {
      if @holds(value) { other.holds(value) }
    }
  }

  self == :int32 and other is :int64 | :float64
}

pub fn ColumnType.fits_in(self, other: ColumnType) -> Bool {
  claim if result {
    every value: Value {
      if @holds(value) { other.holds(value) }
    }
  }

  self == other or @widens_to(other)
}

pub fn ColumnType.holds(self, value: Value) -> Bool { @cell_for(value) is not none }

// Converts a value to this type, unless that would change it. No type holds a null, because in a
// table it would look the same as a field that wasn't sent.
pub fn ColumnType.cell_for(self, value: Value) -> Cell? {
  claim if result is some(cell) {
    cell.column_type() == self and identical(cell.value(), value)
  }

  match value {
    :bool(flag) if self == :bool => :bool(flag)
    :number(number) if self == :int32 => :int32(try i32.of(try number.to_int()))
    :number(number) if self == :int64 => :int64(try number.to_int())
    :number(number) if self == :float64 => :float64(try number.to_float())
    :text(text) if self == :text => :text(text)
    :nested(nested) if self == :json => :json(nested)
    else => none
  }
}

// Converts a value to this type if it can, or else to a type that this one widens to.
internal fn ColumnType.cell_or_wider(self, value: Value) -> Cell? {
  claim (result is none) == every other: ColumnType { not (@fits_in(other) and other.holds(value)) }
  claim if result is some(cell) {
    @fits_in(cell.column_type()) and identical(cell.value(), value)
  }

  claim if @holds(value) { result?.column_type() == self }
  claim every other: ColumnType {
    if result is some(cell) and @fits_in(other) and other.holds(value) {
      Int(cell.column_type()) <= Int(other)
    }
  }

  narrowest = try ColumnType.all.first_where(other => @fits_in(other) and other.holds(value))
  narrowest.cell_for(value)
}

internal fn has_type(value: Value) -> Bool {
  claim result == any each: ColumnType { each.holds(value) }

  ColumnType.all.any(column_type => column_type.holds(value))
}

pub fn Cell.column_type(self) -> ColumnType {
  match self {
    :bool(_) => :bool
    :int32(_) => :int32
    :int64(_) => :int64
    :float64(_) => :float64
    :text(_) => :text
    :json(_) => :json
  }
}

pub fn Cell.value(self) -> Value {
  match self {
    :bool(flag) => :bool(flag)
    :int32(n) => :number(Number.from_int(n))
    :int64(n) => :number(Number.from_int(n))
    :float64(x) => :number(Number.from_float(x))
    :text(text) => :text(text)
    :json(nested) => :nested(nested)
  }
}

// When a database widens a column, it casts the cells that are already there. They keep their
// values.
pub proof fn casting_keeps_the_value(n: i32) {
  claim identical(Cell.int64(n).value(), Cell.int32(n).value())
  claim identical(Cell.float64(F64(Int(n))).value(), Cell.int32(n).value())
}

// Without this, a type that refused every value would meet the claims above.
pub proof fn each_type_holds_all_of_its_cells(cell: Cell) {
  claim identical(cell.column_type().cell_for(cell.value()), some(cell))
}

// And without this, so would a column that never widened.
pub proof fn int32_widens_for_any_int_or_float(n: Int, x: Finite) {
  claim ColumnType.int32.cell_or_wider(:number(Number.from_int(n))) is not none
  claim ColumnType.int32.cell_or_wider(:number(Number.from_float(x))) is not none
}

// The claims about the narrowest type go by the order of ColumnType's cases. If float64 came before
// int64, a column of ids would turn to floats, and then divert the large ones.
pub proof fn integer_types_come_before_float64() {
  claim Int(ColumnType.int32) < Int(ColumnType.int64) < Int(ColumnType.float64)
}

// Exact numbers. Each has a single form, so 3 is still 3 after its column has widened to floats.

import json

must only panic explicitly

// A decimal is a number that neither an Int nor a float holds, in JSON's normalized spelling.
type Form = whole(Int) | float(F64) | decimal(Text)

pub type Number { form: Form }
  claim if @form is :float(x) { x.is_finite() and exact_int(x) is none }

pub Number is Equal

// The text is valid JSON.
pub Number is Shown {
  fn text(self) -> Text {
    match @form {
      :whole(n) => "{n}"
      :float(x) => float_text(x)
      :decimal(digits) => digits
    }
  }
}

pub type Finite = F64 where it.is_finite()

pub fn Number.from_int(n: Int) -> Number { Number { form: :whole(n) } }

// A NaN or an infinity is the caller's mistake, since JSON has no way to store one.
pub fn Number.from_float(x: Finite) -> Number {
  Number { form: if exact_int(x) is some(n) { :whole(n) } else { :float(x) } }
}

// Reads a JSON number without rounding it, or returns none if the text isn't one.
pub fn Number.parse(text: Str) -> Number? {
  digits = json.normalize(text) catch _ { return none }
  written = try json.Number.of(text)

  // Normalizing drops the sign of zero, which a float keeps.
  if digits == "0" and text.starts_with("-") { return Number.from_float(-0.0) }
  if digits.to_int() is some(n) { return Number.from_int(n) }

  // A float stands for the shortest decimal that it prints as, so 0.1 counts as one.
  if written.float() is some(x) and x.is_finite() {
    nearest = Number.from_float(x)
    if nearest.text() == digits { return nearest }
  }

  Number { form: :decimal(digits) }
}

// Returns the number as an Int, unless that would change it.
pub fn Number.to_int(self) -> Int? {
  claim if result is some(n) { identical(Number.from_int(n), self) }

  if @form is :whole(n) { n } else { none }
}

// Returns the number as a float, unless that would change it.
pub fn Number.to_float(self) -> Finite? {
  claim if result is some(x) { identical(Number.from_float(x), self) }

  match @form {
    :whole(n) => if exact_int(F64(n)) == n { F64(n) } else { none }
    :float(x) => x
    :decimal(_) => none
  }
}

// Comparing bits keeps -0.0 from turning into 0.
fn exact_int(x: F64) -> Int? {
  n = try x.to_int()
  if F64(n).bits() == x.bits() { n } else { none }
}

fn float_text(x: F64) -> Text {
  if x.bits() == (-0.0).bits() { "-0.0" } else { json.encode(x) }
}

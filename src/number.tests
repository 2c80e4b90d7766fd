fn parsed(text: Str) -> Number { Number.parse(text) else panic("not a number") }

test "a number's spelling doesn't matter" {
  expect parsed(each("30", "30.0", "3e1", "300E-1")) == Number.from_int(30)
  expect Number.from_float(30.0) == Number.from_int(30)
  expect parsed(each("0.1", "0.10", "1e-1")) == Number.from_float(0.1)
}

test "nor does it for a number that no column holds" {
  expect parsed(each("1E400", "10e399", "0.10e+401")) == parsed("1e+400")
}

test "a number that would be rounded keeps its digits" {
  text = each(
    "9223372036854775808",
    "-9223372036854775809",
    "-9223372036854776000",
    "1e+400",
    "1e-400",
    "-1e-400",
    "0.10000000000000001",
    "9007199254740992.5",
    "1e+99999999999999999999",
  )

  number = parsed(text)
  expect number.text() == text
  expect number.to_int() is none and number.to_float() is none
}

test "an integer converts to a float only if that's exact" {
  expect parsed("9007199254740992").to_float() == 9007199254740992.0
  expect parsed(each("9007199254740993", "9223372036854775807")).to_float() is none
}

test "an integer that a float only prints as isn't that float" {
  // The float 2^60 prints as 1152921504606847000.
  expect parsed("1152921504606847000").to_float() is none
  expect parsed("1152921504606846976").to_float() == 1152921504606846976.0
}

test "zero keeps its sign" {
  number = parsed(each("-0", "-0.0", "-0e5"))
  expect number != Number.from_int(0) and number.text() == "-0.0"
}

test "text that isn't a JSON number is refused" {
  expect Number.parse(each("", "NaN", "+1", "01", "1.", " 1", `"1"`, "[1]")) is none
}

test "any Int reads back from its text" (n: Int) {
  expect parsed(Number.from_int(n).text()).to_int() == n
}

test "any float reads back from its text, bit for bit" (common: F64, bits: u64) {
  for x in [common, F64.from_bits(bits)] {
    if x.is_finite() {
      expect parsed(Number.from_float(x).text()).to_float()?.bits() == x.bits()
    }
  }
}

// The tail is a digit that's too far out for a float to notice, unless there are few zeros.
test "no decimal is rounded" (whole: i32, fraction: u16, zeros: u8, tail: u8, exponent: i8) {
  for power in [Int(exponent), 3 * Int(exponent)] {
    text = "{whole}.{fraction}{"0".repeat(zeros)}{tail}e{power}"
    expect json.normalize(parsed(text).text()) == json.normalize(text)
  }
}

// Numbers as SVG writes them.
import scan { Scanner }

pub const space = ascii_set(" \t\r\n")
const digits = ascii_set("0123456789")

// This is far more than a renderer keeps, and few enough to hide the noise of float arithmetic.
const significant_digits = 12

// Renderers work in 32-bit floats, and don't agree on what a number outside their range means. The
// range also keeps every product here finite.
fn is_in_range(number: F64) -> Bool { number.abs() < 3e38 }

// Numbers need no separator where they can't be confused, as in "1-2.5.5".
pub fn read(edit input: Scanner) -> F64? {
  input.skip_while(space)
  start = input.offset()
  _ = input.eat("-") or input.eat("+")
  input.skip_while(digits)
  if input.eat(".") and input.eat_while(digits).is_empty() { return none }
  if input.eat("e") or input.eat("E") {
    _ = input.eat("-") or input.eat("+")
    input.skip_while(digits)
  }

  number = try input.text_since(start).to_float()
  if is_in_range(number) { number } else { none }
}

// Skips whitespace and at most one comma, and returns whether there was a comma.
pub fn skip_separator(edit input: Scanner) -> Bool {
  has_comma = input.eat_token(",")
  input.skip_while(space)
  has_comma
}

pub fn parse_list(text: Str) -> List<F64>? {
  var input = scan.new(text.trim()), list = List<F64>()
  while not input.is_at_end() {
    if not list.is_empty() { _ = skip_separator(edit input) }
    list.push(try read(edit input))
  }

  list
}

pub fn parse(text: Str) -> F64? {
  var input = scan.new(text)
  number = try read(edit input)
  if input.is_at_end() { number } else { none }
}

// Reads a length in user units. The size of any other unit depends on the viewer.
pub fn parse_length(text: Str) -> F64? { parse(text.trim().trim_suffix("px")) }

pub fn format(number: F64) -> Text {
  (all_digits, exponent) = number.decimal_digits() else panic("only finite numbers are written")
  excess = max("{all_digits.abs()}".size - significant_digits, 0)
  rounded = all_digits.mul_div(1, 10.pow(excess), :half_even) else panic("dividing can't overflow")
  "{F64.from_decimal(rounded, exponent + excess)}"
}

pub fn format_list(list: [F64]) -> Text { list.map(format).join(" ") }

// Adds the terms, and gives exactly 0 where they cancel but for rounding.
pub fn sum(terms: [F64]) -> F64 {
  total = terms.sum()
  if total.abs() <= 1e-14 * terms.sum(term => term.abs()) { 0.0 } else { total }
}

test "lists are read as SVG's grammar says" {
  expect parse_list(" 1-2.5.5 , +1e2 ") == [1.0, -2.5, 0.5, 100.0]
  expect parse_list(each("1,", ",1", "1,,2", "1.", "1e", "-", "1e39", "nan")) is none
  expect parse_length("2px") == 2.0
  expect parse_length(each("2 px", "2mm", "2%", "")) is none
}

expect format_list([0.1 + 0.2, -0.0, 100.0, -2.0 / 3.0]) == "0.3 0 100 -0.666666666667"
expect sum([0.1, 0.2, -0.3]) == 0.0

test "a number is written to twelve digits, whatever its size" (number: F64) {
  if is_in_range(number) {
    expect format(number).to_float() is some(back) and (back - number).abs() <= 6e-12 * number.abs()
  }
}

// The short decimal numbers that dates are made of.

// Whether the bytes from `at` on begin with two digits.
pub spec fn has_pair(text: [u8], at: Int) -> Bool {
  0 <= at <= text.size - 2 and '0' <= text[at] <= '9' and '0' <= text[at + 1] <= '9'
}

// The number that the two digits at `at` spell.
pub spec fn pair(text: [u8], at: Int) -> Int {
  if has_pair(text, at) { 10 * (text[at] - 48) + (text[at + 1] - 48) } else { 0 }
}

pub fn read_pair(text: [u8], at: Size) -> Int? {
  claim (result is not none) == has_pair(text, at)
  claim if result is some(number) { number == pair(text, at) and 0 <= number <= 99 }

  tens = try text.get(at)
  ones = try text.get(at + 1)
  if not tens.is_digit() or not ones.is_digit() { return none }
  10 * Int(tens - '0') + Int(ones - '0')
}

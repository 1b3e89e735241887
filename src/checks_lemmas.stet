// The lemmas behind the claims on reading an account or a serial number.
part of checks

proof fn only_digits_are_left(field: [u8], left: [u8]) {
  require left == field.replace(" ", "").replace("-", "")
  claim is_number(field) == is_digits(left)
  claim if is_number(field) { left == field.filter(byte => byte is '0'..='9') }

  removing_is_filtering(field, ' ')
  removing_is_filtering(field.replace(" ", ""), '-')
  filtering_twice(field)
}

proof fn filtering_twice(field: [u8]) {
  claim field.filter(byte => byte != ' ').filter(byte => byte != '-')
    == field.filter(byte => byte != ' ' and byte != '-')
}

proof fn removing_is_filtering(text: [u8], unwanted: u8) {
  decreases text.size
  claim text.replace([unwanted], []) == text.filter(byte => byte != unwanted)

  if text.find_bytes([unwanted]) is some(at) {
    removing_is_filtering(text[at + 1..], unwanted)
    filter_all(text[..at], byte => byte != unwanted)
  }
}

proof fn without_leading_zeros(digits: [u8]) {
  require is_digits(digits)
  claim decimal(value_of_digits(digits, 10))
    == if digits.find_where(byte => byte != '0') is some(first) { digits[first..] } else { ['0'] }

  // What's left has no leading zero, and a number has only one such spelling.
  first = digits.find_where(byte => byte != '0') else digits.size - 1
  one_decimal(digits[first..])
}

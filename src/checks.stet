// What identifies a check: the four fields of its bottom line.

// A Key can only hold one of these, so an item with a wrong check digit can't be compared.
pub type Routing = Text where is_routing_number(it)

pub type Dollars = Decimal(2)
pub type Amount = Dollars where it >= 0

pub data Key { routing: Routing, account: Text, serial: Text, amount: Amount }

pub table BadField | message: Str {
  routing          | "the routing number isn't nine digits"
  check_digit      | "the routing number fails its check digit"
  account          | "the account isn't a number"
  serial           | "the serial number isn't a number"
  amount           | "the amount isn't in dollars and cents"
}

// Makes the key from the fields as they were written, so that two scans of one check get the same.
pub fn Key.parse(routing: Str, account: Str, serial: Str, amount: Str) -> Key {
  claim if not is_routing_number(routing) { fails }
  claim if succeeds { result.routing == routing }

  if not is_nine_digits(routing) { fail BadField.routing }
  if not is_routing_number(routing) { fail BadField.check_digit }
  Key {
    routing,
    account: significant_digits(account) else fail BadField.account,
    serial: significant_digits(serial) else fail BadField.serial,
    amount: parse_amount(amount) else fail BadField.amount,
  }
}

fn is_nine_digits(text: Str) -> Bool { text.size == 9 and text.bytes.all(byte => byte.is_digit()) }

pub fn is_routing_number(text: Str) -> Bool {
  // The last digit is the one that the first eight call for.
  claim result == (is_nine_digits(text) and digit(text, 8) == check_digit(text))

  if not is_nine_digits(text) { return false }
  (3 * column_sum(text, 0) + 7 * column_sum(text, 1) + column_sum(text, 2)) % 10 == 0
}

// Adds up every third digit, since those have the same weight.
fn column_sum(digits: Str, first: Int) -> Int {
  Int(digits[first] - '0') + Int(digits[first + 3] - '0') + Int(digits[first + 6] - '0')
}

// Scanners differ in the spaces, dashes and leading zeros that they keep.
fn significant_digits(field: Str) -> Text? {
  digits = field.replace(" ", "").replace("-", "")
  if digits.is_empty() or not digits.bytes.all(byte => byte.is_digit()) { return none }
  first = digits.bytes.find_where(byte => byte != '0') else return "0"
  digits[first..]
}

// The point is required, because the bottom line's own "0000025000" would pass for $25,000.
fn parse_amount(field: Str) -> Amount? {
  (dollars, some(cents)) = field.cut('.') else return none
  if dollars.parse_digits(10) is none or cents.parse_digits(10) is none { return none }
  Amount.of(try Dollars.read(field))
}

spec fn digit(text: Str, at: Int) -> Int { Int(text.get(at) else '0') - Int('0') }

// The American Bankers Association's formula.
spec fn check_digit(text: Str) -> Int {
  (
    7 * digit(text, 0) + 3 * digit(text, 1) + 9 * digit(text, 2) + 7 * digit(text, 3)
      + 3 * digit(text, 4) + 9 * digit(text, 5) + 7 * digit(text, 6) + 3 * digit(text, 7)
  ) % 10
}

// One misread digit never turns a bank's number into another that's accepted.
pub proof fn one_misread_digit_is_caught(real: Str, scanned: Str, at: Int) {
  require is_routing_number(real), scanned.size == 9, 0 <= at < 9
  require every i in 0..9 { (real[i] == scanned[i]) == (i != at) }
  claim not is_routing_number(scanned)
}

// What identifies a check: the four fields of its bottom line.
part checks_lemmas

// A Key can only hold one of these, so an item with a wrong check digit can't be compared.
pub type Routing = Text where is_routing_number(it)

pub type Dollars = Decimal(2)
pub type Amount = Dollars where it >= 0

pub data Key { routing: Routing, account: Text, serial: Text, amount: Amount }

pub table BadField | message: Str {
  routing          | "the routing number isn't nine digits"
  check_digit      | "the routing number fails its check digit"
  account          | "the account isn't a number"
  serial           | "the serial number isn't a number"
  amount           | "the amount isn't in dollars and cents"
}

// Makes the key from the fields as they were written, so that two scans of one check get the same.
pub fn Key.parse(routing: Str, account: Str, serial: Str, amount: Str) -> Key {
  // Every well-formed check is accepted, and no other is.
  claim if not is_routing_number(routing) { fails }
  claim if is_routing_number(routing) {
    succeeds == (is_number(account) and is_number(serial) and is_amount(amount))
  }

  // The key has the numbers that were written, whatever their spelling.
  claim if succeeds {
    result.routing == routing
      and result.account == decimal(number_in(account))
      and result.serial == decimal(number_in(serial))
      and result.amount.units == cents_in(amount)
  }

  if not is_nine_digits(routing) { fail BadField.routing }
  if not is_routing_number(routing) { fail BadField.check_digit }
  Key {
    routing,
    account: significant_digits(account) else fail BadField.account,
    serial: significant_digits(serial) else fail BadField.serial,
    amount: parse_amount(amount) else fail BadField.amount,
  }
}

fn is_nine_digits(text: Str) -> Bool { text.size == 9 and text.bytes.all(byte => byte.is_digit()) }

pub fn is_routing_number(text: Str) -> Bool {
  // The last digit is the one that the first eight call for.
  claim result == (text.size == 9 and is_digits(text) and digit(text, 8) == check_digit(text))

  if not is_nine_digits(text) { return false }
  (3 * column_sum(text, 0) + 7 * column_sum(text, 1) + column_sum(text, 2)) % 10 == 0
}

// Adds up every third digit, since those have the same weight.
fn column_sum(digits: Str, first: Int) -> Int {
  Int(digits[first] - '0') + Int(digits[first + 3] - '0') + Int(digits[first + 6] - '0')
}

// Scanners differ in the spaces, dashes and leading zeros that they keep.
fn significant_digits(field: Str) -> Text? {
  claim (result is not none) == is_number(field)
  claim if result is some(written) { written == decimal(number_in(field)) }

  digits = field.replace(" ", "").replace("-", "")
  proof only_digits_are_left(field, digits)
  if digits.is_empty() or not digits.bytes.all(byte => byte.is_digit()) { return none }
  proof without_leading_zeros(digits)
  first = digits.bytes.find_where(byte => byte != '0') else return "0"
  digits[first..]
}

// The point is required, because the bottom line's own "0000025000" would pass for $25,000.
fn parse_amount(field: Str) -> Amount? {
  claim (result is not none) == is_amount(field)
  claim if result is some(amount) { amount.units == cents_in(field) }

  (whole, some(fraction)) = field.cut('.') else return none
  dollars = try whole.parse_digits(10)
  cents = try parse_cents(fraction)
  Amount.of(Dollars.units(try Int.of(i128(dollars) * 100 + cents)))
}

// Reads what follows the point. A part of a cent is refused, and never rounded.
fn parse_cents(fraction: [u8]) -> Int? {
  if fraction.is_empty() or not fraction.all(byte => byte.is_digit()) { return none }
  if fraction.size == 1 { return 10 * Int(fraction[0] - '0') }
  if fraction[2..].any(byte => byte != '0') { return none }
  10 * Int(fraction[0] - '0') + Int(fraction[1] - '0')
}

// At least one digit, and otherwise only spaces and dashes.
spec fn is_number(field: [u8]) -> Bool {
  field.any(byte => byte is '0'..='9') and field.all(byte => byte is '0'..='9' | ' ' | '-')
}

spec fn number_in(field: [u8]) -> Int {
  value_of_digits(field.filter(byte => byte is '0'..='9'), 10)
}

spec fn is_digits(text: [u8]) -> Bool { text.size > 0 and text.all(byte => byte is '0'..='9') }

// Digits, a point and more digits, which come to a whole number of cents that an Int can hold.
spec fn is_amount(field: [u8]) -> Bool {
  (dollars, some(fraction)) = field.cut('.') else return false
  is_digits(dollars)
    and is_digits(fraction)
    and (every i in 2..fraction.size { fraction[i] == '0' })
    and cents_in(field) <= Int.max_value()
}

spec fn cents_in(field: [u8]) -> Int {
  (dollars, some(fraction)) = field.cut('.') else return 0
  100 * value_of_digits(dollars, 10)
    + 10 * digit_of(fraction.get(0) else '0')
    + digit_of(fraction.get(1) else '0')
}

spec fn digit(text: Str, at: Int) -> Int { Int(text.get(at) else '0') - Int('0') }

// The American Bankers Association's formula.
spec fn check_digit(text: Str) -> Int {
  (
    7 * digit(text, 0) + 3 * digit(text, 1) + 9 * digit(text, 2) + 7 * digit(text, 3)
      + 3 * digit(text, 4) + 9 * digit(text, 5) + 7 * digit(text, 6) + 3 * digit(text, 7)
  ) % 10
}

// One misread digit never turns a bank's number into another that's accepted.
pub proof fn one_misread_digit_is_caught(real: Str, scanned: Str, at: Int) {
  require is_routing_number(real), scanned.size == 9, 0 <= at < 9
  require every i in 0..9 { (real[i] == scanned[i]) == (i != at) }
  claim not is_routing_number(scanned)
}

// The four fields, as a scanner wrote them.
pub data Scan { routing: Text, account: Text, serial: Text, amount: Text }

// No spelling makes a copy look new, and no two different checks are taken for copies.
pub proof fn keys_match_when_the_numbers_do(a: Scan, b: Scan) {
  claim if Key.parse(a.routing, a.account, a.serial, a.amount) returns first
      and Key.parse(b.routing, b.account, b.serial, b.amount) returns second {
    (first == second)
      == (a.routing == b.routing
        and number_in(a.account) == number_in(b.account)
        and number_in(a.serial) == number_in(b.serial)
        and cents_in(a.amount) == cents_in(b.amount))
  }
}

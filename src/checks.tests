const bank = "021000021"

test "real routing numbers are accepted, and no other last digit is" {
  real = each("021000021", "011401533", "091000019", "121000358", "322271627")
  scanned = "{real[..8]}{each(0..10)}"
  expect is_routing_number(scanned) == (scanned == real)
}

expect Key.parse("021000022", "1", "1", "1.00") fails BadField.check_digit

test "a routing number is nine digits" {
  routing = each("", "21000021", "0210000210", "02100002x", "0210000é")
  expect Key.parse(routing, "1", "1", "1.00") fails BadField.routing
}

test "one check has one key, however a scanner writes it" {
  key = Key.parse(
    bank,
    each("12345", "0012345", "12-34 5"),
    each("70", "0070"),
    each("2.50", "02.5"),
  )
  expect key == Key { routing: bank, account: "12345", serial: "70", amount: 2.50 }
}

expect Key.parse(bank, "000", "0", "0.00").account == "0"

test "a field that wasn't read cleanly is refused" {
  number = each("", "-", "12?4", "1.0")
  expect Key.parse(bank, number, "1", "1.00") fails BadField.account
  expect Key.parse(bank, "1", number, "1.00") fails BadField.serial
}

test "an amount is dollars and cents" {
  amount = each("", "250", "-1.00", "1.001", "1.0e3", "1,000.00", "1.", "99999999999999999.00")
  expect Key.parse(bank, "1", "1", amount) fails BadField.amount
}

test "an amount is read as the standard library reads it" (dollars: u64, cents: u8) {
  amount = "{dollars}.{each("", "0")}{cents}{each("", "00")}"
  expect parse_amount(amount) == Dollars.read(amount)
}

test "the largest amount is accepted, and one cent more isn't" {
  expect Key.parse(bank, "1", "1", "92233720368547758.07").amount.units == Int.max_value()
  expect Key.parse(bank, "1", "1", "92233720368547758.08") fails BadField.amount
}

test "numbers that are too long for an Int keep every digit" {
  long = "1234567890".repeat(4)
  key = Key.parse(bank, "00{long}", "{long}-0", "1.00")
  expect key.account == long and key.serial == "{long}0"
}

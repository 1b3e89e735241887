const header = "routing: 021000021\naccount: 12345\nserial: 70\namount: 950.25\n\n"
const rent = Key { routing: "021000021", account: "12345", serial: "70", amount: 950.25 }

test "whatever the image holds, only the header is read" (image: List<u8>) {
  expect parse(concat([header, image, "\nserial: 71\n\n"])) == rent
}

test "order, case, line endings and other lines don't matter" {
  top = "\u{feff}Amount:950.25\r\nscanner: 4\r\nSERIAL : 70\r\nnote\r\n"
  expect parse("{top}account: 12345\r\nrouting: 021000021\r\n\r\n") == rent
}

test "a header that's cut short anywhere is refused" {
  expect parse(header[..each(0..header.size)]) fails BadHeader.not_ended
}

expect parse(header.replace("serial", "number")) fails BadHeader.missing("serial")
expect parse("amount: 1.00\n{header}") fails BadHeader.repeated("amount")
expect parse(header.replace("021000021", "021000022")) fails checks.BadField.check_digit

test "a damaged header never gives another bank" (position: u8, byte: u8) {
  var damaged = copy header.bytes
  damaged[Int(position) % header.size] = byte
  key = parse(damaged) catch _ { return }
  expect key.routing == rent.routing
}

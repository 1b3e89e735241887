// A check that passed as a, and was flagged as b. A clerk may have refused b in record 2.
fn saved_text(number: Int, is_refused: Bool) -> Text {
  refusal = `,"decision":{"number":2,"at":TIME,"choice":"refused","clerk":"Ann","note":""}`
  pieces: List<Text> = [
    `{"number":NUMBER,"at":TIME,"compared":[{`,
    `"key":{"routing":"021000021","account":"12345","serial":"70","amount":950.00},`,
    `"history":{"presentments":[`,
    `{"sighting":{"batch":1,"file":"a","at":TIME},"verdict":"passed"},`,
    `{"sighting":{"batch":1,"file":"b","at":TIME},"verdict":{"flagged":"not_returned"}`,
    if is_refused { refusal } else { "" },
    `}]}}],"rejected":[]}`,
  ]

  pieces.join("").replace("NUMBER", "{number}").replace("TIME", `"2026-06-01T09:00:00.000001Z"`)
}

test "a record is a decision only if it made that decision, and is saved again as it was" {
  (number, is_refused) = each((1, false), (2, true), (3, true))
  text = saved_text(number, is_refused)
  record = json.decode_saved<SavedRecord>(text).to_record()
  expect (record is :decision(decided) and decided.item.sighting.file == "b") == (number == 2)
  expect (record is :batch(_)) == (number != 2)
  expect json.encode(record.to_saved()) == text
}

import random

const rent = Key { routing: "021000021", account: "12345", serial: "70", amount: 950.00 }
const bounce = "021000021,12345,70,950.00,NSF,1970-01-01T09:00:00Z"
const notice = ReturnNotice { reason: :insufficient_funds, came: :at(Moment.epoch() + 9h) }
const dated = "021000021,12345,70,950.00,NSF,1970-01-01"
const dated_notice = ReturnNotice { ..notice, came: :on(time.date(Moment.epoch())) }

const bad_time =
  "returned_at isn't a time such as 2027-01-07T09:30:00Z, or a date such as 2027-01-07"

test "a return is found by its own check's key" {
  parsed = parse("{columns}\n{bounce}\n\n,,,,,\n")
  expect parsed.of(rent) == [notice] and parsed.skipped.is_empty()
  expect parsed.of(Key { ..rent, serial: "71" }).is_empty()
}

test "columns are found by name, and fields are read as an image's are" {
  names = "\u{feff}Returned_At,note,reason, amount,serial,account,routing"
  line = `1970-01-01T04:00:00-05:00,"late, again",nsf, 950.0,0070,12-345,021000021`
  expect parse("{names}\r\n{line}\r\n").of(rent) == [notice]
}

test "only NSF, its full name and R01 mean insufficient funds" {
  (word, reason) = each(
    ("Insufficient Funds", ReturnReason.insufficient_funds),
    ("R01", ReturnReason.insufficient_funds),
    ("r01", ReturnReason.insufficient_funds),
    ("R08", ReturnReason.other),
    ("R09", ReturnReason.other),
    ("R10", ReturnReason.other),
    ("R010", ReturnReason.other),
    ("stop payment", ReturnReason.other),
    ("not NSF", ReturnReason.other),
    ("", ReturnReason.other),
  )
  expect parse("{columns}\n{bounce.replace("NSF", word)}").of(rent)
    == [ReturnNotice { ..notice, reason }]
}

test "one file may mix dates and times" {
  parsed = parse("{columns}\n{dated}\r\n{bounce}\n{dated.replace("NSF,", "R01, ")}\n")
  expect parsed.of(rent) == [dated_notice, notice, dated_notice] and parsed.skipped.is_empty()
}

test "a bad line is skipped and named, and the next still counts" {
  (line, problem) = each(
    (bounce.replace("021,", "022,"), "the routing number fails its check digit"),
    (bounce.replace("Z", ""), bad_time),
    (dated.replace("1970-01-01", "2026-06-31"), bad_time),
    (dated.replace("1970-01-01", "2026-02-29"), bad_time),
    (dated.replace("1970-01-01", "06/03/2026"), bad_time),
    (dated.replace("1970-01-01", "2026-6-3"), bad_time),
    (bounce.replace("950", "1,950"), "it has 7 cells, and not 6"),
    (bounce.replace("NSF", `N"SF`), "an unquoted cell contains a quote"),
  )
  parsed = parse("{columns}\n{line}\n{bounce}\n")
  expect parsed.skipped == [SkippedLine { number: 2, problem }] and parsed.of(rent) == [notice]
}

test "a line that's half written allows nothing" {
  whole = "1970-01-01T09:00:00Z"
  line = bounce.replace(whole, each(whole, "1970-01-01 09:00:00Z", " {whole}", "\"{whole}\""))
  expect parse("{columns}\n{line[..each(0..line.size)]}").of(rent).is_empty()
}

test "a last line with no ending is skipped and named if its date could be half of a time" {
  parsed = parse("{columns}\n{dated}\n{dated}")
  expect parsed.of(rent) == [dated_notice]
  expect parsed.skipped == [SkippedLine { number: 3, problem: "it has no line ending" }]
}

test "a date that's in quotes, or isn't in the last column, needs no line ending" {
  file = each(
    "{columns}\n{dated.replace("1970-01-01", `"1970-01-01"`)}",
    "{columns},keyed_on\n{dated},1970-01-02",
  )
  expect parse(file).of(rent) == [dated_notice] and parse(file).skipped.is_empty()
}

// A file of one return, with its columns turned so that this one is last.
fn file_ending_with(last: Str) -> Text {
  names = columns.split(',').list()
  line = bounce.replace("950.00", "950.25")
  first = (names.find(last) else panic("it's a column")) + 1
  [names, line.split(',').list()].map(row => "{(row[first..] + row[..first]).join(",")}\n").join("")
}

test "a file that's cut anywhere names no check that the whole file doesn't" {
  file = file_ending_with(each("routing", "account", "serial", "amount", "reason", "returned_at"))
  whole = parse(file)
  expect whole.by_key.size == 1 and whole.skipped.is_empty()
  for size in columns.size..file.size {
    for key, notices in parse(file[..size]).by_key {
      expect notices.map(each => each.came) == whole.of(key).map(each => each.came)
    }
  }
}

test "a last row that's cut anywhere gives the whole row's return, or a warning" {
  reason = each("NSF", "NSF fee refund", "R010", "insufficient funds: no", "stop payment")
  returned_at = each(
    "1970-01-01",
    "1970-01-01T09:00:00Z",
    "1970-01-01T14:15:00+05",
    "1970-01-01T14:15:00+05:30",
    "1970-01-01 14:15:00.25-0330",
  )
  last = each(0..6)
  var names = columns.split(',').list()
  var row: List<Str> = ["021000021", "12345", "70", "950.25", reason, returned_at]
  names.swap(last, 5)
  row.swap(last, 5)
  (open, close) = each(("", ""), (" ", " "), (`"`, `"`))
  line = "{row[..5].join(",")},{open}{row[5]}{close}{each("\n", "\r\n")}"

  whole = parse("{names.join(",")}\n{line}")
  expect whole.by_key.size == 1 and whole.skipped.is_empty()
  for size in 2..line.size {
    cut = parse("{names.join(",")}\n{line[..size]}")
    expect cut == whole or (cut.by_key.is_empty() and cut.skipped.size == 1)
  }
}

test "a last line with no ending is skipped and named if it could be half of a key or a reason" {
  parsed = parse(file_ending_with(each("account", "serial", "amount", "reason")).trim_end())
  expect parsed.by_key.is_empty()
  expect parsed.skipped == [SkippedLine { number: 2, problem: "it has no line ending" }]
}

test "any other last line counts without its ending" {
  file = each(
    file_ending_with("routing"),
    file_ending_with("reason").replace("NSF", `"NSF"`),
    file_ending_with("reason").replace("NSF", `"NSF, or so"`),
    file_ending_with("returned_at").replace("Z", each("Z", "+05:30", "-0330")),
    file_ending_with("returned_at").replace("1970", `"1970`).replace("Z", `+05"`),
  )
  expect parse(file.trim_end()) == parse(file)
}

test "a file without its column names is refused" {
  expect parse(each("", bounce, "routing,account,serial,amount,reason\n")) fails BadColumns {}
}

test "a file with both the depositor's account and the check's is refused" {
  expect parse("Account,{columns}\n999,{bounce}\n") fails BadColumns {}
}

test "an extra column, wherever it is, changes no return or has the file refused" {
  var names = columns.split(',').map(name => copy name)
  var row = bounce.split(',').map(cell => copy cell)
  extra = each(0..7)
  at = each(0..7)
  names.insert(at, (names.get(extra) else "note").upper_ascii())
  row.insert(at, "1")
  file = "{names.join(",")}\n{row.join(",")}\n"
  if extra == 6 {
    expect parse(file).of(rent) == [notice]
  } else {
    expect parse(file) fails BadColumns {}
  }
}

test "any bytes after the column names can be read, but for an open quote" (bytes: List<u8>) {
  rest = concat([each("", "\"\n"), bytes])
  parsed = parse(concat(["{columns}\n{bounce}\n", rest])) catch returns_rows.OpenQuote(open) {
    quote = rest.find('"') else panic("there's no quote")
    expect rest[quote..].has('\n') and open.number >= 3
    return
  }

  expect parsed.of(rent).first() == notice
}

type Serial = Int where 0 <= it <= 2
type Line = bounced(Serial, u8) | stopped(Serial, u8) | garbled

test "each check gets its own returns, in any order of columns" (lines: List<Line>, seed: u8) {
  var order: List<Int> = [0, 1, 2, 3, 4, 5], rng = random.new(seed)
  rng.shuffle(edit order)

  var rows: List<List<Text>> = [columns.split(',').map(name => copy name)]
  var expected = List.filled(3, List<ReturnNotice>())
  for line in lines {
    (serial, hour, word, reason) = match line {
      :bounced(serial, hour) => (serial, hour, "NSF", ReturnReason.insufficient_funds)
      :stopped(serial, hour) => (serial, hour, "stop payment", ReturnReason.other)
      :garbled => {
        rows.push(List.filled(6, "?"))
        continue
      }
    }

    at = Moment.epoch() + 1h * Int(hour)
    rows.push(["021000021", "12345", "{serial}", "950.00", word, time.format(at)])
    expected[serial].push(ReturnNotice { reason, came: :at(at) })
  }

  parsed = parse(rows.map(row => "{order.map(at => row[at]).join(",")}\n").join(""))
  for serial in 0..3 {
    expect parsed.of(Key { ..rent, serial: "{serial}" }) == expected[serial]
  }

  expect parsed.skipped.size == lines.count(line => line is :garbled)
}

// What a note is made of. A decoy is a whole line that reads as a return of serial number 71.
table Piece | written: Str {
  word      | "x"
  comma     | ","
  quote     | `""`
  lf        | "\n"
  crlf      | "\r\n"
  decoy     | "\nx,021000021,12345,71,950.00,NSF,1970-01-01T09:00:00Z,x\n"
}

type Pieces = List<Piece> where it.size <= 4
type Note = plain | quoted(Pieces) | bare_quote | text_after_quote

fn Note.written(self) -> Text {
  match self {
    :plain => "x"
    :quoted(pieces) => "\"{pieces.map(piece => piece.written).join("")}\""
    :bare_quote => `5" tear`
    :text_after_quote => `"x"x"`
  }
}

// A return with a note on each side of it.
data Noted { before: Note, after: Note, has_crlf: Bool }
type NotedRows = List<Noted> where it.size <= 4

fn Noted.is_good(self) -> Bool { [@before, @after].all(note => note is :plain | :quoted(_)) }

fn Noted.written(self, serial: Int) -> Text {
  line = "{@before.written()},021000021,12345,{serial},950.00,NSF,1970-01-01T09:00:00Z"
  "{line},{@after.written()}{if @has_crlf { "\r\n" } else { "\n" }}"
}

fn problem_with(file: Str) -> Text? {
  _ = parse(file) catch e { return "{e}" }
  none
}

fn open_quote_at(line: Int) -> Text {
  "the returns file's row at line {line} has a quote that isn't closed at the end of a cell"
}

test "each row is one return or one warning, whatever its notes hold" (rows: NotedRows) {
  var file = "before,{columns},after\n"
  var expected = Map<Key, List<ReturnNotice>>(), bad_lines = List<Int>()
  for serial, row in rows {
    if row.is_good() {
      expected[Key { ..rent, serial: "{serial}" }] = [notice]
    } else {
      bad_lines.push(file.count("\n") + 1)
    }

    file.add(row.written(serial))
  }

  parsed = parse(file)
  expect parsed.by_key == expected and parsed.skipped.map(each => each.number) == bad_lines
}

test "wherever the file is cut, nothing in a note is taken for a return" {
  note = Note.quoted([each(Piece.all), :decoy, each(Piece.all)])
  other = each(Note.plain, Note.quoted([:lf]), Note.bare_quote, Note.text_after_quote)
  (before, after) = each((note, other), (other, note))
  row = Noted { before, after, has_crlf: true }.written(1)
  for size in 0..=row.size {
    file = "before,{columns},after\nx,{bounce},x\n{row[..size]}"
    if problem_with(file) is some(problem) {
      expect size < row.size and row[..size].has('\n') and problem == open_quote_at(3)
    } else {
      parsed = parse(file)
      expect parsed.of(rent) == [notice] and parsed.by_key.all((key, _) => key.serial is "70" | "1")
    }
  }
}

test "a cell that's open at a line ending has to close before a comma or the end of its row" {
  note = each(
    "\"a\n",
    "\"a\r\nb",
    "\"a\nb\"\"\n",
    "\"a\nb\"c\n",
    "\"a\nb\" ,c\n",
    "\"a\nb\"\rc\n",
    "\"a\nb\",\"c\n",
    "a\"b,\"c\n",
    "\"a\n{bounce},\"another note\"\n",
  )
  expect problem_with("{columns},note\n{bounce},\"two\nlines\"\n\n{bounce},{note}")
    == open_quote_at(5)
}

test "a quote that goes wrong within one line costs only its own row" {
  (note, problem) = each(
    ("\"a", csv.ErrorKind.unclosed_quote),
    ("\"a\nb\",\"c", csv.ErrorKind.unclosed_quote),
    ("\"a\nb\",\"c\"d\n", csv.ErrorKind.text_after_quote),
    (" \"a\n", csv.ErrorKind.bare_quote),
  )
  parsed = parse("{columns},note\n{bounce},x\n{bounce},{note}")
  expect parsed.of(rent) == [notice]
  expect parsed.skipped == [SkippedLine { number: 3, problem: "{problem.message()}" }]
}

test "a column's name may have a line break, and a first cell may follow a byte-order mark" {
  file = "\u{feff}\"a\r\nnote\",{columns}\r\n\u{feff}\"a\r\nx,{bounce}\r\nb\",{bounce}\r\n"
  expect parse(file).of(rent) == [notice] and parse(file).skipped.is_empty()
  expect problem_with("{columns},\"note\n{bounce},x\n") == open_quote_at(1)
}

test "a last row of several lines needs its ending only if it could be half of another" {
  last = each("routing", "account", "serial", "amount", "reason", "returned_at")
  [names, line] = file_ending_with(last).lines() else panic("it has two")
  file = "note,{names}\n\"a\nb\",{line}"
  whole = parse("{file}\n")
  expect whole.by_key.size == 1 and whole.skipped.is_empty()
  if last is "account" | "serial" | "amount" | "reason" {
    expect parse(file).by_key.is_empty()
    expect parse(file).skipped == [SkippedLine { number: 2, problem: "it has no line ending" }]
  } else {
    expect parse(file) == whole
  }
}

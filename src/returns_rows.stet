// Finds the rows of the returns file, where a quoted cell may run over several lines. A CSV reader
// would give up at a row's first mistake, and so miss a quoted cell that opens after it.

// Its text has no ending, and `number` is that of the line on which it begins.
pub data Row { number: Int, text: Text }

pub data OpenQuote { number: Int }

pub OpenQuote is Shown {
  fn text(self) -> LogLine {
    "the returns file's row at line {@number} has a quote that isn't closed at the end of a cell"
  }
}

// A long cell is a quoted one that was open at a line ending. A quote inside a quoted cell either
// closes it or is the first of a pair, and only the next byte tells which.
type Place = row_end | cell_start | unquoted | quoted | after_quote | long | long_after_quote | lost

table advance(place: Place, byte: u8) -> Place {
  :lost             | _    => :lost
  :quoted           | '"'  => :after_quote
  :quoted           | '\n' => :long
  :quoted           | _    => :quoted
  :long             | '"'  => :long_after_quote
  :long             | _    => :long
  :cell_start       | '"'  => :quoted
  :after_quote      | '"'  => :quoted
  :long_after_quote | '"'  => :long
  _                 | ','  => :cell_start
  _                 | '\n' => :row_end
  :long_after_quote | _    => :lost
  _                 | _    => :unquoted
}

pub fn split(text: Str) -> List<Row> {
  lines = text.lines()
  var rows = List<Row>(), place = Place.row_end
  for index, line in lines {
    var rest = line
    if place is :row_end {
      rows.push(Row { number: index + 1, text: line })
      place = :cell_start

      // The CSV reader skips this mark too, so a quote after it opens a cell.
      rest = line.trim_prefix("\u{feff}")
    } else {
      rows[rows.size - 1].text.add("\n{line}")
    }

    for byte in rest.bytes { place = advance(place, byte) }
    if index < lines.size - 1 or text.ends_with("\n") { place = advance(place, '\n') }
  }

  if place is :long | :lost { fail OpenQuote { number: rows[rows.size - 1].number } }
  rows
}

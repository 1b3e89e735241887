// The returns file: a CSV with a row for each time that a check was returned unpaid.
import csv
import logging
import system
import time
import ./checks { Key }
import ./return_rule { ReturnNotice, ReturnReason, ReturnTime }
import ./returns_rows

const columns = "routing,account,serial,amount,reason,returned_at"

// A row that can't be read is skipped, and the rest still count. That can only hold a check for
// review, and never pass one.
pub type Returns { by_key: Map<Key, List<ReturnNotice>>, pub readonly skipped: List<SkippedLine> }
pub data SkippedLine { number: Int, problem: Text }

pub data BadColumns {}

pub BadColumns is Shown {
  fn text(self) -> LogLine {
    "the returns file's first line has to name {system.unquoted_line(columns)}, once each"
  }
}

data BadLine { problem: Text }

pub fn parse(contents: [u8]) -> Returns {
  rows = returns_rows.split(contents.utf8_lossy())
  header = rows.first() else fail BadColumns {}
  names = cells(header.text) catch _ { fail BadColumns {} }
  positions = columns.split(',').list().map(column => {
    if names.count(name => name.equals_no_case_ascii(column)) > 1 { fail BadColumns {} }
    names.find_where(name => name.equals_no_case_ascii(column)) else fail BadColumns {}
  })

  var parsed = Returns { by_key: Map(), skipped: [] }
  for index in 1..rows.size {
    row = rows[index]
    if index == rows.size - 1 and not contents.ends_with("\n") and may_be_half(row.text, names) {
      parsed.skipped.push(SkippedLine { number: row.number, problem: "it has no line ending" })
      continue
    }

    parsed.add(row.text, positions, names.size) catch BadLine(bad) {
      parsed.skipped.push(SkippedLine { number: row.number, problem: bad.problem })
    }
  }

  parsed
}

// Whether a row that has no ending yet could be the start of another return. Half of one of these
// numbers would still read, as another check's, and half of a reason could be one that counts.
fn may_be_half(text: Str, names: [Text]) -> Bool {
  last_cell = text.cut_last(',').1
  match (names.last() else panic("there are six columns")).lower_ascii() {
    "account" | "serial" | "amount" => true
    "reason" => last_cell is some(cell) and not cell.has('"')
    "returned_at" => last_cell is some(cell) and may_be_half_a_time(cell.trim())
    else => false
  }
}

// A time still reads if it's cut after its date, or after the hours of an offset such as +05:30.
fn may_be_half_a_time(cell: Str) -> Bool {
  time.Date.parse(cell) is not none
    or (time.parse(cell) is not none and cell[cell.size - 3] is '+' | '-')
}

pub fn Returns.of(self, key: Key) -> List<ReturnNotice> {
  claim result == if @by_key.get(key) is some(notices) { notices } else { [] }

  @by_key.get(key) else []
}

pub fn Returns.log_skipped(self) {
  for line in @skipped {
    logging.log(:warn, "skipped a return", [("problem", "{line.problem}")], [("line", line.number)])
  }
}

// `positions` says where each of `columns` is in the row.
fn Returns.add(edit self, text: Str, positions: [Int], width: Int) {
  // A row adds at most one return, to the check that it names, and takes none away.
  claim every other: Key {
    had = (old self).of(other)
    @of(other) == had
      or (succeeds
        and Key.parse returned other
        and @of(other).size == had.size + 1
        and had.is_prefix_of(@of(other)))
  }

  // Each part of that key comes from its own column.
  claim before Key.parse(routing, account, serial, amount) {
    any cells(of) returned row {
      of == text
        and routing == row[positions[0]]
        and account == row[positions[1]]
        and serial == row[positions[2]]
        and amount == row[positions[3]]
    }
  }

  row = cells(text)
  if row.all(cell => cell.is_empty()) { return }
  if row.size != width {
    fail BadLine { problem: "it has {row.size.with_noun("cell", "cells")}, and not {width}" }
  }

  [routing, account, serial, amount, reason, returned_at] =
    positions.map(at => row[at]) else panic("there are six columns")
  key = Key.parse(routing, account, serial, amount) catch bad {
    fail BadLine { problem: bad.message }
  }

  came = parse_time(returned_at)
  @by_key.get_or_insert(key, []).push(ReturnNotice { reason: parse_reason(reason), came })
}

// Each row is parsed by itself, so that a bad one doesn't cost the returns after it.
fn cells(text: Str) -> List<Text> {
  var reader = csv.reader(text, ',')
  _ = reader.next() catch e { fail BadLine { problem: "{e.kind.message()}" } }
  reader.row.map(cell => copy cell.trim())
}

fn parse_time(text: Str) -> ReturnTime {
  if time.parse(text) is some(moment) { return :at(moment) }
  if time.Date.parse(text) is some(day) { return :on(day) }
  fail BadLine {
    problem: "returned_at isn't a time such as 2027-01-07T09:30:00Z, or a date such as 2027-01-07",
  }
}

fn parse_reason(text: Str) -> ReturnReason {
  match text.lower_ascii() {
    "nsf" | "insufficient funds" | "r01" => :insufficient_funds
    else => :other
  }
}

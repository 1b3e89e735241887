// The lines at the top of an image file, which give what the scanner read from the bottom line.
// A blank line ends them, and the image itself follows.
import ./checks { Key }

// The header has to end within this many bytes, so that the image needn't be read.
pub const max_size = 4096

pub type BadHeader = not_ended | missing(name: Text) | repeated(name: Text)

pub fn BadHeader.message(self) -> Text {
  match self {
    :not_ended => "no blank line ends the header"
    :missing(name) => "the header has no {name}"
    :repeated(name) => "the header has more than one {name}"
  }
}

// Reads the key from the start of a file.
pub fn parse(start: [u8]) -> Key {
  lines = header_lines(start)
  Key.parse(
    field(lines, "routing"),
    field(lines, "account"),
    field(lines, "serial"),
    field(lines, "amount"),
  )
}

// The blank line is required, since a file that's cut short may still end in a valid number.
fn header_lines(start: [u8]) -> List<Text> {
  var lines = List<Text>(), rest = start.strip_prefix("\u{feff}") else start
  while rest.cut('\n') is (line, some(after)) {
    if line.trim().is_empty() { return lines }
    lines.push(line.utf8_lossy())
    rest = after
  }

  fail BadHeader.not_ended
}

fn field(lines: [Text], name: Str) -> Text {
  var found: Text? = none
  for line in lines {
    (label, some(value)) = line.cut(':') else continue
    if not label.trim().equals_no_case_ascii(name) { continue }
    if found is not none { fail BadHeader.repeated(name) }
    found = value.trim()
  }

  found else fail BadHeader.missing(name)
}

// Splits the file into lines, a line into clauses and a clause into its values. None of this
// depends on what the file has declared.
part of reader

const byte_order_mark = "\u{feff}"

// A keyword in lower case, and the text after it.
data Clause { keyword: Text, value: Text }
data Line { number: Int, head: Clause, clauses: List<Clause> }

// A line ends wherever an editor may show a break. It takes bytes, so that a line that isn't UTF-8
// can be reported by its number.
fn lines_of(file: [u8]) -> List<[u8]> {
  var lines = List<[u8]>(), start = 0, at = 0
  while at < file.size {
    size = line_end_size(file[at..])
    if size == 0 {
      at += 1
      continue
    }

    lines.push(file[start..at])
    at += size
    start = at
  }

  lines.push(file[start..])
  lines
}

// Returns 0 if `rest` doesn't begin with a line end.
fn line_end_size(rest: [u8]) -> Size {
  match rest {
    ['\r', '\n', ..] => 2
    ['\n'..='\r', ..] => 1              // LF, a vertical tab, a form feed or CR
    [0xc2, 0x85, ..] => 2               // next line
    [0xe2, 0x80, 0xa8 | 0xa9, ..] => 3  // the line and paragraph separators
    else => 0
  }
}

// Each of the files that were joined to make this one may have begun with a mark.
fn without_byte_order_marks(line: [u8]) -> [u8] {
  var rest = line
  loop { rest = rest.strip_prefix(byte_order_mark) else return rest }
}

// Returns none for a comment.
fn printable_text(bytes: [u8]) -> Str? {
  text = bytes.utf8() else fail Mistake { message: "the line isn't UTF-8" }
  if unicode.trim(text).starts_with("#") { return none }
  if text.chars.any(c => c.is_unsafe_to_print() and not c.is_space()) {
    fail Mistake { message: "the line has a control character or a direction mark" }
  }

  text
}

// Returns none for a blank line.
fn first_clause(text: Str) -> Clause? {
  for part in text.split(';') {
    if split_clause(part) is some(clause) { return clause }
  }

  none
}

fn split_line(number: Int, text: Str) -> Line {
  var clauses = text.split(';').filter_map(part => split_clause(part))
  head = clauses.remove(0)
  Line { number, head, clauses }
}

fn split_clause(text: Str) -> Clause? {
  trimmed = unicode.trim(text)
  if trimmed.is_empty() { return none }

  // Nearly every clause has just one plain space between its words.
  if trimmed.bytes.all(byte => ' ' <= byte <= '~') and not trimmed.contains("  ") {
    (keyword, value) = trimmed.cut(' ')
    return Clause { keyword: keyword.lower_ascii(), value: value else "" }
  }

  words = unicode.words(trimmed)
  Clause { keyword: words[0].lower_ascii(), value: words[1..].join(" ") }
}

fn split_names(clause: Clause) -> List<Str> { clause.value.split(',').map(name => name.trim()) }

fn read_names(clause: Clause) -> List<Str> {
  names = split_names(clause)
  if names.any(name => name.is_empty()) { fail bad_value(clause, "names with commas between") }
  names
}

fn read_time(clause: Clause) -> Time {
  times.parse_time(clause.value)
    else fail bad_value(clause, "a 24-hour time such as 09:30 or 14:00")
}

fn read_length(clause: Clause) -> Seconds {
  times.parse_length(clause.value) else fail bad_value(clause, "a length such as 45s or 15m")
}

fn read_weight(clause: Clause) -> ElderWeight {
  if clause.value.parse_digits(10) is some(n) and ElderWeight.of(n) is some(weight) {
    return weight
  }

  fail bad_value(clause, "a number from 1 to 1000")
}

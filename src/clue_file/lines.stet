// Splits the file into lines, and reads each one that isn't blank or a comment.
part of clue_file

// A line that isn't blank or a comment.
data Line { statement: Statement, source: Source }

fn split_lines(file: [u8]) -> List<List<u8>> {
  var plain = copy (file.strip_prefix("\u{feff}") else file)
  for ending in other_line_endings { plain = plain.replace(ending, "\n") }
  plain.split('\n').map(line => copy line)
}

// Whatever an editor may show as the end of a line has to end it here too, or a comment or a note
// could swallow the clue after it. CR LF comes before CR, so that it ends just one line.
const other_line_endings: List<Text> = [
  "\r\n",
  "\r",
  "\u{b}",   // A vertical tab, which is a word processor's line break.
  "\u{c}",   // A form feed.
  "\u{1c}",  // The file, group and record separators.
  "\u{1d}",
  "\u{1e}",
  "\u{85}",  // Unicode's next line, line separator and paragraph separator.
  "\u{2028}",
  "\u{2029}",
]

fn read_lines(file: [List<u8>], edit mistakes: List<Mistake>) -> List<Line> {
  claim if mistakes.is_empty() {
    every index, bytes in file {
      read_line(index + 1, bytes) returns found and if found is some(line) { result.has(line) }
    }
  }

  claim every line in result { line_at(file, line.source.line_number) == some(line) }

  var lines = List<Line>()
  for index, bytes in file {
    line_number = index + 1
    found = read_line(line_number, bytes) catch problem {
      mistakes.push(Mistake { line_number, problem })
      continue
    }

    if found is some(line) { lines.push(line) }
  }

  lines
}

fn read_line(line_number: Int, bytes: [u8]) -> Line? {
  // Only a blank line or a comment is skipped, and any other keeps its number and its text.
  claim if succeeds {
    bytes.utf8() is some(written) and match result {
      none => unicode.trim(written).size == 0 or is_comment(unicode.trim(written))
      some(line) =>
        line.source.line_number == line_number and line.source.text == unicode.trim(written)
    }
  }

  // What it says is read from the whole of that text.
  claim if succeeds and result is some(line) {
    parse_statement(line.source.text) returns statement and statement == line.statement
  }

  text = unicode.trim(bytes.utf8() else fail Problem.not_utf8)
  if text.is_empty() { return none }
  if text.starts_with("#") {
    if is_space_or_end(text, text.bytes.skip(0, "#")) { return none }
    fail Problem.not_a_comment
  }

  statement = parse_statement(text) catch problem { fail with_any_hint(problem, text) }
  Line { statement, source: Source { line_number, text } }
}

// True if a space of any kind starts at this byte of the line, or the line ends there.
fn is_space_or_end(text: Str, at: Int) -> Bool {
  at == text.size or (text.bytes.decode_char(at) is some((c, _)) and c.is_space())
}

// The rest of this file defines the terms that the claims use.

// One or more #, and then a space or the end of the line.
spec fn is_comment(text: Str) -> Bool {
  any end in 1..=text.size {
    (every at in 0..end { text[at] == '#' }) and is_space_or_end(text, end)
  }
}

// What the file has at this number, unless that's blank, a comment or a mistake.
spec fn line_at(file: [List<u8>], number: Int) -> Line? {
  if 1 <= number <= file.size and read_line(number, file[number - 1]) returns found {
    found
  } else {
    none
  }
}

// Reads the file that the volunteers write. Every line is blank, a comment, a picture, a clue or a
// mistake, and a file with any mistake gives no evidence at all.
import unicode
import ./evidence { Dating, Evidence, Label, Sequence, Source }
import ./orders { Picture, max_pictures }
import ./periods { Period }

pub type Problem =
  | not_utf8
  | hidden_character(word: Text)
  | not_a_comment
  | not_understood
  | bad_date(periods.Problem)
  | with_colon_hint(Problem)
  | name_starts_comment
  | name_ends_in_colon
  | repeated_picture(Text)
  | unknown_picture(Text)
  | too_many_pictures

pub fn Problem.message(self) -> Text {
  match self {
    :not_utf8 => "this isn't UTF-8 text, so save the file as UTF-8"
    :hidden_character(word) => "'{spelled_out(word)}' has a hidden character, so type it again"
    :not_a_comment => "a comment needs a space after its #, and a name can't start with #"
    :not_understood => "expected 'picture A', 'A before B', 'A after B' or 'A dated 1905'"
    :bad_date(:unreadable) =>
      "expected a real date such as '1905', 'June 1905', '14 June 1905', '1890 to 1895', "
        + "'1900 or earlier' or '1900 or later'"
    :bad_date(:backwards) => "the range ends before it starts"
    :with_colon_hint(problem) => "{problem.message()}, and a note needs a space after its colon"
    :name_starts_comment => "a name can't start with #, which starts a comment"
    :name_ends_in_colon => "a name can't end in a colon, which starts a note"
    :repeated_picture(name) => "there's already a picture called '{name}'"
    :unknown_picture(name) => "there's no picture called '{name}'"
    :too_many_pictures => "too many pictures: the most that can be counted is {max_pictures}"
  }
}

// Pasted text often holds characters that leave no mark of their own. A blank braille cell and the
// place of a pasted picture are two of them, though Unicode counts them as symbols.
fn is_hidden(c: Char) -> Bool {
  if c.is_space() { return false }
  not unicode.is_printable(c) or unicode.is_default_ignorable(c) or c is '\u{2800}' | '\u{fffc}'
}

fn spelled_out(word: Str) -> Text {
  word.char_list()
    .map(c => if is_hidden(c) { "<U+{Int(c).hex(4).upper_ascii()}>" } else { "{c}" })
    .join("")
}

pub data Mistake { line_number: Int, problem: Problem }
pub data Mistakes { list: List<Mistake> }

// What a line says, before its names are looked up.
type Statement = picture(Label) | sequence(earlier: Text, later: Text) | dating(name: Text, Period)

// True if a space of any kind starts at this byte of the line, or the line ends there.
fn is_space_or_end(text: Str, at: Int) -> Bool {
  at == text.size or (text.bytes.decode_char(at) is some((c, _)) and c.is_space())
}

spec fn starts_note(text: Str, at: Int) -> Bool {
  0 <= at < text.size and text[at] == ':' and is_space_or_end(text, at + 1)
}

// Returns what comes before the line's note, and the note if there is one.
fn cut_note(text: Str) -> (Str, Str?) {
  // Nothing is set aside but a note, which starts at the first colon with a space or nothing next.
  claim match result {
    (head, none) => head == text
    (head, some(note)) => text == "{head}:{note}" and starts_note(text, head.size)
  }

  claim every at in 0..result.0.size { not starts_note(text, at) }

  for at, byte in text.bytes {
    if byte == ':' and is_space_or_end(text, at + 1) { return (text[..at], text[at + 1..]) }
  }

  (text, none)
}

// Words are trimmed as lines are, or a no-break space could hide the # at the start of a name.
fn words_in(text: Str) -> List<Str> {
  // Only spaces are left out. An edit that dropped a word here would get past the other claims.
  claim result == text.words().map(word => unicode.trim(word)).filter(word => word.size > 0)

  text.words().map(word => unicode.trim(word)).filter(word => not word.is_empty())
}

// True if these words say the statement, and none of them is left over.
spec fn Statement.uses_all(self, words: [Str]) -> Bool {
  match self {
    :picture(label) =>
      words is [keyword, name] and keyword.equals_no_case_ascii("picture") and name == label.name
    :sequence(earlier, later) => words is [one, keyword, other] and match keyword.lower_ascii() {
      "before" => one == earlier and other == later
      "after" => one == later and other == earlier
      else => false
    }
    :dating(name, period) => words is [subject, keyword, ..]
      and subject == name
      and keyword.lower_ascii() == "dated"
      and periods.parse(words[2..]) returns written
      and written == period
  }
}

fn parse_statement(text: Str) -> Statement {
  // No word before the note is ignored.
  claim if succeeds { result.uses_all(words_in(cut_note(text).0)) }

  (head, note) = cut_note(text)
  words = words_in(head)

  // A hidden character could hide the # at the start of a name, or make two names of one.
  for word in words {
    if word.chars.any(is_hidden) { fail Problem.hidden_character(word) }
  }

  if words.size < 2 { fail Problem.not_understood }
  if words.size == 2 and words[0].equals_no_case_ascii("picture") {
    // No clue could begin with such a name.
    if words[1].starts_with("#") { fail Problem.name_starts_comment }
    if words[1].ends_with(":") { fail Problem.name_ends_in_colon }
    return :picture(Label { name: words[1], description: unicode.trim(note else "") })
  }

  match words[1].lower_ascii() {
    "before" if words.size == 3 => :sequence(words[0], words[2])
    "after" if words.size == 3 => :sequence(words[2], words[0])
    "dated" => :dating(words[0], periods.parse(words[2..]) catch e { fail Problem.bad_date(e) })
    else => fail Problem.not_understood
  }
}

// A word with a colon in it may have been meant to start a note.
fn with_any_hint(problem: Problem, text: Str) -> Problem {
  is_unreadable = problem is :not_understood | :bad_date(:unreadable)
  if is_unreadable and cut_note(text).0.has(':') { :with_colon_hint(problem) } else { problem }
}

// A line that isn't blank or a comment.
data Line { statement: Statement, source: Source }

// Two names match if their keys do. The kinds of space look alike, so they count as one.
fn name_key(name: Str) -> Text { unicode.name_key(unicode.words(name).join(" ")) }

spec fn is_called(labels: [Label], picture: Int, name: Str) -> Bool {
  0 <= picture < labels.size and name_key(labels[picture].name) == name_key(name)
}

// True if the clue says just what this line does, and quotes it.
spec fn Line.gives_sequence(self, clue: Sequence, labels: [Label]) -> Bool {
  clue.source == @source
    and @statement is :sequence(earlier, later)
    and is_called(labels, clue.earlier, earlier)
    and is_called(labels, clue.later, later)
}

spec fn Line.gives_dating(self, clue: Dating, labels: [Label]) -> Bool {
  clue.source == @source
    and @statement is :dating(name, period)
    and is_called(labels, clue.subject, name)
    and clue.period == period
}

spec fn Line.is_among(self, labels: [Label], sequences: [Sequence], datings: [Dating]) -> Bool {
  (@statement is :picture(label) and labels.has(label))
    or (any clue in sequences { @gives_sequence(clue, labels) })
    or (any clue in datings { @gives_dating(clue, labels) })
}

type Builder {
  numbers: Map<Text, Int> = Map(),  // By each name's key.
  labels: List<Label> = [],
  sequences: List<Sequence> = [],
  datings: List<Dating> = [],
}
  claim every key, number in @numbers {
    0 <= number < @labels.size and name_key(@labels[number].name) == key
  }
  claim every number, label in @labels { @numbers.get(name_key(label.name)) == some(number) }

spec fn Builder.has(self, line: Line) -> Bool { line.is_among(@labels, @sequences, @datings) }

spec fn Builder.is_only_from(self, lines: [Line]) -> Bool {
  (every label in @labels {
    any line in lines { line.statement == :picture(label) }
  })
    and (every clue in @sequences {
      any line in lines { line.gives_sequence(clue, @labels) }
    })
    and (every clue in @datings {
      any line in lines { line.gives_dating(clue, @labels) }
    })
}

fn Builder.add_picture(edit self, label: Label) {
  key = name_key(label.name)
  if @numbers.has(key) { fail Problem.repeated_picture(label.name) }
  @numbers[key] = @labels.size
  @labels.push(label)
  if @labels.size > max_pictures { fail Problem.too_many_pictures }
}

fn Builder.find(self, name: Str) -> Picture {
  claim if succeeds { is_called(@labels, result, name) }

  number = @numbers.get(name_key(name)) else fail Problem.unknown_picture(name)
  Picture.of(number) else fail Problem.too_many_pictures
}

fn Builder.add(edit self, line: Line) {
  claim if succeeds { @has(line) }
  claim every other: Line {
    if (old self).has(other) { @has(other) }
  }

  claim every lines: List<Line> {
    if (old self).is_only_from(lines) and lines.has(line) { @is_only_from(lines) }
  }

  source = line.source
  match line.statement {
    :picture(label) => @add_picture(label)
    :sequence(earlier, later) =>
      @sequences.push(Sequence { earlier: @find(earlier), later: @find(later), source })
    :dating(name, period) => @datings.push(Dating { subject: @find(name), period, source })
  }
}

// Whatever an editor may show as the end of a line has to end it here too, or a comment or a note
// could swallow the clue after it. CR LF comes before CR, so that it ends just one line.
const other_line_endings: List<Text> = [
  "\r\n",
  "\r",
  "\u{b}",   // A vertical tab, which is a word processor's line break.
  "\u{c}",   // A form feed.
  "\u{1c}",  // The file, group and record separators.
  "\u{1d}",
  "\u{1e}",
  "\u{85}",  // Unicode's next line, line separator and paragraph separator.
  "\u{2028}",
  "\u{2029}",
]

fn split_lines(file: [u8]) -> List<List<u8>> {
  var plain = copy (file.strip_prefix("\u{feff}") else file)
  for ending in other_line_endings { plain = plain.replace(ending, "\n") }
  plain.split('\n').map(line => copy line)
}

// One or more #, and then a space or the end of the line.
spec fn is_comment(text: Str) -> Bool {
  any end in 1..=text.size {
    (every at in 0..end { text[at] == '#' }) and is_space_or_end(text, end)
  }
}

fn read_line(line_number: Int, bytes: [u8]) -> Line? {
  // Only a blank line or a comment is skipped, and any other keeps its number and its text.
  claim if succeeds {
    bytes.utf8() is some(written) and match result {
      none => unicode.trim(written).size == 0 or is_comment(unicode.trim(written))
      some(line) =>
        line.source.line_number == line_number and line.source.text == unicode.trim(written)
    }
  }

  // What it says is read from the whole of that text.
  claim if succeeds and result is some(line) {
    parse_statement(line.source.text) returns statement and statement == line.statement
  }

  text = unicode.trim(bytes.utf8() else fail Problem.not_utf8)
  if text.is_empty() { return none }
  if text.starts_with("#") {
    if is_space_or_end(text, text.bytes.skip(0, "#")) { return none }
    fail Problem.not_a_comment
  }

  statement = parse_statement(text) catch problem { fail with_any_hint(problem, text) }
  Line { statement, source: Source { line_number, text } }
}

// What the file has at this number, unless that's blank, a comment or a mistake.
spec fn line_at(file: [List<u8>], number: Int) -> Line? {
  if 1 <= number <= file.size and read_line(number, file[number - 1]) returns found {
    found
  } else {
    none
  }
}

fn read_lines(file: [List<u8>], edit mistakes: List<Mistake>) -> List<Line> {
  claim if mistakes.is_empty() {
    every index, bytes in file {
      read_line(index + 1, bytes) returns found and if found is some(line) { result.has(line) }
    }
  }

  claim every line in result { line_at(file, line.source.line_number) == some(line) }

  var lines = List<Line>()
  for index, bytes in file {
    line_number = index + 1
    found = read_line(line_number, bytes) catch problem {
      mistakes.push(Mistake { line_number, problem })
      continue
    }

    if found is some(line) { lines.push(line) }
  }

  lines
}

fn build(lines: [Line], edit mistakes: List<Mistake>) -> Builder {
  claim mistakes.size >= (old mistakes).size
  claim if mistakes.is_empty() {
    every line in lines { result.has(line) }
  }

  claim result.is_only_from(lines)

  var builder = Builder {}
  for at, line in lines {
    invariant if mistakes.is_empty() {
      every done in lines[..at] { builder.has(done) }
    }

    invariant builder.is_only_from(lines)

    builder.add(line) catch problem {
      mistakes.push(Mistake { line_number: line.source.line_number, problem })
    }
  }

  builder
}

// Fails with all of the file's mistakes, in order.
pub fn parse(file: [u8]) -> Evidence {
  // No line is silently dropped: if the file is accepted, then all that it says is in the evidence.
  claim if succeeds {
    every index, bytes in split_lines(file) {
      read_line(index + 1, bytes) returns found
        and if found is some(line) {
          line.is_among(result.pictures, result.sequences, result.datings)
        }
    }
  }

  // No clue is made up, and each quotes the line that says it.
  claim if succeeds {
    every clue in result.sequences {
      line_at(split_lines(file), clue.source.line_number) is some(line)
        and line.gives_sequence(clue, result.pictures)
    }
  }

  claim if succeeds {
    every clue in result.datings {
      line_at(split_lines(file), clue.source.line_number) is some(line)
        and line.gives_dating(clue, result.pictures)
    }
  }

  // No picture is made up or there twice, either of which would multiply the orders.
  claim if succeeds {
    every label in result.pictures {
      any number: Int {
        line_at(split_lines(file), number) is some(line) and line.statement == :picture(label)
      }
    }
  }

  claim if succeeds {
    every j in 0..result.pictures.size {
      every i in 0..j {
        name_key(result.pictures[i].name) != name_key(result.pictures[j].name)
      }
    }
  }

  var mistakes = List<Mistake>()
  var lines = read_lines(split_lines(file), edit mistakes)

  // The pictures go first, so that a clue may name one that's listed further down.
  lines.sort_by(line => line.statement is not :picture(_))
  builder = build(lines, edit mistakes)
  if not mistakes.is_empty() {
    fail Mistakes { list: mistakes.sorted_by(each => each.line_number) }
  }

  Evidence { pictures: builder.labels, sequences: builder.sequences, datings: builder.datings }
}

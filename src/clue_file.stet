// Reads the file that the volunteers write. Every line is blank, a comment, a picture, an event, a
// clue or a mistake, and a file with any mistake gives no evidence at all.
import unicode
import ./evidence { Dating, Evidence, Label, Sequence, Source, Subject, max_events, name_key }
import ./orders { max_pictures }
import ./periods { Period }

pub type Problem =
  | not_utf8
  | hidden_character(word: Text)
  | not_a_comment
  | not_understood
  | bad_date(periods.Problem)
  | with_colon_hint(Problem)
  | name_starts_comment
  | name_ends_in_colon
  | repeated_picture(Text)
  | repeated_event(Text)
  | unknown_name(Text)
  | too_many_pictures
  | too_many_events

pub fn Problem.message(self) -> Text {
  match self {
    :not_utf8 => "this isn't UTF-8 text, so save the file as UTF-8"
    :hidden_character(word) => "'{spelled_out(word)}' has a hidden character, so type it again"
    :not_a_comment => "a comment needs a space after its #, and a name can't start with #"
    :not_understood =>
      "expected 'picture A', 'event A', 'A before B', 'A after B' or 'A dated 1905'"
    :bad_date(:unreadable) =>
      "expected a real date such as '1905', 'June 1905', '14 June 1905', '1890 to 1895', "
        + "'1900 or earlier' or '1900 or later'"
    :bad_date(:backwards) => "the range ends before it starts"
    :with_colon_hint(problem) => "{problem.message()}, and a note needs a space after its colon"
    :name_starts_comment => "a name can't start with #, which starts a comment"
    :name_ends_in_colon => "a name can't end in a colon, which starts a note"
    :repeated_picture(name) => "there's already a picture called '{name}'"
    :repeated_event(name) => "there's already an event called '{name}'"
    :unknown_name(name) => "there's no picture or event called '{name}'"
    :too_many_pictures => "too many pictures: the most that can be counted is {max_pictures}"
    :too_many_events => "too many events: the most that can be listed is {max_events}"
  }
}

// Pasted text often holds characters that leave no mark of their own. A blank braille cell and the
// place of a pasted picture are two of them, though Unicode counts them as symbols.
fn is_hidden(c: Char) -> Bool {
  if c.is_space() { return false }
  not unicode.is_printable(c) or unicode.is_default_ignorable(c) or c is '\u{2800}' | '\u{fffc}'
}

fn spelled_out(word: Str) -> Text {
  word.char_list()
    .map(c => if is_hidden(c) { "<U+{Int(c).hex(4).upper_ascii()}>" } else { "{c}" })
    .join("")
}

pub data Mistake { line_number: Int, problem: Problem }
pub data Mistakes { list: List<Mistake> }

// What a line says, before its names are looked up.
type Statement =
  | picture(Label)
  | event(Label)
  | sequence(earlier: Text, later: Text)
  | dating(name: Text, Period)

// True if a space of any kind starts at this byte of the line, or the line ends there.
fn is_space_or_end(text: Str, at: Int) -> Bool {
  at == text.size or (text.bytes.decode_char(at) is some((c, _)) and c.is_space())
}

spec fn starts_note(text: Str, at: Int) -> Bool {
  0 <= at < text.size and text[at] == ':' and is_space_or_end(text, at + 1)
}

// Returns what comes before the line's note, and the note if there is one.
fn cut_note(text: Str) -> (Str, Str?) {
  // Nothing is set aside but a note, which starts at the first colon with a space or nothing next.
  claim match result {
    (head, none) => head == text
    (head, some(note)) => text == "{head}:{note}" and starts_note(text, head.size)
  }

  claim every at in 0..result.0.size { not starts_note(text, at) }

  for at, byte in text.bytes {
    if byte == ':' and is_space_or_end(text, at + 1) { return (text[..at], text[at + 1..]) }
  }

  (text, none)
}

// Words are trimmed as lines are, or a no-break space could hide the # at the start of a name.
fn words_in(text: Str) -> List<Str> {
  // Only spaces are left out. An edit that dropped a word here would get past the other claims.
  claim result == text.words().map(word => unicode.trim(word)).filter(word => word.size > 0)

  text.words().map(word => unicode.trim(word)).filter(word => not word.is_empty())
}

// True if these words say the statement, and none of them is left over.
spec fn Statement.uses_all(self, words: [Str]) -> Bool {
  match self {
    :picture(label) =>
      words is [keyword, name] and keyword.equals_no_case_ascii("picture") and name == label.name
    :event(label) =>
      words is [keyword, name] and keyword.equals_no_case_ascii("event") and name == label.name
    :sequence(earlier, later) => words is [one, keyword, other] and match keyword.lower_ascii() {
      "before" => one == earlier and other == later
      "after" => one == later and other == earlier
      else => false
    }
    :dating(name, period) => words is [subject, keyword, ..]
      and subject == name
      and keyword.lower_ascii() == "dated"
      and periods.parse(words[2..]) returns written
      and written == period
  }
}

fn parse_label(name: Str, note: Str?) -> Label {
  // No clue could begin with such a name.
  if name.starts_with("#") { fail Problem.name_starts_comment }
  if name.ends_with(":") { fail Problem.name_ends_in_colon }
  Label { name, note: unicode.trim(note else "") }
}

fn parse_statement(text: Str) -> Statement {
  // No word before the note is ignored.
  claim if succeeds { result.uses_all(words_in(cut_note(text).0)) }

  (head, note) = cut_note(text)
  words = words_in(head)

  // A hidden character could hide the # at the start of a name, or make two names of one.
  for word in words {
    if word.chars.any(is_hidden) { fail Problem.hidden_character(word) }
  }

  if words.size < 2 { fail Problem.not_understood }
  if words is [keyword, name] {
    if keyword.equals_no_case_ascii("picture") { return :picture(parse_label(name, note)) }
    if keyword.equals_no_case_ascii("event") { return :event(parse_label(name, note)) }
  }

  match words[1].lower_ascii() {
    "before" if words.size == 3 => :sequence(words[0], words[2])
    "after" if words.size == 3 => :sequence(words[2], words[0])
    "dated" => :dating(words[0], periods.parse(words[2..]) catch e { fail Problem.bad_date(e) })
    else => fail Problem.not_understood
  }
}

// A word with a colon in it may have been meant to start a note.
fn with_any_hint(problem: Problem, text: Str) -> Problem {
  is_unreadable = problem is :not_understood | :bad_date(:unreadable)
  if is_unreadable and cut_note(text).0.has(':') { :with_colon_hint(problem) } else { problem }
}

// A line that isn't blank or a comment.
data Line { statement: Statement, source: Source }

spec fn is_called(labels: [Label], subject: Int, name: Str) -> Bool {
  0 <= subject < labels.size and name_key(labels[subject].name) == name_key(name)
}

// True if the clue says just what this line does, and quotes it.
spec fn Line.gives_sequence(self, clue: Sequence, labels: [Label]) -> Bool {
  clue.source == @source
    and @statement is :sequence(earlier, later)
    and is_called(labels, clue.earlier, earlier)
    and is_called(labels, clue.later, later)
}

spec fn Line.gives_dating(self, clue: Dating, labels: [Label]) -> Bool {
  clue.source == @source
    and @statement is :dating(name, period)
    and is_called(labels, clue.subject, name)
    and clue.period == period
}

// True if the picture or the event that this line lists, if any, is among those of its kind.
spec fn Line.is_listed(self, pictures: [Label], events: [Label]) -> Bool {
  match @statement {
    :picture(label) => pictures.has(label)
    :event(label) => events.has(label)
    :sequence(_, _) | :dating(_, _) => true
  }
}

// True if the clue that this line gives, if any, is among these.
spec fn Line.is_given(self, labels: [Label], sequences: [Sequence], datings: [Dating]) -> Bool {
  match @statement {
    :picture(_) | :event(_) => true
    :sequence(_, _) => any clue in sequences { @gives_sequence(clue, labels) }
    :dating(_, _) => any clue in datings { @gives_dating(clue, labels) }
  }
}

// The pictures, or the events, in the order listed.
type Roster {
  numbers: Map<Text, Int> = Map(),  // By each name's key.
  labels: List<Label> = [],
}
  claim every key, number in @numbers {
    0 <= number < @labels.size and name_key(@labels[number].name) == key
  }
  claim every number, label in @labels { @numbers.get(name_key(label.name)) == some(number) }

fn Roster.find(self, name: Str) -> Int? { @numbers.get(name_key(name)) }

fn Roster.add(edit self, label: Label) {
  proved require @find(label.name) is none

  @numbers[name_key(label.name)] = @labels.size
  @labels.push(label)
}

type Names { pictures: Roster = Roster {}, events: Roster = Roster {} }
  claim every key, _ in @pictures.numbers { not @events.numbers.has(key) }

// Each Subject's label.
spec fn Names.labels(self) -> [Label] { @pictures.labels + @events.labels }

spec fn Names.has(self, line: Line) -> Bool { line.is_listed(@pictures.labels, @events.labels) }

spec fn Names.is_only_from(self, lines: [Line]) -> Bool {
  (every label in @pictures.labels {
    any line in lines { line.statement == :picture(label) }
  })
    and (every label in @events.labels {
      any line in lines { line.statement == :event(label) }
    })
}

fn Names.check_unused(self, name: Str) {
  if @pictures.find(name) is not none { fail Problem.repeated_picture(name) }
  if @events.find(name) is not none { fail Problem.repeated_event(name) }
}

fn Names.add(edit self, line: Line) {
  claim if succeeds { @has(line) }
  claim every other: Line {
    if (old self).has(other) { @has(other) }
  }

  claim every lines: List<Line> {
    if (old self).is_only_from(lines) and lines.has(line) { @is_only_from(lines) }
  }

  match line.statement {
    :picture(label) => {
      @check_unused(label.name)
      @pictures.add(label)
      if @pictures.labels.size > max_pictures { fail Problem.too_many_pictures }
    }
    :event(label) => {
      @check_unused(label.name)
      @events.add(label)
      if @events.labels.size > max_events { fail Problem.too_many_events }
    }
    :sequence(_, _) | :dating(_, _) => {}
  }
}

fn Names.find(self, name: Str) -> Subject {
  claim if succeeds { is_called(@labels(), result, name) }

  if @pictures.find(name) is some(number) {
    if number >= max_pictures { fail Problem.too_many_pictures }
    return number
  }

  number = @events.find(name) else fail Problem.unknown_name(name)
  if number >= max_events { fail Problem.too_many_events }
  @pictures.labels.size + number
}

type Clues { sequences: List<Sequence> = [], datings: List<Dating> = [] }

spec fn Clues.has(self, line: Line, names: Names) -> Bool {
  line.is_given(names.labels(), @sequences, @datings)
}

spec fn Clues.is_only_from(self, lines: [Line], names: Names) -> Bool {
  (every clue in @sequences {
    any line in lines { line.gives_sequence(clue, names.labels()) }
  })
    and (every clue in @datings {
      any line in lines { line.gives_dating(clue, names.labels()) }
    })
}

fn Clues.add(edit self, line: Line, names: Names) {
  claim if succeeds { @has(line, names) }
  claim every other: Line {
    if (old self).has(other, names) { @has(other, names) }
  }

  claim every lines: List<Line> {
    if (old self).is_only_from(lines, names) and lines.has(line) { @is_only_from(lines, names) }
  }

  source = line.source
  match line.statement {
    :picture(_) | :event(_) => {}
    :sequence(earlier, later) =>
      @sequences.push(Sequence { earlier: names.find(earlier), later: names.find(later), source })
    :dating(name, period) => @datings.push(Dating { subject: names.find(name), period, source })
  }
}

// Whatever an editor may show as the end of a line has to end it here too, or a comment or a note
// could swallow the clue after it. CR LF comes before CR, so that it ends just one line.
const other_line_endings: List<Text> = [
  "\r\n",
  "\r",
  "\u{b}",   // A vertical tab, which is a word processor's line break.
  "\u{c}",   // A form feed.
  "\u{1c}",  // The file, group and record separators.
  "\u{1d}",
  "\u{1e}",
  "\u{85}",  // Unicode's next line, line separator and paragraph separator.
  "\u{2028}",
  "\u{2029}",
]

fn split_lines(file: [u8]) -> List<List<u8>> {
  var plain = copy (file.strip_prefix("\u{feff}") else file)
  for ending in other_line_endings { plain = plain.replace(ending, "\n") }
  plain.split('\n').map(line => copy line)
}

// One or more #, and then a space or the end of the line.
spec fn is_comment(text: Str) -> Bool {
  any end in 1..=text.size {
    (every at in 0..end { text[at] == '#' }) and is_space_or_end(text, end)
  }
}

fn read_line(line_number: Int, bytes: [u8]) -> Line? {
  // Only a blank line or a comment is skipped, and any other keeps its number and its text.
  claim if succeeds {
    bytes.utf8() is some(written) and match result {
      none => unicode.trim(written).size == 0 or is_comment(unicode.trim(written))
      some(line) =>
        line.source.line_number == line_number and line.source.text == unicode.trim(written)
    }
  }

  // What it says is read from the whole of that text.
  claim if succeeds and result is some(line) {
    parse_statement(line.source.text) returns statement and statement == line.statement
  }

  text = unicode.trim(bytes.utf8() else fail Problem.not_utf8)
  if text.is_empty() { return none }
  if text.starts_with("#") {
    if is_space_or_end(text, text.bytes.skip(0, "#")) { return none }
    fail Problem.not_a_comment
  }

  statement = parse_statement(text) catch problem { fail with_any_hint(problem, text) }
  Line { statement, source: Source { line_number, text } }
}

// What the file has at this number, unless that's blank, a comment or a mistake.
spec fn line_at(file: [List<u8>], number: Int) -> Line? {
  if 1 <= number <= file.size and read_line(number, file[number - 1]) returns found {
    found
  } else {
    none
  }
}

fn read_lines(file: [List<u8>], edit mistakes: List<Mistake>) -> List<Line> {
  claim if mistakes.is_empty() {
    every index, bytes in file {
      read_line(index + 1, bytes) returns found and if found is some(line) { result.has(line) }
    }
  }

  claim every line in result { line_at(file, line.source.line_number) == some(line) }

  var lines = List<Line>()
  for index, bytes in file {
    line_number = index + 1
    found = read_line(line_number, bytes) catch problem {
      mistakes.push(Mistake { line_number, problem })
      continue
    }

    if found is some(line) { lines.push(line) }
  }

  lines
}

fn gather_names(lines: [Line], edit mistakes: List<Mistake>) -> Names {
  claim mistakes.size >= (old mistakes).size
  claim if mistakes.is_empty() {
    every line in lines { result.has(line) }
  }

  claim result.is_only_from(lines)

  var names = Names {}
  for line in lines {
    names.add(line) catch problem {
      mistakes.push(Mistake { line_number: line.source.line_number, problem })
    }
  }

  names
}

fn gather_clues(lines: [Line], names: Names, edit mistakes: List<Mistake>) -> Clues {
  claim mistakes.size >= (old mistakes).size
  claim if mistakes.is_empty() {
    every line in lines { result.has(line, names) }
  }

  claim result.is_only_from(lines, names)

  var clues = Clues {}
  for at, line in lines {
    invariant if mistakes.is_empty() {
      every done in lines[..at] { clues.has(done, names) }
    }

    invariant clues.is_only_from(lines, names)

    clues.add(line, names) catch problem {
      mistakes.push(Mistake { line_number: line.source.line_number, problem })
    }
  }

  clues
}

// Fails with all of the file's mistakes, in order.
pub fn parse(file: [u8]) -> Evidence {
  // No line is silently dropped: if the file is accepted, then all that it says is in the evidence.
  claim if succeeds {
    every index, bytes in split_lines(file) {
      read_line(index + 1, bytes) returns found
        and if found is some(line) {
          line.is_listed(result.pictures, result.events)
            and line.is_given(result.labels(), result.sequences, result.datings)
        }
    }
  }

  // No clue is made up, and each quotes the line that says it.
  claim if succeeds {
    every clue in result.sequences {
      line_at(split_lines(file), clue.source.line_number) is some(line)
        and line.gives_sequence(clue, result.labels())
    }
  }

  claim if succeeds {
    every clue in result.datings {
      line_at(split_lines(file), clue.source.line_number) is some(line)
        and line.gives_dating(clue, result.labels())
    }
  }

  // No picture or event is made up or there twice. For a picture, that would multiply the orders.
  claim if succeeds {
    every label in result.pictures {
      any number: Int {
        line_at(split_lines(file), number) is some(line) and line.statement == :picture(label)
      }
    }
  }

  claim if succeeds {
    every label in result.events {
      any number: Int {
        line_at(split_lines(file), number) is some(line) and line.statement == :event(label)
      }
    }
  }

  claim if succeeds {
    every j in 0..result.labels().size {
      every i in 0..j {
        name_key(result.labels()[i].name) != name_key(result.labels()[j].name)
      }
    }
  }

  var mistakes = List<Mistake>()
  lines = read_lines(split_lines(file), edit mistakes)

  // The names go first, so that a clue may use one that's listed further down.
  names = gather_names(lines, edit mistakes)
  clues = gather_clues(lines, names, edit mistakes)
  if not mistakes.is_empty() {
    fail Mistakes { list: mistakes.sorted_by(each => each.line_number) }
  }

  Evidence {
    pictures: names.pictures.labels,
    events: names.events.labels,
    sequences: clues.sequences,
    datings: clues.datings,
  }
}

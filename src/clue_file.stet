// Reads the file that the volunteers write. Every line is blank, a comment, a picture, a clue or a
// mistake, and a file with any mistake gives no evidence at all.
import unicode
import ./evidence { Dating, Evidence, Label, Sequence, Source }
import ./orders { Picture, max_pictures }
import ./periods { Period }

pub type Problem =
  | not_utf8
  | not_understood
  | bad_date(periods.Problem)
  | name_starts_comment
  | repeated_picture(Text)
  | unknown_picture(Text)
  | too_many_pictures

pub fn Problem.message(self) -> Text {
  match self {
    :not_utf8 => "this isn't UTF-8 text, so save the file as UTF-8"
    :not_understood => "expected 'picture A', 'A before B', 'A after B' or 'A dated 1905'"
    :bad_date(:unreadable) =>
      "expected a real date such as '1905', 'June 1905', '14 June 1905', '1890 to 1895', "
        + "'1900 or earlier' or '1900 or later'"
    :bad_date(:backwards) => "the range ends before it starts"
    :name_starts_comment => "a name can't start with #, which starts a comment"
    :repeated_picture(name) => "there's already a picture called '{name}'"
    :unknown_picture(name) => "there's no picture called '{name}'"
    :too_many_pictures => "too many pictures: the most that can be counted is {max_pictures}"
  }
}

pub data Mistake { line_number: Int, problem: Problem }
pub data Mistakes { list: List<Mistake> }

// What a line says, before its names are looked up.
type Statement = picture(Label) | sequence(earlier: Text, later: Text) | dating(name: Text, Period)

fn parse_statement(text: Str) -> Statement {
  (head, note) = text.cut(':')

  // Words are trimmed as lines are, or a no-break space could hide the # at the start of a name.
  words = head.words().map(word => unicode.trim(word)).filter(word => not word.is_empty())
  if words.size < 2 { fail Problem.not_understood }
  if words.size == 2 and words[0].equals_no_case_ascii("picture") {
    // Otherwise the clues that began with this name would be taken for comments.
    if words[1].starts_with("#") { fail Problem.name_starts_comment }
    return :picture(Label { name: words[1], description: unicode.trim(note else "") })
  }

  match words[1].lower_ascii() {
    "before" if words.size == 3 => :sequence(words[0], words[2])
    "after" if words.size == 3 => :sequence(words[2], words[0])
    "dated" => :dating(words[0], periods.parse(words[2..]) catch e { fail Problem.bad_date(e) })
    else => fail Problem.not_understood
  }
}

type Builder {
  numbers: Map<Text, Int> = Map(),  // By each name's key.
  labels: List<Label> = [],
  sequences: List<Sequence> = [],
  datings: List<Dating> = [],
}

fn Builder.add_picture(edit self, label: Label) {
  key = unicode.name_key(label.name)
  if @numbers.has(key) { fail Problem.repeated_picture(label.name) }
  @numbers[key] = @labels.size
  @labels.push(label)
  if @labels.size > max_pictures { fail Problem.too_many_pictures }
}

fn Builder.find(self, name: Str) -> Picture {
  number = @numbers.get(unicode.name_key(name)) else fail Problem.unknown_picture(name)
  Picture.of(number) else fail Problem.too_many_pictures
}

fn Builder.add(edit self, statement: Statement, source: Source) {
  match statement {
    :picture(label) => @add_picture(label)
    :sequence(earlier, later) =>
      @sequences.push(Sequence { earlier: @find(earlier), later: @find(later), source })
    :dating(name, period) => @datings.push(Dating { picture: @find(name), period, source })
  }
}

// Whatever an editor may show as the end of a line has to end it here too, or a comment or a note
// could swallow the clue after it. CR LF comes before CR, so that it ends just one line.
const other_line_endings: List<Text> = [
  "\r\n",
  "\r",
  "\u{b}",   // A vertical tab, which is a word processor's line break.
  "\u{c}",   // A form feed.
  "\u{1c}",  // The file, group and record separators.
  "\u{1d}",
  "\u{1e}",
  "\u{85}",  // Unicode's next line, line separator and paragraph separator.
  "\u{2028}",
  "\u{2029}",
]

fn split_lines(file: [u8]) -> List<List<u8>> {
  var plain = copy (file.strip_prefix("\u{feff}") else file)
  for ending in other_line_endings { plain = plain.replace(ending, "\n") }
  plain.split('\n').map(line => copy line)
}

// Fails with all of the file's mistakes, in order.
pub fn parse(file: [u8]) -> Evidence {
  var statements = List<(Statement, Source)>(), mistakes = List<Mistake>()
  for index, line in split_lines(file) {
    line_number = index + 1
    {
      text = unicode.trim(line.utf8() else fail Problem.not_utf8)
      if text.is_empty() or text.starts_with("#") { continue }
      statements.push((parse_statement(text), Source { line_number, text }))
    } catch problem {
      mistakes.push(Mistake { line_number, problem })
    }
  }

  // The pictures go first, so that a clue may name one that's listed further down.
  statements.sort_by(((statement, _)) => statement is not :picture(_))
  var builder = Builder {}
  for (statement, source) in statements {
    builder.add(statement, source) catch problem {
      mistakes.push(Mistake { line_number: source.line_number, problem })
    }
  }

  if not mistakes.is_empty() {
    fail Mistakes { list: mistakes.sorted_by(each => each.line_number) }
  }

  Evidence { labels: builder.labels, sequences: builder.sequences, datings: builder.datings }
}

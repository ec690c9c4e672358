// Reads what one line says, from the words before its note.
part of clue_file

// What a line says, before its names are looked up.
type Statement =
  | picture(Label)
  | event(Label)
  | sequence(earlier: Text, later: Text)
  | dating(name: Text, Period)

fn parse_statement(text: Str) -> Statement {
  // No word before the note is ignored.
  claim if succeeds { result.uses_all(words_in(cut_note(text).0)) }

  (head, note) = cut_note(text)
  words = words_in(head)

  // A hidden character could hide the # at the start of a name, or make two names of one.
  for word in words {
    if word.chars.any(is_hidden) { fail Problem.hidden_character(word) }
  }

  if words.size < 2 { fail Problem.not_understood }
  if words is [keyword, name] {
    if keyword.equals_no_case_ascii("picture") { return :picture(parse_label(name, note)) }
    if keyword.equals_no_case_ascii("event") { return :event(parse_label(name, note)) }
  }

  match words[1].lower_ascii() {
    "before" if words.size == 3 => :sequence(words[0], words[2])
    "after" if words.size == 3 => :sequence(words[2], words[0])
    "dated" => :dating(words[0], periods.parse(words[2..]) catch e { fail Problem.bad_date(e) })
    else => fail Problem.not_understood
  }
}

// Returns what comes before the line's note, and the note if there is one.
fn cut_note(text: Str) -> (Str, Str?) {
  // Nothing is set aside but a note, which starts at the first colon with a space or nothing next.
  claim match result {
    (head, none) => head == text
    (head, some(note)) => text == "{head}:{note}" and starts_note(text, head.size)
  }

  claim every at in 0..result.0.size { not starts_note(text, at) }

  for at, byte in text.bytes {
    if byte == ':' and is_space_or_end(text, at + 1) { return (text[..at], text[at + 1..]) }
  }

  (text, none)
}

// Words are trimmed as lines are, or a no-break space could hide the # at the start of a name.
fn words_in(text: Str) -> List<Str> {
  // Only spaces are left out. An edit that dropped a word here would get past the other claims.
  claim result == text.words().map(word => unicode.trim(word)).filter(word => word.size > 0)

  text.words().map(word => unicode.trim(word)).filter(word => not word.is_empty())
}

// Pasted text often holds characters that leave no mark of their own. A blank braille cell and the
// place of a pasted picture are two of them, though Unicode counts them as symbols.
fn is_hidden(c: Char) -> Bool {
  if c.is_space() { return false }
  not unicode.is_printable(c) or unicode.is_default_ignorable(c) or c is '\u{2800}' | '\u{fffc}'
}

fn parse_label(name: Str, note: Str?) -> Label {
  // No clue could begin with such a name.
  if name.starts_with("#") { fail Problem.name_starts_comment }
  if name.ends_with(":") { fail Problem.name_ends_in_colon }
  Label { name, note: unicode.trim(note else "") }
}

// The rest of this file defines the terms that the claims use.

spec fn starts_note(text: Str, at: Int) -> Bool {
  0 <= at < text.size and text[at] == ':' and is_space_or_end(text, at + 1)
}

// True if these words say the statement, and none of them is left over.
spec fn Statement.uses_all(self, words: [Str]) -> Bool {
  match self {
    :picture(label) =>
      words is [keyword, name] and keyword.equals_no_case_ascii("picture") and name == label.name
    :event(label) =>
      words is [keyword, name] and keyword.equals_no_case_ascii("event") and name == label.name
    :sequence(earlier, later) => words is [one, keyword, other] and match keyword.lower_ascii() {
      "before" => one == earlier and other == later
      "after" => one == later and other == earlier
      else => false
    }
    :dating(name, period) => words is [subject, keyword, ..]
      and subject == name
      and keyword.lower_ascii() == "dated"
      and periods.parse(words[2..]) returns written
      and written == period
  }
}

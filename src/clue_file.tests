fn mistakes_in(file: [u8]) -> List<(Int, Problem)> {
  _ = parse(file) catch e {
    return e.list.map(mistake => (mistake.line_number, mistake.problem))
  }

  []
}

fn pairs_in(file: Str) -> List<(Subject, Subject)> {
  parse(file).sequences.map(clue => (clue.earlier, clue.later))
}

test "reads pictures, clues and dates, and keeps each clue's line" {
  evidence = parse(
    "# The box\n\npicture a: Quay: low tide\n  b AFTER a: why \npicture b\nb dated June 1905\n"
  )

  expect evidence.pictures
    == [Label { name: "a", note: "Quay: low tide" }, Label { name: "b", note: "" }]
  expect evidence.sequences == [
    Sequence { earlier: 0, later: 1, source: Source { line_number: 4, text: "b AFTER a: why" } },
  ]
  source = Source { line_number: 6, text: "b dated June 1905" }
  expect evidence.datings
    == [Dating { subject: 1, period: periods.parse(["June", "1905"]), source }]
}

test "a name matches in any case, and however its fada was typed" {
  expect pairs_in("picture Sráid\npicture cé\nSRA\u{301}ID before CÉ") == [(0, 1)]
  expect mistakes_in("picture cé\npicture CÉ") == [(2, :repeated_picture("CÉ"))]
  expect mistakes_in("picture cé\nce dated 1900") == [(2, :unknown_name("ce"))]
}

test "two kinds of no-break space don't make two pictures of one" {
  expect mistakes_in("picture Main\u{a0}St\npicture Main\u{202f}St")
    == [(2, :repeated_picture("Main\u{202f}St"))]
}

test "names match whichever spaces are inside them, but not with the spaces elsewhere" {
  spaces = range_of_codes(0x80, 0x3001)
    .filter_map(code => Char.of(u32(code)))
    .filter(c => unicode.category(c) is :space_separator)
  expect spaces.size == 16
  for one in spaces {
    for other in spaces {
      pictures = "picture 12{one}3\npicture 1{one}23\npicture 123\n"
      expect pairs_in("{pictures}12{other}3 before 1{other}{one}23") == [(0, 1)]
      expect mistakes_in("{pictures}picture 12{other}3") == [(4, :repeated_picture("12{other}3"))]
    }
  }
}

test "a picture may be named by a number or a keyword" {
  file = "picture picture\npicture before\npicture 1900\npicture before before\nbefore after 1900"
  expect pairs_in(file) == [(0, 1), (2, 1)]
}

// Written out apart from the program's list, so that one slip can't change both.
fn ends_a_line(c: Char) -> Bool { Int(c) is 10..=13 | 28..=30 | 133 | 8232 | 8233 }

test "no line ending hides a clue" {
  lines = ["\u{feff}picture a: note", "picture b", "# comment", "a before b: note", "", "b after a"]
  ending = each("\n", "\r\n", "\r", "\u{b}", "\u{c}", "\u{85}", "\u{2028}", "\u{2029}", "\u{1e}")
  expect parse(lines.join(ending)).sequences.map(clue => clue.source.line_number) == [4, 6]
}

test "a comment or a note runs to the next line ending, and no other character ends it" {
  start = each("# note", "picture c: note", "a dated 1900: note")
  for code in range_of_codes(0, 0x180) + range_of_codes(0x2000, 0x2070) + [0xfeff, 0x12028] {
    c = Char.of(u32(code)) else panic("these are all characters")
    expect pairs_in("picture a\npicture b\n{start}{c}a before b").size == Int(ends_a_line(c))
  }
}

fn range_of_codes(start: Int, end: Int) -> List<Int> { List.filled_by(end - start, i => start + i) }

// Every kind of space that can be inside a line, written out apart from the program's rule.
fn is_a_space(c: Char) -> Bool {
  Int(c) is 9 | 32 | 0xa0 | 0x1680 | 0x2000..=0x200a | 0x202f | 0x205f | 0x3000
}

// All of the spaces, and plenty of other characters of each size.
fn characters_within_a_line() -> List<Char> {
  (range_of_codes(0, 0x3100) + [0xfeff, 0x10020])
    .filter_map(code => Char.of(u32(code)))
    .filter(c => not ends_a_line(c))
}

test "a line that starts with # is a comment only if a space or its end follows the last #" {
  start = each("#", "##", " \u{a0}####")
  rest = each("", "2 before 13", "- # -")
  for c in characters_within_a_line() {
    is_skipped = is_a_space(c) or (c == '#' and rest == "")
    expect mistakes_in("{start}{c}{rest}").size == Int(not is_skipped)
  }
}

test "a heading or a rule needs a space after its # too" {
  line = each("#note", "#---", "##Box 4", "#: note", "#\u{200b} note")
  expect mistakes_in("picture a\n{line}") == [(2, :not_a_comment)]
}

test "only a space after a colon sets the rest of a line aside" {
  line = each("picture c", "a before b", "b after a", "a dated 1900", "a dated 1900 or later")
  pictures = "picture a\npicture b\n"
  without_note = meaning("{pictures}{line}")
  for c in characters_within_a_line() {
    expect (meaning("{pictures}{line}:{c}13") == without_note) == is_a_space(c)
  }
}

test "a name may hold a colon anywhere but at its end" {
  name = each("1975:12", ":a", "a::b", "a:#", "é:é")
  expect parse("picture {name}: at 10:15: dawn").pictures
    == [Label { name, note: "at 10:15: dawn" }]
  expect pairs_in("picture a\npicture {name}:\n{name} before a\na before {name}:\u{3000}why")
    == [(1, 0), (0, 1)]

  note = each(":", ": why", ":\u{a0}why")
  expect mistakes_in("picture {name}:{note}") == [(1, :name_ends_in_colon)]
  expect mistakes_in("picture {name}\n{name} before {name}:{note}")
    == [(2, :unknown_name("{name}:"))]
}

test "bytes that aren't UTF-8 can't hide a clue in a comment" {
  // 0x85 by itself is how an 8-bit file would write U+0085.
  expect mistakes_in(concat(["picture a\n# note", [0x85], "a before a"])) == [(2, :not_utf8)]
}

test "a space of any kind can't disguise a name that starts with #, or stand for a name" {
  space = each("\u{a0}", "\u{2003}", "\u{3000}")
  expect mistakes_in("picture a\npicture {space}#b\n{space}#b before a")
    == [(2, :name_starts_comment), (3, :not_a_comment)]
  expect mistakes_in("picture {space}: a note") == [(1, :not_understood)]
  expect pairs_in("picture a\npicture Main{space}St\nMain{space}St {space}before a") == [(1, 0)]
}

test "an invisible character can't disguise a name that starts with #" {
  expect parse("picture \u{200b}#1\npicture b\n#1 before b") fails Mistakes { .. }
}

test "an invisible character can't make two pictures of one" {
  file = "picture quay\npicture quay\u{200b}\npicture b\nquay before b\nb before quay\u{200b}"
  expect parse(file) fails Mistakes { .. }
  expect parse("picture a\u{1}\npicture a\u{2}") fails Mistakes { .. }
}

// The characters that leave no mark of their own, from Unicode's tables and not the program's rule.
fn invisible_characters() -> List<Char> {
  var codes: List<Int> = [0x2800, 0xfffc]  // A blank braille cell, and a pasted picture's place.
  for property in ["Control", "Format", "Default_Ignorable_Code_Point"] {
    ranges = unicode.property_ranges(property) else panic("Unicode has this property")
    for range in ranges.chunks(2) { codes += range_of_codes(range[0], range[1] + 1) }
  }

  codes.filter_map(code => Char.of(u32(code))).filter(c => c != '\t' and not ends_a_line(c))
}

// The names and the clues, or none if the file is refused.
fn meaning(file: Str) -> (List<Text>, List<(Subject, Subject)>, List<(Subject, Period)>)? {
  evidence = parse(file) catch _ { return none }
  (
    evidence.pictures.map(label => copy label.name),
    evidence.sequences.map(clue => (clue.earlier, clue.later)),
    evidence.datings.map(clue => (clue.subject, clue.period)),
  )
}

test "a file with an invisible character anywhere means what it seems to, or is refused" {
  seen = each(
    "picture a\npicture b\na after b",
    "picture a\n#\na dated 1900",
    "picture #1",
    "picture ab\npicture ab",
    "picture :",
  )

  expected = meaning(seen)
  for c in invisible_characters() {
    for at in 0..=seen.size {
      found = meaning("{seen[..at]}{c}{seen[at..]}")
      expect found is none or found == expected
    }
  }
}

test "a name may be in any script, and a note or a comment may hold anything" {
  name = each("Sra\u{301}id", "O’Brien's", "ḃ⁊", "1975.12/3", "no#1", "橋", "جسر", "☘")
  expect pairs_in("picture a: \u{200b}\n# \u{ad}\npicture {name}\n{name} before a: \u{1}")
    == [(1, 0)]
}

test "a line that isn't understood is a mistake" {
  line =
    each("a", "a before", "a befor b", "a before b a", "a before b # why", "picture c d", ": a")
  expect mistakes_in("picture a\npicture b\n{line}") == [(3, :not_understood)]
}

// All that a line may say, if its only date is 14 June 1905, written to the day, month or year.
fn is_a_whole_line(words: [Str]) -> Bool {
  dates = ["1905", "June 1905", "14 June 1905"]
  match words {
    ["picture" | "event", _] | [_, "before" | "after", _] => true
    [_, "dated", ..] => {
      written = words[2..].join(" ")
      dates.any(date => {
        written.strip_prefix(date) is some(rest)
          and (rest is "" | " or earlier" | " or later" or dates.any(end => rest == " to {end}"))
      })
    }
    else => false
  }
}

const whole_lines: List<Text> = [
  "picture a",
  "event a",
  "a before b",
  "a after b",
  "a dated 1905",
  "a dated June 1905",
  "a dated 14 June 1905",
  "a dated 1905 to 14 June 1905",
  "a dated 14 June 1905 to 1905",
  "a dated 14 June 1905 to 14 June 1905",
  "a dated 1905 or earlier",
  "a dated 14 June 1905 or later",
]

const extra_words: List<Text> =
  "c and the # , (?) c:d picture event before after dated 14 June 1905 to or earlier later".words()
    .map(word => copy word)

fn is_accepted(line: Str) -> Bool {
  _ = read_line(1, line) catch _ { return false }
  true
}

// Puts the extra words at each place in each kind of line.
fn expect_none_ignored(extras: [Str]) {
  for line in whole_lines {
    words = line.words().list()
    for at in 0..=words.size {
      longer = words[..at] + extras + words[at..]
      for note in ["", ": and c"] {
        expect is_accepted(longer.join(" ") + note) == (longer[0] == "#" or is_a_whole_line(longer))
      }
    }
  }
}

test "one or two extra words anywhere in a line are refused, unless they make another whole line" {
  first = extra_words[each(0..extra_words.size)]
  expect_none_ignored([first])
  for second in extra_words { expect_none_ignored([first, second]) }
}

type Picks = List<u8> where it.size <= 20

test "no longer run of extra words is ignored either" (picks: Picks) {
  expect_none_ignored(picks.map(pick => extra_words[Int(pick) % extra_words.size][..]))
}

test "only an unreadable line or date with a colon in one of its words gets the hint about notes" {
  note = each("", ":", ": at 10:15")
  lines = [
    "a:b",
    "picture b :note",
    "a:b befor a",
    "a dated 1900:postmark",
    "a:b dated 19",
    "a befor a",
    "a dated 19",
    "a:b dated 1901 to 1900",
    "a before a:why",
  ]

  expect mistakes_in("picture a\n" + lines.map(line => "{line}{note}\n").join("")) == [
    (2, :with_colon_hint(:not_understood)),
    (3, :with_colon_hint(:not_understood)),
    (4, :with_colon_hint(:not_understood)),
    (5, :with_colon_hint(:bad_date(:unreadable))),
    (6, :with_colon_hint(:bad_date(:unreadable))),
    (7, :not_understood),
    (8, :bad_date(:unreadable)),
    (9, :bad_date(:backwards)),
    (10, :unknown_name("a:why")),
  ]
}

test "every mistake is reported, in order" {
  file = concat(["a before z\npicture a\npicture #1\na dated 19\na dated 1901 to 1900\n", [0xe1]])
  expect mistakes_in(file) == [
    (1, :unknown_name("z")),
    (3, :name_starts_comment),
    (4, :bad_date(:unreadable)),
    (5, :bad_date(:backwards)),
    (6, :not_utf8),
  ]
}

test "24 pictures are allowed, and a 25th isn't" {
  pictures = List.filled_by(24, i => "picture p{i}\n").join("")
  expect pairs_in("{pictures}p23 before p0") == [(23, 0)]
  expect mistakes_in("{pictures}picture p24\np24 before p0")
    == [(25, :too_many_pictures), (26, :too_many_pictures)]
}

test "events are numbered after the pictures, wherever they're listed" {
  file =
    "EVENT fire: The mill burns\npicture a\na after Fire\nevent flood\npicture b\nflood before b"
  expect parse(file).events
    == [Label { name: "fire", note: "The mill burns" }, Label { name: "flood", note: "" }]
  expect pairs_in(file) == [(2, 0), (3, 1)]
}

test "an event's name follows the rules for a picture's" {
  expect mistakes_in("event #1\nevent a:: b\nevent a\u{200b}\nevent the fire\nevent") == [
    (1, :name_starts_comment),
    (2, :name_ends_in_colon),
    (3, :hidden_character("a\u{200b}")),
    (4, :not_understood),
    (5, :not_understood),
  ]
  expect pairs_in("picture event\nevent dated\nevent before dated\nevent dated 1900") == [(0, 1)]
}

test "a name that's taken is a mistake on the later line, whichever kind each is" {
  (first, second) = (each("picture", "event"), each("picture", "event"))
  problem: Problem = if first == "event" { :repeated_event("CÉ") } else { :repeated_picture("CÉ") }
  expect mistakes_in("{first} cé\n{second} CÉ\n{first} CÉ") == [(2, problem), (3, problem)]
}

test "100 events are allowed besides 24 pictures, and each one more is a mistake" {
  full = List.filled_by(100, i => "event e{i}\n").join("")
    + List.filled_by(24, i => "picture p{i}\n").join("")
  expect pairs_in("{full}e99 before p23") == [(123, 23)]
  expect mistakes_in("{full}event x\nevent y\ny before p0")
    == [(125, :too_many_events), (126, :too_many_events), (127, :too_many_events)]
  expect mistakes_in("{full}picture x\ne99 before p0") == [(125, :too_many_pictures)]
}

test "after any damage, each line that isn't blank or a comment is used, or the file is refused" (
  position: u16,
  new_byte: u8?,
) {
  var file = copy "picture a: x\npicture b\n# c\na before b: y\nb dated 4 May 1900 or later\n".bytes
  index = Int(position) % file.size
  if new_byte is some(byte) { file[index] = byte } else { file.truncate(index) }
  evidence = parse(file) catch e {
    expect not e.list.is_empty()
    return
  }

  lines = unicode.split_where(file.utf8_lossy(), ends_a_line).map(line => copy line.trim())
  expect evidence.pictures.size + evidence.sequences.size + evidence.datings.size
    == lines.count(line => line.words().first() is some(word) and word.count("#") < word.size)
}

type Name = Int where 0 <= it < 3
type Written = blank | comment | before(Name, Name) | after(Name, Name) | dated(Name)
type Ending = Int where 0 <= it < 6
type Page = List<(Written, Ending)> where it.size <= 24

test "a good file is accepted with every clue on its own line, however its lines end" (page: Page) {
  endings = ["\n", "\r\n", "\r", "\u{c}", "\u{85}", "\u{2028}"]
  var file = "", sequences = List<Sequence>(), datings = List<Dating>()
  for index, (written, ending) in page {
    text: Text = match written {
      :blank => ""
      :comment => "# p0 before p1"
      :before(a, b) => "p{a} before P{b}: p{b} before p{a}"
      :after(a, b) => "p{a}\tafter p{b}"
      :dated(a) => "p{a} dated 1900 or later: or earlier"
    }

    // The space keeps a CR and the LF of a blank line after it from being one ending.
    file += " {text}{endings[ending]}"
    source = Source { line_number: index + 1, text }
    match written {
      :blank | :comment => {}
      :before(a, b) => sequences.push(Sequence { earlier: a, later: b, source })
      :after(a, b) => sequences.push(Sequence { earlier: b, later: a, source })
      :dated(a) =>
        datings.push(Dating { subject: a, period: periods.parse(["1900", "or", "later"]), source })
    }
  }

  evidence = parse(file + "picture p0\npicture p1\npicture p2")
  expect evidence.sequences == sequences and evidence.datings == datings
}

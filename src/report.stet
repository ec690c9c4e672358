// Lays out what was found, for a terminal or a printout.
import printf
import unicode
import ./choice { Choice }
import ./evidence { Chosen, Evidence, Label, Link, Source }
import ./figures { share, with_commas }
import ./findings { Question }
import ./loops { Loop }
import ./orders { Count, Tally }
import ./ranges { Bound, Range }

// A clue file may have been passed around, so its text isn't allowed to control the terminal.
fn printable(text: Str) -> Text { printf.replace_control_chars(text.replace("\t", " ")) }

fn name(label: Label) -> Text { printable(label.name) }

fn note(label: Label) -> Text { printable(label.note) }

fn indented_table(rows: [List<Text>], alignments: [unicode.Align]) -> Text {
  unicode.format_table(rows, alignments).lines().map(line => "  {line.trim_end()}\n").join("")
}

fn order_count(count: Count) -> Text {
  if count == 1 { "1 order" } else { "{with_commas(count)} orders" }
}

fn summary(evidence: Evidence, choice: Choice, tally: Tally) -> Text {
  chosen = if choice.is_by_name { "{choice.pictures.size} of " } else { "" }
  pictures = evidence.pictures.size.with_noun("picture")
  events = if evidence.events.is_empty() {
    ""
  } else {
    ", {evidence.events.size.with_noun("event")}"
  }

  clues = (evidence.sequences.size + evidence.datings.size).with_noun("clue")
  "{chosen}{pictures}{events}, {clues}, {order_count(tally.total)} possible.\n"
}

// A picture's positions have no gaps, since it can move one step at a time between its extremes.
// That isn't proved, so it's checked: "2 to 5" mustn't promise a position that no order has.
fn span(positions: [Int]) -> (Int, Int) {
  require positions.size > 0, every i in 1..positions.size { positions[i] == positions[i - 1] + 1 }

  (positions[0], positions[positions.size - 1])
}

fn position_table(labels: [Label], tally: Tally) -> Text {
  pictures = List.filled_by(tally.size, picture => {
    (picture, findings.possible_positions(tally, picture))
  })

  rows: List<List<Text>> = pictures
    .sorted_by(((_, positions)) => span(positions))
    .map(((picture, positions)) => {
      (first, last) = span(positions)
      range = if first == last { "{first + 1}" } else { "{first + 1} to {last + 1}" }
      strip = List.filled_by(tally.size, at => if positions.has(at) { "#" } else { "." }).join("")
      [name(labels[picture]), range, strip, note(labels[picture])]
    })

  "Possible positions, where 1 is the earliest\n" + indented_table(rows, [])
}

fn verdict(labels: [Label], tally: Tally, pair: Question) -> Text {
  require max(pair.a, pair.b) < labels.size

  // A single order on the other side, out of however many, keeps a pair open.
  claim if tally.total > 0 {
    (result == "open")
      == (tally.before[pair.a][pair.b] != tally.total
        and tally.before[pair.b][pair.a] != tally.total)
  }

  // The picture that's named is the one that every order has first.
  claim if result != "open" {
    any (earlier, later) in [(pair.a, pair.b), (pair.b, pair.a)] {
      tally.before[earlier][later] == tally.total
        and result == "{name(labels[earlier])} is definitely earlier"
    }
  }

  for (earlier, later) in [(pair.a, pair.b), (pair.b, pair.a)] {
    if findings.is_definitely_earlier(tally, earlier, later) {
      return "{name(labels[earlier])} is definitely earlier"
    }
  }

  "open"
}

fn pair_table(labels: [Label], tally: Tally) -> Text {
  var rows: List<List<Text>> = [["A", "B", "A earlier", "share", "B earlier", "share", "verdict"]]
  for pair in findings.questions(tally) {
    rows.push([
      name(labels[pair.a]),
      name(labels[pair.b]),
      with_commas(pair.if_yes),
      share(pair.if_yes, tally.total),
      with_commas(pair.if_no),
      share(pair.if_no, tally.total),
      verdict(labels, tally, pair),
    ])
  }

  "Orders on each side of each pair\n"
    + indented_table(rows, [:left, :left, :right, :right, :right, :right])
}

fn advice(labels: [Label], tally: Tally) -> Text {
  // The last line counts the best pairs besides the one that's asked about, if there are any.
  claim if findings.best_questions(tally) returns all_best {
    if all_best.size == 1 { result.ends_with(").\n") }
  }

  claim if findings.best_questions(tally) returns all_best {
    if all_best.size > 1 {
      result.ends_with("  {(all_best.size - 1).with_noun("other pair")} would be just as useful.\n")
    }
  }

  questions = findings.best_questions(tally)
  best = questions.first() else return "Nothing is left to research: the clues settle the order.\n"
  var text = "Research next: was {name(labels[best.a])} taken before {name(labels[best.b])}?\n"
  for (answer, left) in [("Yes", best.if_yes), ("No", best.if_no)] {
    text += "  {answer} would leave {order_count(left)} ({share(left, tally.total)}).\n"
  }

  ties = questions.size - 1
  if ties > 0 {
    text += "  {ties.with_noun("other pair")} would be just as useful.\n"
  }

  text
}

// The advice goes last, where it's still on the screen after a long table.
pub fn of_orders(evidence: Evidence, choice: Choice, tally: Tally) -> Text {
  require tally.total > 0, tally.size == choice.pictures.size

  labels = choice.pictures.map(picture => copy evidence.pictures[picture])
  var sections: List<Text> = [summary(evidence, choice, tally), position_table(labels, tally)]
  if tally.size > 1 { sections.push(pair_table(labels, tally)) }
  sections.push(advice(labels, tally))
  sections.join("\n")
}

fn quote(source: Source) -> Text { "    line {source.line_number}: {printable(source.text)}\n" }

fn explain_link(evidence: Evidence, link: Link) -> Text {
  step = "  {name(evidence.label(link.earlier))} is before {name(evidence.label(link.later))}"
  match link.reason {
    :stated(source) => "{step}\n{quote(source)}"
    :dated(earlier, later) => {
      why = if link.earlier == link.later { "since its dates don't overlap" } else { "by date" }
      "{step}, {why}\n{quote(earlier)}{quote(later)}"
    }
  }
}

fn explain_loop(evidence: Evidence, found: Loop) -> Text {
  start = name(evidence.label(found.links[0].earlier))
  stops = found.links.map(link => " -> {name(evidence.label(link.later))}").join("")
  "Loop: {start}{stops}\n" + found.links.map(link => explain_link(evidence, link)).join("")
}

pub fn of_loops(evidence: Evidence, loops: [Loop]) -> Text {
  explained = loops.map(found => explain_loop(evidence, found)).join("\n")
  "The clues contradict each other, so no order is possible.\n\n{explained}\n"
    + "At least one line in each loop is wrong. Correct it, and run this again.\n"
}

fn explain_bound(heading: Str, bound: Bound?) -> Text {
  lines = (bound else return "").lines()
  "  {heading}, because\n" + lines.map(source => quote(source)).join("")
}

fn explain_range(picture: Label, range: Range) -> Text {
  dates = if range.period().written() is some(written) { "dated {written}" } else { "is undated" }
  ending = if note(picture).is_empty() { "" } else { ": {note(picture)}" }
  "{name(picture)} {dates}{ending}\n"
    + explain_bound("no earlier", range.first)
    + explain_bound("no later", range.last)
}

pub fn of_dates(evidence: Evidence, chosen: Chosen, found: [Range]) -> Text {
  chosen.map(picture => explain_range(evidence.pictures[picture], found[picture])).join("\n")
}

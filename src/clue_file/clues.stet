// Turns each line that gives an order or a date into a clue about the subjects that it names.
part of clue_file

type Clues { sequences: List<Sequence> = [], datings: List<Dating> = [] }

fn gather_clues(lines: [Line], names: Names, edit mistakes: List<Mistake>) -> Clues {
  claim mistakes.size >= (old mistakes).size
  claim if mistakes.is_empty() {
    every line in lines { result.has(line, names) }
  }

  claim result.is_only_from(lines, names)

  var clues = Clues {}
  for at, line in lines {
    invariant if mistakes.is_empty() {
      every done in lines[..at] { clues.has(done, names) }
    }

    invariant clues.is_only_from(lines, names)

    clues.add(line, names) catch problem {
      mistakes.push(Mistake { line_number: line.source.line_number, problem })
    }
  }

  clues
}

fn Clues.add(edit self, line: Line, names: Names) {
  claim if succeeds { @has(line, names) }
  claim every other: Line {
    if (old self).has(other, names) { @has(other, names) }
  }

  claim every lines: List<Line> {
    if (old self).is_only_from(lines, names) and lines.has(line) { @is_only_from(lines, names) }
  }

  source = line.source
  match line.statement {
    :picture(_) | :event(_) => {}
    :sequence(earlier, later) =>
      @sequences.push(Sequence { earlier: names.find(earlier), later: names.find(later), source })
    :dating(name, period) => @datings.push(Dating { subject: names.find(name), period, source })
  }
}

// The rest of this file defines the terms that the claims use.

// True if the clue says just what this line does, and quotes it.
spec fn Line.gives_sequence(self, clue: Sequence, labels: [Label]) -> Bool {
  clue.source == @source
    and @statement is :sequence(earlier, later)
    and is_called(labels, clue.earlier, earlier)
    and is_called(labels, clue.later, later)
}

spec fn Line.gives_dating(self, clue: Dating, labels: [Label]) -> Bool {
  clue.source == @source
    and @statement is :dating(name, period)
    and is_called(labels, clue.subject, name)
    and clue.period == period
}

// True if the clue that this line gives, if any, is among these.
spec fn Line.is_given(self, labels: [Label], sequences: [Sequence], datings: [Dating]) -> Bool {
  match @statement {
    :picture(_) | :event(_) => true
    :sequence(_, _) => any clue in sequences { @gives_sequence(clue, labels) }
    :dating(_, _) => any clue in datings { @gives_dating(clue, labels) }
  }
}

spec fn Clues.has(self, line: Line, names: Names) -> Bool {
  line.is_given(names.labels(), @sequences, @datings)
}

spec fn Clues.is_only_from(self, lines: [Line], names: Names) -> Bool {
  (every clue in @sequences {
    any line in lines { line.gives_sequence(clue, names.labels()) }
  })
    and (every clue in @datings {
      any line in lines { line.gives_dating(clue, names.labels()) }
    })
}

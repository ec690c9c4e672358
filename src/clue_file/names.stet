// Lists the pictures and the events, and finds the one that a name stands for.
part of clue_file

type Names { pictures: Roster = Roster {}, events: Roster = Roster {} }
  claim every key, _ in @pictures.numbers { not @events.numbers.has(key) }

fn gather_names(lines: [Line], edit mistakes: List<Mistake>) -> Names {
  claim mistakes.size >= (old mistakes).size
  claim if mistakes.is_empty() {
    every line in lines { result.has(line) }
  }

  claim result.is_only_from(lines)

  var names = Names {}
  for line in lines {
    names.add(line) catch problem {
      mistakes.push(Mistake { line_number: line.source.line_number, problem })
    }
  }

  names
}

fn Names.add(edit self, line: Line) {
  claim if succeeds { @has(line) }
  claim every other: Line {
    if (old self).has(other) { @has(other) }
  }

  claim every lines: List<Line> {
    if (old self).is_only_from(lines) and lines.has(line) { @is_only_from(lines) }
  }

  match line.statement {
    :picture(label) => {
      @check_unused(label.name)
      @pictures.add(label)
      if @pictures.labels.size > max_pictures { fail Problem.too_many_pictures }
    }
    :event(label) => {
      @check_unused(label.name)
      @events.add(label)
      if @events.labels.size > max_events { fail Problem.too_many_events }
    }
    :sequence(_, _) | :dating(_, _) => {}
  }
}

fn Names.check_unused(self, name: Str) {
  if @pictures.find(name) is not none { fail Problem.repeated_picture(name) }
  if @events.find(name) is not none { fail Problem.repeated_event(name) }
}

fn Names.find(self, name: Str) -> Subject {
  claim if succeeds { is_called(@labels(), result, name) }

  if @pictures.find(name) is some(number) {
    if number >= max_pictures { fail Problem.too_many_pictures }
    return number
  }

  number = @events.find(name) else fail Problem.unknown_name(name)
  if number >= max_events { fail Problem.too_many_events }
  @pictures.labels.size + number
}

// The pictures, or the events, in the order listed.
type Roster {
  numbers: Map<Text, Int> = Map(),  // By each name's key.
  labels: List<Label> = [],
}
  claim every key, number in @numbers {
    0 <= number < @labels.size and name_key(@labels[number].name) == key
  }
  claim every number, label in @labels { @numbers.get(name_key(label.name)) == some(number) }

fn Roster.find(self, name: Str) -> Int? { @numbers.get(name_key(name)) }

fn Roster.add(edit self, label: Label) {
  proved require @find(label.name) is none

  @numbers[name_key(label.name)] = @labels.size
  @labels.push(label)
}

// The rest of this file defines the terms that the claims use.

spec fn is_called(labels: [Label], subject: Int, name: Str) -> Bool {
  0 <= subject < labels.size and name_key(labels[subject].name) == name_key(name)
}

// True if the picture or the event that this line lists, if any, is among those of its kind.
spec fn Line.is_listed(self, pictures: [Label], events: [Label]) -> Bool {
  match @statement {
    :picture(label) => pictures.has(label)
    :event(label) => events.has(label)
    :sequence(_, _) | :dating(_, _) => true
  }
}

// Each Subject's label.
spec fn Names.labels(self) -> [Label] { @pictures.labels + @events.labels }

spec fn Names.has(self, line: Line) -> Bool { line.is_listed(@pictures.labels, @events.labels) }

spec fn Names.is_only_from(self, lines: [Line]) -> Bool {
  (every label in @pictures.labels {
    any line in lines { line.statement == :picture(label) }
  })
    and (every label in @events.labels {
      any line in lines { line.statement == :event(label) }
    })
}

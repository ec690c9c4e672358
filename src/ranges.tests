import ./clue_file
import ./evidence { Label }
import ./samples { OneOfFour }

fn line_numbers(bound: Bound?) -> List<Int> {
  (bound else return []).lines().map(line => line.line_number)
}

// The lines that are quoted for each end of the first picture's range.
fn reasons_in(lines: [Str]) -> (List<Int>, List<Int>) {
  range = find(clue_file.parse(lines.join("\n") + "\npicture p\nevent a\nevent b\nevent c"))[0]
  (line_numbers(range.first), line_numbers(range.last))
}

test "a tighter date wins over a nearer one, and then a nearer one over an earlier line" {
  expect reasons_in(["p dated 1890 to 1910", "b after a", "p after b", "a dated 1900"])
    == ([4, 2, 3], [1])
  expect reasons_in(["a dated 1900", "p after a", "p dated 1900 or later"]) == ([3], [])
}

test "equally short reasons are compared from the date on, and not from the picture back" {
  expect reasons_in(["p before b", "p before a", "a dated 1900", "b dated 1900"]) == ([], [3, 2])
  expect reasons_in(["p after c", "b after a", "c after a", "p after b", "a dated 1900"])
    == ([5, 2, 4], [])
}

test "a repeated clue is quoted from its first line" {
  expect reasons_in(["a before p", "p after a", "a dated 1900", "a dated 1900"]) == ([3, 1], [])
}

test "an open end is no reason, but the ends of the calendar are" {
  expect reasons_in(["a dated 1900 or earlier", "p after a", "p before b", "b dated 1910 or later"])
    == ([], [])
  expect reasons_in(["p dated 0000 or later", "p dated 9999 or earlier"]) == ([1], [2])
}

// The model has four pictures and events, and its dates are within the days 1 to 3. So the days 0
// and 4 stand for all those beyond, which only an open end allows.
const subjects = 4
const calendar: List<Int> = [0, 1, 2, 3, 4]

type Clue = before(Int, Int) | dated(subject: Int, first: Int, last: Int)

// The days that the clues allow each subject, found by trying every day for all of them.
fn allowed_days(clues: [Clue]) -> List<List<Int>> {
  var schedules: List<List<Int>> = [[]]
  for _ in 0..subjects {
    schedules = schedules.flat_map(days => calendar.map(day => days + [day]))
  }

  schedules.retain(days => clues.all(clue => match clue {
    :before(a, b) => days[a] <= days[b]
    :dated(subject, first, last) => first <= days[subject] <= last
  }))

  List.filled_by(subjects, at => calendar.filter(day => schedules.any(days => days[at] == day)))
}

// Every list of lines that's a date with this end, and then leads to the subject, shortest first.
fn reasons(clues: [Clue], subject: Int, is_first: Bool, day: Int) -> List<List<Int>> {
  var paths = List<(Int, List<Int>)>(), found = List<List<Int>>()
  for line, clue in clues {
    if clue is :dated(start, first, last) and day == (if is_first { first } else { last }) {
      paths.push((start, [line]))
    }
  }

  while not paths.is_empty() {
    var longer = List<(Int, List<Int>)>()
    for (reached, lines) in paths {
      if reached == subject { found.push(lines) }
      for line, clue in clues {
        :before(a, b) = clue else continue
        (from, to) = if is_first { (a, b) } else { (b, a) }
        if from == reached { longer.push((to, lines + [line])) }
      }
    }

    paths = longer
  }

  found.sorted_by(lines => (lines.size, lines[..]))
}

fn evidence_of(pictures: Size, clues: [Clue]) -> Evidence {
  var sequences = List<Sequence>(), datings = List<Dating>()
  for line_number, clue in clues {
    source = Source { line_number, text: "" }
    match clue {
      :before(earlier, later) => sequences.push(Sequence { earlier, later, source })
      :dated(subject, first, last) => {
        period = Period {
          first: if first == 0 { open_start } else { first },
          last: if last == 4 { open_end } else { last },
        }

        datings.push(Dating { subject, period, source })
      }
    }
  }

  labels = List.filled(subjects, Label { name: "", note: "" })
  Evidence { pictures: labels[..pictures], events: labels[pictures..], sequences, datings }
}

type Draws = List<(OneOfFour, OneOfFour, OneOfFour)> where 4 <= it.size <= 12

test "the ranges and their reasons match the model" (draws: Draws) {
  // The clues are all true of this order, and of these days.
  (order, real_days) = ([2, 0, 3, 1], [2, 3, 1, 2])
  clues: List<Clue> = draws.map(((a, b, kind)) => if kind > 0 and a != b {
    :before(order[min(a, b)], order[max(a, b)])
  } else {
    :dated(a, max(real_days[a] - b, 0), min(real_days[a] + (b + kind + a) % 3, 4))
  })

  allowed = allowed_days(clues)
  for picture, range in find(evidence_of(each(2, 4), clues)) {
    (period, days) = (range.period(), allowed[picture])
    expect calendar.filter(day => period.first <= day <= period.last) == days

    for (bound, is_first, day) in [
      (range.first, true, days[0]),
      (range.last, false, days[days.size - 1]),
    ] {
      expect (bound is none) == (day is 0 | 4)
      if bound is none { continue }
      quoted = line_numbers(bound)
      expect quoted == reasons(clues, picture, is_first, day)[0]
      expect allowed_days(quoted.map(line => copy clues[line]))[picture]
        .all(other => if is_first { other >= day } else { other <= day })
    }
  }
}

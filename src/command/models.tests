// Compares all that the command prints with the slow models, on drawn clues.
import server/scenarios { run_command }
import ../main { printed_lines, with_tool }
import ../model
import ../model_clues { Clue, file_of, orders_that_fit }
import ../model_report
import ../samples { OneOfFour }
import ./printed_loops { expect_loops }

// Runs the command on these clues, with and without --dates, and with --only for each picture in
// `only`. The report or the loops are the model's. The options change no loop, and --only changes
// no picture's block of dates.
pub fn expect_model(size: Size, events: Size, clues: [Clue], only: [Int] = []) {
  input = file_of(size, events, clues)
  options = only.map(picture => "--only p{picture}").join(" ")
  result = run_command(options, input: input)
  dates = run_command("--dates {options}", input: input)
  whole_box = if only.is_empty() { dates } else { run_command("--dates", input: input) }
  timelines = orders_that_fit(size, clues)
  expect result.stderr == ""
  expect result.stdout.contains("\nLoop: ") == timelines.is_empty()
  if timelines.is_empty() {
    expect result.exit_code == 1 and dates == result and whole_box == result
    expect_loops(result.stdout, size, clues)
    return
  }

  expect result.exit_code == 0 and dates.exit_code == 0
  expect printed_lines(result)
    == model_report.lines(size - events, only, events, clues.size, timelines)

  blocks = whole_box.stdout.trim_end().split_text("\n\n").list()
  expect blocks.map(block => copy block.cut(' ').0) == List.filled_by(size - events, i => "p{i}")
  chosen_blocks = blocks.filter(block => {
    only.is_empty() or only.any(picture => block.starts_with("p{picture} "))
  })

  expect dates.stdout == chosen_blocks.join("\n\n") + "\n"
}

// Tries each number of events that leaves at least one picture.
pub fn expect_model_with_any_events(size: Size, clues: [Clue]) {
  for events in 0..size { expect_model(size, events, clues) }
}

test "what's printed matches the model" (
  stated: List<(OneOfFour, OneOfFour, Bool)>,
  dated: List<(OneOfFour, OneOfFour, OneOfFour)>,
) with scenarios {
  // More clues than these nearly always contradict each other.
  var clues = List<Clue>()
  for (a, b, is_turned) in stated.first_items(3) {
    clues.push(if is_turned { :after(b, a) } else { :before(a, b) })
  }

  for (picture, first, length) in dated.first_items(3) {
    clues.push(:dated(picture, first, first + length))
  }

  with_tool(() => expect_model_with_any_events(4, clues))
}

type UpToSix = Int where 1 <= it <= 6
type Draws = List<(u8, u8, OneOfFour)> where it.size <= 8

fn true_clues(size: UpToSix, draws: Draws) -> List<Clue> {
  // The pictures were really taken in this order, one a year.
  truth = [4, 1, 5, 0, 3, 2].filter(picture => picture < size)
  var clues = List<Clue>()
  for (one, other, kind) in draws {
    (i, j) = (min(Int(one) % size, Int(other) % size), max(Int(one) % size, Int(other) % size))
    clues.push(match kind {
      0 if i < j => :before(truth[i], truth[j])
      1 if i < j => :after(truth[j], truth[i])
      else => :dated(truth[(i + j) / 2], i, j)
    })
  }

  clues
}

test "true clues about one to six pictures and events match the model" (size: UpToSix, draws: Draws)
    with scenarios {
  with_tool(() => expect_model_with_any_events(size, true_clues(size, draws)))
}

// They may come in any order, and more than once.
type Picks = List<u8> where 1 <= it.size <= 6

test "a report on chosen pictures matches the model" (draws: Draws, picks: Picks) with scenarios {
  with_tool(() => {
    for events in 0..3 {
      expect_model(6, events, true_clues(6, draws), picks.map(pick => Int(pick) % (6 - events)))
    }
  })
}

test "every choice matches the model, for clues that may contradict" (
  stated: List<(OneOfFour, OneOfFour)>,
  dated: List<(OneOfFour, OneOfFour)>,
) with scenarios {
  // More clues than these nearly always contradict each other.
  clues = stated.first_items(2).map(((a, b)) => Clue.before(a, b))
    + dated.first_items(2).map(((subject, year)) => Clue.dated(subject, year, year))
  with_tool(() => {
    for only in model.all_choices(3)[1..] { expect_model(4, 1, clues, only) }
  })
}

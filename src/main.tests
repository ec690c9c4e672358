// These tests run the real main on a simulated machine.
import server/scenarios { CommandResult, run_command, start_command, write_file }
import ./model
import ./model_clues { Clue, file_of, orders_that_fit }
import ./model_loops { Step }
import ./model_report
import ./samples { OneOfFour, OneOfSix }

pub fn with_tool(scene: fn()) {
  scenarios.run(main, autostart: false, files: [("clues", "picture a\npicture b\n")], scene)
}

pub fn refusal(stderr: Str) -> CommandResult { CommandResult { exit_code: 2, stderr } }

// The lines of standard output, with one space between words.
pub fn printed_lines(result: CommandResult) -> List<Text> {
  result.stdout.lines().map(line => line.words().list().join(" "))
}

test "reads a file or standard input" with scenarios {
  with_tool(() => {
    result = run_command("clues")
    expect result.exit_code == 0
    expect result.stdout.starts_with("2 pictures, 0 clues, 2 orders possible.\n")
    expect run_command("", input: "picture a\npicture b") == result
  })
}

test "the help goes to standard output" with scenarios {
  with_tool(() => {
    stdout = """
      usage: photo-order [options] [FILE]
      Counts the orders in which some photographs could have been taken, and finds the question
      that would narrow them most. It reads FILE, or else standard input, with lines such as:

      picture works: The bridge being built
      picture fair
      works before fair: the bridge is finished
      fair after works
      fair dated 14 June 1905: postmark
      works dated 1890 to 1895
      works dated 1900 or earlier
      event opening: The bridge opens
      fair after opening

      An event happened at one moment. Clues name it as they do a picture, but it gets no position.
      Nor does a picture that --only leaves out, though the clues about it still count.
        --dates      print each picture's dates and the lines behind them, in place of the report
        --only NAME  report on just the pictures that are named this way (can be repeated)
        -h, --help

      """

    expect run_command(each("--help", "-h")) == CommandResult { exit_code: 0, stdout }
  })
}

test "input that can't be used gives no report" with scenarios {
  with_tool(() => {
    expect run_command("x") == refusal("photo-order: \"x\": no such file or folder\n")
    expect run_command("", input: "# Nothing yet\n")
      == refusal("photo-order: there are no pictures: list each one as 'picture NAME'\n")
    expect run_command("", input: "picture cé\ncé before sráid\ncé dated 1901 to 1900") == refusal(
      "photo-order: line 2: there's no picture or event called 'sráid'\n"
        + "photo-order: line 3: the range ends before it starts\n"
    )
  })
}

test "a loop may pass through events, or hold only events" with scenarios {
  with_tool(() => {
    input = """
      picture fair
      picture quay
      event bridge
      event fire
      bridge dated 1889
      fair after bridge: seen from it
      fair dated 1880
      fire dated 1895
      fire dated 1897
      """

    stdout = """
      The clues contradict each other, so no order is possible.

      Loop: fire -> fire
        fire is before fire, since its dates don't overlap
          line 8: fire dated 1895
          line 9: fire dated 1897

      Loop: fair -> bridge -> fair
        fair is before bridge, by date
          line 7: fair dated 1880
          line 5: bridge dated 1889
        bridge is before fair
          line 6: fair after bridge: seen from it

      At least one line in each loop is wrong. Correct it, and run this again.

      """

    expect run_command(each("", "--dates"), input: input) == CommandResult { exit_code: 1, stdout }
  })
}

const mistyped_fair = "picture fair\nfair dated 1905\nfair dated 1805\n"

// The result for a file that starts with `mistyped_fair`, and has these other loops.
fn fair_loop_and(others: [Str]) -> CommandResult {
  start = """
    The clues contradict each other, so no order is possible.

    Loop: fair -> fair
      fair is before fair, since its dates don't overlap
        line 3: fair dated 1805
        line 2: fair dated 1905
    """

  end = "At least one line in each loop is wrong. Correct it, and run this again.\n"
  CommandResult { exit_code: 1, stdout: ([start] + others + [end]).join("\n\n") }
}

test "one mistyped date is shown once, whatever is dated in between" with scenarios {
  with_tool(() => {
    rest = """
      event railway
      event bridge
      railway dated 1880
      bridge dated 1889
      """

    expect run_command("", input: mistyped_fair + rest) == fair_loop_and([])
  })
}

test "two mistyped dates are shown once each, with or without the options" with scenarios {
  with_tool(() => {
    rest = """
      picture quay
      event light
      light dated 1912
      light dated 1812: parish notes
      quay dated 1890
      """

    other = """
      Loop: light -> light
        light is before light, since its dates don't overlap
          line 7: light dated 1812: parish notes
          line 6: light dated 1912
      """

    options = each("", "--dates", "--only quay", "--dates --only quay")
    expect run_command(options, input: mistyped_fair + rest) == fair_loop_and([other])
  })
}

test "a loop that quotes just one of two dates that don't overlap is still shown" with scenarios {
  with_tool(() => {
    rest = """
      event railway
      event bridge
      railway dated 1880
      bridge dated 1889
      fair after bridge: seen from it
      """

    other = """
      Loop: fair -> bridge -> fair
        fair is before bridge, by date
          line 3: fair dated 1805
          line 7: bridge dated 1889
        bridge is before fair
          line 8: fair after bridge: seen from it
      """

    expect run_command("", input: mistyped_fair + rest) == fair_loop_and([other])
  })
}

test "a step of a loop that's left out may appear in another loop" with scenarios {
  with_tool(() => {
    rest = """
      picture regatta
      event bridge
      bridge dated 1889
      regatta after bridge
      regatta before fair
      """

    other = """
      Loop: fair -> bridge -> regatta -> fair
        fair is before bridge, by date
          line 3: fair dated 1805
          line 6: bridge dated 1889
        bridge is before regatta
          line 7: regatta after bridge
        regatta is before fair
          line 8: regatta before fair
      """

    expect run_command("", input: mistyped_fair + rest) == fair_loop_and([other])
  })
}

test "a mistyped date hides no loop among the other pictures" with scenarios {
  with_tool(() => {
    rest = """
      picture mill
      picture ruin
      picture tram
      picture quay
      mill dated 1850 or later
      ruin dated 1900 or earlier
      mill before ruin
      ruin before tram
      tram before quay
      quay before mill
      """

    other = """
      Loop: mill -> ruin -> tram -> quay -> mill
        mill is before ruin
          line 10: mill before ruin
        ruin is before tram
          line 11: ruin before tram
        tram is before quay
          line 12: tram before quay
        quay is before mill
          line 13: quay before mill
      """

    expect run_command("", input: mistyped_fair + rest) == fair_loop_and([other])
  })
}

test "a loop is shown as usual, whether or not its pictures are chosen" with scenarios {
  with_tool(() => {
    input = "picture quay\npicture works\npicture fair\nworks before fair\nfair before works\n"
    stdout = """
      The clues contradict each other, so no order is possible.

      Loop: works -> fair -> works
        works is before fair
          line 4: works before fair
        fair is before works
          line 5: fair before works

      At least one line in each loop is wrong. Correct it, and run this again.

      """

    options = each("--only fair --only works", "--only fair", "--only quay", "--dates --only quay")
    expect run_command(options, input: input) == CommandResult { exit_code: 1, stdout }
  })
}

test "a clue that puts a name before itself is quoted in place of its dates" with scenarios {
  with_tool(() => {
    input = """
      picture fair
      event bridge
      fair dated 1905
      fair dated 1805
      bridge dated 1889
      fair before fair
      """

    stdout = """
      The clues contradict each other, so no order is possible.

      Loop: fair -> fair
        fair is before fair
          line 6: fair before fair

      Loop: fair -> bridge -> fair
        fair is before bridge, by date
          line 4: fair dated 1805
          line 5: bridge dated 1889
        bridge is before fair, by date
          line 5: bridge dated 1889
          line 3: fair dated 1905

      At least one line in each loop is wrong. Correct it, and run this again.

      """

    expect run_command("", input: input) == CommandResult { exit_code: 1, stdout }
  })
}

test "of three dates that don't overlap, only the outer two are quoted" with scenarios {
  with_tool(() => {
    input = """
      picture fair
      fair dated 1850
      fair dated 1905
      fair dated 1805
      event bridge
      bridge dated 1880
      """

    stdout = """
      The clues contradict each other, so no order is possible.

      Loop: fair -> fair
        fair is before fair, since its dates don't overlap
          line 4: fair dated 1805
          line 3: fair dated 1905

      At least one line in each loop is wrong. Correct it, and run this again.

      """

    expect run_command("", input: input) == CommandResult { exit_code: 1, stdout }
  })
}

test "equally short loops come in the order listed, with pictures before events" with scenarios {
  with_tool(() => {
    input = """
      event fire
      event flood
      picture quay
      picture mill
      picture ruin
      flood before fire
      fire before flood
      ruin before mill
      mill before ruin
      fire before quay
      fire after quay
      """

    stdout = """
      The clues contradict each other, so no order is possible.

      Loop: quay -> fire -> quay
        quay is before fire
          line 11: fire after quay
        fire is before quay
          line 10: fire before quay

      Loop: mill -> ruin -> mill
        mill is before ruin
          line 9: mill before ruin
        ruin is before mill
          line 8: ruin before mill

      Loop: fire -> flood -> fire
        fire is before flood
          line 7: fire before flood
        flood is before fire
          line 6: flood before fire

      At least one line in each loop is wrong. Correct it, and run this again.

      """

    expect run_command("", input: input) == CommandResult { exit_code: 1, stdout }
  })
}

test "a reader that goes away ends the tool with 141" with scenarios {
  with_tool(() => {
    process = start_command("clues")
    process.close_output()
    expect process.wait_for_exit(1m) == 141
  })
}

// The pair that these clues put in order by themselves, if they're one sequence or two dates.
fn step_from(quoted: [Clue]) -> (Int, Int)? {
  match quoted {
    [:before(a, b)] => (a, b)
    [:after(a, b)] => (b, a)
    [:dated(a, _, last), :dated(b, first, _)] if last < first => (a, b)
    else => none
  }
}

// Reads a printed loop back, checks it against the clues, and returns its steps.
fn checked_loop(printed: Str, size: Size, clues: [Clue]) -> List<Step> {
  lines = printed.lines()
  var headings = List<Text>(), places = List<List<Int>>()
  for line in lines[1..] {
    if line.strip_prefix("    line ") is some(quote) {
      (number, text) = quote.cut_text(": ")
      at = (number.to_int() else panic("a quote has a number")) - size - 1
      expect (text else "") == clues[at].line()
      places[places.size - 1].push(at)
    } else {
      headings.push(line.trim().cut(',').0)
      places.push([])
    }
  }

  quotes = places.map(quoted => quoted.map(at => clues[at]))
  steps = quotes.map(quoted => step_from(quoted) else panic("these lines don't demand a step"))
  expect headings == steps.map(((a, b)) => "p{a} is before p{b}")
  expect lines[0] == "Loop: " + steps.map(((a, _)) => "p{a} -> ").join("") + "p{steps[0].0}"
  expect steps.all(((a, _)) => steps[0].0 <= a)
  for i, step in steps { expect step.1 == steps[(i + 1) % steps.size].0 }
  expect orders_that_fit(size, quotes.flat_map(quoted => quoted)).is_empty()
  List.filled_by(steps.size, i => Step {
    earlier: steps[i].0,
    later: steps[i].1,
    quoted: places[i],
  })
}

fn expect_loops(output: Str, size: Size, clues: [Clue]) {
  paragraphs = output.split_text("\n\n").list()
  loops = paragraphs[1..paragraphs.size - 1].map(printed => checked_loop(printed, size, clues))
  expect loops == model_loops.shown(size, clues)

  shown = loops.flat_map(steps => steps.map(step => (step.earlier, step.later)))
  expect loops.map(steps => steps.size).is_sorted()
  expect Set.of(shown).size == shown.size

  // A name whose own dates were shown as a loop quotes one of them in each step by date from it,
  // and the other in each step by date to it. Without either kind, no contradiction is left among
  // the steps that aren't shown.
  stated = clues.filter_map(clue => step_from([clue]))
  by_date = clues.flat_map(one => clues.filter_map(other => step_from([one, other])))
  mistyped = shown.filter(((a, b)) => a == b and not stated.has((a, b))).map(step => step.0)
  for kept in [
    by_date.filter(((a, _)) => not mistyped.has(a)),
    by_date.filter(((_, b)) => not mistyped.has(b)),
  ] {
    unshown = (stated + kept).filter(step => not shown.has(step))
    expect not model.consistent_orders(size, unshown).is_empty()
  }
}

// Runs the command on these clues, with and without --dates, and with --only for each picture in
// `only`. The report or the loops are the model's. The options change no loop, and --only changes
// no picture's block of dates.
fn expect_model(size: Size, events: Size, clues: [Clue], only: [Int] = []) {
  input = file_of(size, events, clues)
  options = only.map(picture => "--only p{picture}").join(" ")
  result = run_command(options, input: input)
  dates = run_command("--dates {options}", input: input)
  whole_box = if only.is_empty() { dates } else { run_command("--dates", input: input) }
  timelines = orders_that_fit(size, clues)
  expect result.stderr == ""
  expect result.stdout.contains("\nLoop: ") == timelines.is_empty()
  if timelines.is_empty() {
    expect result.exit_code == 1 and dates == result and whole_box == result
    expect_loops(result.stdout, size, clues)
    return
  }

  expect result.exit_code == 0 and dates.exit_code == 0
  expect printed_lines(result)
    == model_report.lines(size - events, only, events, clues.size, timelines)

  blocks = whole_box.stdout.trim_end().split_text("\n\n").list()
  expect blocks.map(block => copy block.cut(' ').0) == List.filled_by(size - events, i => "p{i}")
  chosen_blocks = blocks.filter(block => {
    only.is_empty() or only.any(picture => block.starts_with("p{picture} "))
  })

  expect dates.stdout == chosen_blocks.join("\n\n") + "\n"
}

// Tries each number of events that leaves at least one picture.
fn expect_model_with_any_events(size: Size, clues: [Clue]) {
  for events in 0..size { expect_model(size, events, clues) }
}

test "what's printed matches the model" (
  stated: List<(OneOfFour, OneOfFour, Bool)>,
  dated: List<(OneOfFour, OneOfFour, OneOfFour)>,
) with scenarios {
  // More clues than these nearly always contradict each other.
  var clues = List<Clue>()
  for (a, b, is_turned) in stated.first_items(3) {
    clues.push(if is_turned { :after(b, a) } else { :before(a, b) })
  }

  for (picture, first, length) in dated.first_items(3) {
    clues.push(:dated(picture, first, first + length))
  }

  with_tool(() => expect_model_with_any_events(4, clues))
}

type UpToSix = Int where 1 <= it <= 6
type Draws = List<(u8, u8, OneOfFour)> where it.size <= 8

fn true_clues(size: UpToSix, draws: Draws) -> List<Clue> {
  // The pictures were really taken in this order, one a year.
  truth = [4, 1, 5, 0, 3, 2].filter(picture => picture < size)
  var clues = List<Clue>()
  for (one, other, kind) in draws {
    (i, j) = (min(Int(one) % size, Int(other) % size), max(Int(one) % size, Int(other) % size))
    clues.push(match kind {
      0 if i < j => :before(truth[i], truth[j])
      1 if i < j => :after(truth[j], truth[i])
      else => :dated(truth[(i + j) / 2], i, j)
    })
  }

  clues
}

test "true clues about one to six pictures and events match the model" (size: UpToSix, draws: Draws)
    with scenarios {
  with_tool(() => expect_model_with_any_events(size, true_clues(size, draws)))
}

// They may come in any order, and more than once.
type Picks = List<u8> where 1 <= it.size <= 6

test "a report on chosen pictures matches the model" (draws: Draws, picks: Picks) with scenarios {
  with_tool(() => {
    for events in 0..3 {
      expect_model(6, events, true_clues(6, draws), picks.map(pick => Int(pick) % (6 - events)))
    }
  })
}

test "every choice matches the model, for clues that may contradict" (
  stated: List<(OneOfFour, OneOfFour)>,
  dated: List<(OneOfFour, OneOfFour)>,
) with scenarios {
  // More clues than these nearly always contradict each other.
  clues = stated.first_items(2).map(((a, b)) => Clue.before(a, b))
    + dated.first_items(2).map(((subject, year)) => Clue.dated(subject, year, year))
  with_tool(() => {
    for only in model.all_choices(3)[1..] { expect_model(4, 1, clues, only) }
  })
}

type ManyClues = List<(OneOfFour, OneOfFour, OneOfFour)> where 4 <= it.size <= 16

test "the loops that are printed for many clues and dates quote the right lines" (draws: ManyClues)
    with scenarios {
  clues: List<Clue> = draws.map(((a, b, kind)) => match kind {
    0 => :before(a, (a + 1 + b % 3) % 4)
    1 => :after(a, b)
    else => :dated(a, b, b + kind - 2)
  })

  with_tool(() => expect_model_with_any_events(4, clues))
}

type SomeSequences = List<(OneOfSix, OneOfSix)> where it.size <= 10
type ManyYears = List<(OneOfSix, OneOfSix)> where 4 <= it.size <= 10

test "the loops match the model when names have dates that don't overlap" (
  stated: SomeSequences,
  dated: ManyYears,
) with scenarios {
  clues = stated.map(((a, b)) => Clue.before(a, b))
    + dated.map(((subject, year)) => Clue.dated(subject, year, year))
  with_tool(() => expect_model(6, 2, clues))
}

test "the loops match the model in odd cases of dates that don't overlap" with scenarios {
  mistyped: List<Clue> = [:dated(1, 9, 9), :dated(1, 0, 0), :dated(0, 5, 5)]
  more: List<Clue> = each(
    // A detour through p2 mustn't let the loop through p0 back in.
    [:before(1, 2), :before(2, 1)],
    // One loop quotes the earlier date, and one that's just as short quotes the later.
    [:dated(2, 5, 5), :dated(3, 5, 5), :before(1, 2), :after(1, 3)],
    [:dated(2, 5, 5), :dated(3, 5, 5), :after(1, 2), :before(1, 3)],
    // The loop of p1 alone quotes a clue, so its dates haven't been shown.
    [:before(1, 1)],
    // There's a third date, or the two are repeated.
    [:dated(1, 3, 3)],
    [:dated(1, 0, 0), :dated(1, 9, 9)],
  )

  with_tool(() => expect_model_with_any_events(4, mistyped + more))
}

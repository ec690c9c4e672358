// photo-order [--dates] [--only NAME]... [FILE]
//
// Reads the clues about some undated photographs, and reports on the orders that respect them, or
// on the dates that they allow.
import cli
import io
import system
import ./choice
import ./clue_file
import ./findings
import ./ranges
import ./report

// The comment above Options, and those beside its fields, are the text that --help prints. So an
// edit to them changes the program's output.

// Counts the orders in which some photographs could have been taken, and finds the question
// that would narrow them most. It reads FILE, or else standard input, with lines such as:
//
//   picture works: The bridge being built
//   picture fair
//   works before fair: the bridge is finished
//   fair after works
//   fair dated 14 June 1905: postmark
//   works dated 1890 to 1895
//   works dated 1900 or earlier
//   event opening: The bridge opens
//   fair after opening
//
// An event happened at one moment. Clues name it as they do a picture, but it gets no position.
// Nor does a picture that --only leaves out, though the clues about it still count.
data Options {
  file: cli.File?,
  dates: Bool,  // print each picture's dates and the lines behind them, in place of the report
  only: List<cli.AnyText>,  // report on just the pictures that are named this way
}

Options is cli.Cli { file as "FILE", only as "--only NAME" }

const exit_contradiction: u8 = 1
const exit_bad_input: u8 = 2
const exit_lost_output: u8 = 3

fn complain(exit_code: u8, message: Str) -> u8 {
  io.report(exit_code, "photo-order: {system.unquoted_line(message)}")
}

// Prints a report, the dates, the loops or the help. It returns `exit_code` unless they were lost.
fn print_output(exit_code: u8, text: Str) -> u8 {
  io.with_stdout(add => add(text)) catch e {
    return complain(exit_lost_output, "the output is incomplete: {e}")
  }

  exit_code
}

fn main() -> u8 {
  // Only print_output gives lost output its exit code. The two cli functions would print the help
  // themselves, so they're never asked to.
  claim never uses Stdout except [print_output, cli.read, cli.report]
  claim before cli.read(prints_help: prints) { not prints }
  claim before cli.report(stop) { stop.reason is not :help }

  options = cli.read<Options>("photo-order", prints_help: false) catch e {
    if e.reason is :help {
      return print_output(0, e.help.map(line => "{line}\n").join(""))
    }

    return cli.report(e)
  }

  file = io.reader_or_stdin(options.file?.path()).read_all() catch e {
    return complain(exit_bad_input, "{e}")
  }

  evidence = clue_file.parse(file) catch mistakes {
    for mistake in mistakes.list {
      _ = complain(exit_bad_input, "line {mistake.line_number}: {mistake.problem.message()}")
    }

    return exit_bad_input
  }

  if evidence.pictures.is_empty() {
    return complain(exit_bad_input, "there are no pictures: list each one as 'picture NAME'")
  }

  wanted = choice.find(evidence, options.only.map(name => name.text())) catch unknown {
    for name in unknown.list {
      _ = complain(exit_bad_input, "--only: there's no picture called '{name}'")
    }

    return exit_bad_input
  }

  // The dates need no counts. A contradiction goes on to be shown as usual, and needs none either.
  if options.dates and not evidence.is_contradictory() {
    return print_output(0, report.of_dates(evidence, wanted.pictures, ranges.find(evidence)))
  }

  match findings.outcome(evidence, wanted.pictures) {
    :consistent(tally) => print_output(0, report.of_orders(evidence, wanted, tally))
    :contradictory(loops) => print_output(exit_contradiction, report.of_loops(evidence, loops))
  }
}

// These tests run the real main on a simulated machine, and try its input, its help and its exit
// codes. Those in command/ use the same helpers to try what it prints, with a file for each topic.
import server/scenarios { CommandResult, run_command, start_command }

pub fn with_tool(scene: fn()) {
  scenarios.run(main, autostart: false, files: [("clues", "picture a\npicture b\n")], scene)
}

pub fn refusal(stderr: Str) -> CommandResult { CommandResult { exit_code: 2, stderr } }

// The lines of standard output, with one space between words.
pub fn printed_lines(result: CommandResult) -> List<Text> {
  result.stdout.lines().map(line => line.words().list().join(" "))
}

test "reads a file or standard input" with scenarios {
  with_tool(() => {
    result = run_command("clues")
    expect result.exit_code == 0
    expect result.stdout.starts_with("2 pictures, 0 clues, 2 orders possible.\n")
    expect run_command("", input: "picture a\npicture b") == result
  })
}

test "the help goes to standard output" with scenarios {
  with_tool(() => {
    stdout = """
      usage: photo-order [options] [FILE]
      Counts the orders in which some photographs could have been taken, and finds the question
      that would narrow them most. It reads FILE, or else standard input, with lines such as:

      picture works: The bridge being built
      picture fair
      works before fair: the bridge is finished
      fair after works
      fair dated 14 June 1905: postmark
      works dated 1890 to 1895
      works dated 1900 or earlier
      event opening: The bridge opens
      fair after opening

      An event happened at one moment. Clues name it as they do a picture, but it gets no position.
      Nor does a picture that --only leaves out, though the clues about it still count.
        --dates      print each picture's dates and the lines behind them, in place of the report
        --only NAME  report on just the pictures that are named this way (can be repeated)
        -h, --help

      """

    expect run_command(each("--help", "-h")) == CommandResult { exit_code: 0, stdout }
  })
}

test "input that can't be used gives no report" with scenarios {
  with_tool(() => {
    expect run_command("x") == refusal("photo-order: \"x\": no such file or folder\n")
    expect run_command("", input: "# Nothing yet\n")
      == refusal("photo-order: there are no pictures: list each one as 'picture NAME'\n")
    expect run_command("", input: "picture cé\ncé before sráid\ncé dated 1901 to 1900") == refusal(
      "photo-order: line 2: there's no picture or event called 'sráid'\n"
        + "photo-order: line 3: the range ends before it starts\n"
    )
  })
}

test "a reader that goes away ends the tool with 141" with scenarios {
  with_tool(() => {
    process = start_command("clues")
    process.close_output()
    expect process.wait_for_exit(1m) == 141
  })
}

// The command with --only.
import server/scenarios { CommandResult, run_command, write_file }
import ../main { printed_lines, refusal, with_tool }

const box = """
  picture works: The bridge being built
  picture fair: Fair day
  picture quay: Turf boats
  picture school
  picture hotel: The hotel
  event bridge: The bridge opens
  bridge dated 1889
  works before bridge
  fair after bridge
  fair dated 1910 or earlier: postmark
  school before hotel

  """

test "--only reports on just the chosen pictures, in the order listed" with scenarios {
  with_tool(() => {
    stdout = """
      3 of 5 pictures, 1 event, 5 clues, 3 orders possible.

      Possible positions, where 1 is the earliest
        works  1 to 2  ##.  The bridge being built
        quay   1 to 3  ###  Turf boats
        fair   2 to 3  .##  Fair day

      Orders on each side of each pair
        A      B     A earlier  share  B earlier  share  verdict
        works  fair          3   100%          0     0%  works is definitely earlier
        works  quay          2  66.7%          1  33.3%  open
        fair   quay          1  33.3%          2  66.7%  open

      Research next: was works taken before quay?
        Yes would leave 2 orders (66.7%).
        No would leave 1 order (33.3%).
        1 other pair would be just as useful.

      """

    write_file("box.txt", box)
    expect run_command("--only quay --only fair --only works box.txt")
      == CommandResult { exit_code: 0, stdout }
  })
}

test "with --dates, only the chosen pictures get a block" with scenarios {
  with_tool(() => {
    stdout = """
      fair dated 1889 to 1910: Fair day
        no earlier, because
          line 7: bridge dated 1889
          line 9: fair after bridge
        no later, because
          line 10: fair dated 1910 or earlier: postmark

      quay is undated: Turf boats

      """

    write_file("box.txt", box)
    expect run_command("--dates --only quay --only FAIR --only fair box.txt")
      == CommandResult { exit_code: 0, stdout }
  })
}

test "a picture that's chosen twice counts once" with scenarios {
  with_tool(() => {
    input = "picture quay\npicture mill: The mill at work\npicture ruin\nmill before ruin\n"
    stdout = """
      1 of 3 pictures, 1 clue, 1 order possible.

      Possible positions, where 1 is the earliest
        mill  1  #  The mill at work

      Nothing is left to research: the clues settle the order.

      """

    expect run_command("--only Mill --only mill", input: input)
      == CommandResult { exit_code: 0, stdout }
  })
}

test "the first line says how many are chosen, even if all are" with scenarios {
  with_tool(() => {
    input = "picture mill\npicture ruin\nruin after mill\n"
    stdout = """
      2 of 2 pictures, 1 clue, 1 order possible.

      Possible positions, where 1 is the earliest
        mill  1  #.
        ruin  2  .#

      Orders on each side of each pair
        A     B     A earlier  share  B earlier  share  verdict
        mill  ruin          1   100%          0     0%  mill is definitely earlier

      Nothing is left to research: the clues settle the order.

      """

    expect run_command("--only ruin --only mill", input: input)
      == CommandResult { exit_code: 0, stdout }
    expect run_command("--only -a", input: "picture -a").stdout
      .starts_with("1 of 1 picture, 0 clues")
  })
}

test "the orders of the pictures that aren't chosen aren't counted" with scenarios {
  with_tool(() => {
    input = List.filled_by(24, i => "picture p{i + 1}\n").join("")
    stdout = """
      2 of 24 pictures, 0 clues, 2 orders possible.

      Possible positions, where 1 is the earliest
        p3   1 to 2  ##
        p24  1 to 2  ##

      Orders on each side of each pair
        A   B    A earlier  share  B earlier  share  verdict
        p3  p24          1  50.0%          1  50.0%  open

      Research next: was p3 taken before p24?
        Yes would leave 1 order (50.0%).
        No would leave 1 order (50.0%).

      """

    expect run_command("--only p24 --only p3", input: input)
      == CommandResult { exit_code: 0, stdout }
  })
}

test "a picture that isn't chosen still orders and dates those that are" with scenarios {
  with_tool(() => {
    input = "picture b\npicture x\npicture a\na before x\nx before b\nx dated 1900\n"
    report = run_command("--only a --only b", input: input).stdout
    expect report.starts_with("2 of 3 pictures, 3 clues, 1 order possible.\n")
    expect report.contains("  a is definitely earlier\n")
    expect run_command("--dates --only b", input: input).stdout
      == "b dated 1900 or later\n  no earlier, because\n"
        + "    line 6: x dated 1900\n    line 5: x before b\n"
  })
}

test "a chain through a picture that isn't chosen and an event orders its two ends" with scenarios {
  with_tool(() => {
    input = """
      picture fair: Fair day
      picture works
      picture ferry
      picture quay
      event bridge
      ferry before works
      works before bridge
      fair after bridge
      """

    stdout = """
      3 of 4 pictures, 1 event, 3 clues, 3 orders possible.

      Possible positions, where 1 is the earliest
        ferry  1 to 2  ##.
        quay   1 to 3  ###
        fair   2 to 3  .##  Fair day

      Orders on each side of each pair
        A      B      A earlier  share  B earlier  share  verdict
        fair   ferry          0     0%          3   100%  ferry is definitely earlier
        fair   quay           1  33.3%          2  66.7%  open
        ferry  quay           2  66.7%          1  33.3%  open

      Research next: was fair taken before quay?
        Yes would leave 1 order (33.3%).
        No would leave 2 orders (66.7%).
        1 other pair would be just as useful.

      """

    expect run_command("--only fair --only ferry --only quay", input: input)
      == CommandResult { exit_code: 0, stdout }
  })
}

test "a picture that isn't chosen passes on its dates, and a name may start with a dash"
    with scenarios {
  with_tool(() => {
    input = """
      picture -a
      picture works
      picture quay
      works dated 1887 to 1889
      -a after works
      -a dated 9999 or earlier
      quay dated 0000 or later
      quay before works
      """

    stdout = """
      -a dated 1887 to 9999
        no earlier, because
          line 4: works dated 1887 to 1889
          line 5: -a after works
        no later, because
          line 6: -a dated 9999 or earlier

      quay dated 0000 to 1889
        no earlier, because
          line 7: quay dated 0000 or later
        no later, because
          line 4: works dated 1887 to 1889
          line 8: quay before works

      """

    expect run_command("--dates --only -a --only quay", input: input)
      == CommandResult { exit_code: 0, stdout }
  })
}

test "--only can move the larger share of an open pair to the other side" with scenarios {
  with_tool(() => {
    input = "picture a\npicture b\npicture c\npicture d\npicture e\n"
      + "c before a\nd before e\ne before b\n"
    expect printed_lines(run_command("", input: input)).has("a b 6 60.0% 4 40.0% open")
    expect printed_lines(run_command("--only a --only b --only c", input: input))
      .has("a b 1 33.3% 2 66.7% open")
  })
}

fn no_picture(name: Str) -> Text { "photo-order: --only: there's no picture called '{name}'\n" }

test "a name that isn't a picture's is refused, even if the clues contradict" with scenarios {
  with_tool(() => {
    write_file("box.txt", box + each("", "hotel before school\n"))
    expect run_command("--only fair --only Bridge box.txt") == refusal(no_picture("Bridge"))
    expect run_command("--dates --only fair --only qauy box.txt") == refusal(no_picture("qauy"))
    expect run_command("--only x --only y box.txt") == refusal(no_picture("x") + no_picture("y"))
  })
}

test "a file with mistakes or no pictures is refused before the names are looked at"
    with scenarios {
  with_tool(() => {
    input = each("picture a\npicture b\nb before c", "event fire")
    result = run_command("--only {each("a", "fire")}", input: input)
    expect result.exit_code == 2 and result == run_command("", input: input)
  })
}

// How the command reads a clue file, and how it words the mistakes in one.
import server/scenarios { CommandResult, run_command, write_file }
import ../main { refusal, with_tool }

test "comments are skipped, with any number of # and any kind of space" with scenarios {
  with_tool(() => {
    input = "## Box 4\n#\n####\npicture 12\npicture 13\n# 12 before 13\n  #\t12 dated 1890\n"
      + "#\u{a0}checked\n13 before 12: see #7\n"
    stdout = """
      2 pictures, 1 clue, 1 order possible.

      Possible positions, where 1 is the earliest
        13  1  #.
        12  2  .#

      Orders on each side of each pair
        A   B   A earlier  share  B earlier  share  verdict
        12  13          0     0%          1   100%  13 is definitely earlier

      Nothing is left to research: the clues settle the order.

      """

    expect run_command("", input: input) == CommandResult { exit_code: 0, stdout }
  })
}

test "a note or a comment that looks like a clue isn't one, and gets no warning" with scenarios {
  with_tool(() => {
    input =
      "picture quay: dated 1900\npicture fair\nfair dated 1905: or later\n# quay before fair\n"
    stdout = """
      quay is undated: dated 1900

      fair dated 1905
        no earlier, because
          line 3: fair dated 1905: or later
        no later, because
          line 3: fair dated 1905: or later

      """

    expect run_command("--dates", input: input) == CommandResult { exit_code: 0, stdout }
  })
}

test "a name with a colon is printed whole" with scenarios {
  with_tool(() => {
    input = "picture 1975:12: The clock at 10:15: morning\npicture 1975:13:\n"
      + "picture 1975 :\tThe quay\n1975:12 before 1975:13: the mill is new\n"
      + "1975:13 dated 1900:\n1975 dated 1905:\u{a0}postmark\n"
    stdout = """
      3 pictures, 3 clues, 1 order possible.

      Possible positions, where 1 is the earliest
        1975:12  1  #..  The clock at 10:15: morning
        1975:13  2  .#.
        1975     3  ..#  The quay

      Orders on each side of each pair
        A        B        A earlier  share  B earlier  share  verdict
        1975:12  1975:13          1   100%          0     0%  1975:12 is definitely earlier
        1975:12  1975             1   100%          0     0%  1975:12 is definitely earlier
        1975:13  1975             1   100%          0     0%  1975:13 is definitely earlier

      Nothing is left to research: the clues settle the order.

      """

    expect run_command("", input: input) == CommandResult { exit_code: 0, stdout }
  })
}

test "a name is printed as it's listed, and a line as it's written, however lines end"
    with scenarios {
  with_tool(() => {
    input = "\u{feff}PICTURE Sráid: Main Street\r\n# checked\revent cé\u{2028}"
      + "CÉ dated feb 1904\u{c}SRA\u{301}ID AFTER cé\n"
    stdout = "Sráid dated February 1904 or later: Main Street\n  no earlier, because\n"
      + "    line 4: CÉ dated feb 1904\n    line 5: SRA\u{301}ID AFTER cé\n"
    expect run_command("--dates", input: input) == CommandResult { exit_code: 0, stdout }
  })
}

test "each kind of mistake is explained" with scenarios {
  with_tool(() => {
    lines = [
      "picture a",
      "picture A",
      "picture #1",
      "a befor a",
      "a dated 95",
      "a before \u{1b}[2J",
      "a dated \u{200e}1905",
      "a before b",
    ]
    write_file("clues", concat([lines.join("\n"), "\n# caf", [0xe9]]))
    expect run_command("clues") == refusal(
      "photo-order: line 2: there's already a picture called 'A'\n"
        + "photo-order: line 3: a name can't start with #, which starts a comment\n"
        + "photo-order: line 4: expected 'picture A', 'event A', 'A before B', 'A after B' or "
        + "'A dated 1905'\n"
        + "photo-order: line 5: expected a real date such as '1905', 'June 1905', '14 June 1905', "
        + "'1890 to 1895', '1900 or earlier' or '1900 or later'\n"
        + "photo-order: line 6: '<U+001B>[2J' has a hidden character, so type it again\n"
        + "photo-order: line 7: '<U+200E>1905' has a hidden character, so type it again\n"
        + "photo-order: line 8: there's no picture or event called 'b'\n"
        + "photo-order: line 9: this isn't UTF-8 text, so save the file as UTF-8\n"
    )
    expect run_command("", input: List.filled_by(25, i => "picture p{i}\n").join(""))
      == refusal("photo-order: line 25: too many pictures: the most that can be counted is 24\n")
    expect run_command("", input: "picture a:: note")
      == refusal("photo-order: line 1: a name can't end in a colon, which starts a note\n")
    expect run_command("clues clues").exit_code == 2
  })
}

test "each kind of mistake about events is explained" with scenarios {
  with_tool(() => {
    expect run_command("", input: "picture bridge\npicture quay\nevent Bridge: The bridge opens\n")
      == refusal("photo-order: line 3: there's already a picture called 'Bridge'\n")
    expect run_command("", input: "event bridge\npicture Bridge\n")
      == refusal("photo-order: line 2: there's already an event called 'Bridge'\n")
    expect run_command("", input: List.filled_by(101, i => "event e{i}\n").join(""))
      == refusal("photo-order: line 101: too many events: the most that can be listed is 100\n")
    expect run_command("", input: "event fire\nfire before fire\n")
      == refusal("photo-order: there are no pictures: list each one as 'picture NAME'\n")
  })
}

test "a clue about #12 is refused, and not skipped as a comment" with scenarios {
  with_tool(() => {
    input = "picture 12\npicture 13\n#12 before #13\n13 dated 1900\n12 dated 1910\n"
    expect run_command("", input: input) == refusal(
      "photo-order: line 3: a comment needs a space after its #, and a name can't start with #\n"
    )
  })
}

test "a colon inside a word doesn't cut a name or a date short" with scenarios {
  with_tool(() => {
    expect run_command("", input: "picture 1975:12: The quay\npicture fair\nfair before 1975:13\n")
      == refusal("photo-order: line 3: there's no picture or event called '1975:13'\n")

    input = "picture quay\npicture mill\nquay dated 1900:1910\nmill dated 1905\n"
    expect run_command("", input: input) == refusal(
      "photo-order: line 3: expected a real date such as '1905', 'June 1905', '14 June 1905', "
        + "'1890 to 1895', '1900 or earlier' or '1900 or later', "
        + "and a note needs a space after its colon\n"
    )
    expect run_command("", input: "picture quay:Turf boats\npicture mill\n") == refusal(
      "photo-order: line 1: expected 'picture A', 'event A', 'A before B', 'A after B' or "
        + "'A dated 1905', and a note needs a space after its colon\n"
    )
  })
}

test "a line with words left over gives no report" with scenarios {
  with_tool(() => {
    expected = "expected 'picture A', 'event A', 'A before B', 'A after B' or 'A dated 1905'\n"
    input = "picture works\npicture spire\npicture fair\nfair after works and spire\n"
    expect run_command("", input: input) == refusal("photo-order: line 4: {expected}")
    expect run_command("", input: "picture Main Street fair\npicture quay\n")
      == refusal("photo-order: line 1: {expected}")
  })
}

test "a hidden character at the end of a name is spelled out" with scenarios {
  with_tool(() => {
    expect run_command("", input: "picture quay\npicture mill\nmill before quay\u{200b}\n")
      == refusal("photo-order: line 3: 'quay<U+200B>' has a hidden character, so type it again\n")
  })
}

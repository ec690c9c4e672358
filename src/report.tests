import ./clue_file
import ./loops

fn report_of(evidence: Evidence) -> Text {
  :consistent(tally) =
    findings.outcome(evidence, evidence.all_pictures()) else panic("these clues agree")
  of_orders(evidence, Choice { pictures: evidence.all_pictures(), is_by_name: false }, tally)
}

fn report_on(file: Str) -> Text { report_of(clue_file.parse(file)) }

test "a whole report" {
  file = """
    picture fair: Fair day on the bridge
    picture quay
    picture works: The bridge being built
    works before fair
    """

  expect report_on(file) == """
    3 pictures, 1 clue, 3 orders possible.

    Possible positions, where 1 is the earliest
      works  1 to 2  ##.  The bridge being built
      quay   1 to 3  ###
      fair   2 to 3  .##  Fair day on the bridge

    Orders on each side of each pair
      A     B      A earlier  share  B earlier  share  verdict
      fair  quay           1  33.3%          2  66.7%  open
      fair  works          0     0%          3   100%  works is definitely earlier
      quay  works          1  33.3%          2  66.7%  open

    Research next: was fair taken before quay?
      Yes would leave 1 order (33.3%).
      No would leave 2 orders (66.7%).
      1 other pair would be just as useful.

    """
}

test "a single picture has no pairs" {
  expect report_on("picture a\na dated 1900") == """
    1 picture, 1 clue, 1 order possible.

    Possible positions, where 1 is the earliest
      a  1  #

    Nothing is left to research: the clues settle the order.

    """
}

test "the advice counts the other pairs that are just as useful, if there are any" {
  three = "picture a\npicture b\npicture c\n"
  expect report_on(three + "a before b\na before c").ends_with("No would leave 1 order (50.0%).\n")
  expect report_on(three).ends_with("\n  2 other pairs would be just as useful.\n")
  expect report_on(three + "picture d").ends_with("\n  5 other pairs would be just as useful.\n")
}

test "a pair that only one order disputes stays open" {
  // There are two chains of eight, and just one order has the whole of the second one first.
  var file = "picture x\npicture y\nx before a0\n"
  for i in 0..7 { file += "picture a{i}\npicture b{i}\n" }
  for i in 1..7 { file += "a{i - 1} before a{i}\nb{i - 1} before b{i}\n" }
  file += "y before b0\n"
  row = report_on(file).lines().first_where(line => line.words().list() is ["x", "b6", ..])
    else panic("every pair has a row")
  expect row.words().list() == ["x", "b6", "12,869", ">99.9%", "1", "<0.1%", "open"]
}

// A file can't give such a name, but the report doesn't count on that.
fn with_escape_in_name(file: Str) -> Evidence {
  var evidence = clue_file.parse(file)
  evidence.pictures[0].name += "\u{1b}[2J"
  evidence
}

test "the file's text can't control the terminal" {
  evidence = with_escape_in_name("picture a: \u{1b}[1m\npicture b")
  expect not report_of(evidence).has('\u{1b}')
}

fn loops_report_on(file: Str) -> Text {
  evidence = clue_file.parse(file)
  of_loops(evidence, loops.find(evidence))
}

test "each step of a loop quotes the lines behind it" {
  file = """
    picture works
    picture fair
    picture quay
    picture mill
    works before fair: the bridge is finished
    quay after fair
    works dated 1895
    quay dated 1890 or earlier: postmark
    mill dated 1901
    mill dated May 1900
    """

  expect loops_report_on(file) == """
    The clues contradict each other, so no order is possible.

    Loop: mill -> mill
      mill is before mill, since its dates don't overlap
        line 10: mill dated May 1900
        line 9: mill dated 1901

    Loop: works -> fair -> quay -> works
      works is before fair
        line 5: works before fair: the bridge is finished
      fair is before quay
        line 6: quay after fair
      quay is before works, by date
        line 8: quay dated 1890 or earlier: postmark
        line 7: works dated 1895

    At least one line in each loop is wrong. Correct it, and run this again.

    """
}

test "a loop's text can't control the terminal" {
  evidence = with_escape_in_name("picture a\na before a: \u{1b}[2J")
  expect not of_loops(evidence, loops.find(evidence)).has('\u{1b}')
}

test "the dates and their reasons can't control the terminal" {
  evidence = with_escape_in_name("picture a: \u{1b}[1m\na dated 1900: \u{1b}[2J")
  expect not of_dates(evidence, [0], ranges.find(evidence)).has('\u{1b}')
}

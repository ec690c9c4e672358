// The loops that the command prints for clues that contradict each other.
import server/scenarios { CommandResult, run_command }
import ../main { with_tool }
import ../model_clues { Clue }
import ../samples { OneOfFour, OneOfSix }
import ./models { expect_model, expect_model_with_any_events }

test "a loop may pass through events, or hold only events" with scenarios {
  with_tool(() => {
    input = """
      picture fair
      picture quay
      event bridge
      event fire
      bridge dated 1889
      fair after bridge: seen from it
      fair dated 1880
      fire dated 1895
      fire dated 1897
      """

    stdout = """
      The clues contradict each other, so no order is possible.

      Loop: fire -> fire
        fire is before fire, since its dates don't overlap
          line 8: fire dated 1895
          line 9: fire dated 1897

      Loop: fair -> bridge -> fair
        fair is before bridge, by date
          line 7: fair dated 1880
          line 5: bridge dated 1889
        bridge is before fair
          line 6: fair after bridge: seen from it

      At least one line in each loop is wrong. Correct it, and run this again.

      """

    expect run_command(each("", "--dates"), input: input) == CommandResult { exit_code: 1, stdout }
  })
}

test "equally short loops come in the order listed, with pictures before events" with scenarios {
  with_tool(() => {
    input = """
      event fire
      event flood
      picture quay
      picture mill
      picture ruin
      flood before fire
      fire before flood
      ruin before mill
      mill before ruin
      fire before quay
      fire after quay
      """

    stdout = """
      The clues contradict each other, so no order is possible.

      Loop: quay -> fire -> quay
        quay is before fire
          line 11: fire after quay
        fire is before quay
          line 10: fire before quay

      Loop: mill -> ruin -> mill
        mill is before ruin
          line 9: mill before ruin
        ruin is before mill
          line 8: ruin before mill

      Loop: fire -> flood -> fire
        fire is before flood
          line 7: fire before flood
        flood is before fire
          line 6: flood before fire

      At least one line in each loop is wrong. Correct it, and run this again.

      """

    expect run_command("", input: input) == CommandResult { exit_code: 1, stdout }
  })
}

test "a loop is shown as usual, whether or not its pictures are chosen" with scenarios {
  with_tool(() => {
    input = "picture quay\npicture works\npicture fair\nworks before fair\nfair before works\n"
    stdout = """
      The clues contradict each other, so no order is possible.

      Loop: works -> fair -> works
        works is before fair
          line 4: works before fair
        fair is before works
          line 5: fair before works

      At least one line in each loop is wrong. Correct it, and run this again.

      """

    options = each("--only fair --only works", "--only fair", "--only quay", "--dates --only quay")
    expect run_command(options, input: input) == CommandResult { exit_code: 1, stdout }
  })
}

const mistyped_fair = "picture fair\nfair dated 1905\nfair dated 1805\n"

// The result for a file that starts with `mistyped_fair`, and has these other loops.
fn fair_loop_and(others: [Str]) -> CommandResult {
  start = """
    The clues contradict each other, so no order is possible.

    Loop: fair -> fair
      fair is before fair, since its dates don't overlap
        line 3: fair dated 1805
        line 2: fair dated 1905
    """

  end = "At least one line in each loop is wrong. Correct it, and run this again.\n"
  CommandResult { exit_code: 1, stdout: ([start] + others + [end]).join("\n\n") }
}

test "one mistyped date is shown once, whatever is dated in between" with scenarios {
  with_tool(() => {
    rest = """
      event railway
      event bridge
      railway dated 1880
      bridge dated 1889
      """

    expect run_command("", input: mistyped_fair + rest) == fair_loop_and([])
  })
}

test "two mistyped dates are shown once each, with or without the options" with scenarios {
  with_tool(() => {
    rest = """
      picture quay
      event light
      light dated 1912
      light dated 1812: parish notes
      quay dated 1890
      """

    other = """
      Loop: light -> light
        light is before light, since its dates don't overlap
          line 7: light dated 1812: parish notes
          line 6: light dated 1912
      """

    options = each("", "--dates", "--only quay", "--dates --only quay")
    expect run_command(options, input: mistyped_fair + rest) == fair_loop_and([other])
  })
}

test "a loop that quotes just one of two dates that don't overlap is still shown" with scenarios {
  with_tool(() => {
    rest = """
      event railway
      event bridge
      railway dated 1880
      bridge dated 1889
      fair after bridge: seen from it
      """

    other = """
      Loop: fair -> bridge -> fair
        fair is before bridge, by date
          line 3: fair dated 1805
          line 7: bridge dated 1889
        bridge is before fair
          line 8: fair after bridge: seen from it
      """

    expect run_command("", input: mistyped_fair + rest) == fair_loop_and([other])
  })
}

test "a step of a loop that's left out may appear in another loop" with scenarios {
  with_tool(() => {
    rest = """
      picture regatta
      event bridge
      bridge dated 1889
      regatta after bridge
      regatta before fair
      """

    other = """
      Loop: fair -> bridge -> regatta -> fair
        fair is before bridge, by date
          line 3: fair dated 1805
          line 6: bridge dated 1889
        bridge is before regatta
          line 7: regatta after bridge
        regatta is before fair
          line 8: regatta before fair
      """

    expect run_command("", input: mistyped_fair + rest) == fair_loop_and([other])
  })
}

test "a mistyped date hides no loop among the other pictures" with scenarios {
  with_tool(() => {
    rest = """
      picture mill
      picture ruin
      picture tram
      picture quay
      mill dated 1850 or later
      ruin dated 1900 or earlier
      mill before ruin
      ruin before tram
      tram before quay
      quay before mill
      """

    other = """
      Loop: mill -> ruin -> tram -> quay -> mill
        mill is before ruin
          line 10: mill before ruin
        ruin is before tram
          line 11: ruin before tram
        tram is before quay
          line 12: tram before quay
        quay is before mill
          line 13: quay before mill
      """

    expect run_command("", input: mistyped_fair + rest) == fair_loop_and([other])
  })
}

test "a clue that puts a name before itself is quoted in place of its dates" with scenarios {
  with_tool(() => {
    input = """
      picture fair
      event bridge
      fair dated 1905
      fair dated 1805
      bridge dated 1889
      fair before fair
      """

    stdout = """
      The clues contradict each other, so no order is possible.

      Loop: fair -> fair
        fair is before fair
          line 6: fair before fair

      Loop: fair -> bridge -> fair
        fair is before bridge, by date
          line 4: fair dated 1805
          line 5: bridge dated 1889
        bridge is before fair, by date
          line 5: bridge dated 1889
          line 3: fair dated 1905

      At least one line in each loop is wrong. Correct it, and run this again.

      """

    expect run_command("", input: input) == CommandResult { exit_code: 1, stdout }
  })
}

test "of three dates that don't overlap, only the outer two are quoted" with scenarios {
  with_tool(() => {
    input = """
      picture fair
      fair dated 1850
      fair dated 1905
      fair dated 1805
      event bridge
      bridge dated 1880
      """

    stdout = """
      The clues contradict each other, so no order is possible.

      Loop: fair -> fair
        fair is before fair, since its dates don't overlap
          line 4: fair dated 1805
          line 3: fair dated 1905

      At least one line in each loop is wrong. Correct it, and run this again.

      """

    expect run_command("", input: input) == CommandResult { exit_code: 1, stdout }
  })
}

type ManyClues = List<(OneOfFour, OneOfFour, OneOfFour)> where 4 <= it.size <= 16

test "the loops that are printed for many clues and dates quote the right lines" (draws: ManyClues)
    with scenarios {
  clues: List<Clue> = draws.map(((a, b, kind)) => match kind {
    0 => :before(a, (a + 1 + b % 3) % 4)
    1 => :after(a, b)
    else => :dated(a, b, b + kind - 2)
  })

  with_tool(() => expect_model_with_any_events(4, clues))
}

type SomeSequences = List<(OneOfSix, OneOfSix)> where it.size <= 10
type ManyYears = List<(OneOfSix, OneOfSix)> where 4 <= it.size <= 10

test "the loops match the model when names have dates that don't overlap" (
  stated: SomeSequences,
  dated: ManyYears,
) with scenarios {
  clues = stated.map(((a, b)) => Clue.before(a, b))
    + dated.map(((subject, year)) => Clue.dated(subject, year, year))
  with_tool(() => expect_model(6, 2, clues))
}

test "the loops match the model in odd cases of dates that don't overlap" with scenarios {
  mistyped: List<Clue> = [:dated(1, 9, 9), :dated(1, 0, 0), :dated(0, 5, 5)]
  more: List<Clue> = each(
    // A detour through p2 mustn't let the loop through p0 back in.
    [:before(1, 2), :before(2, 1)],
    // One loop quotes the earlier date, and one that's just as short quotes the later.
    [:dated(2, 5, 5), :dated(3, 5, 5), :before(1, 2), :after(1, 3)],
    [:dated(2, 5, 5), :dated(3, 5, 5), :after(1, 2), :before(1, 3)],
    // The loop of p1 alone quotes a clue, so its dates haven't been shown.
    [:before(1, 1)],
    // There's a third date, or the two are repeated.
    [:dated(1, 3, 3)],
    [:dated(1, 0, 0), :dated(1, 9, 9)],
  )

  with_tool(() => expect_model_with_any_events(4, mistyped + more))
}

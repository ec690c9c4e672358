// The command with --dates.
import server/scenarios { CommandResult, run_command, write_file }
import ../main { with_tool }

test "--dates gives each picture's range, with its reasons and its note" with scenarios {
  with_tool(() => {
    input = """
      picture ferry: The ferry, no bridge
      picture fair: Fair day
      picture quay: Turf boats
      event bridge: The bridge opens
      bridge dated 1889
      ferry before bridge
      fair after bridge
      fair dated 1910 or earlier: postmark
      """

    stdout = """
      ferry dated 1889 or earlier: The ferry, no bridge
        no later, because
          line 5: bridge dated 1889
          line 6: ferry before bridge

      fair dated 1889 to 1910: Fair day
        no earlier, because
          line 5: bridge dated 1889
          line 7: fair after bridge
        no later, because
          line 8: fair dated 1910 or earlier: postmark

      quay is undated: Turf boats

      """

    write_file("town.txt", input)
    expect run_command("--dates town.txt") == CommandResult { exit_code: 0, stdout }
  })
}

test "--dates writes both ends as years, months or days" with scenarios {
  with_tool(() => {
    input = """
      picture a
      picture b
      picture c
      picture d
      picture e
      picture f
      event fire
      fire dated jul 1902
      a after fire
      a dated 1910 or earlier
      b dated 04 Jun 1905 or later
      b before a
      c dated 1 Jan 1905
      d dated 1 February 1904 to 29 February 1904
      e dated Jan 1900 to Dec 1900
      f after fire
      f dated 1910 or earlier
      """

    stdout = """
      a dated 4 June 1905 to 31 December 1910
        no earlier, because
          line 11: b dated 04 Jun 1905 or later
          line 12: b before a
        no later, because
          line 10: a dated 1910 or earlier

      b dated 4 June 1905 to 31 December 1910
        no earlier, because
          line 11: b dated 04 Jun 1905 or later
        no later, because
          line 10: a dated 1910 or earlier
          line 12: b before a

      c dated 1 January 1905
        no earlier, because
          line 13: c dated 1 Jan 1905
        no later, because
          line 13: c dated 1 Jan 1905

      d dated February 1904
        no earlier, because
          line 14: d dated 1 February 1904 to 29 February 1904
        no later, because
          line 14: d dated 1 February 1904 to 29 February 1904

      e dated 1900
        no earlier, because
          line 15: e dated Jan 1900 to Dec 1900
        no later, because
          line 15: e dated Jan 1900 to Dec 1900

      f dated July 1902 to December 1910
        no earlier, because
          line 8: fire dated jul 1902
          line 16: f after fire
        no later, because
          line 17: f dated 1910 or earlier

      """

    expect run_command("--dates", input: input) == CommandResult { exit_code: 0, stdout }
  })
}

test "--dates quotes the fewest lines, and then the lowest" with scenarios {
  with_tool(() => {
    input = """
      picture spire
      picture fair
      picture regatta
      event begun
      event finished
      regatta after fair
      begun dated 1902
      regatta after spire
      spire after begun
      fair after begun
      finished after begun
      regatta after finished
      begun dated 1902 to 1904: the parish history
      fair dated 1902 or later: the poster
      regatta dated 1890 to 1920
      picture pump
      pump after finished
      pump after spire
      """

    stdout = """
      spire dated 1902 to 1920
        no earlier, because
          line 7: begun dated 1902
          line 9: spire after begun
        no later, because
          line 15: regatta dated 1890 to 1920
          line 8: regatta after spire

      fair dated 1902 to 1920
        no earlier, because
          line 14: fair dated 1902 or later: the poster
        no later, because
          line 15: regatta dated 1890 to 1920
          line 6: regatta after fair

      regatta dated 1902 to 1920
        no earlier, because
          line 14: fair dated 1902 or later: the poster
          line 6: regatta after fair
        no later, because
          line 15: regatta dated 1890 to 1920

      pump dated 1902 or later
        no earlier, because
          line 7: begun dated 1902
          line 9: spire after begun
          line 18: pump after spire

      """

    expect run_command("--dates", input: input) == CommandResult { exit_code: 0, stdout }
  })
}

test "--dates takes 24 pictures and 100 events, and counts nothing" with scenarios {
  with_tool(() => {
    input = List.filled_by(24, i => "picture p{i + 1}\n").join("")
      + List.filled_by(100, i => "event e{i + 1}\n").join("")
      + "e99 dated March 1916\ne100 after e99\np24 after e100\n"
    stdout = List.filled_by(23, i => "p{i + 1} is undated\n\n").join("")
      + "p24 dated March 1916 or later\n  no earlier, because\n    line 125: e99 dated March 1916\n"
      + "    line 126: e100 after e99\n    line 127: p24 after e100\n"
    expect run_command("--dates", input: input) == CommandResult { exit_code: 0, stdout }
  })
}

test "--dates changes nothing about a mistake, or a loop that no date or picture is in"
    with scenarios {
  with_tool(() => {
    input = each(
      "event fire\nfire dated 1900",
      "picture a\na dated 1900\na after fire",
      "picture a\na dated 1900\nevent x\nevent y\nx before y\ny before x",
    )

    result = run_command("--dates", input: input)
    expect result.exit_code != 0 and result == run_command("", input: input)
  })
}

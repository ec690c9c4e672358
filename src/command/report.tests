// The report that the command prints when it's given no option.
import server/scenarios { CommandResult, run_command, write_file }
import ../main { with_tool }

const first_example: [u8] = embed "../../examples/bridge.txt"

test "the first example in README.md gives the report that's shown there" with scenarios {
  with_tool(() => {
    stdout = """
      3 pictures, 1 event, 4 clues, 3 orders possible.

      Possible positions, where 1 is the earliest
        ferry  1 to 2  ##.  The ferry, no bridge
        quay   1 to 3  ###  Turf boats
        fair   2 to 3  .##  Fair day

      Orders on each side of each pair
        A      B     A earlier  share  B earlier  share  verdict
        ferry  fair          3   100%          0     0%  ferry is definitely earlier
        ferry  quay          2  66.7%          1  33.3%  open
        fair   quay          1  33.3%          2  66.7%  open

      Research next: was ferry taken before quay?
        Yes would leave 2 orders (66.7%).
        No would leave 1 order (33.3%).
        1 other pair would be just as useful.

      """

    write_file("bridge.txt", first_example)
    expect run_command("bridge.txt") == CommandResult { exit_code: 0, stdout }
  })
}

test "positions are sorted by both ends, shares round to even, and the first best pair is asked"
    with scenarios {
  with_tool(() => {
    input = """
      picture a
      picture b
      picture c
      picture d
      picture e
      a before b
      c before b
      c before d
      e before d
      """

    stdout = """
      5 pictures, 4 clues, 16 orders possible.

      Possible positions, where 1 is the earliest
        c  1 to 3  ###..
        a  1 to 4  ####.
        e  1 to 4  ####.
        b  3 to 5  ..###
        d  3 to 5  ..###

      Orders on each side of each pair
        A  B  A earlier  share  B earlier  share  verdict
        a  b         16   100%          0     0%  a is definitely earlier
        a  c          7  43.8%          9  56.2%  open
        a  d         14  87.5%          2  12.5%  open
        a  e          8  50.0%          8  50.0%  open
        b  c          0     0%         16   100%  c is definitely earlier
        b  d          8  50.0%          8  50.0%  open
        b  e          2  12.5%         14  87.5%  open
        c  d         16   100%          0     0%  c is definitely earlier
        c  e          9  56.2%          7  43.8%  open
        d  e          0     0%         16   100%  e is definitely earlier

      Research next: was a taken before e?
        Yes would leave 8 orders (50.0%).
        No would leave 8 orders (50.0%).
        1 other pair would be just as useful.

      """

    expect run_command("", input: input) == CommandResult { exit_code: 0, stdout }
  })
}

test "an event puts pictures in order, and is in no order itself" with scenarios {
  with_tool(() => {
    input = """
      event bridge: The bridge opens
      picture ferry
      picture fair
      picture quay
      ferry before bridge
      fair after BRIDGE
      """

    stdout = """
      3 pictures, 1 event, 2 clues, 3 orders possible.

      Possible positions, where 1 is the earliest
        ferry  1 to 2  ##.
        quay   1 to 3  ###
        fair   2 to 3  .##

      Orders on each side of each pair
        A      B     A earlier  share  B earlier  share  verdict
        ferry  fair          3   100%          0     0%  ferry is definitely earlier
        ferry  quay          2  66.7%          1  33.3%  open
        fair   quay          1  33.3%          2  66.7%  open

      Research next: was ferry taken before quay?
        Yes would leave 2 orders (66.7%).
        No would leave 1 order (33.3%).
        1 other pair would be just as useful.

      """

    expect run_command("", input: input) == CommandResult { exit_code: 0, stdout }
  })
}

test "the dates of events put pictures in order" with scenarios {
  with_tool(() => {
    input = """
      picture mill
      picture tram
      picture poles
      mill before fire
      fire dated 1895
      tram after rails
      rails dated 1901
      poles after lighting
      lighting dated 1895 or later
      event fire
      event rails
      event lighting
      Event flood: nobody knows when
      """

    stdout = """
      3 pictures, 4 events, 6 clues, 3 orders possible.

      Possible positions, where 1 is the earliest
        mill   1 to 2  ##.
        poles  1 to 3  ###
        tram   2 to 3  .##

      Orders on each side of each pair
        A     B      A earlier  share  B earlier  share  verdict
        mill  tram           3   100%          0     0%  mill is definitely earlier
        mill  poles          2  66.7%          1  33.3%  open
        tram  poles          1  33.3%          2  66.7%  open

      Research next: was mill taken before poles?
        Yes would leave 2 orders (66.7%).
        No would leave 1 order (33.3%).
        1 other pair would be just as useful.

      """

    expect run_command("", input: input) == CommandResult { exit_code: 0, stdout }
  })
}

# photo-order

This command helps you put a box of undated photographs in order. You write down what you know, such as that one picture was taken before a bridge opened and another after. It counts every order that fits those clues, shows which pictures are definitely earlier than which, and suggests the pair that's most useful to research next.

## A first example

The file examples/bridge.txt lists three pictures and one event, and gives four clues about them:

    picture ferry: The ferry, no bridge
    picture fair: Fair day
    picture quay: Turf boats
    event bridge: The bridge opens
    bridge dated 1889
    ferry before bridge
    fair after bridge
    fair dated 1910 or earlier: postmark

From the project's folder, build the program and run it on that file:

    stet build -o tmp/photo-order
    tmp/photo-order examples/bridge.txt

The program prints this report:

    3 pictures, 1 event, 4 clues, 3 orders possible.

    Possible positions, where 1 is the earliest
      ferry  1 to 2  ##.  The ferry, no bridge
      quay   1 to 3  ###  Turf boats
      fair   2 to 3  .##  Fair day

    Orders on each side of each pair
      A      B     A earlier  share  B earlier  share  verdict
      ferry  fair          3   100%          0     0%  ferry is definitely earlier
      ferry  quay          2  66.7%          1  33.3%  open
      fair   quay          1  33.3%          2  66.7%  open

    Research next: was ferry taken before quay?
      Yes would leave 2 orders (66.7%).
      No would leave 1 order (33.3%).
      1 other pair would be just as useful.

The ferry is definitely earlier than the fair, since the bridge opened between them. Nothing is known about the quay, so it could be first, second or third. Each `#` marks a position that a picture can have.

Pairs come in the order of the `picture` lines, and the first of the most useful pairs is the one suggested. A share counts every order alike. It shows how much room the clues leave, and isn't the chance that one picture is older.

There's a larger box to try in examples/town.txt. If you name no file, the program reads standard input.

## Writing the clues

A line `picture NAME` lists a picture under a one-word name. A colon and a space start your own note, which may end any line.

A clue is `A before B`, `A after B` or `A dated DATE`. A date is written as `1905`, `June 1905`, `14 June 1905`, `1890 to 1895`, `1900 or earlier` or `1900 or later`. Dates put two pictures in order only if they have no day in common.

A line `event NAME` lists something that happened at one moment, so building work is two events. An event needn't have a date. Clues name events just as they name pictures. Names follow the same rules, and no picture and event may share one.

Orders are of the pictures alone. An order counts once if the events can be fitted into it, in however many ways. An event has no position, is in no pair, and is never the question to research.

If any lines can't be understood, the program lists them all, and gives no report.

### Comments and notes

A line is a comment only if it starts with one or more `#`, followed by a space or the end of the line. Any other line that starts with `#` is a mistake, such as `#12 before #13`, `#note` or `#---`. A name can't start with `#`.

A note starts at the first colon that's followed by a space or the end of the line. Any earlier colon is part of its word, so `1975:12` is a name. A name can't end in a colon.

For both rules, a tab or any other kind of space counts as a space.

**Nothing in a note or a comment is ever read as a clue,** and there's no warning if it looks like one. So `quay dated 1900: or later` means just 1900, `picture quay: dated 1900` gives no date, and `# 12 before # 13` is a comment.

## When the clues contradict each other

If no order fits the clues, nothing is counted, and the program shows the loop that they make. This command adds a wrong date to the example:

    (cat examples/bridge.txt; echo "ferry dated 1912") | tmp/photo-order

The program prints the lines that can't all be true:

    The clues contradict each other, so no order is possible.

    Loop: ferry -> bridge -> ferry
      ferry is before bridge
        line 6: ferry before bridge
      bridge is before ferry, by date
        line 5: bridge dated 1889
        line 9: ferry dated 1912

    At least one line in each loop is wrong. Correct it, and run this again.

A loop may pass through events, or hold only events.

Two dates of one name that don't overlap, such as `fair dated 1905` and `fair dated 1805`, are shown as the loop `fair -> fair`. Any other loop that would quote both of those lines is then left out. A loop that quotes just one of them can tell you which to doubt, so it's treated like any other: it's shown, unless it shares a step with one that is.

## Dates for the catalog

With `--dates`, the program prints each picture's dates and the evidence for them, in place of the report:

    tmp/photo-order --dates examples/bridge.txt

It prints a block for each picture:

    ferry dated 1889 or earlier: The ferry, no bridge
      no later, because
        line 5: bridge dated 1889
        line 6: ferry before bridge

    fair dated 1889 to 1910: Fair day
      no earlier, because
        line 5: bridge dated 1889
        line 7: fair after bridge
      no later, because
        line 8: fair dated 1910 or earlier: postmark

    quay is undated: Turf boats

A range runs from the first day that all the clues allow to the last. "Before" and "after" allow the same day. Both ends are written as years if that's exact, else as months if that's exact, and else as days.

Each reason quotes the fewest lines that force that end: a `dated` line, and then each clue that leads from it to the picture. A contradiction or a mistake gives the same output and exit code as without `--dates`, and no dates.

## Just the pictures for an exhibition

Give `--only NAME` once for each picture that's wanted, in any order:

    tmp/photo-order --only fair --only ferry examples/bridge.txt

The report is then about just those pictures:

    2 of 3 pictures, 1 event, 4 clues, 1 order possible.

    Possible positions, where 1 is the earliest
      ferry  1  #.  The ferry, no bridge
      fair   2  .#  Fair day

    Orders on each side of each pair
      A      B     A earlier  share  B earlier  share  verdict
      ferry  fair          1   100%          0     0%  ferry is definitely earlier

    Nothing is left to research: the clues settle the order.

Orders, positions, pairs and the question are of the chosen pictures alone, while events and clues are counted over the whole file. With `--dates`, only the chosen pictures get a block, and each quoted line keeps its number in the file.

Every clue still applies. The other pictures are fitted in as events are, so `a before x` and `x before b` put `a` before `b` even if `x` isn't chosen. A pair's verdict and a picture's dates are the same as for the whole box, but a share may differ, since an order of the chosen counts once however the others fit into it. A contradiction anywhere in the file is shown as usual.

**With `--only`, the larger share of an open pair can move to the other side.** Only "definitely earlier" is safe to hang pictures by. For example, take the pictures `a` to `e`, with `c before a`, `d before e` and `e before b`. The full report has `a` earlier than `b` in 60.0% of the orders, but with `--only a --only b --only c` it's 33.3%.

Names match as they do in the file, and choosing a picture twice is the same as choosing it once. A name that isn't a picture's, such as an event's, is refused with exit code 2. A file with mistakes is refused first.

## Limits and exit codes

A file may have up to 24 pictures and 100 events. Twenty pictures take about half a second, and 24 with no clues take about 10 seconds and 520 MB. `--dates` counts nothing, so it doesn't take that time, and `--only` counts just the orders of the chosen pictures.

The exit code is 0 for a report, the dates or the help, 1 for a contradiction, 2 for input that can't be used, and 3 if the output couldn't be written, even if it was only the help. It's 141 if the output's reader stops early, as `head` does.

## What's proved and what's tested

The counts, the verdicts and the ranges of dates are proved to follow from the clues. Some details of reading the file, and most of the printing, are only tested. `stet prove` checks the proofs, and `stet test --scripts` runs the tests.

### Proved

The rules below hold for any clues, on runs that finish. `stet prove --list-claims` lists the claims behind them.

The proofs cover what each part of the program works out. Joining the parts into one command is only tested, and so is printing each result beside the right picture's name.

These rules are about reading the file, in src/clue_file.stet, src/clue_file/ and src/periods.stet:

- If a file is accepted, every line that isn't blank or a comment has become a picture, an event or a clue, as it says. No clue is made up, each is about the pictures or events that its line names, and each keeps that line's number and text.
- A line is skipped as a comment only if it starts with one or more `#`, followed by a space or the end of the line. Of any other line, only a note is set aside, and that starts at the first colon that's followed by a space or the end of the line.
- No word before a note is ignored. In a line that's accepted, each one is a name, a keyword or a part of a date, in one of the forms above.
- No picture or event is made up, and no two of them have names that match.

All of the rules in this section rely on some details of reading that are only tested: where a line ends, what counts as a space, which words are years and months, which days a date covers, and which names match.

These are about choosing pictures, in src/choice.stet:

- The chosen pictures are exactly those that match a name after `--only`, or all of them if there's no name. None is chosen twice.
- The names are refused exactly when one of them matches no picture.

These are about counting, in src/precedence.stet, src/evidence.stet, src/orders.stet, src/findings.stet and src/proofs/promises.stet:

- An order of the chosen pictures is counted once if the other pictures and the events can be fitted into it so as to respect all the clues and dates, and no other is counted. That holds for the total, for each side of each pair and for each position.
- The two sides of a pair sum exactly to the total.
- One picture is found to be definitely earlier than another exactly when every consistent order of the whole box agrees, whichever pictures are chosen.
- A position is found to be possible exactly when some consistent order of the chosen pictures has it.
- The most useful pairs are exactly the open ones that leave the fewest orders after their less helpful answer. Each is found once.

These are about contradictions, in src/evidence.stet, src/findings.stet and src/loops.stet:

- The clues are found to be contradictory exactly when no order of the pictures and events respects them all, whichever pictures are chosen.
- Each step of a loop comes with a clue, or two dates, from the file that demand that step.
- No two loops share a step.

These are about dates, in src/ranges.stet:

- Ranges are only worked out for clues that don't contradict each other, and there's one for each picture.
- A day is in a picture's range exactly when all the clues can be true with the picture taken on that day.
- The reason for each end of a range is a date, and then clues that lead from it to the picture. Those lines force that end by themselves, and no shorter such chain gives it.

These are about the report's words, in src/report.stet and src/figures.stet:

- The number in "N other pairs would be just as useful" is one fewer than the number of most useful pairs, and the line is left out if there's only one.
- A pair's verdict is "open" exactly when neither side has all the orders. Otherwise it goes to the side that has them all.
- A share is written as 0% only for none of the total, and as 100% only for all of it.

This one is about printing, in src/main.stet:

- All that the program itself prints to standard output goes through one function, and the library that reads the command line is never asked to print the help. That this function gives exit code 3 for lost output is only tested.

### Checked on every run

The command stops with an error and exit code 101 if one of these fails, and prints no report.

- No count overflows.
- A contradiction comes with at least one loop.
- Each loop's steps join up and lead back to its start. It's proved that any loop that passes this check has at least one wrong line, however the pictures were really taken.
- Two dates that are shown as a loop of one name are never both quoted by another loop.
- A range of positions, such as "2 to 5", has no gaps.

### Only tested

The gaps that are named under "Proved" are only tested, and so are these rules:

- A good file is accepted. Hidden characters are refused, and so are names that start with `#` or end in a colon. A file that's refused has all of its mistakes listed.
- Pictures and pairs keep the order of the `picture` lines, and the first of the most useful pairs is the one suggested.
- Of several equally short reasons, the one with the lowest line numbers is quoted. A range is written as years, months or days, as described above.
- `--only` prints just the chosen pictures, and `--dates` doesn't wait for the counts.
- Neither option changes the output for a contradiction or a mistake in the file.
- The loops come shortest first, and each starts from its first-listed picture, or else event. A loop is left out only if it shares a step with one that's shown, or quotes both dates from a loop of one name.
- Shares are rounded correctly, the exit codes are as described above, and each name, number and quoted line is printed in its place.

For up to six pictures and events, the tests compare every word of the report with a model that lists every order, with and without `--only`. For four, they read the printed loops back and check them against the file, and compare the ranges and their reasons with a model that tries every day and every chain. For four and for six, they compare the printed loops with a model that lists every loop. They also run the built program on 24 pictures and 100 events.

# photo-order

Counts every order in which a box of undated photographs could have been taken, given some clues and a few dates. It prints each picture's possible positions, the share of orders on either side of each pair, and the pair that's most useful to research next.

    stet build -o tmp/photo-order
    tmp/photo-order examples/town.txt

With no file, it reads standard input. It takes up to 24 pictures. Twenty take about half a second, and 24 with no clues take about 10 seconds and 520 MB.

## The clue file

    # List each picture under a one-word name. A colon and a space start your own note.
    picture works: The bridge being built
    picture fair: Fair day, seen from the bridge
    picture quay

    works before fair: the bridge is finished
    fair dated 1910 or earlier: postmark

A clue is `A before B`, `A after B` or `A dated DATE`. A date is written as `1905`, `June 1905`, `14 June 1905`, `1890 to 1895`, `1900 or earlier` or `1900 or later`. Dates put two pictures in order only if they have no day in common.

A line is a comment only if it starts with one or more `#`, followed by a space or the end of the line. Any other line that starts with `#` is a mistake, such as `#12 before #13`, `#note` or `#---`. A name can't start with `#`.

A note starts at the first colon that's followed by a space or the end of the line. Any earlier colon is part of its word, so `1975:12` is a name. A name can't end in a colon.

For both rules, a tab or any other kind of space counts as a space.

The file above gives:

    3 pictures, 2 clues, 3 orders possible.

    Possible positions, where 1 is the earliest
      works  1 to 2  ##.  The bridge being built
      quay   1 to 3  ###
      fair   2 to 3  .##  Fair day, seen from the bridge

    Orders on each side of each pair
      A      B     A earlier  share  B earlier  share  verdict
      works  fair          3   100%          0     0%  works is definitely earlier
      works  quay          2  66.7%          1  33.3%  open
      fair   quay          1  33.3%          2  66.7%  open

    Research next: was works taken before quay?
      Yes would leave 2 orders (66.7%).
      No would leave 1 order (33.3%).
      1 other pair would be just as useful.

A share counts every order alike. It shows how much room the clues leave, and isn't the chance that one picture is older.

If the clues contradict each other, nothing is counted. Add `works dated 1912` to that file, and it gives:

    The clues contradict each other, so no order is possible.

    Loop: works -> fair -> works
      works is before fair
        line 6: works before fair: the bridge is finished
      fair is before works, by date
        line 7: fair dated 1910 or earlier: postmark
        line 8: works dated 1912

    At least one line in each loop is wrong. Correct it, and run this again.

The exit code is 0 for a report, 1 for a contradiction, 2 for input that can't be used, and 3 if the output couldn't be written. It's 141 if the output's reader stops early, as `head` does. Every line that can't be understood is listed, and then there's no report.

## What's proved and what's tested

### Proved

These hold for any clues, on runs that finish. `stet prove --list-claims` lists the claims behind them.

Reading the file (src/clue_file.stet and src/periods.stet):

- If a file is accepted, every line that isn't blank or a comment has become a picture or a clue. No clue is made up, each is about the pictures that its line names, and each keeps that line's number and text.
- A line is skipped as a comment only if it starts with one or more `#`, followed by a space or the end of the line. Of any other line, only a note is set aside, and that starts at the first colon that's followed by a space or the end of the line.
- No word before a note is ignored. In a line that's accepted, each one is a name, a keyword or a part of a date, in one of the forms above.
- No picture is made up, and no two have names that match.

That proof stops short of where a line ends, what counts as a space after a `#` or a colon, which words are years and months, which days a date covers, which names match, and that a good file is accepted. Those are only tested.

Counting (src/orders.stet, src/findings.stet and src/proofs/promises.stet):

- Each order that respects all the clues and dates is counted once, and no other is. That holds for the total, for each side of each pair and for each position.
- The two sides of a pair sum exactly to the total.
- A picture is found to be definitely earlier exactly when every consistent order agrees, and a position is found to be possible exactly when some order has it.
- The best questions are exactly the open pairs that leave the fewest orders after their less helpful answer, each listed once.

Contradictions (src/evidence.stet, src/loops.stet and src/proofs/promises.stet):

- The clues are found to be contradictory exactly when no order respects them all.
- Each step of a loop is demanded by the clues, and the lines that it holds for quoting are a clue, or two dates, that demand that step.
- A loop's own lines allow no order, so at least one of them is wrong, however the pictures were really taken.
- No two loops share a step.

These proofs stop at the findings, before they're laid out. Just three things are proved of the report's words (src/report.stet and src/figures.stet):

- The number in "N other pairs would be just as useful" is one fewer than the number of best questions, and the line is left out if there's only one.
- A pair's verdict is "open" exactly when neither side has all the orders. Otherwise it names the picture whose side has them all.
- A share is written as 0% only for none of the total, and as 100% only for all of it.

### Checked on every run

The command stops with an error and exit code 101 if one of these fails, and prints no report.

- No count overflows.
- A contradiction comes with at least one loop, and each loop's steps join up.
- A range of positions, such as "2 to 5", has no gaps.

### Only tested

- Splitting the file into lines, what counts as a space after a `#` or a colon, what a date means, refusing hidden characters and names that start with `#` or end in a colon, which names match, and the list of mistakes in a file that's refused.
- That the loops come shortest first, and that no contradiction is left among the steps that aren't shown.
- Rounding, the exit codes, and the rest of the report: that each name, number and quoted line is printed in its place, and that the first of the best questions is the one asked.

For up to six pictures, the tests compare every word of the report with a model that lists every order. For four, they read the printed loops back and check them against the file. They also run the built program on 24 pictures.

# Reviews

## 2027-01-07, at 30ef8f6

No bug was found.

### What was tried

- 6,000 random files of up to seven pictures and events, with and without `--only` and `--dates`, against a separate brute force. Every word of each report, range and reason matched. In the 1,534 files that contradicted themselves, the quoted lines of each loop were a contradiction by themselves, and neither option changed the output.
- Those files mixed days, months, years and open ends, four kinds of line ending, and names such as `before`, `1975:12`, `cé`, `--` and `--help`, in either case.
- 40 files of 24 pictures and 100 events, with 10 to 24 chosen. The totals and four pairs from each matched a separate count. The 24 given cases pass too.
- The years 0000 and 9999, leap days, unreadable dates, hidden and control characters, UTF-16, a file joined to itself, a report piped back in, and empty, long or non-UTF-8 names after `--only`.
- Links, named pipes, a slow writer, a slow reader and a full disk. All of 200,000 mistakes were listed.
- The limits. With no clues, 24 pictures took 6 s and 515 MB, and six of them took under 0.01 s. `--dates` on a million clues took under a second, and so did a file with 961 loops.

### For the owner to decide

The program does each of these as README.md says, but they could mislead someone.

1. **`--only` can reverse which side of a pair has more orders.** List the pictures `a` to `e`, with `c before a`, `d before e` and `e before b`. The full report has `a` earlier than `b` in 60.0% of the orders. With `--only a --only b --only c`, it's 33.3%. Both counts are right, but someone who hangs an open pair by its larger share gets a different wall from each. Should the report itself say that a share isn't a chance?
2. **A note can hide a clue, or part of one, with no warning.** `quay dated 1900: or later` is read as just 1900, so quay is "definitely earlier" than a picture of 1905. `picture quay: dated 1900` gives `quay is undated: dated 1900`. Should a note that reads like a clue be pointed out?
3. **So can a print's number, if it's typed with a space after its `#`.** `# 12 before # 13` is a comment. With `13 dated 1900` and `12 dated 1910`, the report says "13 is definitely earlier", and shows no loop. Should such a comment be pointed out, though it's also how a clue is set aside on purpose?

Names that only look alike, such as `O'Brien` and `O’Brien`, can still list one picture twice. The owner has already settled that.

## 2027-01-07, again, at 0ef7029

No bug was found. This review looked where the one above didn't.

### What was tried

- 1,200 random files of 8 to 24 pictures and up to 100 events, with ties and with the lines shuffled, against a separate model:
  - In the 458 that contradicted themselves, each of the 3,380 loops was a shortest one among the steps not yet shown, started from the right name, and quoted the right lines. No contradiction was left over.
  - In the other 742, every word of `--dates` matched, with reasons of up to 24 lines.
  - In 707 of those, so did every position, count, share, verdict and question, with or without `--only`. The other 35 were too large for the model to count.
- 15,000 damaged copies of examples/town.txt. None crashed the program. In those that gave a report, the first line accounted for every line that isn't blank or a comment. In those that were refused, the mistakes came in order, one to a line.
- Every Unicode character in a note, and in a clue's name. No control character was printed. A fada or a dot matches whether it's typed as one character or two, and `1²` and `012` aren't `12`.
- The command line: `--only=NAME`, options after the file, a missing name, two names after one `--only`, mistyped options, 20,000 options, two files, a folder, odd file names and closed streams.
- Ranges that overlap themselves, such as `June 1905 to 1905`, half-written ranges, huge day numbers, and clues about the 25th picture or the 101st event.
- A file replaced during a count, and one cut short at every byte. A cut that leaves a good line, such as `works dated 1887` from `works dated 1887 to 1889`, is read as it stands.
- Files built to be slow, with a clue for each pair of 124 names, or a 10 MB line. The slowest had 2,207 loops, and took 2 s.

### For the owner to decide

The three points above are still open. Neither of these gives a wrong answer about a picture.

1. **One mistyped date can be shown as dozens of loops.** Give a picture both `fair dated 1905` and `fair dated 1805`, in a file with 30 events dated between those years. There are 31 loops, each quoting both lines, and then "At least one line in each loop is wrong". That's true, and NOTES.md allows it, since the loops share no step. But only the first is needed, and the rest put 30 good lines under suspicion. Should a loop be left out if it quotes all the lines of one that's already shown?
2. **`--help` on a full disk exits with 101.** README.md gives 3 for output that couldn't be written, which is what a report and the dates give, and it gives 101 only for a failed check. `photo-order --help > /dev/full` does say that it couldn't write. Is the help meant to come under that rule?

The owner has since settled all five points. These two are mended. The first review's three stay as they are, and README.md gives them as limits.

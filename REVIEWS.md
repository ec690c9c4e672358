# Reviews

## 2027-01-07, at 30ef8f6

No bug was found.

### What was tried

- 6,000 random files of up to seven pictures and events, with and without `--only` and `--dates`, against a separate brute force. Every word of each report, range and reason matched. In the 1,534 files that contradicted themselves, the quoted lines of each loop were a contradiction by themselves, and neither option changed the output.
- Those files mixed days, months, years and open ends, four kinds of line ending, and names such as `before`, `1975:12`, `cé`, `--` and `--help`, in either case.
- 40 files of 24 pictures and 100 events, with 10 to 24 chosen. The totals and four pairs from each matched a separate count. The 24 given cases pass too.
- The years 0000 and 9999, leap days, unreadable dates, hidden and control characters, UTF-16, a file joined to itself, a report piped back in, and empty, long or non-UTF-8 names after `--only`.
- Links, named pipes, a slow writer, a slow reader and a full disk. All of 200,000 mistakes were listed.
- The limits. With no clues, 24 pictures took 6 s and 515 MB, and six of them took under 0.01 s. `--dates` on a million clues took under a second, and so did a file with 961 loops.

### For the owner to decide

The program does each of these as README.md says, but they could mislead someone.

1. **`--only` can reverse which side of a pair has more orders.** List the pictures `a` to `e`, with `c before a`, `d before e` and `e before b`. The full report has `a` earlier than `b` in 60.0% of the orders. With `--only a --only b --only c`, it's 33.3%. Both counts are right, but someone who hangs an open pair by its larger share gets a different wall from each. Should the report itself say that a share isn't a chance?
2. **A note can hide a clue, or part of one, with no warning.** `quay dated 1900: or later` is read as just 1900, so quay is "definitely earlier" than a picture of 1905. `picture quay: dated 1900` gives `quay is undated: dated 1900`. Should a note that reads like a clue be pointed out?
3. **So can a print's number, if it's typed with a space after its `#`.** `# 12 before # 13` is a comment. With `13 dated 1900` and `12 dated 1910`, the report says "13 is definitely earlier", and shows no loop. Should such a comment be pointed out, though it's also how a clue is set aside on purpose?

Names that only look alike, such as `O'Brien` and `O’Brien`, can still list one picture twice. The owner has already settled that.

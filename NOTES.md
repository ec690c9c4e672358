# Notes

## Open questions about the spec
None.

## Rules that must always hold
1. Every order of the chosen pictures that the other pictures and the events can be fitted into, respecting all the clues, is counted once, and no other order is. Without `--only`, all the pictures are chosen.
2. One picture is called definitely earlier only when every consistent order agrees.
3. Contradictory clues are shown as a loop, and no clue is ever silently dropped.
4. For any pair, the counts of the two orderings sum exactly to the total.
5. A position is listed for a picture exactly when some consistent order puts it there.
6. The pair to research next is still open, and no other pair is sure to narrow the orders more.
7. Every word outside a comment or a note is used, or its line is refused.
8. A picture's range holds exactly the days on which the clues allow it to have been taken, and the lines quoted for an end force that end by themselves.
9. A contradiction or a mistake gives the same output and exit code with `--dates` as without, and no dates.
10. Only the chosen pictures get a position, a pair, a question or a block of dates.
11. Once two dates have been shown as a loop of one name, no other loop that's shown quotes both.
12. Every other loop in the clues is shown, or shares a step with one that is.

## Other rules
- The most useful pair is the one nearest to an even split, which leaves the fewest orders after its less helpful answer.
- No two pictures or events share a moment. Two of the same day still came one after the other, so both orders count, and clues that put each before the other are a loop.
- A share is rounded to a tenth of a percent, with ties to even. Only a certainty is shown as 0% or 100%, and what would round to those is shown as <0.1% or >99.9%.
- Positions are listed by each picture's earliest position, and then its latest. Pairs are listed in the order of the `picture` lines, and of equally useful pairs the first is suggested.
- A picture or an event may have several dates, which all apply. If any two don't overlap, the one that ends first and the one that starts last are shown as a loop of that one name. Its other steps by date quote only those two, so a third date may come to light only once they're mended.
- A clue that puts a name before itself is quoted in that name's loop, in place of any dates. Other loops may then quote both of its dates.
- The loops that are shown share no step, and come shortest first. Each step quotes one clue, or one pair of dates, even if others say the same. So mending a loop can bring another to light.
- A loop starts from its first-listed picture, or else its first-listed event. Equally short loops come in the order that their names are listed, with pictures before events.
- Of equally short reasons for an end of a range, `--dates` quotes the one with the lowest line numbers, compared in the order printed.
- Only `or earlier` and `or later` leave an end unknown. The years 0000 and 9999 are ends like any other, and a year is always printed with four digits.
- `--dates` never waits for the orders to be counted, and nor does a contradiction.
- `--only` leaves out pictures, and never clues. A clue about a picture that isn't chosen still orders and dates those that are, and a contradiction anywhere in the file is shown just as it is without the option.
- The names after `--only` are looked at once the file is accepted, and before any contradiction is shown. Each one that isn't a picture's gets its own message.
- Whatever follows `--only` is taken as a name, even if it starts with a dash.
- Keywords, months and names match in any case, but a fada counts: `cé` isn't `ce`. A month may be cut to three letters. A year has four digits.
- Names that only look alike are different, such as `O'Brien` and `O’Brien`, or a Latin and a Cyrillic `a`.
- A month is never written as a number, since `1910-12` could mean a month or three years.
- A `#` starts a comment only at the start of a line. Spaces of any kind around a line or a word are ignored, but only a plain space or a tab separates words. Inside a name, all other kinds of space match each other.
- If a line isn't understood, or its date is unreadable, and one of its words holds a colon, the mistake also says that a note needs a space after its colon.
- A name, a keyword or a date can't hold a hidden character, such as a zero-width space, a soft hyphen, a direction mark, a control character or a private-use one. That includes the joiners in some emoji and scripts. The mistake shows where it is, as in `quay<U+200B>`. A note or a comment may hold any.
- A clue may come before the `picture` and `event` lines that it names. A repeated clue is allowed. A repeated name is a mistake on the later line, whether each is a picture or an event.
- Each picture after the 24th and each event after the 100th is a mistake on its line, and so is a clue that names one.
- A file with no pictures is refused, even if it has events.
- The file is UTF-8, with or without a byte order mark, and control characters in it are never printed.
- A line may end in LF, CR LF, CR, a vertical tab, a form feed, U+001C to U+001E, U+0085, U+2028 or U+2029. Each of those ends a comment or a note, and counts as one line in the line numbers, even if an editor doesn't show it as one.

# Notes

## Open questions about the spec
None.

## Rules that must always hold
1. Every order of the chosen pictures that the other pictures and the events can be fitted into, respecting all the clues, is counted once, and no other order is. Without `--only`, all the pictures are chosen.
2. One picture is called definitely earlier only when every consistent order agrees.
3. For any pair, the counts of the two orderings sum exactly to the total.
4. A position is listed for a picture exactly when some consistent order puts it there.
5. The pair to research next is still open, and no other pair is sure to narrow the orders more. So it's the one nearest to an even split, which leaves the fewest orders after its less helpful answer.
6. No clue is ever silently dropped. Every word outside a comment or a note is used, or its line is refused.
7. A picture's range holds exactly the days on which the clues allow it to have been taken, and the lines quoted for an end force that end by themselves.
8. `--only` leaves out pictures, and never clues. Only the chosen pictures get a position, a pair, a question or a block of dates, but a clue about any other still orders and dates them.
9. A contradiction or a mistake anywhere in the file gives the same output and exit code with `--dates` or `--only` as without, and no dates.
10. Contradictory clues are shown as loops. A loop is left out exactly when it shares a step with one that's shown, or quotes both of two dates that were already shown as a loop of one name.
    - The shortest come first. A loop starts from its first-listed picture, or else its first-listed event. Equally short loops come in the order that their names are listed, with pictures before events.
    - Each step quotes one clue, or one pair of dates, even if others say the same. So mending a loop can bring another to light.
    - If any two dates of one name don't overlap, the one that ends first and the one that starts last are shown as a loop of that name. Its other steps by date quote only those two, so a third date may come to light only once they're mended.
    - A clue that puts a name before itself is quoted in that name's loop, in place of any dates. Other loops may then quote both of its dates.

## Other rules
- No two pictures or events share a moment. Two of the same day still came one after the other, so both orders count, and clues that put each before the other are a loop.
- A share is rounded to a tenth of a percent, with ties to even. What would round to 0% or 100%, but isn't certain, is shown as <0.1% or >99.9%.
- Positions are listed by each picture's earliest position, and then its latest.
- A picture or an event may have several dates, which all apply.
- Of equally short reasons for an end of a range, `--dates` quotes the one with the lowest line numbers, compared in the order printed.
- Only `or earlier` and `or later` leave an end unknown. The years 0000 and 9999 are ends like any other.
- A year is read and printed with four digits. A month may be cut to three letters, but is never written as a number, since `1910-12` could mean a month or three years.
- Whatever follows `--only` is taken as a name, even if it starts with a dash. The names are looked at before any contradiction is shown, and each one that isn't a picture's gets its own message.
- Keywords, months and names match in any case, but a fada counts: `cé` isn't `ce`. Names that only look alike are different, such as `O'Brien` and `O’Brien`, or a Latin and a Cyrillic `a`.
- Spaces of any kind around a line or a word are ignored, but only a plain space or a tab separates words. Inside a name, all other kinds of space match each other.
- If a line isn't understood, or its date is unreadable, and one of its words holds a colon, the mistake also says that a note needs a space after its colon.
- A name, a keyword or a date can't hold a hidden character, such as a zero-width space, a soft hyphen, a direction mark, a control character or a private-use one. That includes the joiners in some emoji and scripts. The mistake shows where it is, as in `quay<U+200B>`. A note or a comment may hold any.
- A clue may come before the `picture` and `event` lines that it names. A repeated clue is allowed. A repeated name is a mistake on the later line, whether each is a picture or an event.
- Each picture after the 24th and each event after the 100th is a mistake on its line, and so is a clue that names one.
- A file with no pictures is refused, even if it has events.
- The file is UTF-8, with or without a byte order mark, and control characters in it are never printed.
- A line may end in LF, CR LF, CR, a vertical tab, a form feed, U+001C to U+001E, U+0085, U+2028 or U+2029. Each of those ends a comment or a note, and counts as one line in the line numbers, even if an editor doesn't show it as one.

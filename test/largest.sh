#!/bin/sh
# Runs the largest inputs through the built program, $PROGRAM, and checks counts known by hand.
set -eu

pictures() { seq "$1" | sed 's/^/picture p/'; }

events() { seq "$1" | sed 's/^/event e/'; }

expect_lines() {
  found=$(grep -cE -- "$2" out) || true
  [ "$found" = "$1" ] || { echo "expected $1 lines like '$2', but got $found"; exit 1; }
}

# No clues is the most work. There are 24! orders, and half of them are on each side of each pair.
pictures 24 | "$PROGRAM" > out
half=310,224,200,866,619,719,680,000
expect_lines 1 '^24 pictures, 0 clues, 620,448,401,733,239,439,360,000 orders possible'
expect_lines 24 ' 1 to 24 '
expect_lines 276 " $half +50.0% +$half +50.0% +open"
expect_lines 1 '^  275 other pairs would be just as useful'

# Two chains of 12 can be merged in C(24, 12) ways, however often the clues are repeated.
{
  pictures 24
  awk 'BEGIN { for (n = 0; n < 5000; n++) for (i = 1; i <= 22; i++) print "p" i " before p" i + 2 }'
  awk 'BEGIN { for (n = 0; n < 50000; n++) print "p" n % 24 + 1 " dated " 1800 + n % 99 " to 1900" }'
} | "$PROGRAM" > out
expect_lines 1 '^24 pictures, 160,000 clues, 2,704,156 orders possible'
expect_lines 132 'is definitely earlier'
expect_lines 2 '^  p(1|2) +1 to 13 +#{13}\.{11}$'
expect_lines 2 '^  p(23|24) +12 to 24 +\.{11}#{13}$'
expect_lines 1 '^  p1 +p24 +2,704,155 +>99\.9% +1 +<0\.1% +open$'

# Every picture is said to be before every other, so each pair is a loop.
code=0
{
  pictures 24
  awk 'BEGIN { for (a = 1; a <= 24; a++) for (b = 1; b <= 24; b++) if (a != b) print "p" a " before p" b }'
} | "$PROGRAM" > out || code=$?
[ "$code" = 1 ]
expect_lines 276 '^Loop: '

# A chain runs through 100 events and then 24 pictures. It's listed backwards, many times over.
{
  pictures 24
  events 100
  awk 'BEGIN {
    for (n = 0; n < 900; n++) {
      for (i = 23; i >= 1; i--) print "p" i " before p" i + 1
      print "e100 before p1"
      for (i = 99; i >= 1; i--) print "e" i " before e" i + 1
    }
    for (n = 0; n < 49300; n++) print "e" n % 100 + 1 " dated " 1900 - n % 100 " to 2000"
  }'
} > chain
"$PROGRAM" chain > out
expect_lines 1 '^24 pictures, 100 events, 160,000 clues, 1 order possible'
"$PROGRAM" --dates chain > out
expect_lines 24 '^p[0-9]+ dated 1900 or later$'
expect_lines 24 '^    line 110825: e1 dated 1900 to 2000$'
expect_lines 24 '^    line 247: e1 before e2$'
expect_lines $((24 * 100 + 24 * 23 / 2)) ' before '

# The 122 that aren't chosen are more than a file may have as events.
"$PROGRAM" --only p24 --only p1 chain > out
expect_lines 1 '^2 of 24 pictures, 100 events, 160,000 clues, 1 order possible'
expect_lines 1 ' p1 is definitely earlier$'
"$PROGRAM" --dates --only p24 chain > out
expect_lines 1 '^p[0-9]+ dated 1900 or later$'
expect_lines $((100 + 23)) ' before '

# Counting these orders takes about 10 s of the processor's time, so --dates mustn't wait for that.
# Nor must a report on six of them.
pictures 24 > box
(ulimit -t 2; "$PROGRAM" --dates box > out)
expect_lines 24 ' is undated$'
(ulimit -t 2; "$PROGRAM" $(seq 4 4 24 | sed 's/^/--only p/') box > out)
expect_lines 1 '^6 of 24 pictures, 0 clues, 720 orders possible'
expect_lines 15 ' 360 +50.0% +360 +50.0% +open'
printf 'event fire\nfire before fire\n' >> box
code=0
(ulimit -t 2; "$PROGRAM" --dates box > out) || code=$?
[ "$code" = 1 ]
expect_lines 1 '^Loop: fire -> fire$'

# Each of the 124 has two dates that don't overlap, so it's a loop. A loop of any pair would quote
# those dates again.
{
  pictures 24
  events 100
  { pictures 24; events 100; } | awk '{ print $2 " dated 1800"; print $2 " dated 1900" }'
} > mistyped
code=0
"$PROGRAM" --dates mistyped > out || code=$?
[ "$code" = 1 ]
expect_lines 124 '^Loop: '

# With a clue for each pair, its loop quotes just one date of each, so it's shown too.
{ pictures 24; events 100; } |
  awk '{ for (i = 1; i < NR; i++) print name[i] " before " $2; name[NR] = $2 }' >> mistyped
code=0
"$PROGRAM" --dates mistyped > out || code=$?
[ "$code" = 1 ]
expect_lines $((124 + 124 * 123 / 2)) '^Loop: '

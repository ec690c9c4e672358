#!/bin/sh
# Runs the largest inputs through the built program, $PROGRAM, and checks counts known by hand.
set -eu

pictures() { seq "$1" | sed 's/^/picture p/'; }

expect_lines() {
  found=$(grep -cE -- "$2" out) || true
  [ "$found" = "$1" ] || { echo "expected $1 lines like '$2', but got $found"; exit 1; }
}

# No clues is the most work. There are 24! orders, and half of them are on each side of each pair.
pictures 24 | "$PROGRAM" > out
half=310,224,200,866,619,719,680,000
expect_lines 1 '^24 pictures, 0 clues, 620,448,401,733,239,439,360,000 orders possible'
expect_lines 24 ' 1 to 24 '
expect_lines 276 " $half +50.0% +$half +50.0% +open"
expect_lines 1 '^  275 other pairs would be just as useful'

# Two chains of 12 can be merged in C(24, 12) ways, however often the clues are repeated.
{
  pictures 24
  awk 'BEGIN { for (n = 0; n < 5000; n++) for (i = 1; i <= 22; i++) print "p" i " before p" i + 2 }'
  awk 'BEGIN { for (n = 0; n < 50000; n++) print "p" n % 24 + 1 " dated " 1800 + n % 99 " to 1900" }'
} | "$PROGRAM" > out
expect_lines 1 '^24 pictures, 160,000 clues, 2,704,156 orders possible'
expect_lines 132 'is definitely earlier'
expect_lines 2 '^  p(1|2) +1 to 13 +#{13}\.{11}$'
expect_lines 2 '^  p(23|24) +12 to 24 +\.{11}#{13}$'
expect_lines 1 '^  p1 +p24 +2,704,155 +>99\.9% +1 +<0\.1% +open$'

# Every picture is said to be before every other, so each pair is a loop.
code=0
{
  pictures 24
  awk 'BEGIN { for (a = 1; a <= 24; a++) for (b = 1; b <= 24; b++) if (a != b) print "p" a " before p" b }'
} | "$PROGRAM" > out || code=$?
[ "$code" = 1 ]
expect_lines 276 '^Loop: '

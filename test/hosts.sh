#!/bin/sh
# Builds the library for C, and runs the C side's tests. It runs in the package's folder.
set -e

stet build --lib c leveler.stet -o dist/c

compile() {
  cc -O2 -Wall -Wextra -Werror -iquote dist/c "hosts/c/$1.c" dist/c/libleveler.a -lm -o "dist/$1"
}

compile tests
dist/tests

compile playout
compile sample_show
dist/sample_show > dist/show.raw
dist/playout 48000 < dist/show.raw > dist/leveled.raw 2> dist/log.txt
test "$(wc -c < dist/leveled.raw)" -eq "$(wc -c < dist/show.raw)"

# The guest and the advertisement both reach the target, the gain holds through the pause and the
# dead air, and the knock just touches the ceiling.
awk '
  function expect(holds) { if (!holds) { print "unexpected: " $0; failed = 1 } }
  NR == 1 { next }
  $1 == 7 || $1 == 31 { expect($2 > -18.3 && $2 < -17.7) }
  ($1 >= 8 && $1 <= 10) || ($1 >= 19 && $1 <= 24) { expect($4 == slow) }
  $1 == 14 { expect($3 == 29203) }
  { expect($3 <= 29203); slow = $4 }
  END { expect(NR == 41); exit failed }
' dist/log.txt

# Input that's cut off is reported, and its whole frames still come out.
status=0
head -c 42 dist/show.raw | dist/playout 48000 > dist/leveled.raw 2> /dev/null || status=$?
test "$status" -eq 1
test "$(wc -c < dist/leveled.raw)" -eq 40

# README.md's first example compiles as it's shown, and writes a frame for each that it reads.
awk '/^```c$/ { inside = 1; next } inside && /^```$/ { exit } inside' README.md > dist/level.c
cc -O2 -Wall -Wextra -Werror -iquote dist/c dist/level.c dist/c/libleveler.a -lm -o dist/level
dist/level < dist/show.raw > dist/leveled.raw
test "$(wc -c < dist/leveled.raw)" -eq "$(wc -c < dist/show.raw)"

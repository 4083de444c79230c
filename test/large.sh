#!/bin/sh
# Runs the built program on menus far larger than a café's.
set -e

# Prints $1 versions of $2 dishes. In each, a fifth of the dishes are new and the rest cost more.
menu() {
  awk -v versions="$1" -v dishes="$2" 'BEGIN {
    for (v = 0; v < versions; v++) {
      printf "@ %d:%02d\n", v / 60, v % 60
      for (d = 0; d < dishes; d++) printf "Dish no%d %d.50\n", d + v * dishes / 5, v + 1
    }
  }'
}

# Checks the number of words that the picture ever shows, and that it's complete.
expect_words() {
  count=$(grep -c '^<g class=' board.svg)
  [ "$count" = "$1" ] || { echo "expected $1 words, but got $count"; exit 1; }
  [ "$(tail -n 1 board.svg)" = '</svg>' ]
}

menu 1000 20 | "$PROGRAM" -o board.svg
expect_words $((20 * 3 + 999 * (4 * 3 + 16)))

menu 3 2000 | "$PROGRAM" --shape 1:10 -o board.svg
expect_words $((2000 * 3 + 2 * (400 * 3 + 1600)))

awk 'BEGIN { print "@ 9:00"; for (w = 0; w < 5000; w++) printf "word "; print "" }' > wide
"$PROGRAM" wide --shape 1:10 -o board.svg
expect_words 5000

# One dish with 2,000 prices side by side, which all change twice. Its name is written once.
awk 'BEGIN {
  for (v = 1; v <= 3; v++) {
    printf "@ %d:00\nLatte", v
    for (p = 0; p < 2000; p++) printf " %d.50", v * 2000 + p
    print ""
  }
}' | "$PROGRAM" -o board.svg
expect_words $((1 + 3 * 2000))

# 1,000 sections, of which every other one goes and comes back twice. Nothing is written again.
awk 'BEGIN {
  for (v = 0; v < 5; v++) {
    printf "@ %d:00\n", v
    for (s = 0; s < 1000; s += 1 + v % 2) printf "# Section%d\nLatte 3\n", s
  }
}' | "$PROGRAM" --shape 1:10 -o board.svg
expect_words $((1000 * 3))

# The same with one heading for them all, so that only their dishes tell them apart. Nothing slides.
awk 'BEGIN {
  for (v = 0; v < 5; v++) {
    printf "@ %d:00\n", v
    for (s = 0; s < 1000; s += 1 + v % 2) printf "# Extras\nDish%d 3\n", s
  }
}' | "$PROGRAM" --plan > plan
[ "$(grep -c ' write ' plan)" = 2000 ]
[ "$(grep -c ' slide ' plan)" = 0 ]

# 1,000 wrapped dishes in each column, which swap sides twice as their first words change.
awk 'BEGIN {
  for (v = 0; v < 3; v++) {
    printf "@ %d:00\n", v
    for (d = 0; d < 2000; d++) {
      if (d == 1000) print "|"
      n = (d + 1000 * v) % 2000
      printf "%s a%d b%d c%d 3\n", v == 1 ? "Wensleydale" : "Ham", n, n, n
    }
  }
}' > columns
"$PROGRAM" columns --wrap 12 --shape 1:10 -o board.svg
[ "$(grep -c '<desc>b[0-9]' board.svg)" = 2000 ]
[ "$("$PROGRAM" columns --wrap 12 --boards | grep -c '^|$')" = 3 ]

# Every version is clean, so only the names of the dishes that carry on aren't written again.
menu 1000 20 | sed 's/^@.*/& clean/' | "$PROGRAM" -o board.svg
expect_words $((20 * 3 + 999 * (4 * 3 + 16)))
[ "$(grep -c '<path class="strike"' board.svg)" = 0 ]

sed 's/^@.*/& clean/' columns | "$PROGRAM" --wrap 12 --shape 1:10 -o board.svg
expect_words $((3 * 2000 * 5))

"$PROGRAM" wide --wrap 10 -o board.svg
expect_words 5000

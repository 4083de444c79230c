# The Changing Chalkboard

Turns the versions of a café's menu into an animated SVG of a chalkboard. Between versions, words
that haven't changed stay or slide, sold-out dishes and old prices are crossed out, and the rest is
written stroke by stroke. The board pauses after each change, so that it can be read.

## Running it
Build it with `stet build`, and open the pictures in a web browser.

    tmp/main examples/cafe.txt -o tmp/preview.svg             # every change, one after another
    tmp/main examples/cafe.txt --from 09:00 -o tmp/today.svg  # real time, if opened at 09:00
    tmp/main examples/cafe.txt --plan                         # the steps, in words

`--shape 4:3` fits another screen, `--spare 4` leaves at least four rows for sold-out dishes, and
`--pause 10s` lengthens the pauses. With no file it reads standard input, and with no `-o` it prints.
It exits with 1 for a mistake in the menu, 2 for a wrong option or a file that can't be read, and 3
if it can't write the result.

## The menu
Give each version in full, under `@` and its time. `#` and a space start a heading, and a number at
the end of a dish is its price. To mark a dish as sold out, leave it out.

    @ 07:30
    # Specials
    Porridge with honey  £4.50
    Almond croissant  £3.20

    @ 09:45
    # Specials
    Porridge with honey  £3.90

A dish can have several prices side by side, as in `Latte £3.00 £3.50`. Each one before the last
needs a currency sign, a final `p`, or an ending of `.` or `,` and exactly two digits. Any other
number there stays in the name, with all before it, so `Combo 2 6.50 7.50` is named "Combo 2". A
line's first word is never a price, and headings have none. There are some limits:
- `Latte 3 4` needs a slash, as in `Latte 3 / 4`, or the 3 is part of the name.
- A volume needs its unit, as in `Cola 0.33l 2.50`, or the 0.33 is a price.
- `35kr` or `£4/cup` isn't read as a price.

Times have to rise. For several days, date the first version and each that starts a new day, as in
`@ 2027-01-07 07:30`. The letters cover ASCII, most European accents, and signs such as £ € ¥ ½ ♥.
Any other character is refused, with its line's number.

## What's proved
These are about the board and the steps that the program plans, for every menu.
- After each change, the board's uncrossed words are that version's lines, in order.
- A line that's the same in two versions running keeps the words that it had, wherever it moves. (If
  it's listed twice, this is proved for one of them.) No word that's on both boards is wiped or
  written.
- A dish that isn't matched with a line of the new version stays, crossed out, unless the board is
  full. Matching a repriced or reworded dish is only tested.
- Between changes, every word has a place on the board, and no two overlap. That a row is narrow
  enough, and a version short enough, is checked on every run.
- All wiping comes before any sliding, and writing comes last. The steps happen one at a time, and
  the pause follows them.

## What's only tested
Reading the menu, the letters, real time, and everything about the SVG itself, including that its
steps lead to the planned board and that sliding words never touch. For those, the tests play the
finished SVG of generated menus in a small viewer of their own, and check each rule in NOTES.md
against what it shows. The pictures have been looked at in Chromium only.

That a repriced dish keeps its name and the amounts that stay, and isn't shown as sold out, is also
only tested: on generated runs of prices, and on generated menus of dishes that look alike.

# Notes

There's no open question about the spec.

## Rules that must always hold
1. After each change, the words that aren't crossed out read exactly as that version does, left
   column first.
2. A dish on sale or an uncrossed heading that hasn't changed is never erased and rewritten, even if
   it moves or changes column, or the version is clean.
3. No word touches another, or the line between the columns, even while it slides. None is left off
   the edge of the board.
4. A sold-out dish stays on the board, crossed out, until its space is needed or a version is clean.
5. After each change, the board holds still for long enough to read it.
6. A dish whose prices alone change keeps its name as written, and is never shown as sold out.
7. A sold-out dish that had a heading is only ever shown under that heading, or its rewording.
8. No dish on sale is under a crossed-out heading, and no crossed-out heading is left without a
   dish. Like rule 7, this is about the board between changes, and not while rows are on the move.
9. Between changes, a dish's rows are together, in order, in one column. It's never split up, or
   left without one of its rows.
10. After a clean version, the board shows that version and nothing else, with no word crossed out.
11. Joining a price's lone currency signs to their numbers never changes the dish's name.
12. When only a dish's prices change, its old price is never wiped for want of room, unless dropped
    words share its row.

## Other rules
These are the ones that neither SPEC.md nor README.md gives.

### Reading the menu
- A blank line takes a row, unless it's at either end of a column. Runs of spaces count as one.
- Prices side by side count as one price of several words. A price in an unknown form is part of the
  name, so rule 6 doesn't cover it.
- A lone currency sign only belongs to a number that's next to it. If the line ends in such a sign,
  one with no number before it goes with the number after it. A line's first word takes its sign
  along, so `€ 3` is a name with no price, as `€3` is.

### Matching
- Lines are matched with what's on the board, in both columns, in this order:
  1. A dish with the line's exact name, under its own heading. One on sale comes before a sold-out
     one, and then one at its price before another.
  2. A dish that has moved. That's one on sale with its exact name and price, or else a sold-out one
     with both, or else one on sale with its exact name.
  3. Any other dish of its name, in any spelling.
  4. A dish on sale that it rewords, with the largest share of words first. A name that only
     resembles a sold-out dish or a crossed-out heading is new.
- A symbol inside a word, such as `+` or `£`, makes it a different word. A backtick is punctuation.
- Of dishes that are equally like a line, the one under its heading comes first. There, repriced
  dishes of one name keep their order. If there are more or fewer of them than before, the lines
  around them tell which is which, and the `|` counts as one of those.
- A heading that's reworded is still its dishes' own, if the old wording and the new one share more
  words with each other than with any other heading that goes or comes. Its sold-out dishes follow
  it. Failing that, they follow the new heading that's most like it, if one keeps a word.
- The dish names that two sections share are counted once each, in any spelling, sold out or not.
  They never outweigh a closer wording, or put a crossed-out heading before an unchanged one. Only
  if they change which heading is which do ties among dishes follow those headings.
- At a clean version, what's crossed out has no say in the matching.

### What's crossed out
- An old price stays, crossed out, until the price changes again, and so do words dropped from a
  name until that does. A row that's too wide loses its old price, and if that isn't enough, all its
  dropped words.
- A word that only changes its order in a name is wiped and rewritten. The words that a heading
  loses are wiped.
- When a price changes, an amount that stays is kept, unless it has to pass another word of the
  price. Old amounts that come back are written afresh if that saves one that stays.
- A sold-out dish's space is needed only when its column can't hold all its rows. Until then the
  other lines slide to make room. A dish that's dropped when there's no room for it is wiped without
  being crossed out. In the order of wiping, "lowest" is on the board before the change, where the
  right column counts as below the left.
- A crossed-out heading is wiped with its last dish, which may leave a row free, or when that dish
  goes back on sale elsewhere. If it returns, it's uncrossed, and its sold-out dishes are its own.
- A crossed-out heading and its dishes stay together, in order, where they stood, above any new
  heading that takes their place. If other dishes would then be under it, it goes below the last of
  those. Neighboring sections that go together stay together, unless a line between them stays.
- A sold-out dish that has no heading stays in its column. If a heading is later written above it,
  it's that heading's dish from then on.
- When such a dish or a crossed-out section is placed, lines from the other column count as new.

### The picture
- The same menu and options always give the same picture.
- Both columns have equally many rows, five at least. A heading is centered in its column, and
  prices end at their column's edge.
- The room for a dish's other prices covers every dish of its name, under any heading, in any
  spelling, and on either side of a clean version.
- `--wrap` counts the spaces between words, but not the indent of a later row, or a dropped word.
  That stays on the row of the name's next uncrossed word, or else the last.
- A row slides out at the side, and back in at its new place, if it has to pass others, changes
  column, parts with words or joins another row. The words that it keeps aren't rewritten. It goes
  out at the right, except in the left of two columns.
- A clean version uncrosses nothing. The word changes neither the timing of steps, the size of the
  writing nor the line between the columns. `--plan`, `--boards` and the frame don't show it.

### Options
- A `--from` with no date is on the menu's day. Its date is ignored if the menu has none. With
  `--boards` it never needs one.
- `--plan` treats each row of a dish by itself. Within each kind of step the left column comes
  first, and a row that slides on counts as in the column that it enters.

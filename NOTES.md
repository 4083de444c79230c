# Notes

## Open questions about the spec
- **Should identical dishes under a heading that's used twice always keep to their own sections?**
  They do when shared dishes change a heading's match. Otherwise they go by their neighbors, since
  the ticket keeps other menus' pictures. So two "Extras" that both list `Tea £2` can, rarely, have
  their Teas mixed up when one section goes.

## Rules that must always hold
1. After each change, the words that aren't crossed out read exactly as that version does, left
   column first.
2. A dish on sale or an uncrossed heading that hasn't changed is never erased and rewritten, even if
   it moves or changes column, or the version is clean.
3. No word touches another, or the line between the columns, even while it slides. None is left off
   the edge of the board.
4. A sold-out dish stays on the board, crossed out, until its space is needed or a version is clean.
5. After each change, the board holds still for long enough to read it.
6. A dish whose prices alone change keeps its name as written, and is never shown as sold out.
7. A sold-out dish that had a heading is only ever shown under that heading, or its rewording.
8. No dish on sale is under a crossed-out heading, and no crossed-out heading is left without a
   dish. Like rule 7, this is about the board between changes, and not while rows are on the move.
9. Between changes, a dish's rows are together, in order, in one column. It's never split up, or
   left without one of its rows.
10. After a clean version, the board shows that version and nothing else, with no word crossed out.
11. Joining a price's lone currency signs to their numbers never changes the dish's name.
12. When only a dish's prices change, its old price is never wiped for want of room, unless dropped
    words share its row.

## Other rules
- Any dish that a version leaves out counts as sold out, unless the version is clean.
- A crossed-out dish's space is needed only when its column can't hold all its rows. Until then the
  other lines slide to make room. A crossed-out heading takes a row too.
- A similar line is the same dish when more than half of the words in the longer name are in both.
  So "Ham and egg pie" to "Leek and egg pie" crosses out only "Ham", while "Leek soup" to "Pea soup"
  crosses out the whole dish.
- Names that differ only in case, punctuation or signs such as `&` are spellings of one name. A
  symbol inside a word, such as `+` or `£`, does make a difference. A backtick is punctuation.
- The changes normally play one after another, and `--from` makes each wait for its time.
- Both columns have equally many rows, five at least.
- The room for a dish's other prices covers every dish of its name, under any heading, in any
  spelling, and on either side of a clean version.
- A full column wipes its own sold-out dishes, whole, until the rest fit, which may leave rows free.
  It takes the one that sold out first, or the lowest of those on the board before, where the right
  column counts as below the left. A dish that's dropped when there's no room for it is wiped
  without being crossed out.
- A heading that goes stays, crossed out, for as long as a sold-out dish is under it. It's wiped
  with its last dish, which may leave a row free, or when that dish goes back on sale elsewhere.
- A crossed-out heading and its dishes stay together, in order, where they stood, above any new
  heading that takes their place. If other dishes would then be under it, it goes below the last of
  those. Neighboring sections that go together stay together, unless a line between them stays.
- A sold-out dish that has no heading stays beside its old neighbors. If a heading is later written
  above it, it's that heading's dish from then on.
- A sold-out dish or a crossed-out heading that returns under the same name is uncrossed, and not
  rewritten. The heading's sold-out dishes are its own again. A name that only resembles it is new.
- A line is first taken for a dish with its exact name under its own heading: one on sale before a
  sold-out one, and one at its price before another. So a hot Latte and an iced one stay apart.
- Failing that, it's a dish that has moved: one on sale with its exact name and price, or else a
  sold-out one with both, or else one on sale with its exact name. Other spellings come next, and
  rewordings last.
- Where no heading tells namesakes apart, a line that's word for word the same is unchanged.
- A heading that's reworded is still its dishes' own, if the old wording and the new one share more
  words with each other than with any other heading that goes or comes. Its sold-out dishes follow
  it. Failing that, they follow the new heading that's most like it, if one keeps a word.
- The dish names that two sections share are counted once each, in any spelling, sold out or not.
  They never outweigh a closer wording, or put a crossed-out heading before an unchanged one. If
  they change which heading is which, ties among dishes follow their headings.
- Of dishes that are equally like a line, the one under its heading comes first. There, repriced
  dishes of one name keep their order. If there are more or fewer of them than before, the lines
  around them tell which is which.
- An old price stays, crossed out, until the price changes again or the line needs the room. The
  same goes for words dropped from a name. A word that only changes its case, its punctuation or its
  order in the name is wiped and rewritten.
- A heading that's reworded and keeps a word is the same heading, and isn't crossed out. The words
  that it loses are wiped.
- A row that has to pass others, or changes column, slides out at the side, and back in at its new
  place. That's at the right, except in the left of two columns.
- A price is digits with `. , / +`, a currency sign or a final `p`, as in `3.00 / 3.50` or `80p`.
  Prices side by side count as one price of several words. Any other form is part of the name, so
  rule 6 doesn't cover it.
- A lone currency sign only belongs to a number that's next to it. If the line ends in such a sign,
  one with no number before it goes with the number after it. A line's first word takes its sign
  along, so `€ 3` is a name with no price, as `€3` is.
- When a price changes, an amount that stays is kept, unless it has to pass another word of the
  price. Old amounts that come back are written afresh if that saves one that stays.
- A blank line inside a version takes a row. Runs of spaces count as one.
- A pause lasts `--pause` (3s unless given, 24h at most), and 0.3s more for each word that was
  written, crossed out, uncrossed or brought back in from the side.
- The picture plays once, and stays on the last version. A preview shows each version's time on the
  frame.
- With `--from`, earlier versions are already on the board. A change starts at its time, or when
  the pause before it ends. A `--from` with no date is on the menu's day, and is refused if the menu
  has several. Its date is ignored if the menu has none. Clock changes for summer time aren't
  allowed for.
- `--shape` has to be between 1:10 and 10:1.
- The same menu and options always give the same picture.
- `-o` never replaces the menu's file or an exact copy of it, even if the menu is piped in. It can't
  tell if the pipe has changed the text.

### Columns
- A line with only `|` ends a version's left column. Blank lines beside it are dropped, either
  column may be empty, and a second `|` in a version is a mistake.
- If any version has a `|`, the board has two equally wide columns throughout, with a chalk line
  between them. A version without one is all on the left.
- A heading covers only its own column, and is centered in it. Prices end at their column's edge.
- Dishes and headings are recognized across both columns. Among namesakes, the `|` counts as one of
  the lines around them.
- A sold-out dish goes wherever its heading goes. If that's crossed out, or it has none, it stays in
  its column, and lines that come from the other column count as new ones when it's placed.

### Wrapping
- `--wrap N`, from 10 to 200, breaks a dish's name at spaces. Each row takes as many words as fit in
  N characters, counting the spaces between them, and a longer word gets a row to itself. Later rows
  are indented, which isn't counted. Headings never wrap.
- The price goes on the last row, and isn't counted. A sold-out dish keeps its rows.
- A word that's dropped from a name isn't counted. It stays crossed out on the row of the name's
  next uncrossed word, or else the last. A row that's too wide loses its old price, and if that
  isn't enough, all its dropped words.
- The words that a reworded name keeps are kept when they change row. The rows that part with words
  or join others slide out at the side, and come back in their new arrangement.

### Clean versions
- `clean`, in lower case, may follow a version's time. Anything else there is a mistake, and `--from`
  doesn't take the word. `--plan`, `--boards` and the time on the frame don't show it.
- A clean version crosses nothing out and uncrosses nothing, whatever the rules above say. It wipes
  both columns and writes its lines, in the usual order and with the usual timing.
- All that it spares is a dish on sale or an uncrossed heading that it lists under exactly the same
  name, which slides to its place. A dish keeps its price too, if the whole of that is the same. A
  line that's reworded, or a crossed-out one that returns, is written afresh.
- Namesakes are told apart as usual, except that what's crossed out has no say.
- Later versions go on from the clean board, so a dish that was wiped comes back as a new one.
- The word changes neither the size of the writing nor the line between the columns.

### Proofreading
- `--boards` prints the board after every version, whatever `--from` says, so it accepts one with no
  date on a menu of several days. It can't go with `--plan`.
- `--plan` treats each row of a dish by itself. Within each kind of step the left column comes
  first, and a row that slides on counts as in the column that it enters.

# The Changing Chalkboard

Turns the versions of a café's menu into an animated SVG of a chalkboard. Between versions, words
that haven't changed stay or slide, sold-out dishes and old prices are crossed out, and the rest is
written stroke by stroke. The board pauses after each change, so that it can be read.

## Running it
Build it with `stet build`, and open the pictures in a web browser.

    tmp/main examples/cafe.txt -o tmp/preview.svg             # every change, one after another
    tmp/main examples/cafe.txt --from 09:00 -o tmp/today.svg  # real time, if opened at 09:00
    tmp/main examples/cafe.txt --plan                         # the steps, in words
    tmp/main examples/cafe.txt --boards                       # each version's board, as text

`--shape 4:3` fits another screen, `--spare 4` leaves at least four rows for sold-out dishes, and
`--pause 10s` lengthens the pauses. With no file it reads standard input, and with no `-o` it
prints. It exits with 1 for a mistake in the menu, 2 for a wrong option or a file that can't be
read, and 3 if it can't write the result.

If the menu has several days, `--from` needs a date too, as in `--from '2027-01-08 09:00'`. Summer
time isn't allowed for, so make the picture again after the clocks change.

## The menu
Give each version in full, under `@` and its time. `#` and a space start a heading, and a number at
the end of a dish is its price. To mark a dish as sold out, leave it out.

    @ 07:30
    # Specials
    Porridge with honey  £4.50
    Almond croissant  £3.20

    @ 09:45
    # Specials
    Porridge with honey  £3.90

A heading that you leave out stays, crossed out, for as long as a sold-out dish is under it, and it
takes a row. A new heading that keeps a word of it counts as the same one, so if "Hot drinks" gives
way to "Soft drinks", the sold-out hot ones are shown under that.

A heading can be used twice. Among equally good matches of headings, the old and new ones whose
sections share the most dish names are taken first. So if one of two "Vegan" sections goes, the
other stays as it is. If the dishes can't tell them apart, their places do.

When names are compared, a word of only punctuation or symbols, such as `&`, `-` or `♥` but not `½`,
counts neither as shared nor in a name's length, unless both names have nothing else. It's still
written, kept and crossed out like any other. So "Cakes & pastries" isn't "Soups & salads" reworded.
But "and" is a word, and still joins "Cakes and pastries" to "Soups and salads".

Case and punctuation make no difference to which word it is, in a dish or a heading. So mending
`Shepherds pie` to `Shepherd's pie`, or `B.L.T.` to `BLT`, wipes and rewrites just that word. But
punctuation between two digits counts, so `1.5l` isn't `15l`. A changed accent still makes a
different word, and so does `Ice cream` for `Ice-cream`, so either can show the dish as sold out.

Dishes of the same name, such as a hot Latte and an iced one, are told apart by their headings: a
dish is looked for under its own heading first. Where no heading tells them apart, a line that's
word for word the same is unchanged. So if `Small £3` and `Small £4` under one heading become
`Small £4` and `Small £5`, the board shows £3 crossed out beside £5. To avoid that, give each its
own name or heading.

A dish can have several prices side by side, as in `Latte £3.00 £3.50`. Each one before the last
needs a currency sign, a final `p`, or an ending of `.` or `,` and exactly two digits. Any other
number there stays in the name, with all before it, so `Combo 2 6.50 7.50` is named "Combo 2". A
line's first word is never a price, and headings have none.

A currency sign that stands apart belongs to the number before it if the line ends in such a sign,
and otherwise to the number after it. The name ends where it would if they were joined. So
`Latte 3 € 4 €` and `Latte € 3 € 4` are named "Latte", and `Menu 1 € 9,50` is named "Menu 1". A `/`
or `+` brings the bare number before it into the price, but dots or commas that stand apart don't,
so `Combo 1 ... £6` is named "Combo 1".

There are some limits:
- `Latte 3 4` needs a slash, as in `Latte 3 / 4`, or the 3 is part of the name.
- A volume needs its unit, as in `Cola 0.33l 2.50`, or the 0.33 is a price.
- Any other form is part of the name, so changing it can show the dish as sold out.

  | In place of | Write |
  |-|-|
  | `Soup £4*` | `Soup* £4` |
  | `Soup £3-£4` | `Soup £3 / £4` |
  | `Cocoa £4/cup` | `Cocoa (cup) £4` |
  | `Soup 35kr` | `Soup 35 kr` |

  `35 kr` is still part of the name, but most of the name's words now stay when the amount changes,
  so only the amount is crossed out. By the same rule, `Pie 35 kr` would be a rewording of
  `Soup 35 kr`, and only "Soup" would be crossed out.

Times have to rise. For several days, date the first version and each that starts a new day, as in
`@ 2027-01-07 07:30`. The letters cover ASCII, most European accents, and signs such as £ € ¥ ½ ♥.
Any other character is refused, with its line's number.

## Starting afresh
Breakfast doesn't sell out, it just ends. Put `clean` after a version's time, and what that version
leaves out is wiped, and not crossed out. So are sold-out dishes, crossed-out headings, old prices
and dropped words, in both columns.

    @ 07:30
    # Breakfast
    Porridge  £4.50
    Tea  £2

    @ 11:30 clean
    # Lunch
    Leek soup  £6
    Tea  £2

    @ 17:00 clean

The last version has no lines, so it leaves an empty board for closing time. For lunch,
`--plan --from 11:30` begins with this:

    @ 11:30
        0.2s  wipe "Breakfast"
        1.0s  wipe "Porridge £4.50"
        1.8s  write "Lunch"
        2.6s  write "Leek soup £6"
        3.7s  pause for 4.2s

The Tea stays, since an unchanged dish is never erased and rewritten. With a new price, it would
keep just its name. An unchanged heading stays too, and slides to its place. Everything else is
written afresh, including a heading that's reworded or was crossed out. To have every line
rewritten, put an empty clean version a minute earlier.

Later versions go on from the clean board, where a dish that was wiped comes back as a new one. To
open each day without yesterday's crossings-out, write `@ 2027-01-08 07:30 clean`. The word has to
be in lower case, and `--from` doesn't take it.

## Larger writing
The writing is as large as will fit the longest row, with room for an old price, and the tallest
column of any version, with `--spare` rows more. Every row has room for a price like £9.50, and a
dish's last row has room for the widest other price that its name has in any version. So when only
its prices change, the old one has room to stay, unless words dropped from the name share its row.

For larger writing, give a long menu two columns, and wrap long dishes.

    tmp/main examples/columns.txt --wrap 18 -o tmp/wide.svg             # both, on a wide screen
    tmp/main examples/cafe.txt --shape 9:16 --wrap 14 -o tmp/tall.svg   # one column, upright

### Two columns
A line with only `|` ends a version's left column and starts its right. A version can have one, and
either column may be empty. If any version has one, the board has two equally wide columns
throughout, and a version without one is all on the left.

    @ 08:00
    # Lunch
    Roast tomato soup with sourdough bread  £6.20
    Bacon bap  £4.80
    |
    # Coffee
    Latte  £3.20

A heading covers only its own column. A dish or a heading that changes column slides off, and on
again, and a heading takes its sold-out dishes with it. A full column wipes only its own sold-out
dishes, each one whole, which may leave rows free.

### Wrapping
`--wrap N`, from 10 to 200, breaks a dish's name at spaces, into rows of at most N characters. A
longer word gets a row to itself. The price goes on the last row and isn't counted, and headings
never wrap.

Check the result with `--boards`, which prints the board after every version. If the soup above
sells out at 12:00, and the Latte gets cheaper, `--boards --wrap 17` ends with this:

    @ 12:00
    # Lunch
    ~Roast~ ~tomato~ ~soup~
      ~with~ ~sourdough~
      ~bread~ ~£6.20~
    Bacon bap £4.80
    |
    # Coffee
    Latte ~£3.20~ £2.50

Crossed-out words are between `~` signs, and the right column follows the `|`. Give it the same
`--shape` and `--spare` as the picture, since they decide what there's room for. `--from` makes no
difference to it, and it can't go with `--plan`.

### Choosing N
Start with 18 for two columns on a wide screen, or 14 for one column on an upright one. A smaller N
makes the rows shorter but the columns taller, so it only helps up to a point. This is how much of
the screen's height a row takes in the two examples:

| `--wrap` | none | 24 | 18 | 14 | 10 |
|-|-|-|-|-|-|
| columns.txt at 16:9 | 1/29 | 1/17 | 1/16 | 1/18 | 1/20 |
| cafe.txt at 9:16 | 1/38 | 1/31 | 1/26 | 1/25 | 1/27 |

- If much of the board is empty below the menu, lower N. A long heading sets a limit, so shorten
  that.
- If the menu reaches the bottom with room to spare at the sides, raise N, or move the `|` so that
  the columns are about equally tall.
- To compare exactly, run this with your own menu and `--shape`. The smallest numbers give the
  largest writing, and of those that tie, the largest N breaks the fewest names.

      for n in 12 14 16 18 20 24 28; do
        echo $n $(tmp/main examples/columns.txt --wrap $n | grep -o 'viewBox="[^"]*"')
      done

## What's proved
These are about the boards, steps and times that the program plans, once it has read the menu and
the options. The proofs stop there, before the plan is drawn as SVG or printed. They cover runs that
finish, and don't rule out a crash.

What the board says:
- The board starts empty and goes through every version, in order of time. After each change, its
  uncrossed words are that version's lines, in order, and in the columns that it gives them.
- After a clean version, the board has that version's lines and nothing else. No word is crossed out
  on it, or gets crossed out on the way. Only a dish or a heading that wasn't crossed out, and still
  has the same name, keeps any of its old words.

Which dish is which:
- An unchanged line is never wiped and rewritten, wherever it moves. There are three limits:
  - If it moves to another heading, it may give way to a dish of the same name under the old heading
    or the new one.
  - If it's listed twice, this is proved for one of the two.
  - A clean version still wipes a dish's crossed-out words.
- A dish whose prices alone change keeps the words of its name, and isn't shown as sold out. That's
  proved in two cases:
  - Its heading is the same, and no other dish on sale there has its name, in either version.
  - No other dish on sale has its name, in either version, and no sold-out one has its name along
    with its new price or its new heading.
- A line only counts as an old dish if it has that dish's name, or if the dish is on sale and they
  share more than half of the longer name's words. Two headings need share just one word. No two
  lines count as the same old one.
- Closer matches come first, in the order that NOTES.md gives. The choice among rewordings, or among
  equally close matches, is only tested. That includes telling two headings apart by their dishes.

Sold-out dishes, which are the old ones that no line counts as:
- A sold-out dish stays, crossed out, with all its rows, unless the version is clean or its column
  is full.
- A full column wipes dishes in the order that they sold out, and the lowest first if they tie. At
  least one that it wipes wouldn't fit in the rows left free, counting a row for its heading if that
  has gone. Others that it wipes may have fitted.
- Between changes, a sold-out dish that had a heading is still under it, though the heading may now
  be reworded or crossed out. The dish only changes column if its heading does.
- Between changes, no dish on sale is under a crossed-out heading, and a sold-out dish comes
  straight after every crossed-out heading.

Where the words go:
- `--wrap` chooses breaks that give each row as many of a name's words as fit, or one longer word.
  That the rows then follow those breaks is only tested. Headings never wrap, and nothing does
  without `--wrap`.
- Between changes, no two words' places overlap. A dish's words are in order, in one column, in rows
  that are together and hold no other dish.
- Between changes, every word's place is within its column's width, and no column has more rows than
  the board. This relies on the board being large enough for each row and version, which is checked
  on every run.

Steps and times:
- The steps of a change lead from one board to exactly the next, and leave no word out at the side.
  A word only changes column by sliding off and on.
- All wiping comes before any sliding, and writing comes last. The steps happen one at a time, and
  the pause follows them. It lasts `--pause`, and 0.3s more for each word that was written, crossed
  out, uncrossed or brought back in from the side.
- A change starts when the pause before it ends, or with `--from` at its own time if that's later.
  The picture opens on the last version whose time has passed. No picture or plan is made from a
  `--from` with no date and a menu of several days.

## What's only tested
- Reading the menu, including its times, `clean`, its `|` lines and which words are a price.
- Reading the options, and passing them on to the proved code.
- Which spellings count as one word, such as "Soup," and "soup", that a sign such as `&` doesn't
  count, and which new heading is a rewording of an old one, and so counts as the same heading. The
  proofs take all three as given.
- The board's size, and so when a column is full and that an old price has room, and that a dish
  isn't wiped for want of a row for a heading that stays anyway.
- Where a crossed-out section stands, that its dishes keep their order, and the place of a sold-out
  dish that has no heading.
- That a clean version writes the whole of a changed price, and that the word leaves the board's
  size alone and makes no difference on the first version.
- That a `--from` with no date is accepted for a menu of one day.
- Which words a reworded name keeps, that an old price stays crossed out, that a price keeps the
  amounts that stay, and that a dish or a heading that comes back is uncrossed and not rewritten.
- Which row of a wrapped dish a dropped word or the price is on, and when there's room for it.
- What `--boards` prints, which is compared with what the SVG shows, and the order of `--plan`'s
  rows.
- That `-o` leaves the menu's file alone.
- The letters, that they stay inside their words' places, and that sliding words never touch each
  other or the line between the columns.
- Everything about the SVG. The tests play the finished SVG of generated menus, on screens of any
  shape, in a small viewer of their own. It follows each word's place, strokes, fading and crossing,
  and they check rules 1 to 10 in NOTES.md against what it shows. It doesn't paint colors, and the
  pictures have been looked at in Chromium only.

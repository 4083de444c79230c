# The Changing Chalkboard

This program is for a café that shows its menu on a screen. You write each version of the menu in a
text file, under the time when it takes effect. The program turns that into an animated picture of
a chalkboard, in an SVG file that a web browser can play.

When the menu changes, the words that are still right stay or slide to their new places. Sold-out
dishes and old prices are crossed out, and the rest is written stroke by stroke. The board then
holds still, so that people can read it.

## Making a picture
Run these commands in the project's folder. The first builds the program, as tmp/main, and the
second writes a small menu.

```sh
stet build
cat > tmp/menu.txt <<'END'
@ 07:30
# Specials
Porridge with honey  £4.50
Almond croissant  £3.20

@ 09:45
# Specials
Porridge with honey  £3.90
END
tmp/main tmp/menu.txt -o tmp/preview.svg
tmp/main tmp/menu.txt --boards
```

Open tmp/preview.svg in a web browser. It's a preview, so it plays the changes one after another,
and shows each version's time on the frame. The last command prints the same boards as text, with
each crossed-out word between `~` marks:

    @ 07:30
    # Specials
    Porridge with honey £4.50
    Almond croissant £3.20
    @ 09:45
    # Specials
    Porridge with honey ~£4.50~ £3.90
    ~Almond~ ~croissant~ ~£3.20~

There are two longer menus in examples/.

## Putting it on the screen
For the café's screen, add `--from` and the time when you'll open the picture.

```sh
tmp/main tmp/menu.txt --from 09:00 -o tmp/today.svg
```

At 09:00, open tmp/today.svg in the screen's browser, and make the window full screen. Earlier
versions are already on the board, and each later one waits for its time. The picture plays once,
and stays on the last version.

**The picture counts from when it's opened, so reloading it turns the menu back.** If you reloaded
this one at 13:00, it would show the morning's prices again, and run four hours late. So if the
screen restarts, make a new picture with the current time. Do the same after the clocks change,
since summer time isn't allowed for.

If the menu has several days, `--from` needs a date too, as in `--from '2027-01-08 09:00'`.

## Writing the menu
Give each version in full, under `@` and its time. Each time has to be later than the one before.
For several days, date the first version and each that starts a new day, as in `@ 2027-01-07 07:30`.

- A line that starts with `#` and a space is a heading.
- Any other line of text is a dish, and a number at its end is its price. A dish can have several
  prices side by side, as in `Latte £3.00 £3.50`.
- To change a price or move a dish, just write the next version that way.
- To mark a dish as sold out, leave it out. It stays on the board, crossed out, until its space is
  needed. If you list it again before then, it's uncrossed.
- A heading that you leave out stays, crossed out, for as long as a sold-out dish is under it, and
  it takes a row.

### Starting afresh
Breakfast doesn't sell out, it just ends. Put `clean` after a version's time, and what that version
leaves out is wiped, and not crossed out. So is everything that was crossed out earlier.

    @ 07:30
    # Breakfast
    Porridge  £4.50
    Tea  £2

    @ 11:30 clean
    # Lunch
    Leek soup  £6
    Tea  £2

    @ 17:00 clean

The last version has no lines, so it leaves an empty board for closing time. For lunch,
`--plan --from 11:30` begins with this:

    @ 11:30
        0.2s  wipe "Breakfast"
        1.0s  wipe "Porridge £4.50"
        1.8s  write "Lunch"
        2.6s  write "Leek soup £6"
        3.7s  pause for 4.2s

The Tea stays, since an unchanged dish is never erased and rewritten. If any of its price had
changed, it would keep just its name. An unchanged heading stays too, and slides to its place.
Everything else is written afresh, including a line that's reworded or was crossed out. To have
every line rewritten, put an empty clean version a minute earlier.

Later versions go on from the clean board, where a dish that was wiped comes back as a new one. To
open each day without yesterday's crossings-out, write `@ 2027-01-08 07:30 clean`. The word has to
be in lower case, and nothing else may follow a time. `--from` doesn't take it.

### Two columns
A line with only `|` ends a version's left column and starts its right. A version can have just one,
and either column may be empty. If any version has one, the board has two equally wide columns
throughout, with a chalk line between them, and a version without one is all on the left.

    @ 08:00
    # Lunch
    Roast tomato soup with sourdough bread  £6.20
    Bacon bap  £4.80
    |
    # Coffee
    Latte  £3.20

A heading covers only its own column. A dish or a heading that changes column slides off, and on
again, and a heading takes its sold-out dishes with it. A full column wipes only its own sold-out
dishes, each one whole, which may leave rows free.

## Options
| Option | What it does |
|-|-|
| `-o FILE` | It saves the result, which is otherwise printed. |
| `--from TIME` | It makes the picture run in real time, if it's opened at that time. |
| `--shape 4:3` | It fits a screen that isn't 16:9. The shape can be from 1:10 to 10:1. |
| `--spare 4` | It leaves at least this many rows for sold-out dishes, in place of 2. |
| `--wrap 18` | It breaks long names into rows of at most this many characters, from 10 to 200. |
| `--pause 10s` | It sets the least pause after each change, in place of 3s. The most is 24h. |
| `--boards` | It prints the board after every version as text, in place of the picture. |
| `--plan` | It lists the steps of each change in words, in place of the picture. |

Give `--boards` the same `--shape`, `--spare` and `--wrap` as the picture, since they decide what
there's room for. `--from` makes no difference to it, and it can't go with `--plan`.

If you name no menu, the program reads standard input. It exits with 1 for a mistake in the menu, 2
for a wrong option or a file that can't be read, and 3 if it can't write the result.

## Larger writing
The writing is as large as will fit the longest row, with room for an old price, and the tallest
column of any version, with `--spare` rows more. For larger writing, give a long menu two columns,
and wrap long dishes. The first command here does both for a wide screen, and the second wraps one
column for an upright screen.

```sh
tmp/main examples/columns.txt --wrap 18 -o tmp/wide.svg
tmp/main examples/cafe.txt --shape 9:16 --wrap 14 -o tmp/tall.svg
```

`--wrap N` breaks a dish's name at spaces, into rows of at most N characters. A longer word gets a
row to itself. The price goes on the last row and isn't counted, and headings never wrap. If the
tomato soup above sells out at 12:00, and the Latte gets cheaper, `--boards --wrap 17` ends with
this:

    @ 12:00
    # Lunch
    ~Roast~ ~tomato~ ~soup~
      ~with~ ~sourdough~
      ~bread~ ~£6.20~
    Bacon bap £4.80
    |
    # Coffee
    Latte ~£3.20~ £2.50

Start with 18 for two columns on a wide screen, or 14 for one column on an upright one. A smaller N
makes the rows shorter but the columns taller, so it only helps up to a point. This is how much of
the screen's height a row takes in the two examples:

| `--wrap` | none | 24 | 18 | 14 | 10 |
|-|-|-|-|-|-|
| columns.txt at 16:9 | 1/29 | 1/17 | 1/16 | 1/18 | 1/20 |
| cafe.txt at 9:16 | 1/38 | 1/31 | 1/26 | 1/25 | 1/27 |

If much of the board is empty below the menu, lower N. A long heading sets a limit, so shorten that.
If the menu reaches the bottom with room to spare at the sides, raise N, or move the `|` so that the
columns are about equally tall.

To compare exactly, run this with your own menu and `--shape`. The smallest numbers give the largest
writing, and of those that tie, the largest N breaks the fewest names.

```sh
for n in 12 14 16 18 20 24 28; do
  echo $n $(tmp/main examples/columns.txt --wrap $n | grep -o 'viewBox="[^"]*"')
done
```

## The fine print
You only need this part if a board surprises you. NOTES.md has the remaining details.

### Which words are the price
A price is made of digits, and may have `.`, `,`, `/`, `+`, a currency sign or a final `p`, as in
`3.00 / 3.50` or `80p`. A line's first word is never a price, and headings have none.

If prices stand side by side, each one before the last needs a currency sign, a final `p`, or an
ending of `.` or `,` and exactly two digits. Any other number there stays in the name, with all
before it, so `Combo 2 6.50 7.50` is named "Combo 2". A `/` or `+` brings the bare number before it
into the price, but dots or commas that stand apart don't, so `Combo 1 ... £6` is named "Combo 1".

A currency sign that stands apart belongs to the number before it if the line ends in such a sign,
and otherwise to the number after it. The name ends where it would if they were joined. So
`Latte 3 € 4 €` and `Latte € 3 € 4` are named "Latte", and `Menu 1 € 9,50` is named "Menu 1".

Every row has room for an old price like £9.50, and a dish's last row has room for the widest other
price that its name has in any version. So when only its prices change, the old one has room to
stay, unless words dropped from the name share its row.

### Which dish is which
A reworded line is the same dish when more than half of the words in the longer name are in both. So
changing "Ham and egg pie" to "Leek and egg pie" crosses out only "Ham", while changing "Leek soup"
to "Pea soup" crosses out the whole dish. A reworded heading only has to keep one word.

Case and punctuation make no difference to which word it is, in a dish or a heading. So mending
`Shepherds pie` to `Shepherd's pie`, or `B.L.T.` to `BLT`, wipes and rewrites just that word. But
punctuation between two digits counts, so `1.5l` isn't `15l`.

When names are compared, a word of only punctuation or symbols, such as `&`, `-` or `♥` but not `½`,
counts neither as shared nor in a name's length, unless both names have nothing else. It's still
written, kept and crossed out like any other. So "Cakes & pastries" isn't "Soups & salads" reworded.

Dishes of the same name, such as a hot Latte and an iced one, are told apart by their headings: a
dish is looked for under its own heading first.

A heading can be used twice. Among equally good matches of headings, the old and new ones whose
sections share the most dish names are taken first. So if one of two "Vegan" sections goes, the
other stays as it is. If the dishes can't tell them apart, their places do.

## Limits
An arrow here leads from one version to the next. You can catch most of these with `--boards`.

**Some prices aren't recognized.**
- `Latte 3 4` needs a slash, as in `Latte 3 / 4`, or the 3 is part of the name.
- A volume needs its unit, as in `Cola 0.33l 2.50`, or the 0.33 is a price.
- A price in an unknown form is part of the name, so changing it can show the dish as sold out, with
  no warning. That's so for `Jam £3` → `Jam free`, and for the forms on the left here.

  | In place of | Write |
  |-|-|
  | `Soup £4*` | `Soup* £4` |
  | `Soup £3-£4` | `Soup £3 / £4` |
  | `Cocoa £4/cup` | `Cocoa (cup) £4` |
  | `Pie.....£3` | `Pie ..... £3` |
  | `Soup 35kr` | `Soup 35 kr` |

  `35 kr` is still part of the name, but most of the name's words now stay when the amount changes,
  so only the amount is crossed out. By the same rule, `Pie 35 kr` would be a rewording of
  `Soup 35 kr`, and only "Soup" would be crossed out.

**An old price isn't always shown as you'd expect.**
- `£3 £3` → `£2 £3` and `£3` → `€3` wipe the old price without crossing it out, because its number
  is still in the new one.
- A price that comes back is uncrossed where it stands. So `£3.60` → `£2.50` → `£3.60` ends with the
  crossed-out £2.50 on the right, in line with the other dishes' prices.

**A dish can be taken for another, or for a new one.**
- Diet marks count as words, so `Soup` → `Soup (v)` shows Soup as sold out. They can also outweigh
  a name, so `Brownie (v) (gf)` → `Soup (v) (gf)` is a rewording, and crosses out only "Brownie".
- A changed accent makes a different word, and so does `Ice cream` for `Ice-cream`. Either can show
  the dish as sold out.
- A sold-out dish that returns in another spelling can take the row of another dish of its name. If
  a hot `Latte £3` returns as `LATTE £3` just as the iced `Latte £4` goes, the hot one stays crossed
  out, and the iced one seems to have moved and been reduced. Bring a dish back as it was spelled.
- Where no heading tells dishes of one name apart, a line that's word for word the same is
  unchanged. So if `Small £3` and `Small £4` under one heading become `Small £4` and `Small £5`, the
  board shows £3 crossed out beside £5. To avoid that, give each its own name or heading.
- Identical dishes under a heading that's used twice don't always keep to their own sections. If two
  "Extras" both list `Tea £2`, their Teas can, rarely, be mixed up when one section goes.

**A sold-out dish can end up in an odd place, or go early.**
- Any one word joins two headings, even "and". So if "Hot drinks" gives way to "Soft drinks", the
  sold-out hot ones are shown under that.
- Changing a heading's case can part it from its dishes, if another heading that goes has its words.
  If "Coffee" becomes "COFFEE" as "Iced coffee" goes, the iced Latte can be taken for the hot one,
  which is then shown as sold out.
- A sold-out dish with no heading stays beside its neighbors, so it can follow one into a section.
  A bacon bap could end up under "Vegan". To avoid that, give every dish a heading.
- A full column wipes dishes in the order that they sold out. So it can wipe a short dish and then a
  wrapped one, and end up with a free row that the short one would have fitted.

**The picture and the files have limits too.**
- Reloading a `--from` picture turns the menu back, and summer time isn't allowed for.
- A year's picture is heavy to play. examples/cafe.txt repeated for a year makes 54 MB, which
  Chromium played at 10 frames a second with no GPU. A month makes 5 MB, and played at 60.
- The letters cover ASCII, most European accents, and symbols such as £ € ¥ ½ ♥. Any other character
  is refused, with its line's number.
- `-o` refuses to replace the menu's file or an exact copy of it, even if the menu is piped in. But
  it can't tell if the pipe has changed the text, so `sed s/Flat/Tall/ menu.txt | tmp/main -o menu.txt`
  loses the menu.

## What's proved
`stet prove` proves the statements below for every menu, where a test only tries some. They're about
the boards, steps and times that the program plans, once it has read the menu and the options. The
proofs stop there, before the plan is drawn as SVG or printed. They cover runs that finish, and
don't rule out a crash.

### What the board says
- The board starts empty and goes through every version, in order of time. After each change, its
  uncrossed words are that version's lines, in order, and in the columns that it gives them.
- After a clean version, the board has that version's lines and nothing else. No word is crossed out
  on it, or gets crossed out on the way. Only a dish or a heading that wasn't crossed out, and still
  has the same name, keeps any of its old words.

### Recognizing a dish
- An unchanged line is never wiped and rewritten, wherever it moves. There are three limits:
  - If it moves to another heading, it may give way to a dish of the same name under the old heading
    or the new one.
  - If it's listed twice, this is proved for one of the two.
  - A clean version still wipes a dish's crossed-out words.
- A dish whose prices alone change keeps the words of its name, and isn't shown as sold out. That's
  proved in two cases:
  - Its heading is the same, and no other dish on sale there has its name, in either version.
  - No other dish on sale has its name, in either version, and no sold-out one has its name along
    with its new price or its new heading.
- A line only counts as an old dish if it has that dish's name, or if the dish is on sale and they
  share more than half of the longer name's words. Two headings need share just one word. No two
  lines count as the same old one.
- Closer matches come first, in the order that NOTES.md gives. The choice among rewordings, or among
  equally close matches, is only tested. That includes telling two headings apart by their dishes.

### Sold-out dishes
These are the old dishes that no line counts as.
- A sold-out dish stays, crossed out, with all its rows, unless the version is clean or its column
  is full.
- A full column wipes dishes in the order that they sold out, and the lowest first if they tie. At
  least one that it wipes wouldn't fit in the rows left free, counting a row for its heading if that
  has gone. Others that it wipes may have fitted.
- Between changes, a sold-out dish that had a heading is still under it, though the heading may now
  be reworded or crossed out. The dish only changes column if its heading does.
- Between changes, no dish on sale is under a crossed-out heading, and a sold-out dish comes
  straight after every crossed-out heading.

### Where the words go
- `--wrap` chooses breaks that give each row as many of a name's words as fit, or one longer word.
  That the rows then follow those breaks is only tested. Headings never wrap, and nothing does
  without `--wrap`.
- Between changes, no two words' places overlap. A dish's words are in order, in one column, in rows
  that are together and hold no other dish.
- Between changes, every word's place is within its column's width, and no column has more rows than
  the board. This relies on the board being large enough for each row and version, which is checked
  on every run.

### Steps and times
- The steps of a change lead from one board to exactly the next, and leave no word out at the side.
  A word only changes column by sliding off and on.
- All wiping comes before any sliding, and writing comes last. The steps happen one at a time, and
  the pause follows them. It lasts `--pause`, and 0.3s more for each word that was written, crossed
  out, uncrossed or brought back in from the side.
- A change starts when the pause before it ends, or with `--from` at its own time if that's later.
  The picture opens on the last version whose time has passed. No picture or plan is made from a
  `--from` with no date and a menu of several days.

## What's only tested
The rest has no proof. `stet test --scripts` tries it on examples and on generated menus.
- Reading the menu is only tested, including its times, `clean`, its `|` lines and which words are a
  price. So is reading the options, and passing them on to the proved code.
- The proofs take three things as given: which spellings count as one word, such as "Soup," and
  "soup", that a symbol such as `&` doesn't count, and which new heading is a rewording of an old
  one, and so counts as the same heading.
- The board's size is only tested. So the tests alone check when a column is full, that an old price
  has room, and that a dish isn't wiped for want of a row for a heading that stays anyway.
- The tests check where a crossed-out section stands, that its dishes keep their order, and the
  place of a sold-out dish that has no heading.
- They check that a clean version writes the whole of a changed price, and that the word leaves the
  board's size alone and makes no difference on the first version.
- They check which words a reworded name keeps, that an old price stays crossed out, that a price
  keeps the amounts that stay, and that a dish or a heading that comes back is uncrossed and not
  rewritten.
- They check which row of a wrapped dish a dropped word or the price is on, and when there's room
  for it.
- They check that a `--from` with no date is accepted for a menu of one day, and that `-o` leaves
  the menu's file alone.
- They compare what `--boards` prints with what the SVG shows, and check the order of `--plan`'s
  rows.
- They check that the letters are drawn in full and stay inside their words' places, and that
  sliding words never touch each other or the line between the columns.
- Everything about the SVG is only tested. The tests play the finished SVG of generated menus, on
  screens of any shape, in a small viewer of their own. It follows each word's place, strokes,
  fading and crossing, and they check rules 1 to 10 in NOTES.md against what it shows. It doesn't
  paint colors, and the pictures have been looked at in Chromium only.

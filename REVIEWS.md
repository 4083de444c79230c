# Reviews
Bugs 1 to 5 below have since been fixed, and "&" no longer joins two headings. Bugs 6 and 7 are
still open.

## 2027-01-07, at ad78374
Three bugs, all in deciding which old dish or heading a line is. In each, the uncrossed words still
read as the version does. None was found in `clean`.

In this file, `;` separates a menu's lines and `→` starts its next version. Boards are as `--boards`
prints them, with no other option unless one is given.

### What was tried
- 4,000 random menus, with columns, wrapping, `clean` and extreme shapes, whose SVG was played by a
  separate script. No words touched each other or the divider, or were left off the board. Each
  board read as its version and agreed with `--boards`, and no clean one had a crossed-out word.
- 24,000 menus built from a known answer, in which dishes sell out, return and are repriced. These
  found bug 1.
- Odd text around `clean`, empty versions, a byte order mark, CRLF, and the years 0001 and 9999.
- Menus as people type them, with dashes, dots, decorations and diet marks. These found bugs 2 and 3.
- `-o` onto the menu by name, by both kinds of link and through a pipe, and onto places that can't be
  written. The program's output piped back into it.
- A year's menu of 1,825 versions, which takes 2s, or 14s with `--spare 1000`.
- A cleaned board of two columns in Chromium, four hours into a `--from` picture.

### Bugs, worst first
**1. If a heading is used twice, a sold-out dish can end up in the other section.**

    @ 9:00
    # Breakfast
    Bacon bap £5
    # Extras
    Hash brown £1
    # Coffee
    Latte £3
    # Extras
    Syrup 50p
    Oat milk 40p
    @ 12:00
    # Drinks
    Latte £3
    # Extras
    Oat milk 40p

The Extras that stays is the second, since it still has its Oat milk and still follows the Latte. So
by rule 7 in NOTES.md, Syrup should be crossed out beside Oat milk, and the first Extras should be
crossed out with its Hash brown. The program shows the hash brown as an extra for drinks, and parts
Syrup from Oat milk:

    # ~Breakfast~
    ~Bacon~ ~bap~ ~£5~
    # Drinks
    Latte £3
    # Extras
    ~Hash~ ~brown~ ~£1~
    Oat milk 40p
    # ~Extras~
    ~Syrup~ ~50p~

Just leaving lines out can do it too, as in
`# Vegan; Porridge £4; # Meat; Bacon bap £5; # Vegan; Falafel £6; Dal £7` → `# Vegan; Dal £7`.
Nothing should move, but Dal slides up beside Porridge, and its own heading is crossed out.

**2. A dash or a decoration counts as a shared word, so unrelated headings or dishes become one.**
- `# * Soups *; Leek soup £5; # * Drinks *; Tea £2` → `# * Drinks *; Tea £2; # * Cakes *; Brownie £3`.
  Cakes keeps no word of Soups, so Soups should stay, crossed out, above its dish (rule 7). The
  program wipes "Soups", and takes the soup down to the cakes:
  `# * Drinks *; Tea £2; # * Cakes *; ~Leek~ ~soup~ ~£5~; Brownie £3`.
- `Leek soup - £5` → `Pea soup - £5`. NOTES.md says that "Leek soup" to "Pea soup" crosses out the
  whole dish. The program shows `~Leek~ Pea soup - £5`. If the leek soup then returns, it's written
  afresh, and the crossed-out "Leek" stays on the board too.

**3. Mending the punctuation inside a word shows the dish as sold out.**
`Shepherds pie £5` → `Shepherd's pie £5`. NOTES.md says that a word that only changes its punctuation
is wiped and rewritten, so the board should be just `Shepherd's pie £5`. The program shows the dish
both as sold out and as on sale: `~Shepherds~ ~pie~ ~£5~; Shepherd's pie £5`. It does the same for
`B.L.T. £5` → `BLT £5`, and when an editor turns `Shepherd's` into `Shepherd’s`.

### For the owner to decide
Each of these follows README.md or NOTES.md, but could hurt.
- **Any one word joins two headings, even "&".** `# Soups & salads; Leek soup £5` →
  `# Cakes & pastries; Brownie £3` shows the sold-out soup under "Cakes & pastries".
- **Diet marks can outweigh a name.** `Brownie (v) (gf) £3` → `Soup (v) (gf) £5` shows
  `~Brownie~ Soup (v) (gf) £5`, and the brownie doesn't stay as a sold-out dish.
- **A sold-out dish can be wiped though its space isn't needed in the end,** which SPEC.md seems to
  rule out. With `--wrap 12 --spare 0 --shape 4:1`, try
  `Roast tomato soup with bread £5; Tea £2; Pie £3` → the same without Tea →
  `Pie £3; Bun £1; Jam £1; Egg £1`. Tea goes because it sold out first, and then the soup has to go
  too, which leaves free a row that Tea would have fitted.
- **A price in an unknown form shows a repriced dish as sold out, with no warning.** That's so for
  `Jam £3` → `Jam free`, `Pie.....£3` → `Pie.....£4` and `Soup £4*` → `Soup £5*`.
- **Adding accents does too,** as in `Creme brulee £4` → `Crème brûlée £4`.
- **Namesakes can show a price rise that didn't happen.** `Small £3; Small £4` → `Small £4; Small £5`
  shows `Small ~£3~ £5`.
- **`-o` replaces the menu if a pipe has changed the text.**
  `sed s/Flat/Tall/ menu.txt | tmp/main -o menu.txt` exits with 0, and the menu is lost.

## 2027-01-07, again, at b519a5f
Four more bugs, three of them about prices. In each, the uncrossed words still read as the version
does. The code hasn't changed since the review above, so bugs 1 to 3 are still open.

### What was tried
This review looked where the last one didn't.
- Numbers in names, currency signs that stand apart, equal and wide prices, and namesakes that are
  spelled differently. These found the bugs.
- 20,000 menus whose dishes and sections go and return, and 40,000 with lines moved, added and
  dropped at random, all with room to spare and no name used twice. Repeating a version never
  changed the board, and sold-out dishes kept their order under a heading. In the first set, no
  line was lost.
- 5,000 repricings of one to three different amounts, on a row with room. The right ones were
  crossed out.
- The drawing of ASCII and of a sample of the accents and signs, by eye in Chromium.
- `--from` pictures of a day, a week, a month and a year, started in Chromium and then wound on to
  the last day. Each showed the words and crossings that `--boards` prints.
- The limits of `--pause`, `--shape`, `--from`, `--wrap` and `--spare`.
- examples/cafe.txt cut short at every byte, a save that fails halfway, and eight saves to one file
  at once. Nothing crashed, and no picture was left half written.
- 1,000 namesakes that are all repriced, and 300 headings that are all reworded. Each takes under 1s.

### Bugs, worst first
**4. A number that ends a name is read as a price, if the currency sign stands apart.**
`Menu 1 € 9,50; Menu 2 € 12,50` → `Menu 2 € 11,50`. Menu 1 has sold out, and Menu 2 is cheaper.
README.md says that a bare number before the last price stays in the name, so the board should be
`~Menu~ ~1~ ~€~ ~9,50~; Menu 2 € ~12,50~ 11,50`, as it is if the prices are typed like `€9,50`. The
program shows Menu 2 both as dearer and as sold out, against rules 4 and 6 in NOTES.md:

    Menu ~1~ 2 € ~9,50~ 11,50
    ~Menu~ ~2~ ~€~ ~12,50~

- Dots before the price do the same: `Combo 1 ... £6; Combo 2 ... £7` → `Combo 2 ... £5`.
- It breaks rule 2 as well, in
  `# Lunch; Menu 1 € 9,50` → `# Lunch; Menu 2 € 12,50; # Offers; Menu 1 € 9,50`. The unchanged Menu 1
  should slide, but `--plan` has `cross out "1 9,50"` and then `write "Menu 1 € 9,50"`.

**5. The longest row can lack room for an old price of £10 or more, or for two side by side.**
`Steak and chips £14.50` → `Steak and chips £12.50`. README.md and NOTES.md both say that the writing
fits the longest row "with room for an old price", so the board should be
`Steak and chips ~£14.50~ £12.50`. The program wipes the old price without crossing it out, and shows
`Steak and chips £12.50`, so the reduction can't be seen. From £9.50 to £8.50, it's right.

`Latte £3.00 £3.50` → `Latte £2.40 £2.90` loses both old prices, even with `--spare 20`, when the row
takes a quarter of the screen's width.

**6. A dish that returns in another case takes its namesake from another heading.**
`# Hot; Latte £3; # Iced; Latte £4` → `# Iced; Latte £4` → `# Hot; LATTE £3`. The spelling is equally
like both old dishes, so by NOTES.md "the one under its heading comes first". The board should be
`# Hot; LATTE £3; # ~Iced~; ~Latte~ ~£4~`, as it is without the middle version. The program shows
`# Hot; ~Latte~ ~£3~; LATTE ~£4~ £3`. The hot latte is both sold out and reduced from a price that it
never had, and the iced one is gone though there's room.

**7. If a dish has two equal prices and one changes, the old one isn't crossed out.**
`Latte £3 £3; Eggs on sourdough toast £6` → `Latte £2 £3; Eggs on sourdough toast £6`. NOTES.md says
that an old price stays, crossed out, so the row should be `Latte ~£3~ £2 £3`. There's room, since
`£3 £4` → `£2 £4` gives `Latte ~£3~ £2 £4`. The program wipes it, and shows `Latte £2 £3`.

### For the owner to decide
None of these goes against README.md or NOTES.md, but each could hurt.
- **Reloading a `--from` picture turns the menu back.** It counts from when it's opened. One made
  with `--from 9:00` and reloaded at 13:00 shows breakfast again, at the morning's prices, and runs
  four hours late. So a screen that restarts needs a new picture, and README.md doesn't warn of that.
- **A sold-out dish with no heading can follow its neighbor into a section.**
  `Porridge £4; Bacon bap £5; # Drinks; Tea £2; # Vegan; Dal £6` →
  `# Vegan; Dal £6; Porridge £4; # Drinks; Tea £2` shows the sold-out bacon bap under "Vegan".
- **Changing a heading's case can part it from its dishes, if another that goes has its words.**
  `# Coffee; Latte £3; # Iced coffee; Latte £4` → `# COFFEE; Latte £4` shows
  `# COFFEE; ~Latte~ ~£3~; Latte £4`. With `# Coffee`, the latte is repriced and the iced one sells out.
- **A mark added to a name of one word shows the dish as sold out.** `Soup £4` → `Soup (v) £4` shows
  `~Soup~ ~£4~; Soup (v) £4`.
- **An old price isn't always on the left.** `Bun £3.60` → `Bun £2.50` → `Bun £3.60` ends with
  `Bun £3.60 ~£2.50~`, so the crossed-out price is the one that lines up with the other dishes'.
- **A year's picture is heavy to play.** examples/cafe.txt repeated for a year makes 54 MB, which
  Chromium played at 10 frames a second with no GPU. A month makes 5 MB, and played at 60.

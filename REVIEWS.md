# Reviews

## 2027-01-07, at ad78374
Three bugs, all in deciding which old dish or heading a line is. In each, the uncrossed words still
read as the version does. None was found in `clean`.

In this file, `;` separates a menu's lines and `→` starts its next version. Boards are as `--boards`
prints them, with no other option unless one is given.

### What was tried
- 4,000 random menus, with columns, wrapping, `clean` and extreme shapes, whose SVG was played by a
  separate script. No words touched each other or the divider, or were left off the board. Each
  board read as its version and agreed with `--boards`, and no clean one had a crossed-out word.
- 24,000 menus built from a known answer, in which dishes sell out, return and are repriced. These
  found bug 1.
- Odd text around `clean`, empty versions, a byte order mark, CRLF, and the years 0001 and 9999.
- Menus as people type them, with dashes, dots, decorations and diet marks. These found bugs 2 and 3.
- `-o` onto the menu by name, by both kinds of link and through a pipe, and onto places that can't be
  written. The program's output piped back into it.
- A year's menu of 1,825 versions, which takes 2s, or 14s with `--spare 1000`.
- A cleaned board of two columns in Chromium, four hours into a `--from` picture.

### Bugs, worst first
**1. If a heading is used twice, a sold-out dish can end up in the other section.**

    @ 9:00
    # Breakfast
    Bacon bap £5
    # Extras
    Hash brown £1
    # Coffee
    Latte £3
    # Extras
    Syrup 50p
    Oat milk 40p
    @ 12:00
    # Drinks
    Latte £3
    # Extras
    Oat milk 40p

The Extras that stays is the second, since it still has its Oat milk and still follows the Latte. So
by rule 7 in NOTES.md, Syrup should be crossed out beside Oat milk, and the first Extras should be
crossed out with its Hash brown. The program shows the hash brown as an extra for drinks, and parts
Syrup from Oat milk:

    # ~Breakfast~
    ~Bacon~ ~bap~ ~£5~
    # Drinks
    Latte £3
    # Extras
    ~Hash~ ~brown~ ~£1~
    Oat milk 40p
    # ~Extras~
    ~Syrup~ ~50p~

Just leaving lines out can do it too, as in
`# Vegan; Porridge £4; # Meat; Bacon bap £5; # Vegan; Falafel £6; Dal £7` → `# Vegan; Dal £7`.
Nothing should move, but Dal slides up beside Porridge, and its own heading is crossed out.

**2. A dash or a decoration counts as a shared word, so unrelated headings or dishes become one.**
- `# * Soups *; Leek soup £5; # * Drinks *; Tea £2` → `# * Drinks *; Tea £2; # * Cakes *; Brownie £3`.
  Cakes keeps no word of Soups, so Soups should stay, crossed out, above its dish (rule 7). The
  program wipes "Soups", and takes the soup down to the cakes:
  `# * Drinks *; Tea £2; # * Cakes *; ~Leek~ ~soup~ ~£5~; Brownie £3`.
- `Leek soup - £5` → `Pea soup - £5`. NOTES.md says that "Leek soup" to "Pea soup" crosses out the
  whole dish. The program shows `~Leek~ Pea soup - £5`. If the leek soup then returns, it's written
  afresh, and the crossed-out "Leek" stays on the board too.

**3. Mending the punctuation inside a word shows the dish as sold out.**
`Shepherds pie £5` → `Shepherd's pie £5`. NOTES.md says that a word that only changes its punctuation
is wiped and rewritten, so the board should be just `Shepherd's pie £5`. The program shows the dish
both as sold out and as on sale: `~Shepherds~ ~pie~ ~£5~; Shepherd's pie £5`. It does the same for
`B.L.T. £5` → `BLT £5`, and when an editor turns `Shepherd's` into `Shepherd’s`.

### For the owner to decide
Each of these follows README.md or NOTES.md, but could hurt.
- **Any one word joins two headings, even "&".** `# Soups & salads; Leek soup £5` →
  `# Cakes & pastries; Brownie £3` shows the sold-out soup under "Cakes & pastries".
- **Diet marks can outweigh a name.** `Brownie (v) (gf) £3` → `Soup (v) (gf) £5` shows
  `~Brownie~ Soup (v) (gf) £5`, and the brownie doesn't stay as a sold-out dish.
- **A sold-out dish can be wiped though its space isn't needed in the end,** which SPEC.md seems to
  rule out. With `--wrap 12 --spare 0 --shape 4:1`, try
  `Roast tomato soup with bread £5; Tea £2; Pie £3` → the same without Tea →
  `Pie £3; Bun £1; Jam £1; Egg £1`. Tea goes because it sold out first, and then the soup has to go
  too, which leaves free a row that Tea would have fitted.
- **A price in an unknown form shows a repriced dish as sold out, with no warning.** That's so for
  `Jam £3` → `Jam free`, `Pie.....£3` → `Pie.....£4` and `Soup £4*` → `Soup £5*`.
- **Adding accents does too,** as in `Creme brulee £4` → `Crème brûlée £4`.
- **Namesakes can show a price rise that didn't happen.** `Small £3; Small £4` → `Small £4; Small £5`
  shows `Small ~£3~ £5`.
- **`-o` replaces the menu if a pipe has changed the text.**
  `sed s/Flat/Tall/ menu.txt | tmp/main -o menu.txt` exits with 0, and the menu is lost.

import ./menu
import ./notation { parse_lines, show_names }

// The board after each of the versions in turn.
fn after(versions: [Str], rows: Size = 9, wrap: Wrap? = none) -> Text {
  var board = Board {}
  for version, text in versions {
    lines = parse_lines(text)
    board = board.changed_to(lines, version, Space { rows, width: 100_000, wrap })
    expect board.reading() == lines
  }

  show_names(board.entries)
}

test "a sold-out dish stays in its place while there are free rows" {
  expect after(["A,B,C", "A,C"]) == "A,~B,C"
  expect after(["A,B,C", "A,C", "D,A,C"], rows: 4) == "D,A,~B,C"
  expect after(["A,B,C", "D"], rows: 4) == "~A,~B,~C,D"
}

test "when the board is full, the dish that sold out first is wiped" {
  expect after(["A,B,C", "B,C", "C", "C,D"], rows: 3) == "~B,C,D"
  expect after(["A,B,C", "A,C", "C", "C,D"], rows: 3) == "~A,C,D"
  expect after(["A,B,C", "C,D"], rows: 3) == "~A,C,D"
  expect after(["A,B", "C,D"], rows: 2) == "C,D"
}

test "a full board wipes a wrapped dish whole, even if that leaves rows free" {
  tall = "Roast tomato soup with rye"
  expect after(["{tall},A", "A,B"], rows: 5, wrap: 12) == "~{tall},A,B"
  expect after(["{tall},A", "A,B"], rows: 4, wrap: 12) == "A,B"
  expect after(["{tall},A", "{tall}", "B,C"], rows: 4, wrap: 12) == "B,C"
  expect after(["A,B", tall], rows: 4, wrap: 12) == "~A,{tall}"
}

test "a dish that's back on sale takes its crossed-out row" {
  expect after(["A,B,C", "A,C", "A,C,B"]) == "A,C,B"
}

test "a blank line that's dropped isn't kept, nor is a heading with no sold-out dish" {
  expect after(["# Hot,A,,# Cold,B", "A,B"]) == "A,B"
}

test "a sold-out dish keeps to its section" {
  expect after(["# Breakfast,A,,# Drinks,T", "# Lunch,B,,# Drinks,T"])
    == "~# Breakfast,~A,# Lunch,B,,# Drinks,T"
  expect after(["# X,A,B,# Y,C,D,E", "# Y,C,D,E,# X,A"]) == "# Y,C,D,E,# X,A,~B"
  expect after(["# X,A,B,# Y,C,D", "# X,# Y,C,D,A"]) == "# X,~B,# Y,C,D,A"
}

test "a sold-out dish doesn't follow its neighbors to another section" {
  expect after(["# X,A,B,C,# Y,D", "# X,# Y,A,B,D"]) == "# X,~C,# Y,A,B,D"
  expect after(["# X,A,# Y,B,C,D", "# X,A,B,C,# Y"]) == "# X,A,B,C,# Y,~D"
}

test "a heading that's reworded isn't crossed out" {
  expect after(["# Early menu,A,B", "# Late menu,B"]) == "# Late menu,~A,B"
}

test "a heading that goes isn't taken for the rewording of another" {
  expect after(["# Iced drinks,A,# Hot drinks to take away,B", "# Hot drinks,B"])
    == "~# Iced drinks,~A,# Hot drinks,B"
}

test "a crossed-out section stays where it stood, above any heading that takes its place" {
  expect after(["# X,A,,# Y,B", "# X,A,,# Z,C"]) == "# X,A,,~# Y,~B,# Z,C"
  expect after(["# X,A,# Y,B", "# Z,C,# W,D"]) == "~# X,~A,~# Y,~B,# Z,C,# W,D"
  expect after(["# X,A", "# Y,B", "# Z,C"]) == "~# X,~A,~# Y,~B,# Z,C"
  expect after(["# X,A,B,# Y,C", "# X,A,# Z,B"]) == "# X,A,~# Y,~C,# Z,B"
  expect after(["# X,A,B,# Y,C,D", "# Z,A,# W,C"]) == "~# X,~B,# Z,A,~# Y,~D,# W,C"
}

test "a crossed-out section doesn't follow the one above it down the board" {
  expect after(["# X,A,# Y,B,# Z,C,# W,D", "# Z,C,# W,D,# X,A"]) == "~# Y,~B,# Z,C,# W,D,# X,A"
}

test "a crossed-out section goes below any other dish that would be under it" {
  expect after(["# X,A,B,C", "B,D"]) == "B,D,~# X,~A,~C"
  expect after(["# X,A,# Y,B,C,,# Z", "# X,A,C,,# Z"]) == "# X,A,C,~# Y,~B,,# Z"
  expect after(["# X,A,,B,# Y,C", "# X,A,,D"]) == "# X,A,,~B,D,~# Y,~C"
}

test "a dish that had no heading keeps its place" {
  expect after(["A,B,# X,C", "B"]) == "~A,B,~# X,~C"
  expect after(["A,# X,B", "# Y,C"]) == "~A,~# X,~B,# Y,C"
}

test "a heading that comes back has its sold-out dishes, wherever it goes" {
  expect after(["# X,A,B,# Y,C", "# Y,C", "# Y,C,# X,B"]) == "# Y,C,# X,~A,B"
  expect after(["# Hot,A", "# Y", "# HOT,# Y"]) == "# HOT,~A,# Y"
  expect after(["# Hot tea,A", "# Y", "# Iced tea,# Y"]) == "~# Hot tea,~A,# Iced tea,# Y"
}

test "a crossed-out heading takes a row, and is wiped with its last dish" {
  versions = ["# X,A,B,# Y,C", "# Y,C"]
  expect after(versions, rows: 5) == "~# X,~A,~B,# Y,C"
  expect after([versions[0], "# Y,C,D"], rows: 5) == "~# X,~A,# Y,C,D"
  expect after([versions[0], "# Y,C,D,E"], rows: 5) == "# Y,C,D,E"
  expect after([versions[0], versions[1], "# Y,C,B,A"]) == "# Y,C,B,A"
}

test "a sold-out dish goes to the other column with its heading, and stays by its neighbors" {
  expect after(["# X,A,B,C,|,# Y,D", "|,# Y,D,# X,E,A,C"]) == "|,# Y,D,# X,E,A,~B,C"
  expect after(["# X,A,|,# Y,B,C", "# Y,C,|,# X"]) == "# Y,~B,C,|,# X,~A"
  expect after(["# X,A,B,|", "|", "|,# X,B"]) == "|,# X,~A,B"
  expect after(["# Early menu,A,|", "|,# Late menu"]) == "|,# Late menu,~A"
}

test "a sold-out dish stays in its column if its heading is crossed out, or it has none" {
  expect after(["# X,A,B,|,C", "|,C,B"]) == "~# X,~A,|,C,B"
  expect after(["# X,A,|,B,C", "|,C,# X,A"]) == "|,~B,C,# X,A"
  expect after(["# X,A,|,B,C", "|,C"]) == "~# X,~A,|,~B,C"
  expect after(["A,B,C,|,D,E,F", "|,G,D,F,A,B,C"]) == "|,G,D,~E,F,A,B,C"
  expect after(["# X,A,|,# Y,B", "|,# X,A"]) == "|,~# Y,~B,# X,A"
}

test "a sold-out dish with no heading takes on one that's later written above it" {
  expect after(["A,B,|", "# X,A,|", "|,# X,A"]) == "|,# X,A,~B"
  expect after(["|,A,B", "|,# X,A", "|,A"]) == "|,A,~# X,~B"
}

test "a heading doesn't cover its dish's namesake at the top of the other column" {
  expect after(["# X,A 1,|,A 2", "# X,|,A 1"]) == "# X,~A,|,A"
  expect after(["A,|,A", "|,A"]) == "~A,|,A"
  expect after(["A,|,A", "A,|"]) == "A,|,~A"
}

test "a full column wipes only its own sold-out dishes" {
  expect after(["A,B,|,C,D", "A,B,|,D", "B,E,|,D"], rows: 2) == "B,E,|,~C,D"
  expect after(["# X,A,B,|,C", "|,C,# X"], rows: 3) == "|,C,# X,~A"
}

// No two of these are alike.
table Item | text: Str {
  food     | "# Food"
  drink    | "# Drink"
  deals    | "# Deals"
  blank    | ""
  soup     | "Soup 4"
  pie      | "Pie 5"
  bun      | "Bun 1"
  tea      | "Tea 2"
  cola     | "Cola 3"
}

fn lines_of(items: [Item]) -> List<Line> {
  Set.of(items).keys().map(item => menu.parse_line(item.text))
}

// Each dish, with the heading that it's under.
fn dishes_on(board: Board) -> List<(Entry, Entry?)> {
  var dishes = List<(Entry, Entry?)>(), heading: Entry? = none
  for entry in board.entries {
    if entry.kind == :heading { heading = entry }
    if entry.kind == :dish { dishes.push((entry, heading)) }
  }

  dishes
}

type Spare = Int where 0 <= it <= 5

test "a sold-out dish stays under its heading, whether or not that goes" (
  versions: List<(List<Item>, Spare)>,
) {
  var board = Board {}
  for version, (items, spare) in versions {
    lines = lines_of(items)
    before = dishes_on(board)
    board = board.changed_to(lines, version, Space { rows: lines.size + spare, width: 100_000 })
    for (dish, heading) in dishes_on(board) {
      if not dish.is_sold_out() {
        expect heading?.sold_out_in is none
        continue
      }

      (_, had) = before.first_where(each => each.0.name == dish.name) else panic("it was there")
      if had is not none or lines.first()?.kind != :heading { expect heading?.name == had?.name }
    }

    for entry in board.entries {
      if entry.is_sold_out() and entry.kind == :heading {
        expect not lines.has(entry.line()) and dishes_on(board).any(each => each.1 == entry)
      }
    }
  }
}

// Wipes dishes in turn until the rest fit, with a row for each of their headings that has gone.
fn survivors(board: Board, lines: [Line], version: Int, spare: Int) -> Set<Line> {
  var dishes = dishes_on(board).filter(each => not lines.has(each.0.line())).reversed()
  dishes.sort_by(each => each.0.sold_out_in else version)
  loop {
    headings = dishes.filter_map(each => each.1?.line()).filter(line => not lines.has(line))
    kept = Set.of(dishes.map(each => each.0.line()) + headings)
    if kept.size <= spare { return kept }
    _ = dishes.remove(0)
  }
}

test "a full board wipes no more than it has to, and nothing else is rewritten or disturbed" (
  versions: List<(List<Item>, Spare)>,
) {
  var board = Board {}
  for number, (items, spare) in versions {
    lines = lines_of(items)
    space = Space { rows: lines.size + spare, width: 100_000 }
    changed = board.changed_to(lines, 2 * number, space)
    crossed = changed.entries.filter(entry => entry.is_sold_out())
    expect Set.of(crossed.map(entry => entry.line())) == survivors(board, lines, 2 * number, spare)
    for entry in changed.entries {
      expect board.entries.all(was => was.line() != entry.line() or was.name == entry.name)
    }

    for heading in crossed {
      under = dishes_on(changed).filter(each => each.1 == heading).map(each => each.0.name)
      expect dishes_on(board).map(each => each.0.name).filter(name => under.has(name)) == under
    }

    expect changed.changed_to(lines, 2 * number + 1, space) == changed
    board = changed
  }
}

// A right column's lines, none of which is like a line on the left.
fn in_right_column(items: [Item]) -> List<Line> {
  lines_of(items.filter(item => item != :blank))
    .map(line => Line { ..line, name: line.name.map(word => "{word}s") })
}

fn said(entries: [Entry]) -> List<(Line, Int?)> {
  entries.map(entry => (entry.line(), entry.sold_out_in))
}

test "columns that share no dish each change as a board of their own would" (
  versions: List<(List<Item>, List<Item>, Spare)>,
) {
  var both = Board {}, left = Board {}, right = Board {}
  for version, (on_left, on_right, spare) in versions {
    (left_lines, right_lines) = (lines_of(on_left), in_right_column(on_right))
    space = Space { rows: max(left_lines.size, right_lines.size) + spare, width: 100_000 }
    both = both.changed_to(left_lines + [menu.divider] + right_lines, version, space)
    left = left.changed_to(left_lines, version, space)
    right = right.changed_to(right_lines, version, space)
    expect said(both.column(:left)) == said(left.entries)
    expect said(both.column(:right)) == said(right.entries)
  }
}

// The matching treats all of these as one word.
table Spelling | text: Str {
  plain        | "Latte"
  starred      | "Latte*"
  capitals     | "LATTE"
}

type Pounds = Int where 1 <= it <= 4

// The dishes under the headings Hot and Iced.
type Sections = [List<(Spelling, Pounds)>; 2]

// Each line of a version, by its heading and its name.
fn listed(sections: Sections) -> Map<(Text, Text), Line> {
  var lines = Map<(Text, Text), Line>()
  for number, heading in ["# Hot", "# Iced"] {
    lines[(heading, "")] = menu.parse_line(heading)
    for (name, pounds) in sections[number] {
      lines[(heading, name.text)] = menu.parse_line("{name.text} £{pounds} £5")
    }
  }

  lines
}

test "a repriced dish keeps its name, whatever lookalikes it has" (versions: List<Sections>) {
  var board = Board {}, before = Map<(Text, Text), Line>()
  for version, sections in versions {
    now = listed(sections)
    old_entries = entries_on_sale(board.entries)
    board = board.changed_to(now.values(), version, Space { rows: 12, width: 100_000 })
    for to, dish in now.keys() {
      from = before.keys().find(dish) else continue
      expect entries_on_sale(board.entries)[to].name == old_entries[from].name
    }

    before = now
  }
}

// What the two headings say.
table Wording | hot: Str            | iced: Str {
  short       | "# Hot"             | "# Iced"
  long        | "# Hot drinks"      | "# Iced drinks"
  late        | "# Late hot drinks" | "# Late iced drinks"
  cheap       | "# Hot"             | "# Iced (happy hour)"
}

// The price of the hot Latte and of the iced one, if they're on sale.
data Lattes { wording: Wording, prices: [Pounds?; 2] }

fn Lattes.lines(self) -> List<Line> {
  var lines = List<Line>()
  for number, heading in [@wording.hot, @wording.iced] {
    lines.push(menu.parse_line(heading))
    if @prices[number] is some(pounds) { lines.push(menu.parse_line("Latte £{pounds}")) }
  }

  lines
}

test "a dish keeps its row and its heading, whatever its namesake does" (versions: List<Lattes>) {
  space = Space { rows: 12, width: 100_000 }
  first = Board {}.changed_to(Lattes { wording: :short, prices: [1, 2] }.lines(), -1, space)
  var board = first
  for version, lattes in versions {
    board = board.changed_to(lattes.lines(), version, space)
    expect board.entries.size == 4
    for number, price in lattes.prices {
      entry = board.entries[2 * number + 1]
      expect entry.name == first.entries[2 * number + 1].name
        and entry.is_sold_out() == (price is none)
    }
  }
}

type Extra = fresh | cheap | large | today
type Extras = List<Extra>

test "a sold-out dish stays under its own heading, however the other is reworded" (
  iced: Extras,
  hot: Extras,
  is_iced_first: Bool,
) {
  iced_heading = "# Iced drinks {iced.map(extra => extra.name).join(" ")}".trim()
  hot_heading = "# Hot drinks {hot.map(extra => extra.name).join(" ")}".trim()
  var sections: List<Text> = ["{hot_heading},A", "{iced_heading},B"]
  if is_iced_first { sections.reverse() }

  board = after([sections.join(","), "# Late hot drinks,A"])
  expect board.contains("~{iced_heading},~B") and board.contains("# Late hot drinks,A")
}

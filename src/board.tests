import ./menu

// The board after each of the versions in turn. Lines are separated by commas, and a sold-out dish
// starts with ~.
fn after(versions: [Str], rows: Size = 9) -> Text {
  var board = Board {}
  for version, text in versions {
    lines = text.split(',').map(line => menu.parse_line(line))
    board = board.changed_to(lines, version, Space { rows, width: 100_000 })
    expect board.reading() == lines
  }

  board.rows
    .map(row => {
      prefix = if row.is_sold_out() { "~" } else if row.kind == :heading { "# " } else { "" }
      "{prefix}{row.line().name.join(" ")}"
    })
    .join(",")
}

test "a sold-out dish stays in its place while there are free rows" {
  expect after(["A,B,C", "A,C"]) == "A,~B,C"
  expect after(["A,B,C", "A,C", "D,A,C"], rows: 4) == "D,A,~B,C"
  expect after(["A,B,C", "D"], rows: 4) == "~A,~B,~C,D"
}

test "when the board is full, the dish that sold out first is wiped" {
  expect after(["A,B,C", "B,C", "C", "C,D"], rows: 3) == "~B,C,D"
  expect after(["A,B,C", "A,C", "C", "C,D"], rows: 3) == "~A,C,D"
  expect after(["A,B,C", "C,D"], rows: 3) == "~A,C,D"
  expect after(["A,B", "C,D"], rows: 2) == "C,D"
}

test "a dish that's back on sale takes its crossed-out row" {
  expect after(["A,B,C", "A,C", "A,C,B"]) == "A,C,B"
}

test "a heading or a blank line that's dropped isn't kept" {
  expect after(["# Hot,A,,# Cold,B", "A,B"]) == "A,B"
}

test "a sold-out dish keeps to its section" {
  expect after(["# Breakfast,A,,# Drinks,T", "# Lunch,B,,# Drinks,T"]) == "# Lunch,~A,B,,# Drinks,T"
  expect after(["# X,A,B,# Y,C,D,E", "# Y,C,D,E,# X,A"]) == "# Y,C,D,E,# X,A,~B"
  expect after(["# X,A,B,# Y,C,D", "# X,# Y,C,D,A"]) == "# X,~B,# Y,C,D,A"
}

test "a sold-out dish doesn't follow its neighbors to another section" {
  expect after(["# X,A,B,C,# Y,D", "# X,# Y,A,B,D"]) == "# X,~C,# Y,A,B,D"
  expect after(["# X,A,# Y,B,C,D", "# X,A,B,C,# Y"]) == "# X,A,B,C,# Y,~D"
}

// No two of these are alike.
table Entry | text: Str {
  food      | "# Food"
  drink     | "# Drink"
  deals     | "# Deals"
  blank     | ""
  soup      | "Soup 4"
  pie       | "Pie 5"
  bun       | "Bun 1"
  tea       | "Tea 2"
  cola      | "Cola 3"
}

fn lines_of(entries: [Entry]) -> List<Line> {
  Set.of(entries).keys().map(entry => menu.parse_line(entry.text))
}

// Each dish, with the heading that it's under.
fn dishes_on(board: Board) -> List<(Row, Row?)> {
  var dishes = List<(Row, Row?)>(), heading: Row? = none
  for row in board.rows {
    if row.kind == :heading { heading = row }
    if row.kind == :dish { dishes.push((row, heading)) }
  }

  dishes
}

type Spare = Int where 0 <= it <= 5

test "a sold-out dish stays under its heading, whether or not that goes" (
  versions: List<(List<Entry>, Spare)>,
) {
  var board = Board {}
  for version, (entries, spare) in versions {
    lines = lines_of(entries)
    before = dishes_on(board)
    board = board.changed_to(lines, version, Space { rows: lines.size + spare, width: 100_000 })
    for (dish, heading) in dishes_on(board) {
      if not dish.is_sold_out() {
        expect heading?.sold_out_in is none
        continue
      }

      (_, had) = before.first_where(each => each.0.name == dish.name) else panic("it was there")
      if had is not none or lines.first()?.kind != :heading { expect heading?.name == had?.name }
    }

    for row in board.rows {
      if row.is_sold_out() and row.kind == :heading {
        expect not lines.has(row.line()) and dishes_on(board).any(each => each.1 == row)
      }
    }
  }
}

// The matching treats all of these as one word.
table Spelling | text: Str {
  plain        | "Latte"
  starred      | "Latte*"
  capitals     | "LATTE"
}

type Pounds = Int where 1 <= it <= 4

// The dishes under the headings Hot and Iced.
type Sections = [List<(Spelling, Pounds)>; 2]

// Each line of a version, by its heading and its name.
fn listed(sections: Sections) -> Map<(Text, Text), Line> {
  var lines = Map<(Text, Text), Line>()
  for number, heading in ["# Hot", "# Iced"] {
    lines[(heading, "")] = menu.parse_line(heading)
    for (name, pounds) in sections[number] {
      lines[(heading, name.text)] = menu.parse_line("{name.text} £{pounds} £5")
    }
  }

  lines
}

test "a repriced dish keeps its name, whatever lookalikes it has" (versions: List<Sections>) {
  var board = Board {}, before = Map<(Text, Text), Line>()
  for version, sections in versions {
    now = listed(sections)
    old_rows = rows_on_sale(board.rows)
    board = board.changed_to(now.values(), version, Space { rows: 12, width: 100_000 })
    for to, dish in now.keys() {
      from = before.keys().find(dish) else continue
      expect rows_on_sale(board.rows)[to].name == old_rows[from].name
    }

    before = now
  }
}

// What the two headings say.
table Wording | hot: Str            | iced: Str {
  short       | "# Hot"             | "# Iced"
  long        | "# Hot drinks"      | "# Iced drinks"
  late        | "# Late hot drinks" | "# Late iced drinks"
  cheap       | "# Hot"             | "# Iced (happy hour)"
}

// The price of the hot Latte and of the iced one, if they're on sale.
data Lattes { wording: Wording, prices: [Pounds?; 2] }

fn Lattes.lines(self) -> List<Line> {
  var lines = List<Line>()
  for number, heading in [@wording.hot, @wording.iced] {
    lines.push(menu.parse_line(heading))
    if @prices[number] is some(pounds) { lines.push(menu.parse_line("Latte £{pounds}")) }
  }

  lines
}

test "a dish keeps its row and its heading, whatever its namesake does" (versions: List<Lattes>) {
  space = Space { rows: 12, width: 100_000 }
  first = Board {}.changed_to(Lattes { wording: :short, prices: [1, 2] }.lines(), -1, space)
  var board = first
  for version, lattes in versions {
    board = board.changed_to(lattes.lines(), version, space)
    expect board.rows.size == 4
    for number, price in lattes.prices {
      row = board.rows[2 * number + 1]
      expect row.name == first.rows[2 * number + 1].name and row.is_sold_out() == (price is none)
    }
  }
}

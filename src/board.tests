import ./menu

// The board after each of the versions in turn. Lines are separated by commas, and a sold-out dish
// starts with ~.
fn after(versions: [Str], rows: Size = 9) -> Text {
  var board = Board {}
  for version, text in versions {
    lines = text.split(',').map(line => menu.parse_line(line))
    board = board.changed_to(lines, version, Space { rows, width: 100_000 })
    expect board.reading() == lines
  }

  board.rows
    .map(row => {
      prefix = if row.is_sold_out() { "~" } else if row.kind == :heading { "# " } else { "" }
      "{prefix}{row.line().name.join(" ")}"
    })
    .join(",")
}

test "a sold-out dish stays in its place while there are free rows" {
  expect after(["A,B,C", "A,C"]) == "A,~B,C"
  expect after(["A,B,C", "A,C", "D,A,C"], rows: 4) == "D,A,~B,C"
  expect after(["A,B,C", "D"], rows: 4) == "~A,~B,~C,D"
}

test "when the board is full, the dish that sold out first is wiped" {
  expect after(["A,B,C", "B,C", "C", "C,D"], rows: 3) == "~B,C,D"
  expect after(["A,B,C", "A,C", "C", "C,D"], rows: 3) == "~A,C,D"
  expect after(["A,B,C", "C,D"], rows: 3) == "~A,C,D"
  expect after(["A,B", "C,D"], rows: 2) == "C,D"
}

test "a dish that's back on sale takes its crossed-out row" {
  expect after(["A,B,C", "A,C", "A,C,B"]) == "A,C,B"
}

test "a heading or a blank line that's dropped isn't kept" {
  expect after(["# Hot,A,,# Cold,B", "A,B"]) == "A,B"
}

test "a sold-out dish keeps to its section" {
  expect after(["# Breakfast,A,,# Drinks,T", "# Lunch,B,,# Drinks,T"]) == "# Lunch,~A,B,,# Drinks,T"
  expect after(["# X,A,B,# Y,C,D,E", "# Y,C,D,E,# X,A"]) == "# Y,C,D,E,# X,A,~B"
  expect after(["# X,A,B,# Y,C,D", "# X,# Y,C,D,A"]) == "# X,~B,# Y,C,D,A"
}

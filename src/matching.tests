import ./notation { parse_entries, parse_lines }

// Each line's entry is shown by its position, or as + if it has none.
fn matched(board: Str, version: Str) -> Text {
  origins = match_lines(parse_entries(board), parse_lines(version))
  origins.map(origin => if origin is some(from) { "{from}" } else { "+" }).join(" ")
}

test "a moved dish is recognized, even with a new price" {
  expect matched("Tea 2,Pie 4,Bun 1", "Bun 1,Tea 2,Pie 4") == "2 0 1"
  expect matched("Tea 2,Pie 4,Bun 1", "bun 3,Jam 2,Pie 4") == "2 + 1"
}

test "identical lines are told apart by their neighbors" {
  expect matched("# Tea,Large 1,# Coffee,Large 1", "# Tea,# Coffee,Large 1") == "0 2 3"
}

test "an unchanged dish isn't taken by a line that looks like it" {
  expect matched("Tea 2,Pie 4,Bun 1", "Pie 4,Bun 1,Tea 3,Tea 2") == "1 2 + 0"
}

test "a repriced dish isn't mistaken for one that's spelled nearly the same" {
  expect matched("Brownie 3,Brownie* 4", "Brownie* 5") == "1"
  expect matched("# Early,Brownie 3,Brownie* 4", "# Late,Brownie* 5") == "+ 2"
}

test "a repriced dish isn't mistaken for its namesake under another heading" {
  expect matched("# Hot,Latte 3,# Iced,Latte 4", "# Iced,Latte 5") == "2 3"
}

test "a dish isn't sold out for taking the price of a sold-out namesake" {
  expect matched("# Hot,Latte 3,# Iced,~Latte 4", "# Hot,Latte 4,# Iced") == "0 1 2"
  expect matched("~Tea 2,Tea 3", "Tea 2") == "1"
}

test "a sold-out namesake that really is back takes its own row" {
  expect matched("# Hot,Latte 3,# Iced,~Latte 4", "# Hot,# Iced,Latte 4") == "0 2 3"
  expect matched("~Tea 2,Tea 3", "Jam 1,Tea 2,Tea 4") == "+ 0 1"
}

test "a dish that takes its namesake's old price is still the dish under its own heading" {
  board = "# Hot,Latte 3,# Iced,Latte 4"
  expect matched(board, "# Hot,# Iced,Latte 3") == "0 2 3"
  expect matched(board, "# Hot,Latte 4,# Iced,Latte 5") == "0 1 2 3"
}

test "a heading that's reworded is still the dish's own" {
  expect matched("# Hot,Latte 3,# Iced,Latte 4", "# Hot,# Iced (happy hour),Latte 3") == "0 2 3"
  expect matched("# Hot drinks,Latte 3,# Iced drinks,Latte 4", "# Cheap iced drinks,Latte 3")
    == "2 3"
  expect matched(
    "# Early hot drinks,Latte 3,# Early iced drinks,Latte 4",
    "# Late hot drinks,Latte 4,# Late iced drinks,Latte 5",
  ) == "0 1 2 3"
}

test "an unchanged dish isn't crossed out when its twin under another heading sells out" {
  expect matched("# Hot,Latte 3,# Iced,Latte 3,Tea 2", "# Hot,# Iced,Tea 2,Latte 3") == "0 2 4 3"
}

test "a sold-out dish comes back to its own row, even as its namesake sells out" {
  expect matched("# Hot,Latte 3,# Iced,~Latte {each(3, 4)}", "# Hot,# Iced,Latte {each(3, 5)}")
    == "0 2 3"
}

test "a heading that comes back is its sold-out dishes' own, and a new one like it isn't" {
  board = "~# Hot drinks,~Latte 3,# Deals,Latte 3"
  expect matched(board, "{each("# Hot drinks", "# HOT DRINKS")},Latte 3,# Deals") == "0 1 2"
  expect matched(board, "# Cold drinks,Latte 3,# Deals") == "+ 3 2"
}

test "an unchanged dish can move to another heading, and leave a namesake behind" {
  expect matched("# Hot,Latte 3,# Deals", "# Hot,# Deals,Latte 3") == "0 2 1"
  expect matched("# Hot,Latte 3,Latte 4,# Deals", "# Hot,Latte 5,# Deals,Latte 3") == "0 2 3 1"
}

test "identical lines are told apart by their neighbors when their heading changes" {
  expect matched("# Early,Tea,Large 1,Coffee,Large 1", "# Late,Tea,Coffee,Large 1") == "+ 1 3 4"
}

test "repriced namesakes keep their own rows when the lines above them change" {
  expect matched("Latte 3,Latte 5", "Bun 1,Latte 4,Latte 6") == "+ 0 1"
  expect matched(
    "Bun 1,Pie 2,# Early tea,Small 2,# Early coffee,Small 4",
    "# Late tea,Small 1,# Late coffee,Small 3",
  ) == "2 3 4 5"
}

type Portion = small | large
type Other = bun | pie | soup

// A dish that's repriced, and the other dish above it in each version, if any.
data Repriced { portion: Portion, was_below: Other?, is_below: Other? }

test "when all prices change, each namesake keeps its own row" (
  tea: List<Repriced>,
  coffee: List<Repriced>,
  are_headings_reworded: Bool,
  are_sections_swapped: Bool,
) {
  var board = List<Text>(), sections = List<List<(Text, Text)>>()
  for number, dishes in [tea, coffee] {
    drink = if number == 0 { "tea" } else { "coffee" }
    board.push("# Early {drink}")

    // Each new line, with the entry that it should take if that's certain.
    var section = List<(Text, Text)>()
    section.push(("# {if are_headings_reworded { "Late" } else { "Early" }} {drink}", ""))
    for dish in dishes {
      if dish.was_below is some(other) { board.push(other.name) }
      if dish.is_below is some(other) { section.push((other.name, "")) }
      section.push(("{dish.portion.name} {board.size}.50", "{board.size}"))
      board.push("{dish.portion.name} {board.size}")
    }

    sections.push(section)
  }

  if are_sections_swapped { sections.reverse() }
  version = sections.flat_map(section => section)
  origins = matched(board.join(","), version.map(line => line.0).join(","))
  for to, origin in origins.words().list() { expect version[to].1 is "" or origin == version[to].1 }
}

test "if one of two namesakes sells out or comes back, their neighbors tell which" {
  version = "Bun,Pie,Latte,Small 4,Mocha"
  expect matched("Latte,Small 3,Mocha,Small 5", version) == "+ + 0 1 2"
  expect matched("Latte,~Small 3,Mocha,~Small 5", version) == "+ + 0 1 2"
}

test "a reworded dish isn't mistaken for its namesake under another heading" {
  expect matched("Tea,Pie,# Hot,Oat latte 3,# Iced,Oat latte 4", "# Hot,# Iced,Big oat latte 4")
    == "2 4 5"
}

test "a dish is reworded only if most of its words stay" {
  expect matched("Leek soup 4", "Pea soup 4") == "+"
  expect matched("Tomato soup 4", "Roast tomato soup 5") == "0"
  expect matched("Ham and egg pie", "Ham and leek pie,Big ham and egg pie") == "+ 0"
  expect matched("# Morning specials", "Morning specials,# Evening specials") == "+ 0"
}

test "a price that README.md advises against loses its dish, and the form that it gives doesn't" {
  (before, after, advised_before, advised_after) = each(
    ("Soup £4*", "Soup £5*", "Soup* £4", "Soup* £5"),
    ("Soup £3-£4", "Soup £5-£6", "Soup £3 / £4", "Soup £5 / £6"),
    ("Cocoa £4/cup", "Cocoa £5/cup", "Cocoa (cup) £4", "Cocoa (cup) £5"),
    ("Soup 35kr", "Soup 40kr", "Soup 35 kr", "Soup 40 kr"),
  )

  expect matched(before, after) == "+" and matched(advised_before, advised_after) == "0"
}

test "where no heading tells namesakes apart, a line that's the same is unchanged" {
  expect matched("# Tea,Small £3,Small £4", "# Tea,Small £4,Small £5") == "0 2 1"
}

test "a sold-out dish comes back only under its own name" {
  expect matched("~Ham and egg pie 4", "Ham and egg pie 5") == "0"
  expect matched("~Ham and egg pie 4", "Ham and leek pie 4") == "+"
  expect matched("~Tea 2,Tea 2", "Tea {each(2, 3)}") == "1"
}

table Piece | text: Str | is_symbol: Bool {
  leek      | "leek"    | false
  pea       | "pea"     | false
  soup      | "soup"    | false
  half      | "½"       | false
  ampersand | "&"       | true
  dashes    | "--"      | true
  heart     | "♥"       | true
}

// Every name of up to three different pieces, in the table's order.
fn short_names() -> List<List<Piece>> {
  var names: List<List<Piece>> = [[]]
  for piece in Piece.all {
    names.append(names.filter(name => name.size < 3).map(name => name + [piece]))
  }

  names[1..]
}

fn text_of(name: [Piece], is_heading: Bool) -> Text {
  "{if is_heading { "# " } else { "" }}{name.map(piece => piece.text).join(" ")}"
}

test "two names are compared without their symbols, unless both have nothing else" {
  set_time_limit(120s)
  is_heading = each(false, true)
  for was in short_names() {
    for now in short_names() {
      are_all_symbols = (was + now).all(piece => piece.is_symbol)
      had = was.filter(piece => are_all_symbols or not piece.is_symbol)
      has = now.filter(piece => are_all_symbols or not piece.is_symbol)
      shared = had.count(piece => has.has(piece))
      is_same = if is_heading { shared > 0 } else { 2 * shared > max(had.size, has.size) }
      (entry, line) = (text_of(was, is_heading), text_of(now, is_heading))
      expect "{entry} → {line}: {matched(entry, line) == "0"}" == "{entry} → {line}: {is_same}"
    }
  }
}

type Pieces = List<Piece> where it.size <= 4
type Lines = List<(Pieces, Bool)> where it.size <= 6

// The lines with `symbol` before and after each word, and no other symbol.
fn decorated(lines: Lines, symbol: Str) -> Text {
  texts = lines.map(((name, is_heading)) => {
    words = name.filter(piece => not piece.is_symbol).map(piece => "{symbol} {piece.text} {symbol}")
    "{if is_heading and not words.is_empty() { "# " } else { "" }}{words.join(" ")}"
  })

  texts.join(",")
}

test "decorating a menu changes none of its matches" (board: Lines, version: Lines) {
  expect matched(decorated(board, "*"), decorated(version, "*"))
    == matched(decorated(board, ""), decorated(version, ""))
}

test "a symbol has no say in which heading is a rewording" {
  expect matched("# * Hot *,Latte 3,# * Iced *,Latte 4", "# Hot deals,Latte 4,# * * *") == "0 1 +"
}

table Title | text: Str {
  vegan     | "# Vegan"
  extras    | "# Extras"
}

// Each section has a dish of its own, and may have a Tea that's just like the others'.
data DrawnSection { title: Title, has_tea: Bool, is_sold_out: Bool, new_place: u8? }

type Sections = List<DrawnSection> where 1 <= it.size <= 6

test "sections keep their own rows, whichever go or move, and whatever their headings" (
  sections: Sections,
  is_respelled: Bool,
  is_reworded: Bool,
) {
  // Each new line, with its section's place and the entry that it should take.
  var board = List<Text>(), version = List<(u8, Text, Size)>()
  for number, section in sections {
    var texts: List<Text> = [section.title.text, "Dish{number} 4"]
    if section.has_tea { texts.insert(1, "Tea 2") }
    for text in texts {
      if section.new_place is some(place) {
        worded: Text = if is_reworded { text.replace("#", "# Late") } else { text }
        version.push((place, if is_respelled { worded.upper_ascii() } else { worded }, board.size))
      }

      board.push(if section.is_sold_out and text.starts_with("Dish") { "~{text}" } else { text })
    }
  }

  if version.is_empty() { return }
  version.sort_by(line => line.0)
  (entries, lines) =
    (parse_entries(board.join(",")), parse_lines(version.map(line => line.1).join(",")))
  var expected: Origins = version.map(line => some(line.2))

  // If the headings are right without their dishes' help, the Teas' ties aren't settled again.
  comparison = Comparison(entries, lines)
  by_place = comparison.match_all(:places)
  if Pairing(comparison.said, lines, by_place) == Pairing(comparison.said, lines, expected) {
    for to, line in lines {
      if line.price.has("2") { expected[to] = by_place[to] }
    }
  }

  expect match_lines(entries, lines) == expected
}

// README.md gives this as a limit.
test "twin dishes go by their neighbors if their sections' dishes change no heading's match" {
  expect matched("# X,Tea,A,# V,~B,# X,Tea,C", "# Late V,B,# Late X,Tea,C") == "3 4 5 1 7"
}

test "of equally good headings, the two that share the most dish names come first" {
  expect matched("# V,A,B,C", "# V,A,# V,B,C") == "+ 1 0 2 3"
  expect matched("# V,A 1,A 2,A 3,# V,B,C", "# V,A 1,A 2,A 3,B,C") == "4 1 2 3 5 6"
  expect matched("~# V,~A,~# V,~B", "# V,B") == "2 3"
  expect matched("# Hot drinks,A,# Cold drinks,B", "# Drinks,B") == "2 3"
  expect matched("# V,A,|,B,C,# V,D", "# V,B,C,D,|") == "5 3 4 6 2"
}

test "shared dishes don't outweigh a closer heading" {
  expect matched("# V,A,{each("# v", "# V deals", "~# V")},~B", "# V,B") == "0 3"
}

test "repriced namesakes keep their order under a heading that's used twice" {
  expect matched("# V,Small 1,# V,Small 2,Small 3,Dal", "# V,Small 5,Small 6,Dal") == "2 3 4 5"
}

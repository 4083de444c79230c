// The menus that svg.tests plays, generated or from examples/. Each is a list of versions' lines.
import ../clock { ClockTime }
import ../film { Film }
import ../menu
import ../shape { Shape }
import ../wrapping { Wrap }

// A few lines that resemble each other in every way that the matching looks for.
pub table Name | text: Str {
  blank        | ""
  morning      | "# Early menu"
  evening      | "# Late menu"
  drinks       | "# Sips"
  tea          | "Tea"
  jam          | "Jam"
  bun          | "Bun"
  ham_pie      | "Ham & egg pie"
  leek_pie     | "Leek & egg pie"
  turned_pie   | "Egg & ham pie"
  long_pie     | "Big warm ham & egg pie"
}

pub table Price | text: Str {
  free          | ""
  low           | "2"
  high          | "£10.50 / £12.50"
}

pub type Lines = List<(Name, Price)> where it.size <= 7
pub type Versions = List<Lines> where 1 <= it.size <= 5
pub type Spare = Int where 0 <= it <= 2

pub type NarrowWrap = Int where 10 <= it <= 18

fn text_of(lines: Lines) -> List<Text> {
  texts = lines.map(((name, price)) => {
    if name.text is "" or name.text.starts_with("#") {
      "{name.text}"
    } else {
      "{name.text} {price.text}"
    }
  })

  texts.join("\n").trim().lines().map(line => "{line.trim()}")
}

pub fn one_column(versions: Versions) -> List<List<Text>> { versions.map(lines => text_of(lines)) }

pub type ColumnLines = List<(Name, Price)> where it.size <= 4
pub type TwoColumns = List<(ColumnLines, ColumnLines?)> where 1 <= it.size <= 5

pub fn in_columns(left: [Text], right: List<Text>?) -> List<Text> {
  if right is some(lines) { left + ["|"] + lines } else { left }
}

pub fn two_columns(versions: TwoColumns) -> List<List<Text>> {
  versions.map(((left, right)) => in_columns(text_of(left), right.map(lines => text_of(lines))))
}

// Every dish here is a namesake of the others.
pub table Namesake | text: Str {
  coffee           | "# Coffee"
  iced             | "# Iced"
  cheap_iced       | "# Iced deals"
  small            | "Latte £3"
  medium           | "Latte £4"
  large            | "Latte £5"
}

pub type Namesakes = List<Namesake> where it.size <= 6
pub type NamesakeVersions = List<Namesakes> where 2 <= it.size <= 4

pub fn namesake_lines(versions: NamesakeVersions) -> List<List<Text>> {
  versions.map(lines => lines.map(line => "{line.text}"))
}

// Every other word of this dish comes and goes, so that the rest move from row to row.
const rewording_words = ["Big", "warm", "Wensleydale", "and", "leek", "pie", "with", "peas"]

pub type Rewordings = List<([Bool; 4], Price)> where 2 <= it.size <= 4

pub fn reworded_lines(rewordings: Rewordings, divider_at: u8?) -> List<List<Text>> {
  rewordings.map(((is_left_out, price)) => {
    var words = List<Str>()
    for at, word in rewording_words {
      if at % 2 == 1 or not is_left_out[at / 2] { words.push(word) }
    }

    var lines: List<Text> = ["Tea 2", "{"{words.join(" ")} {price.text}".trim()}", "Jam 1"]
    if divider_at is some(at) { lines.insert(at % 4, "|") }
    lines
  })
}

// Some of these names end in something like a price.
pub table Dish | text: Str {
  latte        | "Latte"
  combo        | "Combo 2"
  cola         | "Cola 0.33l"
  beer         | "1664"
  feast        | "Feast £20 4"
  wine         | "Red wine 12.5"
}

pub table Amount | text: Str {
  pounds         | "£3"
  euros          | "4€"
  dollars        | "$4.5"
  yen            | "¥1,200"
  cents          | "50¢"
  pence          | "80p"
  point          | "2.40"
  comma          | "13,70"
}

pub type Amounts = List<Amount> where 1 <= it.size <= 4
pub type Prices = List<(Amounts, Bool)> where 2 <= it.size <= 4

pub fn price_texts(prices: Prices) -> List<Text> {
  prices.map(((amounts, has_slashes)) => {
    amounts.map(amount => amount.text).join(if has_slashes { " / " } else { " " })
  })
}

// The numbers of the versions that are clean.
pub fn numbers_of(is_clean: [Bool]) -> List<Int> {
  List.filled_by(is_clean.size, number => Int(number)).filter(number => is_clean[number])
}

pub const example: Str = embed "../../examples/cafe.txt"
pub const columns_example: Str = embed "../../examples/columns.txt"

pub fn example_versions(text: Str = example) -> List<List<Text>> {
  text.split('@').list()[1..].map(version => {
    version.trim().lines()[1..].map(line => line.words().list().join(" "))
  })
}

pub const wide_screen = Shape { across: 16, down: 9 }

// The versions are a minute apart. `clean` has the numbers of those that are clean.
pub fn menu_of(versions: [List<Text>], clean: [Int] = []) -> List<menu.Version> {
  var text = ""
  for minute, lines in versions {
    word = if clean.has(minute) { " clean" } else { "" }
    text.add("@ 9:{minute.zero_pad(2)}{word}\n{lines.join("\n")}\n")
  }

  menu.parse(text)
}

// If `past` is given, the picture opens after that many versions.
pub fn settings_of(spare_rows: Size, past: Size?, shape: Shape, wrap: Wrap?) -> film.Settings {
  opens_at = past.map(minute => ClockTime { date: none, hour: 9, minute })
  film.Settings { shape, spare_rows, wrap, least_pause: 2s, opens_at }
}

pub fn film_of(versions: [List<Text>], spare_rows: Size, past: Size? = none) -> Film {
  film.make(menu_of(versions), settings_of(spare_rows, past, wide_screen, none))
}

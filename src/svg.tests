// Checks the rules in NOTES.md against what the finished SVG shows.
import ./clock { ClockTime }
import ./film
import ./font
import ./lettering
import ./menu
import ./proofreading
import ./shape { Shape }
import ./viewer { Picture, Seen }
import ./wrapping { Wrap }

// A few lines that resemble each other in every way that the matching looks for.
table Name   | text: Str {
  blank      | ""
  morning    | "# Early menu"
  evening    | "# Late menu"
  drinks     | "# Sips"
  tea        | "Tea"
  jam        | "Jam"
  bun        | "Bun"
  ham_pie    | "Ham & egg pie"
  leek_pie   | "Leek & egg pie"
  turned_pie | "Egg & ham pie"
  long_pie   | "Big warm ham & egg pie"
}

table Price | text: Str {
  free      | ""
  low       | "2"
  high      | "£10.50 / £12.50"
}

type Lines = List<(Name, Price)> where it.size <= 7
type Versions = List<Lines> where 1 <= it.size <= 5
type Spare = Int where 0 <= it <= 2

fn text_of(lines: Lines) -> List<Text> {
  texts = lines.map(((name, price)) => {
    if name.text is "" or name.text.starts_with("#") {
      "{name.text}"
    } else {
      "{name.text} {price.text}"
    }
  })

  texts.join("\n").trim().lines().map(line => "{line.trim()}")
}

// Stands for the line between the columns, among the rows.
fn divider_row(ink: viewer.Box) -> List<Seen> {
  [
    Seen {
      number: -1,
      text: "|",
      color: "divider",
      x: 0,
      y: 0,
      ink,
      is_finished: true,
      is_crossed: false,
      brightness: 1.0,
    },
  ]
}

fn is_divider(row: [Seen]) -> Bool { row.first()?.color == "divider" }

// The words in each row of the board, with the left column first.
fn rows_at(picture: Picture, now: Duration, layout: Layout) -> List<List<Seen>> {
  words = picture.at(now.ms())
  expect words.all(word => picture.slate.holds(word.ink))
  line = picture.divider else return rows_of(words, layout.left, layout)
  expect picture.slate.holds(line) and (line.left + line.right - picture.width).abs() <= 1
  rows_of(words.filter(word => word.x < line.left), layout.left, layout)
    + [divider_row(line)]
    + rows_of(words.filter(word => word.x >= line.left), layout.left_of(:right), layout)
}

// The rows of one column, down to its last. An indented row is joined to the one above.
fn rows_of(words: [Seen], left: Int, layout: Layout) -> List<List<Seen>> {
  var rows = List<List<Seen>>()
  for word in words {
    expect word.is_finished and (word.y - layout.top) % row_height == 0
    expect if word.is_crossed { 0.5 <= word.brightness < 1.0 } else { word.brightness == 1.0 }
    expect word.ink.left > left and word.ink.right < left + layout.space.width
    row = (word.y - layout.top) / row_height
    rows.grow_to(row + 1, [])
    rows[row].push(word)
  }

  expect rows.size <= layout.space.rows
  joined(rows, left)
}

fn joined(rows: [List<Seen>], left: Int) -> List<List<Seen>> {
  var dishes = List<List<Seen>>()
  for row in rows {
    if row.is_empty() or is_heading(row) or row[0].x == left {
      dishes.push(row)
      continue
    }

    edit dish = dishes[dishes.size - 1]
    expect row[0].x == left + lettering.indent and row[0].color == "dish"
    expect not dish.is_empty() and dish.all(word => word.color == "dish")
    dish.extend(row)
  }

  dishes
}

// A joined row, as it's seen.
fn parts_of(row: [Seen]) -> List<List<Seen>> {
  row.chunks_by(word => word.y).map(part => copy part)
}

fn height_of(row: [Seen]) -> Int { max(parts_of(row).size, 1) }

fn check_wrapping(row: [Seen], wrap: Wrap?) {
  if is_all_crossed(row) { return }
  parts = parts_of(row)
  most = wrap else 1000
  for at, part in parts {
    name = uncrossed_text(name_in(part))
    expect name.char_count() <= most or not name.contains(" ")
    below = parts.get(at + 1) else continue
    next = below.first_where(word => not word.is_crossed) else panic("a row is all crossed out")
    expect next.color == "dish" and "{name} {next.text}".char_count() > most
    expect not part[part.size - 1].is_crossed
  }
}

fn is_all_crossed(row: [Seen]) -> Bool { not row.is_empty() and row.all(word => word.is_crossed) }

fn uncrossed_text(row: [Seen]) -> Text {
  row.filter(word => not word.is_crossed).map(word => word.text).join(" ")
}

fn check_reading(rows: [List<Seen>], lines: [Text]) {
  expect rows.filter(row => not is_all_crossed(row)).map(row => uncrossed_text(row))
    == lines.map(line => "{line.trim_prefix("# ")}")
}

fn numbers_in(row: [Seen]) -> List<Int> { row.map(word => word.number) }

fn numbers_by_part(row: [Seen]) -> List<List<Int>> { parts_of(row).map(part => numbers_in(part)) }

fn text_in(row: [Seen]) -> Text { row.map(word => word.text).join(" ") }
fn is_heading(row: [Seen]) -> Bool { row.any(word => word.color == "heading") }

// A row, and the heading that it's under or that it is. That's empty if there's none.
data Listed { row: List<Seen>, heading: List<Seen>, is_on_right: Bool }

fn with_headings(rows: [List<Seen>]) -> List<Listed> {
  var listed = List<Listed>(), heading = List<Seen>(), is_on_right = false
  for row in rows {
    if is_heading(row) { heading = row }
    if is_divider(row) { (heading, is_on_right) = ([], true) }
    listed.push(Listed { row, heading, is_on_right })
  }

  listed
}

fn share_a_word(row: [Seen], other: [Seen]) -> Bool {
  row.any(word => other.any(each => each.number == word.number))
}

// Whether the heading `now` reads as `was` did, or keeps a word of it in a new wording.
fn is_own_heading(was: [Seen], now: [Seen], before: [List<Seen>], after: [List<Seen>]) -> Bool {
  if text_in(was) == text_in(now) { return true }
  was.any(word => not word.is_crossed and now.any(each => each.text == word.text))
    and not after.any(row => uncrossed_text(row) == text_in(was))
    and not before.any(row => text_in(row) == text_in(now))
}

fn name_in(row: [Seen]) -> List<Seen> { row.filter(word => word.color == "dish") }

// Whether a row has a new price or is back on sale, under the name that it had.
fn is_now_namesake(was: [Seen], now: [Seen]) -> Bool {
  name = uncrossed_text(name_in(now))
  not name.is_empty()
    and uncrossed_text(was) != uncrossed_text(now)
    and (is_all_crossed(was) or uncrossed_text(name_in(was)) == name)
}

// What each row that a namesake has taken under its own heading read before, and what it reads now.
fn namesakes_in_place(before: [List<Seen>], after: [List<Seen>]) -> List<(Text, Text)> {
  var changes = List<(Text, Text)>()
  for now in with_headings(after) {
    was = with_headings(before).first_where(each => share_a_word(each.row, now.row)) else continue
    if is_now_namesake(was.row, now.row)
        and is_own_heading(was.heading, now.heading, before, after) {
      changes.push((uncrossed_text(was.row), uncrossed_text(now.row)))
    }
  }

  changes
}

// The rows that read as `text`, each as its heading and the numbers of its words.
fn copies_of(text: Str, rows: [List<Seen>]) -> List<(Text, List<Int>)> {
  with_headings(rows)
    .filter(each => uncrossed_text(each.row) == text)
    .map(each => (text_in(each.heading), numbers_in(each.row)))
}

fn check_unchanged_lines(before: [List<Seen>], after: [List<Seen>]) {
  namesakes = namesakes_in_place(before, after)
  for row in before {
    text = uncrossed_text(row)
    if text.is_empty() { continue }
    were = copies_of(text, before)
    are = copies_of(text, after)
    for (heading, _) in were {
      were_here = were.filter(each => each.0 == heading)
      are_here = are.filter(each => each.0 == heading)
      expect are_here.count(each => were.has(each)) == min(were_here.size, are_here.size)
    }

    // A copy that changes heading is kept too, unless a namesake has taken its row or its line.
    free_rows = were.size - namesakes.count(change => change.0 == text)
    free_lines = are.size - namesakes.count(change => change.1 == text)
    kept = are.count(each => were.any(earlier => earlier.1 == each.1))
    expect kept == min(free_rows, free_lines)
  }
}

fn is_on(row: [Seen], rows: [List<Seen>]) -> Bool { rows.any(other => share_a_word(row, other)) }

// Whether a dish belongs on the right once it has sold out: with its heading if that's uncrossed,
// and otherwise where it was.
fn ends_on_right(dish: Listed, after: [List<Seen>]) -> Bool {
  heading = with_headings(after).first_where(each => {
    share_a_word(each.row, dish.heading) and not is_all_crossed(each.row)
  })

  heading?.is_on_right else dish.is_on_right
}

// No two dishes' names differ only in case, so a dish that's still there keeps some of its words.
fn check_sold_out_dishes(before: [List<Seen>], after: [List<Seen>], rows: Int) {
  wiped = with_headings(before).filter(each => {
    not name_in(each.row).is_empty() and not is_on(each.row, after)
  })

  for is_on_right in [false, true] {
    column = with_headings(after)
      .filter(each => each.is_on_right == is_on_right and not is_divider(each.row))
    free_rows = rows - column.sum(each => height_of(each.row))
    own = wiped.filter(dish => ends_on_right(dish, after) == is_on_right)

    // One of them is too tall for the free rows, with its heading if that has gone too.
    expect own.is_empty() or own.any(dish => {
      took_heading = not dish.heading.is_empty() and not is_on(dish.heading, after)
      height_of(dish.row) + Int(took_heading) > free_rows
    })
  }

  for row in after {
    if is_all_crossed(row) {
      expect before.any(each => numbers_by_part(each) == numbers_by_part(row))
    }
  }
}

fn check_headings(before: [List<Seen>], after: [List<Seen>]) {
  for at, now in with_headings(after) {
    if not is_all_crossed(now.row) {
      expect now.row.is_empty() or not is_all_crossed(now.heading)
    } else if is_heading(now.row) {
      expect after.get(at + 1) is some(dish) and is_all_crossed(dish) and not is_heading(dish)
    } else if with_headings(before).first_where(each => share_a_word(each.row, now.row))
        is some(was) {
      expect was.heading.is_empty() or share_a_word(was.heading, now.heading)
      expect now.is_on_right == ends_on_right(was, after)
    }
  }
}

// The dishes of this name, without their prices.
fn named(name: Str, rows: [List<Seen>]) -> List<List<Seen>> {
  rows.map(row => name_in(row)).filter(words => text_in(words) == name)
}

// Nothing is crossed out, and all that's left of the old board is what rules 2 and 6 protect.
fn check_clean(before: [List<Seen>], after: [List<Seen>]) {
  expect after.all(row => row.all(word => not word.is_crossed))

  on_sale = before
    .filter(row => not is_all_crossed(row))
    .map(row => row.filter(word => not word.is_crossed))
  check_unchanged_lines(on_sale, after)
  for row in after {
    name = name_in(row)
    if name.is_empty() {
      is_unchanged = on_sale.any(was => numbers_in(was) == numbers_in(row))
      expect is_divider(row) or is_unchanged or not is_on(row, before)
      continue
    }

    were = named(text_in(name), on_sale).map(words => numbers_in(words))
    are = named(text_in(name), after).map(words => numbers_in(words))
    expect are.count(numbers => were.has(numbers)) == min(were.size, are.size)
    expect were.has(numbers_in(name)) or not is_on(row, before)
  }
}

fn check_no_crossing(picture: Picture, scene: timing.Scene) {
  strikes = picture.words.flat_map(word => word.strikes)
  for ramp in strikes.flat_map(strike => strike.dash_offset.ramps + strike.opacity.ramps) {
    expect ramp.span.end <= scene.start.ms() or ramp.span.start >= scene.end.ms()
  }
}

fn check_no_overlap(picture: Picture) {
  for now in picture.risky_moments() {
    words = picture.at(now)
    for i, word in words {
      expect not words[..i].any(other => other.ink.touches(word.ink))
    }
  }

  // A slide is straight, so a word that's clear of the line at both ends, on one side, never meets
  // it.
  line = picture.divider else return
  for word in picture.words {
    ink = word.ink else panic("a word has no strokes")
    for (from, to) in [(word.place, word.place)]
        + word.slides.map(slide => (slide.from, slide.to)) {
      expect max(from.0, to.0) + ink.right < line.left or min(from.0, to.0) + ink.left > line.right
    }
  }
}

// Each row as --boards prints it.
fn printed(rows: [List<Seen>]) -> Text {
  lines = rows.map(row => {
    parts = parts_of(row).map(part => {
      part.map(word => if word.is_crossed { "~{word.text}~" } else { word.text }).join(" ")
    })

    "{if is_heading(row) { "# " } else { "" }}{parts.join("\n  ")}\n"
  })

  lines.join("")
}

// How often a word was written, crossed out, uncrossed or brought in from the side during a change.
fn words_to_read(picture: Picture, scene: timing.Scene) -> Int {
  picture.words.sum(word => {
    drawn = ([word.letters[0]] + word.strikes).flat_map(line => line.dash_offset.ramps)
    uncrossed = word.strikes.flat_map(strike => strike.opacity.ramps)
    brought_in = word.slides.filter(slide => word.is_aside(slide.from.0, picture.width))
    spans = (drawn + uncrossed).map(ramp => ramp.span) + brought_in.map(slide => slide.span)
    spans.count(span => scene.start.ms() <= span.start < scene.end.ms())
  })
}

fn check_pause(picture: Picture, scene: timing.Scene) {
  expect scene.end - scene.still_from == 2s + 300ms * words_to_read(picture, scene)
  expect picture.motions.all(
    span => span.end <= scene.still_from.ms() or span.start >= scene.end.ms()
  )
}

const wide_screen = Shape { across: 16, down: 9 }

// The versions are a minute apart. `clean` has the numbers of those that are clean.
fn menu_of(versions: [List<Text>], clean: [Int] = []) -> List<menu.Version> {
  var text = ""
  for minute, lines in versions {
    word = if clean.has(minute) { " clean" } else { "" }
    text.add("@ 9:{minute.zero_pad(2)}{word}\n{lines.join("\n")}\n")
  }

  menu.parse(text)
}

// If `past` is given, the picture opens after that many versions.
fn settings_of(spare_rows: Size, past: Size?, shape: Shape, wrap: Wrap?) -> film.Settings {
  opens_at = past.map(minute => ClockTime { date: none, hour: 9, minute })
  film.Settings { shape, spare_rows, wrap, least_pause: 2s, opens_at }
}

fn film_of(versions: [List<Text>], spare_rows: Size, past: Size? = none) -> Film {
  film.make(menu_of(versions), settings_of(spare_rows, past, wide_screen, none))
}

fn check_rules(
  versions: [List<Text>],
  spare_rows: Size,
  past: Size? = none,
  shape: Shape = wide_screen,
  wrap: Wrap? = none,
  clean: [Int] = [],
) {
  settings = settings_of(spare_rows, past, shape, wrap)
  parsed = menu_of(versions, clean)
  made = film.make(parsed, settings)
  expect clean.is_empty() or made.layout == film.make(menu_of(versions), settings).layout
  boards = proofreading.boards(parsed, settings).split('@').list()[1..].map(board => "@{board}")
  picture = viewer.open(draw(made))
  expect (picture.width * shape.down - picture.height * shape.across).abs()
    < max(shape.across, shape.down)
  is_divided = versions.any(lines => lines.has("|"))
  expect (picture.divider is not none) == is_divided
  check_no_overlap(picture)

  var before = List<List<Seen>>()
  for number, lines in versions {
    skipped = past else 0
    if number + 1 < skipped { continue }

    var read_at = 0s
    if number >= skipped {
      scene = made.changes[number - skipped].scene
      check_pause(picture, scene)
      if clean.has(number) { check_no_crossing(picture, scene) }
      if past is not none { expect scene.start >= 1m * (number - skipped) }
      read_at = scene.still_from
    }

    after = rows_at(picture, read_at, made.layout)
    check_reading(after, if is_divided and not lines.has("|") { lines + ["|"] } else { lines })
    expect boards[number] == "@ 09:{number.zero_pad(2)}\n{printed(after)}"
    for row in after { check_wrapping(row, wrap) }
    if clean.has(number) {
      check_clean(before, after)
    } else {
      check_unchanged_lines(before, after)
      check_headings(before, after)
      if number >= skipped { check_sold_out_dishes(before, after, made.layout.space.rows) }
    }

    before = after
  }
}

test "the rules hold for any versions" (versions: Versions, spare_rows: Spare) {
  set_time_limit(120s)
  check_rules(versions.map(lines => text_of(lines)), spare_rows)
}

test "the rules hold on a screen of any shape" (versions: Versions, shape: Shape, past: u8?) {
  set_time_limit(120s)
  skipped: Size? = past.map(count => Int(count) % (versions.size + 1))
  check_rules(versions.map(lines => text_of(lines)), 0, skipped, shape)
}

test "the rules hold in real time, whenever the picture is opened" (versions: Versions, past: u8) {
  set_time_limit(120s)
  check_rules(versions.map(lines => text_of(lines)), 1, past: Int(past) % (versions.size + 1))
}

type NarrowWrap = Int where 10 <= it <= 18

test "the rules hold for dishes that wrap" (versions: Versions, wrap: NarrowWrap, spare: Spare) {
  set_time_limit(120s)
  check_rules(versions.map(lines => text_of(lines)), spare, wrap: wrap)
}

type ColumnLines = List<(Name, Price)> where it.size <= 4
type TwoColumns = List<(ColumnLines, ColumnLines?)> where 1 <= it.size <= 5

fn in_columns(left: [Text], right: List<Text>?) -> List<Text> {
  if right is some(lines) { left + ["|"] + lines } else { left }
}

test "the rules hold for two columns" (versions: TwoColumns, wrap: NarrowWrap?, spare: Spare) {
  set_time_limit(120s)
  texts =
    versions.map(((left, right)) => in_columns(text_of(left), right.map(lines => text_of(lines))))
  check_rules(texts, spare, wrap: wrap)
}

test "the rules hold for two columns on a screen of any shape, in real time" (
  versions: TwoColumns,
  shape: Shape,
  past: u8,
) {
  set_time_limit(120s)
  texts =
    versions.map(((left, right)) => in_columns(text_of(left), right.map(lines => text_of(lines))))
  check_rules(texts, 0, Int(past) % (versions.size + 1), shape, wrap: 10)
}

test "the rules hold wherever the divider moves to, as a line goes" {
  set_time_limit(120s)
  lines: List<Text> = ["# Hot", "Big warm ham pie 4", "Tea 2", "# Cold", "Jam"]
  gone = each("Tea 2", "Big warm ham pie 4", "# Hot")
  later = lines.filter(line => line != gone)
  (first, second) = (each(0..=5), each(0..=4))
  versions = [
    in_columns(lines[..first], copy lines[first..]),
    in_columns(later[..second], copy later[second..]),
  ]
  check_rules(versions, 0, shape: Shape { across: 10, down: 1 }, wrap: 10)
}

// Every other word of this dish comes and goes, so that the rest move from row to row.
const rewording_words = ["Big", "warm", "Wensleydale", "and", "leek", "pie", "with", "peas"]

type Rewordings = List<([Bool; 4], Price)> where 2 <= it.size <= 4

test "the rules hold as a rewording moves words between rows" (
  rewordings: Rewordings,
  divider_at: u8?,
  wrap: NarrowWrap,
) {
  set_time_limit(120s)
  versions: List<List<Text>> = rewordings.map(((is_left_out, price)) => {
    var words = List<Str>()
    for at, word in rewording_words {
      if at % 2 == 1 or not is_left_out[at / 2] { words.push(word) }
    }

    var lines: List<Text> = ["Tea 2", "{"{words.join(" ")} {price.text}".trim()}", "Jam 1"]
    if divider_at is some(at) { lines.insert(at % 4, "|") }
    lines
  })

  check_rules(versions, 0, wrap: wrap)
}

// Every dish here is a namesake of the others.
table Namesake | text: Str {
  coffee       | "# Coffee"
  iced         | "# Iced"
  cheap_iced   | "# Iced deals"
  small        | "Latte £3"
  medium       | "Latte £4"
  large        | "Latte £5"
}

type Namesakes = List<Namesake> where it.size <= 6
type NamesakeVersions = List<Namesakes> where 2 <= it.size <= 4

test "the rules hold for namesakes that move between headings" (versions: NamesakeVersions) {
  set_time_limit(120s)
  check_rules(versions.map(lines => lines.map(line => "{line.text}")), 2)
}

test "the rules hold for namesakes in two columns" (
  versions: NamesakeVersions,
  divider_at: [u8; 4],
) {
  set_time_limit(120s)
  var texts = versions.map(lines => lines.map(line => "{line.text}"))
  for number, edit lines in texts { lines.insert(divider_at[number] % (lines.size + 1), "|") }
  check_rules(texts, 2)
}

// The numbers of the versions that are clean.
fn numbers_of(is_clean: [Bool]) -> List<Int> {
  List.filled_by(is_clean.size, number => Int(number)).filter(number => is_clean[number])
}

test "the rules hold whichever versions are clean" (
  versions: Versions,
  is_clean: [Bool; 5],
  wrap: NarrowWrap?,
  spare: Spare,
) {
  set_time_limit(120s)
  check_rules(versions.map(lines => text_of(lines)), spare, wrap: wrap, clean: numbers_of(is_clean))
}

test "the rules hold for clean versions in two columns, in real time" (
  versions: TwoColumns,
  is_clean: [Bool; 5],
  wrap: NarrowWrap?,
  past: u8,
) {
  set_time_limit(120s)
  texts =
    versions.map(((left, right)) => in_columns(text_of(left), right.map(lines => text_of(lines))))
  check_rules(texts, 2, Int(past) % (versions.size + 1), wrap: wrap, clean: numbers_of(is_clean))
}

test "the rules hold for namesakes in clean versions" (
  versions: NamesakeVersions,
  is_clean: [Bool; 4],
) {
  set_time_limit(120s)
  texts = versions.map(lines => lines.map(line => "{line.text}"))
  check_rules(texts, 2, clean: numbers_of(is_clean))
}

test "a dish that leaves its namesake for a new heading is unchanged" {
  before: List<Text> = ["# Coffee", "Latte £3", "Latte £4"]
  check_rules([before, ["# Coffee", "Latte £3", "# Iced", "Latte £4"], before], 2)
}

test "the rules hold for every reordering of four lines, with one of them changed" {
  set_time_limit(120s)
  lines: List<Text> = ["# Hot", "Tea 2", "Pie 4", "Bun"]
  var rest = copy lines, order = List<Text>()
  for pick in [each(0..4), each(0..3), each(0..2), 0] { order.push(rest.remove(pick)) }
  changed = order.map(line => line.replace("Pie 4", each("Pie 5", "Jam 4")))
  check_rules([lines, changed, order, lines], 0)
}

// Some of these names end in something like a price.
table Dish | text: Str {
  latte    | "Latte"
  combo    | "Combo 2"
  cola     | "Cola 0.33l"
  beer     | "1664"
  feast    | "Feast £20 4"
  wine     | "Red wine 12.5"
}

table Amount | text: Str {
  pounds     | "£3"
  euros      | "4€"
  dollars    | "$4.5"
  yen        | "¥1,200"
  cents      | "50¢"
  pence      | "80p"
  point      | "2.40"
  comma      | "13,70"
}

type Amounts = List<Amount> where 1 <= it.size <= 4
type Prices = List<(Amounts, Bool)> where 2 <= it.size <= 4

test "a dish whose prices alone change keeps its name" (dish: Dish, drawn_prices: Prices) {
  set_time_limit(120s)
  prices = drawn_prices.map(((amounts, has_slashes)) => {
    amounts.map(amount => amount.text).join(if has_slashes { " / " } else { " " })
  })

  versions: List<List<Text>> = prices.map(price => ["{dish.text} {price}"])
  check_rules(versions, 2)

  made = film_of(versions, 2)
  picture = viewer.open(draw(made))
  boards = made.changes.map(change => rows_at(picture, change.scene.still_from, made.layout))
  first_name = boards[0][0].filter(word => word.color == "dish")
  expect uncrossed_text(first_name) == dish.text
  for number, rows in boards {
    expect rows.size == 1
    expect rows[0].filter(word => word.color == "dish") == first_name
    expect uncrossed_text(rows[0].filter(word => word.color == "price")) == prices[number]
  }
}

test "every letter is drawn in full, alone or in a long word" {
  set_time_limit(120s)
  letters = List
    .filled_by(0x2700, code => Char.of(u32(code)) else ' ')
    .filter(letter => font.draw_letter(letter) is not none)
  start = each("A", "# A")
  for batch in letters.chunks(20) {
    words = batch.map(letter => "{letter} {"{letter}".repeat(12)}").join(" ")
    made = film_of([["{start} {words}"]], 0)
    seen = viewer.open(draw(made)).at(made.changes[0].scene.still_from.ms())
    expect seen.size == 1 + 2 * batch.size and seen.all(word => word.is_finished)
  }
}

// The viewer reads a word from its description, which a customer can't see.
test "a word's strokes are its letters, whether it's written or is there from the start" {
  made = film_of([["# Café", "Fig & lime 4.50"]], 0, past: each(0, 1))
  picture = viewer.open(draw(made))
  expect picture.words.map(word => word.text) == ["Café", "Fig", "&", "lime", "4.50"]
  for word in picture.words {
    kind: menu.Kind = if word.color == "heading" { :heading } else { :dish }
    strokes = word.letters.flat_map(line => line.strokes)
    letters = font.draw_word(word.text).strokes
    expect strokes.map(stroke => stroke.size) == letters.map(stroke => stroke.size)

    // In the font's units, the slant moves a point by under 2 and the hand's waver by under 1.
    scale = lettering.scale(kind)
    points = letters.flat_map(stroke => stroke)
    for i, (x, y) in strokes.flat_map(stroke => stroke) {
      across = F64(x) / scale / lettering.stretch(kind) - lettering.side_room
      down = F64(y - row_height / 2) / scale + (font.top + font.bottom) / 2.0
      expect (across - points[i].x).abs() < 3.0 and (down - points[i].y).abs() < 1.0
    }
  }
}

test "a preview's plate shows each version's time during its change, and stays on the last" {
  made = film_of([["Tea 2"], ["Tea 2"], ["Jam 3"]], 0)
  svg = draw(made)
  for minute, change in made.changes {
    expect viewer.plate_at(svg, change.scene.start.ms()) == ["09:0{minute}"]
    expect viewer.plate_at(svg, change.scene.end.ms() - 1) == ["09:0{minute}"]
  }

  expect viewer.plate_at(svg, 24h.ms()) == ["09:02"]
}

const example: Str = embed "../examples/cafe.txt"
const columns_example: Str = embed "../examples/columns.txt"

fn example_versions(text: Str = example) -> List<List<Text>> {
  text.split('@').list()[1..].map(version => {
    version.trim().lines()[1..].map(line => line.words().list().join(" "))
  })
}

test "the rules hold for the example" {
  check_rules(example_versions(), each(0, 2), past: each(none, 0, 2, 3))
}

test "the rules hold for the example with any one version clean" {
  set_time_limit(120s)
  check_rules(example_versions(), 2, clean: [each(1..4)])
}

test "the rules hold for the example on common screens, and on the thinnest" {
  shape = Shape.read(each("4:3", "1:1", "9:16", "32:9", "1:10", "10:1")) else panic("a valid shape")
  check_rules(example_versions(), 0, shape: shape)
}

test "the rules hold for the examples with --wrap" {
  set_time_limit(120s)
  check_rules(example_versions(columns_example), each(0, 2), wrap: each(none, 18))
  check_rules(example_versions(), 2, shape: Shape { across: 9, down: 16 }, wrap: 14)
}

test "a tool makes one trip to the board for each run of steps that needs it" {
  settings = film.Settings { shape: Shape { across: 4, down: 3 }, spare_rows: 1, least_pause: 2s }

  svg = draw(film.make(menu.parse("@ 9:00\n# Hot\nTea 2\n@ 9:30\n# Cold\nTea 3"), settings))
  (eraser, some(chalk)) = svg.cut_text("id=\"chalk\"") else panic("there's no chalk")
  expect eraser.count(" values=") == 1
  expect chalk.count(" values=") == 3  // The slide comes between crossing out and writing.
}

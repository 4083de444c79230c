// Plays the finished SVG, with the helpers in viewing/.
import ./font
import ./menu
import ./shape { Shape }
import ./viewing/menus {
  Dish, NamesakeVersions, NarrowWrap, Prices, Rewordings, Spare, TwoColumns, Versions,
  columns_example, example_versions, film_of, in_columns, namesake_lines, numbers_of, one_column,
  price_texts, reworded_lines, two_columns,
}
import ./viewing/rules { check_rules }
import ./viewing/seen { entries_at, uncrossed_text }
import ./viewing/viewer

// ---- The rules in NOTES.md ----

test "the rules hold for any versions" (versions: Versions, spare_rows: Spare) {
  set_time_limit(120s)
  check_rules(one_column(versions), spare_rows)
}

test "the rules hold on a screen of any shape" (versions: Versions, shape: Shape, past: u8?) {
  set_time_limit(120s)
  skipped: Size? = past.map(count => Int(count) % (versions.size + 1))
  check_rules(one_column(versions), 0, skipped, shape)
}

test "the rules hold in real time, whenever the picture is opened" (versions: Versions, past: u8) {
  set_time_limit(120s)
  check_rules(one_column(versions), 1, past: Int(past) % (versions.size + 1))
}

test "the rules hold for dishes that wrap" (versions: Versions, wrap: NarrowWrap, spare: Spare) {
  set_time_limit(120s)
  check_rules(one_column(versions), spare, wrap: wrap)
}

test "the rules hold for two columns" (versions: TwoColumns, wrap: NarrowWrap?, spare: Spare) {
  set_time_limit(120s)
  check_rules(two_columns(versions), spare, wrap: wrap)
}

test "the rules hold for two columns on a screen of any shape, in real time" (
  versions: TwoColumns,
  shape: Shape,
  past: u8,
) {
  set_time_limit(120s)
  check_rules(two_columns(versions), 0, Int(past) % (versions.size + 1), shape, wrap: 10)
}

test "the rules hold wherever the divider moves to, as a line goes" {
  set_time_limit(120s)
  lines: List<Text> = ["# Hot", "Big warm ham pie 4", "Tea 2", "# Cold", "Jam"]
  gone = each("Tea 2", "Big warm ham pie 4", "# Hot")
  later = lines.filter(line => line != gone)
  (first, second) = (each(0..=5), each(0..=4))
  versions = [
    in_columns(lines[..first], copy lines[first..]),
    in_columns(later[..second], copy later[second..]),
  ]
  check_rules(versions, 0, shape: Shape { across: 10, down: 1 }, wrap: 10)
}

test "the rules hold as a rewording moves words between rows" (
  rewordings: Rewordings,
  divider_at: u8?,
  wrap: NarrowWrap,
) {
  set_time_limit(120s)
  check_rules(reworded_lines(rewordings, divider_at), 0, wrap: wrap)
}

test "the rules hold for namesakes that move between headings" (versions: NamesakeVersions) {
  set_time_limit(120s)
  check_rules(namesake_lines(versions), 2)
}

test "the rules hold for namesakes in two columns" (
  versions: NamesakeVersions,
  divider_at: [u8; 4],
) {
  set_time_limit(120s)
  var texts = namesake_lines(versions)
  for number, edit lines in texts { lines.insert(divider_at[number] % (lines.size + 1), "|") }
  check_rules(texts, 2)
}

test "the rules hold whichever versions are clean" (
  versions: Versions,
  is_clean: [Bool; 5],
  wrap: NarrowWrap?,
  spare: Spare,
) {
  set_time_limit(120s)
  check_rules(one_column(versions), spare, wrap: wrap, clean: numbers_of(is_clean))
}

test "the rules hold for clean versions in two columns, in real time" (
  versions: TwoColumns,
  is_clean: [Bool; 5],
  wrap: NarrowWrap?,
  past: u8,
) {
  set_time_limit(120s)
  check_rules(
    two_columns(versions),
    2,
    Int(past) % (versions.size + 1),
    wrap: wrap,
    clean: numbers_of(is_clean),
  )
}

test "the rules hold for namesakes in clean versions" (
  versions: NamesakeVersions,
  is_clean: [Bool; 4],
) {
  set_time_limit(120s)
  texts = namesake_lines(versions)
  check_rules(texts, 2, clean: numbers_of(is_clean))
}

test "a dish that leaves its namesake for a new heading is unchanged" {
  before: List<Text> = ["# Coffee", "Latte £3", "Latte £4"]
  check_rules([before, ["# Coffee", "Latte £3", "# Iced", "Latte £4"], before], 2)
}

test "the rules hold for every reordering of four lines, with one of them changed" {
  set_time_limit(120s)
  lines: List<Text> = ["# Hot", "Tea 2", "Pie 4", "Bun"]
  var rest = copy lines, order = List<Text>()
  for pick in [each(0..4), each(0..3), each(0..2), 0] { order.push(rest.remove(pick)) }
  changed = order.map(line => line.replace("Pie 4", each("Pie 5", "Jam 4")))
  check_rules([lines, changed, order, lines], 0)
}

// This is rule 6.
test "a dish whose prices alone change keeps its name" (dish: Dish, drawn_prices: Prices) {
  set_time_limit(120s)
  prices = price_texts(drawn_prices)
  versions: List<List<Text>> = prices.map(price => ["{dish.text} {price}"])
  check_rules(versions, 2)

  made = film_of(versions, 2)
  picture = viewer.open(draw(made))
  boards = made.changes.map(change => entries_at(picture, change.scene.still_from, made.layout))
  first_name = boards[0][0].filter(word => word.color == "dish")
  expect uncrossed_text(first_name) == dish.text
  for number, entries in boards {
    expect entries.size == 1
    expect entries[0].filter(word => word.color == "dish") == first_name
    expect uncrossed_text(entries[0].filter(word => word.color == "price")) == prices[number]
  }
}

test "the rules hold for the example" {
  check_rules(example_versions(), each(0, 2), past: each(none, 0, 2, 3))
}

test "the rules hold for the example with any one version clean" {
  set_time_limit(120s)
  check_rules(example_versions(), 2, clean: [each(1..4)])
}

test "the rules hold for the example on common screens, and on the thinnest" {
  shape = Shape.read(each("4:3", "1:1", "9:16", "32:9", "1:10", "10:1")) else panic("a valid shape")
  check_rules(example_versions(), 0, shape: shape)
}

test "the rules hold for the examples with --wrap" {
  set_time_limit(120s)
  check_rules(example_versions(columns_example), each(0, 2), wrap: each(none, 18))
  check_rules(example_versions(), 2, shape: Shape { across: 9, down: 16 }, wrap: 14)
}

// ---- How things are drawn ----

test "every letter is drawn in full, alone or in a long word" {
  set_time_limit(120s)
  letters = List
    .filled_by(0x2700, code => Char.of(u32(code)) else ' ')
    .filter(letter => font.draw_letter(letter) is not none)
  start = each("A", "# A")
  for batch in letters.chunks(20) {
    words = batch.map(letter => "{letter} {"{letter}".repeat(12)}").join(" ")
    made = film_of([["{start} {words}"]], 0)
    seen = viewer.open(draw(made)).at(made.changes[0].scene.still_from.ms())
    expect seen.size == 1 + 2 * batch.size and seen.all(word => word.is_finished)
  }
}

// The viewer reads a word from its description, which a customer can't see.
test "a word's strokes are its letters, whether it's written or is there from the start" {
  made = film_of([["# Café", "Fig & lime 4.50"]], 0, past: each(0, 1))
  picture = viewer.open(draw(made))
  expect picture.words.map(word => word.text) == ["Café", "Fig", "&", "lime", "4.50"]
  for word in picture.words {
    kind: menu.Kind = if word.color == "heading" { :heading } else { :dish }
    strokes = word.letters.flat_map(line => line.strokes)
    letters = font.draw_word(word.text).strokes
    expect strokes.map(stroke => stroke.size) == letters.map(stroke => stroke.size)

    // In the font's units, the slant moves a point by under 2 and the hand's waver by under 1.
    scale = lettering.scale(kind)
    points = letters.flat_map(stroke => stroke)
    for i, (x, y) in strokes.flat_map(stroke => stroke) {
      across = F64(x) / scale / lettering.stretch(kind) - lettering.side_room
      down = F64(y - row_height / 2) / scale + (font.top + font.bottom) / 2.0
      expect (across - points[i].x).abs() < 3.0 and (down - points[i].y).abs() < 1.0
    }
  }
}

test "a preview's plate shows each version's time during its change, and stays on the last" {
  made = film_of([["Tea 2"], ["Tea 2"], ["Jam 3"]], 0)
  svg = draw(made)
  for minute, change in made.changes {
    expect viewer.plate_at(svg, change.scene.start.ms()) == ["09:0{minute}"]
    expect viewer.plate_at(svg, change.scene.end.ms() - 1) == ["09:0{minute}"]
  }

  expect viewer.plate_at(svg, 24h.ms()) == ["09:02"]
}

test "a tool makes one trip to the board for each run of steps that needs it" {
  settings = film.Settings { shape: Shape { across: 4, down: 3 }, spare_rows: 1, least_pause: 2s }

  svg = draw(film.make(menu.parse("@ 9:00\n# Hot\nTea 2\n@ 9:30\n# Cold\nTea 3"), settings))
  (eraser, some(chalk)) = svg.cut_text("id=\"chalk\"") else panic("there's no chalk")
  expect eraser.count(" values=") == 1
  expect chalk.count(" values=") == 3  // The slide comes between crossing out and writing.
}

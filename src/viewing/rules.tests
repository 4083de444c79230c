// Checks the rules in NOTES.md against what the finished SVG shows. Rule 6 has a test of its own in
// svg.tests, rule 11 in prices.tests and rule 12 in layout.tests.
import ../film
import ../proofreading
import ../shape { Shape }
import ../svg { draw }
import ../timing
import ../wrapping { Wrap }
import ./menus { menu_of, settings_of, wide_screen }
import ./seen {
  Listed, entries_at, height_of, is_all_crossed, is_divider, is_heading, is_on, name_in,
  numbers_by_row, numbers_in, printed, rows_of, share_a_word, text_in, uncrossed_text,
  with_headings,
}
import ./viewer { Picture, Seen }

// Plays the menu, and checks every change. The board also has to be what --boards prints.
pub fn check_rules(
  versions: [List<Text>],
  spare_rows: Size,
  past: Size? = none,
  shape: Shape = wide_screen,
  wrap: Wrap? = none,
  clean: [Int] = [],
) {
  settings = settings_of(spare_rows, past, shape, wrap)
  parsed = menu_of(versions, clean)
  made = film.make(parsed, settings)
  expect clean.is_empty() or made.layout == film.make(menu_of(versions), settings).layout
  boards = proofreading.boards(parsed, settings).split('@').list()[1..].map(board => "@{board}")
  picture = viewer.open(draw(made))
  expect (picture.width * shape.down - picture.height * shape.across).abs()
    < max(shape.across, shape.down)
  is_divided = versions.any(lines => lines.has("|"))
  expect (picture.divider is not none) == is_divided
  check_no_overlap(picture)

  var before = List<List<Seen>>()
  for number, lines in versions {
    skipped = past else 0
    if number + 1 < skipped { continue }

    var read_at = 0s
    if number >= skipped {
      scene = made.changes[number - skipped].scene
      check_pause(picture, scene)
      if clean.has(number) { check_no_crossing(picture, scene) }
      if past is not none { expect scene.start >= 1m * (number - skipped) }
      read_at = scene.still_from
    }

    after = entries_at(picture, read_at, made.layout)
    check_reading(after, if is_divided and not lines.has("|") { lines + ["|"] } else { lines })
    expect boards[number] == "@ 09:{number.zero_pad(2)}\n{printed(after)}"
    for entry in after { check_wrapping(entry, wrap) }
    if clean.has(number) {
      check_clean(before, after)
    } else {
      check_unchanged_lines(before, after)
      check_headings(before, after)
      if number >= skipped { check_sold_out_dishes(before, after, made.layout.space.rows) }
    }

    before = after
  }
}

// ---- Rule 1: the uncrossed words read as the version does ----

fn check_reading(entries: [List<Seen>], lines: [Text]) {
  expect entries.filter(entry => not is_all_crossed(entry)).map(entry => uncrossed_text(entry))
    == lines.map(line => "{line.trim_prefix("# ")}")
}

// ---- Rule 2: an unchanged line is never rewritten ----

fn check_unchanged_lines(before: [List<Seen>], after: [List<Seen>]) {
  namesakes = namesakes_in_place(before, after)
  for entry in before {
    text = uncrossed_text(entry)
    if text.is_empty() { continue }
    were = copies_of(text, before)
    are = copies_of(text, after)
    for (heading, _) in were {
      were_here = were.filter(each => each.0 == heading)
      are_here = are.filter(each => each.0 == heading)
      expect are_here.count(each => were.has(each)) == min(were_here.size, are_here.size)
    }

    // A copy that changes heading is kept too, unless a namesake has taken its entry or its line.
    free_rows = were.size - namesakes.count(change => change.0 == text)
    free_lines = are.size - namesakes.count(change => change.1 == text)
    kept = are.count(each => were.any(earlier => earlier.1 == each.1))
    expect kept == min(free_rows, free_lines)
  }
}

// The entries that read as `text`, each as its heading and the numbers of its words.
fn copies_of(text: Str, entries: [List<Seen>]) -> List<(Text, List<Int>)> {
  with_headings(entries)
    .filter(each => uncrossed_text(each.entry) == text)
    .map(each => (text_in(each.heading), numbers_in(each.entry)))
}

// What each entry that a namesake has taken under its own heading read before, and what it reads
// now.
fn namesakes_in_place(before: [List<Seen>], after: [List<Seen>]) -> List<(Text, Text)> {
  var changes = List<(Text, Text)>()
  for now in with_headings(after) {
    was = with_headings(before).first_where(each => share_a_word(each.entry, now.entry))
      else continue
    if is_now_namesake(was.entry, now.entry)
        and is_own_heading(was.heading, now.heading, before, after) {
      changes.push((uncrossed_text(was.entry), uncrossed_text(now.entry)))
    }
  }

  changes
}

// Whether an entry has a new price or is back on sale, under the name that it had.
fn is_now_namesake(was: [Seen], now: [Seen]) -> Bool {
  name = uncrossed_text(name_in(now))
  not name.is_empty()
    and uncrossed_text(was) != uncrossed_text(now)
    and (is_all_crossed(was) or uncrossed_text(name_in(was)) == name)
}

// Whether the heading `now` reads as `was` did, or keeps a word of it in a new wording.
fn is_own_heading(was: [Seen], now: [Seen], before: [List<Seen>], after: [List<Seen>]) -> Bool {
  if text_in(was) == text_in(now) { return true }
  was.any(word => not word.is_crossed and now.any(each => each.text == word.text))
    and not after.any(entry => uncrossed_text(entry) == text_in(was))
    and not before.any(entry => text_in(entry) == text_in(now))
}

// ---- Rule 3: no word touches another, or the line between the columns ----

fn check_no_overlap(picture: Picture) {
  for now in picture.risky_moments() {
    words = picture.at(now)
    for i, word in words {
      expect not words[..i].any(other => other.ink.touches(word.ink))
    }
  }

  // A slide is straight, so a word that's clear of the line at both ends, on one side, never meets
  // it.
  line = picture.divider else return
  for word in picture.words {
    ink = word.ink else panic("a word has no strokes")
    for (from, to) in [(word.place, word.place)]
        + word.slides.map(slide => (slide.from, slide.to)) {
      expect max(from.0, to.0) + ink.right < line.left or min(from.0, to.0) + ink.left > line.right
    }
  }
}

// ---- Rule 4: a sold-out dish stays until its space is needed ----

// No two dishes' names differ only in case, so a dish that's still there keeps some of its words.
fn check_sold_out_dishes(before: [List<Seen>], after: [List<Seen>], rows: Int) {
  wiped = with_headings(before).filter(each => {
    not name_in(each.entry).is_empty() and not is_on(each.entry, after)
  })

  for is_on_right in [false, true] {
    column = with_headings(after)
      .filter(each => each.is_on_right == is_on_right and not is_divider(each.entry))
    free_rows = rows - column.sum(each => height_of(each.entry))
    own = wiped.filter(dish => ends_on_right(dish, after) == is_on_right)

    // One of them is too tall for the free rows, with its heading if that has gone too.
    expect own.is_empty() or own.any(dish => {
      took_heading = not dish.heading.is_empty() and not is_on(dish.heading, after)
      height_of(dish.entry) + Int(took_heading) > free_rows
    })
  }

  // It keeps all its rows too (rule 9).
  for entry in after {
    if is_all_crossed(entry) {
      expect before.any(each => numbers_by_row(each) == numbers_by_row(entry))
    }
  }
}

// Whether a dish belongs on the right once it has sold out: with its heading if that's uncrossed,
// and otherwise where it was.
fn ends_on_right(dish: Listed, after: [List<Seen>]) -> Bool {
  heading = with_headings(after).first_where(each => {
    share_a_word(each.entry, dish.heading) and not is_all_crossed(each.entry)
  })

  heading?.is_on_right else dish.is_on_right
}

// ---- Rule 5: the board holds still for long enough to be read ----

fn check_pause(picture: Picture, scene: timing.Scene) {
  expect scene.end - scene.still_from == 2s + 300ms * words_to_read(picture, scene)
  expect picture.motions.all(
    span => span.end <= scene.still_from.ms() or span.start >= scene.end.ms()
  )
}

// How often a word was written, crossed out, uncrossed or brought in from the side during a change.
fn words_to_read(picture: Picture, scene: timing.Scene) -> Int {
  picture.words.sum(word => {
    drawn = ([word.letters[0]] + word.strikes).flat_map(line => line.dash_offset.ramps)
    uncrossed = word.strikes.flat_map(strike => strike.opacity.ramps)
    brought_in = word.slides.filter(slide => word.is_aside(slide.from.0, picture.width))
    spans = (drawn + uncrossed).map(ramp => ramp.span) + brought_in.map(slide => slide.span)
    spans.count(span => scene.start.ms() <= span.start < scene.end.ms())
  })
}

// ---- Rules 7 and 8: each dish is under the right heading, and no crossed-out one is bare ----

fn check_headings(before: [List<Seen>], after: [List<Seen>]) {
  for at, now in with_headings(after) {
    if not is_all_crossed(now.entry) {
      expect now.entry.is_empty() or not is_all_crossed(now.heading)
    } else if is_heading(now.entry) {
      expect after.get(at + 1) is some(dish) and is_all_crossed(dish) and not is_heading(dish)
    } else if with_headings(before).first_where(each => share_a_word(each.entry, now.entry))
        is some(was) {
      expect was.heading.is_empty() or share_a_word(was.heading, now.heading)
      expect now.is_on_right == ends_on_right(was, after)
    }
  }
}

// ---- Rule 9: a dish's rows are in order, and broken as --wrap says ----

fn check_wrapping(entry: [Seen], wrap: Wrap?) {
  if is_all_crossed(entry) { return }
  rows = rows_of(entry)
  most = wrap else 1000
  for at, row in rows {
    name = uncrossed_text(name_in(row))
    expect name.char_count() <= most or not name.contains(" ")
    below = rows.get(at + 1) else continue
    next = below.first_where(word => not word.is_crossed) else panic("a row is all crossed out")
    expect next.color == "dish" and "{name} {next.text}".char_count() > most
    expect not row[row.size - 1].is_crossed
  }
}

// ---- Rule 10: a clean version shows nothing else ----

// Nothing is crossed out, and all that's left of the old board is what rules 2 and 6 protect.
fn check_clean(before: [List<Seen>], after: [List<Seen>]) {
  expect after.all(entry => entry.all(word => not word.is_crossed))

  on_sale = before
    .filter(entry => not is_all_crossed(entry))
    .map(entry => entry.filter(word => not word.is_crossed))
  check_unchanged_lines(on_sale, after)
  for entry in after {
    name = name_in(entry)
    if name.is_empty() {
      is_unchanged = on_sale.any(was => numbers_in(was) == numbers_in(entry))
      expect is_divider(entry) or is_unchanged or not is_on(entry, before)
      continue
    }

    were = named(text_in(name), on_sale).map(words => numbers_in(words))
    are = named(text_in(name), after).map(words => numbers_in(words))
    expect are.count(numbers => were.has(numbers)) == min(were.size, are.size)
    expect were.has(numbers_in(name)) or not is_on(entry, before)
  }
}

// The dishes of this name, without their prices.
fn named(name: Str, entries: [List<Seen>]) -> List<List<Seen>> {
  entries.map(entry => name_in(entry)).filter(words => text_in(words) == name)
}

fn check_no_crossing(picture: Picture, scene: timing.Scene) {
  strikes = picture.words.flat_map(word => word.strikes)
  for ramp in strikes.flat_map(strike => strike.dash_offset.ramps + strike.opacity.ramps) {
    expect ramp.span.end <= scene.start.ms() or ramp.span.start >= scene.end.ms()
  }
}

// What's on the board between changes, and how each version of the menu changes it.
part places, arranging, proofs/board

import ./columns { Column, Split }
import ./matching { Origins, is_unchanged, uses_rows_once }
import ./menu { Line }
import ./resemblance { is_alike, is_repriced, is_same_dish }
import ./row { Row, Source, are_distinct, current_words, is_among, is_new, share_no_id }
import ./sequences
import ./wrapping { Wrap }

// The room that there is to write in, in each column.
pub data Space { rows: Size, width: Size, wrap: Wrap? = none }

// The rows run down from the top of each column, with no free row between them.
pub data Board { rows: List<Row> = [] }

pub fn Board.column(self, column: Column) -> [Row] { columns.of_rows(@rows).column(@rows, column) }

fn rows_on_sale(rows: [Row]) -> List<Row> { rows.filter(row => not row.is_sold_out()) }

// What the board says, leaving out all that's crossed out.
pub fn Board.reading(self) -> List<Line> {
  claim result == @rows.filter(row => row.sold_out_in is none).map(row => row.line())

  rows_on_sale(@rows).map(row => row.line())
}

spec fn says(row: Row, line: Line) -> Bool { row.sold_out_in is none and row.line() == line }

spec fn share_no_word(row: Row, other: Row) -> Bool { share_no_id(row.words(), other.words()) }

// No two words have the same id, so each step is about just one word.
pub spec fn has_distinct_words(rows: [Row]) -> Bool {
  every j in 0..rows.size {
    are_distinct(rows[j].words()) and every i in 0..j { share_no_word(rows[i], rows[j]) }
  }
}

proof fn reordering_keeps_distinct(rows: [Row], reordered: [Row]) {
  require has_distinct_words(rows), is_permutation(reordered, rows)
  claim has_distinct_words(reordered)
}

pub spec fn is_written_before(rows: [Row], version: Int) -> Bool {
  every row in rows { row.words().all(word => word.id.source.version < version) }
}

// Each word of `rows` is either written in `version` and uncrossed, or was on the board before and
// looks the same.
pub spec fn is_new_or_kept(rows: [Row], before: [Row], version: Int) -> Bool {
  every row in rows {
    every word in row.words() {
      (word.id.source.version == version and not word.is_replaced and not row.is_sold_out())
        or before.any(earlier => earlier.kind == row.kind and is_among(word, earlier.words()))
    }
  }
}

// The version in which a dish sold out, if it isn't in `version`.
spec fn sold_out_since(dish: Row, version: Int) -> Int { dish.sold_out_in else version }

spec fn is_crossed_out(row: Row, dish: Row, version: Int) -> Bool {
  row.sold_out_in == sold_out_since(dish, version)
    and row.kind == dish.kind
    and row.name == dish.name
    and row.price == dish.price
    and row.breaks == dish.breaks
}

// Whether the row at `from` is a dish that no line is matched with.
spec fn is_dropped(rows: [Row], origins: [Size?], from: Int) -> Bool {
  0 <= from < rows.size and rows[from].kind == :dish and not origins.has(from)
}

// The position of the last of these rows that's a heading.
spec fn last_heading(rows: [Row]) -> Int? { rows.find_last_where(row => row.kind == :heading) }

// The heading that a row at this position is under.
spec fn heading_over(rows: [Row], at: Int) -> Row? {
  if not 0 < at <= rows.size { return none }
  if rows[at - 1].kind == :heading { rows[at - 1] } else { heading_over(rows, at - 1) }
}

// A sold-out dish comes straight after each crossed-out heading.
spec fn has_no_bare_heading(rows: [Row]) -> Bool {
  every at, row in rows {
    if row.kind == :heading and row.is_sold_out() {
      at + 1 < rows.size and rows[at + 1].kind == :dish and rows[at + 1].is_sold_out()
    }
  }
}

// The position of the heading above the row at `from`, if no line is matched with that.
spec fn gone_heading(rows: [Row], origins: [Size?], from: Int) -> Int? {
  if not 0 <= from <= rows.size { return none }
  at = try last_heading(rows[..from])
  if origins.has(at) { none } else { at }
}

// Whether `heading` is the one that the dish at `from` had: crossed out if no line has taken over
// its row, and otherwise as that line words it.
spec fn is_own_heading(
  heading: Row?,
  rows: [Row],
  lines: [Line],
  origins: [Size?],
  from: Int,
  version: Int,
) -> Bool {
  if not 0 <= from <= rows.size { return false }
  had = last_heading(rows[..from]) else return true
  now = heading else return false
  if not origins.has(had) { return is_crossed_out(now, rows[had], version) }
  any to, line in lines {
    origins.get(to) is some(some(used)) and used == had and says(now, line)
  }
}

// Whether so many rows fill the space. One may be left, if a dish would need another for its
// heading.
spec fn fills(space: Space, size: Int, rows: [Row], origins: [Size?]) -> Bool {
  size == space.rows
    or (size == space.rows - 1 and any from in 0..rows.size {
      is_dropped(rows, origins, from) and gone_heading(rows, origins, from) is not none
    })
}

spec fn is_listed_once(lines: [Line], line: Line) -> Bool {
  every j in 0..lines.size {
    every i in 0..j { lines[i] != line or lines[j] != line }
  }
}

// No line could be the dish at `from`: any that's like it is plainly another dish, left unchanged.
spec fn is_left_out(rows: [Row], lines: [Line], origins: [Size?], from: Int) -> Bool {
  every to, line in lines {
    if is_alike(rows, lines, from, to) {
      not says(rows[from], line)
        and (any at in 0..rows.size { is_same_dish(rows, lines, origins, at, to) })
        and is_listed_once(lines, line)
    }
  }
}

// A sold-out dish, or a heading that has gone and stays for such a dish.
data SoldOut {
  row: Row,
  from: Size,         // its old position
  lines_above: Size,  // how many of its column's new lines are above where it stood
  section: Size?,     // the old position of the heading that it is or is under, if that has gone
}

// No row is there twice, and each heading is followed by its dishes, of which it has at least one.
spec fn are_grouped(sold_out: [SoldOut]) -> Bool {
  sold_out.all_distinct(each => each.from) and every at, each in sold_out {
    if each.row.kind == :heading {
      each.section == each.from
        and at + 1 < sold_out.size
        and sold_out[at + 1].row.kind == :dish
        and sold_out[at + 1].section == each.section
    } else {
      each.row.kind == :dish
        and (each.section is none or (at > 0 and sold_out[at - 1].section == each.section))
    }
  }
}

fn crossed_out(row: Row, version: Int) -> Row {
  Row { ..row, sold_out_in: row.sold_out_in else version }
}

// The column's dishes that none of the lines is, including those that sold out earlier, in their
// old order. A heading that has gone comes before its first.
fn sold_out_rows(
  rows: [Row],
  lines: [Line],
  origins: Origins,
  version: Int,
  column: Column,
) -> List<SoldOut> {
  proved require are_origins(origins, rows, lines)
  claim every each in result {
    each.row.kind == :heading or is_in_section(rows, lines, origins, each.from, each.lines_above)
  }

  claim every each in result {
    each.from < rows.size
      and not origins.has(each.from)
      and is_crossed_out(each.row, rows[each.from], version)
      and (each.row.kind == :heading or each.section == gone_heading(rows, origins, each.from))
  }

  claim every from in 0..rows.size {
    if is_dropped(rows, origins, from) { result.any(dish => dish.from == from) }
  }

  claim are_grouped(result)

  split = columns.of_lines(lines)
  (own_lines, own_origins) = (split.column(lines, column), split.column(origins, column))
  dish_places = places_among(rows, own_lines, own_origins)
  section_places = places_of_sections(rows, own_lines, own_origins, column)
  homes = homes_of(rows, lines, origins)
  var sold_out = List<SoldOut>(), section: Size? = none
  for from, row in rows {
    invariant section == gone_heading(rows, origins, from)
    invariant are_grouped(sold_out) and sold_out.all(each => each.from < from)
    invariant if section is some(at) and sold_out.last()?.section != at {
      sold_out.all(each => each.from < at)
    }

    if row.kind == :heading {
      section = if origins.has(from) { none } else { from }
    }

    if row.kind == :divider { section = none }
    if row.kind != :dish or homes[from] != column or origins.has(from) { continue }
    if section is some(at) and sold_out.last()?.section != at {
      heading = crossed_out(rows[at], version)
      sold_out.push(SoldOut { row: heading, from: at, lines_above: section_places[at], section })
    }

    dish = crossed_out(row, version)
    sold_out.push(SoldOut { row: dish, from, lines_above: dish_places[from], section })
  }

  sold_out
}

// The dishes that have been crossed out longest go first, from the bottom up. A heading is never
// chosen, since it has a dish.
fn wiping_order(each: SoldOut) -> (Bool, Int, Int) {
  since = each.row.sold_out_in else panic("the row is crossed out")
  (each.row.kind == :heading, since, -each.from)
}

// Wipes whole dishes until the rest fit, and a heading along with its last dish.
fn make_room(edit sold_out: List<SoldOut>, free_rows: Size) {
  proved require are_grouped(sold_out)
  claim are_grouped(sold_out)
  claim every each in sold_out { (old sold_out).has(each) }
  claim if (old sold_out).size <= free_rows {
    sold_out == old sold_out
  } else {
    sold_out.size == free_rows
      or (sold_out.size == free_rows - 1
        and (old sold_out).any(dish => dish.row.kind == :dish and dish.section is not none))
  }

  claim every wiped in old sold_out {
    if wiped.row.kind == :dish and not sold_out.has(wiped) {
      every kept in sold_out { wiping_order(wiped) <= wiping_order(kept) }
    }
  }

  while sold_out.sum(each => each.row.height()) > free_rows {
    at = sold_out.find_min_by(each => wiping_order(each)) else panic("there's a dish left")
    section = sold_out.remove(at).section else continue
    if sold_out[at - 1].row.kind == :heading and sold_out.get(at)?.section != section {
      _ = sold_out.remove(at - 1)
    }
  }
}

// Each of the row's words is new at `source`, or is one of the words of the row at `origin`.
spec fn is_made_from(row: Row, rows: [Row], origin: Size?, source: Source) -> Bool {
  every word in row.words() {
    is_new(word, source)
      or (origin is some(from) and from < rows.size and is_among(word, rows[from].words()))
  }
}

fn rows_for(rows: [Row], lines: [Line], origins: Origins, version: Int, space: Space) -> List<Row> {
  proved require origins.size == lines.size
  proved require has_distinct_words(rows) and is_written_before(rows, version)
  claim result.size == lines.size
  claim every to, row in result { row.line() == lines[to] and not row.is_sold_out() }
  claim every to, row in result {
    if is_unchanged(rows, lines, origins, to) { rows.has(row) }
  }

  claim every to, row in result {
    if origins[to] is some(from) and from < rows.size and rows[from].line().name == lines[to].name {
      current_words(row.name) == current_words(rows[from].name)
    }
  }

  claim every to, row in result {
    are_distinct(row.words()) and is_made_from(row, rows, origins[to], Source { version, line: to })
  }

  var written = List<Row>()
  for to, line in lines {
    source = Source { version, line: to }
    written.push(match origins[to] {
      some(from) => rows[from].revised(line, source, space.width, space.wrap)
      none => Row.fresh(line, source, space.wrap)
    })
  }

  written
}

// One column of the next board. `written` has a row for each of the lines, in both columns.
fn next_column(
  rows: [Row],
  lines: [Line],
  origins: Origins,
  written: [Row],
  version: Int,
  space: Space,
  column: Column,
) -> List<Row> {
  on_sale = columns.of_lines(lines).column(written, column)
  var sold_out = sold_out_rows(rows, lines, origins, version, column)
  make_room(edit sold_out, space.rows - on_sale.sum(row => row.height()))

  // Each dish that stays is later in the order of wiping than any that went.
  prove every from, dish in rows {
    if is_dropped(rows, origins, from) and not sold_out.any(kept => kept.from == from) {
      every kept in sold_out {
        kept.row.kind != :dish
          or (sold_out_since(dish, version), -from)
            < (sold_out_since(rows[kept.from], version), -kept.from)
      }
    }
  }

  prove has_distinct_words(on_sale)
  prove has_distinct_words(sold_out.map(dish => dish.row)) by {
    crossing_keeps_distinct(rows, sold_out, version)
  }

  prove every row in on_sale {
    every dish in sold_out { share_no_word(row, dish.row) }
  }

  arranged = arrange(on_sale, sold_out)
  proof reordering_keeps_distinct(on_sale + sold_out.map(dish => dish.row), arranged)
  proof placed_is_under_own_heading(arranged, on_sale, sold_out, rows, lines, origins, version)
  arranged
}

// The board after it has been changed to say `lines`. Each version needs a higher number than the
// one before, and has to fit in the space. Once one has had a divider, the rest need one too.
pub fn Board.changed_to(self, lines: [Line], version: Int, space: Space) -> Board {
  require columns.of_rows(@rows).at is none or columns.of_lines(lines).at is not none
  proved require has_distinct_words(@rows) and is_written_before(@rows, version)
  claim result.reading() == lines
  claim has_distinct_words(result.rows)
  claim is_new_or_kept(result.rows, @rows, version)

  // An unchanged line keeps the very words that it had.
  spec matched = matching.match_lines(@rows, lines)
  claim every to, line in lines {
    every from in 0..@rows.size {
      if is_same_dish(@rows, lines, matched, from, to) {
        result.rows.any(row => says(row, line) and @rows.has(row))
      }
    }
  }

  // A dish whose prices alone change keeps the very words of its name, and isn't shown as sold out.
  claim every from, dish in @rows {
    every to in 0..lines.size {
      if is_repriced(@rows, lines, from, to) {
        current_words(rows_on_sale(result.rows)[to].name) == current_words(dish.name)
          and every row in result.rows {
            if row.is_sold_out() {
              any at, other in @rows { at != from and is_crossed_out(row, other, version) }
            }
          }
      }
    }
  }

  // A dish that isn't in this version stays, crossed out, unless the board is full.
  spec is_full = fills(space, result.rows.size, @rows, matched)
  claim result.rows.size <= space.rows
  claim every from, dish in @rows {
    if is_dropped(@rows, matched, from) {
      result.rows.any(row => is_crossed_out(row, dish, version)) or is_full
    }
  }

  // That includes each dish that has plainly been left out.
  claim every from, dish in @rows {
    if dish.kind == :dish and is_left_out(@rows, lines, matched, from) {
      result.rows.any(row => is_crossed_out(row, dish, version)) or is_full
    }
  }

  // A full board wipes the dish that sold out first, or the lowest of those.
  claim every from, dish in @rows {
    if is_dropped(@rows, matched, from)
        and not result.rows.any(row => is_crossed_out(row, dish, version)) {
      every row in result.rows {
        if row.is_sold_out() and row.kind == :dish {
          any at, other in @rows {
            is_crossed_out(row, other, version)
              and (sold_out_since(dish, version), -from) < (sold_out_since(other, version), -at)
          }
        }
      }
    }
  }

  // A sold-out dish that had a heading is under that heading, or its rewording.
  claim every at, row in result.rows {
    if row.kind == :dish and row.is_sold_out() {
      any from, dish in @rows {
        is_crossed_out(row, dish, version)
          and is_own_heading(heading_over(result.rows, at), @rows, lines, matched, from, version)
      }
    }
  }

  // No dish on sale is under a crossed-out heading, and no such heading is left without a dish.
  claim every at, row in result.rows {
    if row.kind == :dish and not row.is_sold_out() {
      heading_over(result.rows, at)?.sold_out_in is none
    }
  }

  claim has_no_bare_heading(result.rows)

  origins = matching.match_lines(@rows, lines)
  prove are_origins(origins, @rows, lines)

  // Each line that's like a left-out dish is matched with its own row, so none takes the dish's.
  prove every to, origin in origins {
    if origin is some(from) { not is_left_out(@rows, lines, origins, from) }
  } by {
    prove if origin is some(from) and is_left_out(@rows, lines, origins, from) {
      is_unchanged(@rows, lines, origins, to)
    }
  }

  written = rows_for(@rows, lines, origins, version, space)
  left = next_column(@rows, lines, origins, written, version, space, :left)
  divider = columns.of_lines(lines).at else return Board { rows: left }
  right = next_column(@rows, lines, origins, written, version, space, :right)
  Board { rows: left + [written[divider]] + right }
}

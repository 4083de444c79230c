// What's on the board between changes, and how each version of the menu changes it.
part places, wiping, arranging, cleaning, proofs/board

import ./columns { Column, Split, column_of_line, column_of_row }
import ./matching { Origins, is_unchanged, uses_rows_once }
import ./menu { Line, Version }
import ./resemblance { is_alike, is_repriced, is_same_dish }
import ./row { Row, Source, are_distinct, current_words, height_of, is_among, is_new, share_no_id }
import ./sequences
import ./wrapping { Wrap, are_breaks }

// The room that there is to write in, in each column.
pub data Space { rows: Size, width: Size, wrap: Wrap? = none }

// The rows run down from the top of each column, with no free row between them.
pub data Board { rows: List<Row> = [] }

pub fn Board.column(self, column: Column) -> [Row] { columns.of_rows(@rows).column(@rows, column) }

fn rows_on_sale(rows: [Row]) -> List<Row> { rows.filter(row => not row.is_sold_out()) }

// What the board says, leaving out all that's crossed out.
pub fn Board.reading(self) -> List<Line> {
  claim result == @rows.filter(row => row.sold_out_in is none).map(row => row.line())

  rows_on_sale(@rows).map(row => row.line())
}

spec fn says(row: Row, line: Line) -> Bool { row.sold_out_in is none and row.line() == line }

spec fn share_no_word(row: Row, other: Row) -> Bool { share_no_id(row.words(), other.words()) }

// No two words have the same id, so each step is about just one word.
pub spec fn has_distinct_words(rows: [Row]) -> Bool {
  every j in 0..rows.size {
    are_distinct(rows[j].words()) and every i in 0..j { share_no_word(rows[i], rows[j]) }
  }
}

proof fn reordering_keeps_distinct(rows: [Row], reordered: [Row]) {
  require has_distinct_words(rows), is_permutation(reordered, rows)
  claim has_distinct_words(reordered)
}

pub spec fn is_written_before(rows: [Row], version: Int) -> Bool {
  every row in rows { row.words().all(word => word.id.source.version < version) }
}

// Each word of `rows` is either written in `version` and uncrossed, or was on the board before and
// looks the same.
pub spec fn is_new_or_kept(rows: [Row], before: [Row], version: Int) -> Bool {
  every row in rows {
    every word in row.words() {
      (word.id.source.version == version and not word.is_replaced and not row.is_sold_out())
        or before.any(earlier => earlier.kind == row.kind and is_among(word, earlier.words()))
    }
  }
}

pub spec fn are_wrapped(rows: [Row], wrap: Wrap?) -> Bool {
  every row in rows { are_breaks(row.breaks, row.line(), wrap) }
}

// The version in which a dish sold out, if it isn't in `version`.
spec fn sold_out_since(dish: Row, version: Int) -> Int { dish.sold_out_in else version }

spec fn is_crossed_out(row: Row, dish: Row, version: Int) -> Bool {
  row.sold_out_in == sold_out_since(dish, version)
    and row.kind == dish.kind
    and row.name == dish.name
    and row.price == dish.price
    and row.breaks == dish.breaks
}

// Whether the row at `from` is a dish that no line is matched with.
spec fn is_dropped(rows: [Row], origins: [Size?], from: Int) -> Bool {
  0 <= from < rows.size and rows[from].kind == :dish and not origins.has(from)
}

// The position of the last of these rows that's a heading, unless the divider comes after it.
spec fn last_heading(rows: [Row]) -> Int? {
  at = try rows.find_last_where(row => row.kind is :heading | :divider)
  if rows[at].kind == :heading { at } else { none }
}

// The column in which the row at `from` belongs if it's crossed out. That's the one to which its
// heading goes, or else the one that it's in.
spec fn home_of(rows: [Row], lines: [Line], origins: [Size?], from: Int) -> Column {
  if 0 <= from < rows.size
      and last_heading(rows[..from + 1]) is some(heading)
      and origins.find_where(origin => origin is some(used) and used == heading) is some(to) {
    return column_of_line(lines, to)
  }

  column_of_row(rows, from)
}

// The heading that a row at this position in a column is under.
spec fn heading_over(rows: [Row], at: Int) -> Row? {
  if not 0 < at <= rows.size { return none }
  if rows[at - 1].kind == :heading { rows[at - 1] } else { heading_over(rows, at - 1) }
}

// A sold-out dish comes straight after each crossed-out heading.
spec fn has_no_bare_heading(rows: [Row]) -> Bool {
  every at, row in rows {
    if row.kind == :heading and row.is_sold_out() {
      at + 1 < rows.size and rows[at + 1].kind == :dish and rows[at + 1].is_sold_out()
    }
  }
}

// The position of the heading above the row at `from`, if no line is matched with that.
spec fn gone_heading(rows: [Row], origins: [Size?], from: Int) -> Int? {
  if not 0 <= from <= rows.size { return none }
  at = try last_heading(rows[..from])
  if origins.has(at) { none } else { at }
}

// Whether `heading` is the one that the dish at `from` had: crossed out if no line has taken over
// its row, and otherwise as that line words it.
spec fn is_own_heading(
  heading: Row?,
  rows: [Row],
  lines: [Line],
  origins: [Size?],
  from: Int,
  version: Int,
) -> Bool {
  if not 0 <= from <= rows.size { return false }
  had = last_heading(rows[..from]) else return true
  now = heading else return false
  if not origins.has(had) { return is_crossed_out(now, rows[had], version) }
  any to, line in lines {
    origins.get(to) is some(some(used)) and used == had and says(now, line)
  }
}

// Each sold-out dish that's shown belongs in this column, and is under the heading that it had.
spec fn are_under_own_headings(
  shown: [Row],
  column: Column,
  rows: [Row],
  lines: [Line],
  origins: [Size?],
  version: Int,
) -> Bool {
  opaque
  every at, row in shown {
    if row.kind == :dish and row.is_sold_out() {
      any from, dish in rows {
        is_crossed_out(row, dish, version)
          and home_of(rows, lines, origins, from) == column
          and is_own_heading(heading_over(shown, at), rows, lines, origins, from, version)
      }
    }
  }
}

spec fn sells_nothing_under_crossed_heading(shown: [Row]) -> Bool {
  every at, row in shown {
    if row.kind == :dish and not row.is_sold_out() { heading_over(shown, at)?.sold_out_in is none }
  }
}

spec fn is_listed_once(lines: [Line], line: Line) -> Bool {
  every j in 0..lines.size {
    every i in 0..j { lines[i] != line or lines[j] != line }
  }
}

// No line could be the dish at `from`: any that's like it is plainly another dish, left unchanged.
spec fn is_left_out(rows: [Row], lines: [Line], origins: [Size?], from: Int) -> Bool {
  every to, line in lines {
    if is_alike(rows, lines, from, to) {
      not says(rows[from], line)
        and (any at in 0..rows.size { is_same_dish(rows, lines, origins, at, to) })
        and is_listed_once(lines, line)
    }
  }
}

// A sold-out dish, or a heading that has gone and stays for such a dish.
data SoldOut {
  row: Row,
  from: Size,         // its old position
  lines_above: Size,  // how many of its column's new lines are above where it stood
  section: Size?,     // the old position of the heading that it is or is under, if that has gone
}

// No row is there twice, and each heading is followed by its dishes, of which it has at least one.
spec fn are_grouped(sold_out: [SoldOut]) -> Bool {
  sold_out.all_distinct(each => each.from) and every at, each in sold_out {
    if each.row.kind == :heading {
      each.section == each.from
        and at + 1 < sold_out.size
        and sold_out[at + 1].row.kind == :dish
        and sold_out[at + 1].section == each.section
    } else {
      each.row.kind == :dish
        and (each.section is none or (at > 0 and sold_out[at - 1].section == each.section))
    }
  }
}

fn crossed_out(row: Row, version: Int) -> Row {
  Row { ..row, sold_out_in: row.sold_out_in else version }
}

// The column's dishes that none of the lines is, including those that sold out earlier, in their
// old order. A heading that has gone comes before its first.
fn sold_out_rows(
  rows: [Row],
  lines: [Line],
  origins: Origins,
  version: Int,
  column: Column,
) -> List<SoldOut> {
  proved require are_origins(origins, rows, lines)
  claim every each in result {
    each.row.kind == :heading
      or is_in_section(
        rows,
        columns.of_lines(lines).column(lines, column),
        columns.of_lines(lines).column(origins, column),
        each.from,
        each.lines_above,
      )
  }

  claim every each in result {
    each.from < rows.size
      and not origins.has(each.from)
      and home_of(rows, lines, origins, each.from) == column
      and is_crossed_out(each.row, rows[each.from], version)
      and (each.row.kind == :heading or each.section == gone_heading(rows, origins, each.from))
  }

  claim every from in 0..rows.size {
    if is_dropped(rows, origins, from) and home_of(rows, lines, origins, from) == column {
      result.any(dish => dish.from == from)
    }
  }

  claim are_grouped(result)

  split = columns.of_lines(lines)
  (own_lines, own_origins) = (split.column(lines, column), split.column(origins, column))
  dish_places = places_among(rows, own_lines, own_origins)
  section_places = places_of_sections(rows, own_lines, own_origins, column)
  homes = homes_of(rows, lines, origins)
  var sold_out = List<SoldOut>(), section: Size? = none
  for from, row in rows {
    invariant section == gone_heading(rows, origins, from)
    invariant are_grouped(sold_out) and sold_out.all(each => each.from < from)
    invariant if section is some(at) and sold_out.last()?.section != at {
      sold_out.all(each => each.from < at)
    }

    if row.kind == :heading {
      section = if origins.has(from) { none } else { from }
    }

    if row.kind == :divider { section = none }
    if row.kind != :dish or homes[from] != column or origins.has(from) { continue }
    if section is some(at) and sold_out.last()?.section != at {
      heading = crossed_out(rows[at], version)
      sold_out.push(SoldOut { row: heading, from: at, lines_above: section_places[at], section })
    }

    dish = crossed_out(row, version)
    sold_out.push(SoldOut { row: dish, from, lines_above: dish_places[from], section })
  }

  sold_out
}

// Each of the row's words is new at `source`, or is one of the words of the row at `origin`.
spec fn is_made_from(row: Row, rows: [Row], origin: Size?, source: Source) -> Bool {
  every word in row.words() {
    is_new(word, source)
      or (origin is some(from) and from < rows.size and is_among(word, rows[from].words()))
  }
}

fn rows_for(rows: [Row], lines: [Line], origins: Origins, version: Int, space: Space) -> List<Row> {
  proved require origins.size == lines.size
  proved require has_distinct_words(rows) and is_written_before(rows, version)
  claim result.size == lines.size
  claim every to, row in result { row.line() == lines[to] and not row.is_sold_out() }
  claim if are_wrapped(rows, space.wrap) { are_wrapped(result, space.wrap) }
  claim every to, row in result {
    if is_unchanged(rows, lines, origins, to) { rows.has(row) }
  }

  claim every to, row in result {
    if origins[to] is some(from) and from < rows.size and rows[from].line().name == lines[to].name {
      current_words(row.name) == current_words(rows[from].name)
    }
  }

  claim every to, row in result {
    are_distinct(row.words()) and is_made_from(row, rows, origins[to], Source { version, line: to })
  }

  var written = List<Row>()
  for to, line in lines {
    source = Source { version, line: to }
    written.push(match origins[to] {
      some(from) => rows[from].revised(line, source, space.width, space.wrap)
      none => Row.fresh(line, source, space.wrap)
    })
  }

  written
}

// Whether `row` is one that no line has taken over and that belongs in the column, crossed out.
spec fn is_left_over(
  row: Row,
  column: Column,
  rows: [Row],
  lines: [Line],
  origins: [Size?],
  version: Int,
) -> Bool {
  row.kind != :divider and any from, had in rows {
    not origins.has(from)
      and home_of(rows, lines, origins, from) == column
      and is_crossed_out(row, had, version)
  }
}

// Whether `written` says the lines, with no word of a row that none of them has taken over.
spec fn are_written_for(written: [Row], rows: [Row], lines: [Line], origins: [Size?]) -> Bool {
  are_origins(origins, rows, lines)
    and has_distinct_words(rows)
    and has_distinct_words(written)
    and written.size == lines.size
    and (every to, row in written { says(row, lines[to]) })
    and every from, row in rows {
      origins.has(from) or written.all(other => share_no_word(other, row))
    }
}

// The rules about a column's room and its headings.
spec fn is_arranged(
  shown: [Row],
  column: Column,
  rows: [Row],
  lines: [Line],
  origins: [Size?],
  version: Int,
  space: Space,
) -> Bool {
  opaque
  height_of(shown) <= space.rows
    and wipes_only_for_room(shown, column, rows, lines, origins, version, space)
    and are_under_own_headings(shown, column, rows, lines, origins, version)
    and sells_nothing_under_crossed_heading(shown)
    and has_no_bare_heading(shown)
}

// One column of the next board. `written` has a row for each of the lines, in both columns.
fn next_column(
  rows: [Row],
  lines: [Line],
  origins: Origins,
  written: [Row],
  version: Int,
  space: Space,
  column: Column,
) -> List<Row> {
  proved require are_written_for(written, rows, lines, origins)
  claim rows_on_sale(result) == columns.of_lines(lines).column(written, column)
  claim every row in result {
    if row.is_sold_out() { is_left_over(row, column, rows, lines, origins, version) }
  }

  claim has_distinct_words(result)
  claim is_arranged(result, column, rows, lines, origins, version, space)

  on_sale = columns.of_lines(lines).column(written, column)
  var sold_out = sold_out_rows(rows, lines, origins, version, column)
  spec all_sold_out = sold_out
  free_rows: Size = space.rows - on_sale.sum(row => row.height())
  make_room(edit sold_out, free_rows)

  prove has_distinct_words(sold_out.map(dish => dish.row)) by {
    crossing_keeps_distinct(rows, sold_out, version)
  }

  prove every row in on_sale {
    every dish in sold_out { share_no_word(row, dish.row) }
  }

  arranged = arrange(on_sale, sold_out)
  proof heights_add_up(arranged, on_sale, sold_out)
  proof wiped_only_for_room(
    arranged, sold_out, all_sold_out, free_rows, column, rows, lines, origins, version, space,
  )
  proof reordering_keeps_distinct(on_sale + sold_out.map(dish => dish.row), arranged)
  proof placed_is_under_own_heading(
    arranged,
    on_sale,
    sold_out,
    column,
    rows,
    lines,
    origins,
    version,
    columns.of_lines(lines).span(column, lines.size).0,
  )
  arranged
}

// Puts the rows that are on sale and those that stay as sold out in their columns.
fn next_board(
  rows: [Row],
  lines: [Line],
  origins: Origins,
  written: [Row],
  version: Int,
  space: Space,
) -> Board {
  require columns.of_rows(rows).at is none or columns.of_lines(lines).at is not none
  proved require are_written_for(written, rows, lines, origins)
  claim rows_on_sale(result.rows) == written and has_distinct_words(result.rows)
  claim every row in written { result.rows.has(row) }
  claim every row in result.rows {
    written.has(row)
      or any from, had in rows { not origins.has(from) and is_crossed_out(row, had, version) }
  }

  claim is_arranged(result.column(:left), :left, rows, lines, origins, version, space)
  claim is_arranged(result.column(:right), :right, rows, lines, origins, version, space)

  left = next_column(rows, lines, origins, written, version, space, :left)
  prove left.all(row => row.kind != :divider)
  divider = columns.of_lines(lines).at else return Board { rows: left }
  right = next_column(rows, lines, origins, written, version, space, :right)
  proof columns_share_no_word(left, right, divider, written, rows, lines, origins, version)
  Board { rows: left + [written[divider]] + right }
}

// The board after it has been changed to say `lines`. Each version needs a higher number than the
// one before, and has to fit in the space. Once one has had a divider, the rest need one too.
pub fn Board.changed_to(self, lines: [Line], version: Int, space: Space) -> Board {
  proved require has_distinct_words(@rows) and is_written_before(@rows, version)
  claim result.reading() == lines
  claim has_distinct_words(result.rows)
  claim is_new_or_kept(result.rows, @rows, version)
  claim if are_wrapped(@rows, space.wrap) { are_wrapped(result.rows, space.wrap) }

  // An unchanged line keeps the very words that it had.
  spec matched = matching.match_lines(@rows, lines)
  claim every to, line in lines {
    every from in 0..@rows.size {
      if is_same_dish(@rows, lines, matched, from, to) {
        result.rows.any(row => says(row, line) and @rows.has(row))
      }
    }
  }

  // A dish whose prices alone change keeps the very words of its name, and isn't shown as sold out.
  claim every from, dish in @rows {
    every to in 0..lines.size {
      if is_repriced(@rows, lines, from, to) {
        current_words(rows_on_sale(result.rows)[to].name) == current_words(dish.name)
          and every row in result.rows {
            if row.is_sold_out() {
              any at, other in @rows { at != from and is_crossed_out(row, other, version) }
            }
          }
      }
    }
  }

  // A dish that isn't in this version stays, crossed out, unless its column is full. A full column
  // wipes the dish that sold out first, or the lowest of those.
  claim every column: Column {
    height_of(result.column(column)) <= space.rows
      and wipes_only_for_room(result.column(column), column, @rows, lines, matched, version, space)
  }

  // That includes each dish that has plainly been left out.
  claim every from, dish in @rows {
    if dish.kind == :dish and is_left_out(@rows, lines, matched, from) {
      is_dropped(@rows, matched, from)
    }
  }

  // A sold-out dish that had a heading is under that heading, or its rewording. It only changes
  // column along with that.
  claim every column: Column {
    are_under_own_headings(result.column(column), column, @rows, lines, matched, version)
  }

  // No dish on sale is under a crossed-out heading, and no such heading is left without a dish.
  claim every column: Column {
    sells_nothing_under_crossed_heading(result.column(column))
      and has_no_bare_heading(result.column(column))
  }

  origins = matching.match_lines(@rows, lines)
  prove are_origins(origins, @rows, lines)

  // Each line that's like a left-out dish is matched with its own row, so none takes the dish's.
  prove every to, origin in origins {
    if origin is some(from) { not is_left_out(@rows, lines, origins, from) }
  } by {
    prove if origin is some(from) and is_left_out(@rows, lines, origins, from) {
      is_unchanged(@rows, lines, origins, to)
    }
  }

  written = rows_for(@rows, lines, origins, version, space)
  prove has_distinct_words(written)
  prove every from, row in @rows {
    origins.has(from) or written.all(other => share_no_word(other, row))
  }

  next_board(@rows, lines, origins, written, version, space)
}

// The board once the version with this number has taken effect.
pub fn Board.after(self, version: Version, number: Int, space: Space) -> Board {
  proved require has_distinct_words(@rows) and is_written_before(@rows, number)
  claim if version.is_clean {
    result == @cleaned_to(version.lines, number, space) and show_only(result.rows, version.lines)
  } else {
    result == @changed_to(version.lines, number, space)
  }

  claim result.reading() == version.lines
  claim has_distinct_words(result.rows) and is_new_or_kept(result.rows, @rows, number)
  claim if are_wrapped(@rows, space.wrap) { are_wrapped(result.rows, space.wrap) }

  if version.is_clean { return @cleaned_to(version.lines, number, space) }
  @changed_to(version.lines, number, space)
}

// Why each dish ends up under the right heading, and no word is on the board twice.
part of board

proof fn crossing_keeps_distinct(rows: [Row], sold_out: [SoldOut], version: Int) {
  require has_distinct_words(rows), sold_out.all_distinct(each => each.from)
  require every each in sold_out {
    each.from < rows.size and is_crossed_out(each.row, rows[each.from], version)
  }

  claim has_distinct_words(sold_out.map(each => each.row))
}

spec fn inserted(rows: [Row], place: Int, row: Row) -> [Row] {
  if 0 <= place <= rows.size { rows[..place] + [row] + rows[place..] } else { rows }
}

proof fn insertion_adds_row(
  rows: [Row],
  place: Size,
  written: [Row],
  sold_out: [SoldOut],
  at: Size,
) {
  require place <= rows.size, at < sold_out.size
  require is_permutation(rows, written + sold_out[at + 1..].map(each => each.row))
  claim is_permutation(
    inserted(rows, place, sold_out[at].row),
    written + sold_out[at..].map(each => each.row),
  )

  prove sold_out[at..].map(each => each.row)
    == [sold_out[at].row] + sold_out[at + 1..].map(each => each.row)
}

proof fn same_start_same_heading(rows: [Row], others: [Row], at: Int) {
  require 0 <= at <= rows.size, at <= others.size, every i in 0..at { rows[i] == others[i] }
  claim heading_over(rows, at) == heading_over(others, at)

  if at > 0 { same_start_same_heading(rows, others, at - 1) }
}

proof fn nearest_heading(rows: [Row], heading: Int, at: Int) {
  require 0 <= heading < at <= rows.size, rows[heading].kind == :heading
  require every i in heading + 1..at { rows[i].kind != :heading }
  claim heading_over(rows, at) == rows[heading]

  if at > heading + 1 { nearest_heading(rows, heading, at - 1) }
}

proof fn on_sale_is_placed(written: [Row], sold_out: [SoldOut]) {
  require written.all(row => not row.is_sold_out())
  claim are_placed(written, written, sold_out)
}

proof fn placed_among_more(rows: [Row], written: [Row], some_of: [SoldOut], sold_out: [SoldOut]) {
  require are_placed(rows, written, some_of), some_of.all(each => sold_out.has(each))
  claim are_placed(rows, written, sold_out)
}

// A row keeps its heading when another is put above it, unless that comes between them.
proof fn heading_below_insertion(rows: [Row], place: Int, row: Row, at: Int) {
  require 0 <= place <= at <= rows.size
  require row.kind != :heading or any above in place..at { rows[above].kind == :heading }
  claim heading_over(inserted(rows, place, row), at + 1) == heading_over(rows, at)

  if at == place {} else if rows[at - 1].kind != :heading {
    heading_below_insertion(rows, place, row, at - 1)
  }
}

proof fn insertion_keeps_placed(
  rows: [Row],
  place: Size,
  row: Row,
  written: [Row],
  sold_out: [SoldOut],
) {
  require place <= rows.size, are_placed(rows, written, sold_out)
  require row.kind != :heading or is_below_dishes(rows, place)
  require row.kind != :dish or is_placed(row, heading_over(rows, place), written, sold_out)
  claim are_placed(inserted(rows, place, row), written, sold_out)

  after = inserted(rows, place, row)

  prove every at in place + 1..after.size {
    if after[at].kind == :dish { heading_over(after, at) == heading_over(rows, at - 1) }
  } by {
    heading_below_insertion(rows, place, row, at - 1)
  }
}

// What holds once the sections in `sold_out[..done]` are among the rows, and end at `place`.
spec fn has_added(
  rows: [Row],
  place: Size,
  written: [Row],
  sold_out: [SoldOut],
  done: Int,
) -> Bool {
  if not 0 <= done <= sold_out.size { return false }
  last = sold_out[..done].last()
  are_placed(rows, written, sold_out)
    and (every at, row in rows {
      if row.kind == :heading and row.is_sold_out() {
        (at + 1 == place and last?.row.kind == :heading)
          or (at + 1 < rows.size and rows[at + 1].kind == :dish and rows[at + 1].is_sold_out())
      }
    })
    and if last?.section is some(from) {
      place <= rows.size
        and sold_out.any(above => above.from == from and heading_over(rows, place) == above.row)
    }
}

proof fn insertion_keeps_added(
  rows: [Row],
  last_place: Size,
  place: Size,
  written: [Row],
  sold_out: [SoldOut],
  done: Size,
) {
  require done < sold_out.size, are_grouped(sold_out), place <= rows.size
  require sold_out[done].section is not none, sold_out[done].row.is_sold_out()
  require has_added(rows, last_place, written, sold_out, done)
  require if sold_out[done].row.kind == :heading {
    is_below_dishes(rows, place)
  } else {
    place == last_place
  }

  claim has_added(inserted(rows, place, sold_out[done].row), place + 1, written, sold_out, done + 1)

  row = sold_out[done].row
  insertion_keeps_placed(rows, place, row, written, sold_out)
}

// `written` is the column's rows on sale, which say the lines from `start` on.
proof fn placed_is_under_own_heading(
  changed: [Row],
  written: [Row],
  sold_out: [SoldOut],
  column: Column,
  rows: [Row],
  lines: [Line],
  origins: [Size?],
  version: Int,
  start: Size,
) {
  spec end = start + written.size

  require are_placed(changed, written, sold_out), are_origins(origins, rows, lines)
  require end <= lines.size, every to, row in written { says(row, lines[start + to]) }
  require every to, line in lines {
    if line.kind == :heading and column_of_line(lines, to) == column { start <= to < end }
  }

  require every each in sold_out {
    each.from < rows.size
      and is_crossed_out(each.row, rows[each.from], version)
      and home_of(rows, lines, origins, each.from) == column
      and (each.row.kind == :heading
        or (each.section == gone_heading(rows, origins, each.from)
          and is_in_section(
            rows,
            lines[start..end],
            origins[start..end],
            each.from,
            each.lines_above,
          )))
  }

  claim are_under_own_headings(changed, column, rows, lines, origins, version)

  prove every each in sold_out {
    every to, origin in origins {
      if each.row.kind == :dish and origin is some(had) and last_heading(rows[..each.from]) == had {
        start <= to < end and heading_over(written, each.lines_above) == written[to - start]
      }
    }
  } by {
    if each.row.kind == :dish and origin is some(had) and last_heading(rows[..each.from]) == had {
      nearest_heading(written, to - start, each.lines_above)
    }
  }
}

proof fn heights_add_up(arranged: [Row], written: [Row], sold_out: [SoldOut]) {
  require is_permutation(arranged, written + sold_out.map(each => each.row))
  claim height_of(arranged) == height_of(written) + rows_taken(sold_out)
}

proof fn wiped_only_for_room(
  shown: [Row],
  kept: [SoldOut],
  all: [SoldOut],
  free_rows: Size,
  column: Column,
  rows: [Row],
  lines: [Line],
  origins: [Size?],
  version: Int,
  space: Space,
) {
  require height_of(shown) == space.rows - free_rows + rows_taken(kept)
  require every each in kept { all.has(each) and shown.has(each.row) }
  require every row in shown { not row.is_sold_out() or kept.any(each => each.row == row) }
  require every each in all {
    each.from < rows.size
      and not origins.has(each.from)
      and home_of(rows, lines, origins, each.from) == column
      and is_crossed_out(each.row, rows[each.from], version)
      and (each.row.kind == :heading or each.section == gone_heading(rows, origins, each.from))
  }

  require every from in 0..rows.size {
    if is_dropped(rows, origins, from) and home_of(rows, lines, origins, from) == column {
      all.any(dish => dish.from == from)
    }
  }

  require kept == all or any last in all { was_in_the_way(last, kept, all, free_rows) }
  require every wiped in all {
    if wiped.row.kind == :dish and not kept.has(wiped) {
      every each in kept { wiping_order(wiped) <= wiping_order(each) }
    }
  }

  claim wipes_only_for_room(shown, column, rows, lines, origins, version, space)

  // Each dish that stays is later in the order of wiping than any that went.
  prove every wiped in all {
    if wiped.row.kind == :dish and kept.all(each => each.from != wiped.from) {
      every each in kept {
        each.row.kind != :dish
          or (sold_out_since(rows[wiped.from], version), -wiped.from)
            < (sold_out_since(rows[each.from], version), -each.from)
      }
    }
  }

  prove every wiped in all {
    if wiped.row.kind == :dish and kept.all(each => each.from != wiped.from) {
      is_outlasted(shown, rows, wiped.from, version)
    }
  }

  prove every last in all {
    if was_in_the_way(last, kept, all, free_rows) {
      is_dropped(rows, origins, last.from)
        and is_outlasted(shown, rows, last.from, version)
        and height_of(shown) + rows_needed(rows, origins, last.from) > space.rows
    }
  }
}

proof fn columns_share_no_word(
  left: [Row],
  right: [Row],
  divider: Size,
  written: [Row],
  rows: [Row],
  lines: [Line],
  origins: [Size?],
  version: Int,
) {
  require are_written_for(written, rows, lines, origins), divider < written.size
  require has_distinct_words(left), has_distinct_words(right)
  require every row in left {
    written[..divider].has(row) or is_left_over(row, :left, rows, lines, origins, version)
  }

  require every row in right {
    written[divider + 1..].has(row) or is_left_over(row, :right, rows, lines, origins, version)
  }

  claim has_distinct_words(left + [written[divider]] + right)

  prove every row in left { share_no_word(row, written[divider]) }
  prove every row in left {
    every other in right { share_no_word(row, other) }
  }
}

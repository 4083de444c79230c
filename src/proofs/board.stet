// Why each dish ends up under the right heading, and no word is on the board twice.
part of board

proof fn crossing_keeps_distinct(rows: [Row], sold_out: [SoldOut], version: Int) {
  require has_distinct_words(rows), sold_out.all_distinct(each => each.from)
  require every each in sold_out {
    each.from < rows.size and is_crossed_out(each.row, rows[each.from], version)
  }

  claim has_distinct_words(sold_out.map(each => each.row))
}

spec fn inserted(rows: [Row], place: Int, row: Row) -> [Row] {
  if 0 <= place <= rows.size { rows[..place] + [row] + rows[place..] } else { rows }
}

proof fn insertion_adds_row(
  rows: [Row],
  place: Size,
  written: [Row],
  sold_out: [SoldOut],
  at: Size,
) {
  require place <= rows.size, at < sold_out.size
  require is_permutation(rows, written + sold_out[at + 1..].map(each => each.row))
  claim is_permutation(
    inserted(rows, place, sold_out[at].row),
    written + sold_out[at..].map(each => each.row),
  )

  prove sold_out[at..].map(each => each.row)
    == [sold_out[at].row] + sold_out[at + 1..].map(each => each.row)
}

proof fn same_start_same_heading(rows: [Row], others: [Row], at: Int) {
  require 0 <= at <= rows.size, at <= others.size, every i in 0..at { rows[i] == others[i] }
  claim heading_over(rows, at) == heading_over(others, at)

  if at > 0 { same_start_same_heading(rows, others, at - 1) }
}

proof fn nearest_heading(rows: [Row], heading: Int, at: Int) {
  require 0 <= heading < at <= rows.size, rows[heading].kind == :heading
  require every i in heading + 1..at { rows[i].kind != :heading }
  claim heading_over(rows, at) == rows[heading]

  if at > heading + 1 { nearest_heading(rows, heading, at - 1) }
}

proof fn on_sale_is_placed(written: [Row], sold_out: [SoldOut]) {
  require written.all(row => not row.is_sold_out())
  claim are_placed(written, written, sold_out)
}

proof fn placed_among_more(rows: [Row], written: [Row], some_of: [SoldOut], sold_out: [SoldOut]) {
  require are_placed(rows, written, some_of), some_of.all(each => sold_out.has(each))
  claim are_placed(rows, written, sold_out)
}

// A row keeps its heading when another is put above it, unless that comes between them.
proof fn heading_below_insertion(rows: [Row], place: Int, row: Row, at: Int) {
  require 0 <= place <= at <= rows.size
  require row.kind != :heading or any above in place..at { rows[above].kind == :heading }
  claim heading_over(inserted(rows, place, row), at + 1) == heading_over(rows, at)

  if at == place {} else if rows[at - 1].kind != :heading {
    heading_below_insertion(rows, place, row, at - 1)
  }
}

proof fn insertion_keeps_placed(
  rows: [Row],
  place: Size,
  row: Row,
  written: [Row],
  sold_out: [SoldOut],
) {
  require place <= rows.size, are_placed(rows, written, sold_out)
  require row.kind != :heading or is_below_dishes(rows, place)
  require row.kind != :dish or is_placed(row, heading_over(rows, place), written, sold_out)
  claim are_placed(inserted(rows, place, row), written, sold_out)

  after = inserted(rows, place, row)

  prove every at in place + 1..after.size {
    if after[at].kind == :dish { heading_over(after, at) == heading_over(rows, at - 1) }
  } by {
    heading_below_insertion(rows, place, row, at - 1)
  }
}

// What holds once the sections in `sold_out[..done]` are among the rows, and end at `place`.
spec fn has_added(
  rows: [Row],
  place: Size,
  written: [Row],
  sold_out: [SoldOut],
  done: Int,
) -> Bool {
  if not 0 <= done <= sold_out.size { return false }
  last = sold_out[..done].last()
  are_placed(rows, written, sold_out)
    and (every at, row in rows {
      if row.kind == :heading and row.is_sold_out() {
        (at + 1 == place and last?.row.kind == :heading)
          or (at + 1 < rows.size and rows[at + 1].kind == :dish and rows[at + 1].is_sold_out())
      }
    })
    and if last?.section is some(from) {
      place <= rows.size
        and sold_out.any(above => above.from == from and heading_over(rows, place) == above.row)
    }
}

proof fn insertion_keeps_added(
  rows: [Row],
  last_place: Size,
  place: Size,
  written: [Row],
  sold_out: [SoldOut],
  done: Size,
) {
  require done < sold_out.size, are_grouped(sold_out), place <= rows.size
  require sold_out[done].section is not none, sold_out[done].row.is_sold_out()
  require has_added(rows, last_place, written, sold_out, done)
  require if sold_out[done].row.kind == :heading {
    is_below_dishes(rows, place)
  } else {
    place == last_place
  }

  claim has_added(inserted(rows, place, sold_out[done].row), place + 1, written, sold_out, done + 1)

  row = sold_out[done].row
  insertion_keeps_placed(rows, place, row, written, sold_out)
}

proof fn placed_is_under_own_heading(
  changed: [Row],
  written: [Row],
  sold_out: [SoldOut],
  rows: [Row],
  lines: [Line],
  origins: [Size?],
  version: Int,
) {
  require are_placed(changed, written, sold_out), are_origins(origins, rows, lines)
  require written.size == lines.size, every to, row in written { says(row, lines[to]) }
  require every each in sold_out {
    each.from < rows.size
      and is_crossed_out(each.row, rows[each.from], version)
      and (each.row.kind == :heading
        or (each.section == gone_heading(rows, origins, each.from)
          and is_in_section(rows, lines, origins, each.from, each.lines_above)))
  }

  claim every at, row in changed {
    if row.kind == :dish and row.is_sold_out() {
      any from, dish in rows {
        is_crossed_out(row, dish, version)
          and is_own_heading(heading_over(changed, at), rows, lines, origins, from, version)
      }
    }
  }

  prove every each in sold_out {
    every to, origin in origins {
      if each.row.kind == :dish and origin is some(had) and last_heading(rows[..each.from]) == had {
        heading_over(written, each.lines_above) == written[to]
      }
    }
  } by {
    nearest_heading(written, to, each.lines_above)
  }
}

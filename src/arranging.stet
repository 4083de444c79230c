// Puts the crossed-out dishes and headings among the rows that are on sale.
part of board

// Whether a dish belongs under this heading. One on sale needs a heading that isn't crossed out.
spec fn is_placed(dish: Row, heading: Row?, written: [Row], sold_out: [SoldOut]) -> Bool {
  if not dish.is_sold_out() { return heading?.sold_out_in is none }
  any each in sold_out {
    each.row == dish
      and if each.section is some(from) {
        sold_out.any(above => above.from == from and heading == above.row)
      } else {
        heading == heading_over(written, each.lines_above)
      }
  }
}

spec fn are_placed(rows: [Row], written: [Row], sold_out: [SoldOut]) -> Bool {
  every at, row in rows {
    row.kind != :dish or is_placed(row, heading_over(rows, at), written, sold_out)
  }
}

fn interleave(written: [Row], take sold_out: List<SoldOut>) -> List<Row> {
  require written.all(row => not row.is_sold_out()), sold_out.all(dish => dish.row.is_sold_out())
  proved require sold_out.all(
    dish => dish.row.kind == :dish and dish.section is none and dish.lines_above <= written.size
  )
  claim are_placed(result, written, old sold_out)
  claim rows_on_sale(result) == written
  claim result.size == written.size + (old sold_out).size
  claim every dish in old sold_out { result.has(dish.row) }
  claim every row in result {
    written.has(row) or (old sold_out).any(dish => dish.row == row)
  }

  claim is_permutation(result, written + (old sold_out).map(dish => dish.row))

  proof on_sale_is_placed(written, sold_out)
  var rows = copy written
  sold_out.sort_by(dish => dish.lines_above)
  for at, dish in reverse sold_out {
    invariant is_permutation(rows, written + sold_out[at..].map(each => each.row))
    invariant rows_on_sale(rows) == written
    invariant are_placed(rows, written, old sold_out) and written.size <= rows.size
    invariant every each in sold_out[..at] {
      every i in 0..each.lines_above { rows[i] == written[i] }
    }

    proof same_start_same_heading(rows, written, dish.lines_above)
    prove (old sold_out).has(dish)
    proof insertion_keeps_placed(rows, dish.lines_above, dish.row, written, old sold_out)
    proof insertion_adds_row(rows, dish.lines_above, written, sold_out, at)
    rows.insert(dish.lines_above, dish.row)
  }

  proof permutation_map(sold_out, old sold_out, dish => dish.row)
  rows
}

// Any dish from `place` on has a heading between there and it.
spec fn is_below_dishes(rows: [Row], place: Size) -> Bool {
  every at in place..rows.size {
    rows[at].kind != :dish or any above in place..at { rows[above].kind == :heading }
  }
}

// The first position from `start` on at which a heading would have no dish under it.
fn below_dishes(rows: [Row], start: Size) -> Size {
  claim is_below_dishes(rows, result)

  var place = start
  for at in start..rows.size {
    if rows[at].kind == :heading { break }
    if rows[at].kind == :dish { place = at + 1 }
  }

  place
}

spec fn rows_in_sections(sold_out: [SoldOut]) -> [Row] {
  sold_out.filter(each => each.section is not none).map(each => each.row)
}

// Adds each crossed-out heading with its dishes, to rows that have all the other dishes already.
fn add_sections(edit rows: List<Row>, sold_out: [SoldOut], written: ProofOnly<[Row]>) {
  proved require sold_out.all(each => each.row.is_sold_out()) and are_grouped(sold_out)
  proved require are_placed(rows, written, sold_out) and has_no_bare_heading(rows)
  claim rows_on_sale(rows) == rows_on_sale(old rows)
  claim is_permutation(rows, old rows + rows_in_sections(sold_out))
  claim are_placed(rows, written, sold_out) and has_no_bare_heading(rows)

  var place: Size = 0, added: Size = 0
  for done, each in sold_out {
    invariant rows_on_sale(rows) == rows_on_sale(old rows)
    invariant is_permutation(rows, old rows + rows_in_sections(sold_out[..done]))

    // Every dish so far is under the right heading, and `place` is under the latest one.
    invariant has_added(rows, place, written, sold_out, done)

    if each.section is none { continue }

    spec last_place = place
    if each.row.kind == :heading {
      loose = sold_out.count(dish => dish.section is none and dish.lines_above < each.lines_above)
      place = below_dishes(rows, max(place, each.lines_above + loose + added))
    }

    spec all_added = old rows + rows_in_sections(sold_out[..done])
    prove old rows + rows_in_sections(sold_out[..done + 1]) == all_added + [each.row]
    spec before = rows
    rows.insert(place, each.row)
    proof insertion_keeps_added(before, last_place, place, written, sold_out, done)
    prove is_permutation(rows, all_added + [each.row])
    place += 1
    added += 1
  }
}

// Puts all that's crossed out among the rows that are on sale.
fn arrange(written: [Row], sold_out: [SoldOut]) -> List<Row> {
  proved require written.all(row => not row.is_sold_out()) and are_grouped(sold_out)
  proved require every each in sold_out {
    each.row.is_sold_out() and (each.section is not none or each.lines_above <= written.size)
  }

  claim rows_on_sale(result) == written
  claim result.size == written.size + sold_out.size
  claim every each in sold_out { result.has(each.row) }
  claim every row in result { written.has(row) or sold_out.any(each => each.row == row) }
  claim is_permutation(result, written + sold_out.map(each => each.row))
  claim are_placed(result, written, sold_out) and has_no_bare_heading(result)

  spec loose = sold_out.filter(dish => dish.section is none)
  var rows = interleave(written, sold_out.filter(dish => dish.section is none))
  proof placed_among_more(rows, written, loose, sold_out)
  add_sections(edit rows, sold_out, proof_only(written))

  spec sections = sold_out.filter(each => each.section is not none)
  proof permutation_partition(
    sold_out,
    dish => dish.section is none,
    each => each.section is not none,
  )
  proof permutation_map(loose + sections, sold_out, each => each.row)
  rows
}

// Puts the crossed-out dishes and headings among the entries that are on sale.
part of board

// Whether a dish belongs under this heading. One on sale needs a heading that isn't crossed out.
spec fn is_placed(dish: Entry, heading: Entry?, written: [Entry], sold_out: [SoldOut]) -> Bool {
  if not dish.is_sold_out() { return heading?.sold_out_in is none }
  any each in sold_out {
    each.entry == dish
      and if each.gone_section is some(from) {
        sold_out.any(above => above.from == from and heading == above.entry)
      } else {
        heading == heading_over(written, each.lines_above)
      }
  }
}

spec fn are_placed(entries: [Entry], written: [Entry], sold_out: [SoldOut]) -> Bool {
  every at, entry in entries {
    entry.kind != :dish or is_placed(entry, heading_over(entries, at), written, sold_out)
  }
}

fn interleave(written: [Entry], take sold_out: List<SoldOut>) -> List<Entry> {
  require written.all(entry => not entry.is_sold_out()),
    sold_out.all(dish => dish.entry.is_sold_out())
  proved require sold_out.all(
    dish => dish.entry.kind == :dish
      and dish.gone_section is none
      and dish.lines_above <= written.size
  )
  claim are_placed(result, written, old sold_out)
  claim entries_on_sale(result) == written
  claim is_permutation(result, written + (old sold_out).map(dish => dish.entry))

  proof on_sale_is_placed(written, sold_out)
  var entries = copy written
  sold_out.sort_by(dish => dish.lines_above)
  for at, dish in reverse sold_out {
    invariant is_permutation(entries, written + sold_out[at..].map(each => each.entry))
    invariant entries_on_sale(entries) == written
    invariant are_placed(entries, written, old sold_out) and written.size <= entries.size
    invariant every each in sold_out[..at] {
      every i in 0..each.lines_above { entries[i] == written[i] }
    }

    proof same_start_same_heading(entries, written, dish.lines_above)
    prove (old sold_out).has(dish)
    proof insertion_keeps_placed(entries, dish.lines_above, dish.entry, written, old sold_out)
    proof insertion_adds_entry(entries, dish.lines_above, written, sold_out, at)
    entries.insert(dish.lines_above, dish.entry)
  }

  proof permutation_map(sold_out, old sold_out, dish => dish.entry)
  entries
}

// Any dish from `place` on has a heading between there and it.
spec fn is_below_dishes(entries: [Entry], place: Size) -> Bool {
  every at in place..entries.size {
    entries[at].kind != :dish or any above in place..at { entries[above].kind == :heading }
  }
}

// The first position from `start` on at which a heading would have no dish under it.
fn below_dishes(entries: [Entry], start: Size) -> Size {
  claim is_below_dishes(entries, result)

  var place = start
  for at in start..entries.size {
    if entries[at].kind == :heading { break }
    if entries[at].kind == :dish { place = at + 1 }
  }

  place
}

spec fn entries_in_sections(sold_out: [SoldOut]) -> [Entry] {
  sold_out.filter(each => each.gone_section is not none).map(each => each.entry)
}

// Adds each crossed-out heading with its dishes, to entries that have all the other dishes already.
fn add_sections(edit entries: List<Entry>, sold_out: [SoldOut], written: ProofOnly<[Entry]>) {
  proved require sold_out.all(each => each.entry.is_sold_out()) and are_grouped(sold_out)
  proved require are_placed(entries, written, sold_out) and has_no_bare_heading(entries)
  claim entries_on_sale(entries) == entries_on_sale(old entries)
  claim is_permutation(entries, old entries + entries_in_sections(sold_out))
  claim are_placed(entries, written, sold_out) and has_no_bare_heading(entries)

  var place: Size = 0, added: Size = 0
  for done, each in sold_out {
    invariant entries_on_sale(entries) == entries_on_sale(old entries)
    invariant is_permutation(entries, old entries + entries_in_sections(sold_out[..done]))

    // Every dish so far is under the right heading, and `place` is under the latest one.
    invariant has_added(entries, place, written, sold_out, done)

    if each.gone_section is none { continue }

    spec last_place = place
    if each.entry.kind == :heading {
      loose =
        sold_out.count(dish => dish.gone_section is none and dish.lines_above < each.lines_above)
      place = below_dishes(entries, max(place, each.lines_above + loose + added))
    }

    spec all_added = old entries + entries_in_sections(sold_out[..done])
    prove old entries + entries_in_sections(sold_out[..done + 1]) == all_added + [each.entry]
    spec before = entries
    entries.insert(place, each.entry)
    proof insertion_keeps_added(before, last_place, place, written, sold_out, done)
    prove is_permutation(entries, all_added + [each.entry])
    place += 1
    added += 1
  }
}

// Puts all that's crossed out among the entries that are on sale.
fn arrange(written: [Entry], sold_out: [SoldOut]) -> List<Entry> {
  proved require written.all(entry => not entry.is_sold_out()) and are_grouped(sold_out)
  proved require every each in sold_out {
    each.entry.is_sold_out() and (each.gone_section is not none or each.lines_above <= written.size)
  }

  claim entries_on_sale(result) == written
  claim is_permutation(result, written + sold_out.map(each => each.entry))
  claim are_placed(result, written, sold_out) and has_no_bare_heading(result)

  spec loose = sold_out.filter(dish => dish.gone_section is none)
  var entries = interleave(written, sold_out.filter(dish => dish.gone_section is none))
  proof placed_among_more(entries, written, loose, sold_out)
  add_sections(edit entries, sold_out, proof_only(written))

  spec sections = sold_out.filter(each => each.gone_section is not none)
  proof permutation_partition(
    sold_out,
    dish => dish.gone_section is none,
    each => each.gone_section is not none,
  )
  proof permutation_map(loose + sections, sold_out, each => each.entry)
  entries
}

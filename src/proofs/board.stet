// Why each dish ends up under the right heading, and no word is on the board twice.
part of board

proof fn reordering_keeps_distinct(entries: [Entry], reordered: [Entry]) {
  require has_distinct_words(entries), is_permutation(reordered, entries)
  claim has_distinct_words(reordered)
}

proof fn crossing_keeps_distinct(entries: [Entry], sold_out: [SoldOut], version: Int) {
  require has_distinct_words(entries), sold_out.all_distinct(each => each.from)
  require every each in sold_out {
    each.from < entries.size and is_crossed_out(each.entry, entries[each.from], version)
  }

  claim has_distinct_words(sold_out.map(each => each.entry))
}

spec fn inserted(entries: [Entry], place: Int, entry: Entry) -> [Entry] {
  if 0 <= place <= entries.size { entries[..place] + [entry] + entries[place..] } else { entries }
}

proof fn insertion_adds_entry(
  entries: [Entry],
  place: Size,
  written: [Entry],
  sold_out: [SoldOut],
  at: Size,
) {
  require place <= entries.size, at < sold_out.size
  require is_permutation(entries, written + sold_out[at + 1..].map(each => each.entry))
  claim is_permutation(
    inserted(entries, place, sold_out[at].entry),
    written + sold_out[at..].map(each => each.entry),
  )

  prove sold_out[at..].map(each => each.entry)
    == [sold_out[at].entry] + sold_out[at + 1..].map(each => each.entry)
}

proof fn same_start_same_heading(entries: [Entry], others: [Entry], at: Int) {
  require 0 <= at <= entries.size, at <= others.size, every i in 0..at { entries[i] == others[i] }
  claim heading_over(entries, at) == heading_over(others, at)

  if at > 0 { same_start_same_heading(entries, others, at - 1) }
}

proof fn nearest_heading(entries: [Entry], heading: Int, at: Int) {
  require 0 <= heading < at <= entries.size, entries[heading].kind == :heading
  require every i in heading + 1..at { entries[i].kind != :heading }
  claim heading_over(entries, at) == entries[heading]

  if at > heading + 1 { nearest_heading(entries, heading, at - 1) }
}

proof fn on_sale_is_placed(written: [Entry], sold_out: [SoldOut]) {
  require written.all(entry => not entry.is_sold_out())
  claim are_placed(written, written, sold_out)
}

proof fn placed_among_more(
  entries: [Entry],
  written: [Entry],
  some_of: [SoldOut],
  sold_out: [SoldOut],
) {
  require are_placed(entries, written, some_of), some_of.all(each => sold_out.has(each))
  claim are_placed(entries, written, sold_out)
}

// An entry keeps its heading when another is put above it, unless that comes between them.
proof fn heading_below_insertion(entries: [Entry], place: Int, entry: Entry, at: Int) {
  require 0 <= place <= at <= entries.size
  require entry.kind != :heading or any above in place..at { entries[above].kind == :heading }
  claim heading_over(inserted(entries, place, entry), at + 1) == heading_over(entries, at)

  if at == place {} else if entries[at - 1].kind != :heading {
    heading_below_insertion(entries, place, entry, at - 1)
  }
}

proof fn insertion_keeps_placed(
  entries: [Entry],
  place: Size,
  entry: Entry,
  written: [Entry],
  sold_out: [SoldOut],
) {
  require place <= entries.size, are_placed(entries, written, sold_out)
  require entry.kind != :heading or is_below_dishes(entries, place)
  require entry.kind != :dish or is_placed(entry, heading_over(entries, place), written, sold_out)
  claim are_placed(inserted(entries, place, entry), written, sold_out)

  after = inserted(entries, place, entry)

  prove every at in place + 1..after.size {
    if after[at].kind == :dish { heading_over(after, at) == heading_over(entries, at - 1) }
  } by {
    heading_below_insertion(entries, place, entry, at - 1)
  }
}

// What holds once the sections in `sold_out[..done]` are among the entries, and end at `place`.
spec fn has_added(
  entries: [Entry],
  place: Size,
  written: [Entry],
  sold_out: [SoldOut],
  done: Int,
) -> Bool {
  if not 0 <= done <= sold_out.size { return false }
  last = sold_out[..done].last()
  are_placed(entries, written, sold_out)
    and (every at, entry in entries {
      if entry.kind == :heading and entry.is_sold_out() {
        (at + 1 == place and last?.entry.kind == :heading)
          or (at + 1 < entries.size
            and entries[at + 1].kind == :dish
            and entries[at + 1].is_sold_out())
      }
    })
    and if last?.gone_section is some(from) {
      place <= entries.size
        and sold_out.any(
          above => above.from == from and heading_over(entries, place) == above.entry
        )
    }
}

proof fn insertion_keeps_added(
  entries: [Entry],
  last_place: Size,
  place: Size,
  written: [Entry],
  sold_out: [SoldOut],
  done: Size,
) {
  require done < sold_out.size, are_grouped(sold_out), place <= entries.size
  require sold_out[done].gone_section is not none, sold_out[done].entry.is_sold_out()
  require has_added(entries, last_place, written, sold_out, done)
  require if sold_out[done].entry.kind == :heading {
    is_below_dishes(entries, place)
  } else {
    place == last_place
  }

  claim has_added(
    inserted(entries, place, sold_out[done].entry),
    place + 1,
    written,
    sold_out,
    done + 1,
  )

  entry = sold_out[done].entry
  insertion_keeps_placed(entries, place, entry, written, sold_out)
}

// `written` is the column's entries on sale, which say the lines from `start` on.
proof fn Revision.placed_is_under_own_heading(
  self,
  changed: [Entry],
  written: [Entry],
  sold_out: [SoldOut],
  column: Column,
  start: Size,
) {
  spec end = start + written.size

  require are_placed(changed, written, sold_out), are_origins(@origins, @entries, @lines)
  require end <= @lines.size, every to, entry in written { says(entry, @lines[start + to]) }
  require every to, line in @lines {
    if line.kind == :heading and column_of_line(@lines, to) == column { start <= to < end }
  }

  require every each in sold_out {
    each.from < @entries.size
      and is_crossed_out(each.entry, @entries[each.from], @version)
      and @home_of(each.from) == column
      and (each.entry.kind == :heading
        or (each.gone_section == @gone_heading(each.from)
          and is_in_section(
            @entries,
            @lines[start..end],
            @origins[start..end],
            each.from,
            each.lines_above,
          )))
  }

  claim @are_under_own_headings(changed, column)

  prove every each in sold_out {
    every to, origin in @origins {
      if each.entry.kind == :dish
          and origin is some(had)
          and last_heading(@entries[..each.from]) == had {
        start <= to < end and heading_over(written, each.lines_above) == written[to - start]
      }
    }
  } by {
    if each.entry.kind == :dish
        and origin is some(had)
        and last_heading(@entries[..each.from]) == had {
      nearest_heading(written, to - start, each.lines_above)
    }
  }
}

proof fn heights_add_up(arranged: [Entry], written: [Entry], sold_out: [SoldOut]) {
  require is_permutation(arranged, written + sold_out.map(each => each.entry))
  claim height_of(arranged) == height_of(written) + rows_taken(sold_out)
}

proof fn Revision.wiped_only_for_room(
  self,
  shown: [Entry],
  kept: [SoldOut],
  all: [SoldOut],
  free_rows: Size,
  column: Column,
) {
  require height_of(shown) == @space.rows - free_rows + rows_taken(kept)
  require every each in kept { all.has(each) and shown.has(each.entry) }
  require every entry in shown {
    not entry.is_sold_out() or kept.any(each => each.entry == entry)
  }

  require every each in all {
    each.from < @entries.size
      and not @origins.has(each.from)
      and @home_of(each.from) == column
      and is_crossed_out(each.entry, @entries[each.from], @version)
      and (each.entry.kind == :heading or each.gone_section == @gone_heading(each.from))
  }

  require every from in 0..@entries.size {
    if @is_dropped(from) and @home_of(from) == column { all.any(dish => dish.from == from) }
  }

  require kept == all or any last in all { was_in_the_way(last, kept, all, free_rows) }
  require every wiped in all {
    if wiped.entry.kind == :dish and not kept.has(wiped) {
      every each in kept { wiping_order(wiped) <= wiping_order(each) }
    }
  }

  claim @wipes_only_for_room(shown, column)

  // Each dish that stays is later in the order of wiping than any that went.
  prove every wiped in all {
    if wiped.entry.kind == :dish and kept.all(each => each.from != wiped.from) {
      every each in kept {
        each.entry.kind != :dish
          or (sold_out_since(@entries[wiped.from], @version), -wiped.from)
            < (sold_out_since(@entries[each.from], @version), -each.from)
      }
    }
  }

  prove every wiped in all {
    if wiped.entry.kind == :dish and kept.all(each => each.from != wiped.from) {
      @is_outlasted(shown, wiped.from)
    }
  }

  prove every last in all {
    if was_in_the_way(last, kept, all, free_rows) {
      @is_dropped(last.from)
        and @is_outlasted(shown, last.from)
        and height_of(shown) + @rows_needed(last.from) > @space.rows
    }
  }
}

proof fn Revision.columns_share_no_word(
  self,
  left: [Entry],
  right: [Entry],
  divider: Size,
  written: [Entry],
) {
  require @is_written_as(written), divider < written.size
  require has_distinct_words(left), has_distinct_words(right)
  require every entry in left { written[..divider].has(entry) or @is_left_over(entry, :left) }

  require every entry in right {
    written[divider + 1..].has(entry) or @is_left_over(entry, :right)
  }

  claim has_distinct_words(left + [written[divider]] + right)

  prove every entry in left { share_no_word(entry, written[divider]) }
  prove every entry in left {
    every other in right { share_no_word(entry, other) }
  }
}

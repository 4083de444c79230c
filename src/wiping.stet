// Chooses which sold-out dishes a full column wipes.
part of board

// Whether each sold-out dish in a column sold out after the one at `from`, or with it and above it.
spec fn Revision.is_outlasted(self, shown: [Entry], from: Int) -> Bool {
  0 <= from < @entries.size and every entry in shown {
    if entry.is_sold_out() and entry.kind == :dish {
      any at, other in @entries {
        is_crossed_out(entry, other, @version)
          and (sold_out_since(@entries[from], @version), -from)
            < (sold_out_since(other, @version), -at)
      }
    }
  }
}

// The rows that the dish at `from` needs to stay, with its heading's if that has gone.
spec fn Revision.rows_needed(self, from: Int) -> Int {
  dish = @entries.get(from) else return 0
  heading = @gone_heading(from) else return dish.breaks.size + 1
  dish.breaks.size + 1 + @entries[heading].breaks.size + 1
}

// Each of the column's sold-out dishes is shown, unless the column is full, and it was ahead of all
// that are in the order of wiping. The column is full if one that was wiped wouldn't fit in the
// free rows, with a row for its heading if that has gone.
spec fn Revision.wipes_only_for_room(self, shown: [Entry], column: Column) -> Bool {
  opaque
  is_full = any from in 0..@entries.size {
    @is_dropped(from)
      and @home_of(from) == column
      and @is_outlasted(shown, from)
      and height_of(shown) + @rows_needed(from) > @space.rows
  }

  every from, dish in @entries {
    if @is_dropped(from) and @home_of(from) == column {
      shown.any(entry => is_crossed_out(entry, dish, @version))
        or (is_full and @is_outlasted(shown, from))
    }
  }
}

// The dishes that have been crossed out longest go first, from the bottom up. A heading is never
// chosen, since it has a dish.
fn wiping_order(each: SoldOut) -> (Bool, Int, Int) {
  since = each.entry.sold_out_in else panic("the entry is crossed out")
  (each.entry.kind == :heading, since, -each.from)
}

spec fn rows_taken(sold_out: [SoldOut]) -> Int { sold_out.sum(each => each.entry.breaks.size + 1) }

// Whether `wiped` is a dish that isn't kept, and wouldn't fit beside those that are, or not with
// its heading.
spec fn was_in_the_way(wiped: SoldOut, kept: [SoldOut], all: [SoldOut], free_rows: Size) -> Bool {
  left_over = free_rows - rows_taken(kept) - (wiped.entry.breaks.size + 1)
  wiped.entry.kind == :dish
    and kept.all(each => each.from != wiped.from)
    and (left_over < 0
      or all.any(
        heading => wiped.gone_section == heading.from and left_over < heading.entry.breaks.size + 1
      ))
}

// Wipes the dish at `at`, and its heading if that has gone and has no other dish.
fn wipe_dish(edit sold_out: List<SoldOut>, at: Size) {
  proved require are_grouped(sold_out) and at < sold_out.size and sold_out[at].entry.kind == :dish
  spec before = old sold_out
  claim are_grouped(sold_out)
  claim every each in sold_out { before.has(each) and each.from != before[at].from }
  claim every i, each in before { i == at or each.entry.kind == :heading or sold_out.has(each) }

  spec without_dish = rows_taken(before) - (before[at].entry.breaks.size + 1)
  claim rows_taken(sold_out) == without_dish or any heading in before {
    before[at].gone_section == heading.from
      and rows_taken(sold_out) == without_dish - (heading.entry.breaks.size + 1)
  }

  section = sold_out.remove(at).gone_section else return
  if sold_out[at - 1].entry.kind == :heading and sold_out.get(at)?.gone_section != section {
    _ = sold_out.remove(at - 1)
  }
}

// Wipes whole dishes until the rest fit.
fn make_room(edit sold_out: List<SoldOut>, free_rows: Size) {
  proved require are_grouped(sold_out)
  claim are_grouped(sold_out)
  claim every each in sold_out { (old sold_out).has(each) }
  claim rows_taken(sold_out) <= free_rows
  claim sold_out == old sold_out
    or any last in old sold_out { was_in_the_way(last, sold_out, old sold_out, free_rows) }

  claim every wiped in old sold_out {
    if wiped.entry.kind == :dish and not sold_out.has(wiped) {
      every kept in sold_out { wiping_order(wiped) <= wiping_order(kept) }
    }
  }

  while sold_out.sum(each => each.entry.height()) > free_rows {
    at = sold_out.find_min_by(each => wiping_order(each)) else panic("there's a dish left")
    spec wiped = sold_out[at]
    prove wiped.entry.kind == :dish
    wipe_dish(edit sold_out, at)

    // The loop only ends once it has wiped a dish that didn't fit.
    prove was_in_the_way(wiped, sold_out, old sold_out, free_rows)
  }
}

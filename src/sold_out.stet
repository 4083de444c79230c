// Finds the dishes that a version leaves out, and the headings that stay for them.
part of board

// A sold-out dish, or a heading that has gone and stays for such a dish.
data SoldOut {
  entry: Entry,
  from: Size,              // its old position
  lines_above: Size,       // how many of its column's new lines are above where it stood
  gone_section: Section?,  // its old section, if no line has taken over that one's heading
}

// No entry is there twice, and each heading is followed by its dishes, of which it has at least
// one.
spec fn are_grouped(sold_out: [SoldOut]) -> Bool {
  sold_out.all_distinct(each => each.from) and every at, each in sold_out {
    if each.entry.kind == :heading {
      each.gone_section == each.from
        and at + 1 < sold_out.size
        and sold_out[at + 1].entry.kind == :dish
        and sold_out[at + 1].gone_section == each.gone_section
    } else {
      each.entry.kind == :dish
        and (each.gone_section is none
          or (at > 0 and sold_out[at - 1].gone_section == each.gone_section))
    }
  }
}

fn crossed_out(entry: Entry, version: Int) -> Entry {
  Entry { ..entry, sold_out_in: entry.sold_out_in else version }
}

// The column's dishes that none of the lines is, including those that sold out earlier, in their
// old order. A heading that has gone comes before its first.
fn Revision.sold_out_entries(self, column: Column) -> List<SoldOut> {
  proved require are_origins(@origins, @entries, @lines)
  claim every each in result {
    each.entry.kind == :heading
      or is_in_section(
        @entries,
        columns.of_lines(@lines).column(@lines, column),
        columns.of_lines(@lines).column(@origins, column),
        each.from,
        each.lines_above,
      )
  }

  claim every each in result {
    each.from < @entries.size
      and not @origins.has(each.from)
      and @home_of(each.from) == column
      and is_crossed_out(each.entry, @entries[each.from], @version)
      and (each.entry.kind == :heading or each.gone_section == @gone_heading(each.from))
  }

  claim every from in 0..@entries.size {
    if @is_dropped(from) and @home_of(from) == column { result.any(dish => dish.from == from) }
  }

  claim are_grouped(result)

  split = columns.of_lines(@lines)
  (own_lines, own_origins) = (split.column(@lines, column), split.column(@origins, column))
  dish_places = places_of_dishes(@entries, own_lines, own_origins)
  section_places = places_of_sections(@entries, own_lines, own_origins, column)
  homes = @homes()
  destinations = destinations_of(@entries, @origins)
  old_sections = sections.of_entries(@entries)
  var sold_out = List<SoldOut>()
  for from, entry in @entries {
    invariant are_grouped(sold_out) and sold_out.all(each => each.from < from)
    invariant if @gone_heading(from) is some(at) and sold_out.last()?.gone_section != at {
      sold_out.all(each => each.from < at)
    }

    if entry.kind != :dish or homes[from] != column or destinations[from] is not none { continue }
    gone_section: Section? = if old_sections[from] is some(at) and destinations[at] is none {
      at
    } else {
      none
    }

    if gone_section is some(at) and sold_out.last()?.gone_section != at {
      heading = crossed_out(@entries[at], @version)
      sold_out.push(SoldOut {
        entry: heading,
        from: at,
        lines_above: section_places[at],
        gone_section,
      })
    }

    dish = crossed_out(entry, @version)
    sold_out.push(SoldOut { entry: dish, from, lines_above: dish_places[from], gone_section })
  }

  sold_out
}

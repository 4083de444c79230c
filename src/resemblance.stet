// What makes a line of a new version the same dish as a row, as the claims about matching put it.
import ./menu { Kind, Line }
import ./row { Row, name_keys }
import ./sections { heading_above, with_new_headings }

// A dish needs more than half of the longer name's words to be in both. A heading needs just one.
spec fn share_enough(kind: Kind, had: [Text], has: [Text]) -> Bool {
  needed = if kind == :heading { 1 } else { max(had.size, has.size) / 2 + 1 }
  had.count(key => has.has(key)) >= needed and has.count(key => had.has(key)) >= needed
}

// Whether a row that said `said` could be `line` now. A sold-out one only comes back under its
// name.
pub spec fn may_become(said: Line, is_sold_out: Bool, line: Line) -> Bool {
  had = name_keys(said)
  has = name_keys(line)
  said.kind == line.kind and (had == has or (not is_sold_out and share_enough(line.kind, had, has)))
}

pub spec fn is_alike(rows: [Row], lines: [Line], from: Int, to: Int) -> Bool {
  0 <= from < rows.size
    and 0 <= to < lines.size
    and may_become(rows[from].line(), rows[from].is_sold_out(), lines[to])
}

// The order in which a row and a line are taken to be the same dish, from 9 for an unchanged one
// down to 1 for a reworded one. 0 is never.
pub spec fn rank(said: Line, is_sold_out: Bool, line: Line, is_same_heading: Bool) -> Int {
  if not may_become(said, is_sold_out, line) { return 0 }
  if said.name == line.name and is_same_heading {
    if not is_sold_out {
      return if said == line { 9 } else { 8 }
    }

    return if said == line { 7 } else { 6 }
  }

  if said == line {
    return if is_sold_out { 4 } else { 5 }
  }

  if said.name == line.name and not is_sold_out { return 3 }
  if name_keys(said) == name_keys(line) { 2 } else { 1 }
}

pub spec fn has_same_heading(rows: [Row], lines: [Line], from: Int, to: Int) -> Bool {
  heading_above(with_new_headings(rows, lines), from) == heading_above(lines, to)
}

pub spec fn closeness(rows: [Row], lines: [Line], from: Int, to: Int) -> Int {
  opaque

  claim result <= 9

  if not (0 <= from < rows.size and 0 <= to < lines.size) { return 0 }
  row = rows[from]
  rank(row.line(), row.is_sold_out(), lines[to], has_same_heading(rows, lines, from, to))
}

spec fn sells(row: Row, name: [Text]) -> Bool {
  row.kind == :dish and not row.is_sold_out() and row.line().name == name
}

spec fn lists(line: Line, name: [Text]) -> Bool { line.kind == :dish and line.name == name }

// No other dish on sale has this name, before or after, and no sold-out one has it along with the
// line's price or its heading.
spec fn is_alone_on_menu(rows: [Row], lines: [Line], from: Int, to: Int, line: Line) -> Bool {
  (every at, row in rows {
    if at != from and lists(row.line(), line.name) {
      row.is_sold_out() and row.line() != line and not has_same_heading(rows, lines, at, to)
    }
  }) and (every at, other in lines { at == to or not lists(other, line.name) })
}

// The dish keeps its heading, and has no namesake on sale under it, before or after.
spec fn is_alone_under_heading(rows: [Row], lines: [Line], from: Int, to: Int, line: Line) -> Bool {
  has_same_heading(rows, lines, from, to)
    and (every at, row in rows {
      at == from or not (sells(row, line.name) and has_same_heading(rows, lines, at, to))
    })
    and (every at, other in lines {
      at == to or not (lists(other, line.name) and has_same_heading(rows, lines, from, at))
    })
}

// Whether the line at `to` is plainly the dish at `from`, with nothing but its prices changed.
pub spec fn is_repriced(rows: [Row], lines: [Line], from: Int, to: Int) -> Bool {
  dish = rows.get(from) else return false
  line = lines.get(to) else return false
  line.kind == :dish
    and sells(dish, line.name)
    and (is_alone_on_menu(rows, lines, from, to, line)
      or is_alone_under_heading(rows, lines, from, to, line))
}

pub proof fn repriced_is_closest(rows: [Row], lines: [Line], from: Int, to: Int) {
  require is_repriced(rows, lines, from, to)

  spec best = closeness(rows, lines, from, to)
  claim best > 0
  claim every at in 0..rows.size { at == from or closeness(rows, lines, at, to) < best }
  claim every at in 0..lines.size { at == to or closeness(rows, lines, from, at) < best }
}

// Whether the row at `from` or the line at `to` is matched with a namesake under its own heading:
// a dish of the same name that has another price, or had sold out.
spec fn goes_to_namesake(rows: [Row], lines: [Line], origins: [Size?], from: Int, to: Int) -> Bool {
  any at, line in lines {
    origins.get(at) is some(some(used))
      and (used == from or at == to)
      and rows.get(used) is some(row)
      and has_same_heading(rows, lines, used, at)
      and row.line().name == line.name
      and (row.line().price != line.price or row.is_sold_out())
  }
}

// Whether the line at `to` is word for word the row at `from`, and if it has changed heading, the
// own-heading rule has given neither of them to a namesake.
pub spec fn is_same_dish(rows: [Row], lines: [Line], origins: [Size?], from: Int, to: Int) -> Bool {
  dish = rows.get(from) else return false
  line = lines.get(to) else return false
  not dish.is_sold_out()
    and dish.line() == line
    and (has_same_heading(rows, lines, from, to)
      or not goes_to_namesake(rows, lines, origins, from, to))
}

pub proof fn same_dish_is_closest(
  rows: [Row],
  lines: [Line],
  origins: [Size?],
  from: Int,
  to: Int,
) {
  require is_same_dish(rows, lines, origins, from, to)

  spec least = closeness(rows, lines, from, to)
  claim least > 0
  claim every at, origin in origins {
    if origin is some(used)
        and (used == from or at == to)
        and closeness(rows, lines, used, at) >= least {
      lines[at] == lines[to] and not rows[used].is_sold_out() and rows[used].line() == lines[to]
    }
  }
}

// What makes a line of a new version the same dish as an entry, as the claims about matching put
// it.
import ./entry { Entry }
import ./menu { Kind, Line }
import ./sections { heading_above, with_new_headings }
import ./spelling { name_keys }

// A dish needs more than half of the longer name's words to be in both. A heading needs just one.
spec fn share_enough(kind: Kind, had: [Text], has: [Text]) -> Bool {
  needed = if kind == :heading { 1 } else { max(had.size, has.size) / 2 + 1 }
  had.count(key => has.has(key)) >= needed and has.count(key => had.has(key)) >= needed
}

// Whether an entry that said `said` could be `line` now. A sold-out one only comes back under its
// name.
pub spec fn may_become(said: Line, is_sold_out: Bool, line: Line) -> Bool {
  had = name_keys(said)
  has = name_keys(line)
  said.kind == line.kind and (had == has or (not is_sold_out and share_enough(line.kind, had, has)))
}

pub spec fn is_alike(entries: [Entry], lines: [Line], from: Int, to: Int) -> Bool {
  0 <= from < entries.size
    and 0 <= to < lines.size
    and may_become(entries[from].line(), entries[from].is_sold_out(), lines[to])
}

// The order in which an entry and a line are taken to be the same dish, from 9 for an unchanged one
// down to 1 for a reworded one. 0 is never.
pub spec fn rank(said: Line, is_sold_out: Bool, line: Line, is_same_heading: Bool) -> Int {
  if not may_become(said, is_sold_out, line) { return 0 }
  if said.name == line.name and is_same_heading {
    if not is_sold_out {
      return if said == line { 9 } else { 8 }
    }

    return if said == line { 7 } else { 6 }
  }

  if said == line {
    return if is_sold_out { 4 } else { 5 }
  }

  if said.name == line.name and not is_sold_out { return 3 }
  if name_keys(said) == name_keys(line) { 2 } else { 1 }
}

pub spec fn has_same_heading(entries: [Entry], lines: [Line], from: Int, to: Int) -> Bool {
  heading_above(with_new_headings(entries, lines), from) == heading_above(lines, to)
}

pub spec fn closeness(entries: [Entry], lines: [Line], from: Int, to: Int) -> Int {
  opaque

  claim result <= 9

  if not (0 <= from < entries.size and 0 <= to < lines.size) { return 0 }
  entry = entries[from]
  rank(entry.line(), entry.is_sold_out(), lines[to], has_same_heading(entries, lines, from, to))
}

spec fn sells(entry: Entry, name: [Text]) -> Bool {
  entry.kind == :dish and not entry.is_sold_out() and entry.line().name == name
}

spec fn lists(line: Line, name: [Text]) -> Bool { line.kind == :dish and line.name == name }

// No other dish on sale has this name, before or after, and no sold-out one has it along with the
// line's price or its heading.
spec fn is_alone_on_menu(entries: [Entry], lines: [Line], from: Int, to: Int, line: Line) -> Bool {
  (every at, entry in entries {
    if at != from and lists(entry.line(), line.name) {
      entry.is_sold_out() and entry.line() != line and not has_same_heading(entries, lines, at, to)
    }
  }) and (every at, other in lines { at == to or not lists(other, line.name) })
}

// The dish keeps its heading, and has no namesake on sale under it, before or after.
spec fn is_alone_under_heading(
  entries: [Entry],
  lines: [Line],
  from: Int,
  to: Int,
  line: Line,
) -> Bool {
  has_same_heading(entries, lines, from, to)
    and (every at, entry in entries {
      at == from or not (sells(entry, line.name) and has_same_heading(entries, lines, at, to))
    })
    and (every at, other in lines {
      at == to or not (lists(other, line.name) and has_same_heading(entries, lines, from, at))
    })
}

// Whether the line at `to` is plainly the dish at `from`, with nothing but its prices changed.
pub spec fn is_repriced(entries: [Entry], lines: [Line], from: Int, to: Int) -> Bool {
  dish = entries.get(from) else return false
  line = lines.get(to) else return false
  line.kind == :dish
    and sells(dish, line.name)
    and (is_alone_on_menu(entries, lines, from, to, line)
      or is_alone_under_heading(entries, lines, from, to, line))
}

pub proof fn repriced_is_closest(entries: [Entry], lines: [Line], from: Int, to: Int) {
  require is_repriced(entries, lines, from, to)

  spec best = closeness(entries, lines, from, to)
  claim best > 0
  claim every at in 0..entries.size { at == from or closeness(entries, lines, at, to) < best }
  claim every at in 0..lines.size { at == to or closeness(entries, lines, from, at) < best }
}

// Whether the entry at `from` or the line at `to` is matched with a namesake under its own heading:
// a dish of the same name that has another price, or had sold out.
spec fn goes_to_namesake(
  entries: [Entry],
  lines: [Line],
  origins: [Size?],
  from: Int,
  to: Int,
) -> Bool {
  any at, line in lines {
    origins.get(at) is some(some(used))
      and (used == from or at == to)
      and entries.get(used) is some(entry)
      and has_same_heading(entries, lines, used, at)
      and entry.line().name == line.name
      and (entry.line().price != line.price or entry.is_sold_out())
  }
}

// Whether the line at `to` is word for word the entry at `from`, and if it has changed heading, the
// own-heading rule has given neither of them to a namesake.
pub spec fn is_same_dish(
  entries: [Entry],
  lines: [Line],
  origins: [Size?],
  from: Int,
  to: Int,
) -> Bool {
  dish = entries.get(from) else return false
  line = lines.get(to) else return false
  not dish.is_sold_out()
    and dish.line() == line
    and (has_same_heading(entries, lines, from, to)
      or not goes_to_namesake(entries, lines, origins, from, to))
}

pub proof fn same_dish_is_closest(
  entries: [Entry],
  lines: [Line],
  origins: [Size?],
  from: Int,
  to: Int,
) {
  require is_same_dish(entries, lines, origins, from, to)

  spec least = closeness(entries, lines, from, to)
  claim least > 0
  claim every at, origin in origins {
    if origin is some(used)
        and (used == from or at == to)
        and closeness(entries, lines, used, at) >= least {
      lines[at] == lines[to]
        and not entries[used].is_sold_out()
        and entries[used].line() == lines[to]
    }
  }
}

// Says which section each line is in, and follows a heading that's reworded in the next version.
import ./entry { Entry }
import ./menu { Kind, Line }
import ./spelling { name_keys }

// A section is a heading and the lines below it, up to the next heading or the end of the column.
// It's always known by the position of its heading.
pub type Section = Size

// The section that each item is in, if it's in one.
fn sections_of<T>(items: [T], kind_of: fn(T) -> Kind) -> List<Section?> {
  claim result.size == items.size
  claim every at, section in result {
    last = items[..at + 1].find_last_where(item => kind_of(item) is :heading | :divider)
    if last is some(start) and kind_of(items[start]) == :heading {
      section == start
    } else {
      section is none
    }
  }

  var sections = List<Section?>(), latest: Section? = none
  for at, item in items {
    if kind_of(item) == :heading { latest = at }
    if kind_of(item) == :divider { latest = none }
    sections.push(latest)
  }

  sections
}

pub fn of_lines(lines: [Line]) -> List<Section?> { sections_of(lines, line => line.kind) }

pub fn of_entries(entries: [Entry]) -> List<Section?> { sections_of(entries, entry => entry.kind) }

spec fn last_heading(lines: [Line]) -> Line? {
  last = try lines.last_where(line => line.kind is :heading | :divider)
  if last.kind == :heading { last } else { none }
}

// The heading that a dish is under in its column. Other lines are the same wherever they are, so
// they have none.
pub spec fn heading_above(lines: [Line], at: Int) -> Line? {
  if lines.get(at)?.kind != :dish { return none }
  last_heading(lines[..at])
}

pub fn headings_of(lines: [Line]) -> List<Line?> {
  claim result.size == lines.size
  claim every at, heading in result { heading == heading_above(lines, at) }

  var headings = List<Line?>()
  for at, section in of_lines(lines) {
    headings.push(
      if lines[at].kind == :dish and section is some(start) { lines[start] } else { none }
    )
  }

  headings
}

// For each line, the names of the dishes that it's the heading of.
pub type DishNames = List<Set<List<Text>>>

pub fn dish_names(lines: [Line]) -> DishNames {
  var names = List.filled(lines.size, Set<List<Text>>())
  for at, section in of_lines(lines) {
    if lines[at].kind == :dish and section is some(heading) {
      _ = names[heading].add(name_keys(lines[at]))
    }
  }

  names
}

// Which old section is which new one. Each entry and line of a section that's in both versions has
// the old one. A blank line has none, since it's the same wherever it is.
pub data Pairing { of_entries: List<Section?>, of_lines: List<Section?> }

fn of_nonblank_lines(lines: [Line]) -> List<Section?> {
  sections = of_lines(lines)
  List.filled_by(lines.size, at => if lines[at].kind == :blank { none } else { sections[at] })
}

// `said` is what the entries say, and `origins` has the entry of each heading, if it has one.
pub fn Pairing.new(said: [Line], lines: [Line], origins: [Size?]) -> Pairing {
  paired: List<Section?> = of_nonblank_lines(lines).map(section => origins[try section])
  kept = Set.of(paired)
  Pairing {
    of_entries: of_nonblank_lines(said)
      .map(section => if kept.has(section) { section } else { none }),
    of_lines: paired,
  }
}

// The one that shares more words with `heading` than any other does.
fn closest(heading: Line, others: [Line]) -> Line? {
  claim if result is some(chosen) { others.has(chosen) }

  keys = name_keys(heading)
  shared = others.map(other => {
    other_keys = name_keys(other)
    keys.count(key => other_keys.has(key))
  })

  best = try shared.find_max_by(count => count)
  for at, other in others {
    if other != others[best] and shared[at] == shared[best] { return none }
  }

  if shared[best] > 0 { others[best] } else { none }
}

fn headings_not_in(others: [Line], lines: [Line]) -> List<Line> {
  lines.filter(line => line.kind == :heading and not others.has(line))
}

// What the entries say, with each heading as `lines` words it. One that has gone becomes a new one
// if each is the other's closest. One that's crossed out can only be spelled differently.
pub fn with_new_headings(entries: [Entry], lines: [Line]) -> List<Line> {
  claim result.size == entries.size

  // A heading that's in both versions is never taken for another.
  claim every at, entry in entries {
    result[at] == entry.line()
      or (entry.kind == :heading
        and result[at].kind == :heading
        and not lines.has(entry.line())
        and not entries.any(other => other.line() == result[at]))
  }

  said = entries.map(entry => entry.line())
  added = headings_not_in(said, lines)
  new_names = Set.of(added.map(line => name_keys(line)))
  may_change = entries.filter(entry => {
    entry.kind == :heading and (not entry.is_sold_out() or new_names.has(name_keys(entry.line())))
  })

  gone = headings_not_in(lines, may_change.map(entry => entry.line()))
  said.map(line => {
    if gone.has(line) and closest(line, added) is some(new) and closest(new, gone) == line {
      new
    } else {
      line
    }
  })
}

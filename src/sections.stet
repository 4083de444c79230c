// Says which heading a dish is under, and follows a heading that's reworded in the next version.
import ./menu { Line }
import ./entry { Entry, name_keys }

spec fn last_heading(lines: [Line]) -> Line? {
  last = try lines.last_where(line => line.kind is :heading | :divider)
  if last.kind == :heading { last } else { none }
}

// The heading that a dish is under in its column. Other lines are the same wherever they are, so
// they have none.
pub spec fn heading_above(lines: [Line], at: Int) -> Line? {
  if lines.get(at)?.kind != :dish { return none }
  last_heading(lines[..at])
}

pub fn headings_of(lines: [Line]) -> List<Line?> {
  claim result.size == lines.size
  claim every at, heading in result { heading == heading_above(lines, at) }

  var headings = List<Line?>(), latest: Line? = none
  for at, line in lines {
    invariant latest == last_heading(lines[..at])

    headings.push(if line.kind == :dish { latest } else { none })
    if line.kind == :heading { latest = line }
    if line.kind == :divider { latest = none }
  }

  headings
}

// For each heading and each dish that's under one, the position of that heading.
fn section_starts(lines: [Line]) -> List<Size?> {
  var starts = List<Size?>(), latest: Size? = none
  for at, line in lines {
    if line.kind == :heading { latest = at }
    if line.kind == :divider { latest = none }
    starts.push(if line.kind == :blank { none } else { latest })
  }

  starts
}

// For each line, the names of the dishes that it's the heading of.
pub type DishNames = List<Set<List<Text>>>

pub fn dish_names(lines: [Line]) -> DishNames {
  var names = List.filled(lines.size, Set<List<Text>>())
  for at, start in section_starts(lines) {
    if lines[at].kind == :dish and start is some(heading) {
      _ = names[heading].add(name_keys(lines[at]))
    }
  }

  names
}

// Which old section is which new one. Each entry and line of a section that's known to be in both
// versions has the old position of its heading.
pub data Pairing { of_entries: List<Size?>, of_lines: List<Size?> }

// `said` is what the entries say, and `origins` has the entry of each heading, if it has one.
pub fn Pairing.new(said: [Line], lines: [Line], origins: [Size?]) -> Pairing {
  of_lines: List<Size?> = section_starts(lines).map(start => origins[try start])
  kept = Set.of(of_lines)
  starts = section_starts(said)
  Pairing { of_entries: starts.map(start => if kept.has(start) { start } else { none }), of_lines }
}

// The one that shares more words with `heading` than any other does.
fn closest(heading: Line, others: [Line]) -> Line? {
  claim if result is some(chosen) { others.has(chosen) }

  keys = name_keys(heading)
  shared = others.map(other => {
    other_keys = name_keys(other)
    keys.count(key => other_keys.has(key))
  })

  best = try shared.find_max_by(count => count)
  for at, other in others {
    if other != others[best] and shared[at] == shared[best] { return none }
  }

  if shared[best] > 0 { others[best] } else { none }
}

fn headings_not_in(others: [Line], lines: [Line]) -> List<Line> {
  lines.filter(line => line.kind == :heading and not others.has(line))
}

// What the entries say, with each heading as `lines` words it. One that has gone becomes a new one
// if each is the other's closest. One that's crossed out can only be spelled differently.
pub fn with_new_headings(entries: [Entry], lines: [Line]) -> List<Line> {
  claim result.size == entries.size

  // A heading that's in both versions is never taken for another.
  claim every at, entry in entries {
    result[at] == entry.line()
      or (entry.kind == :heading
        and result[at].kind == :heading
        and not lines.has(entry.line())
        and not entries.any(other => other.line() == result[at]))
  }

  said = entries.map(entry => entry.line())
  added = headings_not_in(said, lines)
  new_names = Set.of(added.map(line => name_keys(line)))
  may_change = entries.filter(entry => {
    entry.kind == :heading and (not entry.is_sold_out() or new_names.has(name_keys(entry.line())))
  })

  gone = headings_not_in(lines, may_change.map(entry => entry.line()))
  said.map(line => {
    if gone.has(line) and closest(line, added) is some(new) and closest(new, gone) == line {
      new
    } else {
      line
    }
  })
}

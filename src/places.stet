// Finds where each old entry stood, among the lines of the new version. Places are found for one
// column at a time, from that column's lines and origins, and all the old entries.
part of board

// For lining up the old entries with the new lines. A new heading stands in for one that's gone.
type Landmark = entry(Size) | replaced_heading | new_line

// The positions of the lines from `start` up to the next heading, as a start and an end.
fn section_from(lines: [Line], start: Size) -> (Size, Size) {
  claim result.0 == start and start <= result.1 <= lines.size
  claim every at in start..result.1 { lines[at].kind != :heading }
  claim result.1 == lines.size or lines[result.1].kind == :heading

  size = lines[start..].find_where(line => line.kind == :heading) else return (start, lines.size)
  (start, start + size)
}

// For each entry, the position of its line, if it has one.
fn destinations_of(entries: [Entry], origins: [Size?]) -> List<Size?> {
  claim result.size == entries.size
  claim every from, destination in result {
    if destination is some(to) {
      to < origins.size and origins[to] == from
    } else {
      not origins.has(from)
    }
  }

  var destinations = List<Size?>.filled(entries.size, none)
  for to, origin in origins {
    if origin is some(from) { destinations[from] = to }
  }

  destinations
}

// Each line is matched with an entry of its own kind, if any.
spec fn are_origins(origins: [Size?], entries: [Entry], lines: [Line]) -> Bool {
  origins.size == lines.size and uses_entries_once(origins) and every to, origin in origins {
    if origin is some(from) { from < entries.size and entries[from].kind == lines[to].kind }
  }
}

// If the heading above the entry at `from` is still there, an entry with `place` lines above it is
// under that heading.
spec fn is_in_section(
  entries: [Entry],
  lines: [Line],
  origins: [Size?],
  from: Int,
  place: Int,
) -> Bool {
  0 <= from <= entries.size and 0 <= place <= lines.size and every to, origin in origins {
    if origin is some(heading) and last_heading(entries[..from]) == heading {
      to < place and every at in to + 1..place { lines[at].kind != :heading }
    }
  }
}

// For each entry, the column that it's in if it stays as sold out.
fn homes_of(entries: [Entry], lines: [Line], origins: [Size?]) -> List<Column> {
  proved require uses_entries_once(origins)
  claim result.size == entries.size
  claim every from, home in result { home == home_of(entries, lines, origins, from) }

  destinations = destinations_of(entries, origins)
  before = columns.of_entries(entries)
  after = columns.of_lines(lines)
  var homes = List<Column>(), heading_line: Size? = none
  for from, entry in entries {
    invariant heading_line
      == if last_heading(entries[..from]) is some(at) { destinations[at] } else { none }

    if entry.kind == :heading { heading_line = destinations[from] }
    if entry.kind == :divider { heading_line = none }
    homes.push(if heading_line is some(to) { after.column_at(to) } else { before.column_at(from) })
  }

  homes
}

// The entries that keep their order, with their lines. Each old column is lined up by itself, so
// that entries that come from the other don't make the ones that stay seem to have moved.
fn lined_up(before: [Landmark], split: Split, after: [Landmark]) -> Map<Size, Size> {
  var in_order = Map<Size, Size>()
  for column in Column.all {
    (start, end) = split.span(column, before.size)
    for (at, to) in sequences.in_common(before[start..end], after) { in_order[start + at] = to }
  }

  in_order
}

// For each entry, how many of the new lines would be above it if it stayed among its neighbors. A
// sold-out dish never follows them out of its section, unless it has no heading.
fn places_among(entries: [Entry], lines: [Line], origins: [Size?]) -> List<Size> {
  proved require are_origins(origins, entries, lines)
  claim result.size == entries.size
  claim every from, place in result { is_in_section(entries, lines, origins, from, place) }

  destinations = destinations_of(entries, origins)
  after: List<Landmark> = List.filled_by(lines.size, to => {
    if origins[to] is some(from) { return :entry(from) }
    if lines[to].kind == :heading { :replaced_heading } else { :new_line }
  })

  before: List<Landmark> = List.filled_by(entries.size, from => {
    is_replaced = entries[from].kind == :heading and destinations[from] is none
    if is_replaced and not entries[from].is_sold_out() { :replaced_heading } else { :entry(from) }
  })

  in_order = lined_up(before, columns.of_entries(entries), after)

  anywhere = (0, lines.size)
  top = if lines.first()?.kind == :heading { anywhere } else { section_from(lines, 0) }
  var places = List<Size>(), place: Size = 0, section = top
  for from, entry in entries {
    invariant places.size == from and place <= lines.size and section.1 <= lines.size
    invariant if last_heading(entries[..from]) is some(heading)
        and destinations[heading] is some(to) {
      section.0 == to + 1
        and section.0 <= place <= section.1
        and (every at in section.0..section.1 { lines[at].kind != :heading })
        and (section.1 == lines.size or lines[section.1].kind == :heading)
    }

    places.push(place)
    if entry.kind == :divider { (place, section) = (0, top) }
    if entry.kind == :heading {
      section = if destinations[from] is some(to) { section_from(lines, to + 1) } else { anywhere }
    }

    if destinations[from] is some(to) and (entry.kind == :heading or to == place) {
      place = to + 1
    } else if in_order.get(from) is some(to) and section.0 <= to < section.1 {
      place = to + 1
    }
  }

  places
}

// The headings that don't move past others, as their old and new positions.
fn headings_in_order(lines: [Line], origins: [Size?]) -> List<(Size, Size)> {
  var kept = List<(Size, Size)>()
  for to, origin in origins {
    if origin is some(from) and lines[to].kind == :heading { kept.push((from, to)) }
  }

  sequences.in_common(kept.sorted(), kept).map(pair => kept[pair.1])
}

// For each entry, how many of the new lines would be above a section that stayed there. It only
// goes below a new heading to stay below a line whose own heading has gone. Lines that come from
// the other column count as new.
fn places_of_sections(
  entries: [Entry],
  lines: [Line],
  origins: [Size?],
  column: Column,
) -> List<Size> {
  split = columns.of_entries(entries)
  staying: Origins = origins.map(origin => {
    if origin is some(from) and split.column_at(from) == column { from } else { none }
  })

  destinations = destinations_of(entries, staying)
  in_order = headings_in_order(lines, staying)
  var places = List<Size>(), place: Size = 0, passed: Size = 0
  var is_replaced = lines.first()?.kind == :heading
  for from, entry in entries {
    places.push(place)
    if entry.kind == :divider { is_replaced = lines.first()?.kind == :heading }
    if entry.kind == :heading { is_replaced = destinations[from] is none }
    to = destinations[from] else continue
    next = in_order.get(passed) else (entries.size, lines.size)
    end = if is_replaced { next.1 } else { section_from(lines, place).1 }
    if next.0 == from { passed += 1 }
    if next.0 == from or place <= to < end { place = to + 1 }
  }

  places
}

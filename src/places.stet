// Finds where each old entry stood, among the lines of the new version. An entry's place is the
// number of those lines that are above it. Places are found for one column at a time, from that
// column's lines and origins, and all the old entries.
part of board

// The positions of some lines, from `start` up to `end`.
data Span { start: Size, end: Size }

fn Span.has(self, at: Size) -> Bool { @start <= at < @end }

fn until_next_heading(lines: [Line], start: Size) -> Span {
  claim result.start == start and start <= result.end <= lines.size
  claim every at in start..result.end { lines[at].kind != :heading }
  claim result.end == lines.size or lines[result.end].kind == :heading

  size = lines[start..].find_where(line => line.kind == :heading) else (lines.size - start)
  Span { start, end: start + size }
}

// For each entry, the position of its line, if it has one.
fn destinations_of(entries: [Entry], origins: [Size?]) -> List<Size?> {
  claim result.size == entries.size
  claim every from, destination in result {
    if destination is some(to) {
      to < origins.size and origins[to] == from
    } else {
      not origins.has(from)
    }
  }

  var destinations = List<Size?>.filled(entries.size, none)
  for to, origin in origins {
    if origin is some(from) { destinations[from] = to }
  }

  destinations
}

// If the heading above the entry at `from` is still there, an entry with `place` lines above it is
// under that heading.
spec fn is_in_section(
  entries: [Entry],
  lines: [Line],
  origins: [Size?],
  from: Int,
  place: Int,
) -> Bool {
  0 <= from <= entries.size and 0 <= place <= lines.size and every to, origin in origins {
    if origin is some(heading) and last_heading(entries[..from]) == heading {
      to < place and every at in to + 1..place { lines[at].kind != :heading }
    }
  }
}

// For each entry, the column that it's in if it stays as sold out.
fn Revision.homes(self) -> List<Column> {
  proved require uses_entries_once(@origins)
  claim result.size == @entries.size
  claim every from, home in result { home == @home_of(from) }

  destinations = destinations_of(@entries, @origins)
  before = columns.of_entries(@entries)
  after = columns.of_lines(@lines)
  var homes = List<Column>()
  for from, section in sections.of_entries(@entries) {
    homes.push(
      if section is some(heading) and destinations[heading] is some(to) {
        after.column_at(to)
      } else {
        before.column_at(from)
      }
    )
  }

  homes
}

// Whether the new lines have nothing that corresponds to an old section. For what had no heading,
// that's so if there's nothing above the first heading.
fn has_gone(section: Section?, destinations: [Size?], lines: [Line]) -> Bool {
  heading = section else return lines.first()?.kind == :heading
  destinations[heading] is none
}

// For lining up the old entries with the new lines. A new heading stands in for one that goes now.
type Landmark = entry(Size) | changed_heading | new_line

// The entries that keep their order, with their lines. Each old column is lined up by itself, so
// that entries that come from the other don't make the ones that stay seem to have moved.
fn lined_up(
  entries: [Entry],
  lines: [Line],
  origins: [Size?],
  destinations: [Size?],
) -> Map<Size, Size> {
  before: List<Landmark> = List.filled_by(entries.size, from => {
    goes_now = destinations[from] is none and not entries[from].is_sold_out()
    if entries[from].kind == :heading and goes_now { :changed_heading } else { :entry(from) }
  })

  after: List<Landmark> = List.filled_by(lines.size, to => {
    if origins[to] is some(from) { return :entry(from) }
    if lines[to].kind == :heading { :changed_heading } else { :new_line }
  })

  var in_order = Map<Size, Size>()
  for column in Column.all {
    (start, end) = columns.of_entries(entries).span(column, entries.size)
    for (at, to) in sequences.in_common(before[start..end], after) { in_order[start + at] = to }
  }

  in_order
}

// The lines among which a sold-out dish of this section may stand. It never follows its neighbors
// out of a section that's still there.
fn reach_of(section: Section?, destinations: [Size?], lines: [Line]) -> Span {
  if has_gone(section, destinations, lines) { return Span { start: 0, end: lines.size } }
  start = if section is some(heading) and destinations[heading] is some(to) { to + 1 } else { 0 }
  until_next_heading(lines, start)
}

// For each entry, its place if it stayed among its neighbors, as a sold-out dish does.
fn places_of_dishes(entries: [Entry], lines: [Line], origins: [Size?]) -> List<Size> {
  proved require are_origins(origins, entries, lines)
  claim result.size == entries.size
  claim every from, place in result { is_in_section(entries, lines, origins, from, place) }

  destinations = destinations_of(entries, origins)
  in_order = lined_up(entries, lines, origins, destinations)
  old_sections = sections.of_entries(entries)
  var places = List<Size>(), place: Size = 0, reach = reach_of(none, destinations, lines)
  for from, entry in entries {
    invariant places.size == from and place <= lines.size and reach.end <= lines.size
    invariant if last_heading(entries[..from]) is some(heading)
        and destinations[heading] is some(to) {
      reach.start == to + 1
        and reach.start <= place <= reach.end
        and (every at in reach.start..reach.end { lines[at].kind != :heading })
        and (reach.end == lines.size or lines[reach.end].kind == :heading)
    }

    places.push(place)
    if entry.kind == :divider { place = 0 }  // The old right column starts at the top again.
    if entry.kind is :heading | :divider {
      reach = reach_of(old_sections[from], destinations, lines)
    }

    if destinations[from] is some(to) and (entry.kind == :heading or to == place) {
      // Dishes follow their heading anywhere, and stay below a neighbor that's still in its place.
      place = to + 1
    } else if in_order.get(from) is some(to) and reach.has(to) {
      // They only follow any other neighbor if it has kept its order, and is within their reach.
      place = to + 1
    }
  }

  places
}

// The headings that don't move past others, as their old and new positions.
fn headings_in_order(lines: [Line], origins: [Size?]) -> List<(Size, Size)> {
  var kept = List<(Size, Size)>()
  for to, origin in origins {
    if origin is some(from) and lines[to].kind == :heading { kept.push((from, to)) }
  }

  sequences.in_common(kept.sorted(), kept).map(pair => kept[pair.1])
}

// For each entry, the place of a crossed-out section that starts there. That's below the lines that
// were above it and haven't moved away. Lines that come from the other column count as new.
fn places_of_sections(
  entries: [Entry],
  lines: [Line],
  origins: [Size?],
  column: Column,
) -> List<Size> {
  split = columns.of_entries(entries)
  staying: Origins = origins.map(origin => {
    if origin is some(from) and split.column_at(from) == column { from } else { none }
  })

  destinations = destinations_of(entries, staying)
  steady_headings = headings_in_order(lines, staying)
  var places = List<Size>(), place: Size = 0, headings_ahead = steady_headings[..]
  for from, section in sections.of_entries(entries) {
    places.push(place)
    to = destinations[from] else continue

    // A crossed-out section stays between the headings that keep their order.
    (next_from, next_to) = headings_ahead.first() else (entries.size, lines.size)
    if from == next_from {
      headings_ahead = headings_ahead[1..]
      place = to + 1
      continue
    }

    // A line that's now beyond a heading has moved away, unless its own section has gone. Then that
    // heading has only taken the old one's place.
    end = if has_gone(section, destinations, lines) {
      next_to
    } else {
      until_next_heading(lines, place).end
    }

    if place <= to < end { place = to + 1 }
  }

  places
}

// Decides which row of the board each line of a new version is.
import ./menu { Line }
import ./row { Row, word_key }
import ./sequences

// For each line, the position of its row, or none if the line is new.
pub type Origins = List<Size?>

// What a row says, if it isn't crossed out.
pub fn on_sale(row: Row) -> Line? {
  if row.is_sold_out() { none } else { row.line() }
}

// Whether the line at `to` is matched with a row that's on sale and says exactly the same.
pub spec fn is_unchanged(rows: [Row], lines: [Line], origins: [Size?], to: Int) -> Bool {
  0 <= to < lines.size
    and to < origins.size
    and origins[to] is some(from)
    and from < rows.size
    and on_sale(rows[from]) == lines[to]
}

pub spec fn uses_rows_once(origins: [Size?]) -> Bool {
  every j in 0..origins.size {
    every i in 0..j { origins[i] is none or origins[i] != origins[j] }
  }
}

// Comparing the lists as a whole tells identical lines apart by their neighbors.
fn match_in_order(rows: [Row], lines: [Line]) -> Origins {
  claim result.size == lines.size and uses_rows_once(result)
  claim every to in 0..lines.size { result[to] is none or is_unchanged(rows, lines, result, to) }

  var origins = List<Size?>.filled(lines.size, none)
  wanted: List<Line?> = lines.map(line => some(line))
  pairs = sequences.in_common(rows.map(row => on_sale(row)), wanted)
  for (from, to) in pairs {
    invariant every at, origin in origins {
      if origin is some(used) { pairs.has((used, at)) }
    }

    origins[to] = from
  }

  origins
}

fn match_moved(rows: [Row], lines: [Line], edit origins: Origins) {
  proved require origins.size == lines.size and uses_rows_once(origins)
  proved require every to in 0..lines.size {
    origins[to] is none or is_unchanged(rows, lines, origins, to)
  }

  claim origins.size == lines.size and uses_rows_once(origins)
  claim every to in 0..lines.size {
    origins[to] is none or is_unchanged(rows, lines, origins, to)
  }

  claim every to, line in lines {
    every from, row in rows {
      if origins[to] is none and on_sale(row) == line { origins.has(from) }
    }
  }

  offered = rows.map(row => on_sale(row))
  for to, line in lines {
    if origins[to] is not none { continue }
    for from, said in offered {
      if said == line and not origins.has(from) {
        origins[to] = from
        break
      }
    }
  }
}

// A line that has no identical row, or a row that has no identical line.
data Unmatched { position: Size, line: Line, heading: Line?, keys: List<Text>, is_sold_out: Bool }

fn Unmatched.new(lines: [Line], position: Size, is_sold_out: Bool) -> Unmatched {
  line = lines[position]
  Unmatched {
    position,
    line,
    heading: lines[..position].last_where(above => above.kind == :heading),
    keys: line.name.map(word => word_key(word)),
    is_sold_out,
  }
}

// How surely a line is a changed row, from 0 to 104, or none if it's a different one.
fn likeness(row: Unmatched, line: Unmatched) -> Int? {
  if row.line.kind != line.line.kind or line.line.kind == :blank { return none }
  if row.keys == line.keys {
    // A dish whose prices alone change comes first, or it would be crossed out for a lookalike.
    is_repriced = not row.is_sold_out and row.line.name == line.line.name
    if is_repriced and row.heading == line.heading { return 104 }
    if row.line == line.line { return 103 }
    return if is_repriced { 102 } else { 101 }
  }

  if row.is_sold_out { return none }

  shared = min(row.keys.count(key => line.keys.has(key)), line.keys.count(key => row.keys.has(key)))
  longest = max(row.keys.size, line.keys.size)

  // Half isn't enough for a dish, since "Pea soup" isn't a new name for "Leek soup".
  is_enough = if line.line.kind == :heading { shared > 0 } else { 2 * shared > longest }
  if is_enough { 100 * shared / longest } else { none }
}

// `may_be_back` says that the line is exactly some sold-out row, so other rows should take it last.
data Candidate { from: Size, to: Size, likeness: Int, is_sold_out: Bool, may_be_back: Bool }

// Finds the dishes that have a new price, were reworded or are back on sale. The likeliest go
// first.
fn match_changed(rows: [Row], lines: [Line], edit origins: Origins) {
  proved require uses_rows_once(origins)
  claim origins.size == (old origins).size and uses_rows_once(origins)
  claim every to, origin in old origins { origin is none or origins[to] == origin }

  var taken = Set.of(origins.filter_map(origin => origin)), free_rows = List<Unmatched>()
  said = rows.map(row => row.line())
  for from, row in rows {
    if not taken.has(from) { free_rows.push(Unmatched(said, from, row.is_sold_out())) }
  }

  var candidates = List<Candidate>()
  for to, line in lines {
    if origins[to] is not none { continue }
    wanted = Unmatched(lines, to, is_sold_out: false)
    may_be_back = free_rows.any(free => free.line == line)
    for free in free_rows {
      score = likeness(free, wanted) else continue
      candidates.push(Candidate {
        from: free.position,
        to,
        likeness: score,
        is_sold_out: free.is_sold_out,
        may_be_back,
      })
    }
  }

  candidates.sort_by(
    each => (-each.likeness, each.is_sold_out, each.may_be_back, (each.from - each.to).abs())
  )
  for candidate in candidates {
    if origins[candidate.to] is none and not taken.has(candidate.from) {
      origins[candidate.to] = candidate.from
      _ = taken.add(candidate.from)
    }
  }
}

pub fn match_lines(rows: [Row], lines: [Line]) -> Origins {
  claim result.size == lines.size and uses_rows_once(result)

  // An unchanged line is always recognized. If it's listed twice, at least one of them is.
  claim every line in lines {
    if rows.any(row => on_sale(row) == line) {
      any to in 0..lines.size { lines[to] == line and is_unchanged(rows, lines, result, to) }
    }
  }

  var origins = match_in_order(rows, lines)
  match_moved(rows, lines, edit origins)
  match_changed(rows, lines, edit origins)
  origins
}

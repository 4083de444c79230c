// Decides which row of the board each line of a new version is.
import ./menu { Line }
import ./row { Row, word_key }
import ./sequences

// For each line, the position of its row, or none if the line is new.
pub type Origins = List<Size?>

// What a row says, if it isn't crossed out.
pub fn on_sale(row: Row) -> Line? {
  if row.is_sold_out() { none } else { row.line() }
}

// Whether the line at `to` is matched with a row that's on sale and says exactly the same.
pub spec fn is_unchanged(rows: [Row], lines: [Line], origins: [Size?], to: Int) -> Bool {
  0 <= to < lines.size
    and to < origins.size
    and origins[to] is some(from)
    and from < rows.size
    and on_sale(rows[from]) == lines[to]
}

pub spec fn uses_rows_once(origins: [Size?]) -> Bool {
  every j in 0..origins.size {
    every i in 0..j { origins[i] is none or origins[i] != origins[j] }
  }
}

// The words of a line's name, without their case and punctuation.
pub fn name_keys(line: Line) -> List<Text> { line.name.map(word => word_key(word)) }

// A dish needs more than half of the longer name's words to be in both. A heading needs just one.
spec fn share_enough(kind: menu.Kind, had: [Text], has: [Text]) -> Bool {
  needed = if kind == :heading { 1 } else { max(had.size, has.size) / 2 + 1 }
  had.count(key => has.has(key)) >= needed and has.count(key => had.has(key)) >= needed
}

// Whether a row that said `said` could be `line` now. A sold-out one only comes back under its
// name.
pub spec fn may_become(said: Line, is_sold_out: Bool, line: Line) -> Bool {
  had = name_keys(said)
  has = name_keys(line)
  said.kind == line.kind and (had == has or (not is_sold_out and share_enough(line.kind, had, has)))
}

pub spec fn is_alike(rows: [Row], lines: [Line], from: Int, to: Int) -> Bool {
  0 <= from < rows.size
    and 0 <= to < lines.size
    and may_become(rows[from].line(), rows[from].is_sold_out(), lines[to])
}

// Comparing the lists as a whole tells identical lines apart by their neighbors.
fn match_in_order(rows: [Row], lines: [Line]) -> Origins {
  claim result.size == lines.size and uses_rows_once(result)
  claim every to in 0..lines.size { result[to] is none or is_unchanged(rows, lines, result, to) }

  var origins = List<Size?>.filled(lines.size, none)
  wanted: List<Line?> = lines.map(line => some(line))
  pairs = sequences.in_common(rows.map(row => on_sale(row)), wanted)
  for (from, to) in pairs {
    invariant every at, origin in origins {
      if origin is some(used) { pairs.has((used, at)) }
    }

    origins[to] = from
  }

  origins
}

fn match_moved(rows: [Row], lines: [Line], edit origins: Origins) {
  proved require origins.size == lines.size and uses_rows_once(origins)
  proved require every to in 0..lines.size {
    origins[to] is none or is_unchanged(rows, lines, origins, to)
  }

  claim origins.size == lines.size and uses_rows_once(origins)
  claim every to in 0..lines.size {
    origins[to] is none or is_unchanged(rows, lines, origins, to)
  }

  claim every to, line in lines {
    every from, row in rows {
      if origins[to] is none and on_sale(row) == line { origins.has(from) }
    }
  }

  offered = rows.map(row => on_sale(row))
  for to, line in lines {
    if origins[to] is not none { continue }
    for from, said in offered {
      if said == line and not origins.has(from) {
        origins[to] = from
        break
      }
    }
  }
}

// A line that has no identical row, or a row that has no identical line.
data Unmatched { position: Size, line: Line, heading: Line?, keys: List<Text>, is_sold_out: Bool }

spec fn Unmatched.is_from(self, lines: [Line]) -> Bool {
  @position < lines.size and @line == lines[@position] and @keys == name_keys(@line)
}

fn Unmatched.new(lines: [Line], position: Size, is_sold_out: Bool) -> Unmatched {
  claim result.is_from(lines) and result.position == position and result.is_sold_out == is_sold_out

  line = lines[position]
  Unmatched {
    position,
    line,
    heading: lines[..position].last_where(above => above.kind == :heading),
    keys: name_keys(line),
    is_sold_out,
  }
}

// How surely a line is a changed row, from 0 to 104, or none if it's a different one.
fn likeness(row: Unmatched, line: Unmatched) -> Int? {
  proved require row.keys == name_keys(row.line) and line.keys == name_keys(line.line)
  claim if result is not none { may_become(row.line, row.is_sold_out, line.line) }

  if row.line.kind != line.line.kind or line.line.kind == :blank { return none }
  if row.keys == line.keys {
    // A dish whose prices alone change comes first, or it would be crossed out for a lookalike.
    is_repriced = not row.is_sold_out and row.line.name == line.line.name
    if is_repriced and row.heading == line.heading { return 104 }
    if row.line == line.line { return 103 }
    return if is_repriced { 102 } else { 101 }
  }

  if row.is_sold_out { return none }

  shared = min(row.keys.count(key => line.keys.has(key)), line.keys.count(key => row.keys.has(key)))
  longest = max(row.keys.size, line.keys.size)

  // Half isn't enough for a dish, since "Pea soup" isn't a new name for "Leek soup".
  is_enough = if line.line.kind == :heading { shared > 0 } else { 2 * shared > longest }
  if is_enough { 100 * shared / longest } else { none }
}

// `may_be_back` says that the line is exactly some sold-out row, so other rows should take it last.
data Candidate { from: Size, to: Size, likeness: Int, is_sold_out: Bool, may_be_back: Bool }

fn unmatched_rows(rows: [Row], origins: Origins) -> List<Unmatched> {
  claim every free in result {
    free.is_from(rows.map(row => row.line()))
      and free.is_sold_out == rows[free.position].is_sold_out()
  }

  taken = Set.of(origins.filter_map(origin => origin))
  said = rows.map(row => row.line())
  var free_rows = List<Unmatched>()
  for from, row in rows {
    if not taken.has(from) { free_rows.push(Unmatched(said, from, row.is_sold_out())) }
  }

  free_rows
}

// Each row and line that could be the same dish, of those that have no match yet.
fn find_candidates(rows: [Row], lines: [Line], origins: Origins) -> List<Candidate> {
  claim every candidate in result { is_alike(rows, lines, candidate.from, candidate.to) }

  free_rows = unmatched_rows(rows, origins)
  var candidates = List<Candidate>()
  for to, line in lines {
    if origins[to] is not none { continue }
    wanted = Unmatched(lines, to, is_sold_out: false)
    may_be_back = free_rows.any(free => free.line == line)
    for free in free_rows {
      score = likeness(free, wanted) else continue
      candidates.push(Candidate {
        from: free.position,
        to,
        likeness: score,
        is_sold_out: free.is_sold_out,
        may_be_back,
      })
    }
  }

  candidates
}

// Finds the dishes that have a new price, were reworded or are back on sale. The likeliest go
// first.
fn match_changed(rows: [Row], lines: [Line], edit origins: Origins) {
  proved require uses_rows_once(origins)
  claim origins.size == (old origins).size and uses_rows_once(origins)
  claim every to, origin in old origins { origin is none or origins[to] == origin }
  claim every to, origin in origins {
    if origin is some(from) { (old origins)[to] == from or is_alike(rows, lines, from, to) }
  }

  var taken = Set.of(origins.filter_map(origin => origin))
  var candidates = find_candidates(rows, lines, origins)
  candidates.sort_by(
    each => (-each.likeness, each.is_sold_out, each.may_be_back, (each.from - each.to).abs())
  )
  for candidate in candidates {
    if origins[candidate.to] is none and not taken.has(candidate.from) {
      origins[candidate.to] = candidate.from
      _ = taken.add(candidate.from)
    }
  }
}

pub fn match_lines(rows: [Row], lines: [Line]) -> Origins {
  claim result.size == lines.size and uses_rows_once(result)
  claim every to, origin in result {
    if origin is some(from) { is_alike(rows, lines, from, to) }
  }

  // An unchanged line is always recognized. If it's listed twice, at least one of them is.
  claim every line in lines {
    if rows.any(row => on_sale(row) == line) {
      any to in 0..lines.size { lines[to] == line and is_unchanged(rows, lines, result, to) }
    }
  }

  var origins = match_in_order(rows, lines)
  match_moved(rows, lines, edit origins)
  match_changed(rows, lines, edit origins)
  origins
}

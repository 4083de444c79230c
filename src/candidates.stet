// Finds the entries that each line could be, and says how alike they are.
part of matching

// The ways in which a line can be an entry, with the surest first. A dish under the line's own
// heading comes first, whatever its price, or it would be crossed out for its namesake under
// another.
table Grade          | rank: Int {
  unchanged          | 9
  repriced           | 8
  back               | 7  // on sale again
  back_and_repriced  | 6
  moved              | 5  // to another heading
  back_and_moved     | 4
  moved_and_repriced | 3
  same_name          | 2  // in any spelling
  reworded           | 1
}

// For an entry and a line with exactly the same name.
table namesake_grade(is_same_heading: Bool, is_sold_out: Bool, is_same_price: Bool) -> Grade {
  true  | false | true  => :unchanged
  true  | false | false => :repriced
  true  | true  | true  => :back
  true  | true  | false => :back_and_repriced
  false | false | true  => :moved
  false | true  | true  => :back_and_moved
  false | false | false => :moved_and_repriced
  false | true  | false => :same_name
}

const whole_name = 100  // percent

// The grade counts first. Among rewordings, so does how much of the longer name is in both.
data Likeness { grade: Grade, percent_shared: Int = whole_name }

// The line at `to` could be the entry at `from`.
data Candidate { from: Size, to: Size, likeness: Likeness }

// An entry or a line that has no match yet.
data Unmatched {
  position: Size,
  line: Line,
  reworded: Line,  // as the new version words it, if it's a heading
  heading: Line?,
  keys: List<Text>,
  is_sold_out: Bool,
}

spec fn Unmatched.is_entry(self, entries: [Entry], lines: [Line]) -> Bool {
  @position < entries.size
    and @line == entries[@position].line()
    and @heading == heading_above(with_new_headings(entries, lines), @position)
    and name_keys(@line) returns _
    and @keys == name_keys(@line)
    and @is_sold_out == entries[@position].is_sold_out()
}

spec fn Unmatched.rank(self, lines: [Line], to: Size) -> Int {
  if to >= lines.size { return 0 }
  rank(@line, @is_sold_out, lines[to], @heading == heading_above(lines, to))
}

// How surely a line is an entry, or none if it's a different one.
fn likeness_of(entry: Unmatched, line: Unmatched) -> Likeness? {
  proved require entry.keys == name_keys(entry.line) and line.keys == name_keys(line.line)
  claim if result is not none { may_become(entry.line, entry.is_sold_out, line.line) }
  claim rank(entry.line, entry.is_sold_out, line.line, entry.heading == line.heading)
    == if result is some(likeness) { likeness.grade.rank } else { 0 }

  if entry.line.kind != line.line.kind { return none }
  if entry.line.name == line.line.name {
    is_same_price = entry.line.price == line.line.price
    grade = namesake_grade(entry.heading == line.heading, entry.is_sold_out, is_same_price)
    return Likeness { grade }
  }

  if entry.keys == line.keys { return Likeness { grade: :same_name } }
  if entry.is_sold_out { return none }

  shared =
    min(entry.keys.count(key => line.keys.has(key)), line.keys.count(key => entry.keys.has(key)))
  longest = max(entry.keys.size, line.keys.size)

  // Half isn't enough for a dish, since "Pea soup" isn't a new name for "Leek soup".
  is_enough = if line.line.kind == :heading { shared > 0 } else { 2 * shared > longest }
  if not is_enough { return none }

  // A heading's entry has to go where its dishes are looked for, since the sold-out ones follow it.
  // So its own rewording counts as sharing the whole name.
  if entry.reworded == line.line { return Likeness { grade: :reworded } }
  Likeness { grade: :reworded, percent_shared: whole_name * shared / longest }
}

fn Comparison.unmatched_entries(self, origins: Origins) -> List<Unmatched> {
  claim every free in result { free.is_entry(@entries, @lines) }
  claim every free in result { not origins.has(free.position) }
  claim every from in 0..@entries.size {
    origins.has(from) or result.any(free => free.position == from)
  }

  taken = Set.of(origins.filter_map(origin => origin))
  var free_entries = List<Unmatched>()
  for from, entry in @entries {
    if taken.has(from) { continue }
    free_entries.push(Unmatched {
      position: from,
      line: @said[from],
      reworded: @reworded[from],
      heading: @old_headings[from],
      keys: name_keys(@said[from]),
      is_sold_out: entry.is_sold_out(),
    })
  }

  free_entries
}

// The entries that the line at `to` could be.
fn Comparison.candidates_for(self, to: Size, free_entries: [Unmatched]) -> List<Candidate> {
  proved require to < @lines.size
  proved require every free in free_entries { free.keys == name_keys(free.line) }
  claim every candidate in result {
    candidate.to == to and any free in free_entries {
      candidate.from == free.position
        and may_become(free.line, free.is_sold_out, @lines[to])
        and candidate.likeness.grade.rank == free.rank(@lines, to)
    }
  }

  claim every free in free_entries {
    if free.rank(@lines, to) > 0 { result.any(candidate => candidate.from == free.position) }
  }

  line = @lines[to]
  wanted = Unmatched {
    position: to,
    line,
    reworded: line,
    heading: @new_headings[to],
    keys: name_keys(line),
    is_sold_out: false,
  }

  var candidates = List<Candidate>()
  for free in free_entries {
    likeness = likeness_of(free, wanted) else continue
    candidates.push(Candidate { from: free.position, to, likeness })
  }

  candidates
}

spec fn are_free(origins: [Size?], from: Int, to: Int) -> Bool {
  0 <= to < origins.size and origins[to] is none and not origins.has(from)
}

// Each entry and line that could be the same dish, of those that have no match yet.
fn Comparison.find_candidates(self, origins: Origins) -> List<Candidate> {
  proved require origins.size == @lines.size
  claim every candidate in result {
    is_alike(@entries, @lines, candidate.from, candidate.to)
      and are_free(origins, candidate.from, candidate.to)
      and closeness(@entries, @lines, candidate.from, candidate.to) == candidate.likeness.grade.rank
  }

  claim every to in 0..@lines.size {
    every from in 0..@entries.size {
      if are_free(origins, from, to) and closeness(@entries, @lines, from, to) > 0 {
        result.any(candidate => candidate.from == from and candidate.to == to)
      }
    }
  }

  free_entries = @unmatched_entries(origins)
  var candidates = List<Candidate>()
  for to, origin in origins {
    invariant every done in 0..to {
      every from in 0..@entries.size {
        if are_free(origins, from, done) and closeness(@entries, @lines, from, done) > 0 {
          candidates.any(candidate => candidate.from == from and candidate.to == done)
        }
      }
    }

    prove every free in free_entries {
      free.rank(@lines, to) == closeness(@entries, @lines, free.position, to)
    }

    if origin is none { candidates.append(@candidates_for(to, free_entries)) }
  }

  candidates
}

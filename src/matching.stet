// Decides which entry of the board each line of a new version is.
part rivals

import ./menu { Line }
import ./namesakes { Hints }
import ./resemblance { closeness, is_alike, is_same_dish, may_become, rank }
import ./entry { Entry, name_keys }
import ./sections { Pairing, heading_above, headings_of, with_new_headings }
import ./sequences

// For each line, the position of its entry, or none if the line is new.
pub type Origins = List<Size?>

// What an entry says, if it isn't crossed out.
pub fn on_sale(entry: Entry) -> Line? {
  if entry.is_sold_out() { none } else { entry.line() }
}

// Whether the line at `to` is matched with an entry that's on sale and says exactly the same.
pub spec fn is_unchanged(entries: [Entry], lines: [Line], origins: [Size?], to: Int) -> Bool {
  0 <= to < lines.size
    and to < origins.size
    and origins[to] is some(from)
    and from < entries.size
    and on_sale(entries[from]) == lines[to]
}

pub spec fn uses_entries_once(origins: [Size?]) -> Bool {
  every j in 0..origins.size {
    every i in 0..j { origins[i] is none or origins[i] != origins[j] }
  }
}

// Whether the entry at `from` or the line at `to` has a match that's as close as the two of them
// are.
pub spec fn is_settled(
  entries: [Entry],
  lines: [Line],
  origins: [Size?],
  from: Int,
  to: Int,
) -> Bool {
  any at, origin in origins {
    origin is some(used)
      and (used == from or at == to)
      and closeness(entries, lines, used, at) >= closeness(entries, lines, from, to)
  }
}

// Each match is of a line that keeps its words and its heading, so none could be closer.
spec fn are_all_in_place(entries: [Entry], lines: [Line], origins: [Size?]) -> Bool {
  opaque
  every to, origin in origins {
    if origin is some(from) {
      is_alike(entries, lines, from, to) and closeness(entries, lines, from, to) == 9
    }
  }
}

// Finds the lines that keep their words, their heading and their order. Comparing the lists as a
// whole tells identical lines apart by their neighbors.
fn match_in_order(entries: [Entry], lines: [Line], pairing: Pairing) -> Origins {
  claim result.size == lines.size and uses_entries_once(result)
  claim are_all_in_place(entries, lines, result)

  old_headings = headings_of(with_new_headings(entries, lines))
  new_headings = headings_of(lines)
  offered = List.filled_by(
    entries.size,
    from => (old_headings[from], on_sale(entries[from]), pairing.of_entries[from]),
  )
  wanted =
    List.filled_by(lines.size, to => (new_headings[to], some(lines[to]), pairing.of_lines[to]))

  var origins = List<Size?>.filled(lines.size, none)
  pairs = sequences.in_common(offered, wanted)
  for (from, to) in pairs {
    invariant every at, origin in origins {
      if origin is some(used) { pairs.has((used, at)) }
    }

    origins[to] = from
  }

  origins
}

spec fn are_free(origins: [Size?], from: Int, to: Int) -> Bool {
  0 <= to < origins.size and origins[to] is none and not origins.has(from)
}

// An entry or a line that has no match yet.
data Unmatched {
  position: Size,
  line: Line,
  reworded: Line,  // as the new version words it, if it's a heading
  heading: Line?,
  keys: List<Text>,
  is_sold_out: Bool,
}

spec fn Unmatched.is_entry(self, entries: [Entry], lines: [Line]) -> Bool {
  @position < entries.size
    and @line == entries[@position].line()
    and @heading == heading_above(with_new_headings(entries, lines), @position)
    and @keys == name_keys(@line)
    and @is_sold_out == entries[@position].is_sold_out()
}

spec fn Unmatched.rank(self, lines: [Line], to: Size) -> Int {
  if to >= lines.size { return 0 }
  rank(@line, @is_sold_out, lines[to], @heading == heading_above(lines, to))
}

fn Unmatched.new(position: Size, line: Line, heading: Line?, is_sold_out: Bool) -> Unmatched {
  Unmatched { position, line, reworded: line, heading, keys: name_keys(line), is_sold_out }
}

// Every likeness up to 100 is a rewording.
spec fn rank_of(likeness: Int) -> Int { max(likeness - 99, 1) }

// For an entry and a line with exactly the same name. A dish under the line's own heading comes
// first, whatever its price, or it would be crossed out for its namesake under another.
table namesake_likeness(is_same_heading: Bool, is_sold_out: Bool, is_same_price: Bool) -> Int {
  true  | false | true  => 108
  true  | false | false => 107
  true  | true  | true  => 106
  true  | true  | false => 105
  false | false | true  => 104
  false | true  | true  => 103
  false | false | false => 102
  false | true  | false => 101
}

// How surely a line is an entry, from 0 to 108, or none if it's a different one.
fn likeness(entry: Unmatched, line: Unmatched) -> Int? {
  proved require entry.keys == name_keys(entry.line) and line.keys == name_keys(line.line)
  claim if result is not none { may_become(entry.line, entry.is_sold_out, line.line) }
  claim rank(entry.line, entry.is_sold_out, line.line, entry.heading == line.heading)
    == if result is some(score) { rank_of(score) } else { 0 }

  if entry.line.kind != line.line.kind { return none }
  if entry.line.name == line.line.name {
    is_same_price = entry.line.price == line.line.price
    return namesake_likeness(entry.heading == line.heading, entry.is_sold_out, is_same_price)
  }

  if entry.keys == line.keys { return 101 }
  if entry.is_sold_out { return none }

  shared =
    min(entry.keys.count(key => line.keys.has(key)), line.keys.count(key => entry.keys.has(key)))
  longest = max(entry.keys.size, line.keys.size)

  // Half isn't enough for a dish, since "Pea soup" isn't a new name for "Leek soup".
  is_enough = if line.line.kind == :heading { shared > 0 } else { 2 * shared > longest }
  if not is_enough { return none }

  // A heading's entry has to go where its dishes are looked for, since the sold-out ones follow it.
  if entry.reworded == line.line { 100 } else { 100 * shared / longest }
}

data Candidate { from: Size, to: Size, likeness: Int, is_sold_out: Bool }

fn unmatched_entries(entries: [Entry], lines: [Line], origins: Origins) -> List<Unmatched> {
  claim every free in result { free.is_entry(entries, lines) }
  claim every free in result { not origins.has(free.position) }
  claim every from in 0..entries.size {
    origins.has(from) or result.any(free => free.position == from)
  }

  taken = Set.of(origins.filter_map(origin => origin))
  reworded = with_new_headings(entries, lines)
  headings = headings_of(reworded)
  var free_entries = List<Unmatched>()
  for from, entry in entries {
    if not taken.has(from) {
      free = Unmatched(from, entry.line(), headings[from], entry.is_sold_out())
      free_entries.push(Unmatched { ..free, reworded: reworded[from] })
    }
  }

  free_entries
}

// The entries that the line at `to` could be.
fn candidates_for(
  lines: [Line],
  to: Size,
  heading: Line?,
  free_entries: [Unmatched],
) -> List<Candidate> {
  proved require to < lines.size and heading == heading_above(lines, to)
  proved require every free in free_entries { free.keys == name_keys(free.line) }
  claim every candidate in result {
    candidate.to == to and any free in free_entries {
      candidate.from == free.position
        and may_become(free.line, free.is_sold_out, lines[to])
        and rank_of(candidate.likeness) == free.rank(lines, to)
    }
  }

  claim every free in free_entries {
    if free.rank(lines, to) > 0 { result.any(candidate => candidate.from == free.position) }
  }

  wanted = Unmatched(to, lines[to], heading, is_sold_out: false)
  var candidates = List<Candidate>()
  for free in free_entries {
    score = likeness(free, wanted) else continue
    candidates.push(Candidate {
      from: free.position,
      to,
      likeness: score,
      is_sold_out: free.is_sold_out,
    })
  }

  candidates
}

// Each entry and line that could be the same dish, of those that have no match yet.
fn find_candidates(entries: [Entry], lines: [Line], origins: Origins) -> List<Candidate> {
  proved require origins.size == lines.size
  claim every candidate in result {
    is_alike(entries, lines, candidate.from, candidate.to)
      and are_free(origins, candidate.from, candidate.to)
      and closeness(entries, lines, candidate.from, candidate.to) == rank_of(candidate.likeness)
  }

  claim every to in 0..lines.size {
    every from in 0..entries.size {
      if are_free(origins, from, to) and closeness(entries, lines, from, to) > 0 {
        result.any(candidate => candidate.from == from and candidate.to == to)
      }
    }
  }

  free_entries = unmatched_entries(entries, lines, origins)
  headings = headings_of(lines)
  var candidates = List<Candidate>()
  for to, origin in origins {
    invariant every done in 0..to {
      every from in 0..entries.size {
        if are_free(origins, from, done) and closeness(entries, lines, from, done) > 0 {
          candidates.any(candidate => candidate.from == from and candidate.to == done)
        }
      }
    }

    prove every free in free_entries {
      free.rank(lines, to) == closeness(entries, lines, free.position, to)
    }

    if origin is none {
      candidates.append(candidates_for(lines, to, headings[to], free_entries))
    }
  }

  candidates
}

// Whether `winner` was accepted, and has the entry or the line that `candidate` wanted.
spec fn beats(winner: Candidate, candidate: Candidate, origins: [Size?]) -> Bool {
  winner.to < origins.size
    and origins[winner.to] == winner.from
    and (winner.from == candidate.from or winner.to == candidate.to)
    and winner.likeness >= candidate.likeness
}

// Accepts the likeliest candidates first, for as long as their entries and lines are free.
fn accept(take candidates: List<Candidate>, hints: Hints, edit origins: Origins) {
  proved require uses_entries_once(origins)
  proved require every candidate in candidates { are_free(origins, candidate.from, candidate.to) }
  claim origins.size == (old origins).size and uses_entries_once(origins)
  claim every to, origin in old origins { origin is none or origins[to] == origin }
  claim every to, origin in origins {
    origin == (old origins)[to]
      or (old candidates).any(each => each.to == to and origin == each.from)
  }

  claim every candidate in old candidates {
    any winner in old candidates { beats(winner, candidate, origins) }
  }

  var taken = Set.of(origins.filter_map(origin => origin))
  candidates.sort_by(each => {
    are_apart = hints.are_apart(each.from, each.to)
    (-each.likeness, are_apart, each.is_sold_out, hints.doubts(each.from, each.to))
  })

  for done, candidate in candidates {
    invariant origins.size == (old origins).size and uses_entries_once(origins)
    invariant every from: Size { taken.has(from) == origins.has(from) }
    invariant every to, origin in old origins { origin is none or origins[to] == origin }
    invariant every to, origin in origins {
      origin == (old origins)[to]
        or any i in 0..done { candidates[i].to == to and origin == candidates[i].from }
    }

    invariant every i in 0..done {
      any j in 0..done { beats(candidates[j], candidates[i], origins) }
    }

    if origins[candidate.to] is none and not taken.has(candidate.from) {
      origins[candidate.to] = candidate.from
      _ = taken.add(candidate.from)
    }
  }
}

// Finds the dishes that moved, have a new price, were reworded or are back on sale.
fn match_changed(entries: [Entry], lines: [Line], pairing: Pairing, edit origins: Origins) {
  proved require origins.size == lines.size and uses_entries_once(origins)
  proved require are_all_in_place(entries, lines, origins)
  claim origins.size == (old origins).size and uses_entries_once(origins)
  claim every to, origin in origins {
    if origin is some(from) { is_alike(entries, lines, from, to) }
  }

  claim every to in 0..lines.size {
    every from in 0..entries.size {
      if closeness(entries, lines, from, to) > 0 { is_settled(entries, lines, origins, from, to) }
    }
  }

  accept(
    find_candidates(entries, lines, origins),
    Hints(entries, lines, origins, pairing),
    edit origins,
  )
  prove every to in 0..lines.size {
    every from in 0..entries.size {
      if are_free(old origins, from, to) and closeness(entries, lines, from, to) > 0 {
        is_settled(entries, lines, origins, from, to)
      }
    }
  }

  prove every to, origin in old origins {
    if origin is some(from) {
      origins[to] == from and closeness(entries, lines, from, to) == 9
    }
  }
}

// The pairing only settles ties.
fn match_with(entries: [Entry], lines: [Line], pairing: Pairing) -> Origins {
  claim result.size == lines.size and uses_entries_once(result)
  claim every to, origin in result {
    if origin is some(from) { is_alike(entries, lines, from, to) }
  }

  claim every to in 0..lines.size {
    every from in 0..entries.size {
      if closeness(entries, lines, from, to) > 0 { is_settled(entries, lines, result, from, to) }
    }
  }

  var origins = match_in_order(entries, lines, pairing)
  match_changed(entries, lines, pairing, edit origins)
  origins
}

pub fn match_lines(entries: [Entry], lines: [Line]) -> Origins {
  claim result.size == lines.size and uses_entries_once(result)
  claim every to, origin in result {
    if origin is some(from) { is_alike(entries, lines, from, to) }
  }

  // An entry and a line that are alike are only kept apart if one of them has a match that's as
  // close.
  claim every to in 0..lines.size {
    every from in 0..entries.size {
      if closeness(entries, lines, from, to) > 0 { is_settled(entries, lines, result, from, to) }
    }
  }

  // A repriced dish is never mistaken for another, or for one that has sold out.
  claim every to in 0..lines.size {
    every from in 0..entries.size {
      if resemblance.is_repriced(entries, lines, from, to) { result[to] == from }
    }
  }

  // An unchanged line is always recognized. If it's listed twice, at least one of them is.
  claim every to, line in lines {
    every from in 0..entries.size {
      if is_same_dish(entries, lines, result, from, to) {
        any at in 0..lines.size {
          lines[at] == line and is_unchanged(entries, lines, result, at)
        }
      }
    }
  }

  var origins = match_with(entries, lines, Pairing.unknown(entries, lines))

  // If the dishes show that a heading is another one, the ties among them are settled again too.
  better = with_headings_by_dishes(entries, lines, origins)
  if better != origins {
    origins = match_with(entries, lines, Pairing(entries, lines, better))
  }

  // Only a twin or a namesake under its own heading could be as close as an unchanged line.
  prove every to, line in lines {
    every from in 0..entries.size {
      if is_same_dish(entries, lines, origins, from, to) {
        any at in 0..lines.size {
          lines[at] == line and is_unchanged(entries, lines, origins, at)
        }
      }
    }
  } by {
    resemblance.same_dish_is_closest(entries, lines, origins, from, to)
  }

  prove every to in 0..lines.size {
    every from in 0..entries.size {
      if resemblance.is_repriced(entries, lines, from, to) { origins[to] == from }
    }
  } by {
    resemblance.repriced_is_closest(entries, lines, from, to)
  }

  origins
}

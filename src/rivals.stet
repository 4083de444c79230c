// Chooses among equally good matches of headings, by the dishes that are under them.
part of matching

fn heading_counts(lines: [Line]) -> Map<Line, Int> {
  var counts = Map<Line, Int>()
  for line in lines {
    if line.kind == :heading { counts.increment(line) }
  }

  counts
}

// The positions of the new headings whose match could be another. One that appears just once in
// each version can only be itself.
fn headings_in_doubt(said: [Line], lines: [Line]) -> List<Size> {
  claim every to in result { to < lines.size and lines[to].kind == :heading }

  (had, has) = (heading_counts(said), heading_counts(lines))
  var in_doubt = List<Size>()
  for to, line in lines {
    if line.kind == :heading and (had.get(line) != 1 or has.get(line) != 1) { in_doubt.push(to) }
  }

  in_doubt
}

// A match that a heading could have, and how many dish names the two sections share.
data Rival { candidate: Candidate, shared: Int }

// Returns `matched` with its headings chosen again. Among equally good matches, those whose
// sections share the most dish names come first, and then those that `matched` has.
fn with_headings_by_dishes(entries: [Entry], lines: [Line], matched: Origins) -> Origins {
  said = entries.map(entry => entry.line())
  in_doubt = headings_in_doubt(said, lines)
  if in_doubt.is_empty() { return matched }

  var origins = copy matched
  for to in in_doubt { origins[to] = none }

  free_entries = unmatched_entries(entries, lines, origins)
  (had, has) = (sections.dish_names(said), sections.dish_names(lines))
  var rivals = List<Rival>()
  for to in in_doubt {
    for candidate in candidates_for(lines, to, none, free_entries) {
      shared = has[to].count(name => had[candidate.from].has(name))
      rivals.push(Rival { candidate, shared })
    }
  }

  hints = Hints(entries, lines, origins, Pairing.unknown(entries, lines))
  rivals.sort_by(rival => {
    Candidate { from, to, likeness: score, is_sold_out } = rival.candidate
    (-score, -rival.shared, matched[to] != from, is_sold_out, hints.doubts(from, to))
  })

  var taken = Set<Size>()
  for rival in rivals {
    Candidate { from, to, .. } = rival.candidate
    if origins[to] is none and taken.add(from) { origins[to] = from }
  }

  origins
}

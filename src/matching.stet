// Decides which entry of the board each line of a new version is.
part candidates, ties, namesakes, specs/matching

import ./entry { Entry }
import ./menu { Kind, Line }
import ./resemblance { closeness, is_alike, is_same_dish, may_become, rank }
import ./sections { DishNames, Pairing, Section, heading_above, headings_of, with_new_headings }
import ./sequences
import ./spelling { name_keys }

// For each line, the position of its entry, or none if the line is new.
pub type Origins = List<Size?>

// The old board and the new version, with what every round of matching asks about them.
type Comparison {
  entries: [Entry],
  lines: [Line],
  said: List<Line>,           // what each entry says
  reworded: List<Line>,       // the same, with each heading as the new version words it
  old_headings: List<Line?>,  // the heading above each entry, in that new wording
  new_headings: List<Line?>,  // the heading above each line
}
  claim @said.size == @entries.size
    and every from, entry in @entries { @said[from] == entry.line() }
  claim with_new_headings(@entries, @lines) returns _
    and @reworded == with_new_headings(@entries, @lines)
  claim @old_headings.size == @entries.size
    and every from, heading in @old_headings { heading == heading_above(@reworded, from) }

  claim @new_headings.size == @lines.size
    and every to, heading in @new_headings { heading == heading_above(@lines, to) }

fn Comparison.new(entries: [Entry], lines: [Line]) -> Comparison {
  reworded = with_new_headings(entries, lines)
  old_headings = headings_of(reworded)
  said = entries.map(entry => entry.line())
  Comparison { entries, lines, said, reworded, old_headings, new_headings: headings_of(lines) }
}

// The entry and the line with the greatest `Likeness` are matched first, and `Doubts` settles ties.
pub fn match_lines(entries: [Entry], lines: [Line]) -> Origins {
  claim result.size == lines.size and uses_entries_once(result)
  claim every to, origin in result {
    if origin is some(from) { is_alike(entries, lines, from, to) }
  }

  // An entry and a line that are alike are only kept apart if one of them has a match that's as
  // close.
  claim every to in 0..lines.size {
    every from in 0..entries.size {
      if closeness(entries, lines, from, to) > 0 { is_settled(entries, lines, result, from, to) }
    }
  }

  // A repriced dish is never mistaken for another, or for one that has sold out.
  claim every to in 0..lines.size {
    every from in 0..entries.size {
      if resemblance.is_repriced(entries, lines, from, to) { result[to] == from }
    }
  }

  // An unchanged line is always recognized. If it's listed twice, at least one of them is.
  claim every to, line in lines {
    every from in 0..entries.size {
      if is_same_dish(entries, lines, result, from, to) {
        any at in 0..lines.size {
          lines[at] == line and is_unchanged(entries, lines, result, at)
        }
      }
    }
  }

  // The first round matches everything, and the second chooses the headings again, by their dishes.
  // If that changes one, the dishes' ties were settled by the wrong sections, so there's a third.
  comparison = Comparison(entries, lines)
  by_places = comparison.match_all(:places)
  by_dishes = comparison.rematch_headings(by_places)
  origins = if by_dishes == by_places {
    by_places
  } else {
    comparison.match_all(:sections(Pairing(comparison.said, lines, by_dishes)))
  }

  // Only a twin or a namesake under its own heading could be as close as an unchanged line.
  prove every to, line in lines {
    every from in 0..entries.size {
      if is_same_dish(entries, lines, origins, from, to) {
        any at in 0..lines.size {
          lines[at] == line and is_unchanged(entries, lines, origins, at)
        }
      }
    }
  } by {
    resemblance.same_dish_is_closest(entries, lines, origins, from, to)
  }

  prove every to in 0..lines.size {
    every from in 0..entries.size {
      if resemblance.is_repriced(entries, lines, from, to) { origins[to] == from }
    }
  } by {
    resemblance.repriced_is_closest(entries, lines, from, to)
  }

  origins
}

fn Comparison.match_all(self, evidence: Evidence) -> Origins {
  claim result.size == @lines.size and uses_entries_once(result)
  claim every to, origin in result {
    if origin is some(from) { is_alike(@entries, @lines, from, to) }
  }

  claim every to in 0..@lines.size {
    every from in 0..@entries.size {
      if closeness(@entries, @lines, from, to) > 0 {
        is_settled(@entries, @lines, result, from, to)
      }
    }
  }

  var origins = @match_in_order(evidence)
  @match_changed(evidence, edit origins)
  origins
}

// What an entry says, if it isn't crossed out.
pub fn on_sale(entry: Entry) -> Line? {
  if entry.is_sold_out() { none } else { entry.line() }
}

// Finds the lines that keep their words, their heading and their order. Comparing the lists as a
// whole tells identical lines apart by their neighbors.
fn Comparison.match_in_order(self, evidence: Evidence) -> Origins {
  claim result.size == @lines.size and uses_entries_once(result)
  claim are_all_in_place(@entries, @lines, result)

  offered = List.filled_by(@entries.size, from => {
    (@old_headings[from], on_sale(@entries[from]), evidence.section_of_entry(from))
  })

  wanted = List.filled_by(@lines.size, to => {
    (@new_headings[to], some(@lines[to]), evidence.section_of_line(to))
  })

  var origins = List<Size?>.filled(@lines.size, none)
  pairs = sequences.in_common(offered, wanted)
  for (from, to) in pairs {
    invariant every at, origin in origins {
      if origin is some(used) { pairs.has((used, at)) }
    }

    origins[to] = from
  }

  origins
}

// Finds the dishes that moved, have a new price, were reworded or are back on sale.
fn Comparison.match_changed(self, evidence: Evidence, edit origins: Origins) {
  proved require origins.size == @lines.size and uses_entries_once(origins)
  proved require are_all_in_place(@entries, @lines, origins)
  claim origins.size == (old origins).size and uses_entries_once(origins)
  claim every to, origin in origins {
    if origin is some(from) { is_alike(@entries, @lines, from, to) }
  }

  claim every to in 0..@lines.size {
    every from in 0..@entries.size {
      if closeness(@entries, @lines, from, to) > 0 {
        is_settled(@entries, @lines, origins, from, to)
      }
    }
  }

  accept(@find_candidates(origins), @tiebreak(origins, evidence), edit origins)
  prove every to in 0..@lines.size {
    every from in 0..@entries.size {
      if are_free(old origins, from, to) and closeness(@entries, @lines, from, to) > 0 {
        is_settled(@entries, @lines, origins, from, to)
      }
    }
  }

  prove every to, origin in old origins {
    if origin is some(from) {
      origins[to] == from and closeness(@entries, @lines, from, to) == 9
    }
  }
}

fn heading_counts(lines: [Line]) -> Map<Line, Int> {
  var counts = Map<Line, Int>()
  for line in lines {
    if line.kind == :heading { counts.increment(line) }
  }

  counts
}

// The positions of the new headings whose match could be another. One that appears just once in
// each version can only be itself.
fn headings_in_doubt(said: [Line], lines: [Line]) -> List<Size> {
  claim every to in result { to < lines.size and lines[to].kind == :heading }

  (had, has) = (heading_counts(said), heading_counts(lines))
  var in_doubt = List<Size>()
  for to, line in lines {
    if line.kind == :heading and (had.get(line) != 1 or has.get(line) != 1) { in_doubt.push(to) }
  }

  in_doubt
}

// Returns `by_places` with its headings chosen again, by the dishes that are under them.
fn Comparison.rematch_headings(self, by_places: Origins) -> Origins {
  proved require by_places.size == @lines.size and uses_entries_once(by_places)

  in_doubt = headings_in_doubt(@said, @lines)
  if in_doubt.is_empty() { return by_places }

  var origins = copy by_places
  for to in in_doubt { origins[to] = none }

  free_entries = @unmatched_entries(origins)
  var candidates = List<Candidate>()
  for to in in_doubt { candidates.append(@candidates_for(to, free_entries)) }

  evidence = Evidence.dishes(sections.dish_names(@said), sections.dish_names(@lines), by_places)
  accept(candidates, @tiebreak(origins, evidence), edit origins)
  origins
}

// Accepts the likeliest candidates first, for as long as their entries and lines are free.
fn accept(take candidates: List<Candidate>, tiebreak: Tiebreak, edit origins: Origins) {
  proved require uses_entries_once(origins)
  proved require every candidate in candidates { are_free(origins, candidate.from, candidate.to) }
  claim origins.size == (old origins).size and uses_entries_once(origins)
  claim every to, origin in old origins { origin is none or origins[to] == origin }
  claim every to, origin in origins {
    origin == (old origins)[to]
      or (old candidates).any(each => each.to == to and origin == each.from)
  }

  claim every candidate in old candidates {
    any winner in old candidates { beats(winner, candidate, origins) }
  }

  // Sorting is stable, so the doubts only order candidates that are equally alike. Two short keys
  // are faster than one long one.
  candidates.sort_by(each => tiebreak.doubts(each.from, each.to))
  candidates.sort_by(each => (-each.likeness.grade.rank, -each.likeness.percent_shared))
  prove every candidate in old candidates { candidates.has(candidate) }
  prove every candidate in candidates { (old candidates).has(candidate) }

  var taken = Set.of(origins.filter_map(origin => origin))
  for done, candidate in candidates {
    invariant origins.size == (old origins).size and uses_entries_once(origins)
    invariant every from: Size { taken.has(from) == origins.has(from) }
    invariant every to, origin in old origins { origin is none or origins[to] == origin }
    invariant every to, origin in origins {
      origin == (old origins)[to]
        or any i in 0..done { candidates[i].to == to and origin == candidates[i].from }
    }

    invariant every i in 0..done {
      any j in 0..done { beats(candidates[j], candidates[i], origins) }
    }

    if origins[candidate.to] is none and not taken.has(candidate.from) {
      origins[candidate.to] = candidate.from
      _ = taken.add(candidate.from)
    }
  }
}

// The terms of matching's claims, besides those in resemblance.stet.
part of matching

// Whether the line at `to` is matched with an entry that's on sale and says exactly the same.
pub spec fn is_unchanged(entries: [Entry], lines: [Line], origins: [Size?], to: Int) -> Bool {
  0 <= to < lines.size
    and to < origins.size
    and origins[to] is some(from)
    and from < entries.size
    and on_sale(entries[from]) == lines[to]
}

pub spec fn uses_entries_once(origins: [Size?]) -> Bool {
  every j in 0..origins.size {
    every i in 0..j { origins[i] is none or origins[i] != origins[j] }
  }
}

// Whether the entry at `from` or the line at `to` has a match that's as close as the two of them
// are.
pub spec fn is_settled(
  entries: [Entry],
  lines: [Line],
  origins: [Size?],
  from: Int,
  to: Int,
) -> Bool {
  any at, origin in origins {
    origin is some(used)
      and (used == from or at == to)
      and closeness(entries, lines, used, at) >= closeness(entries, lines, from, to)
  }
}

// Each match is of a line that keeps its words and its heading, so none could be closer.
spec fn are_all_in_place(entries: [Entry], lines: [Line], origins: [Size?]) -> Bool {
  opaque
  every to, origin in origins {
    if origin is some(from) {
      is_alike(entries, lines, from, to) and closeness(entries, lines, from, to) == 9
    }
  }
}

// Whether `winner` was accepted, and has the entry or the line that `candidate` wanted.
spec fn beats(winner: Candidate, candidate: Candidate, origins: [Size?]) -> Bool {
  winner.to < origins.size
    and origins[winner.to] == winner.from
    and (winner.from == candidate.from or winner.to == candidate.to)
    and (winner.likeness.grade.rank, winner.likeness.percent_shared)
      >= (candidate.likeness.grade.rank, candidate.likeness.percent_shared)
}

// Chooses among candidates that are equally alike. Nothing here makes a match or rules one out.
part of matching

// What speaks against a line being an entry. The first field that differs settles a tie, and false
// or the lower number wins. If none differs, the earlier line wins, and then the earlier entry.
data Doubts {
  minus_shared_dishes: Int = 0,   // so the two sections that share the most names win
  overturns_match: Bool = false,  // their places gave the heading another match
  is_in_other_section: Bool,      // which is only known from a Pairing
  is_sold_out: Bool,
  has_other_heading: Bool,
  is_out_of_turn: Bool,  // among namesakes, counting from the top
  takes_a_twin: Bool,    // one of the two has a free match that's word for word
  has_other_neighbors: Bool,
  distance: Int,  // between their positions
}

Doubts is Ordered

// What each round of matching goes by. The later two use places as well.
type Evidence =
  | places
  | dishes(had: DishNames, has: DishNames, by_places: Origins)
  | sections(Pairing)

fn Evidence.section_of_entry(self, from: Size) -> Section? {
  if self is :sections(pairing) { pairing.of_entries[from] } else { none }
}

fn Evidence.section_of_line(self, to: Size) -> Section? {
  if self is :sections(pairing) { pairing.of_lines[to] } else { none }
}

// All that a round needs to work out its doubts.
type Tiebreak {
  evidence: Evidence,
  entries: [Entry],
  had: List<Label>,
  has: List<Label>,
  in_turn: Origins,
  by_neighbors: Origins,
  entry_has_twin: List<Bool>,
  line_has_twin: List<Bool>,
}

// `origins` has the matches so far.
fn Comparison.tiebreak(self, origins: Origins, take evidence: Evidence) -> Tiebreak {
  from self

  had = labels_of(@reworded, @old_headings, @lines, from => evidence.section_of_entry(from))
  has = labels_of(@lines, @new_headings, @reworded, to => evidence.section_of_line(to))

  taken = Set.of(origins.filter_map(origin => origin))
  var free_entries = Set<Line>(), free_lines = Set<Line>()
  for from, line in @said {
    if not taken.has(from) { _ = free_entries.add(line) }
  }

  for to, line in @lines {
    if origins[to] is none { _ = free_lines.add(line) }
  }

  in_turn = pair_in_turn(@entries, had, has, origins)
  by_neighbors = pair_by_neighbors(had, has, in_turn)
  Tiebreak {
    evidence,
    entries: @entries,
    had,
    has,
    in_turn,
    by_neighbors,
    entry_has_twin: @said.map(line => free_lines.has(line)),
    line_has_twin: @lines.map(line => free_entries.has(line)),
  }
}

fn Tiebreak.doubts(self, from: Size, to: Size) -> Doubts {
  var doubts = Doubts {
    is_in_other_section: @had[from].section != @has[to].section,
    is_sold_out: @entries[from].is_sold_out(),
    has_other_heading: @had[from].heading != @has[to].heading,
    is_out_of_turn: @in_turn[to] != from,
    takes_a_twin: @entry_has_twin[from] or @line_has_twin[to],
    has_other_neighbors: @by_neighbors[to] != from,
    distance: (from - to).abs(),
  }

  if @evidence is :dishes(had, has, by_places) {
    doubts.minus_shared_dishes = -has[to].count(name => had[from].has(name))
    doubts.overturns_match = by_places[to] != from
  }

  doubts
}

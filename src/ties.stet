// Chooses among candidates that are equally alike. Nothing here makes a match or rules one out.
part of matching

// What speaks against a line being an entry. The first field that differs settles a tie, and false
// or the lower number wins. If none differs, the earlier line wins, and then the earlier entry.
// The numbers are narrow because a thousand namesakes have a million of these to sort.
data Doubts {
  // These two are only set when headings are chosen by their dishes.
  minus_shared_dishes: i32 = 0,   // so the two sections that share the most names win
  overturns_match: Bool = false,  // the first round gave the line another entry, or none

  is_in_other_section: Bool,  // only set once the sections are paired
  is_sold_out: Bool,          // the entry is crossed out
  has_other_heading: Bool,    // of the headings that are in both versions
  is_out_of_turn: Bool,       // among namesakes, counting from the top
  takes_a_twin: Bool,         // one of the two has a free match that's word for word
  has_other_neighbors: Bool,  // the lines around it point to another entry, or none
  distance: u32,              // between their positions
}

Doubts is Ordered

// What each round of matching goes by. The later two use places as well.
type Evidence =
  | places
  | dishes(had: DishNames, has: DishNames, by_places: Origins)
  | sections(Pairing)

fn Evidence.section_of_entry(self, from: Size) -> Section? {
  if self is :sections(pairing) { pairing.of_entries[from] } else { none }
}

fn Evidence.section_of_line(self, to: Size) -> Section? {
  if self is :sections(pairing) { pairing.of_lines[to] } else { none }
}

// All that a round needs to work out its doubts.
type Tiebreak {
  evidence: Evidence,
  entries: [Entry],
  had: List<Label>,
  has: List<Label>,
  in_turn: Origins,
  by_neighbors: Origins,
  entry_has_twin: List<Bool>,
  line_has_twin: List<Bool>,
}

// `origins` has the matches so far.
fn Comparison.tiebreak(self, origins: Origins, take evidence: Evidence) -> Tiebreak {
  from self

  had = labels_of(@reworded, @old_headings, @lines, from => evidence.section_of_entry(from))
  has = labels_of(@lines, @new_headings, @reworded, to => evidence.section_of_line(to))

  taken = Set.of(origins.filter_map(origin => origin))
  var free_entries = Set<Line>(), free_lines = Set<Line>()
  for from, line in @said {
    if not taken.has(from) { _ = free_entries.add(line) }
  }

  for to, line in @lines {
    if origins[to] is none { _ = free_lines.add(line) }
  }

  in_turn = pair_in_turn(@entries, had, has, origins)
  by_neighbors = pair_by_neighbors(had, has, in_turn)
  Tiebreak {
    evidence,
    entries: @entries,
    had,
    has,
    in_turn,
    by_neighbors,
    entry_has_twin: @said.map(line => free_lines.has(line)),
    line_has_twin: @lines.map(line => free_entries.has(line)),
  }
}

fn Tiebreak.doubts(self, from: Size, to: Size) -> Doubts {
  var doubts = Doubts {
    is_in_other_section: @had[from].section != @has[to].section,
    is_sold_out: @entries[from].is_sold_out(),
    has_other_heading: @had[from].heading != @has[to].heading,
    is_out_of_turn: @in_turn[to] != from,
    takes_a_twin: @entry_has_twin[from] or @line_has_twin[to],
    has_other_neighbors: @by_neighbors[to] != from,
    distance: u32((from - to).abs()),
  }

  if @evidence is :dishes(had, has, by_places) {
    doubts.minus_shared_dishes = -i32(has[to].count(name => had[from].has(name)))
    doubts.overturns_match = by_places[to] != from
  }

  doubts
}

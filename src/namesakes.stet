// Tells dishes apart by where they stand, when their words alone can't.
import ./menu { Kind, Line }
import ./entry { Entry }
import ./sections { Pairing, headings_of, with_new_headings }
import ./sequences

// What an entry and a line have in common if they're namesakes. A heading that's in only one
// version counts as none, so that it can stand in for the one that it replaces.
data Label { heading: Line?, section: Size?, kind: Kind, name: List<Text> }

fn labels_of(lines: [Line], paired_sections: [Size?], other_version: [Line]) -> List<Label> {
  lasting = Set.of(other_version.filter(line => line.kind == :heading))
  headings = headings_of(lines)
  List.filled_by(lines.size, at => {
    line = lines[at]
    heading: Line? = if headings[at] is some(above) and lasting.has(above) { above } else { none }
    name: List<Text> = if line.kind == :heading and not lasting.has(line) { [] } else { line.name }
    Label { heading, section: paired_sections[at], kind: line.kind, name }
  })
}

// Pairs namesakes from the top down, wherever there are as many lines as entries. Sold-out entries
// only count if none is on sale.
fn pair_in_turn(entries: [Entry], had: [Label], has: [Label], origins: [Size?]) -> List<Size?> {
  taken = Set.of(origins.filter_map(origin => origin))
  var free_entries = Map<Label, List<Size>>(), free_lines = Map<Label, List<Size>>()
  for from, label in had {
    if not taken.has(from) { free_entries.get_or_insert(label, []).push(from) }
  }

  for to, label in has {
    if origins[to] is none { free_lines.get_or_insert(label, []).push(to) }
  }

  var paired = copy origins
  for label, wanted in free_lines {
    named = free_entries.get(label) else continue
    on_sale = named.filter(from => not entries[from].is_sold_out())
    offered = if on_sale.is_empty() { named } else { on_sale }
    if offered.size != wanted.size { continue }
    for turn, to in wanted { paired[to] = offered[turn] }
  }

  paired
}

type Landmark = paired(Size) | unpaired(Label)

// Lines up the namesakes that are left with the entries around them.
fn pair_by_neighbors(had: [Label], has: [Label], origins: [Size?]) -> List<Size?> {
  taken = Set.of(origins.filter_map(origin => origin))
  before: List<Landmark> = List.filled_by(had.size, from => {
    if taken.has(from) { :paired(from) } else { :unpaired(had[from]) }
  })

  after: List<Landmark> = List.filled_by(has.size, to => {
    if origins[to] is some(from) { :paired(from) } else { :unpaired(has[to]) }
  })

  var paired = copy origins
  for (from, to) in sequences.in_common(before, after) { paired[to] = from }
  paired
}

// What the layout of the two versions suggests. It only settles ties, and makes no match itself.
pub type Hints {
  had: List<Label>,
  has: List<Label>,
  in_turn: List<Size?>,
  by_neighbors: List<Size?>,
  // Whether each entry is exactly some free line, and each line some free entry. If so, others
  // should take it last.
  entry_has_twin: List<Bool>,
  line_has_twin: List<Bool>,
}

// `origins` has the matches so far.
pub fn Hints.new(entries: [Entry], lines: [Line], origins: [Size?], pairing: Pairing) -> Hints {
  said = entries.map(entry => entry.line())
  reworded = with_new_headings(entries, lines)
  had = labels_of(reworded, pairing.of_entries, lines)
  has = labels_of(lines, pairing.of_lines, reworded)
  in_turn = pair_in_turn(entries, had, has, origins)

  var free_entries = Set<Line>(), free_lines = Set<Line>()
  for from, line in said {
    if not origins.has(from) { _ = free_entries.add(line) }
  }

  for to, line in lines {
    if origins[to] is none { _ = free_lines.add(line) }
  }

  Hints {
    had,
    has,
    in_turn,
    by_neighbors: pair_by_neighbors(had, has, in_turn),
    entry_has_twin: said.map(line => free_lines.has(line)),
    line_has_twin: lines.map(line => free_entries.has(line)),
  }
}

// Whether the pairing puts the entry at `from` and the line at `to` in different sections.
pub fn Hints.are_apart(self, from: Size, to: Size) -> Bool {
  @had[from].section != @has[to].section
}

// What speaks against the line at `to` being the entry at `from`, with the weightiest reason first.
pub fn Hints.doubts(self, from: Size, to: Size) -> (Bool, Bool, Bool, Bool, Int) {
  (
    @had[from].heading != @has[to].heading,
    @in_turn[to] != from,
    @entry_has_twin[from] or @line_has_twin[to],
    @by_neighbors[to] != from,
    (from - to).abs(),
  )
}
